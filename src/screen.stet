// Puts a face into words and a map, in plain ASCII.
import ./face { Face }
import ./game { Game, LogEntry, View, round_count }
import ./grid { Cell, cell_count, side }
import ./land { Land }
import ./move { Move }
import ./rock { Shove }

const legend = "  ~ pool   H house (h: no water)   S stair   C cistern (c: empty)\n"

// Each column shows the height of its ground, then any pool, and then any building.
pub fn map(land: Land) -> Text {
  border = "   +{"-".repeat(4 * side + 1)}+\n"
  var text = "     {grid.letters.char_list().map(letter => "{letter}").join("   ")}\n{border}"
  for row in 0..side {
    columns = List.filled_by(side, at => column(land, Cell(row * side + at)).pad_end(4))
    text.add(" {row + 1} | {columns.join("")}|\n")
  }

  text + border
}

fn column(land: Land, cell: Cell) -> Text {
  building = match land.town[cell] {
    none => ""
    some(:house) => if land.walk_from_house(cell) is none { "h" } else { "H" }
    some(:stair) => "S"
    some(:cistern(measures)) => if measures == 0 { "c" } else { "C" }
  }

  "{land.ground[cell]}{if land.is_pool(cell) { "~" } else { "" }}{building}"
}

pub fn refusal(reason: Str) -> Text { "No. {reason}\n" }

// A move, as a player would type it.
pub fn move_text(move: Move) -> Text {
  match move {
    :shove(shove) => "{shove.direction} {grid.name(shove.cell)}"
    :build(kind, cell) => "{kind} {grid.name(cell)}"
    :pass => "pass"
  }
}

fn supply(land: Land) -> Text {
  houses = land.town.count(building => building == :house)
  "{land.supplied_count()} of {houses.with_noun("house", "houses")} supplied"
}

// What a team sees between rounds. Once the game is over, it shows both faces.
pub fn picture(game: Game, face: Face) -> Text {
  claim if not game.is_over() { result == face_picture(game.view(face)) }

  if game.is_over() { ending(game) } else { face_picture(game.view(face)) }
}

fn face_picture(view: View) -> Text {
  waiting = if view.order is some(move) {
    "Your order: {move_text(move)}."
  } else if view.has_rival_ordered {
    "They're waiting for you."
  } else {
    "Your move."
  }

  "\n{map(view.land)}{legend}Round {view.rounds_played + 1} of {round_count}, {view.face} face: "
    + "{supply(view.land)}, score {view.score}. {waiting}\n"
}

pub fn preview(view: View, move: Move) -> Text {
  land = view.preview(move)
  "\n{map(land)}With {move_text(move)}, you'd have {supply(land)}. Nothing was ordered.\n"
}

pub fn ending(game: Game) -> Text {
  var text = ""
  for face in Face.all {
    view = game.view(face)
    text.add("\nThe {face} town, with {supply(view.land)}:\n{map(view.land)}")
  }

  top = game.view(:top).score
  under = game.view(:under).score
  verdict = if top > under {
    "The top team wins, {top} to {under}."
  } else if under > top {
    "The under team wins, {under} to {top}."
  } else {
    "It's a draw, at {top} each."
  }

  "{text}{legend}The game is over. {verdict}\n"
}

// What happened in the round that was just played.
pub fn round_news(view: View) -> Text {
  last = view.last_round else panic("no round has been played")
  "\nRound {view.rounds_played} is played. Your team: {move_text(last.own.move)}. "
    + "{tremor(last.rival_move?.as_shove())}\n"
}

fn tremor(felt: Shove?) -> Text {
  shove = felt else return "The other side is quiet."
  "A rumble! The other side shoves {grid.name(shove.cell)} {shove.direction}."
}

pub fn log(entries: [LogEntry]) -> Text {
  if entries.is_empty() { return "Nothing has been played yet.\n" }
  var text = ""
  for at, entry in entries {
    theirs = entry.rival_move.map(move_text) else "quiet"
    text.add("Round {at + 1}. You: {move_text(entry.own.move)}. They: {theirs}. ")
    text.add("Your score: {entry.own.score}.\n")
  }

  text
}

// The details that don't fit on the map: how high each pool stands, and who walks where.
pub fn water_report(land: Land) -> Text {
  var text = ""
  for cell in 0..cell_count {
    if land.is_pool(cell) {
      text.add("Pool {grid.name(cell)} stands at height {land.surface[cell]}.\n")
    }

    match land.town[cell] {
      some(:house) => text.add("House {grid.name(cell)} {house_state(land, cell)}.\n")
      some(:cistern(measures)) => text.add("Cistern {grid.name(cell)} holds {measures}.\n")
      some(:stair) | none => {}
    }
  }

  if text.is_empty() { "Your face has no pools, houses or cisterns.\n" } else { text }
}

fn house_state(land: Land, cell: Cell) -> Text {
  if land.is_pool(cell) { return "is flooded" }
  walk = land.walk_from_house(cell) else return "has no way to water"
  "walks to {walk[1..].map(grid.name).join(", ")}"
}
