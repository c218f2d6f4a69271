// One game. In each round both teams give an order, the two are played together, and then it rains.
//
// The towns are private to this module. Other code sees one face at a time, as a View or a log, and
// main.stet says which code may.
import ./face { Face }
import ./grid { Cell }
import ./land { Building, Land, Town, empty_town, is_after_rain }
import ./move { Move, Refusal }
import ./rain
import ./rock { Heights, Rock, Shove, can_shove, thickness }
import ./secrets { Secrets }

pub const round_count = 20

// What a team played in one round, and its total after it.
pub data Turn { move: Move, score: Int }

// Each order is as its own face sees it. The oldest turn comes first.
data Side { town: Town = empty_town, score: Int = 0, order: Move? = none, turns: List<Turn> = [] }

pub type Game { rock: Rock, sides: Secrets<Side>, pub readonly rounds_played: Size = 0 }
  claim @rounds_played <= round_count
  claim every face: Face { @sides.on(face).turns.size == @rounds_played }
  claim every face: Face {
    0 <= @sides.on(face).score <= @rounds_played * grid.cell_count
  }

  // An order that's waiting can be carried out.
  claim every face: Face {
    @sides.on(face).order is none or @rounds_played < round_count
  }
  claim every face: Face {
    if @sides.on(face).order is some(:shove(shove)) { can_shove(@rock.heights(face), shove) }
  }

  claim every face: Face {
    if @sides.on(face).order is some(:build(_, cell)) { @sides.on(face).town[cell] is none }
  }

// One round, in one face's terms. The rival's move is none while it's a secret.
pub data LogEntry { own: Turn, rival_move: Move? }

// What a team may know of the game as it stands. `Game.log` has the rounds that led to it.
pub data View {
  face: Face,
  land: Land,
  score: Int,
  rounds_played: Size,
  order: Move?,
  has_rival_ordered: Bool,
  last_round: LogEntry?,  // as it was felt, so with none of the rival's secrets, even at the end
}

pub fn Game.new(rock: Rock) -> Game {
  claim result.rock == rock and result.rounds_played == 0
  claim every face: Face {
    side = result.sides.on(face)
    side.score == 0 and side.order is none and every building in side.town { building is none }
  }

  Game { rock, sides: Secrets(top: Side {}, under: Side {}) }
}

pub fn Game.is_over(self) -> Bool {
  claim result == (@rounds_played >= 20)

  @rounds_played == round_count
}

pub fn Game.has_ordered(self, face: Face) -> Bool { @sides.on(face).order is not none }

fn Game.land(self, face: Face) -> Land { Land(@rock.heights(face), @sides.on(face).town) }

pub fn Game.view(self, face: Face) -> View {
  claim result.land.ground == @rock.heights(face) and result.land.town == @sides.on(face).town
  claim result.land.surface == rain.surface_after_rain(result.land.ground)
  claim result.face == face and result.rounds_played == @rounds_played
  claim result.score == @sides.on(face).score

  own = @sides.on(face)
  View {
    face,
    land: @land(face),
    score: own.score,
    rounds_played: @rounds_played,
    order: own.order,
    has_rival_ordered: @has_ordered(face.other()),
    last_round: Size.of(@rounds_played - 1).map(at => @log_entry(face, at, shows_secrets: false)),
  }
}

// Until the end, a rival's pass is as secret as its build, or it would show which rounds had
// builds.
pub fn Game.log(self, face: Face) -> List<LogEntry> {
  claim result.size == @rounds_played
  claim every at, entry in result { entry.own == @sides.on(face).turns[at] }

  // A rival's shove is always listed, the other way up. Its other moves are listed at the end.
  claim every at, entry in result {
    played = @sides.on(face.other()).turns[at].move
    if played is :shove(given) {
      entry.rival_move is some(:shove(felt))
        and felt.cell == given.cell
        and felt.direction != given.direction
    } else if @rounds_played == 20 {
      entry.rival_move == played
    } else {
      entry.rival_move is none
    }
  }

  List.filled_by(@rounds_played, at => @log_entry(face, at, shows_secrets: @is_over()))
}

fn Game.log_entry(self, face: Face, at: Size, shows_secrets: Bool) -> LogEntry {
  rival_move = @sides.on(face.other()).turns[at].move.reversed()
  LogEntry {
    own: @sides.on(face).turns[at],
    rival_move: if shows_secrets or rival_move is :shove(_) { rival_move } else { none },
  }
}

fn shove_in(move: Move?) -> Shove? { (try move).as_shove() }

pub fn Game.refusal(self, face: Face, move: Move) -> Refusal? {
  // An order is accepted exactly if the rules allow it.
  claim (result is none) == (not @is_over() and is_allowed(move, @view(face).land))

  if @is_over() { :game_is_over } else { move.refusal_on(@land(face)) }
}

spec fn is_allowed(move: Move, land: Land) -> Bool {
  match move {
    :shove(Shove { cell, direction: :up }) => land.ground[cell] < 8
    :shove(Shove { cell, direction: :down }) => land.ground[cell] > 0
    :build(_, cell) => land.town[cell] is none and land.surface[cell] <= land.ground[cell]
    :pass => true
  }
}

// Sets a team's move for this round, in place of any earlier one. Nothing happens until it's
// played.
pub fn Game.order(edit self, face: Face, move: Move) fails Refusal {
  claim fails == ((old self).refusal(face, move) is not none)
  claim @rock == old @rock and @rounds_played == old @rounds_played
  claim @sides.on(face.other()) == (old @sides).on(face.other())
  spec before = (old @sides).on(face)
  claim @sides.on(face) == if succeeds { Side { ..before, order: move } } else { before }

  if @refusal(face, move) is some(refusal) { fail refusal }
  @sides.set(face, Side { ..@sides.on(face), order: move })
}

pub fn Game.without_order(self, face: Face) -> Game {
  claim result.rock == @rock and result.rounds_played == @rounds_played
  claim result.sides.on(face.other()) == @sides.on(face.other())
  claim result.sides.on(face) == Side { ..@sides.on(face), order: none }

  var game = copy self
  game.sides.set(face, Side { ..@sides.on(face), order: none })
  game
}

// Plays both orders, and scores both towns. A team that gave no order passes.
pub fn Game.after_round(self) -> Game {
  require not @is_over()

  claim result.rounds_played == @rounds_played + 1
  claim every face: Face { not result.has_ordered(face) }

  // Each team's turn is recorded as it was played, and the earlier ones stay as they were.
  claim every face: Face {
    before = @sides.on(face)
    turn = Turn { move: before.order else :pass, score: result.sides.on(face).score }
    result.sides.on(face).turns == before.turns + [turn]
  }

  // Only the two orders move the rock, and each counts the same.
  claim every face: Face {
    every cell: Cell {
      result.rock.heights(face)[cell]
        == (
          @rock.heights(face)[cell]
            + push(@sides.on(face).order, cell)
            - push(@sides.on(face.other()).order, cell)
        ).clamp(0, thickness)
    }
  }

  // Each team feels the other's shove on its own column and the other way up, and nothing else.
  claim every face: Face {
    result.view(face).last_round is some(last)
      and last.own == result.sides.on(face).turns[@rounds_played]
      and if @sides.on(face.other()).order is some(:shove(given)) {
        last.rival_move is some(:shove(felt))
          and felt.cell == given.cell
          and felt.direction != given.direction
      } else {
        last.rival_move is none
      }
  }

  // Each team gains a point for each house that's supplied on the face that it's then shown.
  claim every face: Face {
    result.view(face).score == @view(face).score + result.view(face).land.supplied_count()
  }

  // A house stays once it's built, and only its own team's order builds one.
  claim every face: Face {
    every cell: Cell {
      before = @sides.on(face)
      (result.sides.on(face).town[cell] == :house)
        == (before.town[cell] == :house or before.order == :build(:house, cell))
    }
  }

  // Every building stays where it's ordered, and the rain then falls once, on the new ground.
  claim every face: Face {
    every cell: Cell {
      is_after_rain(
        result.view(face).land,
        cell,
        built_on(@sides.on(face), cell),
        result.view(face).land.town[cell],
      )
    }
  }

  var rock = copy @rock
  if shove_in(@sides.on(:top).order) is some(shove) { rock.shove(:top, shove) }
  if shove_in(@sides.on(:under).order) is some(shove) { rock.shove(:under, shove) }

  sides = Secrets(
    top: @sides.on(:top).after_round(rock.heights(:top)),
    under: @sides.on(:under).after_round(rock.heights(:under)),
  )

  Game { rock, sides, rounds_played: @rounds_played + 1 }
}

// The face after a round in which the rival doesn't shove. It's worked out from the view alone, so
// it can't give away the rival's order.
pub fn View.preview(self, move: Move) -> Land {
  require move.refusal_on(@land) is none

  var ground = copy @land.ground
  if move is :shove(shove) { ground[shove.cell] += shove.direction.step }
  Land(ground, Side { town: @land.town, order: move }.after_round(ground).town)
}

// How far an order asks to raise a column.
spec fn push(order: Move?, cell: Cell) -> Int {
  some(:shove(shove)) = order else return 0
  if shove.cell != cell { 0 } else if shove.direction is :up { 1 } else { -1 }
}

// What stands on a column once the team's order is carried out. A new cistern is empty.
spec fn built_on(side: Side, cell: Cell) -> Building? {
  match side.order {
    some(:build(:house, at)) if at == cell => :house
    some(:build(:stair, at)) if at == cell => :stair
    some(:build(:cistern, at)) if at == cell => :cistern(0)
    else => side.town[cell]
  }
}

// Nothing that a team builds makes water. With no pool and none stored, it can't score.
pub proof fn water_never_comes_from_nowhere(game: Game, face: Face) {
  require not game.is_over()
  require every cell: Cell { game.sides.on(face).town[cell] is not some(:cistern(1..=3)) }

  spec after = game.after_round().view(face)
  claim if after.land.surface == after.land.ground { after.score == game.view(face).score }

  if after.land.surface == after.land.ground { land.none_are_supplied_without_water(after.land) }
}

// Buildings ride on their columns, so only the ground differs after a shove.
fn Side.after_round(self, ground: Heights) -> Side {
  var town = copy @town
  if @order is some(:build(kind, cell)) { town[cell] = kind.building }

  var land = Land(ground, town)
  land.fill_cisterns()
  score = @score + land.supplied_count()
  var turns = copy @turns
  turns.push(Turn { move: @order else :pass, score })
  Side { town: land.town, score, turns }
}

// Neither face has an advantage. Take two games in which the teams are on opposite faces. Each team
// sees the same in both, and may give the same orders, and that's still so after any round.
spec fn are_swapped(a: Game, b: Game) -> Bool {
  a.rock.heights(:top) == b.rock.heights(:under)
    and a.rounds_played == b.rounds_played
    and a.sides.on(:top) == b.sides.on(:under)
    and a.sides.on(:under) == b.sides.on(:top)
}

pub proof fn faces_look_alike(a: Game, b: Game, face: Face, move: Move) {
  require are_swapped(a, b)

  claim a.view(face) == View { ..b.view(face.other()), face }
  claim a.log(face) == b.log(face.other())
  claim a.refusal(face, move) == b.refusal(face.other(), move)
}

pub proof fn faces_play_alike(a: Game, b: Game) {
  require are_swapped(a, b), not a.is_over()

  claim are_swapped(a.after_round(), b.after_round())

  prove a.after_round().rock.heights(:top) == b.after_round().rock.heights(:under)
  prove a.after_round().rock.heights(:under) == b.after_round().rock.heights(:top)
}

// The rest proves that a team's view never depends on what the other team has built. Take two games
// that differ only in that. They look the same, and they still do after any order or round.

// This leaves free the rival's town, its scores, which order it has waiting, and what it did in
// each round in which it didn't shove.
pub spec fn differ_only_in_secrets(a: Game, b: Game, face: Face) -> Bool {
  rival_a = a.sides.on(face.other())
  rival_b = b.sides.on(face.other())
  a.rock == b.rock
    and a.rounds_played == b.rounds_played
    and a.sides.on(face) == b.sides.on(face)
    and (rival_a.order is none) == (rival_b.order is none)
    and every at in 0..a.rounds_played {
      is_same_shove(rival_a.turns[at].move, rival_b.turns[at].move)
    }
}

// Whether the order that `face` has waiting will feel the same in both games, once it's played.
pub spec fn will_feel_the_same(a: Game, b: Game, face: Face) -> Bool {
  is_same_shove(a.sides.on(face).order, b.sides.on(face).order)
}

pub spec fn is_same_shove(a: Move?, b: Move?) -> Bool {
  if a is some(:shove(_)) or b is some(:shove(_)) { a == b } else { true }
}

pub proof fn secrets_are_not_seen(a: Game, b: Game, face: Face, move: Move) {
  require differ_only_in_secrets(a, b, face)

  claim a.view(face) == b.view(face)
  claim a.is_over() or a.log(face) == b.log(face)
  claim a.refusal(face, move) == b.refusal(face, move)
}

pub proof fn secrets_outlast_a_round(a: Game, b: Game, face: Face) {
  require differ_only_in_secrets(a, b, face), not a.is_over()
  require will_feel_the_same(a, b, face.other())

  claim differ_only_in_secrets(a.after_round(), b.after_round(), face)
}

// `mover` gives an order in each game. If it's the rival, it may give different ones.
pub fn secrets_outlast_an_order(
  a: Game,
  b: Game,
  face: Face,
  mover: Face,
  in_a: Move,
  in_b: Move,
) -> ProofOnly<Bool> {
  proved require differ_only_in_secrets(a, b, face)
  proved require if mover == face { in_a == in_b }

  claim if succeeds { result }

  var next_a = copy a, next_b = copy b
  next_a.order(mover, in_a)
  next_b.order(mover, in_b)
  spec is_alike = if mover == face {
    will_feel_the_same(a, b, face.other())
  } else {
    is_same_shove(in_a, in_b)
  }

  proof_only(
    differ_only_in_secrets(next_a, next_b, face)
      and will_feel_the_same(next_a, next_b, face.other()) == is_alike
  )
}
