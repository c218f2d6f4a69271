import ./command
import ./helpers { at, ground_with, town_with }
import ./rock { Direction, Rock }

fn village() -> Land {
  Land(ground_with("b2=3 c2=2 e2=6 h8=8"), town_with("b2=H d2=S e2=H a7=H b3=3 g7=0"))
}

expect map(village()) == """
       a   b   c   d   e   f   g   h
     +---------------------------------+
   1 | 4   4   4   4   4   4   4   4   |
   2 | 4   3~h 2~  4S  6H  4   4   4   |
   3 | 4   4C  4   4   4   4   4   4   |
   4 | 4   4   4   4   4   4   4   4   |
   5 | 4   4   4   4   4   4   4   4   |
   6 | 4   4   4   4   4   4   4   4   |
   7 | 4h  4   4   4   4   4   4c  4   |
   8 | 4   4   4   4   4   4   4   8   |
     +---------------------------------+

  """

expect water_report(village()).lines() == [
  "Pool b2 stands at height 4.",
  "House b2 is flooded.",
  "Pool c2 stands at height 4.",
  "House e2 walks to d2, c2.",
  "Cistern b3 holds 3.",
  "House a7 has no way to water.",
  "Cistern g7 holds 0.",
]

test "both towns and the winner are shown at the end, and not before" {
  winner = each(Face.all)
  var game = Game(Rock(ground_with("c3=3 d4=5")))
  game.order(winner, :build(:house, at("c4")))
  for _ in 0..round_count {
    expect not picture(game, winner.other()).contains("4H")
    game = game.after_round()
  }

  shown = picture(game, each(Face.all))
  expect shown.contains("4H")
  expect shown.ends_with("The game is over. The {winner} team wins, 20 to 0.\n")
}

test "at the end, each town is shown under its own name" {
  var game = Game(Rock(ground_with("c3=3")))
  game.order(:top, :build(:house, at("c4")))
  game.order(:under, :build(:stair, at("h8")))
  for _ in 0..round_count { game = game.after_round() }

  top = map(Land(ground_with("c3=3"), town_with("c4=H")))
  under = map(Land(ground_with("c3=5"), town_with("h8=S")))
  expect picture(game, each(Face.all))
    == "\nThe top town, with 1 of 1 house supplied:\n{top}"
      + "\nThe under town, with 0 of 0 houses supplied:\n{under}"
      + "{legend}The game is over. The top team wins, 20 to 0.\n"
}

test "every shove is reported to the other team as its own map moves" {
  face = each(Face.all)
  (given, felt) = each((Direction.up, "down"), (Direction.down, "up"))
  for cell in 0..cell_count {
    var game = Game(Rock(ground_with("")))
    game.order(face, :shove(Shove { cell, direction: given }))
    expect round_news(game.after_round().view(face.other()))
      == "\nRound 1 is played. Your team: pass. "
        + "A rumble! The other side shoves {grid.name(cell)} {felt}.\n"
  }
}

// Each face has a pool beside c4, and each team builds a house there in the given round.
fn last_line(top_builds: Int, under_builds: Int) -> Text {
  var game = Game(Rock(ground_with("c3=3 d4=5")))
  for round in 1..=20 {
    if round == top_builds { game.order(:top, :build(:house, at("c4"))) }
    if round == under_builds { game.order(:under, :build(:house, at("c4"))) }
    game = game.after_round()
  }

  copy picture(game, :top).lines().last() else ""
}

test last_line {
  1, 2 => "The game is over. The top team wins, 20 to 19."
  2, 1 => "The game is over. The under team wins, 20 to 19."
  5, 5 => "The game is over. It's a draw, at 16 each."
}

test "the line under the map has the round, the score and whose move it is" {
  (order, has_rival_ordered, prompt) = each<(Move?, Bool, Str)>(
    (none, false, "Your move."),
    (none, true, "They're waiting for you."),
    (:pass, false, "Your order: pass."),
  )
  view = View {
    face: :under,
    land: village(),
    score: 123,
    rounds_played: 18,
    order,
    has_rival_ordered,
    last_round: LogEntry { own: game.Turn { move: :pass, score: 123 }, rival_move: none },
  }

  expect face_picture(view)
    == "\n{map(village())}{legend}"
      + "Round 19 of 20, under face: 1 of 3 houses supplied, score 123. {prompt}\n"
}

test "equal scores are a draw" {
  var game = Game(Rock(ground_with("")))
  for _ in 0..round_count { game = game.after_round() }
  expect picture(game, :top).ends_with("It's a draw, at 0 each.\n")
}

test "a move is shown as it's typed" (move: Move) {
  expect command.parse(move_text(move)) == :act(:order(move, none))
  for round in 1..=20 {
    expect command.parse("{round} {move_text(move)}") == :act(:order(move, round))
  }
}

test "after every round, the log agrees with the orders given and the news that was shown" (
  rounds: [(Move?, Move?); 20],
  face: Face,
) {
  var game = Game(Rock(ground_with("b1=5 a2=5 b2=3 c2=5"))), so_far = "", at_the_end = ""
  for number, orders in rounds {
    var played = List<Text>()
    for (mover, order) in [(face, orders.0), (face.other(), orders.1)] {
      if order is some(move) and game.refusal(mover, move) is none {
        game.order(mover, move)
        played.push(move_text(move))
      } else {
        played.push("pass")
      }
    }

    game = game.after_round()
    start = "Round {number + 1}. You: {played[0]}. They: "
    end = ". Your score: {game.view(face).score}.\n"
    news = round_news(game.view(face))
    if news.trim_suffix(".\n").words().list() is [.., "shoves", column, direction] {
      so_far += "{start}{direction} {column}{end}"
      at_the_end += "{start}{direction} {column}{end}"
    } else {
      so_far += "{start}quiet{end}"
      at_the_end += "{start}{played[1]}{end}"
    }

    expect log(game.log(face)) == if number < 19 { so_far } else { at_the_end }
  }
}
