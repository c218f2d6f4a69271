import ./command
import ./helpers { at, ground_with, town_with }
import ./rock { Rock }

fn village() -> Land {
  Land(ground_with("b2=3 c2=2 e2=6 h8=8"), town_with("b2=H d2=S e2=H a7=H b3=3 g7=0"))
}

expect map(village()) == """
       a   b   c   d   e   f   g   h
     +---------------------------------+
   1 | 4   4   4   4   4   4   4   4   |
   2 | 4   3~h 2~  4S  6H  4   4   4   |
   3 | 4   4C  4   4   4   4   4   4   |
   4 | 4   4   4   4   4   4   4   4   |
   5 | 4   4   4   4   4   4   4   4   |
   6 | 4   4   4   4   4   4   4   4   |
   7 | 4h  4   4   4   4   4   4c  4   |
   8 | 4   4   4   4   4   4   4   8   |
     +---------------------------------+

  """

expect water_report(village()).lines() == [
  "Pool b2 stands at height 4.",
  "House b2 is flooded.",
  "Pool c2 stands at height 4.",
  "House e2 walks to d2, c2.",
  "Cistern b3 holds 3.",
  "House a7 has no way to water.",
  "Cistern g7 holds 0.",
]

test "both towns and the winner are shown at the end, and not before" {
  winner = each(Face.all)
  var game = Game(Rock(ground_with("c3=3 d4=5")))
  game.order(winner, :build(:house, at("c4")))
  for _ in 0..round_count {
    expect not picture(game, winner.other()).contains("4H")
    game = game.after_round()
  }

  shown = picture(game, each(Face.all))
  expect shown.contains("4H")
  expect shown.ends_with("The game is over. The {winner} team wins, 20 to 0.\n")
}

test "equal scores are a draw" {
  var game = Game(Rock(ground_with("")))
  for _ in 0..round_count { game = game.after_round() }
  expect picture(game, :top).ends_with("It's a draw, at 0 each.\n")
}

test "a move is shown as it's typed" (move: Move) {
  expect command.parse(move_text(move)) == :act(:order(move))
}
