import ./helpers { at, ground_with, town_with }
import ./move { Kind }

fn up(name: Str) -> Move { :shove(Shove { cell: at(name), direction: :up }) }

fn down(name: Str) -> Move { :shove(Shove { cell: at(name), direction: :down }) }

fn build(kind: Kind, name: Str) -> Move { :build(kind, at(name)) }

fn game_on(ground: Str) -> Game { Game(Rock(ground_with(ground))) }

fn Game.play(edit self, top: Move, under: Move) {
  @order(:top, top)
  @order(:under, under)
  self = @after_round()
}

test "a tower on top waters a house underneath, until it's pushed back" {
  var game = game_on("")
  game.play(up("d4"), build(:house, "e4"))
  expect game.view(:under).last_round?.rival_move == down("d4")
  expect game.view(:top).last_round is some(last) and last.rival_move is none

  game.play(:pass, build(:house, "c4"))
  expect game.view(:under).score == 1 + 2

  game.play(down("d4"), :pass)
  expect game.view(:under).score == 3 and game.view(:top).score == 0
}

test "a game keeps each round's orders and totals, and its log has just the rival's shoves" {
  var game = game_on("")
  game.play(up("d4"), build(:house, "e4"))
  game = game.after_round()
  game.play(up("a1"), up("a1"))
  expect game.log(:under).map(entry => entry.own) == [
    Turn { move: build(:house, "e4"), score: 1 },
    Turn { move: :pass, score: 2 },
    Turn { move: up("a1"), score: 3 },
  ]
  expect game.log(:top).map(entry => entry.rival_move) == [none, none, down("a1")]
  for face in Face.all { expect game.view(face).last_round == game.log(face)[2] }
}

test "shoves on one column cancel or add up, as far as it goes" {
  var game = game_on("e5=7")
  game.play(up("d4"), up("d4"))
  expect game.view(:top).land.ground == ground_with("e5=7")

  game.play(up("d4"), down("d4"))
  game.play(up("e5"), down("e5"))
  expect game.view(:top).land.ground == ground_with("d4=6 e5=8")
}

test "a cistern supplies a house for two rounds after its pool has gone" {
  var game = game_on("d4=3")
  game.play(build(:cistern, "e4"), :pass)
  game.play(build(:house, "f4"), :pass)
  game.play(:pass, down("d4"))
  for _ in 0..3 { game.play(:pass, :pass) }
  expect game.view(:top).score == 3
}

test "a cistern starts empty, and stays so until there's a pool beside it" {
  var game = game_on("")
  game.play(build(:house, "f4"), :pass)
  game.play(build(:cistern, "e4"), :pass)
  expect game.view(:top).land.town == town_with("e4=0 f4=H") and game.view(:top).score == 0

  game.play(:pass, up("d4"))
  expect game.view(:top).land.town == town_with("e4=3 f4=H") and game.view(:top).score == 1
}

test "a house that's flooded as it's built stays, and scores nothing" {
  var game = game_on("")
  game.play(build(:house, "d4"), up("d4"))
  expect game.view(:top).land.town == town_with("d4=H") and game.view(:top).score == 0
}

test "only a team's last order is played" {
  var game = game_on("")
  game.order(:top, up("a1"))
  game.play(build(:stair, "b1"), :pass)
  expect game.view(:top).land == Land(ground_with(""), town_with("b1=S"))
}

test "a move is refused only for what's on the mover's own face" {
  var game = game_on("a1=8 d4=3")
  game.play(build(:house, "b1"), :pass)
  expect game.order(:top, up("a1")) fails :out_of_rock
  expect game.order(:under, down("a1")) fails :out_of_rock
  expect game.order(:top, build(:stair, "b1")) fails :occupied
  expect game.order(:top, build(:house, "d4")) fails :flooded
  game.order(:under, each(build(:house, "b1"), build(:house, "d4"), up("b1")))
}

test "the game ends after twenty rounds" {
  var game = game_on("")
  for _ in 0..20 { game.play(:pass, :pass) }
  expect game.order(:top, :pass) fails :game_is_over
}

test "the teams would do the same on each other's faces" (rounds: List<(Move, Move)>) {
  var game = game_on("c3=3 f6=5"), swapped = game_on("c3=5 f6=3")
  for (first, second) in rounds.first_items(round_count) {
    if game.refusal(:top, first) is not none or game.refusal(:under, second) is not none {
      continue
    }

    game.play(first, second)
    swapped.play(second, first)
    for face in Face.all {
      expect game.view(face) == View { ..swapped.view(face.other()), face }
      expect game.log(face) == swapped.log(face.other())
    }
  }
}

test "a preview shows what the round does when the rival passes" (moves: List<Move>) {
  var game = game_on("b1=5 a2=5 b2=3")
  for move in moves.first_items(round_count) {
    if game.refusal(:under, move) is not none { continue }
    expected = game.view(:under).preview(move)
    game.play(:pass, move)
    expect game.view(:under).land == expected
  }
}
