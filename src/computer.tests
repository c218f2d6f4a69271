import ./command
import ./face { Face }
import ./game { Game }
import ./helpers { at, drawn_land, ground_with, site_count, town_with, tried }
import ./terrain

// Easy's rule for odd rounds, as a learner would work it out with `try`.
fn by_the_book(land: Land) -> Move {
  var lines: List<Text> = ["pass"]
  for verb in ["house", "stair", "cistern", "down", "up"] {
    for row in 1..=8 {
      for letter in "abcdefgh".chars { lines.push("{verb} {letter}{row}") }
    }
  }

  var best = Move.pass, most = (-1, -1)
  for line in lines {
    :act(:preview(move)) = command.parse("try {line}") else panic("{line} isn't an order")
    if move.refusal_on(land) is not none { continue }
    shown = tried(land, move)
    if shown.supplied_count() < most.0 { continue }

    counts = (shown.supplied_count(), site_count(shown))
    if counts > most {
      best = move
      most = counts
    }
  }

  best
}

test "easy follows its written rule in odd rounds" (seed: u64) {
  set_time_limit(120s)
  land = drawn_land(seed)
  expected = by_the_book(land)
  for round in 1..=19 by 2 { expect choose(:easy, land, round - 1) == expected }
}

test "easy passes in even rounds" (seed: u64) {
  for round in 2..=20 by 2 { expect choose(:easy, drawn_land(seed), round - 1) == :pass }
}

// Returns hard's score and its rival's, on each of the islands b0 to b39.
fn hard_against(face: Face, rival: fn(Land) -> Move) -> List<(Int, Int)> {
  List.filled_by(40, number => {
    var game = Game(terrain.generate("b{number}"))
    while not game.is_over() {
      game.order(face, choose(:hard, game.view(face).land, game.rounds_played))
      game.order(face.other(), rival(game.view(face.other()).land))
      game = game.after_round()
    }

    (game.view(face).score, game.view(face.other()).score)
  })
}

test "hard averages at least 120 against a team that only passes" {
  set_time_limit(120s)
  expect hard_against(each(Face.all), _ => :pass).sum(((own, _)) => own) >= 120 * 40
}

test "hard wins at least 24 of 40 against a team that follows easy's rule in every round" {
  set_time_limit(120s)
  expect hard_against(each(Face.all), greedy_order).count(((own, rival)) => own > rival) >= 24
}

test "hard builds beside its own pool, unless a peak shows that the other team has one" {
  town = town_with("b3=H")
  expect choose(:hard, Land(ground_with("b2=3"), town), 10) is :build(:house, _)
  expect choose(:hard, Land(ground_with("b2=3 e5=5"), town), 10)
    == :shove(Shove { cell: at("e5"), direction: :down })
}
