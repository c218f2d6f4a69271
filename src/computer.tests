import ./command
import ./helpers { drawn_land, site_count, tried }

// Easy's rule for odd rounds, as a learner would work it out with `try`.
fn by_the_book(land: Land) -> Move {
  var lines: List<Text> = ["pass"]
  for verb in ["house", "stair", "cistern", "down", "up"] {
    for row in 1..=8 {
      for letter in "abcdefgh".chars { lines.push("{verb} {letter}{row}") }
    }
  }

  var best = Move.pass, most = (-1, -1)
  for line in lines {
    :act(:preview(move)) = command.parse("try {line}") else panic("{line} isn't an order")
    if move.refusal_on(land) is not none { continue }
    shown = tried(land, move)
    if shown.supplied_count() < most.0 { continue }

    counts = (shown.supplied_count(), site_count(shown))
    if counts > most {
      best = move
      most = counts
    }
  }

  best
}

test "easy follows its written rule in odd rounds" (seed: u64) {
  set_time_limit(120s)
  land = drawn_land(seed)
  expected = by_the_book(land)
  for round in 1..=19 by 2 { expect choose(:easy, land, round - 1) == expected }
}

test "easy passes in even rounds" (seed: u64) {
  for round in 2..=20 by 2 { expect choose(:easy, drawn_land(seed), round - 1) == :pass }
}
