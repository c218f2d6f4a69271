import ./helpers { drawn_land, site_count, tried }
import ./move { Kind }
import ./rock { Direction }

fn expect_as_tried(land: Land, move: Move) {
  if move.refusal_on(land) is not none { return }
  shown = tried(land, move)
  expect Sketch(land).with_order(move).supply()
    == Supply { houses: shown.supplied_count(), sites: site_count(shown) }
}

test "a sketch counts the houses and sites that try would show" (seed: u64, move: Move) {
  expect_as_tried(drawn_land(seed), move)
}

test "a sketch follows each kind of order, on each column" {
  for cell in 0..cell_count {
    land = drawn_land(u64(cell))
    for kind in Kind.all { expect_as_tried(land, :build(kind, cell)) }
    for direction in Direction.all { expect_as_tried(land, :shove(Shove { cell, direction })) }
  }
}
