import ./helpers { ground_with }

// Lists each pool with its depth.
fn pools(changes: Str) -> Text {
  ground = ground_with(changes)
  surface = surface_after_rain(ground)
  var found = List<Text>()
  for cell in 0..cell_count {
    depth = surface[cell] - ground[cell]
    if depth > 0 { found.push("{grid.name(cell)}={depth}") }
  }

  found.join(" ")
}

expect pools("") == ""
expect pools("d4=3 e4=0") == "d4=1 e4=4"

test "a pit on the edge holds nothing" { expect pools(each("a4=0", "h4=0", "d1=0", "d8=0")) == "" }

test "a channel to the edge drains a pool down to the channel's floor" {
  expect pools("a4=3 b4=3 c4=1") == "c4=2"
  expect pools("a4=1 b4=1 c4=1") == ""
}

test "towers can dam a pool, which doesn't leak at the corners" {
  expect pools("d3=6 c4=6 e4=6 d5=5") == "d4=1"
}
