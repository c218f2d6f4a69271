import ./helpers { at, ground_with, town_with }

// The walk from the house on d4, or "" if it has none.
fn walk(ground: Str, buildings: Str = "") -> Text {
  land = Land(ground_with(ground), town_with("d4=H {buildings}"))
  (land.walk_from_house(at("d4")) else []).map(grid.name).join(" ")
}

test "people take the shortest walk, of up to three steps" {
  expect walk("") == ""
  expect walk("g4=3") == "d4 e4 f4 g4"
  expect walk("g5=3") == ""
  expect walk("d2=3 d5=0") == "d4 d5"
}

test "a flooded house isn't supplied" { expect walk("d4=3 e4=3") == "" }

test "houses and empty cisterns are in the way, and stairs aren't" {
  expect walk("f4=3", each("e4=H", "e4=0")) == ""
  expect walk("f4=3", "e4=S") == "d4 e4 f4"
}

test "a change of height takes a stair, which climbs two at most" {
  expect walk(each("f4=3 d4=5", "f4=3 e4=5")) == ""
  expect walk(each("f4=3 d4=6", "f4=3 e4=6"), "e4=S") == "d4 e4 f4"
  expect walk("f4=3 d4=7", "e4=S") == ""
}

test "a flooded stair is no help" { expect walk("d4=5 e4=3", "e4=S") == "" }

test "a cistern is standing water until it's empty" {
  expect walk("", "e4=1") == "d4 e4"
  expect walk("", "e4=0") == ""
}

test "people don't walk off one edge and on to the other" {
  expect Land(ground_with(""), town_with("h4=H a5=3")).supplied_count() == 0
}

expect Land(ground_with("d4=3"), town_with("c4=H e4=H a8=H d5=S")).supplied_count() == 2

test "rain fills the cisterns in or beside a pool, and the others run down" {
  var land = Land(ground_with("d4=3 e4=7"), town_with("d4=0 e4=1 e5=3 a1=1 a2=0 c4=H"))
  land.fill_cisterns()
  expect land.town == town_with("d4=3 e4=3 e5=2 a1=0 a2=0 c4=H")
}
