// What several modules' tests share.
import random
import ./game { Game, View }
import ./grid { Cell, cell_count }
import ./land { Building, Land, Measures, Town, empty_town }
import ./move { Move }
import ./rock { Height, Heights, Rock }

pub fn at(name: Str) -> Cell { grid.parse(name) else panic("{name} isn't a column") }

// Level ground at height 4, apart from the listed columns, as in "b2=3 c2=6".
pub fn ground_with(changes: Str) -> Heights {
  var ground: Heights = [4; cell_count]
  for change in changes.words() { ground[at(change[..2])] = Height(change[3] - '0') }
  ground
}

// A town with the listed buildings, as in "b2=H c2=S d2=3". A digit is a cistern with that much.
pub fn town_with(buildings: Str) -> Town {
  var town = copy empty_town
  for word in buildings.words() {
    town[at(word[..2])] = match word[3] {
      'H' => :house
      'S' => :stair
      else => :cistern(Measures(word[3] - '0'))
    }
  }

  town
}

// A rugged face with pools, and a town of any size up to a whole game's.
pub fn drawn_land(seed: u64) -> Land {
  var rng = random.new(seed), ground: Heights = [4; cell_count], town = copy empty_town
  range = 2 + rng.below(8)
  lowest = rng.below(10 - range)
  for cell in 0..cell_count { ground[cell] = Height(lowest + rng.below(range)) }
  for _ in 0..rng.below(21) {
    buildings: [Building; 3] = [:house, :stair, :cistern(Measures(rng.below(4)))]
    town[rng.below(cell_count)] = buildings[rng.below(3)]
  }

  Land(ground, town)
}

// What `try` shows.
pub fn tried(land: Land, move: Move) -> Land {
  View { ..Game(Rock(land.ground)).view(:top), land }.preview(move)
}

// Counts the empty, dry columns where one more house would be supplied, by putting one on each.
pub fn site_count(land: Land) -> Int {
  var count = 0
  for cell in 0..cell_count {
    if land.town[cell] is not none or land.is_pool(cell) { continue }
    var town = copy land.town
    town[cell] = :house
    if Land(land.ground, town).walk_from_house(cell) is not none { count += 1 }
  }

  count
}
