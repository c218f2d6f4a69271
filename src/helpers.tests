// What several modules' tests share.
import ./grid { Cell, cell_count }
import ./land { Measures, Town, empty_town }
import ./rock { Height, Heights }

pub fn at(name: Str) -> Cell { grid.parse(name) else panic("{name} isn't a column") }

// Level ground at height 4, apart from the listed columns, as in "b2=3 c2=6".
pub fn ground_with(changes: Str) -> Heights {
  var ground: Heights = [4; cell_count]
  for change in changes.words() { ground[at(change[..2])] = Height(change[3] - '0') }
  ground
}

// A town with the listed buildings, as in "b2=H c2=S d2=3". A digit is a cistern with that much.
pub fn town_with(buildings: Str) -> Town {
  var town = copy empty_town
  for word in buildings.words() {
    town[at(word[..2])] = match word[3] {
      'H' => :house
      'S' => :stair
      else => :cistern(Measures(word[3] - '0'))
    }
  }

  town
}
