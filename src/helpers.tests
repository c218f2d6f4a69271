// What several modules' tests share.
import ./grid { Cell, cell_count }
import ./rock { Height, Heights }

pub fn at(name: Str) -> Cell { grid.parse(name) else panic("{name} isn't a column") }

// Level ground at height 4, apart from the listed columns, as in "b2=3 c2=6".
pub fn ground_with(changes: Str) -> Heights {
  var ground: Heights = [4; cell_count]
  for change in changes.words() { ground[at(change[..2])] = Height(change[3] - '0') }
  ground
}
