// The island's columns, which have the same names on both faces.

pub const side = 8
pub const cell_count = side * side

// A column's position, counted along each row in turn, from a1 to h8.
pub type Cell = Int where 0 <= it < cell_count

pub fn is_edge(cell: Cell) -> Bool {
  claim result == (neighbors(cell).size < 4)

  cell % side == 0 or cell % side == side - 1 or cell < side or cell >= cell_count - side
}

// Two columns touch if they share a side. Neither water nor people move diagonally.
pub spec fn touches(a: Cell, b: Cell) -> Bool {
  (a % side - b % side).abs() + (a / side - b / side).abs() == 1
}

pub fn neighbors(cell: Cell) -> List<Cell> {
  claim every other: Cell { result.has(other) == touches(cell, other) }

  var found = List<Cell>()
  if cell >= side { found.push(cell - side) }
  if cell % side > 0 { found.push(cell - 1) }
  if cell % side < side - 1 { found.push(cell + 1) }
  if cell < cell_count - side { found.push(cell + side) }
  found
}

pub const letters = "abcdefgh"

pub fn name(cell: Cell) -> Text { "{Char(letters[cell % side])}{cell / side + 1}" }

pub fn parse(word: Str) -> Cell? {
  if word.size != 2 or word[0] is not 'a'..='h' or word[1] is not '1'..='8' { return none }
  Int(word[1] - '1') * side + Int(word[0] - 'a')
}

expect name(0) == "a1" and name(10) == "c2" and name(63) == "h8"
expect parse(each("", "a", "a0", "a9", "i1", "a10", "1a", "é")) is none

test "a column's name reads back" {
  for cell in 0..cell_count { expect parse(name(cell)) == cell }
}
