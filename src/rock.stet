// The island's rock. Each column slides as a whole, so it has one position and two heights.
import ./face { Face }
import ./grid { Cell, cell_count }

// What a column's heights on the two faces add up to.
pub const thickness = 8

pub type Height = Int where 0 <= it <= thickness
pub type Heights = [Height; cell_count]

// Which way a column moves, as one face sees it.
pub table Direction | step: Int {
  up                | 1
  down              | -1
}

pub table Direction.reversed(self) -> Direction {
  :up   => :down
  :down => :up
}

pub data Shove { cell: Cell, direction: Direction }

// The same shove, as the other face sees it.
pub fn Shove.reversed(self) -> Shove { Shove { cell: @cell, direction: @direction.reversed() } }

pub type Rock { top: Heights }

pub fn Rock.new(top: Heights) -> Rock { Rock { top } }

pub fn Rock.heights(self, face: Face) -> Heights {
  claim every cell: Cell {
    result[cell] == if face is :top { @top[cell] } else { thickness - @top[cell] }
  }

  if face is :top { return @top }
  var under = copy @top
  for cell in 0..cell_count { under[cell] = thickness - @top[cell] }
  under
}

// Every column has the same thickness, always. So a step up on one face is a step down on the
// other.
pub proof fn thickness_is_kept(rock: Rock, cell: Cell) {
  claim rock.heights(:top)[cell] + rock.heights(:under)[cell] == 8
}

pub fn can_shove(heights: Heights, shove: Shove) -> Bool {
  0 <= heights[shove.cell] + shove.direction.step <= thickness
}

// Moves a column by one step, unless it's already as far as it goes.
pub fn Rock.shove(edit self, face: Face, shove: Shove) {
  spec before = (old self).heights(face)
  claim every cell: Cell {
    @heights(face)[cell]
      == before[cell]
        + if cell == shove.cell and can_shove(before, shove) { shove.direction.step } else { 0 }
  }

  if not can_shove(@heights(face), shove) { return }
  from_top = if face is :top { shove } else { shove.reversed() }
  @top[shove.cell] += from_top.direction.step
}

test "a tower on one face is a pit in the other, and stops at the column's end" {
  face = each(Face.all)
  var rock = Rock([4; cell_count])
  for expected in [5, 6, 7, 8, 8] {
    rock.shove(face, Shove { cell: 9, direction: :up })
    expect rock.heights(face)[9] == expected
    expect rock.heights(face.other())[9] == 8 - expected
    expect rock.heights(face).count(height => height == 4) == 63
  }
}
