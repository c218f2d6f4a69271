// Makes the rock that a game starts with.
import fnv
import random
import ./face { Face }
import ./grid { Cell, cell_count }
import ./rain
import ./rock { Heights, Rock, thickness }

// More tries make a more rugged island.
const tries = 120

// Where a column ends up when the island is turned half way around.
pub fn opposite(cell: Cell) -> Cell { cell_count - 1 - cell }

// The same name always gives the same island. It starts dry, so all water comes from shoves, which
// is what lets a team guess where the other town is.
pub fn generate(name: Str) -> Rock {
  // Both teams get the same landscape, turned half way around.
  claim every cell: Cell {
    result.heights(:top)[cell] == result.heights(:under)[opposite(cell)]
  }

  var rng = random.new(fnv.hash_64(name))
  var top: Heights = [thickness / 2; cell_count]
  for _ in 0..tries {
    cell = Cell(rng.below(cell_count))
    if top[cell] >= thickness - 1 { continue }  // Leave room to shove every column either way.

    var candidate = copy top
    candidate[cell] += 1
    candidate[opposite(cell)] -= 1
    if rain.surface_after_rain(candidate) == candidate { top = candidate }
  }

  Rock(top)
}

test "an island starts dry on both faces, and every column can move both ways" (name: Text) {
  for face in Face.all {
    ground = generate(name).heights(face)
    expect rain.surface_after_rain(ground) == ground
    expect ground.all(height => 1 <= height <= 7)
  }
}

expect generate("skye") != generate("mull")
