// Makes the rock that a game starts with.
import fnv
import random
import ./face { Face }
import ./grid { Cell, cell_count }
import ./rain
import ./rock { Heights, Rock, thickness }

// More tries make a more rugged island.
const tries = 120

// Where a column ends up when the island is turned half way around.
pub fn opposite(cell: Cell) -> Cell { cell_count - 1 - cell }

// The same name always gives the same island. It starts dry, so all water comes from shoves, which
// is what lets a team guess where the other town is.
pub fn generate(name: Str) -> Rock {
  // Both teams get the same landscape, turned half way around.
  claim every cell: Cell {
    result.heights(:top)[cell] == result.heights(:under)[63 - cell]
  }

  // Neither face has a pool.
  claim every face: Face {
    rain.surface_after_rain(result.heights(face)) == result.heights(face)
  }

  var rng = random.new(fnv.hash_64(name))
  var top: Heights = [thickness / 2; cell_count]
  proof level_ground_is_dry(top)
  for _ in 0..tries {
    // A change is kept only if it leaves the top dry.
    invariant holds_no_water(top)

    cell = Cell(rng.below(cell_count))
    if top[cell] >= thickness - 1 { continue }  // Leave room to shove every column either way.

    var candidate = copy top
    candidate[cell] += 1
    candidate[opposite(cell)] -= 1
    if rain.surface_after_rain(candidate) == candidate { top = candidate }
  }

  proof dry_when_turned(top, Rock(top).heights(:under))
  Rock(top)
}

spec fn holds_no_water(ground: Heights) -> Bool {
  every surface: Heights {
    if rain.is_still(ground, surface) {
      every cell: Cell { surface[cell] == ground[cell] }
    }
  }
}

proof fn level_ground_is_dry(ground: Heights) {
  require every cell: Cell { ground[cell] == thickness / 2 }

  claim holds_no_water(ground)

  prove every surface: Heights {
    if rain.is_still(ground, surface) {
      every cell: Cell { surface[cell] == ground[cell] }
    }
  } by {
    prove every cell: Cell { surface[cell] == ground[cell] } by {
      level_ground_drains(ground, surface, cell)
    }
  }
}

// Water on level ground runs off, a row at a time.
proof fn level_ground_drains(ground: Heights, surface: Heights, cell: Cell) {
  require every each: Cell { ground[each] == thickness / 2 }
  require rain.is_still(ground, surface)

  claim surface[cell] == ground[cell]

  if cell >= grid.side { level_ground_drains(ground, surface, cell - grid.side) }
}

// Any pool on the turned ground could be turned back, and would stand there too.
proof fn dry_when_turned(ground: Heights, other: Heights) {
  require holds_no_water(ground)
  require every cell: Cell { other[cell] == ground[opposite(cell)] }

  claim rain.surface_after_rain(other) == other

  prove rain.is_still(ground, turned(rain.surface_after_rain(other)))
}

spec fn turned(heights: Heights) -> Heights {
  claim every cell: Cell { result[cell] == heights[opposite(cell)] }

  var moved = heights
  for cell in 0..cell_count { moved[cell] = heights[opposite(cell)] }
  moved
}

test "an island starts dry on both faces, and every column can move both ways" (name: Text) {
  for face in Face.all {
    ground = generate(name).heights(face)
    expect rain.surface_after_rain(ground) == ground
    expect ground.all(height => 1 <= height <= 7)
  }
}

expect generate("skye") != generate("mull")
