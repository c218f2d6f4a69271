// Works out where the rain stands on one face.
import ./grid { Cell, cell_count, is_edge, neighbors, touches }
import ./rock { Heights, thickness }

// Whether water up to `surface` would stay on this column. It runs off the island's edge, and on to
// any lower neighbor.
spec fn stays_on(ground: Heights, surface: Heights, cell: Cell) -> Bool {
  surface[cell] <= ground[cell]
    or (not is_edge(cell) and every other: Cell {
      if touches(cell, other) { surface[other] >= surface[cell] }
    })
}

pub spec fn is_still(ground: Heights, surface: Heights) -> Bool {
  every cell: Cell {
    surface[cell] >= ground[cell] and stays_on(ground, surface, cell)
  }
}

// Returns the height of each column's surface, which is above the ground where there's a pool.
pub fn surface_after_rain(ground: Heights) -> Heights {
  claim terminates

  // No water stands where it could run off.
  claim is_still(ground, result)

  // No hollow could hold any more.
  claim every other: Heights {
    if is_still(ground, other) {
      every cell: Cell { other[cell] <= result[cell] }
    }
  }

  // Flood everything, and then let it drain.
  var surface: Heights = [thickness; cell_count]
  loop {
    // Draining never takes water that could have stayed, so where it stops is the fullest.
    invariant every other: Heights {
      if is_still(ground, other) {
        every cell: Cell { other[cell] <= surface[cell] }
      }
    }

    decreases surface.sum()

    spec water = surface.sum()
    var is_draining = false
    for cell in 0..cell_count {
      invariant surface.sum() + Int(is_draining) <= water
      invariant is_draining or every done in 0..cell { stays_on(ground, surface, done) }

      if spills(ground, surface, cell) {
        surface[cell] -= 1
        is_draining = true
      }
    }

    if not is_draining { return surface }
  }
}

fn spills(ground: Heights, surface: Heights, cell: Cell) -> Bool {
  claim result == not stays_on(ground, surface, cell)

  surface[cell] > ground[cell]
    and (is_edge(cell) or neighbors(cell).any(other => surface[other] < surface[cell]))
}
