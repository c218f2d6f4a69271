// One face as sets of columns, so that the computer can try every order without holding up the
// server. Games are never played on it. sketch.tests compares it with the real rules.
import ./grid { Cell, cell_count, side }
import ./land { Land, max_climb, max_steps }
import ./move { Move }
import ./rock { Shove, thickness }

// A set of columns, with bit 0 for a1 and bit 63 for h8.
type Columns = u64

// For each height, the columns that are no higher than that.
type Layers = [Columns; thickness + 1]

const left_edge: Columns = 0x0101_0101_0101_0101
const right_edge: Columns = 0x8080_8080_8080_8080
const edge: Columns = 0xff81_8181_8181_81ff

fn only(cell: Cell) -> Columns { u64(1) << cell }

fn columns_where(is_wanted: fn(Cell) -> Bool) -> Columns {
  var found: Columns = 0
  for cell in 0..cell_count {
    if is_wanted(cell) { found |= only(cell) }
  }

  found
}

fn beside(columns: Columns) -> Columns {
  (columns <<% side)
    | (columns >> side)
    | ((columns & ~right_edge) <<% 1)
    | ((columns & ~left_edge) >> 1)
}

fn up_to(layers: Layers, height: Int) -> Columns {
  if height < 0 { 0 } else { layers[min(height, thickness)] }
}

fn between(layers: Layers, low: Int, high: Int) -> Columns {
  up_to(layers, high) & ~up_to(layers, low - 1)
}

// The ground, and the rain that stands on it.
data Relief { ground: Layers, surface: Layers, pools: Columns }

// Water drains to a height wherever ground that's no higher leads to the edge.
fn Relief.new(ground: Layers) -> Relief {
  var surface = copy ground, drained: Columns = 0, pools: Columns = 0
  for height, low in ground {
    // Each pass but the last drains at least one more column.
    for _ in 0..cell_count {
      wider = (drained | beside(drained) | edge) & low
      if wider == drained { break }
      drained = wider
    }

    surface[height] = drained
    pools |= low & ~drained
  }

  Relief { ground, surface, pools }
}

fn Relief.after(self, shove: Shove) -> Relief {
  column = only(shove.cell)
  var ground = copy @ground
  for height, low in @ground {
    ground[height] = (low & ~column) | (up_to(@ground, height - shove.direction.step) & column)
  }

  Relief(ground)
}

// A face as it will be once it has next rained.
pub type Sketch {
  relief: Relief,
  houses: Columns,
  stairs: Columns,
  cisterns: Columns,
  stocked: Columns,  // the cisterns that will have water even if no pool feeds them
}

pub fn Sketch.new(land: Land) -> Sketch {
  var ground: Layers = [0; thickness + 1]
  for height in 0..=thickness {
    ground[height] = columns_where(cell => land.ground[cell] <= height)
  }

  Sketch {
    relief: Relief(ground),
    houses: columns_where(cell => land.town[cell] == :house),
    stairs: columns_where(cell => land.town[cell] == :stair),
    cisterns: columns_where(cell => land.town[cell] is some(:cistern(_))),
    stocked: columns_where(cell => land.town[cell] is some(:cistern(measures)) and measures > 1),
  }
}

// The same face, if an allowed order is carried out before that rain.
pub fn Sketch.with_order(self, move: Move) -> Sketch {
  match move {
    :shove(shove) => Sketch { ..self, relief: @relief.after(shove) }
    :build(:house, cell) => Sketch { ..self, houses: @houses | only(cell) }
    :build(:stair, cell) => Sketch { ..self, stairs: @stairs | only(cell) }
    :build(:cistern, cell) => Sketch { ..self, cisterns: @cisterns | only(cell) }
    :pass => self
  }
}

type Count = Int where 0 <= it <= cell_count

// How many houses are supplied, and on how many empty, dry columns a new one would be.
pub data Supply { houses: Count, sites: Count }

pub fn Sketch.supply(self) -> Supply {
  pools = @relief.pools
  water = pools | @stocked | (@cisterns & beside(pools))
  var reached: Columns = 0
  for _ in 0..max_steps {
    reached = @one_step_from(water | (reached & ~(@houses | @cisterns)))
  }

  supplied = reached & ~pools
  Supply {
    houses: (supplied & @houses).count_ones(),
    sites: (supplied & ~(@houses | @stairs | @cisterns)).count_ones(),
  }
}

fn Sketch.one_step_from(self, columns: Columns) -> Columns {
  dry_stairs = @stairs & ~@relief.pools
  var reached: Columns = 0
  for height in 0..=thickness {
    level = between(@relief.surface, height, height)
    here = columns & level
    if here == 0 { continue }

    by_stair = beside(here & dry_stairs) | (beside(here) & dry_stairs)
    reached |= beside(here) & level
    reached |= by_stair & between(@relief.surface, height - max_climb, height + max_climb)
  }

  reached
}
