// One face of the island, with its pools and its town, and the rules for who can walk to water.
import ./grid { Cell, cell_count, neighbors, touches }
import ./rain
import ./rock { Heights }

pub const max_steps = 3
pub const max_climb = 2  // by a stair
pub const cistern_size = 3

pub type Measures = Int where 0 <= it <= cistern_size
pub type Building = house | stair | cistern(Measures)
pub type Town = [Building?; cell_count]

pub const empty_town: Town = [none; cell_count]

// Only `new` makes one, so the pools always match the ground.
pub type Land {
  pub readonly ground: Heights,
  pub readonly surface: Heights,
  pub readonly town: Town,
}

pub fn Land.new(ground: Heights, town: Town) -> Land {
  claim result.ground == ground and result.town == town
  claim result.surface == rain.surface_after_rain(ground)

  Land { ground, surface: rain.surface_after_rain(ground), town }
}

pub fn Land.is_pool(self, cell: Cell) -> Bool { @surface[cell] > @ground[cell] }

// The rain fills each cistern that's in a pool or beside one, and the others lose a measure.
pub fn Land.fill_cisterns(edit self) {
  claim @ground == old @ground and @surface == old @surface
  claim every cell: Cell {
    is_after_rain(old self, cell, (old @town)[cell], @town[cell])
  }

  for cell in 0..cell_count {
    if @town[cell] is some(:cistern(measures)) {
      is_fed = @is_pool(cell) or neighbors(cell).any(other => @is_pool(other))
      @town[cell] = :cistern(if is_fed { cistern_size } else { max(measures - 1, 0) })
    }
  }
}

// Whether one rain, with the pools of `land`, turns what was on a column into `after`.
pub spec fn is_after_rain(land: Land, cell: Cell, before: Building?, after: Building?) -> Bool {
  some(:cistern(had)) = before else return after == before
  is_fed = any near: Cell {
    (near == cell or touches(cell, near)) and not is_dry(land, near)
  }

  after is some(:cistern(has)) and has == if is_fed { 3 } else { max(had - 1, 0) }
}

fn Land.has_water(self, cell: Cell) -> Bool {
  @is_pool(cell) or (@town[cell] is some(:cistern(measures)) and measures > 0)
}

fn Land.has_dry_stair(self, cell: Cell) -> Bool { @town[cell] == :stair and not @is_pool(cell) }

fn Land.can_step(self, from: Cell, to: Cell) -> Bool {
  climb = (@surface[from] - @surface[to]).abs()
  climb == 0 or (climb <= max_climb and (@has_dry_stair(from) or @has_dry_stair(to)))
}

// Finds a walk to water of at most `steps` steps. It lists the columns, with both ends.
fn Land.walk_within(self, from: Cell, steps: Int) -> List<Cell>? {
  require steps <= max_steps

  claim terminates
  claim if result is some(walk) { is_walk(self, from, steps, walk) }
  claim if result is none {
    every walk: [Cell] { not is_walk(self, from, steps, walk) }
  }

  if steps <= 0 { return none }
  around = neighbors(from)
  for at, next in around {
    invariant every tried in around[..at] { not leads_to_water(self, from, steps, tried) }

    if not @can_step(from, next) { continue }
    if @has_water(next) { return [from, next] }
    if @town[next] is some(:house | :cistern(_)) { continue }

    // allow(deep-input): `steps` counts down from max_steps at most.
    if @walk_within(next, steps - 1) is some(rest) { return [from] + rest }
  }

  prove every walk: [Cell] { not is_walk(self, from, steps, walk) } by {
    first_step_leads_to_water(self, from, steps, walk)
  }

  none
}

// Returns a shortest walk to water, if there's a house here that's supplied.
pub fn Land.walk_from_house(self, cell: Cell) -> List<Cell>? {
  claim (result is not none) == is_supplied(self, cell)
  claim if result is some(walk) { is_walk(self, cell, 3, walk) }

  if @town[cell] != :house or @is_pool(cell) { return none }
  for steps in 1..max_steps {
    if @walk_within(cell, steps) is some(walk) { return walk }
  }

  @walk_within(cell, max_steps)
}

pub fn Land.supplied_count(self) -> Int {
  claim result == range_list(0, cell_count).count(cell => is_supplied(self, cell))

  var count = 0
  for cell in 0..cell_count {
    if @walk_from_house(cell) is not none { count += 1 }
  }

  count
}

pub proof fn none_are_supplied_without_water(land: Land) {
  require land.surface == land.ground
  require every cell: Cell { land.town[cell] is not some(:cistern(1..=3)) }

  claim land.supplied_count() == 0
}

// The rest states the rule of supply for the claims above. Keep it apart from the search's helpers,
// or one slip would change both.

pub spec fn is_supplied(land: Land, cell: Cell) -> Bool {
  land.town[cell] == :house
    and is_dry(land, cell)
    and any walk: [Cell] { is_walk(land, cell, 3, walk) }
}

// A walk ends at standing water, and on the way it only crosses open ground and stairs.
spec fn is_walk(land: Land, from: Cell, steps: Int, walk: [Cell]) -> Bool {
  2 <= walk.size <= steps + 1
    and walk[0] == from
    and is_standing_water(land, walk[walk.size - 1])
    and (every i in 1..walk.size { is_step(land, walk[i - 1], walk[i]) })
    and (every i in 1..walk.size - 1 { is_open(land, walk[i]) })
}

spec fn is_dry(land: Land, cell: Cell) -> Bool { land.surface[cell] <= land.ground[cell] }

spec fn is_standing_water(land: Land, cell: Cell) -> Bool {
  not is_dry(land, cell) or land.town[cell] is some(:cistern(1..=3))
}

spec fn is_open(land: Land, cell: Cell) -> Bool {
  is_dry(land, cell) and land.town[cell] is none | some(:stair)
}

spec fn is_step(land: Land, from: Cell, to: Cell) -> Bool {
  has_stair = [from, to].any(end => land.town[end] == :stair and is_dry(land, end))
  touches(from, to)
    and (land.surface[from] - land.surface[to]).abs() <= if has_stair { 2 } else { 0 }
}

spec fn leads_to_water(land: Land, from: Cell, steps: Int, next: Cell) -> Bool {
  is_step(land, from, next)
    and (is_standing_water(land, next)
      or (is_open(land, next) and any rest: [Cell] { is_walk(land, next, steps - 1, rest) }))
}

proof fn first_step_leads_to_water(land: Land, from: Cell, steps: Int, walk: [Cell]) {
  claim if is_walk(land, from, steps, walk) { leads_to_water(land, from, steps, walk[1]) }

  if is_walk(land, from, steps, walk) and walk.size > 2 {
    prove is_walk(land, walk[1], steps - 1, walk[1..])
  }
}
