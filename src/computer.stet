// Chooses the computer's orders.
import ./grid { cell_count }
import ./land { Land }
import ./move { Kind, Move }
import ./rock { Direction, Shove }
import ./sketch { Sketch }

pub type Level = easy

// This is given only the computer's own face and the round, so nothing else can sway it.
pub fn choose(level: Level, land: Land, rounds_played: Size) -> Move {
  match level {
    :easy => if rounds_played % 2 == 0 { greedy_order(land) } else { :pass }
  }
}

fn greedy_order(land: Land) -> Move {
  own = Sketch(land)
  allowed_orders(land).max_by(move => {
    supply = own.with_order(move).supply()
    (supply.houses, supply.sites)
  }) else panic("a pass is always allowed")
}

// Ties go to the first in this list.
const all_orders: List<Move> = list_orders()

fn list_orders() -> List<Move> {
  var orders: List<Move> = [:pass]
  for kind in [Kind.house, :stair, :cistern] {
    for cell in 0..cell_count { orders.push(:build(kind, cell)) }
  }

  for direction in [Direction.down, :up] {
    for cell in 0..cell_count { orders.push(:shove(Shove { cell, direction })) }
  }

  orders
}

fn allowed_orders(land: Land) -> List<Move> {
  all_orders.filter(move => move.refusal_on(land) is none)
}
