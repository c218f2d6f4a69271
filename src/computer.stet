// Chooses the computer's orders.
import ./face { Face }
import ./game { Game, round_count }
import ./grid { cell_count }
import ./land { Land, empty_town }
import ./move { Kind, Move }
import ./rock { Direction, Rock, Shove }
import ./sketch { Sketch, Supply }

pub type Level = easy | hard

// The game once the computer has given its order, in the way that any team does.
pub fn give_order(game: Game, face: Face, level: Level) -> Game {
  require not game.is_over()

  // It always finds an order that the rules allow, and changes nothing else.
  claim never panics
  claim terminates
  claim result.view(face).order is some(given) and game.refusal(face, given) is none
  claim result.without_order(face) == game.without_order(face)

  move = choose(level, game.view(face).land, game.rounds_played)
  var ordered = copy game
  ordered.order(face, move) catch _ { panic("it only chooses allowed orders") }
  ordered
}

// The other team's town, its score, and whether and what it has ordered make no difference.
pub proof fn plays_fair(a: Game, b: Game, face: Face, level: Level) {
  require not a.is_over()
  require game.differ_only_in_secrets(
    a.without_order(face.other()),
    b.without_order(face.other()),
    face,
  )

  claim give_order(a, face, level).view(face).order == give_order(b, face, level).view(face).order
}

// This is given only the computer's own face and the round, so nothing else can sway it.
fn choose(level: Level, land: Land, rounds_played: Size) -> Move {
  claim result.refusal_on(land) is none

  match level {
    :easy => if rounds_played % 2 == 0 { greedy_order(land) } else { :pass }
    :hard => cunning_order(land, rounds_played)
  }
}

fn greedy_order(land: Land) -> Move {
  own = Sketch(land)
  allowed_orders(land).max_by(move => {
    supply = own.with_order(move).supply()
    (supply.houses, supply.sites)
  }) else panic("a pass is always allowed")
}

// Takes the order that gains the most points over the other team. That team's ground follows from
// ours, but its town is a guess: a house every other round, on whichever columns are supplied.
fn cunning_order(land: Land, rounds_played: Size) -> Move {
  own = Sketch(land)
  other = Sketch(Land(Rock(land.ground).heights(:under), empty_town))
  rounds_left = round_count - rounds_played
  allowed_orders(land).max_by(move => {
    felt: Move = if move is :shove(shove) { :shove(shove.reversed()) } else { :pass }
    other_houses = min(other.with_order(felt).supply().sites, (rounds_played + 1) / 2)
    supply = own.with_order(move).supply()
    lead = points_to_come(supply, rounds_left) - other_houses * min(rounds_left, rounds_to_mend)
    (lead, supply.sites)
  }) else panic("a pass is always allowed")
}

// How long the other team is expected to go without water that's been spoiled.
const rounds_to_mend = 4

// What a town would score if, after this round, it built on one of its sites in each round.
fn points_to_come(supply: Supply, rounds_left: Int) -> Int {
  var points = supply.houses * rounds_left
  for delay in 1..=min(supply.sites, rounds_left) { points += rounds_left - delay }
  points
}

// Ties go to the first in this list.
const all_orders: List<Move> = list_orders()

fn list_orders() -> List<Move> {
  var orders: List<Move> = [:pass]
  for kind in [Kind.house, :stair, :cistern] {
    for cell in 0..cell_count { orders.push(:build(kind, cell)) }
  }

  for direction in [Direction.down, :up] {
    for cell in 0..cell_count { orders.push(:shove(Shove { cell, direction })) }
  }

  orders
}

fn allowed_orders(land: Land) -> List<Move> {
  all_orders.filter(move => move.refusal_on(land) is none)
}
