// What a team can do with its turn.
import ./grid { Cell }
import ./land { Building, Land }
import ./rock { Shove, can_shove }

pub table Kind | building: Building {
  house        | :house
  stair        | :stair
  cistern      | :cistern(0)
}

pub type Move = shove(Shove) | build(Kind, Cell) | pass

// The same move, in the other face's terms.
pub fn Move.reversed(self) -> Move {
  if self is :shove(shove) { :shove(shove.reversed()) } else { self }
}

// The part of a move that the other face can feel.
pub fn Move.as_shove(self) -> Shove? {
  if self is :shove(shove) { shove } else { none }
}

pub table Refusal | reason: Str {
  game_is_over    | "The game is over."
  out_of_rock     | "That column is as far as it goes."
  occupied        | "You've already built there."
  flooded         | "That column is under water."
}

// This is given only the mover's own face, so a refusal can't give the other town away.
pub fn Move.refusal_on(self, land: Land) -> Refusal? {
  match self {
    :shove(shove) if not can_shove(land.ground, shove) => :out_of_rock
    :build(_, cell) if land.town[cell] is not none => :occupied
    :build(_, cell) if land.is_pool(cell) => :flooded
    :shove(_) | :build(_, _) | :pass => none
  }
}
