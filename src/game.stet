// One game. In each round both teams give an order, the two are played together, and then it rains.
//
// The towns are private to this module. Other code sees one face at a time, as a View.
import ./face { Both, Face }
import ./grid { Cell }
import ./land { Land, Town, empty_town }
import ./move { Move, Refusal }
import ./rock { Heights, Rock, Shove, can_shove, thickness }

pub const round_count = 20

// Each order is as its own face sees it.
data Side { town: Town = empty_town, score: Int = 0, order: Move? = none, last_move: Move? = none }

pub type Game { rock: Rock, sides: Both<Side>, pub readonly rounds_played: Size = 0 }
  claim @rounds_played <= round_count

  // An order that's waiting can be carried out.
  claim every face: Face {
    if @sides.on(face).order is some(:shove(shove)) { can_shove(@rock.heights(face), shove) }
  }

// All that one team may know.
pub data View {
  face: Face,
  land: Land,
  score: Int,
  rounds_played: Size,
  order: Move?,
  last_move: Move?,
  has_rival_ordered: Bool,
  last_rival_shove: Shove?,  // as this face felt it
}

pub fn Game.new(rock: Rock) -> Game { Game { rock, sides: Both { top: Side {}, under: Side {} } } }

pub fn Game.is_over(self) -> Bool { @rounds_played == round_count }

pub fn Game.has_ordered(self, face: Face) -> Bool { @sides.on(face).order is not none }

fn Game.land(self, face: Face) -> Land { Land(@rock.heights(face), @sides.on(face).town) }

pub fn Game.view(self, face: Face) -> View {
  own = @sides.on(face)
  View {
    face,
    land: @land(face),
    score: own.score,
    rounds_played: @rounds_played,
    order: own.order,
    last_move: own.last_move,
    has_rival_ordered: @has_ordered(face.other()),
    last_rival_shove: shove_in(@sides.on(face.other()).last_move).map(shove => shove.reversed()),
  }
}

fn shove_in(move: Move?) -> Shove? { (try move).as_shove() }

pub fn Game.refusal(self, face: Face, move: Move) -> Refusal? {
  if @is_over() { :game_is_over } else { move.refusal_on(@land(face)) }
}

// Sets a team's move for this round, in place of any earlier one. Nothing happens until it's
// played.
pub fn Game.order(edit self, face: Face, move: Move) fails Refusal {
  claim fails == ((old self).refusal(face, move) is not none)
  claim @rock == old @rock and @rounds_played == old @rounds_played
  claim @sides.on(face.other()) == (old @sides).on(face.other())
  spec before = (old @sides).on(face)
  claim @sides.on(face) == if succeeds { Side { ..before, order: move } } else { before }

  if @refusal(face, move) is some(refusal) { fail refusal }
  @sides.on(face).order = move
}

// Plays both orders, and scores both towns. A team that gave no order passes.
pub fn Game.after_round(self) -> Game {
  require not @is_over()

  claim result.rounds_played == @rounds_played + 1
  claim every face: Face { not result.has_ordered(face) }

  // Only the two orders move the rock, and each counts the same.
  claim every face: Face {
    every cell: Cell {
      result.rock.heights(face)[cell]
        == (
          @rock.heights(face)[cell]
            + push(@sides.on(face).order, cell)
            - push(@sides.on(face.other()).order, cell)
        ).clamp(0, thickness)
    }
  }

  // Each team gains a point for each house that's supplied on the face that it's then shown.
  claim every face: Face {
    result.view(face).score == @view(face).score + result.view(face).land.supplied_count()
  }

  var rock = copy @rock
  if shove_in(@sides.top.order) is some(shove) { rock.shove(:top, shove) }
  if shove_in(@sides.under.order) is some(shove) { rock.shove(:under, shove) }

  sides = Both {
    top: @sides.top.after_round(rock.heights(:top)),
    under: @sides.under.after_round(rock.heights(:under)),
  }

  Game { rock, sides, rounds_played: @rounds_played + 1 }
}

// How far an order asks to raise a column.
spec fn push(order: Move?, cell: Cell) -> Int {
  if order is some(:shove(shove)) and shove.cell == cell { shove.direction.step } else { 0 }
}

// Buildings ride on their columns, so only the ground differs after a shove.
fn Side.after_round(self, ground: Heights) -> Side {
  var town = copy @town
  if @order is some(:build(kind, cell)) { town[cell] = kind.building }

  var land = Land(ground, town)
  land.fill_cisterns()
  Side { town: land.town, score: @score + land.supplied_count(), last_move: @order else :pass }
}
