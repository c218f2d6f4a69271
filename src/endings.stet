// The endings of finished games, kept for players who missed them. They're apart from the islands,
// whose names are free for new games.
import shared_state { Table, Visitor }
import ./command { Join }
import ./desertion { Desertion }
import ./face { Both, Face }

// The computer's face has no key.
pub data Ending {
  island: Text,
  keys: Both<Text?>,
  text: Text,
  logs: Both<Text>,
  desertion: Desertion,
}

// Where an ending is filed for one of its faces. A join names a team's slot, and never the
// computer's, which is told apart from other games' by its rival's key.
data Slot { island: Text, face: Face, holder: Holder }
type Holder = team(key: Text) | computer(rival_key: Text?)

fn Ending.slot(self, face: Face) -> Slot {
  holder: Holder = match @keys.on(face) {
    some(key) => :team(key)
    none => :computer(@keys.on(face.other()))
  }

  Slot { island: @island, face, holder }
}

// Each ending has exactly two rows, one for each face. They share one table, since every table in
// the state adds to the cost of every command.
pub type Endings { max_count: Size = 10_000, rows: Table<Slot, Frozen<Ending>> = Table() }
  claim every slot: Slot {
    if @rows.get(slot) is some(ending) { ending.value.slot(slot.face) == slot }
  }

  // Only `keep` adds an ending, and nothing alters one.
  claim every method except [visit, keep] {
    every slot: Slot {
      not @rows.has(slot) or @rows.get(slot) == (old @rows).get(slot)
    }
  }

pub fn Endings.new() -> Endings { Endings {} }

pub fn Endings.visit(edit self, edit visitor: Visitor) { @rows.visit(edit visitor) }

pub fn Endings.find(self, join: Join) -> Ending? {
  // An ending is found only by its own island, with the key of the face that's named.
  claim if result is some(ending) {
    ending.island == join.island
      and join.key == ending.keys.on(join.face)
      and join.key is not none
      and @rows.get(ending.slot(join.face))?.value == ending
  }

  ending = try @rows.get(Slot { island: join.island, face: join.face, holder: :team(try join.key) })
  ending.value
}

pub fn Endings.keep(edit self, ending: Ending) {
  claim every slot: Slot {
    if @rows.get(slot) is some(kept) { kept.value == ending or kept == (old @rows).get(slot) }
  }

  row = Frozen.of(ending)
  for face in Face.all { @rows.put(ending.slot(face), row) }
  if @rows.size() <= 2 * @max_count { return }

  var kept = List<Frozen<Ending>>()
  @rows.each((slot, each) => if slot.face is :top { kept.push(each) })
  loser = kept[desertion.first_to_make_way(kept.map(each => each.desertion))]
  for face in Face.all { @rows.remove(loser.value.slot(face)) }
}

pub fn Endings.forget_expired(edit self, now: MonotonicTime) {
  @rows.retain((_, ending) => not ending.desertion.has_expired(now))
}
