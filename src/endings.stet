// The endings of finished games, kept for players who missed them. They're apart from the islands,
// whose names are free for new games.
import shared_state { Table, Visitor }
import ./command { Join }
import ./desertion { Desertion }
import ./face { Both, Face }

// The computer's face has no key.
pub data Ending {
  island: Text,
  keys: Both<Text?>,
  text: Text,
  logs: Both<Text>,
  desertion: Desertion,
}

// What a join has to name to be shown an ending.
data Credentials { island: Text, face: Face, key: Text }

fn Ending.credentials(self, face: Face) -> Credentials? {
  Credentials { island: @island, face, key: try @keys.on(face) }
}

// The face whose row stands for the ending, where each is to be met only once.
fn Ending.first_face(self) -> Face {
  if @keys.top is none { :under } else { :top }
}

// Each ending has a row for each of its keys.
pub type Endings {
  max_count: Size = 10_000,
  count: Int = 0,
  rows: Table<Credentials, Frozen<Ending>> = Table(),
}
  claim every given: Credentials {
    if @rows.get(given) is some(ending) { ending.value.credentials(given.face) == given }
  }

  // Only `keep` adds an ending, and nothing alters one.
  claim every method except [visit, keep] {
    every given: Credentials {
      not @rows.has(given) or @rows.get(given) == (old @rows).get(given)
    }
  }

pub fn Endings.new() -> Endings { Endings {} }

pub fn Endings.visit(edit self, edit visitor: Visitor) { @rows.visit(edit visitor) }

pub fn Endings.find(self, join: Join) -> Ending? {
  // An ending is found only by its own island, with the key of the face that's named.
  claim if result is some(ending) {
    ending.island == join.island
      and join.key == ending.keys.on(join.face)
      and ending.credentials(join.face) is some(given)
      and @rows.get(given)?.value == ending
  }

  ending = try @rows.get(Credentials { island: join.island, face: join.face, key: try join.key })
  ending.value
}

pub fn Endings.keep(edit self, ending: Ending) {
  claim every given: Credentials {
    if @rows.get(given) is some(kept) { kept.value == ending or kept == (old @rows).get(given) }
  }

  row = Frozen.of(ending)
  for face in Face.all {
    if ending.credentials(face) is some(given) { @rows.put(given, row) }
  }

  @count += 1
  if @count <= @max_count { return }

  var kept = List<Frozen<Ending>>()
  @rows.each((given, each) => if given.face == each.value.first_face() { kept.push(each) })
  loser = kept[desertion.first_to_make_way(kept.map(each => each.desertion))]
  for face in Face.all {
    if loser.value.credentials(face) is some(given) { @rows.remove(given) }
  }

  @count -= 1
}

pub fn Endings.forget_expired(edit self, now: MonotonicTime) {
  @rows.retain((given, ending) => {
    has_expired = ending.desertion.has_expired(now)
    if has_expired and given.face == ending.value.first_face() { @count -= 1 }
    not has_expired
  })
}
