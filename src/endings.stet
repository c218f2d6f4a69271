// The endings of finished games, kept for players who missed them. They're apart from the islands,
// whose names are free for new games.
import shared_state { Table, Visitor }
import ./command { Join }
import ./desertion { Desertion }
import ./face { Both, Face }

// The computer's face has no key.
pub data Ending {
  island: Text,
  keys: Both<Text?>,
  text: Text,
  logs: Both<Text>,
  desertion: Desertion,
}

// What a join has to name to be shown an ending.
data Credentials { island: Text, face: Face, key: Text }

fn Ending.credentials(self, face: Face) -> Credentials? {
  Credentials { island: @island, face, key: try @keys.on(face) }
}

// Many games may have had one island's name, but their keys differ.
data GameId { island: Text, keys: Both<Text?> }

fn Ending.game_id(self) -> GameId { GameId { island: @island, keys: @keys } }

// `by_game` has each ending once. `by_credentials` is its index, with a row for each of its keys.
pub type Endings {
  max_count: Size = 10_000,
  by_game: Table<GameId, Frozen<Ending>> = Table(),
  by_credentials: Table<Credentials, Frozen<Ending>> = Table(),
}
  claim every given: Credentials {
    if @by_credentials.get(given) is some(ending) { ending.value.credentials(given.face) == given }
  }

  // The index has no ending that `by_game` lacks, which would never expire or make way.
  claim every given: Credentials {
    if @by_credentials.get(given) is some(ending) { @by_game.has(ending.value.game_id()) }
  }

  // Only `keep` adds an ending, and nothing alters one.
  claim every method except [visit, keep] {
    every given: Credentials {
      not @by_credentials.has(given)
        or @by_credentials.get(given) == (old @by_credentials).get(given)
    }
  }

pub fn Endings.new() -> Endings { Endings {} }

pub fn Endings.visit(edit self, edit visitor: Visitor) {
  @by_game.visit(edit visitor)
  @by_credentials.visit(edit visitor)
}

pub fn Endings.find(self, join: Join) -> Ending? {
  // An ending is found only by its own island, with the key of the face that's named.
  claim if result is some(ending) {
    ending.island == join.island
      and join.key == ending.keys.on(join.face)
      and ending.credentials(join.face) is some(given)
      and @by_credentials.get(given)?.value == ending
  }

  offered = Credentials { island: join.island, face: join.face, key: try join.key }
  ending = try @by_credentials.get(offered)
  ending.value
}

pub fn Endings.keep(edit self, ending: Ending) {
  claim every given: Credentials {
    if @by_credentials.get(given) is some(kept) {
      kept.value == ending or kept == (old @by_credentials).get(given)
    }
  }

  row = Frozen.of(ending)
  @by_game.put(ending.game_id(), row)
  for face in Face.all {
    if ending.credentials(face) is some(given) { @by_credentials.put(given, row) }
  }

  if @by_game.size() <= @max_count { return }

  kept = @matching(_ => true)
  @forget(kept[desertion.first_to_make_way(kept.map(each => each.desertion))].value)
}

pub fn Endings.forget_expired(edit self, now: MonotonicTime) {
  for ending in @matching(each => each.desertion.has_expired(now)) { @forget(ending.value) }
}

fn Endings.matching(self, matches: fn(Ending) -> Bool) -> List<Frozen<Ending>> {
  var found = List<Frozen<Ending>>()
  @by_game.each((_, ending) => if matches(ending.value) { found.push(ending) })
  found
}

fn Endings.forget(edit self, ending: Ending) {
  @by_game.remove(ending.game_id())
  for face in Face.all {
    if ending.credentials(face) is some(given) { @by_credentials.remove(given) }
  }
}
