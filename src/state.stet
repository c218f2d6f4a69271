// The state that all connections share. A change runs on a draft, so if it fails or panics, the
// state stays as it was and the other connections carry on.
import codec
import shared_state { SharedState, Table, Tx, Visitor }
import tasks
import ./command { Action, Join }
import ./desertion
import ./endings { Endings }
import ./face { Face }
import ./island { Island, Message }
import ./outbox { Outboxes }
import ./team { Player, Source, Team }

pub shared port Shared = SharedState<State>

pub type State {
  turn_time: Duration,
  max_deserted: Size = 10_000,  // The other islands are limited by the number of connections.
  islands: Table<Text, Island> = Table(),
  endings: Endings = Endings(),
  pub outboxes: Outboxes = Outboxes(),
  next_player_id: Int = 0,
}
  // Nobody loses their seat until they leave, so an island that has a player is never dropped.
  claim every method except [visit_tables, leave] { keeps_seats(old @islands, @islands, none) }

  // No island is dropped for the sake of a player who joins or acts.
  claim every method except [visit_tables, leave, forget_if_due, limit_deserted, tick] {
    every name: Text {
      if (old @islands).has(name) { @islands.has(name) }
    }
  }

  // Messages are addressed by id, so `join` never gives the same one twice.
  claim every method { @next_player_id >= old @next_player_id }

spec fn keeps_seats(before: Table<Text, Island>, after: Table<Text, Island>, leaver: Int?) -> Bool {
  every name: Text {
    every face: Face {
      every id: Int {
        if id != leaver and is_seated(before, name, face, id) { is_seated(after, name, face, id) }
      }
    }
  }
}

spec fn is_seated(islands: Table<Text, Island>, name: Text, face: Face, id: Int) -> Bool {
  islands.get(name) is some(island) and island.reaches(:team(face), id)
}

// Where a player is. Only `join` makes one.
pub type Seat { island: Text, face: Face, pub readonly player: Player }

pub type Welcome = seated(Seat) | game_ended(ending: Text, log: Text)

fn State.visit_tables(edit self, edit visitor: Visitor) {
  @islands.visit(edit visitor)
  @endings.visit(edit visitor)
  @outboxes.visit(edit visitor)
}

pub fn new(turn_time: Duration) -> SharedState<State> {
  shared_state.new(State { turn_time }, State.visit_tables)
}

// Answers a `join`. The key of a finished game gets its ending and its own face's log, whatever has
// the name now.
pub fn State.welcome(edit self, edit tx: Tx, join: Join, source: Source) -> Welcome {
  claim if (old @endings).find(join) is some(ending) {
    succeeds
      and result == :game_ended(ending.text, ending.logs.on(join.face))
      and identical(self, old self)
  } else {
    fails or result is :seated(_)
  }

  if @endings.find(join) is some(ending) {
    return :game_ended(ending.text, ending.logs.on(join.face))
  }

  :seated(@join(edit tx, join, source))
}

// Seats a player. An island appears when it's first named.
fn State.join(edit self, edit tx: Tx, join: Join, source: Source) -> Seat {
  claim if succeeds { old @next_player_id <= result.player.id < @next_player_id }

  // Only the island that's asked for can turn a player away, whatever is on the others.
  spec refusal = if (old @islands).get(join.island) is some(island) {
    island.refusal(join)
  } else {
    Team().refusal(join.key)
  }

  claim fails == (refusal is not none)

  // A new team's key can't be guessed.
  claim before Island.admit(_, _, _, key, _) {
    last Random.bytes(16) returned drawn and key == codec.hex(drawn)
  }

  // The seat is the one that the player's key admitted them to, and no other is tried.
  claim before Island.admit(_, asked, _, _, _) { asked == join }
  claim if succeeds {
    result.island == join.island
      and result.face == join.face
      and Island.admit(join: join, player: result.player) returned _
  }

  claim before State.deliver(_, _, to, sent) {
    to == join.island and last Island.admit returned sent
  }

  player = Player { id: @next_player_id, name: join.player, source }
  @next_player_id += 1
  @outboxes.open(player.id)

  if not @islands.has(join.island) {
    @islands.put(join.island, Island(join.island, source, @turn_time))
  }

  fresh_key = codec.hex(Random.bytes(16))
  messages = @islands.at_to_edit(join.island).admit(join, player, fresh_key, Clock.monotonic())
  @deliver(edit tx, join.island, messages)
  Seat { island: join.island, face: join.face, player }
}

pub fn State.leave(edit self, edit tx: Tx, seat: Seat) {
  claim keeps_seats(old @islands, @islands, seat.player.id)
  claim before State.deliver(_, _, to, sent) {
    to == seat.island and last Island.remove returned sent
  }

  if not @outboxes.is_open(seat.player.id) { return }  // An interrupted cleanup runs again.
  @outboxes.close(seat.player.id)
  now = Clock.monotonic()
  messages = @islands.at_to_edit(seat.island).remove(seat.island, seat.face, seat.player, now)
  @deliver(edit tx, seat.island, messages)
  @forget_if_due(seat.island, now)
  if @islands.get(seat.island)?.deserted_at is not none { @limit_deserted() }
}

fn State.forget_if_due(edit self, name: Str, now: MonotonicTime) {
  claim before Endings.keep(_, kept) {
    (old @islands).get(name) is some(here) and here.ending(name) == kept
  }

  island = @islands.at(name)
  if not island.can_be_forgotten(now) { return }
  if island.ending(name) is some(ending) { @endings.keep(ending) }
  @islands.remove(name)
}

// Drops a deserted game, if there's one too many.
fn State.limit_deserted(edit self) {
  if @islands.size() <= @max_deserted { return }  // This saves looking at every island.
  deserted = @islands.keys_where((_, island) => island.deserted_at is not none)
  if deserted.size <= @max_deserted { return }

  desertions = deserted.map(name => @islands.at(name).desertion() else panic("it's deserted"))
  @islands.remove(deserted[desertion.first_to_make_way(desertions)])
}

pub fn State.act(edit self, edit tx: Tx, seat: Seat, action: Action) {
  // A player acts only from their own seat, and only that island's messages go out, to that island.
  claim before Island.act(here, face, player, _, _) {
    (old @islands).get(seat.island) == here and face == seat.face and player == seat.player
  }

  claim before State.deliver(_, _, to, sent) { to == seat.island and last Island.act returned sent }

  now = Clock.monotonic()
  messages = @islands.at_to_edit(seat.island).act(seat.face, seat.player, action, now)
  @deliver(edit tx, seat.island, messages)
}

// Plays the rounds whose time has run out, and forgets old games and endings, until it's canceled.
pub fn keep_time() {
  while tasks.sleep(1s) is :woke {
    now = Clock.monotonic()
    shared_state.change(Shared, (state, _) => state.endings.forget_expired(now))
    for name in shared_state.read(Shared, state => state.islands_due(now)) {
      // A panic here would otherwise end every game.
      tasks.isolated(() => {
        shared_state.change(Shared, (state, tx) => state.tick(edit tx, name, now))
      }) catch why {
        Log.line("couldn't keep time on {name}: {why}")
      }
    }
  }
}

fn State.islands_due(self, now: MonotonicTime) -> List<Text> {
  @islands.keys_where((_, island) => island.is_overdue(now) or island.can_be_forgotten(now))
}

// This checks again, since a player may have acted since the island was found.
fn State.tick(edit self, edit tx: Tx, name: Str, now: MonotonicTime) {
  claim before Island.time_out(here) { here.is_overdue(now) }
  claim before State.deliver(_, _, to, sent) { to == name and last Island.time_out returned sent }

  edit island = @islands.get_to_edit(name) else return
  if island.is_overdue(now) {
    messages = island.time_out()
    @deliver(edit tx, name, messages)
  }

  @forget_if_due(name, now)
}

fn State.deliver(edit self, edit tx: Tx, island: Str, messages: [Message]) {
  proved require @islands.has(island)

  // A player is sent only messages that are addressed to them, or to their team on this island.
  claim before Outboxes.add(_, _, id, text) {
    any message in messages {
      message.text == text
        and (old @islands).get(island) is some(here)
        and here.reaches(message.to, id)
    }
  }

  claim identical(@islands, old @islands)

  for message in messages {
    match message.to {
      :player(id) => @outboxes.add(edit tx, id, message.text)
      :team(face) => {
        for player in @islands.at(island).teams.on(face).players {
          @outboxes.add(edit tx, player.id, message.text)
        }
      }
    }
  }
}
