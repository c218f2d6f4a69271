// The state that all connections share. A change runs on a draft, so if it fails or panics, the
// state stays as it was and the other connections carry on.
import codec
import shared_state { SharedState, Table, Tx, Visitor }
import tasks
import ./command { Action, Join }
import ./face { Face }
import ./island { Island, Message }
import ./outbox { Outboxes }
import ./team { Player }

pub shared port Shared = SharedState<State>

pub type State {
  turn_time: Duration,
  islands: Table<Text, Island> = Table(),
  pub outboxes: Outboxes = Outboxes(),
  next_player_id: Int = 0,
}

// Where a player is. Only `join` makes one.
pub type Seat { island: Text, face: Face, pub readonly player: Player }

fn State.visit_tables(edit self, edit visitor: Visitor) {
  @islands.visit(edit visitor)
  @outboxes.visit(edit visitor)
}

pub fn new(turn_time: Duration) -> SharedState<State> {
  shared_state.new(State { turn_time }, State.visit_tables)
}

// Seats a player. An island appears when it's first named.
pub fn State.join(edit self, edit tx: Tx, join: Join) -> Seat {
  player = Player { id: @next_player_id, name: join.player }
  @next_player_id += 1
  @outboxes.open(player.id)

  if not @islands.has(join.island) { @islands.put(join.island, Island(join.island, @turn_time)) }
  fresh_key = codec.hex(Random.bytes(16))
  messages = @islands.at_to_edit(join.island).admit(join, player, fresh_key, Clock.monotonic())
  @deliver(edit tx, join.island, messages)
  Seat { island: join.island, face: join.face, player }
}

pub fn State.leave(edit self, edit tx: Tx, seat: Seat) {
  @outboxes.close(seat.player.id)
  messages = @islands.at_to_edit(seat.island).remove(seat.face, seat.player)
  @deliver(edit tx, seat.island, messages)
  if @islands.at(seat.island).is_deserted() { @islands.remove(seat.island) }
}

pub fn State.act(edit self, edit tx: Tx, seat: Seat, action: Action) {
  now = Clock.monotonic()
  messages = @islands.at_to_edit(seat.island).act(seat.face, seat.player, action, now)
  @deliver(edit tx, seat.island, messages)
}

// Plays the rounds whose time has run out, until it's canceled.
pub fn keep_time() {
  while tasks.sleep(1s) is :woke {
    now = Clock.monotonic()
    due = shared_state.read(
      Shared,
      state => state.islands.keys_where((_, island) => island.is_overdue(now)),
    )
    for name in due {
      // A panic here would otherwise end every game.
      tasks.isolated(
        () => shared_state.change(Shared, (state, tx) => state.tick(edit tx, name, now))
      ) catch why {
        Log.line("couldn't keep time on {name}: {why}")
      }
    }
  }
}

// This checks again, since a player may have acted since the island was found.
fn State.tick(edit self, edit tx: Tx, name: Str, now: MonotonicTime) {
  edit island = @islands.get_to_edit(name) else return
  if not island.is_overdue(now) { return }
  messages = island.time_out()
  @deliver(edit tx, name, messages)
}

fn State.deliver(edit self, edit tx: Tx, island: Str, messages: [Message]) {
  for message in messages {
    match message.to {
      :player(id) => @outboxes.add(edit tx, id, message.text)
      :team(face) => {
        for player in @islands.at(island).teams.on(face).players {
          @outboxes.add(edit tx, player.id, message.text)
        }
      }
    }
  }
}
