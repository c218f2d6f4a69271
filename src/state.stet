// The state that all connections share. A change runs on a draft, so if it fails or panics, the
// state stays as it was and the other connections carry on.
import codec
import shared_state { SharedState, Table, Tx, Visitor }
import ./command { Action, Join }
import ./face { Face }
import ./island { Island, Message }
import ./outbox { Outboxes }
import ./team { Player }

pub shared port Shared = SharedState<State>

pub type State {
  islands: Table<Text, Island> = Table(),
  pub outboxes: Outboxes = Outboxes(),
  next_player_id: Int = 0,
}

// Where a player is. Only `join` makes one.
pub type Seat { island: Text, face: Face, pub readonly player: Player }

fn State.visit_tables(edit self, edit visitor: Visitor) {
  @islands.visit(edit visitor)
  @outboxes.visit(edit visitor)
}

pub fn new() -> SharedState<State> { shared_state.new(State {}, State.visit_tables) }

// Seats a player. An island appears when it's first named.
pub fn State.join(edit self, edit tx: Tx, join: Join) -> Seat {
  player = Player { id: @next_player_id, name: join.player }
  @next_player_id += 1
  @outboxes.open(player.id)

  if not @islands.has(join.island) { @islands.put(join.island, Island(join.island)) }
  messages = @islands.at_to_edit(join.island).admit(join, player, codec.hex(Random.bytes(16)))
  @deliver(edit tx, join.island, messages)
  Seat { island: join.island, face: join.face, player }
}

pub fn State.leave(edit self, edit tx: Tx, seat: Seat) {
  @outboxes.close(seat.player.id)
  messages = @islands.at_to_edit(seat.island).remove(seat.face, seat.player)
  @deliver(edit tx, seat.island, messages)
  if @islands.at(seat.island).is_deserted() { @islands.remove(seat.island) }
}

pub fn State.act(edit self, edit tx: Tx, seat: Seat, action: Action) {
  messages = @islands.at_to_edit(seat.island).act(seat.face, seat.player, action)
  @deliver(edit tx, seat.island, messages)
}

fn State.deliver(edit self, edit tx: Tx, island: Str, messages: [Message]) {
  for message in messages {
    match message.to {
      :player(id) => @outboxes.add(edit tx, id, message.text)
      :team(face) => {
        for player in @islands.at(island).teams.on(face).players {
          @outboxes.add(edit tx, player.id, message.text)
        }
      }
    }
  }
}
