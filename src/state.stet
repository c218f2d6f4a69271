// The state that all connections share. A change runs on a draft, so if it fails or panics, the
// state stays as it was and the other connections carry on.
import codec
import shared_state { SharedState, Table, Visitor }
import ./command { Join }
import ./face { Both, Face }
import ./team { Player, Team }

pub shared port Shared = SharedState<State>

data Island { teams: Both<Team> = Both { top: Team(), under: Team() } }

pub type State { islands: Table<Text, Island> = Table(), next_player_id: Int = 0 }

// Where a player is. Only `join` makes one.
pub type Seat { island: Text, face: Face, player: Player }

fn State.visit_tables(edit self, edit visitor: Visitor) { @islands.visit(edit visitor) }

pub fn new() -> SharedState<State> { shared_state.new(State {}, State.visit_tables) }

// Seats a player, and returns their team's key too. An island appears when it's first named.
pub fn State.join(edit self, join: Join) -> (Seat, Text) {
  player = Player { id: @next_player_id, name: join.player }
  @next_player_id += 1

  edit island = @islands.get_or_insert(join.island, Island {})
  key = island.teams.on(join.face).admit(player, join.key, codec.hex(Random.bytes(16)))
  (Seat { island: join.island, face: join.face, player }, key)
}

pub fn State.leave(edit self, seat: Seat) {
  edit island = @islands.at_to_edit(seat.island)
  island.teams.on(seat.face).remove(seat.player.id)
  if Face.all.all(face => island.teams.on(face).players.is_empty()) { @islands.remove(seat.island) }
}
