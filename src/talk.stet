// Handles one connection: it reads each line, parses it, and sends the reply.
import net
import shared_state
import tasks
import server/listener
import ./command { Action, Join, JoinMistake, max_line_size }
import ./help
import ./outbox
import ./screen
import ./state { Seat, Shared }

const already_on = "You're already on an island. To play on another, quit and connect again."
const too_long: Text = "That line is over {max_line_size} bytes, so it was ignored."

pub const options: listener.Options = listener.Options {
  idle_timeout: 10m,  // This is long enough to read the rules before joining.
  shutdown_timeout: 4s,
  files_per_connection: 0,
  memory_per_connection: 160 << 10,  // a full outbox, and another that's being sent
  limits: tasks.Limits { cpu: :per_slice(10s), memory: 8 << 20 },
}

// However the connection ends, even in a panic, its Member is dropped, and that frees the seat.
unique type Member { seat: Seat } cleanup leave(seat)

fn leave(seat: Seat) {
  shared_state.change(Shared, (state, tx) => state.leave(edit tx, seat))
}

pub fn handle_connection(edit connection: listener.Connection) {
  connection.send(help.greeting)
  member = wait_for_join(edit connection) else return
  connection.idle_timeout = forever  // A player may only watch. TCP keepalive drops a dead one.
  play(edit connection, member.seat)
}

// Returns none if the connection should close.
fn wait_for_join(edit connection: listener.Connection) -> Member? {
  source = connection.source()
  loop {
    match try next_request(edit connection, player_id: none) {
      :join(join) => {
        welcome = shared_state.change(
          Shared,
          (state, tx) => state.welcome(edit tx, join, source),
        ) catch refusal {
          refuse(edit connection, refusal.reason)
          if refusal is :wrong_key { return none }
          continue
        }

        match welcome {
          :seated(seat) => return Member { seat }
          :game_ended(ending, log) => connection.send("That game has ended.\n{ending}{log}")
        }
      }
      :mistyped_join(mistake) => refuse(edit connection, mistake.advice)
      :act(_) => refuse(edit connection, "First: join ISLAND top|under NAME")
    }
  }
}

fn play(edit connection: listener.Connection, seat: Seat) {
  claim never uses state.State.join  // A second seat could be on the other face.

  while next_request(edit connection, seat.player.id) is some(request) {
    match request {
      :join(_) | :mistyped_join(_) => refuse(edit connection, already_on)
      :act(action) => shared_state.change(Shared, (state, tx) => state.act(edit tx, seat, action))
    }
  }
}

// A command whose answer depends on whether its sender has a seat.
type Request = join(Join) | mistyped_join(JoinMistake) | act(Action)

// Answers every other line, until there's a request. Returns none if the connection should close.
fn next_request(edit connection: listener.Connection, player_id: Int?) -> Request? {
  loop {
    line = (try next_line(edit connection, player_id)).utf8_lossy()
    if line.is_blank() { continue }
    typed = command.parse(line) catch mistake {
      refuse(edit connection, mistake.advice)
      continue
    }

    match typed {
      :join(join) => return :join(join)
      :mistyped_join(mistake) => return :mistyped_join(mistake)
      :act(action) => return :act(action)
      :help => connection.send(help.commands)
      :rules => connection.send(help.rules)
      :quit => return none
    }
  }
}

// Waits for a line that isn't too long, and meanwhile sends a seated player their messages. Returns
// none if they've fallen too far behind.
fn next_line(edit connection: listener.Connection, player_id: Int?) -> List<u8>? {
  var is_in_long_line = false
  loop {
    if player_id is some(id) {
      output = shared_state.change(Shared, (state, _) => state.outboxes.collect(id))
      connection.send(output.text)
      if output.is_last { return none }
    }

    connection.mark_idle()
    arrived = read_line_or_wake(edit connection, player_id) catch :too_long {
      // This drops what has arrived, but not the line's ending, so the next line that's read is its
      // rest. `skip_line` would hold up the player's messages until the line ended.
      connection.skip(connection.buffered().find_or_end('\n'))
      if not is_in_long_line { refuse(edit connection, too_long) }
      is_in_long_line = true
      continue
    }

    line = arrived else continue
    if not is_in_long_line { return line }
    is_in_long_line = false
  }
}

// Returns none if a message for the player comes before a whole line does.
fn read_line_or_wake(edit connection: listener.Connection, player_id: Int?) -> List<u8>? {
  id = player_id else return connection.read_line(max_line_size)
  connection.read_line_or(
    max_line_size,
    outbox.signal(id),
    () => shared_state.read(Shared, state => state.outboxes.has_output(id)),
  )
}

fn refuse(edit connection: listener.Connection, reason: Str) {
  connection.send(screen.refusal(reason))
}

// The listener calls this whenever a connection ends, unless handle_connection returned normally.
pub fn send_goodbye(socket: net.Conn, reason: listener.EndReason) {
  match reason {
    :full => _ = Net.write(socket, "The server is full.\n")
    :draining => _ = Net.write(socket, "The server is stopping.\n")
    :idle => _ = Net.write(socket, "You were silent for too long.\n")
    :too_long | :stopped(_) | :closed | :aborted => {}
  }
}
