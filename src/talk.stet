// Handles one connection: it reads each line, parses it, and sends the reply.
import net
import shared_state
import tasks
import server/listener
import ./command { Command, max_line_size }
import ./help
import ./outbox
import ./screen
import ./state { Seat, Shared }

const already_on = "You're already on an island. To play on another, quit and connect again."

pub const options: listener.Options = listener.Options {
  idle_timeout: 10m,  // This is long enough to read the rules before joining.
  shutdown_timeout: 4s,
  files_per_connection: 0,
  memory_per_connection: 160 << 10,  // a full outbox, and another that's being sent
  limits: tasks.Limits { cpu: :per_slice(10s), memory: 8 << 20 },
}

// However the connection ends, even in a panic, its Member is dropped, and that frees the seat.
unique type Member { seat: Seat } cleanup leave(seat)

fn leave(seat: Seat) {
  shared_state.change(Shared, (state, tx) => state.leave(edit tx, seat))
}

pub fn handle_connection(edit connection: listener.Connection) {
  connection.send(help.greeting)
  member = wait_for_join(edit connection) else return
  connection.idle_timeout = forever  // A player may only watch. TCP keepalive drops a dead one.
  play(edit connection, member.seat)
}

// Returns none if the connection should close.
fn wait_for_join(edit connection: listener.Connection) -> Member? {
  source = connection.source()
  var reader = Reader {}
  loop {
    connection.mark_idle()
    line = connection.read_line(max_line_size) catch :too_long {
      reader.drop_long_line(edit connection)
      continue
    }

    typed = reader.understand(line) catch mistake {
      refuse(edit connection, mistake.advice)
      continue
    }

    match typed else continue {
      :join(join) => {
        welcome = shared_state.change(
          Shared,
          (state, tx) => state.welcome(edit tx, join, source),
        ) catch refusal {
          refuse(edit connection, refusal.reason)
          if refusal is :wrong_key { return none }
          continue
        }

        match welcome {
          :seated(seat) => return Member { seat }
          :game_ended(ending, log) => connection.send("That game has ended.\n{ending}{log}")
        }
      }
      :act(_) => refuse(edit connection, "First: join ISLAND top|under NAME")
      :help => connection.send(help.commands)
      :rules => connection.send(help.rules)
      :quit => return none
    }
  }
}

fn play(edit connection: listener.Connection, seat: Seat) {
  claim never uses state.State.join  // A second seat could be on the other face.

  id = seat.player.id
  var reader = Reader {}
  loop {
    output = shared_state.change(Shared, (state, _) => state.outboxes.collect(id))
    connection.send(output.text)
    if output.is_last { return }

    connection.mark_idle()
    line = connection.read_line_or(
      max_line_size,
      outbox.signal(id),
      () => shared_state.read(Shared, state => state.outboxes.has_output(id)),
    ) catch :too_long {
      reader.drop_long_line(edit connection)
      continue
    }

    typed = reader.understand(line else continue) catch mistake {
      // Advice on how to write a join would only lead to this refusal.
      refuse(
        edit connection,
        if mistake is :bad_join | :bad_name { already_on } else { mistake.advice },
      )
      continue
    }

    match typed else continue {
      :join(_) => refuse(edit connection, already_on)
      :act(action) => shared_state.change(Shared, (state, tx) => state.act(edit tx, seat, action))
      :help => connection.send(help.commands)
      :rules => connection.send(help.rules)
      :quit => return
    }
  }
}

// A line that's too long is dropped a piece at a time, and not by `skip_line`, which would hold up
// the player's messages until the line ended.
type Reader { is_in_long_line: Bool = false }

// Drops what has arrived of the line. Its ending stays, so the next line that's read is its rest.
fn Reader.drop_long_line(edit self, edit connection: listener.Connection) {
  connection.skip(connection.buffered().find_or_end('\n'))
  if @is_in_long_line { return }
  @is_in_long_line = true
  refuse(edit connection, "That line is over {max_line_size} bytes, so it was ignored.")
}

// Returns none for the rest of a long line, or for a blank line.
fn Reader.understand(edit self, line: [u8]) -> Command? {
  if replace(edit @is_in_long_line, false) { return none }
  text = line.utf8_lossy()
  if text.is_blank() { return none }
  command.parse(text)
}

fn refuse(edit connection: listener.Connection, reason: Str) {
  connection.send(screen.refusal(reason))
}

// The listener calls this whenever a connection ends, unless handle_connection returned normally.
pub fn send_goodbye(socket: net.Conn, reason: listener.EndReason) {
  match reason {
    :full => _ = Net.write(socket, "The server is full.\n")
    :draining => _ = Net.write(socket, "The server is stopping.\n")
    :idle => _ = Net.write(socket, "You were silent for too long.\n")
    :too_long | :stopped(_) | :closed | :aborted => {}
  }
}
