// What the scripts share. They get the program's path in PROGRAM, and a free port in PORT.
import exec
import net
import settings
import sockets { Sockets }
import unix

pub data Client { socket: net.Conn, unread: Text = "" }

pub fn Client.send(self, line: Str) { @socket.add("{line}\n".bytes) }

// Skips to the next line that starts with `prefix`, and returns the rest of that line.
pub fn Client.expect_line(edit self, prefix: Str) -> Text {
  loop {
    (first, after) = @unread.cut('\n')
    if after is some(rest) {
      line = copy first
      @unread = copy rest
      if line.strip_prefix(prefix) is some(found) { return found }
    } else {
      bytes = @socket.next() else panic("the connection closed before: {prefix}")
      @unread.add(bytes.utf8_lossy())
    }
  }
}

// Connects from another address than the other clients do.
pub fn connect_from_elsewhere(port: net.Port) -> Client {
  :ok(socket) = Sockets.open(:ipv4) else panic("there's no socket")
  if Sockets.bind(socket, "127.0.0.2", 0) is not :done { panic("127.0.0.2 isn't available") }
  if Sockets.connect(socket, "127.0.0.1", port) is not :connected { panic("couldn't connect") }
  Client { socket }
}

// Two teams pass for some rounds on a new island, and quit. That leaves a deserted game, or an
// ending if they played all 20. Returns the top team's key.
pub fn play_and_quit(port: net.Port, island: Str, take top: Client, rounds: Int) -> Text {
  var clients = [top, Client { socket: net.connect("127.0.0.1", port) }]
  clients[0].send("join {island} top ann\npass")
  key = clients[0].expect_line("Teammates join with: join {island} top NAME ")
  clients[1].send("join {island} under cy\npass")
  for round in 1..=rounds {
    for edit client in clients {
      _ = client.expect_line("Round {round} is played.")
      client.send(if round < rounds { "pass" } else { "quit" })
    }
  }

  for client in clients {
    while client.socket.next() is not none {}
  }

  key
}

// The first line of the reply to a join of the top face with this key.
pub fn reply_to_key(port: net.Port, island: Str, key: Str) -> Text {
  var client = Client { socket: net.connect("127.0.0.1", port) }
  client.send("join {island} top ann {key}")
  _ = client.expect_line("To play:")
  client.expect_line("")
}

pub fn with_server<E>(script: fn(net.Port) fails E) {
  program = Env.get("PROGRAM") else panic("PROGRAM isn't set")
  port = settings.port("PORT") else panic("PORT isn't set")
  command = exec.any_program(program, ["--listen", "127.0.0.1:{port}"])
  :started(server) = exec.start(command, exec.Start { output: :pipe, error: :inherit })
    else panic("the server didn't start")
  if Exec.stream(server, :output)?.next() is none { panic("the server didn't start") }

  script(port)

  // On Windows, :term is a kill.
  stopped = exec.stop(server, :term, 10s)
  if stopped is not :exited(0) and Process.system() is not :windows {
    panic("the server didn't stop cleanly")
  }
}
