// How a scene starts the server and talks to it. A scene runs the real main on a simulated network
// and clock, so a wait takes no time and a race can be repeated.
import tasks
import server/scenarios { write_bytes }
import ../main

// With no `turn_time`, the server isn't given that option.
pub fn with_server(turn_time: Duration? = none, scene: fn()) {
  var options = "--listen 127.0.0.1:8090"
  if turn_time is some(time) { options += " --turn-time {time}" }
  scenarios.run(main.main, settings: options.words().list(), scene)
}

// Sends bytes on the named connection, which stays open, and returns what arrives within a second.
pub fn send_part(connection: Str, bytes: [u8]) -> Text {
  write_bytes(connection, bytes, 1s).bytes().utf8_lossy()
}

pub fn send(connection: Str, line: Str) -> Text { send_part(connection, "{line}\n") }

pub fn receive(connection: Str) -> Text { send(connection, "") }

// Races each connection's line against the others. The test is run again for each order of events.
pub fn send_at_once(lines: [(Str, Text)]) -> List<Text> {
  simulate(only: [], () => tasks.map(lines, ((connection, line)) => send(connection, line)))
}

// Returns the team's key from the reply to a join, or none if the join was refused.
pub fn key_in(reply: Str) -> Text? {
  line = try reply.lines().first_where(line => line.starts_with("Teammates join with:"))
  copy try line.words().last()
}

// Joins on a connection that has the player's name, and returns the team's key.
pub fn join(player: Str, place: Str, key: Str = "") -> Text {
  key_in(send(player, "join {place} {player} {key}")) else panic("{player} couldn't join")
}
