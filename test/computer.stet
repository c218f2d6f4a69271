// Twenty teams play the computer as fast as they can, while a player on another island looks at
// their map. Every answer has to come within a quarter of a second.
import net
import tasks
import ./harness { Client, with_server }

// Returns how long it took for a line that starts with `prefix` to come back.
fn time_answer(edit client: Client, line: Str, prefix: Str) -> Duration {
  start = Clock.monotonic()
  client.send(line)
  _ = client.expect_line(prefix)
  Clock.monotonic() - start
}

// Plays ten games, and returns the longest wait.
fn play(port: net.Port, level: Str, team: Int) -> Duration {
  var longest = 0s
  for game in 0..10 {
    var client = Client { socket: net.connect("127.0.0.1", port) }
    client.send("join {level}-{team}-{game} top ann\nrival {level}")
    _ = client.expect_line("The under team has arrived.")
    for round in 1..=20 {
      longest = max(longest, time_answer(edit client, "pass", "Round {round} is played."))
    }
  }

  longest
}

fn look_on(port: net.Port, island: Str) -> Duration {
  var client = Client { socket: net.connect("127.0.0.1", port) }, longest = 0s
  client.send("join {island} top cy")
  _ = client.expect_line("Round 1 of 20")
  for _ in 0..200 {
    longest = max(longest, time_answer(edit client, "look", "Round 1 of 20"))
  }

  longest
}

fn play_at_once(port: net.Port) {
  for level in ["hard", "easy"] {
    (rounds, look) = tasks.all(
      () => tasks.map_index(20, team => play(port, level, team)),
      () => look_on(port, "beside-{level}"),
    )

    for wait in rounds + [look] {
      if wait > 250ms {
        panic("an answer took {wait} while twenty teams played {level}")
      }
    }
  }
}

fn main() { with_server(play_at_once) }
