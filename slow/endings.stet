// Fills the built server with endings, which can take over a minute. To run it:
//
//     stet build && PROGRAM=tmp/main PORT=9471 stet run slow/endings.stet
import net
import tasks
import /test/harness { Client, connect_from_elsewhere, play_and_quit, reply_to_key, with_server }

fn has_ending(port: net.Port, key: Str) -> Bool {
  reply_to_key(port, "rematch", key) == "That game has ended."
}

// One address finishes as many games as the server keeps endings, all under one name.
fn flood_with_endings(port: net.Port) {
  key = play_and_quit(port, "rematch", connect_from_elsewhere(port), rounds: 20)
  keys = tasks.map_index(10_000, max_tasks: 1, _ => {
    play_and_quit(port, "rematch", Client { socket: net.connect("127.0.0.1", port) }, rounds: 20)
  })

  if not has_ending(port, key) { panic("a flood erased someone else's ending") }
  if has_ending(port, keys[0]) { panic("more than 10,000 endings were kept") }
  if not has_ending(port, keys[1]) { panic("too few endings were kept") }
}

fn main() { with_server(flood_with_endings) }
