// Plays whole games against the built server over real sockets: a hundred at once, and one with
// two full teams who send the longest lines. It sends lines that are far too long, and then fills
// the server with deserted games.
//
// This runs in an empty folder, with the program's path in PROGRAM and a free port in PORT.
import net
import tasks
import ./harness { Client, connect_from_elsewhere, play_and_quit, reply_to_key, with_server }

// Connects `size` players to one face.
fn team(port: net.Port, place: Str, size: Int) -> List<Client> {
  var clients = List<Client>(), key = ""
  for number in 0..size {
    var client = Client { socket: net.connect("127.0.0.1", port) }
    client.send("join {place} player-{number.zero_pad(13)} {key}")
    key = client.expect_line("Teammates join with: join {place} NAME ")
    clients.push(client)
  }

  clients
}

// The top team gives `orders` and then passes, and the under team only passes.
fn play(port: net.Port, island: Str, team_size: Int, orders: [Str]) -> Text {
  var top = team(port, "{island} top", team_size), under = team(port, "{island} under", team_size)
  for round in 0..20 {
    top[round % team_size].send("say {"x".repeat(508)}\n{orders.get(round) else "pass"}")
    under[round % team_size].send("pass")
    for edit client in top { _ = client.expect_line("Round {round + 1} is played.") }
    for edit client in under { _ = client.expect_line("Round {round + 1} is played.") }
  }

  verdict = top[0].expect_line("The game is over. ")
  if under[0].expect_line("The game is over. ") != verdict { panic("the teams' verdicts differ") }
  verdict
}

fn play_whole_games(port: net.Port) {
  // The three houses are supplied from rounds 2, 3 and 5.
  verdict = play(port, "skye", 16, ["down f3", "house f4", "house f2", "stair e3", "house d3"])
  if verdict != "The top team wins, {19 + 18 + 16} to 0." { panic("wrong verdict: {verdict}") }

  // An island starts dry, so with no shoves nobody scores.
  verdicts = tasks.map_index(100, number => play(port, "island-{number}", 1, ["house d4"]))
  if verdicts.any(each => each != "It's a draw, at 0 each.") { panic("a dry house scored") }
}

// Each line is longer than all the memory that a connection may have, so it can't have been kept.
fn send_huge_lines(port: net.Port) {
  refusal = "No. That line is over 512 bytes, so it was ignored."
  huge = "x".repeat(10 << 20)
  var client = Client { socket: net.connect("127.0.0.1", port) }
  _ = client.expect_line("To play:")
  for (line, answer) in [
    ("join huge top ann", "ann joins the top team."),
    ("who", "The top team: ann"),
  ] {
    client.send("{huge}\n{line}")
    if client.expect_line("") != refusal or client.expect_line("") != answer {
      panic("a huge line before `{line}` didn't get just one refusal")
    }

    client.send("say done")
    _ = client.expect_line("<ann> done")
  }
}

fn can_return(port: net.Port, island: Str, key: Str) -> Bool {
  reply_to_key(port, island, key) == "ann joins the top team."
}

// One address deserts as many games as the server keeps. Its first makes way, and not an older one.
fn flood_with_deserted_games(port: net.Port) {
  key = play_and_quit(port, "paused", connect_from_elsewhere(port), rounds: 1)
  keys = tasks.map_index(10_000, max_tasks: 1, number => {
    top = Client { socket: net.connect("127.0.0.1", port) }
    play_and_quit(port, "flood-{number}", top, rounds: 1)
  })

  if not can_return(port, "paused", key) { panic("a flood erased someone else's game") }
  if can_return(port, "flood-0", keys[0]) { panic("more than 10,000 deserted games were kept") }
  if not can_return(port, "flood-1", keys[1]) { panic("too few deserted games were kept") }
}

fn main() {
  with_server(port => {
    play_whole_games(port)
    send_huge_lines(port)
    flood_with_deserted_games(port)
  })
}
