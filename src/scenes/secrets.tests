// That nothing a team is sent gives away the other's town, orders or talk.
import server/scenarios { close, wait }
import ./client { join, receive, send, with_server }
import ./games { seat_ann_and_cy }

test "talk stays in the team, and trying an order doesn't give it" with scenarios {
  with_server(() => {
    _ = join("bob", "skye top", join("ann", "skye top"))
    _ = join("cy", "skye under")
    _ = join("di", "mull top")
    for player in ["ann", "bob"] { _ = receive(player) }

    expect send("ann", "try house c4").contains("With house c4, you'd have 0 of 1 house supplied.")
    expect send("ann", "say Build at c4?") == "<ann> Build at c4?\n"
    expect receive("bob") == "<ann> Build at c4?\n"
    expect receive("cy") == "" and receive("di") == ""
    expect send("bob", "look").ends_with("0 of 0 houses supplied, score 0. Your move.\n")
    expect send("cy", "who") == "The top team: ann, bob\nThe under team: cy\n"
  })
}

test "a rival's build, pass and timeout are all reported in the same words" with scenarios {
  with_server(() => {
    var reports = Set<Text>()
    for rival_line in ["house a1", "pass", "look"] {
      _ = seat_ann_and_cy()
      _ = send("ann", "pass")
      _ = send("cy", rival_line)
      wait(181s)
      report = receive("ann")
      expect report.contains("The other side is quiet.")
      _ = reports.add(report)

      for player in ["ann", "cy"] { close(player) }
      wait(61m)
    }

    expect reports.size == 1
  })
}

// Plays all but the last round, and returns everything that `face` was sent after it joined.
fn transcript(face: Str, other: Str, rival_moves: [Str]) -> Text {
  _ = join("spy", "skye {face}")
  _ = join("rival", "skye {other}")
  var heard = ""
  for round in 0..19 {
    _ = send("rival", rival_moves.get(round) else "pass")
    probe = ["house c4", "house c4", "stair e4", "cistern d5", "up d4"].get(round) else "pass"
    reply = send("spy", "look\nwater\nlog\nwho\ntry house c4\n{probe}")
    heard.add(reply)

    // A refusal isn't a turn.
    if not reply.contains("is played") { heard.add(send("spy", "pass")) }
  }

  close("spy")
  close("rival")
  wait(61m)  // This frees the island's name for the next game.
  heard
}

test "a team is sent the same bytes, whatever the other builds" with scenarios {
  (face, other) = each(("top", "under"), ("under", "top"))
  with_server(() => {
    idle = transcript(face, other, ["pass", "pass", "down d4", "down d4"])
    building = ["house c4", "stair e4", "down d4", "down d4", "cistern a1", "house h8\nlook"]
    busy = transcript(face, other, building)
    expect idle.contains("Round 20 of 20")
    expect idle == busy
  })
}

// Plays all but the last round, with players coming and going on both faces, and each team running
// out of time. Returns what's sent to everyone outside the rival's team, and then the rival's map.
fn eventful_game(face: Str, other: Str, rival_moves: [Str]) -> (Text, Text) {
  key = join("spy", "skye {face}")
  rival_key = join("rival", "skye {other}")
  _ = join("neighbor", "mull {other}")
  var heard = ""
  for round in 1..=19 {
    heard += send("mate", "join skye {face} mate {key}").replace(key, "KEY")
    _ = join("guest", "skye {other}", rival_key)
    move = rival_moves.get(round - 1) else "pass"
    _ = send("guest", "look\nwater\nlog\nwho\ntry {move}\nsay {move}\nquit")
    close("guest")

    // The spy runs out of time in round 8, and the rival in round 9.
    if round != 9 { _ = send("rival", move) }
    heard += send("spy", "look\nwater\nlog\nwho\ntry house d4\nsay hello\nhelp\nrules")
    heard += send("spy", "join x {other} spy\njoin\nrival easy\njion\n20 pass\n{"x".repeat(600)}")
    heard += send("stranger", "join skye {other} stranger\nlook\nwho")
    if round != 8 { heard += send("spy", "pass") }
    if round is 8 | 9 { wait(11s) }

    close("mate")
    heard += receive("spy") + receive("neighbor")
  }

  _ = receive("rival")
  rival_map = send("rival", "look")
  for player in ["spy", "rival", "neighbor", "stranger"] { close(player) }
  wait(61m)  // This frees the island's name for the next game.
  (heard, rival_map)
}

test "nobody else can tell that a team is scoring, whoever joins, leaves or runs out of time"
    with scenarios {
  (face, other, moves) = each(
    ("under", "top", ["down f3", "house f4", "house f2", "stair e3", "house d3", "cistern g3"]),
    ("top", "under", ["down c6", "house c5", "house c7", "stair d6", "house e6", "cistern b6"]),
  )
  with_server(turn_time: 10s, () => {
    (beside_idle, idle_map) = eventful_game(face, other, moves[..1])
    (beside_busy, busy_map) = eventful_game(face, other, moves)
    expect idle_map.contains("Round 20 of 20, {other} face: 0 of 0 houses supplied, score 0.")
    expect busy_map.contains("Round 20 of 20, {other} face: 3 of 3 houses supplied, score 50.")
    expect beside_idle.count("Time is up") == 1
    expect beside_idle == beside_busy
  })
}
