import server/scenarios { checkpoint, close, send_sigterm, wait, write_bytes }
import ./grid
import ./help
import ./scenes/client { join, receive, send, send_at_once, send_part, with_server }
import ./scenes/games { anns_opening, cys_opening, play_rounds, play_the_computer, seat_ann_and_cy }
import ./scenes/texts

test "a round is played once both teams have ordered" with scenarios {
  with_server(() => {
    _ = join("bob", "skye top", join("ann", "skye top"))
    _ = join("cy", "skye under")
    expect receive("ann") == "bob joins the top team.\nThe under team has arrived.\n"

    expect send("ann", "house a1") == "ann orders: house a1\n"
    expect send("bob", "down d5").ends_with("bob changes the order to: down d5\n")
    expect receive("cy") == "The other team has given its order. You have 180s to give yours.\n"

    below = send("cy", "house b2")
    expect below.contains("Your team: house b2. A rumble! The other side shoves d5 up.")
    expect below.contains("Round 2 of 20, under face: 0 of 1 house supplied, score 0. Your move.")
    expect receive("ann")
      .contains("Round 1 is played. Your team: down d5. The other side is quiet.")
    expect send("cy", "stair b2") == "No. You've already built there.\n"
    expect send("cy", "try stair b2") == "No. You've already built there.\n"
    expect send("cy", "water") == "House b2 has no way to water.\n"
  })
}

test "the first game in README.md plays as it's written" with scenarios {
  with_server(() => {
    _ = seat_ann_and_cy()
    play_rounds(2, anns_opening, cys_opening)
    expect receive("ann") == """

      Round 2 is played. Your team: house f4. A rumble! The other side shoves c6 up.

           a   b   c   d   e   f   g   h
         +---------------------------------+
       1 | 5   3   4   2   5   2   3   5   |
       2 | 7   5   4   5   5   4   4   3   |
       3 | 6   5   4   5   5   3~  5   4   |
       4 | 4   5   4   5   3   4H  5   5   |
       5 | 3   3   4   5   3   4   3   4   |
       6 | 4   3   5   3   3   4   3   2   |
       7 | 5   4   4   3   3   4   3   1   |
       8 | 3   5   6   3   6   4   5   3   |
         +---------------------------------+
        ~ pool   H house (h: no water)   S stair   C cistern (c: empty)
      Round 3 of 20, top face: 1 of 1 house supplied, score 1. Your move.

      """
    expect send("ann", "try house f3") == "No. That column is under water.\n"
    expect send("cy", "water").contains("House c6 is flooded.")

    _ = send("cy", "down f3")
    expect send("ann", "pass").contains("0 of 1 house supplied, score 1.")
  })
}

test "when teammates and rivals order at once, each team gets one turn" with scenarios {
  with_server(() => {
    _ = join("bob", "skye top", join("ann", "skye top"))
    _ = join("cy", "skye under")
    orders: List<(Str, Text)> = [("ann", "house a1"), ("bob", "house a2"), ("cy", "house a3")]
    _ = send_at_once(orders)
    for (player, _) in orders {
      _ = receive(player)
      expect send(player, "look").contains("face: 0 of 1 house supplied")
    }
  })
}

test "a slower teammate's order for round 1 isn't played in round 2" with scenarios {
  with_server(() => {
    _ = join("bo", "skye top", join("ann", "skye top"))
    _ = join("cy", "skye under")
    _ = send("cy", "pass")
    for player in ["ann", "bo"] { _ = receive(player) }
    news = send("ann", "1 down f3")
    expect news.starts_with("ann orders: down f3\n\nRound 1 is played. Your team: down f3.")
    expect receive("bo") == news
    _ = receive("cy")

    for line in ["1 down f3", "1 house f3"] {
      expect send("bo", line) == "No. That order is for round 1, and this is round 2.\n"
    }

    wait(4m)  // A clock would have run out by now.
    expect receive("ann") == "" and receive("cy") == ""
    expect send("ann", "look").ends_with("Your move.\n")
  })
}

test "an order for a later round leaves the waiting order alone" with scenarios {
  with_server(() => {
    _ = seat_ann_and_cy()
    play_rounds(1, players: ("cy", "ann"))
    expect send("ann", "2 house f4") == "ann orders: house f4\n"
    expect send("ann", "3 pass") == "No. That order is for round 3, and this is round 2.\n"
    for line in ["0 pass", "21 pass", "2", "2 look"] {
      expect send("ann", line) == texts.not_a_command
    }

    expect send("ann", "try 2 pass") == "No. Give an order to try, as in: try house c4\n"
    expect send("ann", "look").ends_with("Your order: house f4.\n")
  })
}

test "when teammates give one round's order at once, it's played once" with scenarios {
  with_server(() => {
    _ = join("bo", "skye top", join("ann", "skye top"))
    _ = join("cy", "skye under")
    _ = send_at_once([("ann", "1 down f3"), ("bo", "1 down f3"), ("cy", "1 pass")])
    _ = receive("ann")
    map = send("ann", "look")
    expect map.contains("3~") and map.contains("Round 2 of 20") and map.ends_with("Your move.\n")
  })
}

// Plays all but the last round, and returns everything that `face` was sent after it joined.
fn transcript(face: Str, other: Str, rival_moves: [Str]) -> Text {
  _ = join("spy", "skye {face}")
  _ = join("rival", "skye {other}")
  var heard = ""
  for round in 0..19 {
    _ = send("rival", rival_moves.get(round) else "pass")
    probe = ["house c4", "house c4", "stair e4", "cistern d5", "up d4"].get(round) else "pass"
    reply = send("spy", "look\nwater\nlog\nwho\ntry house c4\n{probe}")
    heard.add(reply)

    // A refusal isn't a turn.
    if not reply.contains("is played") { heard.add(send("spy", "pass")) }
  }

  close("spy")
  close("rival")
  wait(61m)  // This frees the island's name for the next game.
  heard
}

test "a team is sent the same bytes, whatever the other builds" with scenarios {
  (face, other) = each(("top", "under"), ("under", "top"))
  with_server(() => {
    idle = transcript(face, other, ["pass", "pass", "down d4", "down d4"])
    building = ["house c4", "stair e4", "down d4", "down d4", "cistern a1", "house h8\nlook"]
    busy = transcript(face, other, building)
    expect idle.contains("Round 20 of 20")
    expect idle == busy
  })
}

// Plays all but the last round, with players coming and going on both faces, and each team running
// out of time. Returns what's sent to everyone outside the rival's team, and then the rival's map.
fn eventful_game(face: Str, other: Str, rival_moves: [Str]) -> (Text, Text) {
  key = join("spy", "skye {face}")
  rival_key = join("rival", "skye {other}")
  _ = join("neighbor", "mull {other}")
  var heard = ""
  for round in 1..=19 {
    heard += send("mate", "join skye {face} mate {key}").replace(key, "KEY")
    _ = join("guest", "skye {other}", rival_key)
    move = rival_moves.get(round - 1) else "pass"
    _ = send("guest", "look\nwater\nlog\nwho\ntry {move}\nsay {move}\nquit")
    close("guest")

    // The spy runs out of time in round 8, and the rival in round 9.
    if round != 9 { _ = send("rival", move) }
    heard += send("spy", "look\nwater\nlog\nwho\ntry house d4\nsay hello\nhelp\nrules")
    heard += send("spy", "join x {other} spy\njoin\nrival easy\njion\n20 pass\n{"x".repeat(600)}")
    heard += send("stranger", "join skye {other} stranger\nlook\nwho")
    if round != 8 { heard += send("spy", "pass") }
    if round is 8 | 9 { wait(11s) }

    close("mate")
    heard += receive("spy") + receive("neighbor")
  }

  _ = receive("rival")
  rival_map = send("rival", "look")
  for player in ["spy", "rival", "neighbor", "stranger"] { close(player) }
  wait(61m)  // This frees the island's name for the next game.
  (heard, rival_map)
}

test "nobody else can tell that a team is scoring, whoever joins, leaves or runs out of time"
    with scenarios {
  (face, other, moves) = each(
    ("under", "top", ["down f3", "house f4", "house f2", "stair e3", "house d3", "cistern g3"]),
    ("top", "under", ["down c6", "house c5", "house c7", "stair d6", "house e6", "cistern b6"]),
  )
  with_server(turn_time: 10s, () => {
    (beside_idle, idle_map) = eventful_game(face, other, moves[..1])
    (beside_busy, busy_map) = eventful_game(face, other, moves)
    expect idle_map.contains("Round 20 of 20, {other} face: 0 of 0 houses supplied, score 0.")
    expect busy_map.contains("Round 20 of 20, {other} face: 3 of 3 houses supplied, score 50.")
    expect beside_idle.count("Time is up") == 1
    expect beside_idle == beside_busy
  })
}

test "talk stays in the team, and trying an order doesn't give it" with scenarios {
  with_server(() => {
    _ = join("bob", "skye top", join("ann", "skye top"))
    _ = join("cy", "skye under")
    _ = join("di", "mull top")
    for player in ["ann", "bob"] { _ = receive(player) }

    expect send("ann", "try house c4").contains("With house c4, you'd have 0 of 1 house supplied.")
    expect send("ann", "say Build at c4?") == "<ann> Build at c4?\n"
    expect receive("bob") == "<ann> Build at c4?\n"
    expect receive("cy") == "" and receive("di") == ""
    expect send("bob", "look").ends_with("0 of 0 houses supplied, score 0. Your move.\n")
    expect send("cy", "who") == "The top team: ann, bob\nThe under team: cy\n"
  })
}

test "the help and the rules can be read before and after joining" with scenarios {
  with_server(() => {
    expect send("ann", "help\nrules") == help.greeting + help.commands + help.rules
    _ = join("ann", "skye top")
    expect send("ann", "help\nrules") == help.commands + help.rules
    expect help.commands.contains("over 512 bytes")
  })
}

test "a player who stops reading is dropped, and holds nobody up" with scenarios {
  with_server(() => {
    _ = join("bob", "skye top", join("ann", "skye top"))
    chatter = "say {"x".repeat(500)}\n".repeat(50)
    for _ in 0..10 { expect send("ann", chatter).count("<ann>") == 50 }

    reply = write_bytes("bob", "", 1s)
    expect reply.bytes().ends_with("You fell too far behind.\n") and reply.is_closed()
    close("bob")
    expect receive("ann") == "bob has left.\n"
  })
}

test "a team that runs out of time passes, and a changed order doesn't restart its clock"
    with scenarios {
  (prompt, late) = each(("top", "under"), ("under", "top"))
  with_server(() => {
    _ = join("ann", "skye {prompt}")
    _ = join("cy", "skye {late}")
    _ = send("ann", "house a1")
    wait(170s)
    _ = send("ann", "house a2")
    expect not receive("cy").contains("is played")

    wait(10s)
    expect receive("cy").starts_with("Time is up, so your team passes.\n\nRound 1 is played.")
    expect receive("ann").starts_with("\nRound 1 is played. Your team: house a2.")
  })
}

test "an order that comes just after the time is up isn't played in that round" with scenarios {
  (prompt, late) = each(("top", "under"), ("under", "top"))
  with_server(() => {
    _ = join("ann", "skye {prompt}")
    _ = join("cy", "skye {late}")
    _ = send("ann", "pass")
    wait(180s)
    reply = send("cy", "house a1")
    wait(1s)
    expect (reply + receive("cy")).contains("Round 1 is played. Your team: pass.")
  })
}

test "a rival's build, pass and timeout are all reported in the same words" with scenarios {
  with_server(() => {
    var reports = Set<Text>()
    for rival_line in ["house a1", "pass", "look"] {
      _ = seat_ann_and_cy()
      _ = send("ann", "pass")
      _ = send("cy", rival_line)
      wait(181s)
      report = receive("ann")
      expect report.contains("The other side is quiet.")
      _ = reports.add(report)

      for player in ["ann", "cy"] { close(player) }
      wait(61m)
    }

    expect reports.size == 1
  })
}

test "--turn-time sets how long a team has, in every round" with scenarios {
  seconds = each(5, 300)
  with_server(turn_time: Duration.from_seconds(seconds), () => {
    _ = seat_ann_and_cy()
    for round in 1..=2 {
      _ = send("ann", "pass")
      wait(Duration.from_seconds(seconds - 1))
      expect receive("cy")
        == "The other team has given its order. You have {seconds}s to give yours.\n"

      wait(1s)
      expect receive("cy").starts_with("Time is up, so your team passes.\n\nRound {round} is")
    }
  })
}

test "the server won't start with a turn of under a second" with scenarios {
  time = each("0s", "999ms")
  scenarios.run(main, autostart: false, () => {
    ended = scenarios.run_command("--listen 127.0.0.1:8090 --turn-time {time}")
    expect ended.exit_code == 2 and ended.stderr.contains("--turn-time has to be at least 1s")
  })
}

test "no clock runs until there's a rival and an order" with scenarios {
  with_server(() => {
    _ = join("ann", "skye top")
    _ = send("ann", "pass")
    wait(20m)
    expect receive("ann") == ""
    expect send("cy", "join skye under cy").ends_with("You have 180s to give yours.\n")

    expect send("cy", "pass").contains("Round 1 is played.")
    wait(20m)
    expect receive("cy") == ""
  })
}

// What was felt in each of those rounds.
fn tremors(replies: [Text]) -> List<Text> {
  replies.map(reply => {
    rest = reply.cut_text("The other side ").1 else panic("no round was played: {reply}")
    copy rest.cut('.').0
  })
}

// One town in an ending, as in "b2=H c2=S".
fn town_in(ending: Str, face: Str) -> Text {
  town = ending.cut_text("The {face} town").1 else panic("that isn't an ending: {ending}")
  var buildings = List<Text>()
  for row, line in town.lines()[3..11] {
    for at, column in line.words().list()[2..10] {
      mark = column[column.size - 1]
      if mark.is_letter() { buildings.push("{grid.name(row * 8 + at)}={Char(mark)}") }
    }
  }

  buildings.join(" ")
}

test "someone who's alone can play a whole game against easy" with scenarios {
  with_server(() => {
    expect send("ann", "join skye top ann")
      .contains("Rivals join with: join skye under NAME\nOr play the computer: rival easy|hard\n")
    expect send("ann", "rival easy") == "The under team has arrived. It's the computer (easy).\n"

    replies = play_the_computer("ann", anns_opening)
    expect replies[0].starts_with(
      "ann orders: down f3\n\nRound 1 is played. Your team: down f3. A rumble! The other side"
    )
    expect replies[0].contains(" 1 | 5   3   4   2   4   2   3   5   |")
    expect tremors(replies)[0] == "shoves e1 down"
    expect tremors(replies).count(felt => felt == "is quiet") == 19
    expect town_in(replies[19], "under") == "c1=H e1=H g2=H c3=H c4=H e4=H f4=H e5=S c7=H"
    expect replies[19].ends_with("The under team wins, 84 to 19.\n")
    expect send("ann", "pass") == "No. The game is over.\n"
  })
}

test "an order that's waiting is played when the computer arrives" with scenarios {
  with_server(() => {
    _ = join("cy", "skye under")
    _ = send("cy", "pass")
    expect send("cy", "RIVAL Easy").starts_with(
      "The top team has arrived. It's the computer (easy).\n\n"
        + "Round 1 is played. Your team: pass. A rumble! The other side shoves d7 down.\n"
    )

    ending = play_the_computer("cy")[18]
    expect town_in(ending, "top") == "e1=H f2=H e3=C c4=H f5=H f6=H b7=H d7=H f8=H"
    expect ending.ends_with("The top team wins, 86 to 0.\n")
  })
}

test "no clock runs against the computer, and it mends a pool that's drained" with scenarios {
  with_server(turn_time: 1s, () => {
    _ = join("ann", "skye top")
    _ = send("ann", "rival easy")
    wait(3s)
    expect receive("ann") == ""
    expect send("ann", "look")
      .ends_with("Round 1 of 20, top face: 0 of 0 houses supplied, score 0. Your move.\n")
    expect send("ann", "2 pass") == "No. That order is for round 2, and this is round 1.\n"

    replies = play_the_computer("ann", ["pass", "up e1"])
    for at, felt in tremors(replies) {
      expect felt == if at + 1 is 1 | 3 { "shoves e1 down" } else { "is quiet" }
    }

    expect replies[19].ends_with("The under team wins, 70 to 0.\n")
  })
}

test "the computer takes only a face that has no team, and inherits no order" with scenarios {
  with_server(() => {
    expect send("ann", "rival easy") == help.greeting + texts.join_first
    _ = join("ann", "skye top")
    for line in ["rival", "rival medium", "rival easy now"] {
      expect send("ann", line) == "No. Write: rival easy|hard\n"
    }

    _ = join("sam", "skye under")
    _ = receive("ann")
    expect send("ann", "rival hard") == texts.face_is_taken
    expect receive("sam") == ""

    _ = send("sam", "down a1\nquit")
    _ = receive("ann")
    expect send("ann", "rival easy") == "The under team has arrived. It's the computer (easy).\n"
    expect send("ann", "rival hard") == texts.face_is_taken
    expect send("ann", "pass").contains(" 1 | 5 ")
  })
}

test "nobody can join the computer, which goes when the people leave in round 1" with scenarios {
  with_server(() => {
    key = join("bo", "skye top", join("ann", "skye top"))
    _ = receive("ann")
    arrival = "The under team has arrived. It's the computer (hard).\n"
    expect send("bo", "rival hard") == arrival and receive("ann") == arrival
    expect send("ann", "who") == "The top team: ann, bo\nThe under team: the computer (hard)\n"

    _ = receive("cy")
    for offered in ["", key, "abc"] {
      expect send("cy", "join skye under cy {offered}") == texts.computers_face
    }

    for player in ["ann", "bo"] { _ = send(player, "quit") }
    _ = join("cy", "skye under")
    expect send("cy", "who") == "The top team: (nobody)\nThe under team: cy\n"
  })
}

// Ann plays hard and leaves. Returns what she felt, and the computer's town and score.
fn hards_game(orders: [Str]) -> (List<Text>, Text, Text) {
  _ = send("ann", "join skye top ann\nrival hard")
  replies = play_the_computer("ann", orders)
  close("ann")

  [.., winner, _, _, high, _, low] =
    replies[19].trim_suffix(".\n").words().list() else panic("there's no verdict")
  (tremors(replies), town_in(replies[19], "under"), if winner == "under" { high } else { low })
}

test "hard plays the same, whatever we build, say or have waiting" with scenarios {
  with_server(() => {
    idle = hards_game(["down f3"])
    houses = "f4 e3 g3 f2 f5 a1 a2 a3".words().map(column => "say {column}\nhouse {column}")
    orders: List<Str> = ["down f3"] + houses.map(order => order[..])
    expect hards_game(orders) == idle

    _ = send("ann", "join skye top ann\nup a1")
    expect tremors([send("ann", "rival hard")]) == idle.0[..1]
  })
}

test "of two calls for the computer and a join at once, only one gets the face" with scenarios {
  with_server(() => {
    _ = join("bo", "skye top", join("ann", "skye top"))
    replies =
      send_at_once([("ann", "rival easy"), ("bo", "rival hard"), ("cy", "join skye under cy")])
    expect replies.count(reply => reply.contains("No. ")) == 2

    winner = replies.find_where(reply => not reply.contains("No. ")) else panic("all were refused")
    team = ["the computer (easy)", "the computer (hard)", "cy"][winner]
    _ = receive("ann")
    expect send("ann", "who") == "The top team: ann, bo\nThe under team: {team}\n"
  })
}

test "when teammates order as the computer arrives, their round is played once" with scenarios {
  with_server(() => {
    _ = join("di", "skye top", join("bo", "skye top", join("ann", "skye top")))
    _ = send_at_once([("ann", "1 down f3"), ("bo", "1 down f3"), ("di", "rival easy")])
    _ = receive("ann")
    map = send("ann", "look")
    expect map.contains("3~") and map.contains("Round 2 of 20") and map.ends_with("Your move.\n")
  })
}

test "neither a typo nor an overlong line closes the connection" with scenarios {
  with_server(() => {
    expect send("ann", "jion").contains("No. That isn't a command.")
    _ = join("ann", "skye top")

    reply = write_bytes("ann", "x".repeat(600), 1s)
    expect reply.bytes() == texts.too_long
    expect not reply.is_closed()
  })
}

test "a line can have 512 bytes, and a longer one costs its sender nothing" with scenarios {
  ending = each("\n", "\r\n")
  with_server(() => {
    key = join("ann", "skye top")
    _ = join("bo", "skye top", key)
    _ = send("ann", "down f3")
    _ = receive("bo")
    expect send_part("ann", "say {"水".repeat(170)}{ending}") == texts.too_long
      and receive("bo") == ""

    speech = "x".repeat(508)
    expect send_part("ann", "say {speech}{ending}") == "<ann> {speech}\n"
    expect receive("bo") == "<ann> {speech}\n"
    expect send_part("ann", "say {speech}x{ending}") == texts.too_long and receive("bo") == ""

    _ = join("cy", "skye under")
    _ = send("cy", "pass")
    expect receive("ann").contains("Round 1 is played. Your team: down f3.")
    expect join("di", "skye top", key) == key
  })
}

test "no part of an overlong line is a command, before a join or after" with scenarios {
  piece_size = each(1000, 513, 300, 1)
  with_server(() => {
    expect send("ann", "{"x".repeat(100_000)}\njoin skye top ann")
      .starts_with("{help.greeting}{texts.too_long}ann joins the top team.\n")

    map = send("ann", "look")
    var heard = ""
    for piece in "{" ".repeat(600)}quit\nlook\n".bytes.chunks(piece_size) {
      heard += send_part("ann", piece)
    }

    expect heard == texts.too_long + map
  })
}

type OneOfFive = Int where 0 <= it < 5

// It's `who` among spaces, so that any part of it that has the word is a command.
data PaddedLine {
  size: OneOfFive,
  slack: OneOfFive,
  indent: OneOfFive,
  cut: OneOfFive,
  has_crlf: Bool,
}

test "however lines arrive, each long one gets just a refusal, and holds up no message" (
  lines: [PaddedLine; 5],
) with scenarios {
  is_seated = each(false, true)
  with_server(() => {
    key = join("bo", "skye top")
    if is_seated { _ = join("ann", "skye top", key) } else { _ = receive("ann") }
    _ = receive("bo")
    answer = send("ann", "who")

    var expected = "", heard = "", unsent = ""
    for line in lines {
      size = [3, 508, 511, 1022, 20_000][line.size] + line.slack
      unsent += "{" ".repeat((size - 3) * line.indent / 4)}who".pad_end(size)
      unsent += if line.has_crlf { "\r\n" } else { "\n" }
      expected += if size > 512 { texts.too_long } else { answer }

      // The end of the line may wait, and arrive with the next.
      cut = unsent.size - [size / 2, 3, 2, 1, 0][line.cut]
      heard += send_part("ann", unsent[..cut])
      unsent = copy unsent[cut..]
      expect send("bo", "say hi") == "<bo> hi\n"
      expect send_part("ann", "") == if is_seated { "<bo> hi\n" } else { "" }
    }

    expect heard + send_part("ann", unsent) == expected
  })
}

test "ten minutes of silence closes a connection, unless it has joined" with scenarios {
  with_server(() => {
    _ = join("ann", "skye top")
    _ = send("visitor", "help")
    wait(5m)
    _ = send("visitor", "rules")  // This starts the ten minutes again.

    wait(595s)
    early = write_bytes("visitor", "", 1s)
    expect early.bytes() == "" and not early.is_closed()

    wait(5s)
    late = write_bytes("visitor", "", 1s)
    expect late.bytes() == "You were silent for too long.\n" and late.is_closed()
    expect send("ann", "who") == "The top team: ann\nThe under team: (nobody)\n"
  })
}

test "quit closes a connection that hasn't joined, after the replies that it's owed"
    with scenarios {
  with_server(() => {
    reply = write_bytes("visitor", "help\nquit\nrules\n", 1s)
    expect reply.bytes() == help.greeting + help.commands and reply.is_closed()
  })
}

test "a shutdown doesn't wait for an idle player" with scenarios {
  with_server(() => {
    _ = join("ann", "skye top")
    since = checkpoint()
    send_sigterm()
    expect since.exit_codes() == [0]
    elapsed_ms = checkpoint().at - since.at
    expect elapsed_ms < 1000
    expect receive("ann") == "The server is stopping.\n"
  })
}

test "the server exits with 1 if its port is taken" with scenarios {
  with_server(() => {
    expect scenarios.run_command("--listen 127.0.0.1:8090").exit_code == 1
  })
}
