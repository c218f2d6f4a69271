import server/scenarios { checkpoint, close, send_sigterm, wait, write_bytes }
import ./grid
import ./help
import ./scenes/client { join, receive, send, send_at_once, send_part, with_server }
import ./scenes/games { anns_opening, play_the_computer }
import ./scenes/texts

test "the help and the rules can be read before and after joining" with scenarios {
  with_server(() => {
    expect send("ann", "help\nrules") == help.greeting + help.commands + help.rules
    _ = join("ann", "skye top")
    expect send("ann", "help\nrules") == help.commands + help.rules
    expect help.commands.contains("over 512 bytes")
  })
}

test "a player who stops reading is dropped, and holds nobody up" with scenarios {
  with_server(() => {
    _ = join("bob", "skye top", join("ann", "skye top"))
    chatter = "say {"x".repeat(500)}\n".repeat(50)
    for _ in 0..10 { expect send("ann", chatter).count("<ann>") == 50 }

    reply = write_bytes("bob", "", 1s)
    expect reply.bytes().ends_with("You fell too far behind.\n") and reply.is_closed()
    close("bob")
    expect receive("ann") == "bob has left.\n"
  })
}

test "the server won't start with a turn of under a second" with scenarios {
  time = each("0s", "999ms")
  scenarios.run(main, autostart: false, () => {
    ended = scenarios.run_command("--listen 127.0.0.1:8090 --turn-time {time}")
    expect ended.exit_code == 2 and ended.stderr.contains("--turn-time has to be at least 1s")
  })
}

// What was felt in each of those rounds.
fn tremors(replies: [Text]) -> List<Text> {
  replies.map(reply => {
    rest = reply.cut_text("The other side ").1 else panic("no round was played: {reply}")
    copy rest.cut('.').0
  })
}

// One town in an ending, as in "b2=H c2=S".
fn town_in(ending: Str, face: Str) -> Text {
  town = ending.cut_text("The {face} town").1 else panic("that isn't an ending: {ending}")
  var buildings = List<Text>()
  for row, line in town.lines()[3..11] {
    for at, column in line.words().list()[2..10] {
      mark = column[column.size - 1]
      if mark.is_letter() { buildings.push("{grid.name(row * 8 + at)}={Char(mark)}") }
    }
  }

  buildings.join(" ")
}

test "someone who's alone can play a whole game against easy" with scenarios {
  with_server(() => {
    expect send("ann", "join skye top ann")
      .contains("Rivals join with: join skye under NAME\nOr play the computer: rival easy|hard\n")
    expect send("ann", "rival easy") == "The under team has arrived. It's the computer (easy).\n"

    replies = play_the_computer("ann", anns_opening)
    expect replies[0].starts_with(
      "ann orders: down f3\n\nRound 1 is played. Your team: down f3. A rumble! The other side"
    )
    expect replies[0].contains(" 1 | 5   3   4   2   4   2   3   5   |")
    expect tremors(replies)[0] == "shoves e1 down"
    expect tremors(replies).count(felt => felt == "is quiet") == 19
    expect town_in(replies[19], "under") == "c1=H e1=H g2=H c3=H c4=H e4=H f4=H e5=S c7=H"
    expect replies[19].ends_with("The under team wins, 84 to 19.\n")
    expect send("ann", "pass") == "No. The game is over.\n"
  })
}

test "an order that's waiting is played when the computer arrives" with scenarios {
  with_server(() => {
    _ = join("cy", "skye under")
    _ = send("cy", "pass")
    expect send("cy", "RIVAL Easy").starts_with(
      "The top team has arrived. It's the computer (easy).\n\n"
        + "Round 1 is played. Your team: pass. A rumble! The other side shoves d7 down.\n"
    )

    ending = play_the_computer("cy")[18]
    expect town_in(ending, "top") == "e1=H f2=H e3=C c4=H f5=H f6=H b7=H d7=H f8=H"
    expect ending.ends_with("The top team wins, 86 to 0.\n")
  })
}

test "no clock runs against the computer, and it mends a pool that's drained" with scenarios {
  with_server(turn_time: 1s, () => {
    _ = join("ann", "skye top")
    _ = send("ann", "rival easy")
    wait(3s)
    expect receive("ann") == ""
    expect send("ann", "look")
      .ends_with("Round 1 of 20, top face: 0 of 0 houses supplied, score 0. Your move.\n")
    expect send("ann", "2 pass") == "No. That order is for round 2, and this is round 1.\n"

    replies = play_the_computer("ann", ["pass", "up e1"])
    for at, felt in tremors(replies) {
      expect felt == if at + 1 is 1 | 3 { "shoves e1 down" } else { "is quiet" }
    }

    expect replies[19].ends_with("The under team wins, 70 to 0.\n")
  })
}

test "the computer takes only a face that has no team, and inherits no order" with scenarios {
  with_server(() => {
    expect send("ann", "rival easy") == help.greeting + texts.join_first
    _ = join("ann", "skye top")
    for line in ["rival", "rival medium", "rival easy now"] {
      expect send("ann", line) == "No. Write: rival easy|hard\n"
    }

    _ = join("sam", "skye under")
    _ = receive("ann")
    expect send("ann", "rival hard") == texts.face_is_taken
    expect receive("sam") == ""

    _ = send("sam", "down a1\nquit")
    _ = receive("ann")
    expect send("ann", "rival easy") == "The under team has arrived. It's the computer (easy).\n"
    expect send("ann", "rival hard") == texts.face_is_taken
    expect send("ann", "pass").contains(" 1 | 5 ")
  })
}

test "nobody can join the computer, which goes when the people leave in round 1" with scenarios {
  with_server(() => {
    key = join("bo", "skye top", join("ann", "skye top"))
    _ = receive("ann")
    arrival = "The under team has arrived. It's the computer (hard).\n"
    expect send("bo", "rival hard") == arrival and receive("ann") == arrival
    expect send("ann", "who") == "The top team: ann, bo\nThe under team: the computer (hard)\n"

    _ = receive("cy")
    for offered in ["", key, "abc"] {
      expect send("cy", "join skye under cy {offered}") == texts.computers_face
    }

    for player in ["ann", "bo"] { _ = send(player, "quit") }
    _ = join("cy", "skye under")
    expect send("cy", "who") == "The top team: (nobody)\nThe under team: cy\n"
  })
}

// Ann plays hard and leaves. Returns what she felt, and the computer's town and score.
fn hards_game(orders: [Str]) -> (List<Text>, Text, Text) {
  _ = send("ann", "join skye top ann\nrival hard")
  replies = play_the_computer("ann", orders)
  close("ann")

  [.., winner, _, _, high, _, low] =
    replies[19].trim_suffix(".\n").words().list() else panic("there's no verdict")
  (tremors(replies), town_in(replies[19], "under"), if winner == "under" { high } else { low })
}

test "hard plays the same, whatever we build, say or have waiting" with scenarios {
  with_server(() => {
    idle = hards_game(["down f3"])
    houses = "f4 e3 g3 f2 f5 a1 a2 a3".words().map(column => "say {column}\nhouse {column}")
    orders: List<Str> = ["down f3"] + houses.map(order => order[..])
    expect hards_game(orders) == idle

    _ = send("ann", "join skye top ann\nup a1")
    expect tremors([send("ann", "rival hard")]) == idle.0[..1]
  })
}

test "of two calls for the computer and a join at once, only one gets the face" with scenarios {
  with_server(() => {
    _ = join("bo", "skye top", join("ann", "skye top"))
    replies =
      send_at_once([("ann", "rival easy"), ("bo", "rival hard"), ("cy", "join skye under cy")])
    expect replies.count(reply => reply.contains("No. ")) == 2

    winner = replies.find_where(reply => not reply.contains("No. ")) else panic("all were refused")
    team = ["the computer (easy)", "the computer (hard)", "cy"][winner]
    _ = receive("ann")
    expect send("ann", "who") == "The top team: ann, bo\nThe under team: {team}\n"
  })
}

test "when teammates order as the computer arrives, their round is played once" with scenarios {
  with_server(() => {
    _ = join("di", "skye top", join("bo", "skye top", join("ann", "skye top")))
    _ = send_at_once([("ann", "1 down f3"), ("bo", "1 down f3"), ("di", "rival easy")])
    _ = receive("ann")
    map = send("ann", "look")
    expect map.contains("3~") and map.contains("Round 2 of 20") and map.ends_with("Your move.\n")
  })
}

test "neither a typo nor an overlong line closes the connection" with scenarios {
  with_server(() => {
    expect send("ann", "jion").contains("No. That isn't a command.")
    _ = join("ann", "skye top")

    reply = write_bytes("ann", "x".repeat(600), 1s)
    expect reply.bytes() == texts.too_long
    expect not reply.is_closed()
  })
}

test "a line can have 512 bytes, and a longer one costs its sender nothing" with scenarios {
  ending = each("\n", "\r\n")
  with_server(() => {
    key = join("ann", "skye top")
    _ = join("bo", "skye top", key)
    _ = send("ann", "down f3")
    _ = receive("bo")
    expect send_part("ann", "say {"水".repeat(170)}{ending}") == texts.too_long
      and receive("bo") == ""

    speech = "x".repeat(508)
    expect send_part("ann", "say {speech}{ending}") == "<ann> {speech}\n"
    expect receive("bo") == "<ann> {speech}\n"
    expect send_part("ann", "say {speech}x{ending}") == texts.too_long and receive("bo") == ""

    _ = join("cy", "skye under")
    _ = send("cy", "pass")
    expect receive("ann").contains("Round 1 is played. Your team: down f3.")
    expect join("di", "skye top", key) == key
  })
}

test "no part of an overlong line is a command, before a join or after" with scenarios {
  piece_size = each(1000, 513, 300, 1)
  with_server(() => {
    expect send("ann", "{"x".repeat(100_000)}\njoin skye top ann")
      .starts_with("{help.greeting}{texts.too_long}ann joins the top team.\n")

    map = send("ann", "look")
    var heard = ""
    for piece in "{" ".repeat(600)}quit\nlook\n".bytes.chunks(piece_size) {
      heard += send_part("ann", piece)
    }

    expect heard == texts.too_long + map
  })
}

type OneOfFive = Int where 0 <= it < 5

// It's `who` among spaces, so that any part of it that has the word is a command.
data PaddedLine {
  size: OneOfFive,
  slack: OneOfFive,
  indent: OneOfFive,
  cut: OneOfFive,
  has_crlf: Bool,
}

test "however lines arrive, each long one gets just a refusal, and holds up no message" (
  lines: [PaddedLine; 5],
) with scenarios {
  is_seated = each(false, true)
  with_server(() => {
    key = join("bo", "skye top")
    if is_seated { _ = join("ann", "skye top", key) } else { _ = receive("ann") }
    _ = receive("bo")
    answer = send("ann", "who")

    var expected = "", heard = "", unsent = ""
    for line in lines {
      size = [3, 508, 511, 1022, 20_000][line.size] + line.slack
      unsent += "{" ".repeat((size - 3) * line.indent / 4)}who".pad_end(size)
      unsent += if line.has_crlf { "\r\n" } else { "\n" }
      expected += if size > 512 { texts.too_long } else { answer }

      // The end of the line may wait, and arrive with the next.
      cut = unsent.size - [size / 2, 3, 2, 1, 0][line.cut]
      heard += send_part("ann", unsent[..cut])
      unsent = copy unsent[cut..]
      expect send("bo", "say hi") == "<bo> hi\n"
      expect send_part("ann", "") == if is_seated { "<bo> hi\n" } else { "" }
    }

    expect heard + send_part("ann", unsent) == expected
  })
}

test "ten minutes of silence closes a connection, unless it has joined" with scenarios {
  with_server(() => {
    _ = join("ann", "skye top")
    _ = send("visitor", "help")
    wait(5m)
    _ = send("visitor", "rules")  // This starts the ten minutes again.

    wait(595s)
    early = write_bytes("visitor", "", 1s)
    expect early.bytes() == "" and not early.is_closed()

    wait(5s)
    late = write_bytes("visitor", "", 1s)
    expect late.bytes() == "You were silent for too long.\n" and late.is_closed()
    expect send("ann", "who") == "The top team: ann\nThe under team: (nobody)\n"
  })
}

test "quit closes a connection that hasn't joined, after the replies that it's owed"
    with scenarios {
  with_server(() => {
    reply = write_bytes("visitor", "help\nquit\nrules\n", 1s)
    expect reply.bytes() == help.greeting + help.commands and reply.is_closed()
  })
}

test "a shutdown doesn't wait for an idle player" with scenarios {
  with_server(() => {
    _ = join("ann", "skye top")
    since = checkpoint()
    send_sigterm()
    expect since.exit_codes() == [0]
    elapsed_ms = checkpoint().at - since.at
    expect elapsed_ms < 1000
    expect receive("ann") == "The server is stopping.\n"
  })
}

test "the server exits with 1 if its port is taken" with scenarios {
  with_server(() => {
    expect scenarios.run_command("--listen 127.0.0.1:8090").exit_code == 1
  })
}
