// Games against the computer.
import server/scenarios { close, wait }
import ../grid
import ../help
import ./client { join, receive, send, send_at_once, with_server }
import ./games { anns_opening, play_the_computer }
import ./texts

// What was felt in each of those rounds.
fn tremors(replies: [Text]) -> List<Text> {
  replies.map(reply => {
    rest = reply.cut_text("The other side ").1 else panic("no round was played: {reply}")
    copy rest.cut('.').0
  })
}

// One town in an ending, as in "b2=H c2=S".
fn town_in(ending: Str, face: Str) -> Text {
  town = ending.cut_text("The {face} town").1 else panic("that isn't an ending: {ending}")
  var buildings = List<Text>()
  for row, line in town.lines()[3..11] {
    for at, column in line.words().list()[2..10] {
      mark = column[column.size - 1]
      if mark.is_letter() { buildings.push("{grid.name(row * 8 + at)}={Char(mark)}") }
    }
  }

  buildings.join(" ")
}

test "someone who's alone can play a whole game against easy" with scenarios {
  with_server(() => {
    expect send("ann", "join skye top ann")
      .contains("Rivals join with: join skye under NAME\nOr play the computer: rival easy|hard\n")
    expect send("ann", "rival easy") == "The under team has arrived. It's the computer (easy).\n"

    replies = play_the_computer("ann", anns_opening)
    expect replies[0].starts_with(
      "ann orders: down f3\n\nRound 1 is played. Your team: down f3. A rumble! The other side"
    )
    expect replies[0].contains(" 1 | 5   3   4   2   4   2   3   5   |")
    expect tremors(replies)[0] == "shoves e1 down"
    expect tremors(replies).count(felt => felt == "is quiet") == 19
    expect town_in(replies[19], "under") == "c1=H e1=H g2=H c3=H c4=H e4=H f4=H e5=S c7=H"
    expect replies[19].ends_with("The under team wins, 84 to 19.\n")
    expect send("ann", "pass") == "No. The game is over.\n"
  })
}

test "the first game in README.md plays as it's written" with scenarios {
  with_server(() => {
    for line in ["join skye top ann", "rival easy", "down f3"] { _ = send("ann", line) }
    expect send("ann", "house f4") == """
      ann orders: house f4

      Round 2 is played. Your team: house f4. The other side is quiet.

           a   b   c   d   e   f   g   h
         +---------------------------------+
       1 | 5   3   4   2   4   2   3   5   |
       2 | 7   5   4   5   5   4   4   3   |
       3 | 6   5   4   5   5   3~  5   4   |
       4 | 4   5   4   5   3   4H  5   5   |
       5 | 3   3   4   5   3   4   3   4   |
       6 | 4   3   4   3   3   4   3   2   |
       7 | 5   4   4   3   3   4   3   1   |
       8 | 3   5   6   3   6   4   5   3   |
         +---------------------------------+
        ~ pool   H house (h: no water)   S stair   C cistern (c: empty)
      Round 3 of 20, top face: 1 of 1 house supplied, score 1. Your move.

      """
  })
}

test "an order that's waiting is played when the computer arrives" with scenarios {
  with_server(() => {
    _ = join("cy", "skye under")
    _ = send("cy", "pass")
    expect send("cy", "RIVAL Easy").starts_with(
      "The top team has arrived. It's the computer (easy).\n\n"
        + "Round 1 is played. Your team: pass. A rumble! The other side shoves d7 down.\n"
    )

    ending = play_the_computer("cy")[18]
    expect town_in(ending, "top") == "e1=H f2=H e3=C c4=H f5=H f6=H b7=H d7=H f8=H"
    expect ending.ends_with("The top team wins, 86 to 0.\n")
  })
}

test "no clock runs against the computer, and it mends a pool that's drained" with scenarios {
  with_server(turn_time: 1s, () => {
    _ = join("ann", "skye top")
    _ = send("ann", "rival easy")
    wait(3s)
    expect receive("ann") == ""
    expect send("ann", "look")
      .ends_with("Round 1 of 20, top face: 0 of 0 houses supplied, score 0. Your move.\n")
    expect send("ann", "2 pass") == "No. That order is for round 2, and this is round 1.\n"

    replies = play_the_computer("ann", ["pass", "up e1"])
    for at, felt in tremors(replies) {
      expect felt == if at + 1 is 1 | 3 { "shoves e1 down" } else { "is quiet" }
    }

    expect replies[19].ends_with("The under team wins, 70 to 0.\n")
  })
}

test "the computer takes only a face that has no team, and inherits no order" with scenarios {
  with_server(() => {
    expect send("ann", "rival easy") == help.greeting + texts.join_first
    _ = join("ann", "skye top")
    for line in ["rival", "rival medium", "rival easy now"] {
      expect send("ann", line) == "No. Write: rival easy|hard\n"
    }

    _ = join("sam", "skye under")
    _ = receive("ann")
    expect send("ann", "rival hard") == texts.face_is_taken
    expect receive("sam") == ""

    _ = send("sam", "down a1\nquit")
    _ = receive("ann")
    expect send("ann", "rival easy") == "The under team has arrived. It's the computer (easy).\n"
    expect send("ann", "rival hard") == texts.face_is_taken
    expect send("ann", "pass").contains(" 1 | 5 ")
  })
}

test "nobody can join the computer, which goes when the people leave in round 1" with scenarios {
  with_server(() => {
    key = join("bo", "skye top", join("ann", "skye top"))
    _ = receive("ann")
    arrival = "The under team has arrived. It's the computer (hard).\n"
    expect send("bo", "rival hard") == arrival and receive("ann") == arrival
    expect send("ann", "who") == "The top team: ann, bo\nThe under team: the computer (hard)\n"

    _ = receive("cy")
    for offered in ["", key, "abc"] {
      expect send("cy", "join skye under cy {offered}") == texts.computers_face
    }

    for player in ["ann", "bo"] { _ = send(player, "quit") }
    _ = join("cy", "skye under")
    expect send("cy", "who") == "The top team: (nobody)\nThe under team: cy\n"
  })
}

test "of two calls for the computer and a join at once, only one gets the face" with scenarios {
  with_server(() => {
    _ = join("bo", "skye top", join("ann", "skye top"))
    replies =
      send_at_once([("ann", "rival easy"), ("bo", "rival hard"), ("cy", "join skye under cy")])
    expect replies.count(reply => reply.contains("No. ")) == 2

    winner = replies.find_where(reply => not reply.contains("No. ")) else panic("all were refused")
    team = ["the computer (easy)", "the computer (hard)", "cy"][winner]
    _ = receive("ann")
    expect send("ann", "who") == "The top team: ann, bo\nThe under team: {team}\n"
  })
}

test "when teammates order as the computer arrives, their round is played once" with scenarios {
  with_server(() => {
    _ = join("di", "skye top", join("bo", "skye top", join("ann", "skye top")))
    _ = send_at_once([("ann", "1 down f3"), ("bo", "1 down f3"), ("di", "rival easy")])
    _ = receive("ann")
    map = send("ann", "look")
    expect map.contains("3~") and map.contains("Round 2 of 20") and map.ends_with("Your move.\n")
  })
}

// Ann plays hard and leaves. Returns what she felt, and the computer's town and score.
fn hards_game(orders: [Str]) -> (List<Text>, Text, Text) {
  _ = send("ann", "join skye top ann\nrival hard")
  replies = play_the_computer("ann", orders)
  close("ann")

  [.., winner, _, _, high, _, low] =
    replies[19].trim_suffix(".\n").words().list() else panic("there's no verdict")
  (tremors(replies), town_in(replies[19], "under"), if winner == "under" { high } else { low })
}

test "hard plays the same, whatever we build, say or have waiting" with scenarios {
  with_server(() => {
    idle = hards_game(["down f3"])
    houses = "f4 e3 g3 f2 f5 a1 a2 a3".words().map(column => "say {column}\nhouse {column}")
    orders: List<Str> = ["down f3"] + houses.map(order => order[..])
    expect hards_game(orders) == idle

    _ = send("ann", "join skye top ann\nup a1")
    expect tremors([send("ann", "rival hard")]) == idle.0[..1]
  })
}
