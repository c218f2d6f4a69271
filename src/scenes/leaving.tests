// What becomes of a team and its game when its players leave, and what the other team is told.
import server/scenarios { close, wait, write_bytes }
import ../face { Both, Face }
import ../help
import ./client { join, key_in, receive, send, send_at_once, with_server }
import ./games { anns_opening, cys_opening, play_rounds, seat_ann_and_cy }
import ./texts

test "an island is forgotten if everyone leaves before it's played" with scenarios {
  with_server(() => {
    key = join("ann", "skye top")
    close("ann")
    expect join("bob", "skye top") != key
  })
}

test "a visitor who quits in round 1 frees the face, and the other team's order waits"
    with scenarios {
  with_server(turn_time: 2s, () => {
    ann_key = join("ann", "skye top")
    _ = send("ann", "down f3")
    sam_key = join("sam", "skye under")
    _ = send("sam", "quit")
    expect receive("ann")
      == "The under team has arrived.\n"
        + "The under team has left. Rivals join with: join skye under NAME\n"
        + "Or play the computer: rival easy|hard\n"

    wait(4s)
    expect receive("ann") == ""
    welcome = send("cy", "join skye under cy")
    expect key_in(welcome) is some(key) and key != sam_key
    expect welcome.ends_with("You have 2s to give yours.\n")
    expect send("cy", "pass").contains("Round 1 is played.")
    expect receive("ann").contains(" 3 | 6   5   4   5   5   3~  5   4   |")
    expect join("bo", "skye top", ann_key) == ann_key
  })
}

test "a team that's cut off in round 1 leaves no key, order or clock behind" with scenarios {
  with_server(turn_time: 2s, () => {
    _ = join("ann", "skye top")
    sam_key = join("sam", "skye under")
    expect send("sam", "down a1") == "sam orders: down a1\n"
    close("sam")
    wait(4s)
    _ = receive("ann")
    expect send("ann", "look")
      .ends_with("Round 1 of 20, top face: 0 of 0 houses supplied, score 0. Your move.\n")

    expect send("cy", "join skye under cy {sam_key}") == help.greeting + texts.no_team
    expect send("cy", "join skye under cy").ends_with("Your move.\n")
    reply = write_bytes("sam", "join skye under sam {sam_key}\n", 1s)
    expect reply.bytes().ends_with(texts.wrong_key)
    expect reply.is_closed()

    _ = send("cy", "pass")
    news = send("ann", "pass")
    expect news.contains("The other side is quiet.") and news.contains(" 1 | 5 ")
  })
}

test "a team outlasts one of its players in round 1, and all of them after it" with scenarios {
  with_server(() => {
    _ = join("ann", "skye top")
    key = join("di", "skye under", join("cy", "skye under"))
    _ = receive("ann")
    _ = send("di", "quit")
    expect receive("ann") == ""

    play_rounds(1)
    _ = receive("ann")
    _ = send("cy", "quit")
    close("cy")
    expect receive("ann") == texts.nobody_on("under")
    expect send("sam", "join skye under sam").contains("No. That face has a team.")
    expect send("cy", "join skye under cy {key}").contains("Round 2 of 20, under face")
  })
}

test "a key that arrives as its team's last player quits never joins the next team" with scenarios {
  with_server(() => {
    _ = join("ann", "skye top")
    key = join("sam", "skye under")
    replies = send_at_once([
      ("sam", "quit"),
      ("di", "join skye under di {key}"),
      ("cy", "join skye under cy"),
    ])
    seated = match (key_in(replies[1]), key_in(replies[2])) {
      (some(given), none) if given == key => "di"
      (none, some(given)) if given != key => "cy"
      (none, none) => "(nobody)"
      else => panic("two teams were mixed: {replies}")
    }

    _ = receive("ann")
    expect send("ann", "who") == "The top team: ann\nThe under team: {seated}\n"
  })
}

test "quit frees a player's seat, and leaves the order that they gave before it" with scenarios {
  with_server(() => {
    _ = join("bob", "skye top", join("ann", "skye top"))
    _ = receive("ann")
    reply = write_bytes("bob", "house a1\nquit\nhouse a2\n", 1s)
    expect reply.bytes() == "bob orders: house a1\n" and reply.is_closed()

    expect receive("ann") == "bob orders: house a1\nbob has left.\n"
    expect send("ann", "who") == "The top team: ann\nThe under team: (nobody)\n"
    expect send("ann", "look").ends_with("Your order: house a1.\n")
  })
}

test "a team is told when its rival has nobody on, and when it's back" with scenarios {
  with_server(() => {
    (ann_key, cy_key) = seat_ann_and_cy()
    play_rounds(1)
    _ = receive("ann")
    _ = join("di", "skye under", cy_key)
    _ = send("di", "quit")
    expect receive("ann") == ""

    _ = send("cy", "quit")
    expect receive("ann") == texts.nobody_on("under")
    map = send("ann", "look")
    expect send("bo", "join skye top bo {ann_key}").ends_with(texts.nobody_on("under") + map)
    expect receive("ann") == "bo joins the top team.\n"
    expect send("sam", "join skye under sam").contains("No. That face has a team.")
    expect send("ann", "rival easy") == texts.face_is_taken

    for player in ["cy", "di"] { close(player) }
    _ = join("cy", "skye under", cy_key)
    expect receive("ann") == texts.under_is_back and receive("bo") == texts.under_is_back
    _ = join("di", "skye under", cy_key)
    expect receive("ann") == "" and receive("bo") == ""
  })
}

test "a team with nobody on passes when its time runs out, and is reported once" with scenarios {
  with_server(turn_time: 1s, () => {
    _ = seat_ann_and_cy()
    play_rounds(1)
    close("ann")
    expect receive("cy") == texts.nobody_on("top")
    expect send("cy", "down c6") == "cy orders: down c6\n"
    wait(2s)
    news = receive("cy")
    expect news.starts_with("\nRound 2 is played. Your team: down c6.")
    expect not news.contains("nobody on")
  })
}

test "an order waits while both teams are away, and is played when the other is back"
    with scenarios {
  with_server(() => {
    (ann_key, cy_key) = seat_ann_and_cy()
    play_rounds(1)
    _ = send("cy", "down c6\nquit")
    _ = send("ann", "quit")
    for player in ["cy", "ann"] { close(player) }

    welcome = send("ann", "join skye top ann {ann_key}")
    map = send("ann", "look")
    expect welcome.ends_with(texts.nobody_on("under") + map)
    expect map.ends_with("They're waiting for you.\n")
    expect send("ann", "pass")
      .contains("Round 2 is played. Your team: pass. A rumble! The other side shoves c6 up.\n")

    cys_welcome = send("cy", "join skye under cy {cy_key}")
    expect cys_welcome.contains("Round 3 of 20") and not cys_welcome.contains("top team")
    expect receive("ann") == texts.under_is_back
  })
}

test "leaving a finished game, and coming back to it, send the other team nothing" with scenarios {
  with_server(() => {
    (key, _) = seat_ann_and_cy()
    play_rounds(20, anns_opening, cys_opening)
    expect receive("ann").ends_with("The top team wins, 19 to 0.\n")
    close("ann")
    expect receive("cy") == ""
    expect not send("di", "join skye top di {key}").contains("nobody on")
    expect receive("cy") == ""
  })
}

test "the computer is never said to have nobody on" with scenarios {
  with_server(() => {
    key = join("ann", "skye top")
    heard = send("ann", "rival easy\npass") + send("bo", "join skye top bo {key}") + receive("ann")
    expect heard.count("Round 2 of 20") == 2 and not heard.contains("nobody on")
  })
}

test "a key that arrives as its team's last player quits never leaves the rival misinformed"
    with scenarios {
  with_server(() => {
    (_, key) = seat_ann_and_cy()
    play_rounds(1)
    _ = receive("ann")
    _ = send_at_once([("cy", "quit"), ("di", "join skye under di {key}")])
    heard = receive("ann")
    expect heard == "" or heard == texts.nobody_on("under") + texts.under_is_back
  })
}

type Deed = comes | quits | drops | passes | lets_time_run

// A seated player, and whether the last that they heard was that the other team has nobody on.
data Witness { name: Text, face: Face, thinks_rival_away: Bool = false }

fn Witness.hear(edit self, text: Str) {
  for line in text.lines() {
    if not line.contains("has nobody on") and not line.contains("is back") { continue }
    expect "{line}\n"
      == if @thinks_rival_away {
        "The {@face.other()} team is back.\n"
      } else {
        texts.nobody_on(@face.other().name)
      }

    @thinks_rival_away = not @thinks_rival_away
  }
}

test "whoever comes and goes, each player in a game knows whether the other team has anyone on" (
  deeds: [(Face, Deed); 15],  // One more could overfill a team.
) with scenarios {
  rounds = each(0, 1, 18)
  with_server(turn_time: 2s, () => {
    var keys = Both { top: join("ann", "skye top"), under: join("cy", "skye under") }
    var seated: List<Witness> = [
      Witness { name: "ann", face: :top },
      Witness { name: "cy", face: :under },
    ]
    play_rounds(rounds)

    for number, (face, deed) in deeds {
      if deed is :comes {
        var newcomer = Witness { name: "p{number}", face }
        var reply = send(newcomer.name, "join skye {face} bo {keys.on(face)}")
        if key_in(reply) is none { reply = send(newcomer.name, "join skye {face} bo") }
        keys.on(face) = key_in(reply) else panic("nobody could join: {reply}")
        newcomer.hear(reply)
        seated.push(newcomer)
      } else if deed is :lets_time_run {
        wait(3s)
      } else if seated.find_where(each => each.face == face) is some(at) {
        name = copy seated[at].name
        if deed is :passes { seated[at].hear(send(name, "pass")) } else { _ = seated.remove(at) }
        if deed is :quits { _ = send(name, "quit") }
        if deed is :drops { close(name) }
      }

      faces_on = seated.map(each => each.face)
      for edit witness in seated {
        heard = send(witness.name, "look")
        witness.hear(heard)
        if heard.contains("The game is over.") { continue }
        is_under_way = heard.lines().last() is some(last) and not last.starts_with("Round 1 of")
        expect witness.thinks_rival_away
          == (is_under_way and not faces_on.has(witness.face.other()))
      }
    }
  })
}

test "a deserted game waits an hour, and still takes only its own keys" with scenarios {
  with_server(() => {
    (key, _) = seat_ann_and_cy()
    play_rounds(1, ["house a1"])
    for player in ["ann", "cy"] { close(player) }

    wait(59m)
    expect send("spy", "join skye top ann").contains("No. That face has a team.")
    expect send("ann", "join skye top ann {key}").contains("Round 2 of 20, top face: 0 of 1 house")
    wait(2m)
    expect send("ann", "look").contains("Round 2 of 20")

    close("ann")
    wait(61m)
    expect send("di", "join skye top di").contains("Round 1 of 20, top face: 0 of 0 houses")
  })
}

test "the computer doesn't keep a deserted game past its hour" with scenarios {
  with_server(() => {
    _ = send("ann", "join skye top ann\nrival hard\npass\nquit")
    wait(61m)
    expect send("cy", "join skye under cy").contains("Round 1 of 20")
  })
}
