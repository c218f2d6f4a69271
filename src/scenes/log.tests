// What `log` lists, during a game and after it. endings.tests has the log of a kept ending.
import server/scenarios { close, wait }
import ./client { join, receive, send, send_at_once, with_server }
import ./games {
  anns_opening, cys_opening, final_log, play_rounds, play_the_computer, seat_ann_and_cy,
}
import ./texts

// The answer to `log`, without anything that the player was sent before it.
fn log_of(player: Str) -> Text {
  _ = receive(player)
  send(player, "log")
}

test "the log needs a seat, takes no more words, and is empty until a round is played"
    with scenarios {
  with_server(() => {
    expect log_of("ann") == texts.join_first
    _ = seat_ann_and_cy()
    _ = receive("ann")
    expect send("ann", "LOG") == texts.empty_log
    _ = send("ann", "down f3")
    expect send("ann", "LOG") == texts.empty_log and log_of("cy") == texts.empty_log
    for line in ["log 3", "2 log"] { expect send("ann", line) == texts.not_a_command }
  })
}

test "the log goes only to its asker, who may have come back or joined late" with scenarios {
  with_server(() => {
    (key, _) = seat_ann_and_cy()
    play_rounds(3, anns_opening, ["down c6", "up a1", "down f3"])
    expected = """
      Round 1. You: down f3. They: up c6. Your score: 0.
      Round 2. You: house f4. They: down a1. Your score: 1.
      Round 3. You: pass. They: up f3. Your score: 1.

      """
    expect log_of("ann") == expected and receive("cy") == ""

    close("ann")
    for player in ["ann", "bo"] { _ = join(player, "skye top", key) }
    expect send("bo", "down f3") == "bo orders: down f3\n"
    expect log_of("ann") == expected and receive("bo") == ""
    expect log_of("bo") == expected and receive("ann") == ""
  })
}

test "the log has the orders that were played, even if they canceled" with scenarios {
  with_server(() => {
    _ = seat_ann_and_cy()
    play_rounds(1, ["up h8\n1 UP A1\n2 down b2"], ["up a1"])
    for player in ["ann", "cy"] {
      expect log_of(player) == "Round 1. You: up a1. They: down a1. Your score: 0.\n"
    }
  })
}

test "a team that ran out of time has a pass in its log" with scenarios {
  with_server(turn_time: 1s, () => {
    _ = seat_ann_and_cy()
    _ = send("cy", "down c6")
    wait(2s)
    expect log_of("ann") == "Round 1. You: pass. They: up c6. Your score: 0.\n"
  })
}

test "the log tells a rival's build from its pass or timeout only at the end" with scenarios {
  (face, other) = each(("top", "under"), ("under", "top"))
  with_server(() => {
    _ = join("ann", "skye {face}")
    _ = join("cy", "skye {other}")
    builds = ["house a1", "stair a2", "cistern a3"]
    play_rounds(3, [], builds)
    _ = send("ann", "pass")
    wait(181s)
    play_rounds(15)
    _ = send("cy", "pass")
    hidden = List.filled_by(19, at => "Round {at + 1}. You: pass. They: quiet. Your score: 0.\n")
    expect log_of("ann") == hidden.join("")

    _ = send("ann", "pass")
    expect log_of("ann") == final_log(theirs: builds)
  })
}

test "the log lists the computer's orders like anyone's" with scenarios {
  with_server(() => {
    _ = send("ann", "join skye top ann\nrival easy\ndown f3\nhouse f4\npass")
    expect log_of("ann").lines() == [
      "Round 1. You: down f3. They: down e1. Your score: 0.",
      "Round 2. You: house f4. They: quiet. Your score: 1.",
      "Round 3. You: pass. They: quiet. Your score: 2.",
    ]

    _ = play_the_computer("ann")
    log = log_of("ann")
    lines = log.lines()
    expect lines.size == 20
    expect lines[0] == "Round 1. You: down f3. They: down e1. Your score: 0."
    expect lines[1] == "Round 2. You: house f4. They: pass. Your score: 1."
    expect lines[2] == "Round 3. You: pass. They: house c1. Your score: 2."
    expect lines[14] == "Round 15. You: pass. They: stair e5. Your score: 14."
    expect lines[19] == "Round 20. You: pass. They: pass. Your score: 19."
  })
}

test "a finished game's log has every order, and the next game's is empty" with scenarios {
  with_server(() => {
    _ = seat_ann_and_cy()
    play_rounds(20, anns_opening, cys_opening)
    log = log_of("cy")
    expect log.lines().size == 20
    expect log.lines()[..3] == [
      "Round 1. You: house c6. They: up f3. Your score: 0.",
      "Round 2. You: down c6. They: house f4. Your score: 0.",
      "Round 3. You: pass. They: pass. Your score: 0.",
    ]

    for player in ["ann", "cy"] { _ = send(player, "quit") }
    _ = join("eve", "skye top")
    expect log_of("eve") == texts.empty_log
  })
}

test "a log that's asked for as a round is played agrees with the news before it" with scenarios {
  with_server(() => {
    _ = join("bo", "skye top", join("ann", "skye top"))
    _ = join("cy", "skye under")
    replies = send_at_once([("ann", "down f3"), ("cy", "down c6"), ("bo", "log")])
    played = "Round 1. You: down f3. They: up c6. Your score: 0.\n"
    (before, after) = replies[2].cut_text("Round 1 is played.")
    expect before.contains(texts.empty_log) != (after is some(rest) and rest.ends_with(played))
    expect log_of("bo") == played
  })
}
