// The end of a game, and the ending that's kept for those who missed it.
import server/scenarios { checkpoint, close, wait }
import ../face { Face }
import ../help
import ./client { join, key_in, receive, send, send_at_once, with_server }
import ./games {
  anns_opening, cys_opening, final_log, play_rounds, play_the_computer, seat_ann_and_cy,
}
import ./texts

// Ann passes in the last round, which is still to be played, and is cut off.
fn cut_off_in_last_round(anns: [Str], cys: [Str] = []) {
  play_rounds(19, anns, cys)
  _ = send("ann", "pass")
  close("ann")
}

// Cy plays that last round and quits. Returns what her key and his should get from then on.
fn finish_and_quit() -> (Text, Text) {
  _ = send("cy", "pass")
  ending = send("cy", "look")
  expect ending.contains("The top town") and ending.contains("The under town")
  expect ending.ends_with("The game is over. The top team wins, 19 to 0.\n")
  cys_log = send("cy", "log\nquit")
  close("cy")
  anns_log = final_log(anns_opening, scores_from: 2)
  ("That game has ended.\n{ending}{anns_log}", "That game has ended.\n{ending}{cys_log}")
}

test "both teams see both towns at the end, and the name is free once they leave" with scenarios {
  with_server(() => {
    _ = seat_ann_and_cy()
    play_rounds(20, anns_opening, ["stair h8"])

    ending = send("cy", "look")
    expect ending.contains("4H") and ending.contains("5S")
    expect ending.ends_with("The game is over. The top team wins, 19 to 0.\n")
    expect receive("ann").ends_with(ending)
    expect send("ann", "pass") == "No. The game is over.\n"
    expect send("ann", "5 pass") == "No. The game is over.\n"

    for player in ["ann", "cy"] { close(player) }
    expect send("di", "join skye top di").contains("Round 1 of 20")
  })
}

test "a finished game's keys get its ending for an hour, and no seat" with scenarios {
  with_server(() => {
    (ann_key, cy_key) = seat_ann_and_cy()
    cut_off_in_last_round(anns_opening)
    (ending, cys_ending) = finish_and_quit()
    expect send("ann", "join skye top ann {ann_key}") == help.greeting + ending
    expect send("ann", "look") == texts.join_first
    expect send("ann", "join skye under cy {cy_key}") == cys_ending
    expect send("ann", "join skye under ann {ann_key}") == texts.no_team
    expect send("ann", "join mull top ann {ann_key}") == texts.no_team
    expect send("ann", "join mull top ann").contains("Round 1 of 20")

    wait(59m)
    expect send("late", "join skye top ann {ann_key}") == help.greeting + ending
    wait(2m)
    expect send("late", "join skye top ann {ann_key}") == texts.no_team
    expect send("late", "join skye under cy {cy_key}") == texts.no_team
  })
}

test "a kept ending is followed by the log of its key's face" with scenarios {
  with_server(() => {
    (ann_key, cy_key) = seat_ann_and_cy()
    cut_off_in_last_round(anns_opening, cys_opening)
    _ = send("cy", "pass")
    ending = "That game has ended.\n{send("cy", "look\nquit")}"
    close("cy")
    _ = send("eve", "join skye top eve\nrival easy\npass")

    for (player, face, key, expected) in [
      (
        "ann",
        "top",
        ann_key,
        [
          "Round 1. You: down f3. They: house c6. Your score: 0.",
          "Round 2. You: house f4. They: up c6. Your score: 1.",
          "Round 20. You: pass. They: pass. Your score: 19.",
        ],
      ),
      (
        "cy",
        "under",
        cy_key,
        [
          "Round 1. You: house c6. They: up f3. Your score: 0.",
          "Round 2. You: down c6. They: house f4. Your score: 0.",
          "Round 20. You: pass. They: pass. Your score: 0.",
        ],
      ),
    ] {
      reply = send(player, "join skye {face} {player} {key}")
      log = reply.strip_prefix(help.greeting + ending) else panic("that isn't the ending: {reply}")
      lines = log.lines()
      expect lines.size == 20
      expect [lines[0], lines[1], lines[19]] == expected
      expect send(player, "log") == texts.join_first
    }

    expect receive("eve") == ""
  })
}

test "each game under one name keeps its own ending, apart from the game that has the name now"
    with scenarios {
  with_server(() => {
    (ann_key, _) = seat_ann_and_cy()
    cut_off_in_last_round(anns_opening)
    (ending, _) = finish_and_quit()
    welcome = send("eve", "join skye top eve")
    expect welcome.contains("Round 1 of 20, top face: 0 of 0 houses")
    eve_key = key_in(welcome) else panic("eve couldn't join")

    expect send("ann", "join skye top ann {ann_key}") == help.greeting + ending
    expect receive("eve") == ""
    expect send("eve", "who") == "The top team: eve\nThe under team: (nobody)\n"

    _ = join("fay", "skye under")
    play_rounds(20, players: ("eve", "fay"))
    for player in ["eve", "fay"] { _ = send(player, "quit") }
    expect send("ann", "join skye top eve {eve_key}")
      .ends_with("It's a draw, at 0 each.\n{final_log()}")
    expect send("ann", "join skye top ann {ann_key}") == ending
  })
}

test "a key seats you on a finished island while anyone is there, and the hour starts after that"
    with scenarios {
  with_server(() => {
    (key, _) = seat_ann_and_cy()
    cut_off_in_last_round(anns_opening)
    _ = send("cy", "pass")
    wait(30m)
    expect join("ann", "skye top", key) == key
    for player in ["ann", "cy"] { close(player) }
    wait(59m)
    expect send("ann", "join skye top ann {key}").contains("That game has ended.")
  })
}

test "a key to a finished island that's still in use gets a seat, and the log only if it asks"
    with scenarios {
  with_server(turn_time: 1s, () => {
    (key, _) = seat_ann_and_cy()
    play_rounds(19, anns_opening, cys_opening)
    close("ann")
    _ = send("cy", "pass")
    wait(2s)
    expect receive("cy").ends_with("The top team wins, 19 to 0.\n")

    ending = send("cy", "look")
    welcome = send("ann", "join skye top ann {key}")
    expect key_in(welcome) == key and welcome.ends_with(ending)
    expect receive("cy") == ""
    expect send("ann", "log").ends_with("Round 20. You: pass. They: pass. Your score: 19.\n")
    expect send("ann", "try pass") == "No. The game is over.\n"
    expect send("ann", "water") == "Pool f3 stands at height 4.\nHouse f4 walks to f3.\n"
  })
}

test "a game that the clock finishes with nobody there keeps its ending too" with scenarios {
  with_server(() => {
    (key, _) = seat_ann_and_cy()
    cut_off_in_last_round(anns_opening)
    close("cy")
    wait(181s)
    expect send("eve", "join skye under eve").contains("Round 1 of 20")
    wait(56m)
    reply = send("ann", "join skye top ann {key}")
    expect reply.contains("That game has ended.")
      and reply.ends_with("wins, 19 to 0.\n{final_log(anns_opening, scores_from: 2)}")
    wait(2m)
    expect send("ann", "join skye top ann {key}") == texts.no_team
  })
}

test "a player who comes back just as the rival finishes and quits sees the result" with scenarios {
  with_server(() => {
    (key, _) = seat_ann_and_cy()
    cut_off_in_last_round(anns_opening)
    replies = send_at_once([
      ("cy", "pass\nquit"),
      ("eve", "join skye top eve"),
      ("ann", "join skye top ann {key}"),
    ])
    has_missed_it = replies[2].contains("That game has ended.")
    log = if has_missed_it { final_log(anns_opening, scores_from: 2) } else { "" }
    expect (replies[2] + receive("ann")).ends_with("The top team wins, 19 to 0.\n{log}")
  })
}

test "a game against the computer waits for its people, and keeps its ending for their key"
    with scenarios {
  with_server(() => {
    key = join("ann", "skye top")
    _ = send("ann", "rival easy\ndown f3\nhouse f4\npass\npass\npass")
    close("ann")
    expect send("sam", "join skye top sam").contains("No. That face has a team. Ask one of them")
    expect send("sam", "join skye under sam") == texts.computers_face

    wait(59m)
    expect send("ann", "join skye top ann {key}")
      .ends_with("Round 6 of 20, top face: 1 of 1 house supplied, score 4. Your move.\n")
    _ = play_the_computer("ann")
    ending = send("ann", "look")
    expect ending.ends_with("The under team wins, 84 to 19.\n")
    log = send("ann", "log\nquit")

    expect send("late", "join skye top ann {key}")
      == "{help.greeting}That game has ended.\n{ending}{log}"
    expect send("late", "join skye under ann {key}") == texts.no_team
  })
}

test "an ending against the computer is kept for the under face too, with the computer's orders"
    with scenarios {
  with_server(() => {
    key = join("cy", "skye under")
    _ = send("cy", "rival easy")
    _ = play_the_computer("cy")
    ending = send("cy", "look\nquit")
    expect ending.ends_with("The top team wins, 86 to 0.\n")

    reply = send("late", "join skye under cy {key}")
    log = reply.strip_prefix("{help.greeting}That game has ended.\n{ending}")
      else panic("that isn't the ending: {reply}")
    lines = log.lines()
    expect lines.size == 20
    expect lines[0] == "Round 1. You: pass. They: down d7. Your score: 0."
    expect lines[2] == "Round 3. You: pass. They: house f2. Your score: 0."
    expect lines[16] == "Round 17. You: pass. They: cistern e3. Your score: 0."
    expect send("late", "join skye top cy {key}") == texts.no_team
  })
}

test "an earlier game's key gets its ending, though the computer has that face now" with scenarios {
  with_server(() => {
    (_, key) = seat_ann_and_cy()
    play_rounds(20)
    for player in ["ann", "cy"] { _ = send(player, "quit") }
    _ = send("eve", "join skye top eve\nrival easy")
    reply = send("late", "join skye under cy {key}")
    expect reply.contains("That game has ended.")
      and reply.ends_with("It's a draw, at 0 each.\n{final_log()}")
    expect receive("eve") == ""
  })
}

type Place = skye | mull
type Farewell = both_stay | top_leaves | both_leave  // who's gone before the last round is played
type Pause = Int where 0 <= it <= 40                 // in minutes
data Finish { place: Place, farewell: Farewell, pause: Pause }
data PastGame { place: Place, keys: List<Text>, left_at_ms: Int, houses: Int }

const house_orders: [Str] = ["house a1", "house a2", "house a3", "house a4"]

// Plays a game in which ann builds `house_count` houses, so that its ending is its own.
fn Finish.play(self, house_count: Int) -> PastGame {
  (ann_key, cy_key) = seat_ann_and_cy(@place.name)
  builds = house_orders[..house_count]
  if @farewell is :both_stay {
    play_rounds(20, builds)
    close("ann")
  } else {
    cut_off_in_last_round(builds)
    if @farewell is :top_leaves { _ = send("cy", "pass") }
  }

  close("cy")
  left_at_ms = checkpoint().at
  wait(4s)  // The clock plays the last round, if cy didn't.
  PastGame { place: @place, keys: [ann_key, cy_key], left_at_ms, houses: house_count }
}

test "however games end, a key gets just its own game's ending and its own face's log, for the hour" (
  finishes: [Finish; 3],
) with scenarios {
  with_server(turn_time: 2s, () => {
    var past = List<PastGame>()
    for number, finish in finishes {
      past.push(finish.play(number + 2))
      wait(Duration.from_seconds(60 * finish.pause))
      for game in past {
        for place in Place.all {
          for at, face in Face.all {
            for key in game.keys {
              is_kept = checkpoint().at - game.left_at_ms < 1h.ms()
              reply = send("asker", "join {place} {face} ann {key}")
              if is_kept and place == game.place and key == game.keys[at] {
                expect reply.contains("has ended.\n\nThe top town, with 0 of {game.houses} houses")
                builds = house_orders[..game.houses]
                expect reply.cut_text("at 0 each.\n").1
                  == if face is :top { final_log(builds) } else { final_log(theirs: builds) }
              } else {
                expect reply.trim_prefix(help.greeting) == texts.no_team
              }
            }
          }
        }
      }

      close("asker")
    }
  })
}
