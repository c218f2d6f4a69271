// Giving orders, and the rounds that they play.
import server/scenarios { wait }
import ./client { join, receive, send, send_at_once, with_server }
import ./games { anns_opening, cys_opening, play_rounds, seat_ann_and_cy }
import ./texts

test "a round is played once both teams have ordered" with scenarios {
  with_server(() => {
    _ = join("bob", "skye top", join("ann", "skye top"))
    _ = join("cy", "skye under")
    expect receive("ann") == "bob joins the top team.\nThe under team has arrived.\n"

    expect send("ann", "house a1") == "ann orders: house a1\n"
    expect send("bob", "down d5").ends_with("bob changes the order to: down d5\n")
    expect receive("cy") == "The other team has given its order. You have 180s to give yours.\n"

    below = send("cy", "house b2")
    expect below.contains("Your team: house b2. A rumble! The other side shoves d5 up.")
    expect below.contains("Round 2 of 20, under face: 0 of 1 house supplied, score 0. Your move.")
    expect receive("ann")
      .contains("Round 1 is played. Your team: down d5. The other side is quiet.")
    expect send("cy", "stair b2") == "No. You've already built there.\n"
    expect send("cy", "try stair b2") == "No. You've already built there.\n"
    expect send("cy", "water") == "House b2 has no way to water.\n"
  })
}

test "README.md's game between people plays as it's written" with scenarios {
  with_server(() => {
    _ = seat_ann_and_cy()
    play_rounds(2, anns_opening, cys_opening)
    expect receive("ann") == """

      Round 2 is played. Your team: house f4. A rumble! The other side shoves c6 up.

           a   b   c   d   e   f   g   h
         +---------------------------------+
       1 | 5   3   4   2   5   2   3   5   |
       2 | 7   5   4   5   5   4   4   3   |
       3 | 6   5   4   5   5   3~  5   4   |
       4 | 4   5   4   5   3   4H  5   5   |
       5 | 3   3   4   5   3   4   3   4   |
       6 | 4   3   5   3   3   4   3   2   |
       7 | 5   4   4   3   3   4   3   1   |
       8 | 3   5   6   3   6   4   5   3   |
         +---------------------------------+
        ~ pool   H house (h: no water)   S stair   C cistern (c: empty)
      Round 3 of 20, top face: 1 of 1 house supplied, score 1. Your move.

      """
    expect send("ann", "try house f3") == "No. That column is under water.\n"
    expect send("cy", "water").contains("House c6 is flooded.")

    _ = send("cy", "down f3")
    expect send("ann", "pass").contains("0 of 1 house supplied, score 1.")
  })
}

test "two shoves take a column only as far as it goes, and it's then refused to both teams"
    with scenarios {
  with_server(() => {
    _ = seat_ann_and_cy()
    expect send("ann", "look").contains(" 2 | 7 ") and send("cy", "look").contains(" 2 | 1 ")
    play_rounds(1, ["up a2"], ["down a2"])
    news = receive("ann")
    expect news.contains("A rumble! The other side shoves a2 up.\n") and news.contains(" 2 | 8 ")
    expect send("cy", "look").contains(" 2 | 0 ")
    for (player, order) in [("ann", "up a2"), ("cy", "down a2")] {
      expect send(player, order) == "No. That column is as far as it goes.\n"
    }

    play_rounds(1, [], ["house a1"])
    expect receive("ann").contains("The other side is quiet.\n")
    expect send("ann", "log").lines() == [
      "Round 1. You: up a2. They: up a2. Your score: 0.",
      "Round 2. You: pass. They: quiet. Your score: 0.",
    ]
  })
}

test "when teammates and rivals order at once, each team gets one turn" with scenarios {
  with_server(() => {
    _ = join("bob", "skye top", join("ann", "skye top"))
    _ = join("cy", "skye under")
    orders: List<(Str, Text)> = [("ann", "house a1"), ("bob", "house a2"), ("cy", "house a3")]
    _ = send_at_once(orders)
    for (player, _) in orders {
      _ = receive(player)
      expect send(player, "look").contains("face: 0 of 1 house supplied")
    }
  })
}

test "a slower teammate's order for round 1 isn't played in round 2" with scenarios {
  with_server(() => {
    _ = join("bo", "skye top", join("ann", "skye top"))
    _ = join("cy", "skye under")
    _ = send("cy", "pass")
    for player in ["ann", "bo"] { _ = receive(player) }
    news = send("ann", "1 down f3")
    expect news.starts_with("ann orders: down f3\n\nRound 1 is played. Your team: down f3.")
    expect receive("bo") == news
    _ = receive("cy")

    for line in ["1 down f3", "1 house f3"] {
      expect send("bo", line) == "No. That order is for round 1, and this is round 2.\n"
    }

    wait(4m)  // A clock would have run out by now.
    expect receive("ann") == "" and receive("cy") == ""
    expect send("ann", "look").ends_with("Your move.\n")
  })
}

test "an order for a later round leaves the waiting order alone" with scenarios {
  with_server(() => {
    _ = seat_ann_and_cy()
    play_rounds(1, players: ("cy", "ann"))
    expect send("ann", "2 house f4") == "ann orders: house f4\n"
    expect send("ann", "3 pass") == "No. That order is for round 3, and this is round 2.\n"
    for line in ["0 pass", "21 pass", "2", "2 look"] {
      expect send("ann", line) == texts.not_a_command
    }

    expect send("ann", "try 2 pass") == "No. Give an order to try, as in: try house c4\n"
    expect send("ann", "look").ends_with("Your order: house f4.\n")
  })
}

test "when teammates give one round's order at once, it's played once" with scenarios {
  with_server(() => {
    _ = join("bo", "skye top", join("ann", "skye top"))
    _ = join("cy", "skye under")
    _ = send_at_once([("ann", "1 down f3"), ("bo", "1 down f3"), ("cy", "1 pass")])
    _ = receive("ann")
    map = send("ann", "look")
    expect map.contains("3~") and map.contains("Round 2 of 20") and map.ends_with("Your move.\n")
  })
}
