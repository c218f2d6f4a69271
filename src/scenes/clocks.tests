// How long a team has to order, and what happens when its time runs out.
import server/scenarios { wait }
import ./client { join, receive, send, with_server }
import ./games { seat_ann_and_cy }

test "no clock runs until there's a rival and an order" with scenarios {
  with_server(() => {
    _ = join("ann", "skye top")
    _ = send("ann", "pass")
    wait(20m)
    expect receive("ann") == ""
    expect send("cy", "join skye under cy").ends_with("You have 180s to give yours.\n")

    expect send("cy", "pass").contains("Round 1 is played.")
    wait(20m)
    expect receive("cy") == ""
  })
}

test "a team that runs out of time passes, and a changed order doesn't restart its clock"
    with scenarios {
  (prompt, late) = each(("top", "under"), ("under", "top"))
  with_server(() => {
    _ = join("ann", "skye {prompt}")
    _ = join("cy", "skye {late}")
    _ = send("ann", "house a1")
    wait(170s)
    _ = send("ann", "house a2")
    expect not receive("cy").contains("is played")

    wait(10s)
    expect receive("cy").starts_with("Time is up, so your team passes.\n\nRound 1 is played.")
    expect receive("ann").starts_with("\nRound 1 is played. Your team: house a2.")
  })
}

test "an order that comes just after the time is up isn't played in that round" with scenarios {
  (prompt, late) = each(("top", "under"), ("under", "top"))
  with_server(() => {
    _ = join("ann", "skye {prompt}")
    _ = join("cy", "skye {late}")
    _ = send("ann", "pass")
    wait(180s)
    reply = send("cy", "house a1")
    wait(1s)
    expect (reply + receive("cy")).contains("Round 1 is played. Your team: pass.")
  })
}

test "--turn-time sets how long a team has, in every round" with scenarios {
  seconds = each(5, 300)
  with_server(turn_time: Duration.from_seconds(seconds), () => {
    _ = seat_ann_and_cy()
    for round in 1..=2 {
      _ = send("ann", "pass")
      wait(Duration.from_seconds(seconds - 1))
      expect receive("cy")
        == "The other team has given its order. You have {seconds}s to give yours.\n"

      wait(1s)
      expect receive("cy").starts_with("Time is up, so your team passes.\n\nRound {round} is")
    }
  })
}
