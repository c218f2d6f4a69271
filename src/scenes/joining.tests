// Who gets onto a face, and what those who are turned away are told.
import server/scenarios { close, write_bytes }
import ../face { Face }
import ../help
import ./client { join, key_in, receive, send, send_at_once, with_server }
import ./games { anns_opening, cys_opening, play_rounds, play_the_computer, seat_ann_and_cy }
import ./texts

test "a face that has a team takes only that team's key" with scenarios {
  with_server(() => {
    (top_key, under_key) = seat_ann_and_cy()
    expect top_key.size == 32 and top_key != under_key
    expect join("bob", "skye top", top_key) == top_key

    expect send("spy", "join skye top cy").contains("No. That face has a team.")
    reply = write_bytes("spy", "join skye top cy {under_key}\n", 1s)
    expect reply.bytes() == texts.wrong_key
    expect reply.is_closed()

    expect send("spy2", "look").ends_with(texts.join_first)
    expect send("cy", "join skye top cy") == texts.already_on
    expect send("lost", "join skey top bob {top_key}") == help.greeting + texts.no_team
  })
}

test "of players who reach an empty face at once, only one gets it" with scenarios {
  with_server(() => {
    replies = send_at_once([
      ("p0", "join skye top p0"),
      ("p1", "join skye top p1"),
      ("p2", "join skye top p2"),
    ])
    expect replies.count(reply => key_in(reply) is not none) == 1
  })
}

test "a full team takes its key again once someone leaves, even in capitals" with scenarios {
  with_server(() => {
    (key, _) = seat_ann_and_cy()
    for number in 0..15 { _ = join("p{number}", "skye top", key) }
    full = write_bytes("bo", "join skye top bo {key}\n", 1s)
    expect full.bytes() == "{help.greeting}No. That team is full.\n" and not full.is_closed()
    wrong = write_bytes("spy", "join skye top spy abc\n", 1s)
    expect wrong.bytes() == help.greeting + texts.wrong_key and wrong.is_closed()

    _ = send("p0", "quit")
    expect join("bo", "skye top", key.upper_ascii()) == key
  })
}

test "a seated player's every join gets the one refusal and nothing else, in every round"
    with scenarios {
  with_server(() => {
    (own, rivals) = seat_ann_and_cy()
    joins = [
      "x top ann",
      "skye top ann {own}",
      "skye under ann {rivals}",
      "",
      "x left ann",
      "x top a:b",
    ]
    for played in 0..=20 {
      for player in ["ann", "cy"] { _ = receive(player) }
      for rest in joins { expect send("ann", "join {rest}") == texts.already_on }
      expect receive("cy") == ""
      play_rounds(1, [], [if played == 0 { "house c6" } else { "pass" }])
    }
  })
}

test "a join with no key is told that the game is over, until everyone has left" with scenarios {
  with_server(() => {
    (key, _) = seat_ann_and_cy()
    play_rounds(20, anns_opening, cys_opening)
    expect receive("ann").ends_with("The top team wins, 19 to 0.\n")
    _ = send("ann", "quit")
    close("ann")
    _ = receive("eve")
    for face in Face.all {
      expect send("eve", "join skye {face} eve") == texts.game_is_over
    }

    expect send("cy", "join mull top cy") == texts.already_on

    reply = write_bytes("spy", "join skye under spy {key}\n", 1s)
    expect reply.bytes().ends_with(texts.wrong_key)
    expect reply.is_closed()
    expect join("ann", "skye top", key) == key

    for player in ["ann", "cy"] { _ = send(player, "quit") }
    expect send("eve", "join skye top eve").contains("Round 1 of 20")
  })
}

test "a join with no key for the computer's face is told that the game is over too" with scenarios {
  with_server(() => {
    key = join("ann", "skye top")
    _ = send("ann", "rival easy")
    _ = play_the_computer("ann")
    expect send("eve", "join skye under eve") == help.greeting + texts.game_is_over
    expect send("eve", "join skye under eve {key}") == texts.computers_face
  })
}
