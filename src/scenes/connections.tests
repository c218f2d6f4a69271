// How a connection's lines are read, and what closes it.
import server/scenarios { close, wait, write_bytes }
import ../help
import ./client { join, receive, send, send_part, with_server }
import ./texts

test "the help and the rules can be read before and after joining" with scenarios {
  with_server(() => {
    expect send("ann", "help\nrules") == help.greeting + help.commands + help.rules
    _ = join("ann", "skye top")
    expect send("ann", "help\nrules") == help.commands + help.rules
    expect help.commands.contains("over 512 bytes")
  })
}

test "a mistake gets its own advice, and a blank line nothing, before a join and after"
    with scenarios {
  with_server(() => {
    _ = receive("ann")
    for line in ["join", "join skye left ann"] {
      expect send("ann", line)
        == "No. Write: join ISLAND top|under NAME, and then the key if the team has one.\n"
    }

    expect send("ann", "join skye top a:b")
      == "No. A name is 1 to 20 letters, digits, dashes or underscores.\n"

    for is_seated in [false, true] {
      if is_seated { _ = join("ann", "skye top") }
      expect send("ann", "   ") == ""
      expect send("ann", "down z9") == "No. Name one column, from a1 to h8, as in: down c4\n"
      expect send("ann", "say") == "No. Say something, in printable characters.\n"
      expect not write_bytes("ann", "", 1s).is_closed()
    }
  })
}

test "neither a typo nor an overlong line closes the connection" with scenarios {
  with_server(() => {
    expect send("ann", "jion").contains("No. That isn't a command.")
    _ = join("ann", "skye top")

    reply = write_bytes("ann", "x".repeat(600), 1s)
    expect reply.bytes() == texts.too_long
    expect not reply.is_closed()
  })
}

test "a line can have 512 bytes, and a longer one costs its sender nothing" with scenarios {
  ending = each("\n", "\r\n")
  with_server(() => {
    key = join("ann", "skye top")
    _ = join("bo", "skye top", key)
    _ = send("ann", "down f3")
    _ = receive("bo")
    expect send_part("ann", "say {"水".repeat(170)}{ending}") == texts.too_long
      and receive("bo") == ""

    speech = "x".repeat(508)
    expect send_part("ann", "say {speech}{ending}") == "<ann> {speech}\n"
    expect receive("bo") == "<ann> {speech}\n"
    expect send_part("ann", "say {speech}x{ending}") == texts.too_long and receive("bo") == ""

    _ = join("cy", "skye under")
    _ = send("cy", "pass")
    expect receive("ann").contains("Round 1 is played. Your team: down f3.")
    expect join("di", "skye top", key) == key
  })
}

test "no part of an overlong line is a command, before a join or after" with scenarios {
  piece_size = each(1000, 513, 300, 1)
  with_server(() => {
    expect send("ann", "{"x".repeat(100_000)}\njoin skye top ann")
      .starts_with("{help.greeting}{texts.too_long}ann joins the top team.\n")

    map = send("ann", "look")
    var heard = ""
    for piece in "{" ".repeat(600)}quit\nlook\n".bytes.chunks(piece_size) {
      heard += send_part("ann", piece)
    }

    expect heard == texts.too_long + map
  })
}

type OneOfFive = Int where 0 <= it < 5

// It's `who` among spaces, so that any part of it that has the word is a command.
data PaddedLine {
  size: OneOfFive,
  slack: OneOfFive,
  indent: OneOfFive,
  cut: OneOfFive,
  has_crlf: Bool,
}

test "however lines arrive, each long one gets just a refusal, and holds up no message" (
  lines: [PaddedLine; 5],
) with scenarios {
  is_seated = each(false, true)
  with_server(() => {
    key = join("bo", "skye top")
    if is_seated { _ = join("ann", "skye top", key) } else { _ = receive("ann") }
    _ = receive("bo")
    answer = send("ann", "who")

    var expected = "", heard = "", unsent = ""
    for line in lines {
      size = [3, 508, 511, 1022, 20_000][line.size] + line.slack
      unsent += "{" ".repeat((size - 3) * line.indent / 4)}who".pad_end(size)
      unsent += if line.has_crlf { "\r\n" } else { "\n" }
      expected += if size > 512 { texts.too_long } else { answer }

      // The end of the line may wait, and arrive with the next.
      cut = unsent.size - [size / 2, 3, 2, 1, 0][line.cut]
      heard += send_part("ann", unsent[..cut])
      unsent = copy unsent[cut..]
      expect send("bo", "say hi") == "<bo> hi\n"
      expect send_part("ann", "") == if is_seated { "<bo> hi\n" } else { "" }
    }

    expect heard + send_part("ann", unsent) == expected
  })
}

test "a player who stops reading is dropped, and holds nobody up" with scenarios {
  with_server(() => {
    _ = join("bob", "skye top", join("ann", "skye top"))
    chatter = "say {"x".repeat(500)}\n".repeat(50)
    for _ in 0..10 { expect send("ann", chatter).count("<ann>") == 50 }

    reply = write_bytes("bob", "", 1s)
    expect reply.bytes().ends_with("You fell too far behind.\n") and reply.is_closed()
    close("bob")
    expect receive("ann") == "bob has left.\n"
  })
}

test "ten minutes of silence closes a connection, unless it has joined" with scenarios {
  with_server(() => {
    _ = join("ann", "skye top")
    _ = send("visitor", "help")
    wait(5m)
    _ = send("visitor", "rules")  // This starts the ten minutes again.

    wait(595s)
    early = write_bytes("visitor", "", 1s)
    expect early.bytes() == "" and not early.is_closed()

    wait(5s)
    late = write_bytes("visitor", "", 1s)
    expect late.bytes() == "You were silent for too long.\n" and late.is_closed()
    expect send("ann", "who") == "The top team: ann\nThe under team: (nobody)\n"
  })
}

test "quit closes a connection that hasn't joined, after the replies that it's owed"
    with scenarios {
  with_server(() => {
    reply = write_bytes("visitor", "help\nquit\nrules\n", 1s)
    expect reply.bytes() == help.greeting + help.commands and reply.is_closed()
  })
}
