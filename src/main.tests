// These tests run the real main on a simulated network and clock, so a wait takes no time and a
// race can be repeated.
import tasks
import server/scenarios { checkpoint, close, send_sigterm, write_bytes }

fn with_server(scenario: fn()) {
  scenarios.run(main, settings: ["--listen", "127.0.0.1:8090"], scenario)
}

// Sends a line on the named connection, which stays open, and returns what arrives within a second.
fn send(connection: Str, line: Str) -> Text {
  write_bytes(connection, "{line}\n", 1s).bytes().utf8_lossy()
}

// Returns the team's key from the reply to a join, or none if the join was refused.
fn key_in(reply: Str) -> Text? {
  line = try reply.lines().first_where(line => line.starts_with("Teammates join with:"))
  copy try line.words().last()
}

// Joins on a connection that has the player's name, and returns the team's key.
fn join(player: Str, place: Str, key: Str = "") -> Text {
  key_in(send(player, "join {place} {player} {key}")) else panic("{player} couldn't join")
}

test "a face that has a team takes only that team's key" with scenarios {
  with_server(() => {
    top_key = join("ann", "skye top")
    under_key = join("cy", "skye under")
    expect top_key.size == 32 and top_key != under_key
    expect join("bob", "skye top", top_key) == top_key

    expect send("spy", "join skye top cy").contains("No. That face has a team.")
    reply = write_bytes("spy", "join skye top cy {under_key}\n", 1s)
    expect reply.bytes() == "No. That isn't the key of a team on that face.\n"
    expect reply.is_closed()

    expect send("cy", "join skye top cy") == "No. You're already on an island.\n"
    expect send("lost", "join skey top bob {top_key}").contains("No. That isn't the key")
  })
}

test "of players who reach an empty face at once, only one gets it" with scenarios {
  with_server(() => {
    replies = simulate(only: [], () => tasks.map_index(3, i => send("p{i}", "join skye top p{i}")))
    expect replies.count(reply => key_in(reply) is not none) == 1
  })
}

test "an island is forgotten if everyone leaves before it's played" with scenarios {
  with_server(() => {
    key = join("ann", "skye top")
    close("ann")
    expect join("bob", "skye top") != key
  })
}

test "a typo keeps the connection open, and an overlong line closes it" with scenarios {
  with_server(() => {
    expect send("ann", "jion").contains("No. That isn't a command.")
    _ = join("ann", "skye top")

    reply = write_bytes("ann", "x".repeat(600), 1s)
    expect reply.bytes() == "That line was too long.\n"
    expect reply.is_closed()
  })
}

test "a shutdown doesn't wait for an idle player" with scenarios {
  with_server(() => {
    _ = join("ann", "skye top")
    since = checkpoint()
    send_sigterm()
    expect since.exit_codes() == [0]
    elapsed_ms = checkpoint().at - since.at
    expect elapsed_ms < 1000
  })
}
