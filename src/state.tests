fn State.arrive(edit self, island: Str, face: Face, source: Source = 0) -> Seat {
  var tx = Tx.for_test()
  @join(edit tx, Join { island, face, player: "ann", key: none }, source)
}

// Plays one round on a new island, and leaves it.
fn State.abandon_game(edit self, island: Str, source: Source = 0) {
  var tx = Tx.for_test()
  seats = [@arrive(island, :top, source), @arrive(island, :under)]
  for seat in seats { @act(edit tx, seat, :order(:pass, none)) }
  for seat in seats { @leave(edit tx, seat) }
  _ = tasks.sleep(1s)
}

test "a full server gives up its oldest deserted game, and never one with a player" {
  var state = State { turn_time: 3m, max_deserted: 2 }
  _ = state.arrive("busy", :top)
  state.abandon_game("older")
  state.abandon_game("newer")
  expect state.islands.keys().sorted() == ["busy", "newer", "older"]

  state.abandon_game("skye")
  expect state.islands.keys().sorted() == ["busy", "newer", "skye"]
  state.abandon_game("mull")
  _ = state.arrive("busy", :under)
  expect state.islands.keys().sorted() == ["busy", "mull", "skye"]
}

type FewSources = Int where 0 <= it < 4

test "a deserted game makes way only if its address has started more than a fair share" (
  sources: [FewSources; 10],
) {
  room = each(4, 1)
  var state = State { turn_time: 3m, max_deserted: room }
  var kept = List<(Text, FewSources)>()  // oldest first
  for number, source in sources {
    state.abandon_game("game-{number}", Source(source))
    kept.push(("game-{number}", source))
    if kept.size > room {
      at = kept.find_where(game => not state.islands.has(game.0)) else panic("none made way")
      loser = kept[at].1
      expect kept.find_where(game => game.1 == loser) == at
      expect kept.count(game => game.1 == loser) * Set.of(kept.map(game => game.1)).size > room
      _ = kept.remove(at)
    }

    expect state.islands.keys().sorted() == kept.map(game => copy game.0).sorted()
  }
}

test "an address that deserts many games loses its own" {
  var state = State { turn_time: 3m, max_deserted: 4 }
  state.abandon_game("paused", 1)
  for number in 0..4 { state.abandon_game("flood-{number}", 0) }
  expect state.islands.keys().sorted() == ["flood-1", "flood-2", "flood-3", "paused"]
}

test "a game doesn't count against an address whose team left it in round 1" {
  var state = State { turn_time: 3m, max_deserted: 2 }, tx = Tx.for_test()
  visitor = state.arrive("skye", :top, 9)
  under = state.arrive("skye", :under, 1)
  state.leave(edit tx, visitor)
  seats = [state.arrive("skye", :top, 2), under]
  for seat in seats { state.act(edit tx, seat, :order(:pass, none)) }
  for seat in seats { state.leave(edit tx, seat) }

  _ = tasks.sleep(1s)
  for number in 0..3 { state.abandon_game("flood-{number}", 9) }
  expect state.islands.keys().sorted() == ["flood-2", "skye"]
}

test "a deserted game against the computer counts against its people's address" {
  var state = State { turn_time: 3m, max_deserted: 2 }, tx = Tx.for_test()
  state.abandon_game("paused", 1)
  visitor = state.arrive("skye", :top, 1)
  seat = state.arrive("skye", :under, 9)
  state.leave(edit tx, visitor)
  state.act(edit tx, seat, :rival(:easy))
  state.act(edit tx, seat, :order(:pass, none))
  state.leave(edit tx, seat)

  _ = tasks.sleep(1s)
  state.abandon_game("later", 9)
  expect state.islands.keys().sorted() == ["later", "paused"]
}

test "islands that are in use don't keep a new one out, or push a deserted game out" {
  var state = State { turn_time: 3m, max_deserted: 3 }
  state.abandon_game("paused")
  for number in 0..5 { _ = state.arrive("idle-{number}", :top) }
  expect state.islands.size() == 6 and state.islands.has("paused")
}

test "endings and deserted games don't take each other's room" {
  var state = State { turn_time: 3m, max_deserted: 1 }, tx = Tx.for_test()
  state.abandon_game("paused")
  seats = [state.arrive("skye", :top), state.arrive("skye", :under)]
  key = copy state.islands.at("skye").teams.top.key
  for _ in 0..20 {
    for seat in seats { state.act(edit tx, seat, :order(:pass, none)) }
  }

  for seat in seats { state.leave(edit tx, seat) }
  expect state.islands.keys() == ["paused"]

  state.abandon_game("later")
  expect state.endings.find(Join { island: "skye", face: :top, player: "ann", key }) is not none
}

expect State { turn_time: 3m }.max_deserted == 10_000

test "an order that arrives just as a round is found overdue doesn't cost a second round" {
  var state = State { turn_time: 3m }, tx = Tx.for_test()
  (prompt, late) = (state.arrive("skye", :top), state.arrive("skye", :under))
  state.act(edit tx, prompt, :order(:pass, none))
  _ = tasks.sleep(3m)
  now = Clock.monotonic()
  expect state.islands_due(now) == ["skye"]

  // It's too late for the late team, but the other can still change its order.
  for seat in [late, prompt] {
    _ = state.outboxes.collect(seat.player.id)
    state.act(edit tx, seat, :order(:pass, none))
  }

  expect state.outboxes.collect(late.player.id).text == "No. That came too late for this round.\n"
  expect state.outboxes.collect(prompt.player.id).text == "ann changes the order to: pass\n"
  for round in 1..=2 { state.act(edit tx, late, :order(:pass, round)) }
  expect state.outboxes.collect(late.player.id).text
    == "No. That came too late for this round.\nNo. That order is for round 2, and this is round 1.\n"

  state.tick(edit tx, "skye", now)
  expect state.outboxes.collect(late.player.id).text.contains("Round 2 of 20")
  state.act(edit tx, late, :order(:pass, 1))
  expect state.outboxes.collect(late.player.id).text
    == "No. That order is for round 1, and this is round 2.\n"

  // This starts the clock for the next round, which a stale tick leaves alone.
  state.act(edit tx, prompt, :order(:pass, none))
  _ = state.outboxes.collect(late.player.id)
  state.tick(edit tx, "skye", now)
  expect not state.outboxes.has_output(late.player.id)
}

test "an island can be forgotten between being found overdue and its tick" {
  var state = State { turn_time: 3m }, tx = Tx.for_test()
  state.tick(edit tx, "skye", Clock.monotonic())
  expect state.islands.is_empty()
}

test "a refused join leaves no island or outbox behind" with Shared = new(3m) {
  join = Join { island: "skye", face: :top, player: "ann", key: "guess" }
  expect shared_state.change(Shared, (state, tx) => state.join(edit tx, join, 0)) fails :no_team
  expect shared_state.read(
    Shared,
    state => state.islands.is_empty() and not state.outboxes.is_open(0),
  )
}

test "leaving twice is harmless" {
  var state = State { turn_time: 3m }, tx = Tx.for_test()
  seat = state.arrive("skye", :top)
  for _ in 0..2 { state.leave(edit tx, seat) }
  expect state.islands.is_empty()
}
