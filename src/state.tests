fn State.arrive(edit self, island: Str, face: Face) -> Seat {
  var tx = Tx.for_test()
  @join(edit tx, Join { island, face, player: "ann", key: none })
}

// Plays one round on a new island, and leaves it.
fn State.abandon_game(edit self, island: Str) {
  var tx = Tx.for_test()
  seats = [@arrive(island, :top), @arrive(island, :under)]
  for seat in seats { @act(edit tx, seat, :order(:pass)) }
  for seat in seats { @leave(edit tx, seat) }
  _ = tasks.sleep(1s)
}

test "a full server gives up its oldest deserted game, and never one with a player" {
  var state = State { turn_time: 3m, max_islands: 3 }
  _ = state.arrive("busy", :top)
  state.abandon_game("older")
  state.abandon_game("newer")

  _ = state.arrive("skye", :top)
  expect state.islands.keys().sorted() == ["busy", "newer", "skye"]
  _ = state.arrive("mull", :top)
  expect state.arrive("iona", :top) fails :no_room
  _ = state.arrive("busy", :under)
  expect state.islands.keys().sorted() == ["busy", "mull", "skye"]
}

test "leaving twice is harmless" {
  var state = State { turn_time: 3m }, tx = Tx.for_test()
  seat = state.arrive("skye", :top)
  for _ in 0..2 { state.leave(edit tx, seat) }
  expect state.islands.is_empty()
}
