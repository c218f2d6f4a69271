const ann: Player = Player { id: 1, name: "ann", source: 1 }
const visitor: Player = Player { id: 2, name: "sam", source: 2 }

fn Island.found_team(edit self, face: Face, player: Player) {
  join = command.Join { island: "skye", face, player: player.name, key: none }
  _ = @admit(join, player, "key-{player.id}", Clock.monotonic())
}

fn island_of(face: Face, player: Player) -> Island {
  var island = Island("skye", player.source, 3m)
  island.found_team(face, player)
  island
}

test "an island ends up as if a team that left in round 1 had never come" (
  face: Face,
  own_order: Move?,
  visitor_actions: List<Action>,
  is_visitor_first: Bool,
) {
  now = Clock.monotonic()
  var unvisited = island_of(face, ann)
  var visited = if is_visitor_first { island_of(face.other(), visitor) } else { copy unvisited }
  if is_visitor_first {
    visited.found_team(face, ann)
  } else {
    visited.found_team(face.other(), visitor)
  }

  // Only one team orders, or the round would be played.
  if own_order is some(move) {
    _ = visited.act(face, ann, :order(move, none), now)
    _ = unvisited.act(face, ann, :order(move, none), now)
  } else {
    for action in visitor_actions { _ = visited.act(face.other(), visitor, action, now) }
  }

  _ = visited.remove("skye", face.other(), visitor, now)
  expect visited == unvisited
}

test "naming the current round plays and reports an order just as leaving it out does" (
  orders: List<(Face, Move)>,
) {
  var bare = island_of(:top, ann)
  bare.found_team(:under, visitor)
  var named = copy bare
  now = Clock.monotonic()
  for (face, move) in orders {
    round = Round.of(named.game.rounds_played + 1)
    expect named.act(face, ann, :order(move, round), now)
      == bare.act(face, ann, :order(move, none), now)
    expect named == bare
  }
}
