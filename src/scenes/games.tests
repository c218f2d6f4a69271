// How a scene plays a game, and the log that it expects of one. A list of orders has one for each
// round, and a team passes once its list has run out.
import ./client { join, send }

// README.md's opening. Ann's house scores from round 2, so with no more orders she wins 19 to 0.
pub const anns_opening: [Str] = ["down f3", "house f4"]
pub const cys_opening: [Str] = ["house c6", "down c6"]

// Ann joins the top face and cy the under one. Returns her key and his.
pub fn seat_ann_and_cy(island: Str = "skye") -> (Text, Text) {
  (join("ann", "{island} top"), join("cy", "{island} under"))
}

fn order_at(orders: [Str], at: Int) -> Str { orders.get(at) else "pass" }

// Two players, on opposite faces, take turns to order.
pub fn play_rounds(
  count: Int,
  first_orders: [Str] = [],
  second_orders: [Str] = [],
  players: (Str, Str) = ("ann", "cy"),
) {
  for at in 0..count {
    _ = send(players.0, order_at(first_orders, at))
    _ = send(players.1, order_at(second_orders, at))
  }
}

// Plays to the end against the computer, which has arrived. Returns each round's reply.
pub fn play_the_computer(player: Str, orders: [Str] = []) -> List<Text> {
  var replies = List<Text>()
  for at in 0..20 {
    replies.push(send(player, order_at(orders, at)))
    if replies[at].contains("The game is over.") { break }
  }

  replies
}

// What `log` gives once a game is over. The team scores a point a round from `scores_from` on.
pub fn final_log(yours: [Str] = [], theirs: [Str] = [], scores_from: Int? = none) -> Text {
  var log = ""
  for at in 0..20 {
    round = at + 1
    score = if scores_from is some(first) and round >= first { round - first + 1 } else { 0 }
    log += "Round {round}. You: {order_at(yours, at)}. They: {order_at(theirs, at)}. "
    log += "Your score: {score}.\n"
  }

  log
}
