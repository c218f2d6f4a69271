// A team's order, and the round that it may play.
part of island

// An order has to be allowed and not name another round, and a team's first in a round has to come
// before its time is up.
spec fn Island.accepts(self, face: Face, move: Move, round: Round?, now: MonotonicTime) -> Bool {
  @game.refusal(face, move) is none
    and (if round is some(named) { named == @game.rounds_played + 1 } else { true })
    and (@game.has_ordered(face) or if @deadline is some(deadline) { now < deadline } else { true })
}

// This is for act's claim, which can't call a method that edits.
fn with_order(game: Game, face: Face, move: Move) -> Game {
  var ordered = copy game
  ordered.order(face, move)
  ordered
}

fn Island.order(
  edit self,
  face: Face,
  player: Player,
  move: Move,
  round: Round?,
  now: MonotonicTime,
) -> List<Message> {
  current = @game.rounds_played + 1
  if round is some(named) and named != current and not @game.is_over() {
    return [to_player(player, notices.wrong_round(named, current))]
  }

  is_change = @game.has_ordered(face)

  // The clocks are only looked at once a second, so the round may not have been timed out yet.
  if not is_change and @is_overdue(now) { return [to_player(player, notices.too_late())] }

  @game.order(face, move) catch refusal {
    return [to_player(player, screen.refusal(refusal.reason))]
  }

  // The computer always orders second, so it's never waiting, and no clock starts.
  if @teams.on(face.other()).computer is some(level) {
    @game = computer.give_order(@game, face.other(), level)
  }

  [echo(face, player, move, is_change)]
    + if @game.has_ordered(face.other()) { @play_round() } else { @start_clock(face.other(), now) }
}

fn echo(face: Face, player: Player, move: Move, is_change: Bool) -> Message {
  claim result.to == :team(face)

  to_team(face, notices.order_given(player, move, is_change))
}

fn Island.play_round(edit self) -> List<Message> {
  @game = @game.after_round()
  @deadline = none
  [round_report(@game, :top), round_report(@game, :under)]
}

fn round_report(game: Game, face: Face) -> Message {
  claim result.to == :team(face)

  to_team(face, screen.round_news(game.view(face)) + screen.picture(game, face))
}
