// A team's order, and the round that it may play.
part of island

// An order has to be allowed and not name another round, and a team's first in a round has to come
// before its time is up.
spec fn Island.accepts(self, face: Face, move: Move, round: Round?, now: MonotonicTime) -> Bool {
  @game.refusal(face, move) is none
    and (if round is some(named) { named == @game.rounds_played + 1 } else { true })
    and (@game.has_ordered(face) or if @deadline is some(deadline) { now < deadline } else { true })
}

// An order plays the round if the rival's is waiting, or if the computer is there to answer it.
spec fn Island.order_plays_round(self, face: Face) -> Bool {
  @game.has_ordered(face.other()) or @teams.on(face.other()).computer is not none
}

// Otherwise it starts the rival's clock, if there's a rival and its clock isn't running yet.
spec fn Island.order_starts_clock(self, face: Face) -> Bool {
  not @order_plays_round(face) and @deadline is none and @teams.on(face.other()).is_founded()
}

// What an accepted order does to an island. `ordered` is the game once that order is waiting.
spec fn has_taken_order(
  before: Island,
  after: Island,
  face: Face,
  ordered: Game,
  now: MonotonicTime,
) -> Bool {
  rival = before.teams.on(face.other())
  after.teams.on(face.other()) == rival
    and if before.order_plays_round(face) {
      answered = if rival.computer is some(level) {
        computer.give_order(ordered, face.other(), level)
      } else {
        ordered
      }

      after.game == answered.after_round() and after.deadline is none
    } else if before.order_starts_clock(face) {
      after.game == ordered and after.deadline == now + before.turn_time
    } else {
      after.game == ordered and after.deadline == before.deadline
    }
}

// It's echoed to its team. Then comes the round's news, or else word of a clock that has started.
// Each `returns _` has to come before any other use of its call, or a lemma can't rely on it.
spec fn reports_order(
  sent: [Message],
  before: Island,
  after: Island,
  face: Face,
  player: Player,
  move: Move,
) -> Bool {
  is_change = before.game.has_ordered(face)
  echo(face, player, move, is_change) returns _
    and sent.size > 0
    and sent[0] == echo(face, player, move, is_change)
    and if before.order_plays_round(face) {
      round_report(after.game, :top) returns _
        and round_report(after.game, :under) returns _
        and sent == [sent[0], round_report(after.game, :top), round_report(after.game, :under)]
    } else if before.order_starts_clock(face) {
      sent == [sent[0], time_warning(face.other(), before.turn_time)]
    } else {
      sent.size == 1
    }
}

// The game once an order is given. Claims can't call `Game.order`, which edits, so `act`'s claim
// and the proofs in secrecy.stet use this. The server never runs it.
fn with_order(game: Game, face: Face, move: Move) -> Game {
  var ordered = copy game
  ordered.order(face, move)
  ordered
}

fn Island.order(
  edit self,
  face: Face,
  player: Player,
  move: Move,
  round: Round?,
  now: MonotonicTime,
) -> List<Message> {
  current = @game.rounds_played + 1
  if round is some(named) and named != current and not @game.is_over() {
    return [to_player(player, notices.wrong_round(named, current))]
  }

  is_change = @game.has_ordered(face)

  // The clocks are only looked at once a second, so the round may not have been timed out yet.
  if not is_change and @is_overdue(now) { return [to_player(player, notices.too_late())] }

  @game.order(face, move) catch refusal {
    return [to_player(player, screen.refusal(refusal.reason))]
  }

  // The computer always orders second, so it's never waiting, and no clock starts.
  if @teams.on(face.other()).computer is some(level) {
    @game = computer.give_order(@game, face.other(), level)
  }

  [echo(face, player, move, is_change)]
    + if @game.has_ordered(face.other()) { @play_round() } else { @start_clock(face.other(), now) }
}

fn echo(face: Face, player: Player, move: Move, is_change: Bool) -> Message {
  claim result.to == :team(face)

  to_team(face, notices.order_given(player, move, is_change))
}

fn Island.play_round(edit self) -> List<Message> {
  @game = @game.after_round()
  @deadline = none
  [round_report(@game, :top), round_report(@game, :under)]
}

fn round_report(game: Game, face: Face) -> Message {
  claim result.to == :team(face)

  to_team(face, screen.round_news(game.view(face)) + screen.picture(game, face))
}
