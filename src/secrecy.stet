// Proves that no message gives away the other team's town, score, waiting order, talk or key.
//
// Take two islands that differ only in those, and a listener on one face. Whatever happens on both,
// the listener is sent the same messages, and the islands still differ only in those. So the same
// holds of any run of events, until the game ends. Nothing calls this code.
//
// Each public method that edits an Island has its own proof, so add one for any new method:
//
//     admit       joining_keeps_secrets
//     remove      leaving_keeps_secrets
//     time_out    a_timeout_keeps_secrets
//
// Five share `act`. They follow the three cases of its main claim, and split two of them in half:
//
//     An order is accepted, and the other face
//       isn't the computer's                            an_order_keeps_secrets
//       is the computer's                               the_computers_answer_keeps_secrets
//     The computer is called to a face with no team     the_computers_arrival_keeps_secrets
//     Anything else is done, which changes nothing,
//       by the listener's team                          other_own_actions_keep_secrets
//       by its rival                                    other_rival_actions_are_silent
//
// Whether an order of the listener's team is accepted is the same on both islands. The rival's may
// be refused on just one, because of its town, but the last proof shows that this leaves no trace.
part of island

spec fn look_alike(a: Island, b: Island, face: Face) -> Bool {
  rival_a = a.teams.on(face.other())
  rival_b = b.teams.on(face.other())
  game.differ_only_in_secrets(a.game, b.game, face)
    and a.teams.on(face) == b.teams.on(face)
    and rival_a.players == rival_b.players
    and rival_a.is_founded() == rival_b.is_founded()
    and rival_a.computer == rival_b.computer
    and a.turn_time == b.turn_time
    and a.deadline == b.deadline
    and a.deserted_at == b.deserted_at
}

// A player on the face that mustn't learn the secrets.
pub data Listener { face: Face, id: Int }

spec fn Listener.hears(self, message: Message) -> Bool {
  message.to == :team(@face) or message.to == :player(@id)
}

spec fn Listener.hears_the_same(self, a: [Message], b: [Message]) -> Bool {
  a.size == b.size and every i in 0..a.size {
    if @hears(a[i]) or @hears(b[i]) { a[i] == b[i] }
  }
}

// What the proofs conclude, given the two islands afterward and the messages that each sent.
spec fn Listener.learns_nothing(
  self,
  a: Island,
  b: Island,
  sent_a: [Message],
  sent_b: [Message],
) -> Bool {
  look_alike(a, b, @face) and (a.game.is_over() or @hears_the_same(sent_a, sent_b))
}

pub fn a_timeout_keeps_secrets(
  edit a: Island,
  edit b: Island,
  listener: Listener,
) -> ProofOnly<Bool> fails nothing {
  proved require look_alike(a, b, listener.face)
  proved require not a.game.is_over()
  proved require game.will_feel_the_same(a.game, b.game, listener.face.other())

  claim result

  // The games still differ only in secrets after the round, so the listener's news is the same.
  proof game.secrets_outlast_a_round(a.game, b.game, listener.face)
  sent_a = a.time_out()
  sent_b = b.time_out()
  proof game.secrets_are_not_seen(a.game, b.game, listener.face, :pass)
  proof_only(listener.learns_nothing(a, b, sent_a, sent_b))
}

pub fn leaving_keeps_secrets(
  edit a: Island,
  edit b: Island,
  listener: Listener,
  name: Str,
  face: Face,
  player: Player,
  now: MonotonicTime,
) -> ProofOnly<Bool> fails nothing {
  proved require look_alike(a, b, listener.face)

  claim result

  sent_a = a.remove(name, face, player, now)
  sent_b = b.remove(name, face, player, now)

  // This holds even once the game is over.
  proof_only(look_alike(a, b, listener.face) and listener.hears_the_same(sent_a, sent_b))
}

// An order is accepted on each island. If it's the rival's, it needn't be the same one. Naming its
// round makes no difference to anyone. The next function covers an order against the computer.
pub fn an_order_keeps_secrets(
  edit a: Island,
  edit b: Island,
  listener: Listener,
  mover: Face,
  player: Player,
  in_a: Move,
  in_b: Move,
  round_in_a: Round?,
  round_in_b: Round?,
  now: MonotonicTime,
) -> ProofOnly<Bool> fails nothing {
  proved require look_alike(a, b, listener.face)
  proved require a.teams.on(mover.other()).computer is none
  proved require a.accepts(mover, in_a, round_in_a, now) and b.accepts(mover, in_b, round_in_b, now)
  proved require if mover == listener.face { in_a == in_b } else { player.id != listener.id }

  // If this plays the round, the rival's shove is felt, and so it's no secret.
  proved require if a.game.has_ordered(mover.other()) {
    game.is_same_shove(in_a, in_b) and game.will_feel_the_same(a.game, b.game, mover.other())
  }

  claim result

  // The games still differ only in secrets once the order is waiting, and after any round.
  spec ordered_a = with_order(a.game, mover, in_a)
  spec ordered_b = with_order(b.game, mover, in_b)
  prove game.differ_only_in_secrets(ordered_a, ordered_b, listener.face)
  proof if a.order_plays_round(mover) {
    game.secrets_outlast_a_round(ordered_a, ordered_b, listener.face)
  }

  sent_a = a.act(mover, player, :order(in_a, round_in_a), now)
  sent_b = b.act(mover, player, :order(in_b, round_in_b), now)

  // So the islands still look alike, and that leaves the messages.
  prove look_alike(a, b, listener.face)
  proof reports_sound_alike(old a, old b, a, b, sent_a, sent_b, listener, mover, player, in_a, in_b)
  proof_only(listener.learns_nothing(a, b, sent_a, sent_b))
}

// The computer answers such an order. The listener may be on either face, so neither town is given
// away. If it's on the computer's, the computer gives the same order on both islands.
pub fn the_computers_answer_keeps_secrets(
  edit a: Island,
  edit b: Island,
  listener: Listener,
  mover: Face,
  player: Player,
  level: Level,
  in_a: Move,
  in_b: Move,
  round_in_a: Round?,
  round_in_b: Round?,
  now: MonotonicTime,
) -> ProofOnly<Bool> fails nothing {
  proved require look_alike(a, b, listener.face)
  proved require a.teams.on(mover.other()).computer == level
  proved require a.accepts(mover, in_a, round_in_a, now) and b.accepts(mover, in_b, round_in_b, now)
  proved require if mover == listener.face {
    in_a == in_b
      and computer_feels_the_same(
        with_order(a.game, mover, in_a),
        with_order(b.game, mover, in_b),
        mover.other(),
        level,
      )
  } else {
    player.id != listener.id and game.is_same_shove(in_a, in_b)
  }

  claim result

  // The games still differ only in secrets once the computer has answered.
  ordered_a = with_order(a.game, mover, in_a) catch _ { return proof_only(false) }
  ordered_b = with_order(b.game, mover, in_b) catch _ { return proof_only(false) }
  _ = secrets_outlast_an_answer(ordered_a, ordered_b, listener.face, mover.other(), level)

  sent_a = a.act(mover, player, :order(in_a, round_in_a), now)
  sent_b = b.act(mover, player, :order(in_b, round_in_b), now)

  // So the islands still look alike, and that leaves the messages.
  prove look_alike(a, b, listener.face)
  proof reports_sound_alike(old a, old b, a, b, sent_a, sent_b, listener, mover, player, in_a, in_b)
  proof_only(listener.learns_nothing(a, b, sent_a, sent_b))
}

// An accepted order's echo goes only to the team that gave it, and each team's news is made from
// its own view. So on islands that look alike before and after, the listener hears the same.
proof fn reports_sound_alike(
  before_a: Island,
  before_b: Island,
  a: Island,
  b: Island,
  sent_a: [Message],
  sent_b: [Message],
  listener: Listener,
  mover: Face,
  player: Player,
  in_a: Move,
  in_b: Move,
) {
  require look_alike(before_a, before_b, listener.face), look_alike(a, b, listener.face)
  require reports_order(sent_a, before_a, a, mover, player, in_a)
  require reports_order(sent_b, before_b, b, mover, player, in_b)
  require if mover == listener.face { in_a == in_b }

  claim listener.learns_nothing(a, b, sent_a, sent_b)

  // The echo is the same, unless it goes to the rival.
  prove sent_a[0].to == :team(mover) and sent_b[0].to == :team(mover)
  prove if mover == listener.face { sent_a[0] == sent_b[0] }

  // The listener's own news is the same, since its view is.
  if before_a.order_plays_round(mover) and not a.game.is_over() {
    game.secrets_are_not_seen(a.game, b.game, listener.face, :pass)
    prove round_report(a.game, listener.face) == round_report(b.game, listener.face)
    prove listener.hears_the_same(sent_a, sent_b) by { cases listener.face }
  }
}

// The computer takes the face opposite `asker`, and answers any order that's waiting.
pub fn the_computers_arrival_keeps_secrets(
  edit a: Island,
  edit b: Island,
  listener: Listener,
  asker: Face,
  player: Player,
  level: Level,
  now: MonotonicTime,
) -> ProofOnly<Bool> fails nothing {
  proved require look_alike(a, b, listener.face)
  proved require not a.teams.on(asker.other()).is_founded()
  proved require if a.game.has_ordered(asker) {
    if asker == listener.face {
      computer_feels_the_same(a.game, b.game, asker.other(), level)
    } else {
      game.will_feel_the_same(a.game, b.game, asker)
    }
  }

  claim result

  // The games still differ only in secrets once the computer has answered.
  if a.game.has_ordered(asker) {
    _ = secrets_outlast_an_answer(a.game, b.game, listener.face, asker.other(), level)
  }

  sent_a = a.act(asker, player, :rival(level), now)
  sent_b = b.act(asker, player, :rival(level), now)

  // The islands still look alike, so any map that the listener is sent is the same.
  prove look_alike(a, b, listener.face)
  proof game.secrets_are_not_seen(a.game, b.game, listener.face, :pass)
  proof_only(listener.learns_nothing(a, b, sent_a, sent_b))
}

// The computer's shove is felt, as anyone's is, and so it's no secret.
fn computer_feels_the_same(a: Game, b: Game, face: Face, level: Level) -> Bool {
  computer.give_order(a, face, level).view(face).order?.as_shove()
    == computer.give_order(b, face, level).view(face).order?.as_shove()
}

// Returns both games after the computer has ordered and the round is played.
fn secrets_outlast_an_answer(
  a: Game,
  b: Game,
  face: Face,
  computer_face: Face,
  level: Level,
) -> (Game, Game) {
  proved require game.differ_only_in_secrets(a, b, face), not a.is_over()
  proved require if computer_face == face {
    game.will_feel_the_same(a, b, face.other())
  } else {
    computer_feels_the_same(a, b, computer_face, level)
  }

  claim result.0 == computer.give_order(a, computer_face, level).after_round()
  claim result.1 == computer.give_order(b, computer_face, level).after_round()
  claim game.differ_only_in_secrets(result.0, result.1, face)

  answered_a = computer.give_order(a, computer_face, level)
  answered_b = computer.give_order(b, computer_face, level)
  proof game.secrets_outlast_a_round(answered_a, answered_b, face)
  (answered_a.after_round(), answered_b.after_round())
}

// The listener or a teammate does anything else, such as looking, or having an order refused.
pub fn other_own_actions_keep_secrets(
  edit a: Island,
  edit b: Island,
  listener: Listener,
  player: Player,
  action: Action,
  now: MonotonicTime,
) -> ProofOnly<Bool> fails nothing {
  proved require look_alike(a, b, listener.face)
  proved require if action is :order(move, round) { not a.accepts(listener.face, move, round, now) }
  proved require if action is :rival(_) { a.teams.on(listener.face.other()).is_founded() }

  claim result

  // The listener's view and log are the same on both, and so is any refusal of this move.
  spec tried = if action is :order(move, _) | :preview(move) { move } else { Move.pass }
  proof game.secrets_are_not_seen(a.game, b.game, listener.face, tried)
  sent_a = a.act(listener.face, player, action, now)
  sent_b = b.act(listener.face, player, action, now)

  // None of these changes an island, so only the replies are left to compare. They're all the same,
  // even those to a teammate.
  prove identical(a, old a) and identical(b, old b)
  proof_only(look_alike(a, b, listener.face) and (a.game.is_over() or sent_a == sent_b))
}

// Whatever else a rival does, such as talking or having an order refused, leaves no trace at all.
pub fn other_rival_actions_are_silent(
  edit island: Island,
  listener: Listener,
  player: Player,
  action: Action,
  now: MonotonicTime,
) -> ProofOnly<Bool> fails nothing {
  proved require player.id != listener.id
  proved require if action is :rival(_) { island.teams.on(listener.face).is_founded() }
  proved require if action is :order(move, round) {
    not island.accepts(listener.face.other(), move, round, now)
  }

  claim result

  sent = island.act(listener.face.other(), player, action, now)
  proof_only(
    identical(island, old island) and every message in sent { not listener.hears(message) }
  )
}

// A player tries to join. If that's on the rival's face, the keys needn't be the same.
pub fn joining_keeps_secrets(
  edit a: Island,
  edit b: Island,
  listener: Listener,
  join: command.Join,
  player: Player,
  offered_in_b: Text?,
  fresh_in_a: Str,
  fresh_in_b: Str,
  now: MonotonicTime,
) -> ProofOnly<Bool> {
  proved require look_alike(a, b, listener.face)
  proved require if join.face == listener.face {
    fresh_in_a == fresh_in_b
  } else {
    player.id != listener.id
  }

  claim if succeeds { result }

  sent_a = a.admit(join, player, fresh_in_a, now)
  sent_b = b.admit(command.Join { ..join, key: offered_in_b }, player, fresh_in_b, now)

  // The islands still look alike, so any map that the listener is sent is the same.
  prove look_alike(a, b, listener.face)
  proof game.secrets_are_not_seen(a.game, b.game, listener.face, :pass)
  proof_only(listener.learns_nothing(a, b, sent_a, sent_b))
}

// Nor do the secrets change when a round is timed out, or when the island is forgotten.
pub proof fn timers_keep_secrets(a: Island, b: Island, face: Face, now: MonotonicTime) {
  require look_alike(a, b, face)

  claim a.is_overdue(now) == b.is_overdue(now)
  claim a.can_be_forgotten(now) == b.can_be_forgotten(now)
}
