// One game and its two teams. Whatever happens here returns the messages that it causes.
part secrecy

import ./command { Action, Round }
import ./computer { Level }
import ./desertion { Desertion }
import ./endings { Ending }
import ./face { Both, Face }
import ./game { Game }
import ./move { Move }
import ./notices
import ./screen
import ./team { JoinRefusal, Player, Source, Team }
import ./terrain

pub type Island {
  game: Game,
  started_by: Source,
  pub readonly teams: Both<Team> = Both { top: Team(), under: Team() },
  turn_time: Duration,
  deadline: MonotonicTime? = none,
  pub readonly deserted_at: MonotonicTime? = none,
}
  // An island that someone is on is never taken for deserted.
  claim if @deserted_at is not none {
    @teams.top.players.is_empty() and @teams.under.players.is_empty()
  }

  // Until a round is played, a face with no player or computer is as if nobody had ever been on it.
  claim every face: Face {
    team = @teams.on(face)
    if @game.rounds_played == 0 and team.players.is_empty() and team.computer is none {
      team == Team()
    }
  }

  // The computer never takes a face that has a team.
  claim every method {
    every face: Face {
      if (old @teams).on(face).is_founded() and @teams.on(face).computer is not none {
        @teams.on(face) == (old @teams).on(face)
      }
    }
  }

  // It keeps its face and level. `remove` says that it leaves the opposite face alone.
  claim every method except [remove] {
    every face: Face {
      if (old @teams).on(face).computer is some(level) { @teams.on(face).computer == level }
    }
  }

  // Only an order, the computer's arrival, a timeout or a team's leaving changes the game.
  claim every method except [act, order, seat_computer, time_out, play_round, remove] {
    @game == old @game
  }

  claim every method {
    if is_clock_right(old self) { is_clock_right(self) }
  }

  // `act` says the same, of a face that has a key.
  claim every method except [act, order] {
    if only_people_wait(old self) { only_people_wait(self) }
  }

  // Nothing buys a team more time, or takes any away. `remove` says when it stops a clock.
  claim every method except [remove] {
    if old @deadline is not none and @game.rounds_played == (old @game).rounds_played {
      @deadline == old @deadline
    }
  }

  // A team's key never changes while the team lasts, and `admit` is the only way on to a face.
  claim every method {
    every face: Face {
      lasts = @game.rounds_played > 0 or not @teams.on(face).players.is_empty()
      every key: [u8] {
        if lasts and (old @teams).on(face).has_key(key) { @teams.on(face).has_key(key) }
      }
    }
  }

  claim every method except [admit] {
    every face: Face {
      every player in @teams.on(face).players { (old @teams).on(face).players.has(player) }
    }
  }

// A round never waits once both teams have ordered, and a clock runs exactly while it waits for a
// team that has arrived.
spec fn is_clock_right(island: Island) -> Bool {
  not (island.game.has_ordered(:top) and island.game.has_ordered(:under))
    and (island.deadline is not none)
      == (keeps_rival_waiting(island, :top) or keeps_rival_waiting(island, :under))
}

spec fn keeps_rival_waiting(island: Island, face: Face) -> Bool {
  island.teams.on(face).is_founded() and island.game.has_ordered(face.other())
}

// No order is ever left waiting by the computer, or for it.
spec fn only_people_wait(island: Island) -> Bool {
  every face: Face {
    if island.game.has_ordered(face) {
      island.teams.on(face).key is not none and island.teams.on(face.other()).computer is none
    }
  }
}

pub proof fn the_computer_hurries_nobody(island: Island, face: Face) {
  require is_clock_right(island), only_people_wait(island)
  require island.teams.on(face.other()).computer is not none

  claim island.deadline is none and not island.game.view(face).has_rival_ordered
}

// A clock that starts gives its team the whole turn time.
spec fn gives_full_time(before: Island, after: Island, now: MonotonicTime) -> Bool {
  after.turn_time == before.turn_time
    and if before.deadline is none and after.deadline is some(deadline) {
      deadline == now + before.turn_time
    } else {
      true
    }
}

pub type Audience = player(id: Int) | team(Face)
pub data Message { to: Audience, text: Text }

pub spec fn Island.reaches(self, audience: Audience, id: Int) -> Bool {
  match audience {
    :player(addressed) => addressed == id
    :team(face) => any player in @teams.on(face).players { player.id == id }
  }
}

fn to_player(player: Player, text: Str) -> Message { Message { to: :player(player.id), text } }

fn to_team(face: Face, text: Str) -> Message { Message { to: :team(face), text } }

// Whether the game is under way, and this face's team has lost all its players.
fn Island.is_away(self, face: Face) -> Bool {
  claim result
    == (0 < @game.rounds_played < 20
      and @teams.on(face).key is not none
      and @teams.on(face).players.is_empty())

  team = @teams.on(face)
  team.key is not none and team.players.is_empty() and not @game.is_over()
}

pub fn Island.new(name: Str, started_by: Source, turn_time: Duration) -> Island {
  claim is_clock_right(result) and only_people_wait(result) and result.turn_time == turn_time
  claim every face: Face { result.teams.on(face) == Team() }
  claim result.game == Game(terrain.generate(name))

  Island { game: Game(terrain.generate(name)), started_by, turn_time }
}

// A game that's under way waits for its players to come back. Any other ends with its last player.
pub fn Island.can_be_forgotten(self, now: MonotonicTime) -> Bool {
  // Players who are cut off in any round but the first have a whole hour to come back.
  claim if result and 0 < @game.rounds_played < 20 {
    @deserted_at is some(left) and now - left >= 1h
  }

  deserted = @desertion() else return false
  @game.rounds_played == 0 or @game.is_over() or deserted.has_expired(now)
}

pub fn Island.desertion(self) -> Desertion? {
  Desertion { started_by: @started_by, left_at: try @deserted_at }
}

// What's kept of a finished game, once everyone has left.
pub fn Island.ending(self, name: Str) -> Ending? {
  claim (result is not none) == (@game.is_over() and @deserted_at is not none)

  // It has this game's keys, and just what `look` and each face's `log` showed.
  claim if result is some(ending) {
    ending.island == name and every face: Face {
      @teams.on(face).key == ending.keys.on(face)
        and ending.text == screen.picture(@game, face)
        and ending.logs.on(face) == screen.log(@game.log(face))
    }
  }

  if not @game.is_over() { return none }
  Ending {
    island: name,
    keys: Both { top: @teams.top.key, under: @teams.under.key },
    text: screen.ending(@game),
    logs: Both { top: screen.log(@game.log(:top)), under: screen.log(@game.log(:under)) },
    desertion: try @desertion(),
  }
}

// Why a join is turned away, if it is. A finished game takes no newcomers on either face.
pub spec fn Island.refusal(self, join: command.Join) -> JoinRefusal? {
  if @game.rounds_played == 20 and join.key is none { return :game_is_over }
  @teams.on(join.face).refusal(join.key)
}

pub fn Island.admit(
  edit self,
  join: command.Join,
  player: Player,
  fresh_key: Str,
  now: MonotonicTime,
) -> List<Message> {
  claim @game == old @game and gives_full_time(old self, self, now)

  // A player is refused for just the right reason, or else joins only the team that's asked for.
  spec team = (old @teams).on(join.face)
  claim if (old self).refusal(join) is some(refusal) {
    fails reason and reason == refusal and identical(self, old self)
  } else {
    succeeds and @teams.on(join.face).players == team.players + [player]
  }

  claim if succeeds and not team.is_founded() { @teams.on(join.face).has_key(fresh_key.bytes) }
  claim @teams.on(join.face.other()) == (old @teams).on(join.face.other())

  if @game.is_over() and join.key is none { fail JoinRefusal.game_is_over }

  face = join.face
  is_new_team = not @teams.on(face).is_founded()
  was_away = @is_away(face)
  key = @teams.on(face).admit(player, join.key, fresh_key)
  @deserted_at = none

  var messages: List<Message> = [
    to_team(face, notices.player_joined(player, face)),
    to_player(player, notices.invite_teammates(join.island, face, key)),
  ]
  if is_new_team {
    messages.push(to_team(face.other(), notices.team_arrived(face)))
  } else if was_away {
    messages.push(to_team(face.other(), notices.team_is_back(face)))
  }

  if not @teams.on(face.other()).is_founded() {
    messages.push(to_player(player, notices.invite_rivals(join.island, face.other())))
  } else if @is_away(face.other()) {
    messages.push(to_player(player, notices.team_is_away(face.other())))
  }

  messages + [to_player(player, screen.picture(@game, face))] + @start_clock(face, now)
}

pub fn Island.remove(
  edit self,
  name: Str,
  face: Face,
  player: Player,
  now: MonotonicTime,
) -> List<Message> {
  claim gives_full_time(old self, self, now)
  claim @teams.on(face).players
    == (old @teams).on(face).players.filter(each => each.id != player.id)

  claim @teams.on(face.other()) == (old @teams).on(face.other())

  // A team that's gone before a round is played leaves no order waiting, and no clock running.
  spec is_team_gone = (old @game).rounds_played == 0
    and (old @teams).on(face).players.all(each => each.id == player.id)
  claim if is_team_gone {
    @game == (old @game).without_order(face) and not @game.has_ordered(face) and @deadline is none
  } else {
    @game == old @game and @deadline == old @deadline
  }

  // After round 1, the other team hears of it exactly if that leaves the team away.
  claim if @game.rounds_played > 0 {
    result.any(message => message.to == :team(face.other())) == @is_away(face)
  }

  @teams.on(face).remove(player.id)
  if Face.all.all(each => @teams.on(each).players.is_empty()) { @deserted_at = now }
  if @game.rounds_played > 0 or not @teams.on(face).players.is_empty() {
    if @is_away(face) { return [to_team(face.other(), notices.team_is_away(face))] }
    return [to_team(face, notices.player_left(player))]
  }

  @teams.on(face) = Team()
  @game = @game.without_order(face)
  @deadline = none
  if @teams.on(face.other()).founded_by is some(source) { @started_by = source }
  [to_team(face.other(), notices.team_left(name, face))]
}

pub fn Island.act(
  edit self,
  face: Face,
  player: Player,
  action: Action,
  now: MonotonicTime,
) -> List<Message> {
  claim gives_full_time(old self, self, now)
  claim if only_people_wait(old self) and (old @teams).on(face).key is not none {
    only_people_wait(self)
  }

  // Once a team's time is up, nothing that it does changes the game.
  claim if old @deadline is some(deadline) and now >= deadline {
    (old @game).has_ordered(face) or @game == old @game
  }

  // An order that names another round changes nothing, and only its sender hears of it.
  claim if action is :order(_, some(round)) and round != (old @game).rounds_played + 1 {
    identical(self, old self) and result is [message] and message.to == :player(player.id)
  }

  // Asking for the log changes nothing, and only the asker is sent it.
  claim if action is :log {
    identical(self, old self)
      and result is [message]
      and message.to == :player(player.id)
      and message.text == screen.log(@game.log(face))
  }

  // The computer comes exactly when it's asked to a face that has no team.
  spec rival = (old @teams).on(face.other())
  claim @teams.on(face) == (old @teams).on(face)
  claim @teams.on(face.other())
    == if action is :rival(level) and not rival.is_founded() {
      Team.of_computer(level)
    } else {
      rival
    }

  // Only an order that's accepted changes the game. If the rival's is waiting, one round is played.
  // The computer answers an order at once, or else when it arrives.
  claim if action is :order(move, round) and (old self).accepts(face, move, round, now) {
    ordered = with_order(old @game, face, move)
    if rival.computer is some(level) {
      @game == computer.give_order(ordered, face.other(), level).after_round()
    } else {
      @game == if (old @game).has_ordered(face.other()) { ordered.after_round() } else { ordered }
    }
  } else if action is :rival(level) and not rival.is_founded() and (old @game).has_ordered(face) {
    @game == computer.give_order(old @game, face.other(), level).after_round()
  } else {
    @game == old @game
  }

  // An accepted order stops the clock if it plays the round, and otherwise starts a rival's.
  claim if action is :order(move, round) and (old self).accepts(face, move, round, now) {
    if (old @game).has_ordered(face.other()) or rival.computer is not none {
      @deadline is none
    } else if old @deadline is none and rival.is_founded() {
      @deadline == now + @turn_time
    } else {
      @deadline == old @deadline
    }
  }

  // It's echoed to its team. Then comes the round's news, or else word of a clock that has started.
  claim if action is :order(move, round) and (old self).accepts(face, move, round, now) {
    is_change = (old @game).has_ordered(face)
    echoed = echo(face, player, move, is_change)
    echo(face, player, move, is_change) returns _
      and if (old @game).has_ordered(face.other()) or rival.computer is not none {
        round_report(@game, :top) returns _
          and round_report(@game, :under) returns _
          and result == [echoed, round_report(@game, :top), round_report(@game, :under)]
      } else if old @deadline is none and rival.is_founded() {
        result == [echoed, time_warning(face.other(), @turn_time)]
      } else {
        result == [echoed]
      }
  }

  // The computer's arrival starts no clock.
  claim if action is :rival(_) {
    is_played = not rival.is_founded() and (old @game).has_ordered(face)
    @deadline == if is_played { none } else { old @deadline }
  }

  match action {
    :order(move, round) => @order(face, player, move, round, now)
    :preview(move) => [to_player(player, @preview(face, move))]
    :say(text) => [to_team(face, notices.speech(player, text))]
    :rival(level) => @seat_computer(face, player, level)
    :who => [to_player(player, notices.roster(@teams))]
    :look => [to_player(player, screen.picture(@game, face))]
    :water => [to_player(player, screen.water_report(@game.view(face).land))]
    :log => [to_player(player, screen.log(@game.log(face)))]
  }
}

// An order has to be allowed and not name another round, and a team's first in a round has to come
// before its time is up.
spec fn Island.accepts(self, face: Face, move: Move, round: Round?, now: MonotonicTime) -> Bool {
  @game.refusal(face, move) is none
    and (if round is some(named) { named == @game.rounds_played + 1 } else { true })
    and (@game.has_ordered(face) or if @deadline is some(deadline) { now < deadline } else { true })
}

// This is for act's claim, which can't call a method that edits.
fn with_order(game: Game, face: Face, move: Move) -> Game {
  var ordered = copy game
  ordered.order(face, move)
  ordered
}

fn Island.preview(self, face: Face, move: Move) -> Text {
  if @game.refusal(face, move) is some(refusal) { return screen.refusal(refusal.reason) }
  screen.preview(@game.view(face), move)
}

// Gives the computer the face that's opposite the player's.
fn Island.seat_computer(edit self, face: Face, player: Player, level: Level) -> List<Message> {
  if @teams.on(face.other()).is_founded() { return [to_player(player, notices.face_is_taken())] }

  @teams.on(face.other()) = Team.of_computer(level)
  arrival = to_team(face, notices.computer_arrived(face.other(), level))
  if not @game.has_ordered(face) { return [arrival] }
  @game = computer.give_order(@game, face.other(), level)
  [arrival] + @play_round()
}

fn Island.order(
  edit self,
  face: Face,
  player: Player,
  move: Move,
  round: Round?,
  now: MonotonicTime,
) -> List<Message> {
  current = @game.rounds_played + 1
  if round is some(named) and named != current and not @game.is_over() {
    return [to_player(player, notices.wrong_round(named, current))]
  }

  is_change = @game.has_ordered(face)

  // The clocks are only looked at once a second, so the round may not have been timed out yet.
  if not is_change and @is_overdue(now) { return [to_player(player, notices.too_late())] }

  @game.order(face, move) catch refusal {
    return [to_player(player, screen.refusal(refusal.reason))]
  }

  // The computer always orders second, so it's never waiting, and no clock starts.
  if @teams.on(face.other()).computer is some(level) {
    @game = computer.give_order(@game, face.other(), level)
  }

  [echo(face, player, move, is_change)]
    + if @game.has_ordered(face.other()) { @play_round() } else { @start_clock(face.other(), now) }
}

fn echo(face: Face, player: Player, move: Move, is_change: Bool) -> Message {
  claim result.to == :team(face)

  to_team(face, notices.order_given(player, move, is_change))
}

// A team's time runs from when it's there and its rival has ordered, so that a team that's losing
// can't keep the game from ending.
fn Island.start_clock(edit self, face: Face, now: MonotonicTime) -> List<Message> {
  is_awaited = @teams.on(face).is_founded() and @game.has_ordered(face.other())
  if not is_awaited or @deadline is not none { return [] }
  @deadline = now + @turn_time
  [time_warning(face, @turn_time)]
}

fn time_warning(face: Face, turn_time: Duration) -> Message {
  to_team(face, notices.clock_started(turn_time))
}

pub fn Island.is_overdue(self, now: MonotonicTime) -> Bool {
  @deadline is some(deadline) and now >= deadline
}

// Plays the round without the late team's order.
pub fn Island.time_out(edit self) -> List<Message> {
  claim @game == (old @game).after_round() and @turn_time == old @turn_time

  // The team that's told that its time is up is the one that hadn't ordered.
  claim if is_clock_right(old self) and old @deadline is not none {
    result.first()?.to is some(:team(told)) and not (old @game).has_ordered(told)
  }

  late = if @game.has_ordered(:top) { Face.under } else { Face.top }
  [to_team(late, notices.time_is_up())] + @play_round()
}

fn Island.play_round(edit self) -> List<Message> {
  @game = @game.after_round()
  @deadline = none
  [round_report(@game, :top), round_report(@game, :under)]
}

fn round_report(game: Game, face: Face) -> Message {
  claim result.to == :team(face)

  to_team(face, screen.round_news(game.view(face)) + screen.picture(game, face))
}
