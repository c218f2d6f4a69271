// One game and its two teams. Whatever happens here returns the messages that it causes.
//
// This file has the rules that every method keeps, and `act`, which answers a seated player.
part seating, orders, clocks, secrecy

import ./command { Action, Round }
import ./computer { Level }
import ./desertion { Desertion }
import ./endings { Ending }
import ./face { Both, Face }
import ./game { Game }
import ./move { Move }
import ./notices
import ./screen
import ./team { JoinRefusal, Player, Source, Team }
import ./terrain

pub type Island {
  game: Game,
  started_by: Source,
  pub readonly teams: Both<Team> = Both { top: Team(), under: Team() },
  turn_time: Duration,
  deadline: MonotonicTime? = none,
  pub readonly deserted_at: MonotonicTime? = none,
}
  // An island that someone is on is never taken for deserted.
  claim if @deserted_at is not none {
    @teams.top.players.is_empty() and @teams.under.players.is_empty()
  }

  // Until a round is played, a face with no player or computer is as if nobody had ever been on it.
  claim every face: Face {
    team = @teams.on(face)
    if @game.rounds_played == 0 and team.players.is_empty() and team.computer is none {
      team == Team()
    }
  }

  // The computer never takes a face that has a team.
  claim every method {
    every face: Face {
      if (old @teams).on(face).is_founded() and @teams.on(face).computer is not none {
        @teams.on(face) == (old @teams).on(face)
      }
    }
  }

  // It keeps its face and level. `remove` says that it leaves the opposite face alone.
  claim every method except [remove] {
    every face: Face {
      if (old @teams).on(face).computer is some(level) { @teams.on(face).computer == level }
    }
  }

  // Only an order, the computer's arrival, a timeout or a team's leaving changes the game.
  claim every method except [act, order, seat_computer, time_out, play_round, remove] {
    @game == old @game
  }

  claim every method {
    if is_clock_right(old self) { is_clock_right(self) }
  }

  // `act` says the same, of a face that has a key.
  claim every method except [act, order] {
    if only_people_wait(old self) { only_people_wait(self) }
  }

  // Nothing buys a team more time, or takes any away. `remove` says when it stops a clock.
  claim every method except [remove] {
    if old @deadline is not none and @game.rounds_played == (old @game).rounds_played {
      @deadline == old @deadline
    }
  }

  // A team's key never changes while the team lasts, and `admit` is the only way on to a face.
  claim every method {
    every face: Face {
      lasts = @game.rounds_played > 0 or not @teams.on(face).players.is_empty()
      every key: [u8] {
        if lasts and (old @teams).on(face).has_key(key) { @teams.on(face).has_key(key) }
      }
    }
  }

  claim every method except [admit] {
    every face: Face {
      every player in @teams.on(face).players { (old @teams).on(face).players.has(player) }
    }
  }

pub type Audience = player(id: Int) | team(Face)
pub data Message { to: Audience, text: Text }

pub spec fn Island.reaches(self, audience: Audience, id: Int) -> Bool {
  match audience {
    :player(addressed) => addressed == id
    :team(face) => any player in @teams.on(face).players { player.id == id }
  }
}

fn to_player(player: Player, text: Str) -> Message { Message { to: :player(player.id), text } }

fn to_team(face: Face, text: Str) -> Message { Message { to: :team(face), text } }

pub fn Island.new(name: Str, started_by: Source, turn_time: Duration) -> Island {
  claim is_clock_right(result) and only_people_wait(result) and result.turn_time == turn_time
  claim every face: Face { result.teams.on(face) == Team() }
  claim result.game == Game(terrain.generate(name))

  Island { game: Game(terrain.generate(name)), started_by, turn_time }
}

// A game that's under way waits for its players to come back. Any other ends with its last player.
pub fn Island.can_be_forgotten(self, now: MonotonicTime) -> Bool {
  // Players who are cut off in any round but the first have a whole hour to come back.
  claim if result and 0 < @game.rounds_played < 20 {
    @deserted_at is some(left) and now - left >= 1h
  }

  deserted = @desertion() else return false
  @game.rounds_played == 0 or @game.is_over() or deserted.has_expired(now)
}

pub fn Island.desertion(self) -> Desertion? {
  Desertion { started_by: @started_by, left_at: try @deserted_at }
}

// What's kept of a finished game, once everyone has left.
pub fn Island.ending(self, name: Str) -> Ending? {
  claim (result is not none) == (@game.is_over() and @deserted_at is not none)

  // It has this game's keys, and just what `look` and each face's `log` showed.
  claim if result is some(ending) {
    ending.island == name and every face: Face {
      @teams.on(face).key == ending.keys.on(face)
        and ending.text == screen.picture(@game, face)
        and ending.logs.on(face) == screen.log(@game.log(face))
    }
  }

  if not @game.is_over() { return none }
  Ending {
    island: name,
    keys: Both { top: @teams.top.key, under: @teams.under.key },
    text: screen.ending(@game),
    logs: Both { top: screen.log(@game.log(:top)), under: screen.log(@game.log(:under)) },
    desertion: try @desertion(),
  }
}

pub fn Island.act(
  edit self,
  face: Face,
  player: Player,
  action: Action,
  now: MonotonicTime,
) -> List<Message> {
  claim gives_full_time(old self, self, now)
  claim if only_people_wait(old self) and (old @teams).on(face).key is not none {
    only_people_wait(self)
  }

  // Once a team's time is up, nothing that it does changes the game.
  claim if old @deadline is some(deadline) and now >= deadline {
    (old @game).has_ordered(face) or @game == old @game
  }

  // Only two actions change an island: an order that's accepted, and a call for the computer to a
  // face that has no team.
  spec before = old self
  claim @teams.on(face) == before.teams.on(face)
  claim if action is :order(move, round) and before.accepts(face, move, round, now) {
    has_taken_order(before, self, face, with_order(before.game, face, move), now)
      and reports_order(result, before, self, face, player, move)
  } else if action is :rival(level) and not before.teams.on(face.other()).is_founded() {
    has_seated_computer(before, self, face, level)
  } else {
    identical(self, before)
  }

  // Only its sender hears of an order that names another round, and only its asker gets the log.
  spec is_for_sender = result is [message] and message.to == :player(player.id)
  claim if action is :order(_, some(round)) and round != before.game.rounds_played + 1 {
    identical(self, before) and is_for_sender
  }

  claim if action is :log {
    is_for_sender and result[0].text == screen.log(@game.log(face))
  }

  match action {
    :order(move, round) => @order(face, player, move, round, now)
    :preview(move) => [to_player(player, @preview(face, move))]
    :say(text) => [to_team(face, notices.speech(player, text))]
    :rival(level) => @seat_computer(face, player, level)
    :who => [to_player(player, notices.roster(@teams))]
    :look => [to_player(player, screen.picture(@game, face))]
    :water => [to_player(player, screen.water_report(@game.view(face).land))]
    :log => [to_player(player, screen.log(@game.log(face)))]
  }
}

fn Island.preview(self, face: Face, move: Move) -> Text {
  if @game.refusal(face, move) is some(refusal) { return screen.refusal(refusal.reason) }
  screen.preview(@game.view(face), move)
}
