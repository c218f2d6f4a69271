// Who is on each face: players who join and leave, and the computer.
part of island

// Why a join is turned away, if it is. A finished game takes no newcomers on either face.
pub spec fn Island.refusal(self, join: command.Join) -> JoinRefusal? {
  if @game.rounds_played == 20 and join.key is none { return :game_is_over }
  @teams.on(join.face).refusal(join.key)
}

pub fn Island.admit(
  edit self,
  join: command.Join,
  player: Player,
  fresh_key: Str,
  now: MonotonicTime,
) -> List<Message> {
  claim @game == old @game and gives_full_time(old self, self, now)

  // A player is refused for just the right reason, or else joins only the team that's asked for.
  spec team = (old @teams).on(join.face)
  claim if (old self).refusal(join) is some(refusal) {
    fails reason and reason == refusal and identical(self, old self)
  } else {
    succeeds and @teams.on(join.face).players == team.players + [player]
  }

  claim if succeeds and not team.is_founded() { @teams.on(join.face).has_key(fresh_key.bytes) }
  claim @teams.on(join.face.other()) == (old @teams).on(join.face.other())

  if @game.is_over() and join.key is none { fail JoinRefusal.game_is_over }

  face = join.face
  is_new_team = not @teams.on(face).is_founded()
  was_away = @is_away(face)
  key = @teams.on(face).admit(player, join.key, fresh_key)
  @deserted_at = none

  var messages: List<Message> = [
    to_team(face, notices.player_joined(player, face)),
    to_player(player, notices.invite_teammates(join.island, face, key)),
  ]
  if is_new_team {
    messages.push(to_team(face.other(), notices.team_arrived(face)))
  } else if was_away {
    messages.push(to_team(face.other(), notices.team_is_back(face)))
  }

  if not @teams.on(face.other()).is_founded() {
    messages.push(to_player(player, notices.invite_rivals(join.island, face.other())))
  } else if @is_away(face.other()) {
    messages.push(to_player(player, notices.team_is_away(face.other())))
  }

  messages + [to_player(player, screen.picture(@game, face))] + @start_clock(face, now)
}

pub fn Island.remove(
  edit self,
  name: Str,
  face: Face,
  player: Player,
  now: MonotonicTime,
) -> List<Message> {
  claim gives_full_time(old self, self, now)
  claim @teams.on(face).players
    == (old @teams).on(face).players.filter(each => each.id != player.id)

  claim @teams.on(face.other()) == (old @teams).on(face.other())

  // A team that's gone before a round is played leaves no order waiting, and no clock running.
  spec is_team_gone = (old @game).rounds_played == 0
    and (old @teams).on(face).players.all(each => each.id == player.id)
  claim if is_team_gone {
    @game == (old @game).without_order(face) and not @game.has_ordered(face) and @deadline is none
  } else {
    @game == old @game and @deadline == old @deadline
  }

  // After round 1, the other team hears of it exactly if that leaves the team away.
  claim if @game.rounds_played > 0 {
    result.any(message => message.to == :team(face.other())) == @is_away(face)
  }

  @teams.on(face).remove(player.id)
  if Face.all.all(each => @teams.on(each).players.is_empty()) { @deserted_at = now }

  if @game.rounds_played == 0 and @teams.on(face).players.is_empty() {
    // The team is gone, and its face is open again.
    @teams.on(face) = Team()
    @game = @game.without_order(face)
    @deadline = none
    if @teams.on(face.other()).founded_by is some(source) { @started_by = source }
    [to_team(face.other(), notices.team_left(name, face))]
  } else if @is_away(face) {
    // The team keeps its face, with nobody on.
    [to_team(face.other(), notices.team_is_away(face))]
  } else {
    // The team has other players, or the game is over.
    [to_team(face, notices.player_left(player))]
  }
}

// Whether the game is under way, and this face's team has lost all its players.
fn Island.is_away(self, face: Face) -> Bool {
  claim result
    == (0 < @game.rounds_played < 20
      and @teams.on(face).key is not none
      and @teams.on(face).players.is_empty())

  team = @teams.on(face)
  team.key is not none and team.players.is_empty() and not @game.is_over()
}

// The computer has taken the face that's opposite `face`. It answers an order that was waiting, and
// starts no clock.
spec fn has_seated_computer(before: Island, after: Island, face: Face, level: Level) -> Bool {
  after.teams.on(face.other()) == Team.of_computer(level)
    and if before.game.has_ordered(face) {
      after.game == computer.give_order(before.game, face.other(), level).after_round()
        and after.deadline is none
    } else {
      after.game == before.game and after.deadline == before.deadline
    }
}

// Gives the computer the face that's opposite the player's.
fn Island.seat_computer(edit self, face: Face, player: Player, level: Level) -> List<Message> {
  if @teams.on(face.other()).is_founded() { return [to_player(player, notices.face_is_taken())] }

  @teams.on(face.other()) = Team.of_computer(level)
  arrival = to_team(face, notices.computer_arrived(face.other(), level))
  if not @game.has_ordered(face) { return [arrival] }
  @game = computer.give_order(@game, face.other(), level)
  [arrival] + @play_round()
}
