// One game and its two teams. Whatever happens here returns the messages that it causes.
import ./command { Action }
import ./face { Both, Face }
import ./game { Game }
import ./move { Move }
import ./screen
import ./team { Player, Team }
import ./terrain

const time_to_return = 1h

pub type Island {
  pub readonly game: Game,
  pub readonly teams: Both<Team> = Both { top: Team(), under: Team() },
  turn_time: Duration,
  deadline: MonotonicTime? = none,
  pub readonly deserted_at: MonotonicTime? = none,
}
  // An island that someone is on is never taken for deserted.
  claim if @deserted_at is not none {
    @teams.top.players.is_empty() and @teams.under.players.is_empty()
  }

pub type Audience = player(id: Int) | team(Face)
pub data Message { to: Audience, text: Text }

fn to_player(player: Player, text: Str) -> Message { Message { to: :player(player.id), text } }

fn to_team(face: Face, text: Str) -> Message { Message { to: :team(face), text } }

pub fn Island.new(name: Str, turn_time: Duration) -> Island {
  Island { game: Game(terrain.generate(name)), turn_time }
}

// A game that's under way waits for its players to come back. Any other ends with its last player.
pub fn Island.can_be_forgotten(self, now: MonotonicTime) -> Bool {
  since = @deserted_at else return false
  @game.rounds_played == 0 or @game.is_over() or now - since >= time_to_return
}

pub fn Island.admit(
  edit self,
  join: command.Join,
  player: Player,
  fresh_key: Str,
  now: MonotonicTime,
) -> List<Message> {
  face = join.face
  is_new_team = not @teams.on(face).is_founded()
  key = @teams.on(face).admit(player, join.key, fresh_key)
  @deserted_at = none

  var messages: List<Message> = [
    to_team(face, "{player.name} joins the {face} team.\n"),
    to_player(player, "Teammates join with: join {join.island} {face} NAME {key}\n"),
  ]
  if is_new_team {
    messages.push(to_team(face.other(), "The {face} team has arrived.\n"))
  }

  if not @teams.on(face.other()).is_founded() {
    messages.push(to_player(player, "Rivals join with: join {join.island} {face.other()} NAME\n"))
  }

  messages + [to_player(player, screen.picture(@game, face))] + @start_clock(face, now)
}

pub fn Island.remove(edit self, face: Face, player: Player, now: MonotonicTime) -> List<Message> {
  @teams.on(face).remove(player.id)
  if Face.all.all(each => @teams.on(each).players.is_empty()) { @deserted_at = now }
  [to_team(face, "{player.name} has left.\n")]
}

pub fn Island.act(
  edit self,
  face: Face,
  player: Player,
  action: Action,
  now: MonotonicTime,
) -> List<Message> {
  match action {
    :order(move) => @order(face, player, move, now)
    :preview(move) => [to_player(player, @preview(face, move))]
    :say(text) => [to_team(face, "<{player.name}> {text}\n")]
    :who => [to_player(player, @roster())]
    :look => [to_player(player, screen.picture(@game, face))]
    :water => [to_player(player, screen.water_report(@game.view(face).land))]
  }
}

fn Island.preview(self, face: Face, move: Move) -> Text {
  if @game.refusal(face, move) is some(refusal) { return screen.refusal(refusal.reason) }
  screen.preview(@game.view(face), move)
}

fn Island.roster(self) -> Text {
  var text = ""
  for face in Face.all {
    names = @teams.on(face).players.map(player => copy player.name)
    text.add("The {face} team: {if names.is_empty() { "(nobody)" } else { names.join(", ") }}\n")
  }

  text
}

fn Island.order(
  edit self,
  face: Face,
  player: Player,
  move: Move,
  now: MonotonicTime,
) -> List<Message> {
  is_change = @game.has_ordered(face)
  @game.order(face, move) catch refusal {
    return [to_player(player, screen.refusal(refusal.reason))]
  }

  verb = if is_change { "changes the order to" } else { "orders" }
  echo = to_team(face, "{player.name} {verb}: {screen.move_text(move)}\n")
  [echo]
    + if @game.has_ordered(face.other()) { @play_round() } else { @start_clock(face.other(), now) }
}

// A team's time runs from when it's there and its rival has ordered, so that a team that's losing
// can't keep the game from ending.
fn Island.start_clock(edit self, face: Face, now: MonotonicTime) -> List<Message> {
  is_awaited = @teams.on(face).is_founded() and @game.has_ordered(face.other())
  if not is_awaited or @deadline is not none { return [] }
  @deadline = now + @turn_time
  [to_team(face, "The other team has given its order. You have {@turn_time} to give yours.\n")]
}

pub fn Island.is_overdue(self, now: MonotonicTime) -> Bool {
  @deadline is some(deadline) and now >= deadline
}

// Plays the round without the late team's order.
pub fn Island.time_out(edit self) -> List<Message> {
  late = if @game.has_ordered(:top) { Face.under } else { Face.top }
  [to_team(late, "Time is up, so your team passes.\n")] + @play_round()
}

fn Island.play_round(edit self) -> List<Message> {
  @game = @game.after_round()
  @deadline = none
  Face.all.map(
    face => to_team(face, screen.round_news(@game.view(face)) + screen.picture(@game, face))
  )
}
