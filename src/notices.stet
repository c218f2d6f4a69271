// The words in which an island reports what its players do. The island decides who hears each one.
import ./computer { Level }
import ./face { Both, Face }
import ./move { Move }
import ./screen
import ./team { Player, Team }

pub fn player_joined(player: Player, face: Face) -> Text {
  "{player.name} joins the {face} team.\n"
}

pub fn player_left(player: Player) -> Text { "{player.name} has left.\n" }

pub fn invite_teammates(island: Str, face: Face, key: Str) -> Text {
  "Teammates join with: join {island} {face} NAME {key}\n"
}

pub fn invite_rivals(island: Str, face: Face) -> Text {
  "Rivals join with: join {island} {face} NAME\nOr play the computer: rival easy|hard\n"
}

pub fn team_arrived(face: Face) -> Text { "The {face} team has arrived.\n" }

pub fn computer_arrived(face: Face, level: Level) -> Text {
  "The {face} team has arrived. It's the computer ({level}).\n"
}

pub fn team_left(island: Str, face: Face) -> Text {
  "The {face} team has left. {invite_rivals(island, face)}"
}

pub fn team_is_away(face: Face) -> Text {
  "The {face} team has nobody on. "
    + "Its key can bring it back, and it passes whenever its time runs out.\n"
}

pub fn team_is_back(face: Face) -> Text { "The {face} team is back.\n" }

pub fn roster(teams: Both<Team>) -> Text {
  var text = ""
  for face in Face.all { text.add("The {face} team: {members(teams.on(face))}\n") }
  text
}

fn members(team: Team) -> Text {
  if team.computer is some(level) { return "the computer ({level})" }
  if team.players.is_empty() { return "(nobody)" }
  team.players.map(player => copy player.name).join(", ")
}

pub fn speech(player: Player, text: Str) -> Text { "<{player.name}> {text}\n" }

pub fn order_given(player: Player, move: Move, is_change: Bool) -> Text {
  verb = if is_change { "changes the order to" } else { "orders" }
  "{player.name} {verb}: {screen.move_text(move)}\n"
}

pub fn clock_started(turn_time: Duration) -> Text {
  "The other team has given its order. You have {turn_time} to give yours.\n"
}

pub fn time_is_up() -> Text { "Time is up, so your team passes.\n" }

pub fn too_late() -> Text { screen.refusal("That came too late for this round.") }

pub fn wrong_round(named: Int, current: Int) -> Text {
  screen.refusal("That order is for round {named}, and this is round {current}.")
}

pub fn face_is_taken() -> Text { screen.refusal("The other face already has a team.") }
