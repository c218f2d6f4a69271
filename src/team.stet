// The players on one face, and the key that lets a player join them. Or else the computer.
import sha256
import ./computer { Level }

pub const max_players = 16

// The address that a player connects from, as the listener tells them apart.
pub type Source = u64

pub data Player { id: Int, name: Text, source: Source }

// Once a round has been played, the key stays when the players leave, so that they can come back.
pub type Team {
  pub readonly key: Text? = none,
  pub readonly founded_by: Source? = none,
  pub readonly players: List<Player> = [],
  pub readonly computer: Level? = none,
}
  claim @players.size <= max_players
  claim if @key is none { @players.is_empty() }

  // Nobody is ever on the computer's face, and it has no key.
  claim if @computer is not none { @players.is_empty() and @key is none }

pub table JoinRefusal | reason: Str {
  key_needed          | "That face has a team. Ask one of them for its key, and add it after your name."
  computers_face      | "The computer plays that face."
  no_team             | "That face has no team. Join without a key to start one."
  wrong_key           | "That isn't the key of a team on that face."
  team_is_full        | "That team is full."
  game_is_over        | "That game is over, but someone is still on its island. Pick another name."
}

pub fn Team.new() -> Team { Team {} }

pub fn Team.of_computer(level: Level) -> Team { Team { computer: level } }

pub fn Team.is_founded(self) -> Bool { @key is not none or @computer is not none }

pub spec fn Team.has_key(self, key: [u8]) -> Bool { @key is some(own) and own.bytes == key }

// Why a player who offers this key is turned away, if they are.
pub spec fn Team.refusal(self, offered: Text?) -> JoinRefusal? {
  if @computer is not none { return :computers_face }
  match offered {
    none if @is_founded() => :key_needed
    some(_) if not @is_founded() => :no_team
    some(key) if not @has_key(key.bytes) => :wrong_key
    else => if @players.size >= 16 { :team_is_full } else { none }
  }
}

// Adds a player, and returns the team's key. The first to come founds the team with `fresh_key`.
pub fn Team.admit(edit self, player: Player, offered: Str?, fresh_key: Str) -> Text
    fails JoinRefusal {
  // Once there's a key, it's the only way in, and it never changes.
  claim if old @key is some(key) {
    @key == old @key
      and succeeds
        == (offered is some(text) and text.bytes == key.bytes and (old @players).size < max_players)
  }

  // A face with no team takes anyone who offers no key.
  claim if not (old self).is_founded() and (old @players).size < max_players {
    succeeds == (offered is none)
  }

  claim if old @key is none and succeeds { result == fresh_key }

  claim if succeeds { @key == result and @players == old @players + [player] }
  claim if fails { identical(self, old self) }

  if @computer is not none { fail JoinRefusal.computers_face }
  if @key is some(key) {
    text = offered else fail JoinRefusal.key_needed
    if not sha256.constant_time_eq(text, key) { fail JoinRefusal.wrong_key }
  } else if offered is not none {
    fail JoinRefusal.no_team  // They meant to join friends, and not to start a team alone.
  }

  if @players.size == max_players { fail JoinRefusal.team_is_full }
  if @key is none { @founded_by = player.source }
  key = copy @key else fresh_key
  @key = key
  @players.push(player)
  key
}

pub fn Team.remove(edit self, id: Int) {
  claim @key == old @key
  claim @players == (old @players).filter(player => player.id != id)

  @players.retain(player => player.id != id)
}

test "a full team refuses even its own key, until someone leaves" {
  var team = Team {}
  key = team.admit(Player { id: 0, name: "ann", source: 0 }, none, "first")
  for id in 1..max_players {
    expect team.admit(Player { id, name: "bob", source: 0 }, key, "later") == "first"
  }

  late = Player { id: 99, name: "cy", source: 0 }
  expect team.admit(late, key, "later") fails :team_is_full
  team.remove(3)
  expect team.admit(late, key, "later") == "first"
}
