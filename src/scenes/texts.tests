// What several scenes expect the server to say. It's written out here, and not taken from the code,
// so that a change of wording fails a test.

pub const not_a_command = "No. That isn't a command. Try: help\n"
pub const too_long = "No. That line is over 512 bytes, so it was ignored.\n"
pub const join_first = "No. First: join ISLAND top|under NAME\n"

pub const no_team = "No. That face has no team. Join without a key to start one.\n"
pub const wrong_key = "No. That isn't the key of a team on that face.\n"
pub const computers_face = "No. The computer plays that face.\n"
pub const face_is_taken = "No. The other face already has a team.\n"

pub const already_on =
  "No. You're already on an island. To play on another, quit and connect again.\n"

pub const game_is_over =
  "No. That game is over, but someone is still on its island. Pick another name.\n"

pub const under_is_back = "The under team is back.\n"

pub fn nobody_on(face: Str) -> Text {
  "The {face} team has nobody on. Its key can bring it back, and it passes whenever its time runs "
    + "out.\n"
}

pub const empty_log = "Nothing has been played yet.\n"
