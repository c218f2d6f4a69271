// Turns a line that a player typed into a command.
import ./computer { Level }
import ./face { Face }
import ./game { round_count }
import ./grid { Cell }
import ./move { Kind, Move }
import ./rock { Direction, Shove }

pub const max_line_size = 512  // in bytes, without the line's ending
pub const max_name_size = 20

// The name of an island or a player. Others see it, so it can't hold anything that could pass for
// a message from the server.
pub type Name = Text where 1 <= it.size <= max_name_size and it.bytes.all(is_name_byte)

fn is_name_byte(byte: u8) -> Bool { byte is 'a'..='z' | '0'..='9' | '-' | '_' }

pub data Join { island: Name, face: Face, player: Name, key: Text? }

pub type Round = Int where 1 <= it <= round_count

// What a player can do once they're on an island. An order may name the round that it's meant for.
pub type Action =
  | order(Move, Round?)
  | preview(Move)
  | look
  | water
  | log
  | say(Text)
  | who
  | rival(Level)

// A mistyped join still counts as a join, since a player who has a seat can't use advice on it.
pub type Command = join(Join) | mistyped_join(JoinMistake) | act(Action) | help | rules | quit

pub table JoinMistake | advice: Str {
  bad_join            | "Write: join ISLAND top|under NAME, and then the key if the team has one."
  bad_name            | "A name is 1 to 20 letters, digits, dashes or underscores."
}

// Why a line isn't a command.
pub table Mistake | advice: Str {
  unknown         | "That isn't a command. Try: help"
  bad_cell        | "Name one column, from a1 to h8, as in: down c4"
  bad_try         | "Give an order to try, as in: try house c4"
  bad_speech      | "Say something, in printable characters."
  bad_rival       | "Write: rival easy|hard"
}

pub fn parse(line: Str) -> Command fails Mistake {
  lowered = line.lower_ascii()
  words = lowered.words().list()
  match words {
    ["join", ..] => :join(parse_join(words[1..]) catch mistake { return :mistyped_join(mistake) })
    ["quit"] => :quit
    ["help"] => :help
    ["rules"] => :rules
    ["who"] => :act(:who)
    ["rival", level] => :act(:rival(Level.from_name(level) else fail Mistake.bad_rival))
    ["rival", ..] => fail Mistake.bad_rival
    ["say", ..] => :act(:say(parse_speech(line.trim()["say".size..].trim())))
    ["try", ..] => :act(:preview(parse_move(words[1..]) catch :unknown { fail Mistake.bad_try }))
    ["look"] => :act(:look)
    ["water"] => :act(:water)
    ["log"] => :act(:log)
    else => :act(parse_order(words))
  }
}

fn parse_order(words: [Str]) -> Action fails Mistake {
  number = words.first()?.to_u64() else return :order(parse_move(words), none)
  round = Round.of(number) else fail Mistake.unknown
  :order(parse_move(words[1..]), round)
}

fn parse_move(words: [Str]) -> Move fails Mistake {
  if words is ["pass"] { return :pass }
  verb = words.first() else fail Mistake.unknown
  if Direction.from_name(verb) is some(direction) {
    return :shove(Shove { cell: parse_cell(words[1..]), direction })
  }

  kind = Kind.from_name(verb) else fail Mistake.unknown
  :build(kind, parse_cell(words[1..]))
}

fn parse_cell(words: [Str]) -> Cell fails Mistake {
  [word] = words else fail Mistake.bad_cell
  grid.parse(word) else fail Mistake.bad_cell
}

// With a control character, such as CR, a message could pass for one from the server.
fn parse_speech(text: Str) -> Text fails Mistake {
  if text.is_empty() or text.chars.any(char => char.is_unsafe_to_print()) {
    fail Mistake.bad_speech
  }

  text
}

fn parse_join(words: [Str]) -> Join fails JoinMistake {
  [island, face, player] | [island, face, player, _] = words else fail JoinMistake.bad_join
  Join {
    island: parse_name(island),
    face: Face.from_name(face) else fail JoinMistake.bad_join,
    player: parse_name(player),
    key: words.get(3),
  }
}

fn parse_name(word: Str) -> Name fails JoinMistake { Name.of(word) else fail JoinMistake.bad_name }

expect parse(" JOIN Skye  Under Ann")
  == :join(Join { island: "skye", face: :under, player: "ann", key: none })

expect parse(each("join skye left ann", "join skye top", "join skye top ann key more"))
  == :mistyped_join(:bad_join)

expect parse("join skye top a:b") == :mistyped_join(:bad_name)
expect parse("join {"x".repeat(21)} top ann") == :mistyped_join(:bad_name)
expect parse(each("dance", "", "pass a1")) fails :unknown
expect parse("Up B1") == :act(:order(:shove(Shove { cell: 1, direction: :up }), none))
expect parse(each("house", "down i1", "stair a1 a2")) fails :bad_cell
expect parse(each("try", "try look", "try 2 pass")) fails :bad_try

expect parse(
  each("0 pass", "21 house", "-1 pass", "+1 pass", "{"9".repeat(30)} pass")
) fails :unknown

expect parse(each("2", "2 look", "2 quit", "2 try pass", "2 2 pass")) fails :unknown
expect parse("2 house z9") fails :bad_cell
expect parse("  SAY  Dig at C4, Zoë ") == :act(:say("Dig at C4, Zoë"))
expect parse(each("say", "say a\rb", "say \u{1b}[2J")) fails :bad_speech

test "no line can panic the parser" (start: Text, rest: Text) {
  _ = parse("{start}{each("", "say", "try ", "up ", "join ", "rival ")}{rest}") catch _ { return }
}
