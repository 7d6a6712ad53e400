// What players can type. They count stations from 1, and a Command counts from 0.
import ./shift { RoundLength, default_round_length }

const max_name_size = 16

pub type Command =
  | join(name: Text, station: Size?)
  | leave
  | look
  | board
  | move(Move)
  | fill
  | ship
  | shift(RoundLength)
  | score
  | say(Text)
  | quiet
  | help
  | quit

// What a packer does with their hands.
pub type Move =
  | pick_up(tray: Int)
  | put_back
  | eat(slot: Size?)
  | drop
  | put(slot: Size?)
  | pack(tray: Int, slot: Size?)
  | lift(slot: Size)
  | swap_slots(Size, Size)

pub type Mistake = unknown_command | bad_name | bad_number | unprintable

pub fn parse(input: [u8]) -> Command {
  text = input.utf8() else fail Mistake.unprintable
  lowered = text.lower_ascii()
  match lowered.words().list() {
    ["join", _] => :join(parse_name(text), none)
    ["join", _, station] => :join(parse_name(text), parse_ordinal(station))
    ["join", ..] => fail Mistake.bad_name
    ["leave"] => :leave
    [] | ["look" | "l"] => :look
    ["board" | "b"] => :board
    ["take" | "t", tray] => :move(:pick_up(parse_tray(tray)))
    ["return" | "r"] => :move(:put_back)
    ["put"] => :move(:put(none))
    ["put", slot] => :move(:put(parse_ordinal(slot)))
    ["pack" | "p", tray] => :move(:pack(parse_tray(tray), none))
    ["pack" | "p", tray, slot] => :move(:pack(parse_tray(tray), parse_ordinal(slot)))
    ["lift", slot] => :move(:lift(parse_ordinal(slot)))
    ["swap", one, other] => :move(:swap_slots(parse_ordinal(one), parse_ordinal(other)))
    ["eat"] => :move(:eat(none))
    ["eat", slot] => :move(:eat(parse_ordinal(slot)))
    ["drop"] => :move(:drop)
    ["fill" | "f"] => :fill
    ["ship"] => :ship
    ["shift"] => :shift(default_round_length)
    ["shift", steps] => :shift(RoundLength.of(parse_number(steps)) else fail Mistake.bad_number)
    ["score"] => :score
    ["say", _, ..] => :say(parse_speech(text))
    ["quiet"] => :quiet
    ["help" | "?"] => :help
    ["quit"] => :quit
    else => fail Mistake.unknown_command
  }
}

// Reads the second word as it was typed. Everyone sees it, so it mustn't pass for anything else.
fn parse_name(text: Str) -> Text {
  name = text.words().get(1) else fail Mistake.bad_name
  is_plain = name.bytes.all(byte => byte.is_letter() or byte.is_digit())
  if not is_plain or name.size > max_name_size { fail Mistake.bad_name }
  name
}

// With a control character, a message could pass for the server's, or take over a terminal.
fn parse_speech(text: Str) -> Text {
  speech = text.words().list()[1..].join(" ")
  if speech.chars.any(char => char.is_unsafe_to_print()) { fail Mistake.unprintable }
  speech
}

fn parse_tray(word: Str) -> Size { parse_number(word.trim_prefix("#")) }

fn parse_ordinal(word: Str) -> Size {
  number = parse_number(word)
  if number == 0 { fail Mistake.bad_number }
  number - 1
}

fn parse_number(word: Str) -> Size {
  number = word.parse_digits(10) else fail Mistake.bad_number
  Size.of(number) else fail Mistake.bad_number
}
