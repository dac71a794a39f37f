// Parses the lines that clients send. README.md describes the protocol.
import time
import ./names { Name }
import ./refusal { Refusal }

pub type Request =
  | check_in(apartment: Name, until: Moment)
  | check_out(apartment: Name)
  | move_end(apartment: Name, until: Moment)
  | list_stays

pub fn parse(line: [u8]) -> Request {
  text = line.utf8() else fail Refusal.unknown_command
  match text.split(' ').list()[..] {
    ["CHECKIN", apartment, until] => :check_in(parse_name(apartment), parse_time(until))
    ["CHECKOUT", apartment] => :check_out(parse_name(apartment))
    ["UNTIL", apartment, until] => :move_end(parse_name(apartment), parse_time(until))
    ["STAYS"] => :list_stays
    [verb, ..] if is_verb(verb) => fail Refusal.bad_arguments
    else => fail Refusal.unknown_command
  }
}

fn is_verb(word: Str) -> Bool { word is "CHECKIN" | "CHECKOUT" | "UNTIL" | "STAYS" }

fn parse_name(word: Str) -> Name { Name.of(word) else fail Refusal.bad_arguments }

fn parse_time(word: Str) -> Moment { time.parse(word) else fail Refusal.bad_arguments }
