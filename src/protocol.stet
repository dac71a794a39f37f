// Parses the lines that clients send. README.md describes the protocol.
import time
import ./names { Name }
import ./refusal { Goodbye, Refusal }

pub type Request = ping | manage(Management)

// What only the front desk may ask for.
pub type Management =
  | check_in(apartment: Name, until: Moment)
  | check_out(apartment: Name)
  | move_end(apartment: Name, until: Moment)
  | list_stays

pub fn parse(line: [u8]) -> Request {
  text = line.utf8() else fail Goodbye.unknown_command
  match text.split(' ').list()[..] {
    ["PING"] => :ping
    ["CHECKIN", apartment, until] => :manage(:check_in(parse_name(apartment), parse_time(until)))
    ["CHECKOUT", apartment] => :manage(:check_out(parse_name(apartment)))
    ["UNTIL", apartment, until] => :manage(:move_end(parse_name(apartment), parse_time(until)))
    ["STAYS"] => :manage(:list_stays)
    [verb, ..] if is_verb(verb) => fail Refusal.bad_arguments
    else => fail Goodbye.unknown_command
  }
}

fn is_verb(word: Str) -> Bool { word is "PING" | "CHECKIN" | "CHECKOUT" | "UNTIL" | "STAYS" }

fn parse_name(word: Str) -> Name { Name.of(word) else fail Refusal.bad_arguments }

fn parse_time(word: Str) -> Moment { time.parse(word) else fail Refusal.bad_arguments }
