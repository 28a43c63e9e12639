// Parses a line into a request. README.md describes each one.
import ./rejection { Rejection }
import ./sources { SystemName, Trust }

pub type Request = set_trust(system: SystemName, trust: Trust) | list_systems

table Verb | usage: Str {
  trust    | "TRUST system 0-100"
  systems  | "SYSTEMS"
}

// Returns the token in a connection's first line.
pub fn parse_login(line: [u8]) -> Text? {
  match (try line.utf8()).words().list() {
    [verb, token] if verb.equals_no_case_ascii("LOGIN") => Text(token)
    else => none
  }
}

pub fn parse(line: [u8]) -> Request {
  text = line.utf8() else fail Rejection.bad_request("a request must be UTF-8")
  (first, rest) = text.trim().cut(' ')
  verb = Verb.from_name(first.lower_ascii()) else fail Rejection.unknown_command
  parse_arguments(verb, rest else "") else fail Rejection.bad_request("usage: {verb.usage}")
}

fn parse_arguments(verb: Verb, arguments: Str) -> Request? {
  words = arguments.words().list()
  match (verb, words[..]) {
    (:trust, [system, trust]) =>
      :set_trust(try SystemName.of(system), try Trust.of(try trust.parse_digits(10)))
    (:systems, []) => :list_systems
    else => none
  }
}
