// Parses a line into a request. README.md describes each one.
import json
import ./rejection { Rejection }
import ./scoring { Percent }
import ./sources { Source, SourceId, SystemName, Trust }

// Other writers wait for an import, so a long list has to come in batches.
const max_batch_size = 100

// How many pairs a FETCH may ask for, and how many records a NEXT may.
pub type ReplySize = Int where 1 <= it <= 100

pub type Request =
  | set_trust(system: SystemName, trust: Trust)
  | list_systems
  | add_sources(List<Source>)
  | source(id: SourceId)
  | show(id: SourceId)
  | open_cursor(min_score: Percent)
  | fetch(count: ReplySize)
  | begin
  | join(a: SourceId, b: SourceId)
  | differ(a: SourceId, b: SourceId)
  | separate(id: SourceId)
  | accept
  | commit
  | rollback
  | export(since: Size)
  | next(count: ReplySize)

table Verb | usage: Str {
  trust    | "TRUST system 0-100"
  systems  | "SYSTEMS"
  add      | "ADD [source, ...]"
  source   | "SOURCE id"
  show     | "SHOW id"
  cursor   | "CURSOR [0-100]"
  fetch    | "FETCH 1-100"
  begin    | "BEGIN"
  join     | "JOIN id other-id"
  differ   | "DIFFER id other-id"
  separate | "SEPARATE id"
  accept   | "ACCEPT"
  commit   | "COMMIT"
  rollback | "ROLLBACK"
  export   | "EXPORT [mark]"
  next     | "NEXT 1-100"
}

// Returns the token in a connection's first line.
pub fn parse_login(line: [u8]) -> Text? {
  match (try line.utf8()).words().list() {
    [verb, token] if verb.equals_no_case_ascii("LOGIN") => Text(token)
    else => none
  }
}

pub fn parse(line: [u8]) -> Request {
  text = line.utf8() else fail Rejection.bad_request("a request must be UTF-8")
  (first, rest) = text.trim().cut(' ')
  verb = Verb.from_name(first.lower_ascii()) else fail Rejection.unknown_command
  parse_arguments(verb, rest else "") else fail Rejection.bad_request("usage: {verb.usage}")
}

fn parse_arguments(verb: Verb, arguments: Str) -> Request? {
  words = arguments.words().list()
  match (verb, words[..]) {
    (:trust, [system, trust]) =>
      :set_trust(try SystemName.of(system), try Trust.of(try trust.parse_digits(10)))
    (:systems, []) => :list_systems
    (:add, [_, ..]) => :add_sources(parse_sources(arguments))
    (:source, [id]) => :source(try SourceId.of(id))
    (:show, [id]) => :show(try SourceId.of(id))
    (:cursor, []) => :open_cursor(0)
    (:cursor, [score]) => :open_cursor(try Percent.of(try score.parse_digits(10)))
    (:fetch, [count]) => :fetch(try ReplySize.of(try count.parse_digits(10)))
    (:begin, []) => :begin
    (:join, [a, b]) if a != b => :join(try SourceId.of(a), try SourceId.of(b))
    (:differ, [a, b]) if a != b => :differ(try SourceId.of(a), try SourceId.of(b))
    (:separate, [id]) => :separate(try SourceId.of(id))
    (:accept, []) => :accept
    (:commit, []) => :commit
    (:rollback, []) => :rollback
    (:export, []) => :export(0)
    // A number that's too long to hold is still higher than any mark, and is refused as that.
    (:export, [mark]) => :export(try mark.bytes.parse_size_clamped())
    (:next, [count]) => :next(try ReplySize.of(try count.parse_digits(10)))
    else => none
  }
}

// An unknown field is refused, since dropping it would lose part of the original.
fn parse_sources(text: Str) -> List<Source> {
  // allow(mass-assignment): a source is stored just as its importer sent it.
  batch = json.decode_strict<List<Source>>(text) catch e { fail Rejection.bad_request("{e}") }
  if batch.size > max_batch_size {
    fail Rejection.bad_request("send at most {max_batch_size} sources at a time")
  }

  batch
}
