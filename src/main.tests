// What the tests in scenes/ share. Each of those runs the real main on a simulated network, disk
// and clock.
import json
import server/scenarios { close, power_loss, start, write_bytes }
import ./combined
import ./offers
import ./samples { sample }
import ./sources { Field, Source, SourceId, Value }

// ## Running the server

// Starts the server, and signs in Ann and Bob on connections with their names.
pub fn with_server(scenario: fn()) {
  reviewers = "REVIEWERS=ann:ann-0123456789abcdef,bob:bob-0123456789abcdef"
  scenarios.run(main, settings: ["--listen", "127.0.0.1:8090", reviewers], () => {
    sign_in_both()
    scenario()
  })
}

fn sign_in_both() {
  for name in ["ann", "bob"] {
    expect send(name, "LOGIN {name}-0123456789abcdef") == "OK \"{name}\""
  }
}

pub fn restart_after_power_loss() {
  power_loss()
  restart()
}

pub fn restart() {
  for name in ["ann", "bob"] { close(name) }
  start([])
  sign_in_both()
}

// ## Sending requests

// Sends a request on the named connection, which stays open. Returns the reply, which is empty if
// there wasn't one.
pub fn send(connection: Str, request: Str) -> Text {
  write_bytes(connection, "{request}\n", 10s).bytes().utf8_lossy().trim_end()
}

pub fn send_all(connection: Str, requests: [Str]) {
  for request in requests { expect send(connection, request).starts_with("OK") }
}

// This is written by hand, so that what a test expects doesn't come from the server's own encoder.
pub fn as_json(source: Source) -> Text {
  var members: List<(Text, Text)> = [
    ("id", source.id),
    ("system", source.system),
    ("updated", "{source.updated}"),
  ]
  for field in Field.all {
    if source.value_of(field) is some(value) { members.push((field.name, value)) }
  }

  "\{{members.map(((name, value)) => "\"{name}\":{json.quote(value)}").join(",")}}"
}

pub fn as_json_list(batch: [Source]) -> Text {
  "[{batch.map(source => as_json(source)).join(",")}]"
}

pub fn add_request(batch: [Source]) -> Text { "ADD {as_json_list(batch)}" }

// ## Reading replies

// The ids in the record that this connection sees, as in "a b".
pub fn sources_of(connection: Str, id: Str) -> Text {
  reply = send(connection, "SHOW {id}").trim_prefix("OK ")
  json.decode<combined.Combined>(reply).sources.join(" ")
}

// The next pairs, each as in "100 a b".
pub fn fetch(connection: Str, count: Int) -> List<Text> {
  found = json.decode<List<offers.Offer>>(send(connection, "FETCH {count}").trim_prefix("OK "))
  found.map(offer => "{offer.score} {offer.a.id} {offer.b.id}")
}

// Sends an EXPORT, and returns its mark.
pub fn mark_of(connection: Str, request: Str) -> Int {
  json.decode<Int>(send(connection, request).trim_prefix("OK "))
}

pub fn next_records(connection: Str, count: Int) -> List<combined.Combined> {
  json.decode<List<combined.Combined>>(send(connection, "NEXT {count}").trim_prefix("OK "))
}

// The next records, as in "a+b c".
pub fn next_ids(connection: Str, count: Int = 100) -> Text {
  next_records(connection, count).map(record => record.sources.join("+")).join(" ")
}

// What Bob's export of the changes since that mark lists.
pub fn changed_since(mark: Int) -> Text {
  send_all("bob", ["EXPORT {mark}"])
  next_ids("bob")
}

// ## Sources to start from

// Ann registers the systems that the batch comes from, and imports it.
pub fn import_sources(batch: [Source]) {
  for (system, trust) in [("billing", 90), ("crm", 50), ("shop", 40)] {
    if batch.any(source => source.system == system) { send_all("ann", ["TRUST {system} {trust}"]) }
  }

  send_all("ann", [add_request(batch)])
}

// Starts the server with these sources.
pub fn with_sources(batch: [Source], scenario: fn()) {
  with_server(() => {
    import_sources(batch)
    scenario()
  })
}

pub fn pat(id: SourceId) -> Source { sample(id, "Pat") }

pub const a_to_d: List<Source> = [pat("a"), pat("b"), pat("c"), pat("d")]

// Starts the server with the sources a to d, of which a and b are merged.
pub fn with_merged_pair(scenario: fn()) {
  with_sources(a_to_d, () => {
    send_all("ann", ["BEGIN", "JOIN a b", "COMMIT"])
    scenario()
  })
}

// Three spellings of one customer, and somebody else.
pub const duplicates: List<Source> = [
  sample("a", "R. Fischer", "12 Elm St"),
  sample("b", "Robert Fischer", "12 Elm Street", "212 555 0100"),
  sample("c", "FISCHER, Bob", "12 elm st.", "(212) 555-0100"),
  sample("d", "Ann Lee", "7 Oak Road"),
]

pub fn from_shop(id: SourceId, name: Value, address: Value?, phone: Value?) -> Source {
  sample(id, name, address, phone, system: "shop", updated: "2024-06-09")
}

pub fn at_home(id: SourceId, name: Value) -> Source {
  from_shop(id, name, "7 Oak Rd", "212 555 0100")
}
