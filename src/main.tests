// These tests run the real main on a simulated network, disk and clock.
import json
import tasks
import server/scenarios {
  checkpoint, close, power_loss, send_sigterm, set_disk_fault, start, wait, write_bytes,
}
import ./combined
import ./offers
import ./samples { sample }
import ./sources { Field, Source, SourceId, Value }

with scenarios

// ## Running the server

// Starts the server, and signs in Ann and Bob on connections with their names.
pub fn with_server(scenario: fn()) {
  reviewers = "REVIEWERS=ann:ann-0123456789abcdef,bob:bob-0123456789abcdef"
  scenarios.run(main, settings: ["--listen", "127.0.0.1:8090", reviewers], () => {
    sign_in_both()
    scenario()
  })
}

fn sign_in_both() {
  for name in ["ann", "bob"] {
    expect send(name, "LOGIN {name}-0123456789abcdef") == "OK \"{name}\""
  }
}

pub fn restart_after_power_loss() {
  power_loss()
  restart()
}

pub fn restart() {
  for name in ["ann", "bob"] { close(name) }
  start([])
  sign_in_both()
}

// ## Sending requests

// Sends a request on the named connection, which stays open. Returns the reply, which is empty if
// there wasn't one.
pub fn send(connection: Str, request: Str) -> Text {
  write_bytes(connection, "{request}\n", 10s).bytes().utf8_lossy().trim_end()
}

pub fn send_all(connection: Str, requests: [Str]) {
  for request in requests { expect send(connection, request).starts_with("OK") }
}

// This is written by hand, so that what a test expects doesn't come from the server's own encoder.
pub fn as_json(source: Source) -> Text {
  var members: List<(Text, Text)> = [
    ("id", source.id),
    ("system", source.system),
    ("updated", "{source.updated}"),
  ]
  for field in Field.all {
    if source.value_of(field) is some(value) { members.push((field.name, value)) }
  }

  "\{{members.map(((name, value)) => "\"{name}\":{json.quote(value)}").join(",")}}"
}

pub fn as_json_list(batch: [Source]) -> Text {
  "[{batch.map(source => as_json(source)).join(",")}]"
}

pub fn add_request(batch: [Source]) -> Text { "ADD {as_json_list(batch)}" }

// ## Reading replies

// The ids in the record that this connection sees, as in "a b".
pub fn sources_of(connection: Str, id: Str) -> Text {
  reply = send(connection, "SHOW {id}").trim_prefix("OK ")
  json.decode<combined.Combined>(reply).sources.join(" ")
}

// The next pairs, each as in "100 a b".
pub fn fetch(connection: Str, count: Int) -> List<Text> {
  found = json.decode<List<offers.Offer>>(send(connection, "FETCH {count}").trim_prefix("OK "))
  found.map(offer => "{offer.score} {offer.a.id} {offer.b.id}")
}

// Sends an EXPORT, and returns its mark.
pub fn mark_of(connection: Str, request: Str) -> Int {
  json.decode<Int>(send(connection, request).trim_prefix("OK "))
}

pub fn next_page(connection: Str, count: Int) -> List<combined.Combined> {
  json.decode<List<combined.Combined>>(send(connection, "NEXT {count}").trim_prefix("OK "))
}

// The next records, as in "a+b c".
pub fn next_ids(connection: Str, count: Int = 100) -> Text {
  next_page(connection, count).map(record => record.sources.join("+")).join(" ")
}

// What Bob's export of the changes since that mark lists.
pub fn changed_since(mark: Int) -> Text {
  send_all("bob", ["EXPORT {mark}"])
  next_ids("bob")
}

// ## Sources to start from

// Ann registers the systems that the batch comes from, and imports it.
pub fn import_sources(batch: [Source]) {
  for (system, trust) in [("billing", 90), ("crm", 50), ("shop", 40)] {
    if batch.any(source => source.system == system) { send_all("ann", ["TRUST {system} {trust}"]) }
  }

  send_all("ann", [add_request(batch)])
}

// Starts the server with these sources.
pub fn with_sources(batch: [Source], scenario: fn()) {
  with_server(() => {
    import_sources(batch)
    scenario()
  })
}

pub fn pat(id: SourceId) -> Source { sample(id, "Pat") }

pub const a_to_d: List<Source> = [pat("a"), pat("b"), pat("c"), pat("d")]

// Starts the server with the sources a to d, of which a and b are merged.
pub fn with_merged_pair(scenario: fn()) {
  with_sources(a_to_d, () => {
    send_all("ann", ["BEGIN", "JOIN a b", "COMMIT"])
    scenario()
  })
}

// Three spellings of one customer, and somebody else.
pub const duplicates: List<Source> = [
  sample("a", "R. Fischer", "12 Elm St"),
  sample("b", "Robert Fischer", "12 Elm Street", "212 555 0100"),
  sample("c", "FISCHER, Bob", "12 elm st.", "(212) 555-0100"),
  sample("d", "Ann Lee", "7 Oak Road"),
]

// Their pairs are a1/a2, b1/b2, c1/c2, c1/c3 and c2/c3.
pub const queue: List<Source> = copies(["a1", "a2"], "Ann Lee", "7 Oak Rd", "212 555 0100")
  + copies(["b1", "b2"], "Bob Ray", "12 Elm St", "312 555 0177")
  + copies(["c1", "c2", "c3"], "Cy Young", "40 Pine Ave", "415 555 0142")

fn copies(ids: [Text], name: Value, address: Value, phone: Value) -> List<Source> {
  ids.map(id => sample(id, name, address, phone, system: "shop", updated: "2024-06-09"))
}

// ## Connections

test "nothing is run for a client without a reviewer's token" {
  with_server(() => {
    first_line = each("SYSTEMS", "LOGIN", "LOGIN ann", "LOGIN ann-0123456789abcdeX", "")
    reply = write_bytes("stranger", "{first_line}\nTRUST crm 5\n", 1s)
    expect reply.bytes() == "ERR not_signed_in begin with LOGIN and a reviewer's token\n"
    expect reply.is_closed()
    expect send("ann", "SYSTEMS") == "OK \{}"
  })
}

test "a malformed request is explained, and the connection stays open" {
  with_server(() => {
    for request in ["TRUST", "TRUST crm 101", "TRUST crm -1", "TRUST é 5", "TRUST crm 5 6"] {
      expect send("ann", request) == "ERR bad_request usage: TRUST system 0-100"
    }

    expect send("ann", "systems") == "OK \{}"
  })
}

test "a shutdown doesn't wait for an idle client" {
  with_server(() => {
    expect send("ann", "TRUST crm 5") == "OK"
    since = checkpoint()
    send_sigterm()
    expect since.exit_codes() == [0]
    expect checkpoint().at - since.at < 1000
  })
}

// ## Systems

test "a confirmed trust level survives a power failure, and a refused one isn't kept" {
  with_server(() => {
    expect send("ann", "TRUST crm 50") == "OK"
    set_disk_fault(:full)
    expect send("ann", "TRUST crm 60").starts_with("ERR not_saved ")
    set_disk_fault(:ok)

    restart_after_power_loss()
    expect send("bob", "SYSTEMS") == `OK {"crm":50}`
  })
}

// ## Sources

test "a source reads back exactly, and sending it again adds nothing" {
  with_server(() => {
    source = `{"id":"a","system":"crm","updated":"2020-01-01","name":"  José\nO'Neil ","phone":""}`
    expect send("ann", "TRUST crm 50") == "OK"
    expect send("ann", "ADD [{source}]") == "OK 1"
    expect send("ann", "ADD [{source}, {as_json(pat("b"))}]") == "OK 1"
    restart_after_power_loss()
    expect send("bob", "SOURCE a") == "OK {source}"
  })
}

test "one bad source stops its whole batch" {
  with_server(() => {
    expect send("ann", "TRUST crm 50") == "OK"
    expect send("ann", add_request([pat("a")])) == "OK 1"
    good = as_json(pat("c"))
    for (bad, code) in [
      (as_json(sample("a", "Sam")), "id_taken"),
      (as_json(sample("new", "Sam")), "id_taken"),
      (good.replace("crm", "shop"), "no_system"),
      (good.replace("2020-01-01", "9999-12-31"), "future_date"),
      (good.replace("2020-01-01", "2020-02-30"), "bad_request"),
      (good.replace(`"c"`, `"c d"`), "bad_request"),
      (good.replace(`"name":"Pat"`, `"fax\nOK":"1"`), "bad_request"),
      (good.replace("Pat", "x".repeat(501)), "bad_request"),
      (List.filled_by(100, i => as_json(pat("c{i}"))).join(","), "bad_request"),
    ] {
      reply = send("ann", "ADD [{as_json(pat("new"))},{bad}]")
      expect reply.starts_with("ERR {code} ") and reply.lines().size == 1
      expect send("ann", "SOURCE new") == "ERR no_source new hasn't been imported"
    }
  })
}

test "when two reviewers import different sources under one id, only one succeeds" {
  with_server(() => {
    expect send("ann", "TRUST crm 50") == "OK"
    replies = simulate(only: [], () => tasks.map(["ann", "bob"], name => {
      send(name, add_request([sample("a", name)]))
    }))

    expect replies.sorted() == ["ERR id_taken a was imported with other contents", "OK 1"]
  })
}

// ## Transactions

test "decisions are private until they're committed" {
  with_sources(a_to_d, () => {
    send_all("ann", ["BEGIN", "JOIN a b", "DIFFER a c"])
    expect sources_of("ann", "a") == "a b" and sources_of("bob", "a") == "a"
    send_all("bob", ["BEGIN", "JOIN a c", "ROLLBACK", "BEGIN"])

    expect send("ann", "COMMIT") == "OK 2"
    expect sources_of("bob", "a") == "a"  // He still sees the data as it was at his BEGIN.
    send_all("bob", ["ROLLBACK"])
    expect sources_of("bob", "a") == "a b"
  })
}

test "a transaction is rolled back when its connection ends" {
  with_sources(a_to_d, () => {
    send_all("ann", ["BEGIN", "JOIN a b"])
    close("ann")
    send_all("ann", ["LOGIN ann-0123456789abcdef"])
    expect sources_of("ann", "a") == "a"
  })
}

test "a transaction outlasts a pause for thought, but not half an hour of silence" {
  with_sources(a_to_d, () => {
    send_all("ann", ["BEGIN", "JOIN a b"])
    send_all("bob", ["BEGIN", "JOIN c d"])
    wait(29m)
    expect send("ann", "COMMIT") == "OK 1"
    wait(2m)
    expect write_bytes("bob", "", 1s).is_closed()
    expect sources_of("ann", "c") == "c"
  })
}

test "a refused request leaves the transaction as it was" {
  with_sources(a_to_d, () => {
    for request in ["JOIN a b", "DIFFER a b", "COMMIT", "ROLLBACK"] {
      expect send("ann", request) == "ERR no_transaction send BEGIN first"
    }

    send_all("ann", ["BEGIN", "JOIN a b", "DIFFER b c"])
    for request in ["BEGIN", "TRUST crm 1", "ADD []"] {
      expect send("ann", request) == "ERR in_transaction send COMMIT or ROLLBACK first"
    }

    expect send("ann", "JOIN a c") == "ERR different ann declared c and b different"
    expect send("ann", "DIFFER a b") == "ERR together a and b are in the same record"
    expect send("ann", "JOIN a z") == "ERR no_source z hasn't been imported"
    expect send("ann", "DIFFER z a") == "ERR no_source z hasn't been imported"
    for typo in ["JION a d", ""] {
      expect send("ann", typo) == "ERR unknown_command that isn't a command"
    }

    expect send("ann", "JOIN a a") == "ERR bad_request usage: JOIN id other-id"
    expect send("ann", "COMMIT") == "OK 2"
  })
}

test "joins that agree both commit, and add up" {
  with_sources(a_to_d, () => {
    send_all("ann", ["BEGIN", "JOIN a b"])
    send_all("bob", ["BEGIN", "JOIN b c", "JOIN a b", "COMMIT"])
    expect send("ann", "COMMIT") == "OK 1"
    expect sources_of("ann", "a") == "a b c"
  })
}

test "a commit that would chain a declared pair together is refused whole" {
  with_sources(a_to_d, () => {
    send_all("ann", ["BEGIN", "DIFFER a d", "JOIN a b"])
    send_all("bob", ["BEGIN", "JOIN b c", "DIFFER a c", "COMMIT"])
    expect send("ann", "COMMIT") == "ERR conflict decision 2: bob declared a and c different"
    expect sources_of("ann", "a") == "a"
    send_all("ann", ["BEGIN", "JOIN a d"])
  })
}

test "of two contradictory commits at once, exactly one succeeds" {
  with_sources(a_to_d, () => {
    send_all("ann", ["BEGIN", "JOIN a b", "JOIN b c"])
    send_all("bob", ["BEGIN", "DIFFER a c"])
    replies = simulate(only: [], () => tasks.map(["ann", "bob"], name => send(name, "COMMIT")))
    if sources_of("ann", "a") == "a b c" {
      expect replies == ["OK 2", "ERR conflict decision 1: a and c are in the same record"]
    } else {
      expect replies == ["ERR conflict decision 2: bob declared c and a different", "OK 1"]
      expect sources_of("ann", "a") == "a"
    }
  })
}

test "a commit that couldn't be saved stays private, and can be tried again" {
  with_sources(a_to_d, () => {
    send_all("ann", ["BEGIN", "JOIN a b"])
    set_disk_fault(:full)
    expect send("ann", "COMMIT").starts_with("ERR not_saved ")
    expect sources_of("bob", "a") == "a"
    set_disk_fault(:ok)
    expect send("ann", "COMMIT") == "OK 1"
    expect sources_of("bob", "a") == "a b"
  })
}

test "a commit whose sync fails isn't called unsaved, and ends the transaction" {
  with_sources(a_to_d, () => {
    send_all("ann", ["BEGIN", "JOIN a b"])
    set_disk_fault(:error)
    expect send("ann", "COMMIT").starts_with("ERR maybe_saved ")
    expect send("ann", "COMMIT") == "ERR no_transaction send BEGIN first"
  })
}

// This runs many times, with a crash, a power loss or a bad disk at each write and sync in turn.
test "whatever fails, a commit is saved whole or not at all, and a confirmed one is kept" {
  with_sources(a_to_d, () => {
    send_all("ann", ["BEGIN", "JOIN a b", "DIFFER c d"])
    reply = simulate(() => send("ann", "COMMIT"))

    send_all("later", ["LOGIN bob-0123456789abcdef", "BEGIN"])
    is_joined = sources_of("later", "a") == "a b"
    is_declared = send("later", "JOIN c d").starts_with("ERR different ")
    expect is_joined == is_declared
    if reply == "OK 2" { expect is_joined }
    if reply.starts_with("ERR not_saved ") { expect not is_joined }
  })
}

// ## Separating

test "separating a record restores its sources exactly, even after a restart" {
  originals = [
    sample("a", " PAT  lée ", phone: ""),
    sample("b", "Pat Lee", "1 Elm St", email: "pat@example.com"),
    sample("c", phone: "555 0100", updated: "2021-01-01"),
  ]
  with_sources(originals, () => {
    records_before = ["a", "b", "c"].map(id => send("ann", "SHOW {id}"))
    send_all("ann", ["BEGIN", "JOIN c a", "JOIN b a", "COMMIT"])

    restart_after_power_loss()
    send_all("bob", ["BEGIN"])
    expect send("bob", "SEPARATE c") == "OK {as_json_list(originals)}"
    expect send("bob", "SEPARATE c") == "ERR not_merged c is on its own"
    expect send("bob", "SEPARATE z") == "ERR no_source z hasn't been imported"
    expect sources_of("ann", "a") == "a b c"
    expect send("bob", "COMMIT") == "OK 1"

    restart_after_power_loss()
    expect ["a", "b", "c"].map(id => send("ann", "SHOW {id}")) == records_before
  })
}

// The same faults as for a join, since a separation removes rows where a join adds them.
test "whatever fails, a source is taken out whole or not at all, and stays out once confirmed" {
  with_sources(a_to_d, () => {
    send_all("ann", ["BEGIN", "JOIN a b", "JOIN b c", "COMMIT"])
    send_all("ann", ["BEGIN", "SEPARATE a", "JOIN b c"])
    reply = simulate(() => send("ann", "COMMIT"))

    // An unanswered commit may still be on its way to the disk, so read from one snapshot.
    send_all("later", ["LOGIN bob-0123456789abcdef", "BEGIN"])
    records = ["a", "b", "c"].map(id => sources_of("later", id))
    is_saved = records == ["a", "b c", "b c"]
    expect is_saved or records.all(record => record == "a b c")
    if reply == "OK 2" { expect is_saved }
    if reply.starts_with("ERR not_saved ") { expect not is_saved }
  })
}

test "one source is taken out by separating the record and joining the rest again" {
  with_sources(a_to_d, () => {
    send_all("ann", ["BEGIN", "JOIN a b", "JOIN b c", "COMMIT"])
    send_all("bob", ["BEGIN", "SEPARATE a", "JOIN a b", "DIFFER a c", "COMMIT"])
    expect sources_of("ann", "a") == "a b" and sources_of("ann", "c") == "c"
  })
}

test "a separation doesn't undo a join that its reviewer never saw" {
  with_sources(a_to_d, () => {
    send_all("ann", ["BEGIN", "JOIN a b", "COMMIT", "BEGIN", "SEPARATE a"])
    send_all("bob", ["BEGIN", "JOIN b c", "COMMIT"])
    expect send("ann", "COMMIT") == "ERR conflict decision 1: bob has joined b since you began"
    expect sources_of("ann", "a") == "a b c"
  })
}

test "a join doesn't redo a merge that was made and undone in the meantime" {
  with_sources(a_to_d, () => {
    send_all("ann", ["BEGIN", "JOIN a b"])
    send_all("bob", ["BEGIN", "JOIN a b", "COMMIT", "BEGIN", "SEPARATE b", "COMMIT"])
    expect send("ann", "COMMIT") == "ERR conflict decision 1: bob has separated a since you began"
    send_all("ann", ["BEGIN", "JOIN a b", "COMMIT"])
  })
}

test "a join doesn't put a separated record back together through other sources" {
  with_merged_pair(() => {
    send_all("ann", ["BEGIN", "JOIN c d"])
    send_all("bob", ["BEGIN", "SEPARATE a", "JOIN a c", "JOIN b d", "COMMIT"])
    expect send("ann", "COMMIT") == "ERR conflict decision 1: bob has separated a since you began"
    expect sources_of("ann", "a") == "a c" and sources_of("ann", "b") == "b d"

    send_all("ann", ["BEGIN", "JOIN c d", "COMMIT"])  // Now she has seen what she's joining.
    expect sources_of("bob", "a") == "a b c d"
  })
}

test "a separation isn't undone by a join that its reviewer never saw" {
  with_merged_pair(() => {
    send_all("bob", ["BEGIN", "SEPARATE a", "JOIN a c", "JOIN b d"])
    send_all("ann", ["BEGIN", "JOIN c d", "COMMIT"])
    expect send("bob", "COMMIT")
      == "ERR conflict decision 1: a join since you began would put a and b back together"
    expect sources_of("bob", "a") == "a b" and sources_of("bob", "c") == "c d"
  })
}

test "a join may reach one half of a separated record, or halves that are together again" {
  with_merged_pair(() => {
    send_all("ann", ["BEGIN", "JOIN c d"])
    send_all("bob", ["BEGIN", "SEPARATE a", "JOIN a c"])
    is_rejoined = each(false, true)
    if is_rejoined { send_all("bob", ["JOIN b d", "JOIN a b"]) }
    send_all("bob", ["COMMIT"])
    expect send("ann", "COMMIT") == "OK 1"
    expect sources_of("ann", "a") == if is_rejoined { "a b c d" } else { "a c d" }
  })
}

test "a separation doesn't bind transactions that begin after it" {
  with_merged_pair(() => {
    send_all("ann", ["BEGIN", "SEPARATE a", "COMMIT", "BEGIN", "JOIN a c"])
    send_all("bob", ["BEGIN", "JOIN c b", "COMMIT"])
    expect send("ann", "COMMIT") == "OK 1"
    expect sources_of("ann", "a") == "a b c"
  })
}

test "a join across two unrelated separations conflicts, and a retry gets through" {
  with_merged_pair(() => {
    send_all("ann", [add_request([pat("x"), pat("y")]), "BEGIN", "JOIN c d", "COMMIT"])
    send_all("ann", ["BEGIN", "JOIN x y"])
    send_all("bob", ["BEGIN", "SEPARATE a", "SEPARATE c", "JOIN a x", "JOIN c y", "COMMIT"])
    expect send("ann", "COMMIT") == "ERR conflict decision 1: bob has separated a since you began"
    send_all("ann", ["BEGIN", "JOIN x y", "COMMIT"])
  })
}

test "a declaration outlasts a separation of its record, and binds just the sources that it names" {
  with_merged_pair(() => {
    send_all("ann", ["BEGIN", "DIFFER a c"])
    send_all("bob", ["BEGIN", "SEPARATE a", "JOIN b c", "COMMIT"])
    expect send("ann", "COMMIT") == "OK 1"
    expect sources_of("bob", "b") == "b c"
    send_all("bob", ["BEGIN"])
    expect send("bob", "JOIN a c") == "ERR different ann declared a and c different"
  })
}

test "two reviewers may separate the same record" {
  with_sources(a_to_d, () => {
    send_all("ann", ["BEGIN", "JOIN a b", "COMMIT", "BEGIN", "SEPARATE a"])
    send_all("bob", ["BEGIN", "SEPARATE b", "COMMIT"])
    expect send("ann", "COMMIT") == "OK 1"
  })
}

test "of a join and a separation of one record at once, exactly one succeeds" {
  with_sources(a_to_d, () => {
    send_all("ann", ["BEGIN", "JOIN a b", "COMMIT", "BEGIN", "SEPARATE a"])
    send_all("bob", ["BEGIN", "JOIN b c"])
    replies = simulate(only: [], () => tasks.map(["ann", "bob"], name => send(name, "COMMIT")))
    expect replies.count(reply => reply.starts_with("ERR conflict ")) == 1
    expect sources_of("ann", "b") == if replies[0] == "OK 1" { "b" } else { "a b c" }
  })
}

test "of a separation and a join that would undo it at once, exactly one succeeds" {
  with_merged_pair(() => {
    send_all("ann", ["BEGIN", "JOIN c d"])
    send_all("bob", ["BEGIN", "SEPARATE a", "JOIN a c", "JOIN b d"])
    replies = simulate(only: [], () => tasks.map(["ann", "bob"], name => send(name, "COMMIT")))
    expect replies.count(reply => reply.starts_with("ERR conflict ")) == 1
    expect sources_of("ann", "a") == if replies[0] == "OK 1" { "a b" } else { "a c" }
  })
}
