// These tests run the real main on a simulated network, disk and clock.
import json
import tasks
import server/scenarios {
  checkpoint, close, power_loss, send_sigterm, set_disk_fault, start, wait, write_bytes,
}
import ./combined
import ./offers
import ./samples { sample }
import ./sources { Field, Source, SourceId, Value }

with scenarios

// ## Running the server

// Starts the server, and signs in Ann and Bob on connections with their names.
pub fn with_server(scenario: fn()) {
  reviewers = "REVIEWERS=ann:ann-0123456789abcdef,bob:bob-0123456789abcdef"
  scenarios.run(main, settings: ["--listen", "127.0.0.1:8090", reviewers], () => {
    sign_in_both()
    scenario()
  })
}

fn sign_in_both() {
  for name in ["ann", "bob"] {
    expect send(name, "LOGIN {name}-0123456789abcdef") == "OK \"{name}\""
  }
}

pub fn restart_after_power_loss() {
  power_loss()
  restart()
}

pub fn restart() {
  for name in ["ann", "bob"] { close(name) }
  start([])
  sign_in_both()
}

// ## Sending requests

// Sends a request on the named connection, which stays open. Returns the reply, which is empty if
// there wasn't one.
pub fn send(connection: Str, request: Str) -> Text {
  write_bytes(connection, "{request}\n", 10s).bytes().utf8_lossy().trim_end()
}

pub fn send_all(connection: Str, requests: [Str]) {
  for request in requests { expect send(connection, request).starts_with("OK") }
}

// This is written by hand, so that what a test expects doesn't come from the server's own encoder.
fn as_json(source: Source) -> Text {
  var members: List<(Text, Text)> = [
    ("id", source.id),
    ("system", source.system),
    ("updated", "{source.updated}"),
  ]
  for field in Field.all {
    if source.value_of(field) is some(value) { members.push((field.name, value)) }
  }

  "\{{members.map(((name, value)) => "\"{name}\":{json.quote(value)}").join(",")}}"
}

fn as_json_list(batch: [Source]) -> Text { "[{batch.map(source => as_json(source)).join(",")}]" }

pub fn add_request(batch: [Source]) -> Text { "ADD {as_json_list(batch)}" }

// ## Reading replies

// The ids in the record that this connection sees, as in "a b".
pub fn sources_of(connection: Str, id: Str) -> Text {
  reply = send(connection, "SHOW {id}").trim_prefix("OK ")
  json.decode<combined.Combined>(reply).sources.join(" ")
}

// The next pairs, each as in "100 a b".
pub fn fetch(connection: Str, count: Int) -> List<Text> {
  found = json.decode<List<offers.Offer>>(send(connection, "FETCH {count}").trim_prefix("OK "))
  found.map(offer => "{offer.score} {offer.a.id} {offer.b.id}")
}

// Sends an EXPORT, and returns its mark.
pub fn mark_of(connection: Str, request: Str) -> Int {
  json.decode<Int>(send(connection, request).trim_prefix("OK "))
}

pub fn next_page(connection: Str, count: Int) -> List<combined.Combined> {
  json.decode<List<combined.Combined>>(send(connection, "NEXT {count}").trim_prefix("OK "))
}

// The next records, as in "a+b c".
pub fn next_ids(connection: Str, count: Int = 100) -> Text {
  next_page(connection, count).map(record => record.sources.join("+")).join(" ")
}

// What Bob's export of the changes since that mark lists.
pub fn changed_since(mark: Int) -> Text {
  send_all("bob", ["EXPORT {mark}"])
  next_ids("bob")
}

// ## Sources to start from

// Ann registers the systems that the batch comes from, and imports it.
pub fn import_sources(batch: [Source]) {
  for (system, trust) in [("billing", 90), ("crm", 50), ("shop", 40)] {
    if batch.any(source => source.system == system) { send_all("ann", ["TRUST {system} {trust}"]) }
  }

  send_all("ann", [add_request(batch)])
}

// Starts the server with these sources.
pub fn with_sources(batch: [Source], scenario: fn()) {
  with_server(() => {
    import_sources(batch)
    scenario()
  })
}

pub fn pat(id: SourceId) -> Source { sample(id, "Pat") }

pub const a_to_d: List<Source> = [pat("a"), pat("b"), pat("c"), pat("d")]

// Starts the server with the sources a to d, of which a and b are merged.
pub fn with_merged_pair(scenario: fn()) {
  with_sources(a_to_d, () => {
    send_all("ann", ["BEGIN", "JOIN a b", "COMMIT"])
    scenario()
  })
}

// Three spellings of one customer, and somebody else.
pub const duplicates: List<Source> = [
  sample("a", "R. Fischer", "12 Elm St"),
  sample("b", "Robert Fischer", "12 Elm Street", "212 555 0100"),
  sample("c", "FISCHER, Bob", "12 elm st.", "(212) 555-0100"),
  sample("d", "Ann Lee", "7 Oak Road"),
]

// Their pairs are a1/a2, b1/b2, c1/c2, c1/c3 and c2/c3.
pub const queue: List<Source> = copies(["a1", "a2"], "Ann Lee", "7 Oak Rd", "212 555 0100")
  + copies(["b1", "b2"], "Bob Ray", "12 Elm St", "312 555 0177")
  + copies(["c1", "c2", "c3"], "Cy Young", "40 Pine Ave", "415 555 0142")

fn copies(ids: [Text], name: Value, address: Value, phone: Value) -> List<Source> {
  ids.map(id => sample(id, name, address, phone, system: "shop", updated: "2024-06-09"))
}

// ## Connections

test "nothing is run for a client without a reviewer's token" {
  with_server(() => {
    first_line = each("SYSTEMS", "LOGIN", "LOGIN ann", "LOGIN ann-0123456789abcdeX", "")
    reply = write_bytes("stranger", "{first_line}\nTRUST crm 5\n", 1s)
    expect reply.bytes() == "ERR not_signed_in begin with LOGIN and a reviewer's token\n"
    expect reply.is_closed()
    expect send("ann", "SYSTEMS") == "OK \{}"
  })
}

test "a malformed request is explained, and the connection stays open" {
  with_server(() => {
    for request in ["TRUST", "TRUST crm 101", "TRUST crm -1", "TRUST é 5", "TRUST crm 5 6"] {
      expect send("ann", request) == "ERR bad_request usage: TRUST system 0-100"
    }

    expect send("ann", "systems") == "OK \{}"
  })
}

test "a shutdown doesn't wait for an idle client" {
  with_server(() => {
    expect send("ann", "TRUST crm 5") == "OK"
    since = checkpoint()
    send_sigterm()
    expect since.exit_codes() == [0]
    expect checkpoint().at - since.at < 1000
  })
}

// ## Systems

test "a confirmed trust level survives a power failure, and a refused one isn't kept" {
  with_server(() => {
    expect send("ann", "TRUST crm 50") == "OK"
    set_disk_fault(:full)
    expect send("ann", "TRUST crm 60").starts_with("ERR not_saved ")
    set_disk_fault(:ok)

    restart_after_power_loss()
    expect send("bob", "SYSTEMS") == `OK {"crm":50}`
  })
}

// ## Sources

test "a source reads back exactly, and sending it again adds nothing" {
  with_server(() => {
    source = `{"id":"a","system":"crm","updated":"2020-01-01","name":"  José\nO'Neil ","phone":""}`
    expect send("ann", "TRUST crm 50") == "OK"
    expect send("ann", "ADD [{source}]") == "OK 1"
    expect send("ann", "ADD [{source}, {as_json(pat("b"))}]") == "OK 1"
    restart_after_power_loss()
    expect send("bob", "SOURCE a") == "OK {source}"
  })
}

test "one bad source stops its whole batch" {
  with_server(() => {
    expect send("ann", "TRUST crm 50") == "OK"
    expect send("ann", add_request([pat("a")])) == "OK 1"
    good = as_json(pat("c"))
    for (bad, code) in [
      (as_json(sample("a", "Sam")), "id_taken"),
      (as_json(sample("new", "Sam")), "id_taken"),
      (good.replace("crm", "shop"), "no_system"),
      (good.replace("2020-01-01", "9999-12-31"), "future_date"),
      (good.replace("2020-01-01", "2020-02-30"), "bad_request"),
      (good.replace(`"c"`, `"c d"`), "bad_request"),
      (good.replace(`"name":"Pat"`, `"fax\nOK":"1"`), "bad_request"),
      (good.replace("Pat", "x".repeat(501)), "bad_request"),
      (List.filled_by(100, i => as_json(pat("c{i}"))).join(","), "bad_request"),
    ] {
      reply = send("ann", "ADD [{as_json(pat("new"))},{bad}]")
      expect reply.starts_with("ERR {code} ") and reply.lines().size == 1
      expect send("ann", "SOURCE new") == "ERR no_source new hasn't been imported"
    }
  })
}

test "when two reviewers import different sources under one id, only one succeeds" {
  with_server(() => {
    expect send("ann", "TRUST crm 50") == "OK"
    replies = simulate(only: [], () => tasks.map(["ann", "bob"], name => {
      send(name, add_request([sample("a", name)]))
    }))

    expect replies.sorted() == ["ERR id_taken a was imported with other contents", "OK 1"]
  })
}

// ## Combined records

test "a record that was never merged cites its one source" {
  with_server(() => {
    expect send("ann", "TRUST crm 50") == "OK"
    expect send("ann", add_request([pat("a")])) == "OK 1"
    expect send("ann", "SHOW a")
      == `OK {"sources":["a"],"name":{"value":"Pat","source":"a","system":"crm"}}`
    expect send("ann", "SHOW b") == "ERR no_source b hasn't been imported"
  })
}

// ## Transactions

test "a join shows the combined record, which follows a later change of trust" {
  with_server(() => {
    import_sources([
      sample("b1", "Pat Lee", phone: "", system: "billing", updated: "2015-05-05"),
      sample("c1", "pat lee", phone: "555 0100"),
    ])
    send_all("ann", ["BEGIN"])
    expect send("ann", "JOIN c1 b1")
      == `OK {"sources":["b1","c1"],`
        + `"name":{"value":"Pat Lee","source":"b1","system":"billing"},`
        + `"phone":{"value":"555 0100","source":"c1","system":"crm"}}`

    send_all("ann", ["COMMIT", "TRUST billing 10"])
    expect send("bob", "SHOW b1").contains(`"name":{"value":"pat lee","source":"c1",`)
  })
}

test "decisions are private until they're committed" {
  with_sources(a_to_d, () => {
    send_all("ann", ["BEGIN", "JOIN a b", "DIFFER a c"])
    expect sources_of("ann", "a") == "a b" and sources_of("bob", "a") == "a"
    send_all("bob", ["BEGIN", "JOIN a c", "ROLLBACK", "BEGIN"])

    expect send("ann", "COMMIT") == "OK 2"
    expect sources_of("bob", "a") == "a"  // He still sees the data as it was at his BEGIN.
    send_all("bob", ["ROLLBACK"])
    expect sources_of("bob", "a") == "a b"
  })
}

test "a transaction is rolled back when its connection ends" {
  with_sources(a_to_d, () => {
    send_all("ann", ["BEGIN", "JOIN a b"])
    close("ann")
    send_all("ann", ["LOGIN ann-0123456789abcdef"])
    expect sources_of("ann", "a") == "a"
  })
}

test "a transaction outlasts a pause for thought, but not half an hour of silence" {
  with_sources(a_to_d, () => {
    send_all("ann", ["BEGIN", "JOIN a b"])
    send_all("bob", ["BEGIN", "JOIN c d"])
    wait(29m)
    expect send("ann", "COMMIT") == "OK 1"
    wait(2m)
    expect write_bytes("bob", "", 1s).is_closed()
    expect sources_of("ann", "c") == "c"
  })
}

test "a refused request leaves the transaction as it was" {
  with_sources(a_to_d, () => {
    for request in ["JOIN a b", "DIFFER a b", "COMMIT", "ROLLBACK"] {
      expect send("ann", request) == "ERR no_transaction send BEGIN first"
    }

    send_all("ann", ["BEGIN", "JOIN a b", "DIFFER b c"])
    for request in ["BEGIN", "TRUST crm 1", "ADD []"] {
      expect send("ann", request) == "ERR in_transaction send COMMIT or ROLLBACK first"
    }

    expect send("ann", "JOIN a c") == "ERR different ann declared c and b different"
    expect send("ann", "DIFFER a b") == "ERR together a and b are in the same record"
    expect send("ann", "JOIN a z") == "ERR no_source z hasn't been imported"
    expect send("ann", "DIFFER z a") == "ERR no_source z hasn't been imported"
    for typo in ["JION a d", ""] {
      expect send("ann", typo) == "ERR unknown_command that isn't a command"
    }

    expect send("ann", "JOIN a a") == "ERR bad_request usage: JOIN id other-id"
    expect send("ann", "COMMIT") == "OK 2"
  })
}

test "joins that agree both commit, and add up" {
  with_sources(a_to_d, () => {
    send_all("ann", ["BEGIN", "JOIN a b"])
    send_all("bob", ["BEGIN", "JOIN b c", "JOIN a b", "COMMIT"])
    expect send("ann", "COMMIT") == "OK 1"
    expect sources_of("ann", "a") == "a b c"
  })
}

test "a commit that would chain a declared pair together is refused whole" {
  with_sources(a_to_d, () => {
    send_all("ann", ["BEGIN", "DIFFER a d", "JOIN a b"])
    send_all("bob", ["BEGIN", "JOIN b c", "DIFFER a c", "COMMIT"])
    expect send("ann", "COMMIT") == "ERR conflict decision 2: bob declared a and c different"
    expect sources_of("ann", "a") == "a"
    send_all("ann", ["BEGIN", "JOIN a d"])
  })
}

test "of two contradictory commits at once, exactly one succeeds" {
  with_sources(a_to_d, () => {
    send_all("ann", ["BEGIN", "JOIN a b", "JOIN b c"])
    send_all("bob", ["BEGIN", "DIFFER a c"])
    replies = simulate(only: [], () => tasks.map(["ann", "bob"], name => send(name, "COMMIT")))
    if sources_of("ann", "a") == "a b c" {
      expect replies == ["OK 2", "ERR conflict decision 1: a and c are in the same record"]
    } else {
      expect replies == ["ERR conflict decision 2: bob declared c and a different", "OK 1"]
      expect sources_of("ann", "a") == "a"
    }
  })
}

test "a commit that couldn't be saved stays private, and can be tried again" {
  with_sources(a_to_d, () => {
    send_all("ann", ["BEGIN", "JOIN a b"])
    set_disk_fault(:full)
    expect send("ann", "COMMIT").starts_with("ERR not_saved ")
    expect sources_of("bob", "a") == "a"
    set_disk_fault(:ok)
    expect send("ann", "COMMIT") == "OK 1"
    expect sources_of("bob", "a") == "a b"
  })
}

test "a commit whose sync fails isn't called unsaved, and ends the transaction" {
  with_sources(a_to_d, () => {
    send_all("ann", ["BEGIN", "JOIN a b"])
    set_disk_fault(:error)
    expect send("ann", "COMMIT").starts_with("ERR maybe_saved ")
    expect send("ann", "COMMIT") == "ERR no_transaction send BEGIN first"
  })
}

// This runs many times, with a crash, a power loss or a bad disk at each write and sync in turn.
test "whatever fails, a commit is saved whole or not at all, and a confirmed one is kept" {
  with_sources(a_to_d, () => {
    send_all("ann", ["BEGIN", "JOIN a b", "DIFFER c d"])
    reply = simulate(() => send("ann", "COMMIT"))

    send_all("later", ["LOGIN bob-0123456789abcdef", "BEGIN"])
    is_joined = sources_of("later", "a") == "a b"
    is_declared = send("later", "JOIN c d").starts_with("ERR different ")
    expect is_joined == is_declared
    if reply == "OK 2" { expect is_joined }
    if reply.starts_with("ERR not_saved ") { expect not is_joined }
  })
}

// ## Separating

test "separating a record restores its sources exactly, even after a restart" {
  originals = [
    sample("a", " PAT  lée ", phone: ""),
    sample("b", "Pat Lee", "1 Elm St", email: "pat@example.com"),
    sample("c", phone: "555 0100", updated: "2021-01-01"),
  ]
  with_sources(originals, () => {
    records_before = ["a", "b", "c"].map(id => send("ann", "SHOW {id}"))
    send_all("ann", ["BEGIN", "JOIN c a", "JOIN b a", "COMMIT"])

    restart_after_power_loss()
    send_all("bob", ["BEGIN"])
    expect send("bob", "SEPARATE c") == "OK {as_json_list(originals)}"
    expect send("bob", "SEPARATE c") == "ERR not_merged c is on its own"
    expect send("bob", "SEPARATE z") == "ERR no_source z hasn't been imported"
    expect sources_of("ann", "a") == "a b c"
    expect send("bob", "COMMIT") == "OK 1"

    restart_after_power_loss()
    expect ["a", "b", "c"].map(id => send("ann", "SHOW {id}")) == records_before
  })
}

// The same faults as for a join, since a separation removes rows where a join adds them.
test "whatever fails, a source is taken out whole or not at all, and stays out once confirmed" {
  with_sources(a_to_d, () => {
    send_all("ann", ["BEGIN", "JOIN a b", "JOIN b c", "COMMIT"])
    send_all("ann", ["BEGIN", "SEPARATE a", "JOIN b c"])
    reply = simulate(() => send("ann", "COMMIT"))

    // An unanswered commit may still be on its way to the disk, so read from one snapshot.
    send_all("later", ["LOGIN bob-0123456789abcdef", "BEGIN"])
    records = ["a", "b", "c"].map(id => sources_of("later", id))
    is_saved = records == ["a", "b c", "b c"]
    expect is_saved or records.all(record => record == "a b c")
    if reply == "OK 2" { expect is_saved }
    if reply.starts_with("ERR not_saved ") { expect not is_saved }
  })
}

test "one source is taken out by separating the record and joining the rest again" {
  with_sources(a_to_d, () => {
    send_all("ann", ["BEGIN", "JOIN a b", "JOIN b c", "COMMIT"])
    send_all("bob", ["BEGIN", "SEPARATE a", "JOIN a b", "DIFFER a c", "COMMIT"])
    expect sources_of("ann", "a") == "a b" and sources_of("ann", "c") == "c"
  })
}

test "a separation doesn't undo a join that its reviewer never saw" {
  with_sources(a_to_d, () => {
    send_all("ann", ["BEGIN", "JOIN a b", "COMMIT", "BEGIN", "SEPARATE a"])
    send_all("bob", ["BEGIN", "JOIN b c", "COMMIT"])
    expect send("ann", "COMMIT") == "ERR conflict decision 1: bob has joined b since you began"
    expect sources_of("ann", "a") == "a b c"
  })
}

test "a join doesn't redo a merge that was made and undone in the meantime" {
  with_sources(a_to_d, () => {
    send_all("ann", ["BEGIN", "JOIN a b"])
    send_all("bob", ["BEGIN", "JOIN a b", "COMMIT", "BEGIN", "SEPARATE b", "COMMIT"])
    expect send("ann", "COMMIT") == "ERR conflict decision 1: bob has separated a since you began"
    send_all("ann", ["BEGIN", "JOIN a b", "COMMIT"])
  })
}

test "a join doesn't put a separated record back together through other sources" {
  with_merged_pair(() => {
    send_all("ann", ["BEGIN", "JOIN c d"])
    send_all("bob", ["BEGIN", "SEPARATE a", "JOIN a c", "JOIN b d", "COMMIT"])
    expect send("ann", "COMMIT") == "ERR conflict decision 1: bob has separated a since you began"
    expect sources_of("ann", "a") == "a c" and sources_of("ann", "b") == "b d"

    send_all("ann", ["BEGIN", "JOIN c d", "COMMIT"])  // Now she has seen what she's joining.
    expect sources_of("bob", "a") == "a b c d"
  })
}

test "a separation isn't undone by a join that its reviewer never saw" {
  with_merged_pair(() => {
    send_all("bob", ["BEGIN", "SEPARATE a", "JOIN a c", "JOIN b d"])
    send_all("ann", ["BEGIN", "JOIN c d", "COMMIT"])
    expect send("bob", "COMMIT")
      == "ERR conflict decision 1: a join since you began would put a and b back together"
    expect sources_of("bob", "a") == "a b" and sources_of("bob", "c") == "c d"
  })
}

test "a join may reach one half of a separated record, or halves that are together again" {
  with_merged_pair(() => {
    send_all("ann", ["BEGIN", "JOIN c d"])
    send_all("bob", ["BEGIN", "SEPARATE a", "JOIN a c"])
    is_rejoined = each(false, true)
    if is_rejoined { send_all("bob", ["JOIN b d", "JOIN a b"]) }
    send_all("bob", ["COMMIT"])
    expect send("ann", "COMMIT") == "OK 1"
    expect sources_of("ann", "a") == if is_rejoined { "a b c d" } else { "a c d" }
  })
}

test "a separation doesn't bind transactions that begin after it" {
  with_merged_pair(() => {
    send_all("ann", ["BEGIN", "SEPARATE a", "COMMIT", "BEGIN", "JOIN a c"])
    send_all("bob", ["BEGIN", "JOIN c b", "COMMIT"])
    expect send("ann", "COMMIT") == "OK 1"
    expect sources_of("ann", "a") == "a b c"
  })
}

test "a join across two unrelated separations conflicts, and a retry gets through" {
  with_merged_pair(() => {
    send_all("ann", [add_request([pat("x"), pat("y")]), "BEGIN", "JOIN c d", "COMMIT"])
    send_all("ann", ["BEGIN", "JOIN x y"])
    send_all("bob", ["BEGIN", "SEPARATE a", "SEPARATE c", "JOIN a x", "JOIN c y", "COMMIT"])
    expect send("ann", "COMMIT") == "ERR conflict decision 1: bob has separated a since you began"
    send_all("ann", ["BEGIN", "JOIN x y", "COMMIT"])
  })
}

test "a declaration outlasts a separation of its record, and binds just the sources that it names" {
  with_merged_pair(() => {
    send_all("ann", ["BEGIN", "DIFFER a c"])
    send_all("bob", ["BEGIN", "SEPARATE a", "JOIN b c", "COMMIT"])
    expect send("ann", "COMMIT") == "OK 1"
    expect sources_of("bob", "b") == "b c"
    send_all("bob", ["BEGIN"])
    expect send("bob", "JOIN a c") == "ERR different ann declared a and c different"
  })
}

test "two reviewers may separate the same record" {
  with_sources(a_to_d, () => {
    send_all("ann", ["BEGIN", "JOIN a b", "COMMIT", "BEGIN", "SEPARATE a"])
    send_all("bob", ["BEGIN", "SEPARATE b", "COMMIT"])
    expect send("ann", "COMMIT") == "OK 1"
  })
}

test "of a join and a separation of one record at once, exactly one succeeds" {
  with_sources(a_to_d, () => {
    send_all("ann", ["BEGIN", "JOIN a b", "COMMIT", "BEGIN", "SEPARATE a"])
    send_all("bob", ["BEGIN", "JOIN b c"])
    replies = simulate(only: [], () => tasks.map(["ann", "bob"], name => send(name, "COMMIT")))
    expect replies.count(reply => reply.starts_with("ERR conflict ")) == 1
    expect sources_of("ann", "b") == if replies[0] == "OK 1" { "b" } else { "a b c" }
  })
}

test "of a separation and a join that would undo it at once, exactly one succeeds" {
  with_merged_pair(() => {
    send_all("ann", ["BEGIN", "JOIN c d"])
    send_all("bob", ["BEGIN", "SEPARATE a", "JOIN a c", "JOIN b d"])
    replies = simulate(only: [], () => tasks.map(["ann", "bob"], name => send(name, "COMMIT")))
    expect replies.count(reply => reply.starts_with("ERR conflict ")) == 1
    expect sources_of("ann", "a") == if replies[0] == "OK 1" { "a b" } else { "a c" }
  })
}

// ## Placeholders

// The name, address, phone and email of the record in the reply, each as in "b1: Ann Lee".
fn cited_fields(request: Str) -> List<Text> {
  record = json.decode<combined.Combined>(send("ann", request).trim_prefix("OK "))
  [record.name, record.address, record.phone, record.email].map(field => if field is some(cited) {
    "{cited.source}: {cited.value}"
  } else {
    "missing"
  })
}

test "a merge keeps real contact details, and a separation brings the placeholders back" {
  with_server(() => {
    b1 = sample("b1", "Ann Lee", "N/A", "999-999-9999", "none", system: "billing")
    c1 = sample("c1", "Ann Lee", "7 Oak Rd", "212 555 0100", "ann@example.com")
    import_sources([b1, c1])

    merged: List<Text> = ["b1: Ann Lee", "c1: 7 Oak Rd", "c1: 212 555 0100", "c1: ann@example.com"]
    send_all("ann", ["BEGIN"])
    expect cited_fields("JOIN b1 c1") == merged
    send_all("ann", ["COMMIT"])
    restart_after_power_loss()
    expect cited_fields("SHOW b1") == merged

    send_all("ann", ["BEGIN"])
    expect send("ann", "SEPARATE c1") == "OK {as_json_list([b1, c1])}"
    expect cited_fields("SHOW b1") == ["b1: Ann Lee", "b1: N/A", "b1: 999-999-9999", "b1: none"]
  })
}

// Imports two sources and joins them, and returns the combined record's fields.
fn joined(a: Source, b: Source) -> List<Text> {
  import_sources([a, b])
  send_all("ann", ["BEGIN"])
  cited_fields("JOIN {a.id} {b.id}")
}

test "a placeholder loses in any field, whatever its case and punctuation" {
  with_server(() => {
    b2 = sample("b2", " UNKNOWN ", "--", "(000) 000-0000", "n.a.", system: "billing")
    c2 = sample("c2", "Bo Chen", "1 Elm St", "x204", "bo@example.com")
    expect joined(b2, c2) == ["c2: Bo Chen", "c2: 1 Elm St", "c2: x204", "c2: bo@example.com"]
  })
}

test "a value that only resembles a placeholder is real" {
  with_server(() => {
    b3 = sample(
      "b3",
      "Christopher Null",
      "9999999",
      "999 999",
      "none@example.com",
      system: "billing",
    )
    c3 = sample("c3", "Chris Null", "2 Elm St", "212 555 0101", "cn@example.com")
    expect joined(b3, c3)
      == ["b3: Christopher Null", "b3: 9999999", "b3: 999 999", "b3: none@example.com"]
  })
}

test "with no real value, trust decides among blanks and placeholders alike" {
  with_server(() => {
    b4 = sample("b4", address: "", phone: "N/A", system: "billing")
    c4 = sample("c4", address: "unknown", phone: "", email: "null")
    expect joined(b4, c4) == ["missing", "b4: ", "b4: N/A", "c4: null"]
  })
}

test "an old phone number beats a recent placeholder" {
  with_server(() => {
    c5 = sample("c5", phone: "1111111", updated: "2026-01-01")
    c6 = sample("c6", phone: "111-1112", updated: "2010-01-01")
    expect joined(c5, c6) == ["missing", "missing", "c6: 111-1112", "missing"]
  })
}

// ## Cursors

test "a cursor goes from the best pair to its lowest score, and survives a bad request" {
  with_sources(duplicates, () => {
    restart_after_power_loss()
    expect send("ann", "FETCH 1") == "ERR no_cursor send CURSOR first"
    send_all("ann", ["CURSOR"])
    expect fetch("ann", 2) == ["100 b c", "70 a b"]
    for request in ["FETCH 0", "FETCH 101", "FETCH", "CURSOR 101"] {
      expect send("ann", request).starts_with("ERR bad_request ")
    }

    expect fetch("ann", 2) == ["70 a c"]
    expect fetch("ann", 2) == []

    send_all("ann", ["CURSOR 71"])
    expect fetch("ann", 9) == ["100 b c"]
  })
}

test "a cursor follows its own reviewer's trial decisions, and others' once they're committed" {
  with_sources(duplicates, () => {
    send_all("ann", ["BEGIN", "JOIN b c", "CURSOR"])
    expect fetch("ann", 9) == ["70 a b"]

    send_all("bob", ["CURSOR"])
    expect fetch("bob", 1) == ["100 b c"]
    send_all("ann", ["DIFFER a c", "COMMIT"])
    expect fetch("bob", 9) == []

    send_all("bob", ["BEGIN", "SEPARATE b", "COMMIT", "CURSOR"])
    expect fetch("bob", 9) == ["100 b c", "70 a b"]
  })
}

test "a source that's imported under an open cursor is offered, and a refused one isn't" {
  with_sources(duplicates, () => {
    send_all("ann", ["CURSOR"])
    expect fetch("ann", 1) == ["100 b c"]
    twin = sample("e", "Anne Lee", "7 Oak Rd")
    refused = sample("f", "Ann Lee")
    expect send("bob", add_request([refused, pat("a")])).starts_with("ERR id_taken ")
    send_all("bob", [add_request([twin])])
    expect fetch("ann", 9) == ["76 d e", "70 a b", "70 a c"]
  })
}

// Imports the sources, and returns the pairs that a cursor offers.
fn offered(batch: [Source]) -> List<Text> {
  import_sources(batch)
  send_all("ann", ["CURSOR"])
  fetch("ann", 9)
}

test "a nickname is offered with its own initial or a typo, as any other name is" {
  with_server(() => {
    (a, b, expected) = each(
      ("Ben Fischer", "B. Fischer", "70 a b"),
      ("Bob Fischer", "B. Fischer", "70 a b"),
      ("Karl Miller", "Carl Miller", "76 a b"),
      ("Kathy Miller", "Cathy Miller", "76 a b"),
    )
    expect offered([sample("a", a, "12 Elm St"), sample("b", b, "12 Elm St")]) == [expected]
  })
}

test "a duplicate is offered whatever comes before its house number, and in any alphabet" {
  with_server(() => {
    (a_name, a_address, b_name, b_address, score) = each(
      ("J. Smith", "Flat 4, 12 Elm St", "John Smith", "12 Elm St Apt 4", 70),
      ("J. Smith", "Rose Cottage, 12 Elm St", "John Smith", "12 Elm St", 63),
      ("I. Petrov", "ul. Lenina 12", "Ivan Petrov", "Lenina 12", 65),
      ("И. Петров", "ул. Ленина 12", "Иван Петров", "Ленина 12", 65),
    )
    batch = [sample("a", a_name, a_address), sample("b", b_name, b_address)]
    expect offered(batch) == ["{score} a b"]
  })
}

// ## Phone numbers

// On a fresh server, and with their fields either way round, the sources a and b are offered once
// at this score, or not at all.
fn expect_offered(a: Source, b: Source, score: Int?) {
  with_server(() => {
    batch = each([a, b], [Source { ..b, id: a.id }, Source { ..a, id: b.id }])
    expected: List<Text> = if score is some(percent) { ["{percent} a b"] } else { [] }
    expect offered(batch) == expected
  })
}

// Two sources have the name Ann Lee, these phones and nothing else.
fn expect_phones_offered(a: Value, b: Value, score: Int?) {
  expect_offered(sample("a", "Ann Lee", phone: a), sample("b", "Ann Lee", phone: b), score)
}

test "a second phone number doesn't hide a duplicate" {
  both = "212 555 0100{each(" / ", ", ", ";", " OR ")}212 555 0199"
  one = each("212 555 0100", "212 555 0199")
  expect_phones_offered(both, one, 80)
}

test "a pair is found through the second number of each" {
  expect_offered(
    sample("a", "A. Lee", phone: "312 555 0177; 212 555 0100 x12"),
    sample("b", "Ann Lee", phone: "415 555 0123 or 212 555 0100"),
    70,
  )
}

test "a slash inside one number doesn't cut it" {
  expect_phones_offered("212/555-0100", "212 555 0100", 80)
}

test "a filler among the numbers agrees with nothing" {
  expect_phones_offered("999-999-9999, 212 555 0100", "999-999-9999, 312 555 0177", none)
}

test "an extension isn't part of a number, however short that is" {
  (a, b, score) = each<(Text, Text, Int?)>(
    ("234567 ext 12", "01865 234567", 60),
    ("234567 x12", "234567 x15", 60),
    ("234567 #12", "23456712", 60),
    ("000-000-0000 x1234567", "212 123 4567", 60),
    ("212 555 0100, ext. 1234567", "212 123 4567", none),
  )
  expect_phones_offered(a, b, score)
}

test "a full number still counts after a label or an extension" {
  (a, b) = each(
    ("Tel 1 fax 212 555 0100", "212 555 0100"),
    ("2345 x6 / 312 555 0177", "312 555 0177"),
    ("Home # 212-555-0100, Work # 312-555-0177", "312 555 0177"),
  )
  expect_phones_offered(a, b, 80)
}

// ## Emails

test "a customer who has moved is offered for an equal email, and just once" {
  (old_phone, new_phone, score) = each(
    ("212 555 0100", "312 555 0177", 75),
    ("212 555 0100 / 212 555 0199", "212 555 0100 / 212 555 0199", 100),
  )
  expect_offered(
    sample("a", "Ann Lee", "7 Oak Rd", old_phone, "ann@example.com"),
    sample("b", "Ann Lee", "12 Elm St", new_phone, " ANN@Example.com "),
    score,
  )
}

test "with an equal email, the name is still half of the score" {
  (name, address, score) = each<(Text, Value?, Int?)>(
    ("A. Lee", none, 70),
    ("Ann Jones", none, none),
    ("Ann Jones", "7 Oak Rd", 75),
  )
  email = "ann@example.com"
  expect_offered(
    sample("a", name, address, email: email),
    sample("b", "Ann Lee", address, email: email),
    score,
  )
}

test "emails that are unusable or different change nothing" {
  (a, b) = each(
    ("N/A", "N/A"),
    ("n@a", "n@a"),
    ("ann", "ann"),
    ("ann.lee@example.com", "annlee@example.com"),
  )
  expect_offered(sample("a", "Ann Lee", email: a), sample("b", "Ann Lee", email: b), 60)
}

test "a phone field and an email are still given whole, as they were imported" {
  with_server(() => {
    (phone, email) = ("999-999-9999 OR 212 555 0100 x12", " ANN@Example.com ")
    b1 = sample("b1", "Ann Lee", "7 Oak Rd", phone, email, system: "billing")
    c1 = sample("c1", "Ann Lee", "7 Oak Rd", "212 555 0100", "ann@example.com")
    expect joined(b1, c1)[2..] == ["b1: {phone}", "b1: {email}"]
    expect send("ann", "SOURCE b1") == "OK {as_json(b1)}"
    expect send("ann", "SEPARATE b1") == "OK {as_json_list([b1, c1])}"
  })
}

// ## Titles

fn at_home(id: SourceId, name: Value, email: Value? = none) -> Source {
  sample(id, name, "7 Oak Rd", "212 555 0100", email)
}

test "a husband and wife score at most 79, and other titles change nothing" {
  (a, b, score) = each(
    ("Mr J Smith", "Mrs J Smith", 79),
    ("MR. J Smith", "Smith, Miss J", 79),
    ("Mr John Smith", "Mrs Mary Smith", 75),
    ("Mr J Smith", "Dr J Smith", 100),
    ("Mrs J Smith", "Ms J Smith", 100),
    ("Mr & Mrs J Smith", "Mrs J Smith", 100),
  )
  expect_offered(at_home("a", a), at_home("b", b), score)
}

test "a husband and wife score 79 with an equal email too, and 60 with just their names" {
  (mr, mrs) = ("Mr J Smith", "Mrs J Smith")
  if each(true, false) {
    email = "smiths@example.com"
    expect_offered(at_home("a", mr, email), at_home("b", mrs, email), 79)
  } else {
    expect_offered(sample("a", mr), sample("b", mrs), 60)
  }
}

// ## Composed and decomposed text

test "a name matches its decomposed form, and each is kept as it was imported" {
  (composed, decomposed) = each(
    ("김민수", "\u{1100}\u{1175}\u{11b7}\u{1106}\u{1175}\u{11ab}\u{1109}\u{116e}"),
    ("ゴトウ ジロウ", "コ\u{3099}トウ シ\u{3099}ロウ"),
  )
  with_server(() => {
    batch = [at_home("a", composed), at_home("b", decomposed)]
    expect offered(batch) == ["100 a b"]
    for source in batch {
      expect send("ann", "SOURCE {source.id}") == "OK {as_json(source)}"
    }
  })
}

test "an address matches its decomposed form" {
  seoul = "\u{1109}\u{1165}\u{110b}\u{116e}\u{11af}"
  gangnam = "\u{1100}\u{1161}\u{11bc}\u{1102}\u{1161}\u{11b7}\u{1100}\u{116e}"
  expect_offered(
    sample("a", "Ann Lee", "서울 강남구 12", "212 555 0100", ""),
    sample("b", "Ann Lee", "{seoul} {gangnam} 12", "212 555 0100", ""),
    100,
  )
}

test "an email matches its decomposed form" {
  expect_offered(
    sample("a", "Ann Lee", email: "josé@example.com"),
    sample("b", "Ann Lee", email: "jose\u{301}@example.com"),
    80,
  )
}
