// Exports of the whole list, and of the changes since a mark.
import json
import tasks
import server/scenarios { close, kill, set_disk_fault }
import ../main {
  a_to_d, add_request, changed_since, duplicates, fetch, import_sources, mark_of, next_ids,
  next_records, pat, restart, restart_after_power_loss, send, send_all, with_merged_pair,
  with_server, with_sources,
}
import ../samples { sample }
import ../sources { Source }

with scenarios

const customers: List<Source> = [
  sample("e", "Cy Young", system: "billing"),
  sample("d", "A. Lee", system: "shop", updated: "2022-01-01"),
  sample("c", "Bob Ray", system: "shop", updated: "2024-06-09"),
  sample("b", "Ann Lee", "12 Elm St", "212 555 0100", system: "shop", updated: "2024-06-09"),
  sample("a", "Ann Lee", "7 Oak Rd", system: "billing", updated: "2019-03-01"),
]

test "an export lists the records in order of id, and survives a bad request" {
  with_server(() => {
    expect send("ann", "NEXT 1") == "ERR no_export send EXPORT first"
    send_all("ann", ["EXPORT"])
    expect send("ann", "NEXT 1") == "OK []"
    import_sources(customers)
    expect send("ann", "NEXT 1") == "OK []"

    m1 = mark_of("ann", "EXPORT")
    expect next_ids("ann", 3) == "a b c"
    for request in ["NEXT 0", "NEXT 101", "NEXT", "EXPORT -1", "EXPORT x", "EXPORT 1 1"] {
      expect send("ann", request).starts_with("ERR bad_request ")
    }

    for request in ["EXPORT {m1 + 1}", "EXPORT {"9".repeat(30)}"] {
      expect send("ann", request) == "ERR no_mark the present mark is {m1}, so take a whole export"
    }

    expect next_ids("ann", 3) == "d e"
    for _ in 0..2 { expect send("ann", "NEXT 3") == "OK []" }
    expect mark_of("bob", "EXPORT") == m1
  })
}

test "a merged record is exported once, at its lowest id, just as SHOW gives it" {
  with_server(() => {
    import_sources(customers)
    send_all("ann", ["BEGIN", each("JOIN b d", "JOIN d b"), each("JOIN e b", "JOIN d e"), "COMMIT"])
    shown = ["a", "b", "c"].map(id => Text(send("bob", "SHOW {id}").trim_prefix("OK ")))
    send_all("bob", ["EXPORT"])
    send_all("ann", ["TRUST shop 95", "BEGIN", "SEPARATE b", "JOIN a c", "COMMIT"])
    for record in shown { expect send("bob", "NEXT 1") == "OK [{record}]" }
    expect send("bob", "NEXT 1") == "OK []"
  })
}

test "an export belongs to its connection, which may replace it, and needs no room on the disk" {
  with_sources(a_to_d, () => {
    set_disk_fault(:full, optional: true)  // Nothing should run into it.
    send_all("ann", ["EXPORT", "NEXT 2", "EXPORT"])
    expect next_ids("ann", 1) == "a"
    expect send("bob", "NEXT 1").starts_with("ERR no_export ")
    close("ann")
    send_all("ann", ["LOGIN ann-0123456789abcdef"])
    expect send("ann", "NEXT 1").starts_with("ERR no_export ")
  })
}

test "an export and a cursor don't disturb each other" {
  with_sources(duplicates, () => {
    send_all("ann", ["CURSOR", "FETCH 1", "EXPORT", "NEXT 1"])
    expect fetch("ann", 1) == ["70 a b"]
    expect next_ids("ann", 1) == "b"
    send_all("ann", ["CURSOR"])
    expect next_ids("ann") == "c d"
  })
}

// The next record's sources and its address, as in "a+b at 7 Oak Rd from a".
fn next_address(connection: Str) -> Text {
  [record] = next_records(connection, 1)[..] else panic("the export has ended")
  address = record.address else panic("the record has no address")
  "{record.sources.join("+")} at {address.value} from {address.source}"
}

test "an export since a mark lists just what has changed, even after a crash" {
  with_server(() => {
    add_f = add_request([sample("f", "Di Fox", system: "shop", updated: "2023-01-01")])
    m0 = mark_of("ann", "EXPORT")
    import_sources(customers)
    m1 = mark_of("ann", "EXPORT")

    // A decision isn't exported until it's committed.
    send_all("ann", ["BEGIN", "JOIN a b"])
    for request in ["EXPORT 0", "EXPORT 999"] {
      expect send("ann", request).starts_with("ERR in_transaction ")
    }

    expect send("ann", "EXPORT") == "ERR in_transaction send COMMIT or ROLLBACK first"
    expect next_ids("ann", 2) == "a b"
    expect changed_since(m1) == ""
    send_all("ann", ["COMMIT"])
    m2 = mark_of("bob", "EXPORT {m1}")
    expect send("bob", "NEXT 10")
      == `OK [{"sources":["a","b"],"name":{"value":"Ann Lee","source":"a","system":"billing"},`
        + `"address":{"value":"7 Oak Rd","source":"a","system":"billing"},`
        + `"phone":{"value":"212 555 0100","source":"b","system":"shop"}}]`

    // What's saved during an export waits for the next one.
    send_all("bob", ["EXPORT"])
    expect next_ids("bob", 1) == "a+b"
    send_all("ann", ["BEGIN", "JOIN b d", "COMMIT", add_f])
    expect next_ids("bob", 10) == "c d e"
    m3 = mark_of("bob", "EXPORT {m2}")
    expect next_ids("bob") == "a+b+d f"

    // None of these counts.
    send_all("ann", [add_f, "TRUST shop 40"])
    send_all("ann", ["BEGIN", "DIFFER c e", "JOIN a d", "COMMIT", "BEGIN", "JOIN c f", "ROLLBACK"])
    expect changed_since(m3) == ""

    // A trust only counts for merged records.
    send_all("bob", ["EXPORT"])
    send_all("ann", ["TRUST shop 95"])
    expect next_address("bob") == "a+b+d at 7 Oak Rd from a"
    m4 = mark_of("bob", "EXPORT {m3}")
    expect next_address("bob") == "a+b+d at 12 Elm St from b"
    expect next_ids("bob") == ""

    send_all("ann", ["BEGIN", "SEPARATE a", "JOIN a b", "COMMIT"])
    kill()
    restart()
    expect changed_since(m4) == "a+b d"
    expect changed_since(m1) == "a+b d f"
    for mark in [0, m0] { expect changed_since(mark) == "a+b c d e f" }
  })
}

test "a change counts even if it was undone" {
  with_merged_pair(() => {
    mark = mark_of("ann", "EXPORT")
    (requests, listed) = each(
      ("TRUST crm 60;TRUST crm 50", "a+b"),
      ("BEGIN;SEPARATE a;JOIN a b;COMMIT", "a+b"),
      ("BEGIN;JOIN c d;SEPARATE c;COMMIT", "c d"),
      ("BEGIN;JOIN c d;COMMIT;BEGIN;SEPARATE c;COMMIT", "c d"),
    )
    send_all("ann", requests.split(';').list())
    expect changed_since(mark) == listed
  })
}

test "a decision doesn't count if another reviewer had committed it first" {
  with_merged_pair(() => {
    decision = each("JOIN c d", "SEPARATE a")
    send_all("ann", ["BEGIN", decision])
    send_all("bob", ["BEGIN", decision, "COMMIT"])
    mark = mark_of("bob", "EXPORT")
    expect send("ann", "COMMIT") == "OK 1"
    expect changed_since(mark) == ""
  })
}

test "no part of a refused commit or import counts" {
  with_sources(a_to_d, () => {
    mark = mark_of("bob", "EXPORT")
    send_all("ann", ["BEGIN", "JOIN a b", "JOIN c d"])
    send_all("bob", ["BEGIN", "DIFFER c d", "COMMIT"])
    expect send("ann", "COMMIT").starts_with("ERR conflict decision 2")
    batch = [pat("e"), sample("f", "Pat", system: "shop")]
    expect send("ann", add_request(batch)).starts_with("ERR no_system ")
    expect changed_since(mark) == "" and mark_of("bob", "EXPORT") == mark
  })
}

// The owner's nightly routine, on lists such as "a+b c".
fn updated(mine: Str, listed: Str) -> Text {
  replaced = listed.replace("+", " ")
  kept = mine.words().filter(record => not record.split('+').any(id => replaced.words().has(id)))
  (kept + listed.words().list()).sorted().join(" ")
}

test "an export during a commit and an import has all of each or none, and the next has the rest" {
  with_merged_pair(() => {
    send_all("importer", ["LOGIN ann-0123456789abcdef"])
    send_all("ann", ["BEGIN", "SEPARATE a", "JOIN a c", "JOIN b d"])
    requests: List<(Text, Text)> = [
      ("ann", "COMMIT"),
      ("importer", add_request([pat("e")])),
      ("bob", "EXPORT"),
    ]
    replies =
      simulate(only: [], () => tasks.map(requests, ((name, request)) => send(name, request)))

    whole = next_ids("bob")
    expect whole.trim_suffix(" e") is "a+b c d" | "a+c b+d"
    mark = json.decode<Int>(replies[2].trim_prefix("OK "))
    expect updated(whole, changed_since(mark)) == "a+c b+d e"
  })
}

// A mark that got ahead of the disk could be given out again, for other data.
test "whatever fails during a commit, a mark that was given out still brings its copy up to date" {
  with_merged_pair(() => {
    first = mark_of("bob", "EXPORT")
    send_all("ann", ["BEGIN", "SEPARATE a", "JOIN a c"])
    requests: List<(Text, Text)> = [("ann", "COMMIT"), ("bob", "EXPORT")]
    replies = simulate(() => tasks.map(requests, ((name, request)) => send(name, request)))

    send_all("later", ["LOGIN bob-0123456789abcdef"])
    second = mark_of("later", "EXPORT")
    second_list = next_ids("later")
    expect second_list is "a+b c d" | "a+c b d"
    if replies[1].trim_prefix("OK ").to_int() is some(during) { expect first <= during <= second }

    restart_after_power_loss()
    send_all("ann", [add_request([pat("e")]), "EXPORT"])
    whole = next_ids("ann")
    expect updated("a+b c d", changed_since(first)) == whole
    expect updated(second_list, changed_since(second)) == whole
  })
}
