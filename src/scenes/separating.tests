// Separating a record, and the commits that conflict with that.
import tasks
import server/scenarios
import ../main {
  a_to_d, add_request, as_json_list, pat, restart_after_power_loss, send, send_all, sources_of,
  with_merged_pair, with_sources,
}
import ../samples { sample }

with scenarios

test "separating a record restores its sources exactly, even after a restart" {
  originals = [
    sample("a", " PAT  lée ", phone: ""),
    sample("b", "Pat Lee", "1 Elm St", email: "pat@example.com"),
    sample("c", phone: "555 0100", updated: "2021-01-01"),
  ]
  with_sources(originals, () => {
    records_before = ["a", "b", "c"].map(id => send("ann", "SHOW {id}"))
    send_all("ann", ["BEGIN", "JOIN c a", "JOIN b a", "COMMIT"])

    restart_after_power_loss()
    send_all("bob", ["BEGIN"])
    expect send("bob", "SEPARATE c") == "OK {as_json_list(originals)}"
    expect send("bob", "SEPARATE c") == "ERR not_merged c is on its own"
    expect send("bob", "SEPARATE z") == "ERR no_source z hasn't been imported"
    expect sources_of("ann", "a") == "a b c"
    expect send("bob", "COMMIT") == "OK 1"

    restart_after_power_loss()
    expect ["a", "b", "c"].map(id => send("ann", "SHOW {id}")) == records_before
  })
}

// The same faults as for a join, since a separation removes rows where a join adds them.
test "whatever fails, a source is taken out whole or not at all, and stays out once confirmed" {
  with_sources(a_to_d, () => {
    send_all("ann", ["BEGIN", "JOIN a b", "JOIN b c", "COMMIT"])
    send_all("ann", ["BEGIN", "SEPARATE a", "JOIN b c"])
    reply = simulate(() => send("ann", "COMMIT"))

    // An unanswered commit may still be on its way to the disk, so read from one snapshot.
    send_all("later", ["LOGIN bob-0123456789abcdef", "BEGIN"])
    records = ["a", "b", "c"].map(id => sources_of("later", id))
    is_saved = records == ["a", "b c", "b c"]
    expect is_saved or records.all(record => record == "a b c")
    if reply == "OK 2" { expect is_saved }
    if reply.starts_with("ERR not_saved ") { expect not is_saved }
  })
}

test "one source is taken out by separating the record and joining the rest again" {
  with_sources(a_to_d, () => {
    send_all("ann", ["BEGIN", "JOIN a b", "JOIN b c", "COMMIT"])
    send_all("bob", ["BEGIN", "SEPARATE a", "JOIN a b", "DIFFER a c", "COMMIT"])
    expect sources_of("ann", "a") == "a b" and sources_of("ann", "c") == "c"
  })
}

test "a separation doesn't undo a join that its reviewer never saw" {
  with_sources(a_to_d, () => {
    send_all("ann", ["BEGIN", "JOIN a b", "COMMIT", "BEGIN", "SEPARATE a"])
    send_all("bob", ["BEGIN", "JOIN b c", "COMMIT"])
    expect send("ann", "COMMIT") == "ERR conflict decision 1: bob has joined b since you began"
    expect sources_of("ann", "a") == "a b c"
  })
}

test "a join doesn't redo a merge that was made and undone in the meantime" {
  with_sources(a_to_d, () => {
    send_all("ann", ["BEGIN", "JOIN a b"])
    send_all("bob", ["BEGIN", "JOIN a b", "COMMIT", "BEGIN", "SEPARATE b", "COMMIT"])
    expect send("ann", "COMMIT") == "ERR conflict decision 1: bob has separated a since you began"
    send_all("ann", ["BEGIN", "JOIN a b", "COMMIT"])
  })
}

test "a join doesn't put a separated record back together through other sources" {
  with_merged_pair(() => {
    send_all("ann", ["BEGIN", "JOIN c d"])
    send_all("bob", ["BEGIN", "SEPARATE a", "JOIN a c", "JOIN b d", "COMMIT"])
    expect send("ann", "COMMIT") == "ERR conflict decision 1: bob has separated a since you began"
    expect sources_of("ann", "a") == "a c" and sources_of("ann", "b") == "b d"

    send_all("ann", ["BEGIN", "JOIN c d", "COMMIT"])  // Now she has seen what she's joining.
    expect sources_of("bob", "a") == "a b c d"
  })
}

test "a separation isn't undone by a join that its reviewer never saw" {
  with_merged_pair(() => {
    send_all("bob", ["BEGIN", "SEPARATE a", "JOIN a c", "JOIN b d"])
    send_all("ann", ["BEGIN", "JOIN c d", "COMMIT"])
    expect send("bob", "COMMIT")
      == "ERR conflict decision 1: a join since you began would put a and b back together"
    expect sources_of("bob", "a") == "a b" and sources_of("bob", "c") == "c d"
  })
}

test "a join may reach one half of a separated record, or halves that are together again" {
  with_merged_pair(() => {
    send_all("ann", ["BEGIN", "JOIN c d"])
    send_all("bob", ["BEGIN", "SEPARATE a", "JOIN a c"])
    is_rejoined = each(false, true)
    if is_rejoined { send_all("bob", ["JOIN b d", "JOIN a b"]) }
    send_all("bob", ["COMMIT"])
    expect send("ann", "COMMIT") == "OK 1"
    expect sources_of("ann", "a") == if is_rejoined { "a b c d" } else { "a c d" }
  })
}

test "a separation doesn't bind transactions that begin after it" {
  with_merged_pair(() => {
    send_all("ann", ["BEGIN", "SEPARATE a", "COMMIT", "BEGIN", "JOIN a c"])
    send_all("bob", ["BEGIN", "JOIN c b", "COMMIT"])
    expect send("ann", "COMMIT") == "OK 1"
    expect sources_of("ann", "a") == "a b c"
  })
}

test "a join across two unrelated separations conflicts, and a retry gets through" {
  with_merged_pair(() => {
    send_all("ann", [add_request([pat("x"), pat("y")]), "BEGIN", "JOIN c d", "COMMIT"])
    send_all("ann", ["BEGIN", "JOIN x y"])
    send_all("bob", ["BEGIN", "SEPARATE a", "SEPARATE c", "JOIN a x", "JOIN c y", "COMMIT"])
    expect send("ann", "COMMIT") == "ERR conflict decision 1: bob has separated a since you began"
    send_all("ann", ["BEGIN", "JOIN x y", "COMMIT"])
  })
}

test "a declaration outlasts a separation of its record, and binds just the sources that it names" {
  with_merged_pair(() => {
    send_all("ann", ["BEGIN", "DIFFER a c"])
    send_all("bob", ["BEGIN", "SEPARATE a", "JOIN b c", "COMMIT"])
    expect send("ann", "COMMIT") == "OK 1"
    expect sources_of("bob", "b") == "b c"
    send_all("bob", ["BEGIN"])
    expect send("bob", "JOIN a c") == "ERR different ann declared a and c different"
  })
}

test "two reviewers may separate the same record" {
  with_sources(a_to_d, () => {
    send_all("ann", ["BEGIN", "JOIN a b", "COMMIT", "BEGIN", "SEPARATE a"])
    send_all("bob", ["BEGIN", "SEPARATE b", "COMMIT"])
    expect send("ann", "COMMIT") == "OK 1"
  })
}

test "of a join and a separation of one record at once, exactly one succeeds" {
  with_sources(a_to_d, () => {
    send_all("ann", ["BEGIN", "JOIN a b", "COMMIT", "BEGIN", "SEPARATE a"])
    send_all("bob", ["BEGIN", "JOIN b c"])
    replies = simulate(only: [], () => tasks.map(["ann", "bob"], name => send(name, "COMMIT")))
    expect replies.count(reply => reply.starts_with("ERR conflict ")) == 1
    expect sources_of("ann", "b") == if replies[0] == "OK 1" { "b" } else { "a b c" }
  })
}

test "of a separation and a join that would undo it at once, exactly one succeeds" {
  with_merged_pair(() => {
    send_all("ann", ["BEGIN", "JOIN c d"])
    send_all("bob", ["BEGIN", "SEPARATE a", "JOIN a c", "JOIN b d"])
    replies = simulate(only: [], () => tasks.map(["ann", "bob"], name => send(name, "COMMIT")))
    expect replies.count(reply => reply.starts_with("ERR conflict ")) == 1
    expect sources_of("ann", "a") == if replies[0] == "OK 1" { "a b" } else { "a c" }
  })
}
