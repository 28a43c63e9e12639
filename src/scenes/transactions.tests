// Trying and committing joins and declarations.
import tasks
import server/scenarios { close, set_disk_fault, wait, write_bytes }
import ../main { a_to_d, send, send_all, sources_of, with_sources }

with scenarios

test "decisions are private until they're committed" {
  with_sources(a_to_d, () => {
    send_all("ann", ["BEGIN", "JOIN a b", "DIFFER a c"])
    expect sources_of("ann", "a") == "a b" and sources_of("bob", "a") == "a"
    send_all("bob", ["BEGIN", "JOIN a c", "ROLLBACK", "BEGIN"])

    expect send("ann", "COMMIT") == "OK 2"
    expect sources_of("bob", "a") == "a"  // He still sees the data as it was at his BEGIN.
    send_all("bob", ["ROLLBACK"])
    expect sources_of("bob", "a") == "a b"
  })
}

test "a transaction is rolled back when its connection ends" {
  with_sources(a_to_d, () => {
    send_all("ann", ["BEGIN", "JOIN a b"])
    close("ann")
    send_all("ann", ["LOGIN ann-0123456789abcdef"])
    expect sources_of("ann", "a") == "a"
  })
}

test "a transaction outlasts a pause for thought, but not half an hour of silence" {
  with_sources(a_to_d, () => {
    send_all("ann", ["BEGIN", "JOIN a b"])
    send_all("bob", ["BEGIN", "JOIN c d"])
    wait(29m)
    expect send("ann", "COMMIT") == "OK 1"
    wait(2m)
    expect write_bytes("bob", "", 1s).is_closed()
    expect sources_of("ann", "c") == "c"
  })
}

test "a refused request leaves the transaction as it was" {
  with_sources(a_to_d, () => {
    for request in ["JOIN a b", "DIFFER a b", "COMMIT", "ROLLBACK"] {
      expect send("ann", request) == "ERR no_transaction send BEGIN first"
    }

    send_all("ann", ["BEGIN", "JOIN a b", "DIFFER b c"])
    for request in ["BEGIN", "TRUST crm 1", "ADD []"] {
      expect send("ann", request) == "ERR in_transaction send COMMIT or ROLLBACK first"
    }

    expect send("ann", "JOIN a c") == "ERR different ann declared c and b different"
    expect send("ann", "DIFFER a b") == "ERR together a and b are in the same record"
    expect send("ann", "JOIN a z") == "ERR no_source z hasn't been imported"
    expect send("ann", "DIFFER z a") == "ERR no_source z hasn't been imported"
    for typo in ["JION a d", ""] {
      expect send("ann", typo) == "ERR unknown_command that isn't a command"
    }

    expect send("ann", "JOIN a a") == "ERR bad_request usage: JOIN id other-id"
    expect send("ann", "COMMIT") == "OK 2"
  })
}

test "joins that agree both commit, and add up" {
  with_sources(a_to_d, () => {
    send_all("ann", ["BEGIN", "JOIN a b"])
    send_all("bob", ["BEGIN", "JOIN b c", "JOIN a b", "COMMIT"])
    expect send("ann", "COMMIT") == "OK 1"
    expect sources_of("ann", "a") == "a b c"
  })
}

test "a commit that would chain a declared pair together is refused whole" {
  with_sources(a_to_d, () => {
    send_all("ann", ["BEGIN", "DIFFER a d", "JOIN a b"])
    send_all("bob", ["BEGIN", "JOIN b c", "DIFFER a c", "COMMIT"])
    expect send("ann", "COMMIT") == "ERR conflict decision 2: bob declared a and c different"
    expect sources_of("ann", "a") == "a"
    send_all("ann", ["BEGIN", "JOIN a d"])
  })
}

test "of two contradictory commits at once, exactly one succeeds" {
  with_sources(a_to_d, () => {
    send_all("ann", ["BEGIN", "JOIN a b", "JOIN b c"])
    send_all("bob", ["BEGIN", "DIFFER a c"])
    replies = simulate(only: [], () => tasks.map(["ann", "bob"], name => send(name, "COMMIT")))
    if sources_of("ann", "a") == "a b c" {
      expect replies == ["OK 2", "ERR conflict decision 1: a and c are in the same record"]
    } else {
      expect replies == ["ERR conflict decision 2: bob declared c and a different", "OK 1"]
      expect sources_of("ann", "a") == "a"
    }
  })
}

test "a commit that couldn't be saved stays private, and can be tried again" {
  with_sources(a_to_d, () => {
    send_all("ann", ["BEGIN", "JOIN a b"])
    set_disk_fault(:full)
    expect send("ann", "COMMIT").starts_with("ERR not_saved ")
    expect sources_of("bob", "a") == "a"
    set_disk_fault(:ok)
    expect send("ann", "COMMIT") == "OK 1"
    expect sources_of("bob", "a") == "a b"
  })
}

test "a commit whose sync fails isn't called unsaved, and ends the transaction" {
  with_sources(a_to_d, () => {
    send_all("ann", ["BEGIN", "JOIN a b"])
    set_disk_fault(:error)
    expect send("ann", "COMMIT").starts_with("ERR maybe_saved ")
    expect send("ann", "COMMIT") == "ERR no_transaction send BEGIN first"
  })
}

// This runs many times, with a crash, a power loss or a bad disk at each write and sync in turn.
test "whatever fails, a commit is saved whole or not at all, and a confirmed one is kept" {
  with_sources(a_to_d, () => {
    send_all("ann", ["BEGIN", "JOIN a b", "DIFFER c d"])
    reply = simulate(() => send("ann", "COMMIT"))

    send_all("later", ["LOGIN bob-0123456789abcdef", "BEGIN"])
    is_joined = sources_of("later", "a") == "a b"
    is_declared = send("later", "JOIN c d").starts_with("ERR different ")
    expect is_joined == is_declared
    if reply == "OK 2" { expect is_joined }
    if reply.starts_with("ERR not_saved ") { expect not is_joined }
  })
}
