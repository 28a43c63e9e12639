// These tests run the real main on a simulated network, disk and clock.
import tasks
import server/scenarios {
  checkpoint, close, power_loss, send_sigterm, set_disk_fault, start, write_bytes,
}

with scenarios

// Starts the server, and signs in Ann and Bob on connections with their names.
fn with_server(scenario: fn()) {
  reviewers = "REVIEWERS=ann:ann-0123456789abcdef,bob:bob-0123456789abcdef"
  scenarios.run(main, settings: ["--listen", "127.0.0.1:8090", reviewers], () => {
    sign_in_both()
    scenario()
  })
}

fn sign_in_both() {
  for name in ["ann", "bob"] {
    expect send(name, "LOGIN {name}-0123456789abcdef") == "OK \"{name}\""
  }
}

fn restart_after_power_loss() {
  power_loss()
  for name in ["ann", "bob"] { close(name) }
  start([])
  sign_in_both()
}

// Sends a request on the named connection, which stays open. Returns the reply, which is empty if
// there wasn't one.
fn send(connection: Str, request: Str) -> Text {
  write_bytes(connection, "{request}\n", 10s).bytes().utf8_lossy().trim_end()
}

// ## Connections

test "nothing is run for a client without a reviewer's token" {
  with_server(() => {
    first_line = each("SYSTEMS", "LOGIN", "LOGIN ann", "LOGIN ann-0123456789abcdeX", "")
    reply = write_bytes("stranger", "{first_line}\nTRUST crm 5\n", 1s)
    expect reply.bytes() == "ERR not_signed_in begin with LOGIN and a reviewer's token\n"
    expect reply.is_closed()
    expect send("ann", "SYSTEMS") == "OK \{}"
  })
}

test "a malformed request is explained, and the connection stays open" {
  with_server(() => {
    for request in ["TRUST", "TRUST crm 101", "TRUST crm -1", "TRUST é 5", "TRUST crm 5 6"] {
      expect send("ann", request) == "ERR bad_request usage: TRUST system 0-100"
    }

    expect send("ann", "systems") == "OK \{}"
  })
}

test "a line that isn't a command closes the connection, and the lines after it aren't run" {
  with_server(() => {
    reply = write_bytes("ann", "EHLO\nTRUST crm 5\n", 1s)
    expect reply.bytes() == "ERR unknown_command that isn't a command\n" and reply.is_closed()
    expect send("bob", "SYSTEMS") == "OK \{}"
  })
}

test "a shutdown doesn't wait for an idle client" {
  with_server(() => {
    expect send("ann", "TRUST crm 5") == "OK"
    since = checkpoint()
    send_sigterm()
    expect since.exit_codes() == [0]
    expect checkpoint().at - since.at < 1000
  })
}

// ## Systems

test "a confirmed trust level survives a power failure, and a refused one isn't kept" {
  with_server(() => {
    expect send("ann", "TRUST crm 50") == "OK"
    set_disk_fault(:full)
    expect send("ann", "TRUST crm 60").starts_with("ERR not_saved ")
    set_disk_fault(:ok)

    restart_after_power_loss()
    expect send("bob", "SYSTEMS") == `OK {"crm":50}`
  })
}

// ## Sources

fn source_json(
  id: Str,
  fields: Str = `"name":"Pat"`,
  system: Str = "crm",
  updated: Str = "2020-01-01",
) -> Text {
  "\{\"id\":\"{id}\",\"system\":\"{system}\",\"updated\":\"{updated}\",{fields}}"
}

test "a source reads back exactly, and sending it again adds nothing" {
  with_server(() => {
    source = source_json("a", `"name":"  José\nO'Neil ","phone":""`)
    expect send("ann", "TRUST crm 50") == "OK"
    expect send("ann", "ADD [{source}]") == "OK 1"
    expect send("ann", "ADD [{source}, {source_json("b")}]") == "OK 1"
    restart_after_power_loss()
    expect send("bob", "SOURCE a") == "OK {source}"
  })
}

test "one bad source stops its whole batch" {
  with_server(() => {
    expect send("ann", "TRUST crm 50") == "OK"
    expect send("ann", "ADD [{source_json("a")}]") == "OK 1"
    for (bad, code) in [
      (source_json("a", `"name":"Sam"`), "id_taken"),
      (source_json("new", `"name":"Sam"`), "id_taken"),
      (source_json("c", system: "shop"), "no_system"),
      (source_json("c", updated: "9999-12-31"), "future_date"),
      (source_json("c", updated: "2020-02-30"), "bad_request"),
      (source_json("c d"), "bad_request"),
      (source_json("c", `"fax\nOK":"1"`), "bad_request"),
      (source_json("c", "\"name\":\"{"x".repeat(501)}\""), "bad_request"),
      (List.filled_by(100, i => source_json("c{i}")).join(","), "bad_request"),
    ] {
      reply = send("ann", "ADD [{source_json("new")},{bad}]")
      expect reply.starts_with("ERR {code} ") and reply.lines().size == 1
      expect send("ann", "SOURCE new") == "ERR no_source new hasn't been imported"
    }
  })
}

test "when two reviewers import different sources under one id, only one succeeds" {
  with_server(() => {
    expect send("ann", "TRUST crm 50") == "OK"
    replies = simulate(only: [], () => tasks.map(["ann", "bob"], name => {
      send(name, "ADD [{source_json("a", "\"name\":\"{name}\"")}]")
    }))

    expect replies.sorted() == ["ERR id_taken a was imported with other contents", "OK 1"]
  })
}

// ## Combined records

test "a record that was never merged cites its one source" {
  with_server(() => {
    expect send("ann", "TRUST crm 50") == "OK"
    expect send("ann", "ADD [{source_json("a")}]") == "OK 1"
    expect send("ann", "SHOW a")
      == `OK {"sources":["a"],"name":{"value":"Pat","source":"a","system":"crm"}}`
    expect send("ann", "SHOW b") == "ERR no_source b hasn't been imported"
  })
}
