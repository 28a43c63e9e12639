// Registering systems, and importing their sources.
import tasks
import server/scenarios { set_disk_fault }
import ../main { add_request, as_json, pat, restart_after_power_loss, send, with_server }
import ../samples { sample }

with scenarios

// ## Systems

test "a confirmed trust level survives a power failure, and a refused one isn't kept" {
  with_server(() => {
    expect send("ann", "TRUST crm 50") == "OK"
    set_disk_fault(:full)
    expect send("ann", "TRUST crm 60").starts_with("ERR not_saved ")
    set_disk_fault(:ok)

    restart_after_power_loss()
    expect send("bob", "SYSTEMS") == `OK {"crm":50}`
  })
}

// ## Sources

test "a source reads back exactly, and sending it again adds nothing" {
  with_server(() => {
    source = `{"id":"a","system":"crm","updated":"2020-01-01","name":"  José\nO'Neil ","phone":""}`
    expect send("ann", "TRUST crm 50") == "OK"
    expect send("ann", "ADD [{source}]") == "OK 1"
    expect send("ann", "ADD [{source}, {as_json(pat("b"))}]") == "OK 1"
    restart_after_power_loss()
    expect send("bob", "SOURCE a") == "OK {source}"
  })
}

test "one bad source stops its whole batch" {
  with_server(() => {
    expect send("ann", "TRUST crm 50") == "OK"
    expect send("ann", add_request([pat("a")])) == "OK 1"
    good = as_json(pat("c"))
    for (bad, code) in [
      (as_json(sample("a", "Sam")), "id_taken"),
      (as_json(sample("new", "Sam")), "id_taken"),
      (good.replace("crm", "shop"), "no_system"),
      (good.replace("2020-01-01", "9999-12-31"), "future_date"),
      (good.replace("2020-01-01", "2020-02-30"), "bad_request"),
      (good.replace(`"c"`, `"c d"`), "bad_request"),
      (good.replace(`"name":"Pat"`, `"fax\nOK":"1"`), "bad_request"),
      (good.replace("Pat", "x".repeat(501)), "bad_request"),
      (List.filled_by(100, i => as_json(pat("c{i}"))).join(","), "bad_request"),
    ] {
      reply = send("ann", "ADD [{as_json(pat("new"))},{bad}]")
      expect reply.starts_with("ERR {code} ") and reply.lines().size == 1
      expect send("ann", "SOURCE new") == "ERR no_source new hasn't been imported"
    }
  })
}

test "when two reviewers import different sources under one id, only one succeeds" {
  with_server(() => {
    expect send("ann", "TRUST crm 50") == "OK"
    replies = simulate(only: [], () => tasks.map(["ann", "bob"], name => {
      send(name, add_request([sample("a", name)]))
    }))

    expect replies.sorted() == ["ERR id_taken a was imported with other contents", "OK 1"]
  })
}
