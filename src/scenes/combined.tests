// What a combined record shows.
import json
import server/scenarios
import ../combined
import ../main {
  add_request, as_json, as_json_list, at_home, import_sources, pat, restart_after_power_loss, send,
  send_all, with_server,
}
import ../samples { sample }
import ../sources { Source }

with scenarios

// The name, address, phone and email of the record in the reply, each as in "b1: Ann Lee".
fn cited_fields(request: Str) -> List<Text> {
  record = json.decode<combined.Combined>(send("ann", request).trim_prefix("OK "))
  [record.name, record.address, record.phone, record.email].map(field => if field is some(cited) {
    "{cited.source}: {cited.value}"
  } else {
    "missing"
  })
}

// Imports two sources and joins them, and returns the combined record's fields.
fn joined(a: Source, b: Source) -> List<Text> {
  import_sources([a, b])
  send_all("ann", ["BEGIN"])
  cited_fields("JOIN {a.id} {b.id}")
}

// ## Choosing a value

test "a record that was never merged cites its one source" {
  with_server(() => {
    expect send("ann", "TRUST crm 50") == "OK"
    expect send("ann", add_request([pat("a")])) == "OK 1"
    expect send("ann", "SHOW a")
      == `OK {"sources":["a"],"name":{"value":"Pat","source":"a","system":"crm"}}`
    expect send("ann", "SHOW b") == "ERR no_source b hasn't been imported"
  })
}

test "a join shows the combined record, which follows a later change of trust" {
  with_server(() => {
    import_sources([
      sample("b1", "Pat Lee", phone: "", system: "billing", updated: "2015-05-05"),
      sample("c1", "pat lee", phone: "555 0100"),
    ])
    send_all("ann", ["BEGIN"])
    expect send("ann", "JOIN c1 b1")
      == `OK {"sources":["b1","c1"],`
        + `"name":{"value":"Pat Lee","source":"b1","system":"billing"},`
        + `"phone":{"value":"555 0100","source":"c1","system":"crm"}}`

    send_all("ann", ["COMMIT", "TRUST billing 10"])
    expect send("bob", "SHOW b1").contains(`"name":{"value":"pat lee","source":"c1",`)
  })
}

// ## Placeholders

test "a merge keeps real contact details, and a separation brings the placeholders back" {
  with_server(() => {
    b1 = sample("b1", "Ann Lee", "N/A", "999-999-9999", "none", system: "billing")
    c1 = sample("c1", "Ann Lee", "7 Oak Rd", "212 555 0100", "ann@example.com")
    import_sources([b1, c1])

    merged: List<Text> = ["b1: Ann Lee", "c1: 7 Oak Rd", "c1: 212 555 0100", "c1: ann@example.com"]
    send_all("ann", ["BEGIN"])
    expect cited_fields("JOIN b1 c1") == merged
    send_all("ann", ["COMMIT"])
    restart_after_power_loss()
    expect cited_fields("SHOW b1") == merged

    send_all("ann", ["BEGIN"])
    expect send("ann", "SEPARATE c1") == "OK {as_json_list([b1, c1])}"
    expect cited_fields("SHOW b1") == ["b1: Ann Lee", "b1: N/A", "b1: 999-999-9999", "b1: none"]
  })
}

test "a placeholder loses in any field, whatever its case and punctuation" {
  with_server(() => {
    b2 = sample("b2", " UNKNOWN ", "--", "(000) 000-0000", "n.a.", system: "billing")
    c2 = sample("c2", "Bo Chen", "1 Elm St", "x204", "bo@example.com")
    expect joined(b2, c2) == ["c2: Bo Chen", "c2: 1 Elm St", "c2: x204", "c2: bo@example.com"]
  })
}

test "a value that only resembles a placeholder is real" {
  with_server(() => {
    b3 = sample(
      "b3",
      "Christopher Null",
      "9999999",
      "999 999",
      "none@example.com",
      system: "billing",
    )
    c3 = sample("c3", "Chris Null", "2 Elm St", "212 555 0101", "cn@example.com")
    expect joined(b3, c3)
      == ["b3: Christopher Null", "b3: 9999999", "b3: 999 999", "b3: none@example.com"]
  })
}

test "accents and apostrophes count in telling a placeholder, though a score drops them" {
  with_server(() => {
    (name, shown) = each(("Noné", "a: Noné"), ("N'A", "b: Ann Lee"))
    expect joined(at_home("a", name), at_home("b", "Ann Lee"))[0] == shown
  })
}

test "with no real value, trust decides among blanks and placeholders alike" {
  with_server(() => {
    b4 = sample("b4", address: "", phone: "N/A", system: "billing")
    c4 = sample("c4", address: "unknown", phone: "", email: "null")
    expect joined(b4, c4) == ["missing", "b4: ", "b4: N/A", "c4: null"]
  })
}

test "an old phone number beats a recent placeholder" {
  with_server(() => {
    c5 = sample("c5", phone: "1111111", updated: "2026-01-01")
    c6 = sample("c6", phone: "111-1112", updated: "2010-01-01")
    expect joined(c5, c6) == ["missing", "missing", "c6: 111-1112", "missing"]
  })
}

test "a phone field and an email are given whole, as they were imported" {
  with_server(() => {
    (phone, email) = ("999-999-9999 OR 212 555 0100 x12", " ANN@Example.com ")
    b1 = sample("b1", "Ann Lee", "7 Oak Rd", phone, email, system: "billing")
    c1 = sample("c1", "Ann Lee", "7 Oak Rd", "212 555 0100", "ann@example.com")
    expect joined(b1, c1)[2..] == ["b1: {phone}", "b1: {email}"]
    expect send("ann", "SOURCE b1") == "OK {as_json(b1)}"
    expect send("ann", "SEPARATE b1") == "OK {as_json_list([b1, c1])}"
  })
}
