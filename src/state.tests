test "a source may be dated tomorrow, but no later" {
  var state = State.new()
  state.set_trust("crm", 50)
  today = time.Date { year: 2020, month: 1, day: 1 }
  source = Source { id: "a", system: "crm", updated: time.Date { year: 2020, month: 1, day: 3 } }
  expect state.add_source(source, today) fails :future_date("a")
  expect state.add_source(source, time.Date { year: 2020, month: 1, day: 2 })
}

// Breaks the stored rule on purpose, which no request can do.
test "a source can be added, but not changed or removed" {
  today = time.Date { year: 2020, month: 1, day: 1 }
  var before = State.new()
  before.sources.put("a", Source { id: "a", system: "crm", updated: today })

  var after = copy before, tx = saved_state.fake_tx("", Moment.epoch())
  change = each("add", "edit", "remove")
  match change {
    "add" => after.sources.put("b", Source { id: "b", system: "crm", updated: today })
    "edit" => _ = after.sources.update("a", source => { source.name = "Sam" })
    else => after.sources.remove("a")
  }

  tx.skip_proof()
  saved_state.run_rules(before, after, edit tx)
  expect (tx.broken_rule is none) == (change == "add")
}
