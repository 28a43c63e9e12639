import ./samples { sample, state_with, today }

test "a source may be dated tomorrow, but no later" {
  var state = state_with([])
  source = sample("a", updated: "2020-01-03")
  expect state.add_sources([source], today) fails :future_date("a")
  expect state.add_sources([source], time.Date { year: 2020, month: 1, day: 2 }) == 1
}

// Breaks the stored rule on purpose, which no request can do.
test "a source can be added, but not changed or removed" {
  var before = State.new()
  before.sources.put("a", sample("a"))

  var after = copy before, tx = saved_state.fake_tx("", Moment.epoch())
  change = each("add", "edit", "remove")
  match change {
    "add" => after.sources.put("b", sample("b"))
    "edit" => _ = after.sources.update("a", source => { source.name = "Sam" })
    else => after.sources.remove("a")
  }

  tx.skip_proof()
  saved_state.run_rules(before, after, edit tx)
  expect (tx.broken_rule is none) == (change == "add")
}
