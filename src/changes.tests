import time
import ./decisions { Decision }
import ./sources { Source }
import ./state { State }

fn import_all(edit saved: State, ids: [Text]) {
  today = time.Date { year: 2020, month: 1, day: 1 }
  _ = saved.add_sources(ids.map(id => Source { id, system: "crm", updated: today }), today)
}

test "an import or a trust is only noted if it makes a difference" {
  var saved = State.new()
  saved.set_trust("crm", 50)
  expect saved.changes.mark == 1
  import_all(edit saved, ["a"])

  mark = saved.changes.mark
  saved.set_trust("crm", 50)
  import_all(edit saved, ["a"])
  expect saved.changes.mark == mark
  import_all(edit saved, ["a", "b"])
  expect saved.changes.sources_since(mark) == ["b"] and saved.changes.systems_since(mark) == []

  saved.set_trust("crm", 60)
  saved.set_trust("crm", 50)
  expect saved.changes.systems_since(mark) == ["crm"]
}

test "a decision is only noted if it changes a record" {
  var saved = State.new()
  saved.set_trust("crm", 50)
  import_all(edit saved, ["a", "b", "c"])
  steps: List<(Decision, Text)> = [
    (:join("a", "b"), "a"),
    (:join("b", "a"), ""),
    (:differ("a", "c"), ""),
    (:separate(["a", "b"]), "a b"),
    (:separate(["a", "b"]), ""),
  ]
  for (decision, noted) in steps {
    mark = saved.changes.mark
    decision.apply(edit saved, "ann")
    expect saved.changes.sources_since(mark).join(" ") == noted
  }
}
