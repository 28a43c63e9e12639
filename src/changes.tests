import ./decisions { Decision }
import ./samples { blank_samples, state_with, today }
import ./state { State }

fn import_all(edit saved: State, ids: [Text]) { _ = saved.add_sources(blank_samples(ids), today) }

test "an import or a trust is only noted if it makes a difference" {
  var saved = State.new()
  saved.set_trust("crm", 50)
  expect saved.changes.mark == 1
  import_all(edit saved, ["a"])

  mark = saved.changes.mark
  saved.set_trust("crm", 50)
  import_all(edit saved, ["a"])
  expect saved.changes.mark == mark
  import_all(edit saved, ["a", "b"])
  expect saved.changes.sources_since(mark) == ["b"] and saved.changes.systems_since(mark) == []

  saved.set_trust("crm", 60)
  saved.set_trust("crm", 50)
  expect saved.changes.systems_since(mark) == ["crm"]
}

test "a decision is only noted if it changes a record" {
  var saved = state_with(blank_samples(["a", "b", "c"]))
  steps: List<(Decision, Text)> = [
    (:join("a", "b"), "a"),
    (:join("b", "a"), ""),
    (:differ("a", "c"), ""),
    (:separate(["a", "b"]), "a b"),
    (:separate(["a", "b"]), ""),
  ]
  for (decision, noted) in steps {
    mark = saved.changes.mark
    decision.apply(edit saved, "ann")
    expect saved.changes.sources_since(mark).join(" ") == noted
  }
}
