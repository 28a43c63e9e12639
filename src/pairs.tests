import time
import ./sources { SourceId, Value }

fn person(id: SourceId, name: Value?, address: Value? = none, phone: Value? = none) -> Source {
  updated = time.Date { year: 2020, month: 1, day: 1 }
  Source { id, system: "crm", updated, name, address, phone }
}

fn stored(all: [Source]) -> SourceTable {
  var rows: SourceTable = store.Table()
  for source in all { rows.insert(source.id, source) }
  rows
}

test "a pair is found through any one of its blocks" {
  rows = stored([person("m", "John Smith", "12 Elm St", "212 555 0100")])
  other = each(
    person("z", "Jon Smyth", "Rose Cottage, 12 Elm St"),
    person("z", "J. Smith", "12 Elm Street"),
    person("z", "J. Smith", "7 Oak Rd", "+1 212 555 0100"),
  )
  expect find(rows, other).map(pair => (pair.a, pair.b)) == [("m", "z")]
}

test "a pair that shares several blocks is found once, with the lower id first" {
  rows = stored([person("m", "John Smith", "12 Elm St", "212 555 0100")])
  twin = person("a", "John Smith", "12 Elm St", "212 555 0100")
  expect find(rows, twin) == [Pair { shortfall: 0, a: "a", b: "m" }]
}

test "sharing a block isn't enough" {
  rows = stored([person("m", "John Smith", "12 Elm St", "212 555 0100")])
  expect find(rows, person("z", "Ann Lee", "12 Elm St", "212 555 0100")) == []
}

test "a crowded block still gives the duplicate, and only a few pairs" {
  crowd = List.filled_by(500, i => person("c{i}", "Worker {i}", phone: "212 555 0100"))
  rows = stored(crowd + [person("m", "Mia Wong", phone: "212 555 0100")])
  expect find(rows, person("z", "Mia Wonh", phone: "212 555 0100")).map(pair => pair.a) == ["m"]

  clones = stored(List.filled_by(500, i => person("c{i}", "Mia Wong")))
  expect find(clones, person("c250x", "Mia Wong")).size == 32
}
