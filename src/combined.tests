import ./samples { sample }

fn member(id: SourceId, trust: Trust, year: Int, phone: Value?, name: Value? = none) -> Member {
  Member { source: sample(id, name, phone: phone, updated: "{year}-01-01"), trust }
}

// The answer has to be the same in either order.
fn phone_source(a: Member, b: Member) -> Text? {
  expect combine([a, b]).phone == combine([b, a]).phone
  combine([a, b]).phone?.source
}

test "trust comes first, then the date, and then the lower id" {
  expect phone_source(member("a", 10, 2020, "1"), member("b", 90, 1960, "2")) == "b"
  expect phone_source(member("a", 50, 2019, "1"), member("b", 50, 2020, "2")) == "b"
  expect phone_source(member("a", 50, 2020, "2"), member("b", 50, 2020, "1")) == "a"
}

test "a missing or blank value never hides a real one" {
  empty = each<Value?>(none, "", " \t", "\u{a0}")
  expect phone_source(member("a", 100, 2020, empty), member("b", 0, 1990, "2")) == "b"
}

test "each field is chosen by itself" {
  record =
    combine([member("a", 90, 2020, none, name: "Pat"), member("b", 10, 2020, "2", name: "P")])
  expect record == Combined {
    sources: ["a", "b"],
    name: Cited { value: "Pat", source: "a", system: "crm" },
    address: none,
    phone: Cited { value: "2", source: "b", system: "crm" },
    email: none,
  }
}
