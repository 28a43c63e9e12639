// Which pairs are offered, and at what score.
import server/scenarios
import ../main { as_json, at_home, fetch, from_shop, import_sources, send, send_all, with_server }
import ../samples { sample }
import ../sources { Source, Value }

with scenarios

// Imports the sources, and returns the pairs that a cursor offers.
fn offered(batch: [Source]) -> List<Text> {
  import_sources(batch)
  send_all("ann", ["CURSOR"])
  fetch("ann", 9)
}

// On a fresh server, and with their fields either way round, the sources a and b are offered once
// at this score, or not at all.
fn expect_offered(a: Source, b: Source, score: Int?) {
  with_server(() => {
    batch = each([a, b], [Source { ..b, id: a.id }, Source { ..a, id: b.id }])
    expected: List<Text> = if score is some(percent) { ["{percent} a b"] } else { [] }
    expect offered(batch) == expected
  })
}

// Two sources have the name Ann Lee, these phones and nothing else.
fn expect_phones_offered(a: Value, b: Value, score: Int?) {
  expect_offered(from_shop("a", "Ann Lee", none, a), from_shop("b", "Ann Lee", none, b), score)
}

// ## Names and addresses

test "a nickname is offered with its own initial or a typo, as any other name is" {
  with_server(() => {
    (a, b, expected) = each(
      ("Ben Fischer", "B. Fischer", "70 a b"),
      ("Bob Fischer", "B. Fischer", "70 a b"),
      ("Karl Miller", "Carl Miller", "76 a b"),
      ("Kathy Miller", "Cathy Miller", "76 a b"),
    )
    expect offered([sample("a", a, "12 Elm St"), sample("b", b, "12 Elm St")]) == [expected]
  })
}

test "a duplicate is offered whatever comes before its house number, and in any alphabet" {
  with_server(() => {
    (a_name, a_address, b_name, b_address, score) = each(
      ("J. Smith", "Flat 4, 12 Elm St", "John Smith", "12 Elm St Apt 4", 70),
      ("J. Smith", "Rose Cottage, 12 Elm St", "John Smith", "12 Elm St", 63),
      ("I. Petrov", "ul. Lenina 12", "Ivan Petrov", "Lenina 12", 65),
      ("И. Петров", "ул. Ленина 12", "Иван Петров", "Ленина 12", 65),
    )
    batch = [sample("a", a_name, a_address), sample("b", b_name, b_address)]
    expect offered(batch) == ["{score} a b"]
  })
}

test "a score drops accents and apostrophes before it looks for a filler" {
  (name, score) = each(("Noné", 60), ("N'A", 100))
  expect_offered(at_home("a", name), at_home("b", name), score)
}

test "the order of an address's numbers is ignored" {
  (a, b) = ("12 Elm St Apt 4", "4 Elm St Apt 12")
  expect_offered(sample("a", "Ann Lee", a), sample("b", "Ann Lee", b), 80)
}

test "the forms of a value that README.md warns of don't agree" {
  (a_name, a_phone, b_name, b_phone) = each(
    ("Ann Lee", "2125550100.0", "Ann Lee", "212 555 0100"),
    ("Ann Lee", "Tel 1: 212 555 0100, Tel 2: 312 555 0177", "Ann Lee", "Tel 1: 312 555 0177"),
    ("ﾔﾏﾀﾞ ﾀﾛｳ", "212 555 0100", "ヤマダ タロウ", "212 555 0100"),
    ("Sean O´Neil", "", "Sean O'Neil", ""),
    ("Ann Le", "212 555 0100", "Ann Lee", "212 555 0100"),
  )
  expect_offered(sample("a", a_name, phone: a_phone), sample("b", b_name, phone: b_phone), none)
}

test "a filler with a title counts as a name" {
  (name, score) = each<(Text, Int?)>(("Unknown", 60), ("Mr Unknown", none))
  expect_offered(at_home("a", name), at_home("b", "Ann Lee"), score)
}

// ## Titles

test "a husband and wife score at most 79, and other titles change nothing" {
  (a, b, score) = each(
    ("Mr J Smith", "Mrs J Smith", 79),
    ("MR. J Smith", "Smith, Miss J", 79),
    ("Mr John Smith", "Mrs Mary Smith", 75),
    ("Mr J Smith", "Dr J Smith", 100),
    ("Mrs J Smith", "Ms J Smith", 100),
    ("Mr & Mrs J Smith", "Mrs J Smith", 100),
  )
  expect_offered(at_home("a", a), at_home("b", b), score)
}

test "a husband and wife score 79 with an equal email too, and 60 with just their names" {
  (mr, mrs) = ("Mr J Smith", "Mrs J Smith")
  if each(true, false) {
    email = "smiths@example.com"
    expect_offered(Source { ..at_home("a", mr), email }, Source { ..at_home("b", mrs), email }, 79)
  } else {
    expect_offered(sample("a", mr), sample("b", mrs), 60)
  }
}

// ## Phone numbers

test "a second phone number doesn't hide a duplicate" {
  both = "212 555 0100{each(" / ", ", ", ";", " OR ")}212 555 0199"
  one = each("212 555 0100", "212 555 0199")
  expect_phones_offered(both, one, 80)
}

test "a pair is found through the second number of each" {
  expect_offered(
    sample("a", "A. Lee", phone: "312 555 0177; 212 555 0100 x12"),
    sample("b", "Ann Lee", phone: "415 555 0123 or 212 555 0100"),
    70,
  )
}

test "a slash inside one number doesn't cut it" {
  expect_phones_offered("212/555-0100", "212 555 0100", 80)
}

test "a filler among the numbers agrees with nothing" {
  expect_phones_offered("999-999-9999, 212 555 0100", "999-999-9999, 312 555 0177", none)
}

test "an extension isn't part of a number, however short that is" {
  (a, b, score) = each<(Text, Text, Int?)>(
    ("234567 ext 12", "01865 234567", 60),
    ("234567 x12", "234567 x15", 60),
    ("234567 #12", "23456712", 60),
    ("000-000-0000 x1234567", "212 123 4567", 60),
    ("212 555 0100, ext. 1234567", "212 123 4567", none),
  )
  expect_phones_offered(a, b, score)
}

test "a full number still counts after a label or an extension" {
  (a, b) = each(
    ("Tel 1 fax 212 555 0100", "212 555 0100"),
    ("2345 x6 / 312 555 0177", "312 555 0177"),
    ("Home # 212-555-0100, Work # 312-555-0177", "312 555 0177"),
  )
  expect_phones_offered(a, b, 80)
}

test "a field that doesn't show what's an extension is read as README.md warns" {
  (a, b, score) = each(
    ("234567-12", "23456712", 80),
    ("212 555 0100, #1234567", "212 123 4567", 80),
    ("Line 1 # 212-555-0100", "212 555 0100", 60),
    ("2345 x6 or 999-999-9999", "212 555 0100", 60),
  )
  expect_phones_offered(a, b, score)
}

// ## Emails

test "a customer who has moved is offered for an equal email, and just once" {
  (old_phone, new_phone, score) = each(
    ("212 555 0100", "312 555 0177", 75),
    ("212 555 0100 / 212 555 0199", "212 555 0100 / 212 555 0199", 100),
  )
  expect_offered(
    sample("a", "Ann Lee", "7 Oak Rd", old_phone, "ann@example.com"),
    sample("b", "Ann Lee", "12 Elm St", new_phone, " ANN@Example.com "),
    score,
  )
}

test "with an equal email, the name is still half of the score" {
  (name, address, score) = each<(Text, Value?, Int?)>(
    ("A. Lee", none, 70),
    ("Ann Jones", none, none),
    ("Ann Jones", "7 Oak Rd", 75),
  )
  email = "ann@example.com"
  expect_offered(
    sample("a", name, address, email: email),
    sample("b", "Ann Lee", address, email: email),
    score,
  )
}

test "emails that are unusable or different change nothing" {
  (a, b) = each(
    ("N/A", "N/A"),
    ("n@a", "n@a"),
    ("ann", "ann"),
    ("ann.lee@example.com", "annlee@example.com"),
  )
  expect_offered(sample("a", "Ann Lee", email: a), sample("b", "Ann Lee", email: b), 60)
}

// ## Composed and decomposed text

test "a name matches its decomposed form, and each is kept as it was imported" {
  (composed, decomposed) = each(
    ("김민수", "\u{1100}\u{1175}\u{11b7}\u{1106}\u{1175}\u{11ab}\u{1109}\u{116e}"),
    ("ゴトウ ジロウ", "コ\u{3099}トウ シ\u{3099}ロウ"),
  )
  with_server(() => {
    batch = [at_home("a", composed), at_home("b", decomposed)]
    expect offered(batch) == ["100 a b"]
    for source in batch {
      expect send("ann", "SOURCE {source.id}") == "OK {as_json(source)}"
    }
  })
}

test "an address matches its decomposed form" {
  seoul = "\u{1109}\u{1165}\u{110b}\u{116e}\u{11af}"
  gangnam = "\u{1100}\u{1161}\u{11bc}\u{1102}\u{1161}\u{11b7}\u{1100}\u{116e}"
  expect_offered(
    sample("a", "Ann Lee", "서울 강남구 12", "212 555 0100", ""),
    sample("b", "Ann Lee", "{seoul} {gangnam} 12", "212 555 0100", ""),
    100,
  )
}

test "an email matches its decomposed form" {
  expect_offered(
    sample("a", "Ann Lee", email: "josé@example.com"),
    sample("b", "Ann Lee", email: "jose\u{301}@example.com"),
    80,
  )
}
