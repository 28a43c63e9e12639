import time
import ./sources { SourceId, Value }

fn person(id: SourceId, name: Value?, address: Value? = none, phone: Value? = none) -> Source {
  updated = time.Date { year: 2020, month: 1, day: 1 }
  Source { id, system: "crm", updated, name, address, phone }
}

fn stored(all: [Source]) -> SourceTable {
  var rows: SourceTable = store.Table()
  for source in all { rows.insert(source.id, source) }
  rows
}

test "a pair is found through any one of its blocks" {
  rows = stored([person("m", "John Smith", "12 Elm St", "212 555 0100")])
  other = each(
    person("z", "Jon Smyth", "Rose Cottage, 12 Elm St"),
    person("z", "J. Smith", "12 Elm Street"),
    person("z", "J. Smith", "7 Oak Rd", "+1 212 555 0100"),
  )
  expect find(rows, other).map(pair => (pair.a, pair.b)) == [("m", "z")]
}

test "a pair that shares several blocks is found once, with the lower id first" {
  rows = stored([person("m", "John Smith", "12 Elm St", "212 555 0100")])
  twin = person("a", "John Smith", "12 Elm St", "212 555 0100")
  expect find(rows, twin) == [Pair { shortfall: 0, a: "a", b: "m" }]
}

test "sharing a block isn't enough" {
  rows = stored([person("m", "John Smith", "12 Elm St", "212 555 0100")])
  expect find(rows, person("z", "Ann Lee", "12 Elm St", "212 555 0100")) == []
}

test "a crowded block still gives the duplicate, and only a few pairs" {
  crowd = List.filled_by(500, i => person("c{i}", "Worker {i}", phone: "212 555 0100"))
  rows = stored(crowd + [person("m", "Mia Wong", phone: "212 555 0100")])
  expect find(rows, person("z", "Mia Wonh", phone: "212 555 0100")).map(pair => pair.a) == ["m"]

  clones = stored(List.filled_by(500, i => person("c{i}", "Mia Wong")))
  expect find(clones, person("c250x", "Mia Wong")).size == 32
}

// With no phone numbers, only a name or an address can bring these two together.
fn expect_found_if_likely(a: Source, b: Source) {
  score = scoring.score(normalize.profile(a), normalize.profile(b))
  expected: List<Percent> = if score >= 60 { [score] } else { [] }
  expect find(stored([a]), b).map(pair => pair.score()) == expected
}

test "a likely pair at one house is found, however each address is laid out" {
  street = each("12 Elm St", "12 N. Elm Street", "12b Mill Lane", "12 5th St", "12 ул. Ленина")
  layouts = ["", "Flat 4, ", "Suite B, ", "Rose Cottage, ", "Unit 4, Rose Court, "].flat_map(
    start => ["", " Apt 4", ", New York", ", York 10001"].map(end => "{start}{street}{end}")
  )
  for a in layouts {
    for b in layouts {
      expect_found_if_likely(person("a", "Ann Hamilton", a), person("b", "Ann Hamiltom", b))
    }
  }
}

test "the alphabet makes no difference to which pairs are found" {
  alphabet =
    each("бвгджзклмнпрстфхцчшщъыьэюя", "αβγδεζηθικλμνξοπρστυφχψωϑϡ", "աբգդեզէըթժիլխծկհձղճմյնշոչպ")
  letters = alphabet.char_list()
  for (a_name, a_address, b_name, b_address) in [
    ("ivan i petrov", "lenina 12", "ivan petrov", "lenina 12"),
    ("ivan i petrov", "tver lenina 12", "ivan petrov", "lenina 12"),
    ("i petrov", "ul lenina 12", "ivan petrov", "lenina 12"),
  ] {
    expect_found_if_likely(person("a", a_name, a_address), person("b", b_name, b_address))
    expect_found_if_likely(
      person("a", spelled_in(letters, a_name), spelled_in(letters, a_address)),
      person("b", spelled_in(letters, b_name), spelled_in(letters, b_address)),
    )
  }
}

fn spelled_in(letters: [Char], text: Str) -> Text {
  text.bytes.map(c => if c.is_letter() { "{letters[Int(c) - 97]}" } else { "{Char(c)}" }).join("")
}

test "a one-character word of a Chinese name isn't taken for an initial" {
  expect name_block(["明", "李"]) != name_block(["伟", "王"])
}
