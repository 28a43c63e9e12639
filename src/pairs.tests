import ./samples { sample }
import ./sources { Field }

fn stored(all: [Source]) -> SourceTable {
  var rows: SourceTable = store.Table()
  for source in all { rows.insert(source.id, source) }
  rows
}

test "a pair is found through any one of its blocks" {
  rows = stored([sample("m", "John Smith", "12 Elm St", "212 555 0100", "js@example.com")])
  other = each(
    sample("z", "Jon Smyth", "Rose Cottage, 12 Elm St"),
    sample("z", "J. Smith", "12 Elm Street"),
    sample("z", "J. Smith", "7 Oak Rd", "+1 212 555 0100"),
    sample("z", "J. Smith", email: "JS@example.com"),
  )
  expect find(rows, other).map(pair => (pair.a, pair.b)) == [("m", "z")]
}

test "a pair that shares several blocks is found once, with the lower id first" {
  rows = stored([sample("m", "John Smith", "12 Elm St", "212 555 0100")])
  twin = sample("a", "John Smith", "12 Elm St", "212 555 0100")
  expect find(rows, twin) == [Pair { shortfall: 0, a: "a", b: "m" }]
}

test "sharing a block isn't enough" {
  rows = stored([sample("m", "John Smith", "12 Elm St", "212 555 0100")])
  expect find(rows, sample("z", "Ann Lee", "12 Elm St", "212 555 0100")) == []
}

test "a crowded block still gives the duplicate, and only a few pairs" {
  crowd = List.filled_by(500, i => sample("c{i}", "Worker {i}", phone: "212 555 0100"))
  rows = stored(crowd + [sample("m", "Mia Wong", phone: "212 555 0100")])
  expect find(rows, sample("z", "Mia Wonh", phone: "212 555 0100")).map(pair => pair.a) == ["m"]

  clones = stored(List.filled_by(500, i => sample("c{i}", "Mia Wong")))
  expect find(clones, sample("c250x", "Mia Wong")).size == 32
}

// With no phone numbers, only a name or an address can bring these two together.
fn expect_found_if_likely(a: Source, b: Source) {
  score = scoring.score(normalize.profile(a), normalize.profile(b))
  expected: List<Percent> = if score >= 60 { [score] } else { [] }
  expect find(stored([a]), b).map(pair => pair.score()) == expected
}

test "a likely pair at one house is found, however each address is laid out" {
  street = each("12 Elm St", "12 N. Elm Street", "12b Mill Lane", "12 5th St", "12 ул. Ленина")
  layouts = ["", "Flat 4, ", "Suite B, ", "Rose Cottage, ", "Unit 4, Rose Court, "].flat_map(
    start => ["", " Apt 4", ", New York", ", York 10001"].map(end => "{start}{street}{end}")
  )
  for a in layouts {
    for b in layouts {
      expect_found_if_likely(sample("a", "Ann Hamilton", a), sample("b", "Ann Hamiltom", b))
    }
  }
}

test "the alphabet makes no difference to which pairs are found" {
  alphabet =
    each("бвгджзклмнпрстфхцчшщъыьэюя", "αβγδεζηθικλμνξοπρστυφχψωϑϡ", "աբգդեզէըթժիլխծկհձղճմյնշոչպ")
  letters = alphabet.char_list()
  for (a_name, a_address, b_name, b_address) in [
    ("ivan i petrov", "lenina 12", "ivan petrov", "lenina 12"),
    ("ivan i petrov", "tver lenina 12", "ivan petrov", "lenina 12"),
    ("i petrov", "ul lenina 12", "ivan petrov", "lenina 12"),
  ] {
    expect_found_if_likely(sample("a", a_name, a_address), sample("b", b_name, b_address))
    expect_found_if_likely(
      sample("a", spelled_in(letters, a_name), spelled_in(letters, a_address)),
      sample("b", spelled_in(letters, b_name), spelled_in(letters, b_address)),
    )
  }
}

fn spelled_in(letters: [Char], text: Str) -> Text {
  text.bytes.map(c => if c.is_letter() { "{letters[Int(c) - 97]}" } else { "{Char(c)}" }).join("")
}

test "a one-character word of a Chinese name isn't taken for an initial" {
  expect name_block(["明", "李"]) != name_block(["伟", "王"])
}

// ## Several phone numbers

table Line | digits: Str {
  home     | "212 555 0100"
  work     | "212 555 0199"
  mobile   | "(415) 555-0123"
  chicago  | "312.555.0100"
  filler   | "999-999-9999"
}

table Wording   | start: Str | end: Str {
  plain         | ""         | ""
  labeled       | "Tel. 0"   | " (floor 2)"
  extension     | ""         | " x12"
  own_extension | ""         | ", ext. 7"
}

table Separator | spelling: Str {
  slash         | "/"
  spaced_slash  | " / "
  comma         | ", "
  semicolon     | ";"
  word          | " or "
  capitals      | " OR "
  both          | ", Or "
}

data Listed { line: Line, wording: Wording, separator: Separator }

fn phone_field(listed: [Listed]) -> Text {
  var field = ""
  for at, item in listed {
    if at > 0 { field.add(item.separator.spelling) }
    field.add("{item.wording.start}{item.line.digits}{item.wording.end}")
  }

  field
}

fn lines_that_count(listed: [Listed]) -> List<Line> {
  listed.first_items(3).map(item => item.line).filter(line => line != :filler)
}

type Listing = List<Listed> where it.size <= 5

// Only a phone number can bring these two names together.
test "phones agree, and are found, just if they share one of their first three numbers" (
  a: Listing,
  b: Listing,
) {
  first = sample("a", "A. Lee", phone: phone_field(a))
  second = sample("b", "Ann Lee", phone: phone_field(b))
  (a_lines, b_lines) = (lines_that_count(a), lines_that_count(b))
  is_shared = a_lines.any(line => b_lines.has(line))
  is_missing = a_lines.is_empty() or b_lines.is_empty()

  score = scoring.score(normalize.profile(first), normalize.profile(second))
  expect score == if is_shared { 70 } else if is_missing { 50 } else { 45 }
  expected: List<Percent> = if is_shared { [70] } else { [] }
  expect find(stored([first]), second).map(pair => pair.score()) == expected
}

test "a shared number is found in any place, even among a crowd whose numbers end alike" {
  phone = each(
    "500 555 0100 / 111 555 0177 / 999 555 0123",
    "111 555 0177 / 500 555 0100 / 999 555 0123",
    "999 555 0100 / 111 555 0100 / 500 555 0100",
  )
  crowd = List.filled_by(200, i => sample("c{i}", "Ann Lee", phone: "{301 + 2 * i} 555 0100"))
  several = sample("a", "Ann Lee", phone: phone)
  one = sample("b", "Ann Lee", phone: "500 555 0100")
  (earlier, later) = each((several, one), (one, several))
  expect find(stored(crowd + [earlier]), later) == [Pair { shortfall: 20, a: "a", b: "b" }]
}

// ## Emails

test "a pair that shares three numbers and an email is found once" {
  phone = each(
    "212 555 0100 / 212 555 0199 / 415 555 0123",
    "212 555 0100 / 312 555 0100 / 555 0100",
    "212 555 0100 / 212 555 0100 / 212 555 0100",
  )
  first = sample("a", "Ann Lee", "7 Oak Rd", phone, "ann@example.com")
  expect find(stored([first]), Source { ..first, id: "b" })
    == [Pair { shortfall: 0, a: "a", b: "b" }]
}

test "an office's mailbox gives the duplicate, and no strangers" {
  email = "office@example.com"
  crowd = List.filled_by(500, i => sample("c{i}", "Worker {i}", email: email))
  rows = stored(crowd + [sample("m", "Mia Wong", email: email)])
  expect find(rows, sample("z", "M. Wong", email: email)).map(pair => pair.a) == ["m"]
}

test "32 sources are compared for the email, and 32 for each phone number" {
  numbers = ["212 555 0100", "212 555 0199", "415 555 0123"]
  var crowd = List<Source>()
  for i in 0..100 {
    name = if i < 50 { "A. Lee" } else { "Ann Leek" }  // These sort on each side of Ann Lee.
    crowd.push(sample("e-{i}", name, email: "ann@example.com"))
    for at, number in numbers { crowd.push(sample("{at}-{i}", name, phone: number)) }
  }

  ann = sample("z", "Ann Lee", phone: numbers.join(" / "), email: "ann@example.com")
  found = find(stored(crowd), ann)
  for kind in ["0", "1", "2", "e"] { expect found.count(pair => pair.a.starts_with(kind)) == 32 }
}

// ## Composed and decomposed text

fn decomposed(source: Source) -> Source {
  Source {
    ..source,
    name: source.name.map(text => unicode.nfd(text)),
    address: source.address.map(text => unicode.nfd(text)),
    phone: source.phone.map(text => unicode.nfd(text)),
    email: source.email.map(text => unicode.nfd(text)),
  }
}

// In a phone field, an accent that stands apart could leave the word "x" or "or" behind.
test "the form of a text changes neither which pairs are found nor their scores" {
  texts: List<Text> = [
    "김", "김민수", "김민서", "ゴトウ", "コトウ", "Zoë", "Й", "ệ", "a≠b", "éx", "ôr",
  ]
  field = each(Field.all)
  sources = texts.map(text => match field {
    :name => sample("a", "{text} Lee", "7 Oak Rd")
    :address => sample("a", "A. Lee", "12 {text}")
    :phone => sample("a", "A. Lee", phone: "212 {text} 555-0100 {text} 555-0199")
    :email => sample("a", "A. Lee", email: "{text}@example.com")
  })

  for first in sources {
    for other in sources {
      second = Source { ..other, id: "b" }
      expected = find(stored([first]), second)
      expect find(stored([decomposed(first)]), second) == expected
      expect find(stored([first]), decomposed(second)) == expected
      expect find(stored([decomposed(first)]), decomposed(second)) == expected
    }
  }
}
