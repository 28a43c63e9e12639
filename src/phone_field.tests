test "a phone number is just its digits" {
  spelling =
    each("(212) 555-0100", "Tel. 212.555.0100 ext. 7", "0212 5550100", "２１２５５５０１００")
  expect numbers(spelling) == ["2125550100"]
}

expect numbers("+44 (0)20 7946 0000") == numbers("0044 20 7946 0000")

test "a field with several pieces of seven digits has the first three as its numbers" {
  field = each(
    "555 0100/555 0199",
    "5550100oR5550199",
    "or 555 0100 or or 555 0199 or",
    "５５５０１００ / ٥٥٥٠١٩٩",
    "212/555-0100, 212/555-0199",
    "555 0100; 555 017; 555 0199",
    "555 floor 0100 / 555 orø 0199",
    "555 0100 / 000 0000 / 555 0199 / 555 0177",
  )
  expect numbers(field) == ["5550100", "5550199"]
}

test "any other field is read whole" {
  expect numbers("212/555-0100") == ["2125550100"]
  expect numbers("212/555/0100") == ["2125550100"]
  expect numbers("555 0100, 123456") == ["5550100"]
  expect numbers("555 0100 / 0199") == ["55501000199"]
  expect numbers("555 0100 555 0199") == ["55501005550199"]
  expect numbers("555 0100 {each("and", "for", "order")} 555 0199") == ["5550100"]
}

const bare_numbers: List<Text> = [
  "1", "2345", "234567", "0234567", "(0)", "000-000-0000", "999 9999", "555 0100", "Tel. ２３４５",
]

const markers: List<Text> = [
  "x", " X ", "#", " # ", " ext. ", "EXT", " Extension: ", " (ext #", " desk x", " desk #",
]

const extensions: List<Text> = ["6", "12", "0", "4567)", "1234567", "123-4567", "12 x34567"]

// Each number with each extension, beside the number alone.
fn extended_numbers() -> List<(Text, Text)> {
  bare_numbers.flat_map(number => markers.flat_map(marker => {
    extensions.map(extension => ("{number}{marker}{extension}", number))
  }))
}

test "an extension changes nothing, whatever number it follows and wherever that is in the field" {
  separator = each(" / ", "/", ", ", ";", " or ")
  other = each("312 555 0177", "312-555-0177 x9", "Work # 3125550177", "#312 555 0177")
  for (extended, number) in extended_numbers() {
    expect numbers(extended) == numbers(number)
    expect numbers("{extended}{separator}{other}") == numbers(number) + numbers(other)

    // A shorter piece runs on from the number before it, as in "212 555 0100 / 0199".
    if extended.char_list().count(c => unicode.is_digit(c)) >= 7 {
      expect numbers("{other}{separator}{extended}") == numbers(other) + numbers(number)
    }
  }
}

test "a separator may come before or after the word that starts an extension" {
  separator = each(" / ", ", ", ";")
  word = each("x", "ext.", "Extension #")
  for number in bare_numbers {
    for extension in extensions {
      expect numbers("{number}{separator}{word}{extension}") == numbers(number)
    }

    expect numbers("{number} {word}{separator}12") == numbers(number)
    expect numbers("{number}{separator}#12") == numbers(number)
  }
}

test "nothing starts an extension before the first digit, and no other word does" {
  expect numbers("{each("x", "# ", "Ext. ", "Tel #")}555 0100") == ["5550100"]
  expect numbers("555 {each("fax", "next", "extn", "xx", "éx", "extensions")} 0100") == ["5550100"]
}

test "a full number counts after an extension, unless a word follows seven digits" {
  expect numbers("2345 x6{each(" ", " and ", " cell # ")}312 555 0177") == ["3125550177"]
  expect numbers("234567 x12 and 312 555 0177") == []
  expect numbers("555 0100 {each("x12", "office")} 312 555 0177") == ["5550100"]
}

test "a placeholder or a short number counts as missing" {
  expect numbers(each("", "n/a", "12345", "000-000-0000", "999 999 9999", "1111111/2222222")) == []
}
