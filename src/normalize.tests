test "a name ignores case, accents, punctuation, order, titles and nicknames" {
  spelling = each("Robert O'Neil", "O’NEIL, Robert", " Dr. Bob  ONeil ", "Róbert O'Nei\u{308}l")
  expect standard_forms(name(words(spelling))) == ["oneil", "robert"]
}

expect standard_forms(name(words("李 小龙"))) == ["小龙", "李"]
expect name(words("Jürgen Weiß")) == name(words("JURGEN WEISS"))
expect name(words("Pat Lee Jr.")) != name(words("Pat Lee Sr."))

test "an address is abbreviated" {
  spelling = each("12 North Elm Street, Apartment 4", "12 n. elm st apt #4")
  expect standard_forms(address(spelling)) == ["12", "n", "elm", "st", "apt", "4"]
}

test "a phone number is just its digits" {
  spelling =
    each("(212) 555-0100", "Tel. 212.555.0100 ext. 7", "0212 5550100", "２１２５５５０１００")
  expect phones(spelling) == ["2125550100"]
}

expect phones("+44 (0)20 7946 0000") == phones("0044 20 7946 0000")

test "a field with several pieces of seven digits has the first three as its numbers" {
  field = each(
    "555 0100/555 0199",
    "5550100oR5550199",
    "or 555 0100 or or 555 0199 or",
    "５５５０１００ / ٥٥٥٠١٩٩",
    "212/555-0100, 212/555-0199",
    "555 0100; 555 017; 555 0199",
    "555 floor 0100 / 555 orø 0199",
    "555 0100 / 000 0000 / 555 0199 / 555 0177",
  )
  expect phones(field) == ["5550100", "5550199"]
}

test "any other field is read whole" {
  expect phones("212/555-0100") == ["2125550100"]
  expect phones("212/555/0100") == ["2125550100"]
  expect phones("555 0100, 123456") == ["5550100"]
  expect phones("555 0100 / 0199") == ["55501000199"]
  expect phones("555 0100 555 0199") == ["55501005550199"]
  expect phones("555 0100 {each("and", "for", "order")} 555 0199") == ["5550100"]
}

const numbers: List<Text> = [
  "1", "2345", "234567", "0234567", "(0)", "000-000-0000", "999 9999", "555 0100", "Tel. ２３４５",
]

const markers: List<Text> = [
  "x", " X ", "#", " # ", " ext. ", "EXT", " Extension: ", " (ext #", " desk x", " desk #",
]

const extensions: List<Text> = ["6", "12", "0", "4567)", "1234567", "123-4567", "12 x34567"]

// Each number with each extension, beside the number alone.
fn extended_numbers() -> List<(Text, Text)> {
  numbers.flat_map(number => markers.flat_map(marker => {
    extensions.map(extension => ("{number}{marker}{extension}", number))
  }))
}

test "an extension changes nothing, whatever number it follows and wherever that is in the field" {
  separator = each(" / ", "/", ", ", ";", " or ")
  other = each("312 555 0177", "312-555-0177 x9", "Work # 3125550177", "#312 555 0177")
  for (extended, number) in extended_numbers() {
    expect phones(extended) == phones(number)
    expect phones("{extended}{separator}{other}") == phones(number) + phones(other)

    // A shorter piece runs on from the number before it, as in "212 555 0100 / 0199".
    if extended.char_list().count(c => unicode.is_digit(c)) >= 7 {
      expect phones("{other}{separator}{extended}") == phones(other) + phones(number)
    }
  }
}

test "a separator may come before or after the word that starts an extension" {
  separator = each(" / ", ", ", ";")
  word = each("x", "ext.", "Extension #")
  for number in numbers {
    for extension in extensions {
      expect phones("{number}{separator}{word}{extension}") == phones(number)
    }

    expect phones("{number} {word}{separator}12") == phones(number)
    expect phones("{number}{separator}#12") == phones(number)
  }
}

test "nothing starts an extension before the first digit, and no other word does" {
  expect phones("{each("x", "# ", "Ext. ", "Tel #")}555 0100") == ["5550100"]
  expect phones("555 {each("fax", "next", "extn", "xx", "éx", "extensions")} 0100") == ["5550100"]
}

test "a full number counts after an extension, unless a word follows seven digits" {
  expect phones("2345 x6{each(" ", " and ", " cell # ")}312 555 0177") == ["3125550177"]
  expect phones("234567 x12 and 312 555 0177") == []
  expect phones("555 0100 {each("x12", "office")} 312 555 0177") == ["5550100"]
}

test "a placeholder counts as missing" {
  text = each("", " ", "-", "N/A", "Unknown", "NULL")
  expect name(words(text)) == [] and address(text) == []
  expect phones(each("", "n/a", "12345", "000-000-0000", "999 999 9999", "1111111/2222222")) == []
}

test "any text can be normalized" (source: Source) {
  found = profile(source)
  for word in found.name + found.address {
    expect [word.written, word.standard].all(form => not form.is_empty() and not form.has(' '))
  }

  expect found.phones.size <= 3
  for number in found.phones {
    expect number.size >= 7 and number.bytes.all(c => c.is_digit())
  }
}

test "an email ignores case and the spaces around it, and nothing else" {
  spelling = each("é.lee+a@example.com", " É.Lee+A@Example.COM\t", "\u{a0}é.lee+a@example.com\n")
  expect email(spelling) == "é.lee+a@example.com"

  other = each("a@b", "ñ@a", "none@example.com", "ann lee @ example", "weiß@example.com")
  expect email(other) == other
}

test "an email is unusable if it's a placeholder, or lacks just one @ with something on each side" {
  text =
    each("", "N/A", "n@a", " N.@A. ", "-@-", "unknown@.", "ann", "ann@ ", " @b", "a@@b", "a@b@c")
  expect email(text) is none
}
