test "a name ignores case, accents, punctuation, order, titles and nicknames" {
  spelling = each("Robert O'Neil", "O’NEIL, Robert", " Dr. Bob  ONeil ", "Róbert O'Nei\u{308}l")
  expect standard_forms(name(spelling)) == ["oneil", "robert"]
}

expect standard_forms(name("李 小龙")) == ["小龙", "李"]
expect name("Jürgen Weiß") == name("JURGEN WEISS")
expect name("Pat Lee Jr.") != name("Pat Lee Sr.")

test "an address is abbreviated" {
  spelling = each("12 North Elm Street, Apartment 4", "12 n. elm st apt #4")
  expect standard_forms(address(spelling)) == ["12", "n", "elm", "st", "apt", "4"]
}

test "a phone number is just its digits" {
  spelling =
    each("(212) 555-0100", "Tel. 212.555.0100 ext. 7", "0212 5550100", "２１２５５５０１００")
  expect phone(spelling) == "2125550100"
}

expect phone("+44 (0)20 7946 0000") == phone("0044 20 7946 0000")

test "a placeholder counts as missing" {
  text = each("", " ", "-", "N/A", "Unknown", "NULL")
  expect name(text) == [] and address(text) == []
  expect phone(each("", "n/a", "12345", "000-000-0000", "999 999 9999")) == ""
}

test "any text can be normalized" (source: Source) {
  found = profile(source)
  for word in found.name + found.address {
    expect [word.written, word.standard].all(form => not form.is_empty() and not form.has(' '))
  }

  expect found.phone.bytes.all(c => c.is_digit())
}
