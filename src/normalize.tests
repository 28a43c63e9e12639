test "a name ignores case, accents, punctuation, order, titles and nicknames" {
  spelling = each("Robert O'Neil", "O’NEIL, Robert", " Dr. Bob  ONeil ", "Róbert O'Nei\u{308}l")
  expect standard_forms(name(words(spelling))) == ["oneil", "robert"]
}

expect standard_forms(name(words("李 小龙"))) == ["小龙", "李"]
expect name(words("Jürgen Weiß")) == name(words("JURGEN WEISS"))
expect name(words("Pat Lee Jr.")) != name(words("Pat Lee Sr."))

test "an address is abbreviated" {
  spelling = each("12 North Elm Street, Apartment 4", "12 n. elm st apt #4")
  expect standard_forms(address(spelling)) == ["12", "n", "elm", "st", "apt", "4"]
}

test "a placeholder counts as missing" {
  text = each("", " ", "-", "N/A", "Unknown", "NULL")
  expect name(words(text)) == [] and address(text) == []
}

test "any text can be normalized" (source: Source) {
  found = profile(source)
  for word in found.name + found.address {
    expect [word.written, word.standard].all(form => not form.is_empty() and not form.has(' '))
  }

  expect found.phones.size <= 3
  for number in found.phones {
    expect number.size >= 7 and number.bytes.all(c => c.is_digit())
  }
}

test "an email ignores case and the spaces around it, and nothing else" {
  spelling = each("é.lee+a@example.com", " É.Lee+A@Example.COM\t", "\u{a0}é.lee+a@example.com\n")
  expect email(spelling) == "é.lee+a@example.com"

  other = each("a@b", "ñ@a", "none@example.com", "ann lee @ example", "weiß@example.com")
  expect email(other) == other
}

test "an email is unusable if it's a placeholder, or lacks just one @ with something on each side" {
  text =
    each("", "N/A", "n@a", " N.@A. ", "-@-", "unknown@.", "ann", "ann@ ", " @b", "a@@b", "a@b@c")
  expect email(text) is none
}
