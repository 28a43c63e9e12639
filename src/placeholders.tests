test "a blank or a filler is a placeholder in every field" {
  value = each(
    "",
    " \t\n",
    "\u{a0}",
    "--",
    "?",
    "—",
    "€ +",
    "N/A",
    "n.a.",
    "n  a",
    "N'A",
    "N’A",
    "#N/A",
    "none",
    "<NULL>",
    " UNKNOWN ",
    "¿Unknown?",
  )
  expect is_placeholder(value, each(Field.all))
}

test "anything else is real in every field" {
  value = each(
    "NA",
    "n",
    "a n",
    "n/a n/a",
    "non",
    "nones",
    "no ne",
    "no'ne",
    "Noné",
    "Nu\u{308}ll",
    "Mr None",
    "none@example.com",
    "unknown 2",
    "TBD",
    "李",
    "0",
    "x204",
    "\u{200b}",
  )
  expect not is_placeholder(value, each(Field.all))
}

test "seven or more of one digit are a placeholder, but only as a phone number" {
  value = each("1111111", "(000) 000-0000", "tel. 999 9999 x9", "９９９-9999", "5".repeat(500))
  field = each(Field.all)
  expect is_placeholder(value, field) == (field is :phone)
}

test "every digit of a phone number counts, even in a prefix or an extension" {
  value = each("999 999", "111-1112", "0999 9999", "+1 999 999 9999", "999-9999 x12", "(0)999 9999")
  expect not is_placeholder(value, :phone)
}

// The rule as README.md words it, with no early exit.
fn is_plainly_placeholder(value: Str, field: Field) -> Bool {
  chars = unicode.fold_simple(value).char_list()
  spaced = chars.map(c => if unicode.is_punctuation_or_symbol(c) { " " } else { "{c}" }).join("")
  if unicode.words(spaced).join(" ") is "" | "n a" | "none" | "null" | "unknown" { return true }

  digits = chars.filter_map(c => unicode.digit_value(c))
  field is :phone and digits.size >= 7 and digits.min() == digits.max()
}

test "every value of up to four pieces is judged as the plain rule has it" {
  pieces: List<Text> = ["", " ", "/", "N", "a", "one", "ULL", "unknown", "é", "999", "9", "0"]
  halves = pieces.flat_map(a => pieces.map(b => a + b))
  for start in halves {
    for end in halves {
      for field in Field.all {
        value = start + end
        expect is_placeholder(value, field) == is_plainly_placeholder(value, field)
      }
    }
  }
}
