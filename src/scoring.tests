import ./samples { sample }
import ./sources { Source, Value }

fn person(
  name: Value?,
  address: Value? = none,
  phone: Value? = none,
  email: Value? = none,
) -> Profile {
  normalize.profile(sample("a", name, address, phone, email))
}

test "scores fall as the evidence does" {
  robert = person("Robert Fischer", "12 Elm Street", "(212) 555-0100")
  for (other, expected) in [
    (person("FISCHER, Bob", "12 Elm St.", "+1 212 555 0100"), 100),
    (person("Robert Fisher", "12 Elm St", "555-0100"), 96),
    (person("Robert Fysher", "12 Elm St", "555-0100"), 92),  // Two typos in a long word.
    (person("R. Fischer", "12 Elm St", "212 555 0100"), 90),
    (person("Robert Fischer", "12 Elm St"), 80),
    (person("Robert Fischer", "7 Oak Road", "212 555 0100"), 75),  // He has moved.
    (person("Robert Fischer"), 60),
    (person("Robert Fischer", "14 Elm St", "212 555 0199"), 58),  // A neighbor of the same name.
    (person("Robert Fischer", "7 Oak Road"), 55),
    (person("Ann Lee", "12 Elm St", "212 555 0100"), 50),  // The next tenant.
    (person("Ann Lee", "7 Oak Road", "312 555 0100"), 0),
  ] {
    expect score(robert, other) == expected
  }
}

test "an equal email makes a full match of the address or the phone, whichever is weaker" {
  ann = person("Ann Lee", "12 Elm St", "212 555 0100", "ann@example.com")
  for (address, phone, without_email, with_email) in [
    ("7 Oak Rd", "312 555 0177", 50, 75),  // In a tie, just one is raised.
    ("", "", 60, 80),
    ("7 Oak Rd", "", 55, 80),
    ("", "312 555 0177", 55, 80),
    ("14 Elm St", "", 63, 83),
    ("14 Elm St", "212 555 0100", 83, 100),
    ("12 Elm St", "312 555 0177", 75, 100),
    ("12 Elm St", "212 555 0100", 100, 100),
  ] {
    expect score(ann, person("Ann Lee", address, phone, "ann@example.com")) == with_email
    for other in ["", "N/A", "ann", "ann+shop@example.com", "ánn@example.com"] {
      expect score(ann, person("Ann Lee", address, phone, other)) == without_email
    }
  }
}

// Every choice among the titles, as in "mr dr".
fn title_sets() -> List<Text> {
  var sets: List<Text> = [""]
  for title in "mr mrs ms miss mx dr".words() { sets += sets.map(set => "{set} {title}") }
  sets
}

fn are_man_and_woman(his: Str, hers: Str) -> Bool {
  (a, b) = (his.words().list(), hers.words().list())
  a.has("mr")
    and not b.has("mr")
    and not a.any(title => title is "mrs" | "ms" | "miss")
    and b.any(title => title is "mrs" | "ms" | "miss")
}

test "titles hold a man and a woman to 79, and change no other score" {
  // Some of these only resemble a title, and one is longer than the 16 words that are scored.
  name = each("J Smith", "John Smith", "Missy Mroz", "Mary Jones", "", "J " + "Smith ".repeat(16))
  (address, email) = each(("7 Oak Rd", ""), ("", ""), ("12 Elm St", "js@example.com"))
  first = person("J Smith", "7 Oak Rd", "212 555 0100", "js@example.com")
  untitled = score(first, person(name, address, "212 555 0100", email))

  others = title_sets().map(titles => {
    (
      titles,
      person("{name},{titles.upper_ascii().replace(" ", ".")}", address, "212 555 0100", email),
    )
  })

  for titles in title_sets() {
    one = person("{titles} J Smith", "7 Oak Rd", "212 555 0100", "js@example.com")
    for (other_titles, other) in others {
      is_couple = are_man_and_woman(titles, other_titles) or are_man_and_woman(other_titles, titles)
      expect score(one, other) == if is_couple { min(untitled, 79) } else { untitled }
    }
  }
}

expect score(person(none), person(none)) < likely_score

expect score(person("Unknown", "n/a", "0000000"), person("Unknown", "n/a", "0000000"))
  < likely_score

// Every way to add, drop or change one letter, or to swap two.
fn with_one_typo(word: Str) -> List<Text> {
  var typos: List<Text> = ["{word}q"]
  for at in 0..word.size {
    (start, letter, end) = (word[..at], word[at..at + 1], word[at + 1..])
    typos.extend(["{start}q{letter}{end}", "{start}{end}", "{start}q{end}"])
    if not end.is_empty() { typos.push("{start}{end[..1]}{letter}{end[1..]}") }
  }

  typos
}

test "a word matches its initial and its typos at least as well for having another form" {
  words = "andy beth betty liz bill billy will bob bobby rob dan danny dave dick rick jen jenny "
    + "jim jimmy joe kate kathy katie maggie peggy mike sue tom tommy tony robert elizabeth "
    + "street saint avenue av road drive lane court place square boulevard highway apartment "
    + "flat unit suite north south east west blvd"
  is_address = each(false, true)
  for word in words.words() {
    expect score_alone(word, word[..1], is_address) >= score_alone("karl", "k", is_address)
    for typo in with_one_typo(word) {
      if max(word.size, typo.size) < 4 { continue }
      expect score_alone(word, typo, is_address) >= score_alone("karl", "carl", is_address)
    }
  }
}

// The score of two sources that have just a name, or just an address.
fn score_alone(a: Str, b: Str, is_address: Bool) -> Percent {
  if is_address { score(person(none, a), person(none, b)) } else { score(person(a), person(b)) }
}

test "the order of a pair doesn't matter" (a: Source, b: Source) {
  (first, second) = (normalize.profile(a), normalize.profile(b))
  expect score(first, second) == score(second, first)
}

// The textbook table of edit distances, with swaps.
fn plain_distance(a: [Char], b: [Char]) -> Int {
  var d = List.filled_by(a.size + 1, i => List.filled_by(b.size + 1, j => max(i, j)))
  for i in 1..=a.size {
    for j in 1..=b.size {
      change = d[i - 1][j - 1] + if a[i - 1] == b[j - 1] { 0 } else { 1 }
      d[i][j] = min(change, min(d[i - 1][j], d[i][j - 1]) + 1)
      if i > 1 and j > 1 and a[i - 1] == b[j - 2] and a[i - 2] == b[j - 1] {
        d[i][j] = min(d[i][j], d[i - 2][j - 2] + 1)
      }
    }
  }

  d[a.size][b.size]
}

test "typos agree with the textbook, for every word of up to four letters from a set of three" {
  words = List.filled_by(243, n => (n + 1).to_radix(3, 0).char_list())
  for a in words {
    for b in words {
      distance = plain_distance(a[1..], b[1..])
      for typos in 1..=2 {
        expect is_within_typos(a[1..], b[1..], typos) == (distance <= typos)
      }
    }
  }
}
