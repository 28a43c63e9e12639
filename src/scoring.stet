// Scores how likely it is that two sources are the same customer.
import ./normalize { Profile, Word }

pub type Percent = Int where 0 <= it <= 100

// The lowest score that's worth a reviewer's time. An equal name reaches it if there's nothing else
// to compare, but not if the address or the phone number is quite different and neither agrees.
pub const likely_score = 60

// A husband and wife can share all but their titles. They're still offered, since a title may be
// wrong, but below the pairs that are accepted in bulk.
const max_couple_score = 79

// What a field is worth if either source lacks it: a little more than if the two disagree.
const unknown: Percent = 20

// The name counts for half, and the address and the phone number for a quarter each. An equal email
// makes a full match of whichever of those two scores lower.
pub fn score(a: Profile, b: Profile) -> Percent {
  name = words_likeness(a.name, b.name)
  address = address_likeness(a.address, b.address)
  phone = phone_likeness(a.phones, b.phones)
  has_equal_email = a.email is not none and a.email == b.email
  weaker = if has_equal_email { 100 } else { min(address, phone) }
  total = (2 * name + max(address, phone) + weaker) / 4
  is_couple = a.gender is not none and b.gender is not none and a.gender != b.gender
  if is_couple { min(total, max_couple_score) } else { total }
}

// A man and a woman score at most 79, whatever they share, and titles change no other score.
pub proof fn titles_only_hold_back_a_couple(a: Profile, b: Profile) {
  spec untitled = score(Profile { ..a, gender: none }, Profile { ..b, gender: none })
  claim score(a, b) == match (a.gender, b.gender) {
    (some(:man), some(:woman)) | (some(:woman), some(:man)) => min(untitled, 79)
    else => untitled
  }
}

// An email never lowers a score, and only changes it if both sources have the same one.
pub proof fn only_an_equal_email_counts(a: Profile, b: Profile) {
  spec without = score(Profile { ..a, email: none }, Profile { ..b, email: none })
  claim score(a, b) >= without
  claim if a.email is none or a.email != b.email { score(a, b) == without }
}

// A shared mailbox doesn't pair strangers, even along with an address and a switchboard.
pub proof fn unlike_names_are_never_likely(a: Profile, b: Profile) {
  claim if words_likeness(a.name, b.name) == 0 { score(a, b) < likely_score }
}

pub proof fn order_of_numbers_is_ignored(a: Profile, b: Profile, phones: List<Text>) {
  require is_permutation(a.phones, phones)
  claim score(Profile { ..a, phones }, b) == score(a, b)
  claim score(b, Profile { ..a, phones }) == score(b, a)
}

fn phone_likeness(a: [Text], b: [Text]) -> Percent {
  if a.is_empty() or b.is_empty() { return unknown }
  if a.any(x => b.any(y => numbers_agree(x, y))) { 100 } else { 0 }
}

// One number may lack the other's country or area code.
fn numbers_agree(a: Str, b: Str) -> Bool { a.ends_with(b) or b.ends_with(a) }

// Neighbors have most of their addresses' words in common, so a different number counts for more.
fn address_likeness(a: [Word], b: [Word]) -> Percent {
  likeness = words_likeness(a, b)
  if has_own_number(a, b) and has_own_number(b, a) { likeness / 2 } else { likeness }
}

fn has_own_number(words: [Word], others: [Word]) -> Bool {
  words.any(word => is_number(word.written) and not others.has(word))
}

pub fn is_number(word: Str) -> Bool { word.bytes.any(c => c.is_digit()) }

// The average, over the words of both, of how well each matches a word of the other.
fn words_likeness(a: [Word], b: [Word]) -> Percent {
  if a.is_empty() or b.is_empty() { return unknown }

  (a_words, b_words) = (a.map(word => spellings(word)), b.map(word => spellings(word)))
  var best = List.filled(a.size + b.size, 0)
  for i, a_word in a_words {
    for j, b_word in b_words {
      likeness = word_likeness(a_word, b_word)
      best[i] = max(best[i], likeness)
      best[a.size + j] = max(best[a.size + j], likeness)
    }
  }

  best.sum() / best.size
}

type Spellings { written: List<Char>, standard: List<Char> }

fn spellings(word: Word) -> Spellings {
  Spellings { written: word.written.char_list(), standard: word.standard.char_list() }
}

// Bob is Robert, but he's also B.
fn word_likeness(a: Spellings, b: Spellings) -> Percent {
  likeness = spelling_likeness(a.standard, b.standard)
  if a.written == a.standard and b.written == b.standard { return likeness }
  max(likeness, spelling_likeness(a.written, b.written))
}

fn spelling_likeness(a: [Char], b: [Char]) -> Percent {
  if a == b { return 100 }
  if a[0].is_digit() or b[0].is_digit() { return 0 }
  if min(a.size, b.size) == 1 and a[0] == b[0] { return 60 }  // One is the other's initial.

  longest = max(a.size, b.size)
  if longest >= 4 and is_within_typos(a, b, 1) { return 85 }
  if longest >= 7 and is_within_typos(a, b, 2) { return 70 }
  0
}

// A typo adds, drops or changes a letter, or swaps two that are next to each other.
fn is_within_typos(a: [Char], b: [Char], typos: Size) -> Bool {
  if (a.size - b.size).abs() > typos { return false }

  var same = 0
  while same < a.size and same < b.size and a[same] == b[same] { same += 1 }
  (x, y) = (a[same..], b[same..])
  if x.is_empty() or y.is_empty() { return true }
  if typos == 0 { return false }

  is_swap = x.size > 1 and y.size > 1 and x[0] == y[1] and x[1] == y[0]

  // allow(may-not-terminate): each call has one typo fewer, and none is made at 0.
  (is_swap and is_within_typos(x[2..], y[2..], typos - 1))
    or is_within_typos(x[1..], y[1..], typos - 1)
    or is_within_typos(x[1..], y, typos - 1)
    or is_within_typos(x, y[1..], typos - 1)
}
