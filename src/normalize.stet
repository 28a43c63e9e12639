// Reduces a source's fields to forms that can be compared. Nothing here is ever shown or saved.
import text_search
import unicode
import ./placeholders
import ./sources { Source }

// Comparing two fields takes time for each pair of their words, so later ones are left out.
const max_words = 16

const min_phone_digits = 7
const max_phone_numbers = 3
const phone_separators = ascii_set("/,;")

// A nickname or an abbreviation has a standard form, which its initial and its typos may not
// resemble. For any other word the two are the same.
pub data Word { written: Text, standard: Text }

pub fn standard_forms(found: [Word]) -> List<Text> { found.map(word => word.standard) }

// What a name's titles say of the customer.
pub type Gender = man | woman

// A field that's missing, or says nothing useful, is empty or none.
pub data Profile {
  name: List<Word>,
  gender: Gender?,
  address: List<Word>,
  phones: List<Text>,
  email: Text?,
}

pub fn profile(source: Source) -> Profile {
  name_words = words(source.name else "")
  Profile {
    name: name(name_words),
    gender: gender(name_words),
    address: address(source.address else ""),
    phones: phones(source.phone else ""),
    email: email(source.email else ""),
  }
}

// The words in lower case, without accents or punctuation. O'Neil is one word.
fn words(text: Str) -> List<Text> {
  folded = text_search.fold(text).replace("'", "").replace("’", "")
  parts = unicode.split_where(folded, c => c.is_space() or unicode.is_punctuation_or_symbol(c))
  found = parts.filter(part => not part.is_empty()).map(part => Text(part))
  if is_placeholder(found.join(" ")) { [] } else { found }
}

fn is_placeholder(text: Str) -> Bool { text is "n a" | "none" | "null" | "unknown" }

// The words are sorted, so that "Lee, Pat" is "Pat Lee".
fn name(name_words: [Text]) -> List<Word> {
  untitled = name_words.first_items(max_words).filter(word => not is_title(word))
  found = untitled.map(word => Word { written: word, standard: formal_name(word) })
  found.sorted_by(word => word.standard[..])
}

fn is_title(word: Str) -> Bool { word is "mr" | "mrs" | "ms" | "miss" | "mx" | "dr" | "prof" }

// "Mr & Mrs Lee" may be either.
fn gender(name_words: [Text]) -> Gender? {
  is_man = name_words.any(word => word == "mr")
  is_woman = name_words.any(word => word is "mrs" | "ms" | "miss")
  if is_man == is_woman { none } else if is_man { :man } else { :woman }
}

fn formal_name(word: Str) -> Str {
  match word {
    "andy" => "andrew"
    "beth" | "betty" | "liz" => "elizabeth"
    "bill" | "billy" | "will" => "william"
    "bob" | "bobby" | "rob" => "robert"
    "dan" | "danny" => "daniel"
    "dave" => "david"
    "dick" | "rick" => "richard"
    "jen" | "jenny" => "jennifer"
    "jim" | "jimmy" => "james"
    "joe" => "joseph"
    "kate" | "kathy" | "katie" => "katherine"
    "maggie" | "peggy" => "margaret"
    "mike" => "michael"
    "sue" => "susan"
    "tom" | "tommy" => "thomas"
    "tony" => "anthony"
    else => word
  }
}

fn address(text: Str) -> List<Word> {
  words(text)
    .first_items(max_words)
    .map(word => Word { written: word, standard: abbreviation(word) })
}

fn abbreviation(word: Str) -> Str {
  match word {
    "street" | "saint" => "st"
    "avenue" | "av" => "ave"
    "road" => "rd"
    "drive" => "dr"
    "lane" => "ln"
    "court" => "ct"
    "place" => "pl"
    "square" => "sq"
    "boulevard" => "blvd"
    "highway" => "hwy"
    "apartment" | "flat" | "unit" => "apt"
    "suite" => "ste"
    "north" => "n"
    "south" => "s"
    "east" => "e"
    "west" => "w"
    else => word
  }
}

// A separator may also stand inside a number, as in 212/555-0100. So a field is only taken apart if
// several of its pieces are long enough to be numbers.
fn phones(text: Str) -> List<Text> {
  pieces = text.split_in(phone_separators).flat_map(part => split_at_or(part))
  numbers = pieces.filter(piece => digit_count(piece) >= min_phone_digits)
  if numbers.size < 2 {
    return if phone(text) is some(only) { [only] } else { [] }
  }

  numbers.first_items(max_phone_numbers).filter_map(number => phone(number))
}

// A word is a run of letters, so "floor" and "order" stay whole.
fn split_at_or(text: Str) -> List<Str> {
  var pieces = List<Str>(), start = 0, rest = text
  while not rest.is_empty() {
    (_, from_word) = unicode.split_prefix_where(rest, c => not unicode.is_letter(c))
    (word, after_word) = unicode.split_prefix_where(from_word, c => unicode.is_letter(c))
    if word.equals_no_case_ascii("or") {
      pieces.push(text[start..text.size - from_word.size])
      start = text.size - after_word.size
    }

    rest = after_word
  }

  pieces.push(text[start..])
  pieces
}

fn digit_count(text: Str) -> Int { text.char_list().count(c => unicode.is_digit(c)) }

// The digits of one number, without a dialing prefix of zeros or an extension.
fn phone(text: Str) -> Text? {
  var digits = ""
  for c in text.replace("(0)", "").chars {
    if unicode.digit_value(c) is some(digit) {
      if digit != 0 or not digits.is_empty() { digits.add_int(digit) }
    } else if digits.size >= min_phone_digits and (unicode.is_letter(c) or c is '#' | ',' | ';') {
      break
    }
  }

  // A form that demands a number gets 999-999-9999.
  is_real = digits.size >= min_phone_digits and digits.bytes.any(c => c != digits[0])
  if is_real { digits } else { none }
}

// Dots, accents and "+" tags are kept, since they can tell two mailboxes apart.
fn email(text: Str) -> Text? {
  trimmed = unicode.trim(text)
  (mailbox, rest) = trimmed.cut('@')
  domain = try rest
  if mailbox.is_empty() or domain.is_empty() or domain.has('@') { return none }
  if placeholders.is_placeholder(trimmed, :email) { none } else { unicode.fold_simple(trimmed) }
}
