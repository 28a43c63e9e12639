// Reduces a source's fields to forms that can be compared. Nothing here is ever shown or saved.
import text_search
import unicode
import ./placeholders
import ./sources { Source, Value }

// Comparing two fields takes time for each pair of their words, so later ones are left out.
const max_words = 16

const min_phone_digits = 7
const max_phone_numbers = 3

// A nickname or an abbreviation has a standard form, which its initial and its typos may not
// resemble. For any other word the two are the same.
pub data Word { written: Text, standard: Text }

pub fn standard_forms(found: [Word]) -> List<Text> { found.map(word => word.standard) }

// What a name's titles say of the customer.
pub type Gender = man | woman

// A field that's missing, or says nothing useful, is empty or none.
pub data Profile {
  name: List<Word>,
  gender: Gender?,
  address: List<Word>,
  phones: List<Text>,
  email: Text?,
}

pub fn profile(source: Source) -> Profile {
  name_words = words(composed(source.name))
  Profile {
    name: name(name_words),
    gender: gender(name_words),
    address: address(composed(source.address)),
    phones: phones(composed(source.phone)),
    email: email(composed(source.email)),
  }
}

// Some systems store "é" or "김" as one character, and others as its parts.
fn composed(value: Value?) -> Text { unicode.nfc(value else "") }

// Two sources whose fields compose to the same texts are read just alike.
pub proof fn form_is_ignored(a: Source, b: Source) {
  require unicode.nfc(a.name else "") == unicode.nfc(b.name else "")
  require unicode.nfc(a.address else "") == unicode.nfc(b.address else "")
  require unicode.nfc(a.phone else "") == unicode.nfc(b.phone else "")
  require unicode.nfc(a.email else "") == unicode.nfc(b.email else "")
  claim profile(a) == profile(b)
}

// The words in lower case, without accents or punctuation. O'Neil is one word.
fn words(text: Str) -> List<Text> {
  folded = text_search.fold(text).replace("'", "").replace("’", "")
  parts = unicode.split_where(folded, c => c.is_space() or unicode.is_punctuation_or_symbol(c))
  found = parts.filter(part => not part.is_empty()).map(part => Text(part))
  if is_placeholder(found.join(" ")) { [] } else { found }
}

fn is_placeholder(text: Str) -> Bool { text is "n a" | "none" | "null" | "unknown" }

// The words are sorted, so that "Lee, Pat" is "Pat Lee".
fn name(name_words: [Text]) -> List<Word> {
  untitled = name_words.first_items(max_words).filter(word => not is_title(word))
  found = untitled.map(word => Word { written: word, standard: formal_name(word) })
  found.sorted_by(word => word.standard[..])
}

fn is_title(word: Str) -> Bool { word is "mr" | "mrs" | "ms" | "miss" | "mx" | "dr" | "prof" }

// "Mr & Mrs Lee" may be either.
fn gender(name_words: [Text]) -> Gender? {
  is_man = name_words.any(word => word == "mr")
  is_woman = name_words.any(word => word is "mrs" | "ms" | "miss")
  if is_man == is_woman { none } else if is_man { :man } else { :woman }
}

fn formal_name(word: Str) -> Str {
  match word {
    "andy" => "andrew"
    "beth" | "betty" | "liz" => "elizabeth"
    "bill" | "billy" | "will" => "william"
    "bob" | "bobby" | "rob" => "robert"
    "dan" | "danny" => "daniel"
    "dave" => "david"
    "dick" | "rick" => "richard"
    "jen" | "jenny" => "jennifer"
    "jim" | "jimmy" => "james"
    "joe" => "joseph"
    "kate" | "kathy" | "katie" => "katherine"
    "maggie" | "peggy" => "margaret"
    "mike" => "michael"
    "sue" => "susan"
    "tom" | "tommy" => "thomas"
    "tony" => "anthony"
    else => word
  }
}

fn address(text: Str) -> List<Word> {
  words(text)
    .first_items(max_words)
    .map(word => Word { written: word, standard: abbreviation(word) })
}

fn abbreviation(word: Str) -> Str {
  match word {
    "street" | "saint" => "st"
    "avenue" | "av" => "ave"
    "road" => "rd"
    "drive" => "dr"
    "lane" => "ln"
    "court" => "ct"
    "place" => "pl"
    "square" => "sq"
    "boulevard" => "blvd"
    "highway" => "hwy"
    "apartment" | "flat" | "unit" => "apt"
    "suite" => "ste"
    "north" => "n"
    "south" => "s"
    "east" => "e"
    "west" => "w"
    else => word
  }
}

// What a phone field is read as. Digits run on through punctuation, as in "(212)555-0100". A word
// is a run of letters, so "floor" isn't "or", and "#", "," and ";" count as words too.
type Token = digits(Str) | extension(Str) | word(Str)

// A separator may also stand inside a number, as in 212/555-0100. So a field is only taken apart if
// several of its pieces are long enough to be numbers.
fn phones(text: Str) -> List<Text> {
  var pieces = phone_pieces(text)
  mark_extensions(edit pieces)
  numbers = pieces.filter(piece => total_digits(piece) >= min_phone_digits)
  if numbers.size < 2 {
    return if phone(pieces.join([])) is some(only) { [only] } else { [] }
  }

  numbers.first_items(max_phone_numbers).filter_map(number => phone(number))
}

fn phone_pieces(text: Str) -> List<List<Token>> {
  var pieces = List<List<Token>>(), piece = List<Token>(), rest = text
  while rest.bytes.decode_char(0) is some((first, size)) {
    (run, after) = if unicode.is_letter(first) {
      unicode.split_prefix_where(rest, c => unicode.is_letter(c))
    } else if ends_digits(first) {
      (rest[..size], rest[size..])
    } else {
      unicode.split_prefix_where(rest, c => not ends_digits(c))
    }

    is_separator = first is '/' | ',' | ';' or run.equals_no_case_ascii("or")
    if is_separator { pieces.push(replace(edit piece, [])) }
    if unicode.is_letter(first) or first is '#' | ',' | ';' {
      piece.push(:word(run))
    } else if digit_count(run) > 0 {
      piece.push(:digits(run))
    }

    rest = after
  }

  pieces.push(piece)
  pieces
}

fn ends_digits(c: Char) -> Bool {
  c.is_space() or c is '#' | '/' | ',' | ';' or unicode.is_letter(c)
}

// An extension is the first run of digits after its marker. But where a whole number may begin, "#"
// is only its label, as in "212 555 0100, Work # 312 555 0177".
fn mark_extensions(edit pieces: [List<Token>]) {
  var is_after_digit = false, is_after_marker = false
  for edit piece in pieces {
    var digits_left = total_digits(piece)
    var may_begin_number = digits_left >= min_phone_digits
    if may_begin_number { is_after_marker = false }
    for edit token in piece {
      if token is :word(word) {
        is_marker = is_extension_word(word) or (word == "#" and not may_begin_number)
        if is_marker and is_after_digit { is_after_marker = true }
      } else if token is :digits(run) {
        digits_left -= digit_count(run)
        may_begin_number = is_after_marker and digits_left >= min_phone_digits
        if is_after_marker { token = :extension(run) }
        is_after_marker = false
        is_after_digit = true
      }
    }
  }
}

fn is_extension_word(word: Str) -> Bool { word.lower_ascii() is "x" | "ext" | "extension" }

fn total_digits(piece: [Token]) -> Int {
  piece.sum(token => if token is :digits(run) | :extension(run) { digit_count(run) } else { 0 })
}

fn digit_count(text: Str) -> Int {
  var count = 0
  for c in text.chars {
    if unicode.is_digit(c) { count += 1 }
  }

  count
}

// The digits of one number, without a dialing prefix of zeros. A word ends it once seven digits
// have been read, so whatever comes before an extension that's met sooner is too short to be the
// number.
fn phone(tokens: [Token]) -> Text? {
  var read = "", start = 0
  for token in tokens {
    match token {
      :word(_) => if read.size >= min_phone_digits { break }
      :digits(run) | :extension(run) => {
        for c in run.replace("(0)", "").chars {
          digit = unicode.digit_value(c) else continue
          if digit != 0 or not read.is_empty() { read.add_int(digit) }
        }

        if token is :extension(_) { start = read.size }
      }
    }
  }

  // A form that demands a number gets 999-999-9999.
  digits = read[read.skip(start, "0")..]
  is_real = digits.size >= min_phone_digits and digits.bytes.any(c => c != digits[0])
  if is_real { digits } else { none }
}

// Dots, accents and "+" tags are kept, since they can tell two mailboxes apart.
fn email(text: Str) -> Text? {
  trimmed = unicode.trim(text)
  (mailbox, rest) = trimmed.cut('@')
  domain = try rest
  if mailbox.is_empty() or domain.is_empty() or domain.has('@') { return none }
  if placeholders.is_placeholder(trimmed, :email) { none } else { unicode.fold_simple(trimmed) }
}
