// Reads the numbers in a phone field.
import unicode

const min_phone_digits = 7
const max_phone_numbers = 3

// What a phone field is read as. Digits run on through punctuation, as in "(212)555-0100". A word
// is a run of letters, so "floor" isn't "or", and "#", "," and ";" count as words too.
type Token = digits(Str) | extension(Str) | word(Str)

// A separator may also stand inside a number, as in 212/555-0100. So a field is only taken apart if
// several of its pieces are long enough to be numbers.
pub fn numbers(text: Str) -> List<Text> {
  var pieces = phone_pieces(text)
  mark_extensions(edit pieces)
  full = pieces.filter(piece => total_digits(piece) >= min_phone_digits)
  if full.size < 2 {
    return if phone(pieces.join([])) is some(only) { [only] } else { [] }
  }

  full.first_items(max_phone_numbers).filter_map(number => phone(number))
}

fn phone_pieces(text: Str) -> List<List<Token>> {
  var pieces = List<List<Token>>(), piece = List<Token>(), rest = text
  while rest.bytes.decode_char(0) is some((first, size)) {
    (run, after) = if unicode.is_letter(first) {
      unicode.split_prefix_where(rest, c => unicode.is_letter(c))
    } else if ends_digits(first) {
      (rest[..size], rest[size..])
    } else {
      unicode.split_prefix_where(rest, c => not ends_digits(c))
    }

    is_separator = first is '/' | ',' | ';' or run.equals_no_case_ascii("or")
    if is_separator { pieces.push(replace(edit piece, [])) }
    if unicode.is_letter(first) or first is '#' | ',' | ';' {
      piece.push(:word(run))
    } else if digit_count(run) > 0 {
      piece.push(:digits(run))
    }

    rest = after
  }

  pieces.push(piece)
  pieces
}

fn ends_digits(c: Char) -> Bool {
  c.is_space() or c is '#' | '/' | ',' | ';' or unicode.is_letter(c)
}

// An extension is the first run of digits after its marker. But where a whole number may begin, "#"
// is only its label, as in "212 555 0100, Work # 312 555 0177".
fn mark_extensions(edit pieces: [List<Token>]) {
  var is_after_digit = false, is_after_marker = false
  for edit piece in pieces {
    var digits_left = total_digits(piece)
    var may_begin_number = digits_left >= min_phone_digits
    if may_begin_number { is_after_marker = false }
    for edit token in piece {
      if token is :word(word) {
        is_marker = is_extension_word(word) or (word == "#" and not may_begin_number)
        if is_marker and is_after_digit { is_after_marker = true }
      } else if token is :digits(run) {
        digits_left -= digit_count(run)
        may_begin_number = is_after_marker and digits_left >= min_phone_digits
        if is_after_marker { token = :extension(run) }
        is_after_marker = false
        is_after_digit = true
      }
    }
  }
}

fn is_extension_word(word: Str) -> Bool { word.lower_ascii() is "x" | "ext" | "extension" }

fn total_digits(piece: [Token]) -> Int {
  piece.sum(token => if token is :digits(run) | :extension(run) { digit_count(run) } else { 0 })
}

fn digit_count(text: Str) -> Int {
  var count = 0
  for c in text.chars {
    if unicode.is_digit(c) { count += 1 }
  }

  count
}

// The digits of one number, without a dialing prefix of zeros. A word ends it once seven digits
// have been read, so whatever comes before an extension that's met sooner is too short to be the
// number.
fn phone(tokens: [Token]) -> Text? {
  var read = "", start = 0
  for token in tokens {
    match token {
      :word(_) => if read.size >= min_phone_digits { break }
      :digits(run) | :extension(run) => {
        for c in run.replace("(0)", "").chars {
          digit = unicode.digit_value(c) else continue
          if digit != 0 or not read.is_empty() { read.add_int(digit) }
        }

        if token is :extension(_) { start = read.size }
      }
    }
  }

  // A form that demands a number gets 999-999-9999.
  digits = read[read.skip(start, "0")..]
  is_real = digits.size >= min_phone_digits and digits.bytes.any(c => c != digits[0])
  if is_real { digits } else { none }
}
