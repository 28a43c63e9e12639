// Recognizes what people enter when a form demands a value that they don't have.
//
// A score shares the list of fillers, but splits a value into words in its own way
// (normalize.stet). It also drops accents, short phone numbers and extensions, which here would
// cost a record a real value.
import unicode
import ./sources { Field }

const fillers: List<Text> = ["n a", "none", "null", "unknown"]
const min_repeated_digits = 7

// A blank value is a placeholder too.
pub fn is_placeholder(value: Str, field: Field) -> Bool {
  is_blank_or_filler(value) or (field is :phone and is_one_digit_repeated(value))
}

// The words have to be in lower case, with one space between them.
pub fn is_filler(words: Str) -> Bool { fillers.any(filler => filler == words) }

// Case is ignored, and punctuation and symbols are read as spaces.
fn is_blank_or_filler(value: Str) -> Bool {
  var words = "", is_after_word = false
  for c in value.chars {
    if c.is_space() or unicode.is_punctuation_or_symbol(c) {
      is_after_word = not words.is_empty()
      continue
    }

    if is_after_word { words.push(' ') }
    is_after_word = false
    words.push_char(unicode.fold_char(c))

    // A record may have thousands of values, and most are seen to be real at their first letter.
    if not fillers.any(filler => filler.starts_with(words)) { return false }
  }

  words.is_empty() or is_filler(words)
}

fn is_one_digit_repeated(value: Str) -> Bool {
  var repeated: Int? = none, count = 0
  for c in value.chars {
    digit = unicode.digit_value(c) else continue
    if count > 0 and repeated != digit { return false }
    repeated = digit
    count += 1
  }

  count >= min_repeated_digits
}
