// Reads the numbers in a phone field. README.md gives three rules, and each has a section here,
// after the tokens: where the field is cut, what's an extension, and where a number ends.
import unicode

const min_digits = 7
const max_numbers = 3

// A cut may also stand inside a number, as in 212/555-0100. So a field is only taken apart if
// several of its pieces are long enough to be numbers.
pub fn numbers(field: Str) -> List<Text> {
  var tokens = read_tokens(field)
  pieces = cut_into_pieces(tokens)
  mark_extensions(edit tokens, pieces)
  full = pieces.filter(piece => piece.digit_count >= min_digits)
  if full.size < 2 {
    return if read_number(tokens) is some(only) { [only] } else { [] }
  }

  full.first_items(max_numbers).filter_map(piece => read_number(tokens[piece.start..piece.end]))
}

// ## Tokens

type Token =
  | digits(Str)     // with the punctuation among them, as in "(212)555-0100"
  | extension(Str)  // digits that `mark_extensions` has found to be one
  | slash
  | separator  // ",", ";" or the word "or"
  | hash
  | extension_word  // "x", "ext" or "extension"
  | other_word

fn read_tokens(field: Str) -> List<Token> {
  var tokens = List<Token>(), rest = field
  while split_token(rest) is some((found, after)) {
    if found is some(token) { tokens.push(token) }
    rest = after
  }

  tokens
}

// Returns the token that the text begins with and the rest, or none if it's empty. A space has no
// token, and nor does punctuation with no digits among it. A word is a run of letters, so "floor"
// has no "or".
fn split_token(text: Str) -> (Token?, Str)? {
  (first, size) = try text.bytes.decode_char(0)
  if unicode.is_letter(first) {
    (word, rest) = unicode.split_prefix_where(text, c => unicode.is_letter(c))
    return (word_token(word), rest)
  }

  if ends_digits(first) { return (sign_token(first), text[size..]) }
  (run, rest) = unicode.split_prefix_where(text, c => not ends_digits(c))
  (if run.chars.any(c => unicode.is_digit(c)) { :digits(run) } else { none }, rest)
}

fn ends_digits(c: Char) -> Bool {
  c.is_space() or sign_token(c) is not none or unicode.is_letter(c)
}

table sign_token(c: Char) -> Token? {
  '/'        => :slash
  ',' or ';' => :separator
  '#'        => :hash
  else       => none
}

fn word_token(word: Str) -> Token {
  match word.lower_ascii() {
    "or" => :separator
    "x" | "ext" | "extension" => :extension_word
    else => :other_word
  }
}

fn digit_count(run: Str) -> Int {
  var count = 0
  for c in run.chars {
    if unicode.is_digit(c) { count += 1 }
  }

  count
}

// ## Where the field is cut

// A range of the tokens. Each piece but the first begins with its cut.
type Piece { start: Size, end: Size, digit_count: Int }

fn cut_into_pieces(tokens: [Token]) -> List<Piece> {
  claim every piece in result { piece.start <= piece.end <= tokens.size }

  var pieces = List<Piece>(), start = 0
  for at, token in tokens {
    if token is :slash | :separator {
      pieces.push(piece_of(tokens, start, at))
      start = at
    }
  }

  pieces.push(piece_of(tokens, start, tokens.size))
  pieces
}

fn piece_of(tokens: [Token], start: Size, end: Size) -> Piece {
  count = tokens[start..end].sum(token => if token is :digits(run) { digit_count(run) } else { 0 })
  Piece { start, end, digit_count: count }
}

// ## What's an extension

// An extension is the first run of digits after a marker, which is "#" or an extension word.
type Place = before_digits | in_number | after_marker | between_numbers

// A full number is ahead if the rest of the piece has enough digits for one.
table place_after(place: Place, token: Token, is_full_number_ahead: Bool) -> Place {
  :after_marker    | :digits(_) or :extension(_) | _     => :between_numbers
  _                | :digits(_) or :extension(_) | _     => :in_number

  // Nothing is a marker before the first digit, as in "Tel # 555 0100".
  :before_digits   | _                           | _     => :before_digits

  // Nor is the label of a later number, as in "212 555 0100, Work # 312 555 0177".
  :between_numbers | :hash                       | true  => :between_numbers
  _                | :hash or :extension_word    | _     => :after_marker

  // A marker only reaches across a cut into a short piece, as in "212 555 0100 ext, 12".
  :after_marker    | :slash or :separator        | false => :after_marker
  _                | :slash or :separator        | _     => :between_numbers
  _                | :other_word                 | _     => place
}

fn mark_extensions(edit tokens: [Token], pieces: [Piece]) {
  var place = Place.before_digits
  for piece in pieces {
    var digits_ahead = piece.digit_count
    for edit token in tokens[piece.start..piece.end] {
      if token is :digits(run) {
        digits_ahead -= digit_count(run)
        if place is :after_marker { token = :extension(run) }
      }

      place = place_after(place, token, digits_ahead >= min_digits)
    }
  }
}

// ## Where a number ends

// Reads the tokens as one number. Once seven digits have been seen, a word, a "#" or a separator
// ends it, as in "555 0100 x12".
//
// So an extension is only reached after a shorter number, as in "2345 x6 312 555 0177". Both are
// dropped, and the number is what follows them, though their digits still count toward the seven.
fn read_number(tokens: [Token]) -> Text? {
  var seen = "", dropped_size = 0
  for token in tokens {
    match token {
      :digits(run) => add_digits(edit seen, run)
      :extension(run) => {
        add_digits(edit seen, run)
        dropped_size = seen.size
      }
      :slash => {}
      :separator | :hash | :extension_word | :other_word => if seen.size >= min_digits { break }
    }
  }

  real_number(seen[dropped_size..])
}

// Adds them in ASCII, without leading zeros or the "(0)" of "+44 (0)20 7946 0000".
fn add_digits(edit seen: Text, run: Str) {
  for c in run.replace("(0)", "").chars {
    digit = unicode.digit_value(c) else continue
    if digit != 0 or not seen.is_empty() { seen.add_int(digit) }
  }
}

// Returns the digits without a dialing prefix of zeros, unless they're too few, or are a filler
// such as 999-999-9999.
fn real_number(digits: Str) -> Text? {
  number = digits[digits.skip(0, "0")..]
  is_real = number.size >= min_digits and number.bytes.any(c => c != number[0])
  if is_real { number } else { none }
}
