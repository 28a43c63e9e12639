// Reduces a source's fields to forms that can be compared. Nothing here is ever shown or saved.
import text_search
import unicode
import ./phone_field
import ./placeholders
import ./sources { Source, Value }

// Comparing two fields takes time for each pair of their words, so later ones are left out.
const max_words = 16

// A nickname or an abbreviation has a standard form, which its initial and its typos may not
// resemble. For any other word the two are the same.
pub data Word { written: Text, standard: Text }

pub fn standard_forms(found: [Word]) -> List<Text> { found.map(word => word.standard) }

// What a name's titles say of the customer.
pub type Gender = man | woman

// A field that's missing, or says nothing useful, is empty or none.
pub data Profile {
  name: List<Word>,
  gender: Gender?,
  address: List<Word>,
  phones: List<Text>,
  email: Text?,
}

pub fn profile(source: Source) -> Profile {
  name_words = words(composed(source.name))
  Profile {
    name: name(name_words),
    gender: gender(name_words),
    address: address(composed(source.address)),
    phones: phone_field.numbers(composed(source.phone)),
    email: email(composed(source.email)),
  }
}

// Some systems store "é" or "김" as one character, and others as its parts.
fn composed(value: Value?) -> Text { unicode.nfc(value else "") }

// Two sources whose fields compose to the same texts are read just alike.
pub proof fn form_is_ignored(a: Source, b: Source) {
  require unicode.nfc(a.name else "") == unicode.nfc(b.name else "")
  require unicode.nfc(a.address else "") == unicode.nfc(b.address else "")
  require unicode.nfc(a.phone else "") == unicode.nfc(b.phone else "")
  require unicode.nfc(a.email else "") == unicode.nfc(b.email else "")
  claim profile(a) == profile(b)
}

// The words in lower case, without accents or punctuation. O'Neil is one word. A filler has none,
// and since it's looked for in these words, "Noné" is one and "N'A" isn't.
fn words(text: Str) -> List<Text> {
  folded = text_search.fold(text).replace("'", "").replace("’", "")
  parts = unicode.split_where(folded, c => c.is_space() or unicode.is_punctuation_or_symbol(c))
  found = parts.filter(part => not part.is_empty()).map(part => Text(part))
  if placeholders.is_filler(found.join(" ")) { [] } else { found }
}

// The words are sorted, so that "Lee, Pat" is "Pat Lee".
fn name(name_words: [Text]) -> List<Word> {
  untitled = name_words.first_items(max_words).filter(word => not is_title(word))
  found = untitled.map(word => Word { written: word, standard: formal_name(word) })
  found.sorted_by(word => word.standard[..])
}

fn is_title(word: Str) -> Bool { word is "mr" | "mrs" | "ms" | "miss" | "mx" | "dr" | "prof" }

// "Mr & Mrs Lee" may be either.
fn gender(name_words: [Text]) -> Gender? {
  is_man = name_words.any(word => word == "mr")
  is_woman = name_words.any(word => word is "mrs" | "ms" | "miss")
  if is_man == is_woman { none } else if is_man { :man } else { :woman }
}

fn formal_name(word: Str) -> Str {
  match word {
    "andy" => "andrew"
    "beth" | "betty" | "liz" => "elizabeth"
    "bill" | "billy" | "will" => "william"
    "bob" | "bobby" | "rob" => "robert"
    "dan" | "danny" => "daniel"
    "dave" => "david"
    "dick" | "rick" => "richard"
    "jen" | "jenny" => "jennifer"
    "jim" | "jimmy" => "james"
    "joe" => "joseph"
    "kate" | "kathy" | "katie" => "katherine"
    "maggie" | "peggy" => "margaret"
    "mike" => "michael"
    "sue" => "susan"
    "tom" | "tommy" => "thomas"
    "tony" => "anthony"
    else => word
  }
}

fn address(text: Str) -> List<Word> {
  words(text)
    .first_items(max_words)
    .map(word => Word { written: word, standard: abbreviation(word) })
}

fn abbreviation(word: Str) -> Str {
  match word {
    "street" | "saint" => "st"
    "avenue" | "av" => "ave"
    "road" => "rd"
    "drive" => "dr"
    "lane" => "ln"
    "court" => "ct"
    "place" => "pl"
    "square" => "sq"
    "boulevard" => "blvd"
    "highway" => "hwy"
    "apartment" | "flat" | "unit" => "apt"
    "suite" => "ste"
    "north" => "n"
    "south" => "s"
    "east" => "e"
    "west" => "w"
    else => word
  }
}

// Dots, accents and "+" tags are kept, since they can tell two mailboxes apart.
fn email(text: Str) -> Text? {
  trimmed = unicode.trim(text)
  (mailbox, rest) = trimmed.cut('@')
  domain = try rest
  if mailbox.is_empty() or domain.is_empty() or domain.has('@') { return none }
  if placeholders.is_placeholder(trimmed, :email) { none } else { unicode.fold_simple(trimmed) }
}
