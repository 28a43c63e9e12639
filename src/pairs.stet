// Finds the likely duplicates of each source as it's imported.
//
// Comparing it with every other source would take too long. So sources are put in blocks by the
// sound of the name, the house number and street, the end of each phone number and the email, and
// only those that share a block are compared.
import unicode
import server/store
import ./normalize { Profile, standard_forms }
import ./scoring { Percent }
import ./sources { Source }

// A crowded block, such as a switchboard's number, is sorted by spelling, and a source is compared
// with this many on each side of it.
const window = 16
const spelling_size = 48

pub data SourceIndexes { blocks: store.Index<(Text, Text, Text)> }

pub SourceIndexes is store.Indexes<Text, Source> {
  fn add_keys(edit self, id: Text, source: Source) {
    for place in places(id, normalize.profile(source)) { @blocks.add(place) }
  }
}

pub type SourceTable = store.Table<Text, Source, store.InMemory, SourceIndexes>

// Pairs sort best first, and then by id. `shortfall` is 100 minus the score, and a is before b.
pub data Pair { shortfall: Percent, a: Text, b: Text }
pub Pair is Ordered

pub fn Pair.score(self) -> Percent { 100 - @shortfall }

pub data Found {}
pub data PairIndexes { source: store.Index<Text> }

pub PairIndexes is store.Indexes<Pair, Found> {
  fn add_keys(edit self, pair: Pair, _found: Found) {
    @source.add(pair.a)
    @source.add(pair.b)
  }
}

pub type PairTable = store.Table<Pair, Found, store.InMemory, PairIndexes>

// The likely pairs of a new source with those that are already stored.
pub fn find(stored: SourceTable, source: Source) -> List<Pair> {
  profile = normalize.profile(source)
  var neighbors = Map<Text, Source>()
  for place in places(source.id, profile) {
    below = stored.all_by(it => it.blocks).under(place.0).before(place).reversed().limit(window)
    above = stored.all_by(it => it.blocks).under(place.0).after(place).limit(window)
    for (id, neighbor) in below.to_list() + above.to_list() { neighbors[id] = neighbor }
  }

  neighbors.filter_map((id, neighbor) => {
    score = scoring.score(profile, normalize.profile(neighbor))
    if score < scoring.likely_score { return none }
    (a, b) = if id < source.id { (id, source.id) } else { (source.id, id) }
    Pair { shortfall: 100 - score, a, b }
  })
}

// Each block that a source is in, with its spelling and id for its position there.
fn places(id: Text, profile: Profile) -> List<(Text, Text, Text)> {
  (name, address) = (standard_forms(profile.name), standard_forms(profile.address))
  words = "{name.join(" ")} {address.join(" ")}"
  var blocks = address_blocks(address)
  if name_block(name) is some(block) { blocks.push(block) }
  if profile.email is some(email) { blocks.push("e:{email}") }
  var found = blocks.map(block => (block, spelling(words, profile.phones.first() else ""), id))

  // In a number's block it's spelled with that number, to be next to the others that have it.
  for number in profile.phones {
    found.push_unique((phone_block(number), spelling(words, number), id))
  }

  found
}

fn spelling(words: Str, number: Str) -> Text { "{words} {number}".first_bytes(spelling_size) }

// How long a word looks. A letter counts as one in any alphabet, and a Chinese character as two.
fn length(word: Str) -> Int { unicode.display_width(word) }

// Initials are left out, since systems differ on whether to keep them.
fn name_block(words: [Text]) -> Text? {
  if words.is_empty() { return none }
  sounds = words.filter(word => length(word) > 1).map(word => sound(word))
  "n:{sounds.sorted().join(" ")}"
}

// The first letter and the main consonants, so that Smith, Smyth and Smitt are all "smt".
fn sound(word: Str) -> Text {
  var letters = List<Char>()
  for c in word.chars {
    is_weak = c is 'a' | 'e' | 'i' | 'o' | 'u' | 'y' | 'h' | 'w'
    if letters.is_empty() or not is_weak {
      letters.push(if c == 'c' { 'k' } else if c == 'z' { 's' } else { c })
    }
  }

  letters.dedup()
  letters.map(c => "{c}").join("")
}

// A block is a number and the sound of a street's name. The street may come before the number or
// after it, so there's a guess for each, and for most addresses the two are the same.
fn address_blocks(words: [Text]) -> List<Text> {
  if words.is_empty() { return [] }
  number = words.first_where(word => scoring.is_number(word)) else ""
  street = words.first_where(word => length(word) > 2 and not scoring.is_number(word)) else ""
  var blocks: List<Text> = ["a:{number} {sound(street)}"]

  house = find_house_number(words) else return blocks
  street_after = words[house + 1..].first_where(word => length(word) > 2) else return blocks
  blocks.push_unique("a:{words[house]} {sound(street_after)}")
  blocks
}

// The position of the first number that isn't a flat's or a suite's.
fn find_house_number(words: [Text]) -> Size? {
  for at, word in words {
    is_unit = at > 0 and words[at - 1] is "apt" | "ste"
    if scoring.is_number(word) and not is_unit { return at }
  }

  none
}

fn phone_block(digits: Str) -> Text { "p:{digits.last_bytes(7)}" }
