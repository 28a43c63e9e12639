// A cursor over the likely pairs, best first. It's only a position, so each fetch sees the latest
// decisions and an idle cursor costs nothing.
import json { Json }
import ./pairs { Pair }
import ./protocol { ReplySize }
import ./scoring { Percent }
import ./sources { Source }
import ./state { State }

pub data Cursor { min_score: Percent, passed: Pair? = none }

// What one FETCH returns: the pairs that it found, and the cursor for the next one.
pub data Page { pairs: List<Pair>, cursor: Cursor }

spec fn Cursor.has_passed(self, pair: Pair) -> Bool { @passed is some(last) and pair <= last }

spec fn is_in_order(pairs: [Pair]) -> Bool {
  every j in 0..pairs.size {
    every i in 0..j { pairs[i] < pairs[j] }
  }
}

pub fn Cursor.fetch(self, state: State, count: ReplySize) -> Page {
  // Nothing is offered that has been merged, or that a declaration would stop from being merged.
  claim if state.groups.is_valid() {
    every pair in result.pairs {
      not state.groups.same(pair.a, pair.b) and not state.groups.clash(pair.a, pair.b)
    }
  }

  // The pairs come in order from between the old position and the new one, which never goes back.
  claim result.cursor.min_score == @min_score and result.pairs.size <= count
  claim every pair: Pair {
    if @has_passed(pair) { result.cursor.has_passed(pair) }
  }

  claim every pair in result.pairs {
    pair.score() >= @min_score and not @has_passed(pair) and result.cursor.has_passed(pair)
  }

  claim is_in_order(result.pairs)

  var found = List<Pair>(), passed = @passed, met = Set<(Text, Text)>()
  for row in state.pairs.all().after(@passed) {
    pair = row.key()

    // A proof doesn't know how `after` compares keys.
    if passed is some(last) and pair <= last { panic("the store gives its keys in order") }
    if found.size == count or pair.score() < @min_score { break }
    if is_worth_offering(state, pair, edit met) { found.push(pair) }
    passed = pair
  }

  Page { pairs: found, cursor: Cursor { ..self, passed } }
}

// Whatever changes between two fetches, the second has no pair of the first, and no better one.
pub proof fn later_pairs_are_new_and_no_better(
  cursor: Cursor,
  before: State,
  after: State,
  count: ReplySize,
  next_count: ReplySize,
) {
  claim if cursor.fetch(before, count) returns first {
    if first.cursor.fetch(after, next_count) returns second {
      every earlier in first.pairs {
        every later in second.pairs { later != earlier and later.score() <= earlier.score() }
      }
    }
  }
}

// `met` has the leaders of the merged records that this fetch has already considered together. It
// only saves time, since two large records can have thousands of pairs between them.
fn is_worth_offering(state: State, pair: Pair, edit met: Set<(Text, Text)>) -> Bool {
  (a, b) = (state.groups.leader(pair.a), state.groups.leader(pair.b))
  if a == b { return false }
  is_merged = a != pair.a or b != pair.b
  if is_merged and not met.add(if a < b { (a, b) } else { (b, a) }) { return false }

  not has_better_pair(state, pair) and state.groups.find_difference(pair.a, pair.b) is none
}

// Several pairs may lie between two merged records. They ask one question, so the best stands for
// all.
fn has_better_pair(state: State, pair: Pair) -> Bool {
  (near, far) = cheaper_first(state, pair)
  far_leader = state.groups.leader(far)
  for member in state.groups.members(near) {
    for row in state.pairs.all_with_key(it => it.source, member).before(pair) {
      better = row.key()
      other = if better.a == member { better.b } else { better.a }
      if state.groups.leader(other) == far_leader { return true }
    }
  }

  false
}

// Returns the pair's sources, with the one whose record has fewer pairs to walk first. Size alone
// doesn't tell, since one source of a crowded block can be paired with all of the others.
fn cheaper_first(state: State, pair: Pair) -> (Text, Text) {
  (small, large) = state.groups.smaller_first(pair.a, pair.b)
  cost = pair_count(state, small)

  // Counting takes a step for each source, so a large record is only counted if that could pay.
  is_large_cheaper = state.groups.size(large) < cost and pair_count(state, large) < cost
  if is_large_cheaper { (large, small) } else { (small, large) }
}

fn pair_count(state: State, id: Text) -> Int {
  state.groups.members(id).sum(member => state.pairs.count_by(it => it.source, member))
}

// A pair as a reviewer sees it.
pub data Offer { score: Percent, a: Source, b: Source }
pub Offer is Json

pub fn Page.offers(self, state: State) -> List<Offer> {
  @pairs.map(pair => Offer {
    score: pair.score(),
    a: state.source(pair.a),
    b: state.source(pair.b),
  })
}
