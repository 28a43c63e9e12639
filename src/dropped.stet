// DIFFERs that were dropped by a failed commit.
part of review

// The sources of each DIFFER that a reviewer has lost in a failed commit. They aren't declared
// different, but ACCEPT mustn't bring them together.
pub type Dropped = Set<(Text, Text)>

pub spec fn Transaction.has_differ(self, a: Text, b: Text) -> Bool {
  any decision in @decisions { decision is :differ(x, y) and x == a and y == b }
}

pub fn Transaction.add_differs_to(self, edit dropped: Dropped) {
  claim every a: Text, b: Text {
    dropped.has((a, b)) == ((old dropped).has((a, b)) or @has_differ(a, b))
  }

  for done, decision in @decisions {
    invariant every a: Text, b: Text {
      dropped.has((a, b))
        == ((old dropped).has((a, b))
          or any earlier in @decisions[..done] { earlier is :differ(x, y) and x == a and y == b })
    }

    if decision is :differ(a, b) { dropped.add((a, b)) }
  }
}

spec fn are_apart(groups: Groups, pairs: [(Text, Text)]) -> Bool {
  every pair in pairs { not groups.same(pair.0, pair.1) }
}

fn apart_in(groups: Groups, pairs: [(Text, Text)]) -> List<(Text, Text)> {
  claim are_apart(groups, result)
  claim every a: Text, b: Text {
    result.has((a, b)) == (pairs.has((a, b)) and not groups.same(a, b))
  }

  pairs.filter(((a, b)) => not groups.are_together(a, b))
}

pub spec fn merges_none_of(dropped: Dropped, after: Groups, before: Groups) -> Bool {
  every a: Text, b: Text {
    if dropped.has((a, b)) and after.same(a, b) { before.same(a, b) }
  }
}

spec fn Transaction.has_accepted_join(self, groups: Groups, id: Text) -> Bool {
  any join in @accepted { groups.same(join.source, id) }
}

// The dropped DIFFERs whose sources nobody has joined, either in the saved data or in the draft.
fn Transaction.held_apart(self, saved: Groups, dropped: Dropped) -> List<(Text, Text)> {
  claim @accepted.is_empty() or every a: Text, b: Text {
    result.has((a, b))
      == (dropped.has((a, b)) and not saved.same(a, b) and not @draft.groups.same(a, b))
  }

  if @accepted.is_empty() { return [] }  // There's nothing to check, so other writers needn't wait.
  apart_in(saved, apart_in(@draft.groups, dropped.keys()))
}

// A join that another reviewer has made since BEGIN may complete a chain that ACCEPT couldn't see.
fn Transaction.check_accepted(self, groups: Groups, held: [(Text, Text)]) {
  claim fails == any pair in held {
    groups.same(pair.0, pair.1) and @has_accepted_join(groups, pair.0)
  }

  last_by_leader = Map.of(@accepted, join => (groups.leader(join.source), join.number))
  for (a, b) in held {
    if groups.are_together(a, b) and last_by_leader.get(groups.leader(a)) is some(number) {
      fail Rejection.conflict(number, :differ_dropped(a, b))
    }
  }
}
