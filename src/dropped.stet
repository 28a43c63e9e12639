// A DIFFER is dropped when its COMMIT fails and ends the transaction. Its sources aren't declared
// different, but the reviewer still has the page, so a retried ACCEPT could merge them unnoticed.
// ACCEPT and COMMIT each check that it doesn't.
part of review

// The two sources of each, in the order in which they were dropped.
pub type DroppedDiffers { sources: Set<(Text, Text)> = Set() }

pub fn DroppedDiffers.new() -> DroppedDiffers { DroppedDiffers {} }

pub spec fn DroppedDiffers.has(self, a: Text, b: Text) -> Bool { @sources.has((a, b)) }
pub spec fn DroppedDiffers.is_empty(self) -> Bool { @sources.is_empty() }

// ## Dropping them

pub spec fn Transaction.has_differ(self, a: Text, b: Text) -> Bool {
  any decision in @decisions { decision is :differ(x, y) and x == a and y == b }
}

pub fn DroppedDiffers.add_from(edit self, failed: Transaction) {
  claim every a: Text, b: Text {
    @has(a, b) == ((old self).has(a, b) or failed.has_differ(a, b))
  }

  for done, decision in failed.decisions {
    invariant every a: Text, b: Text {
      @has(a, b)
        == ((old self).has(a, b) or any earlier in failed.decisions[..done] {
          earlier is :differ(x, y) and x == a and y == b
        })
    }

    if decision is :differ(a, b) { @sources.add((a, b)) }
  }
}

// ## What ACCEPT checks

pub spec fn merges_none_of(dropped: DroppedDiffers, after: Groups, before: Groups) -> Bool {
  every a: Text, b: Text {
    if dropped.has(a, b) and after.same(a, b) { before.same(a, b) }
  }
}

spec fn DroppedDiffers.are_unmerged(self, groups: Groups) -> Bool {
  every a: Text, b: Text { not (@has(a, b) and groups.same(a, b)) }
}

// Leaves out those that a join has settled.
fn DroppedDiffers.unmerged_in(self, groups: Groups) -> DroppedDiffers {
  claim result.are_unmerged(groups)
  claim every a: Text, b: Text { result.has(a, b) == (@has(a, b) and not groups.same(a, b)) }

  DroppedDiffers { sources: @sources.filter(((a, b)) => not groups.are_together(a, b)) }
}

fn DroppedDiffers.check_unmerged(self, groups: Groups) {
  claim succeeds == @are_unmerged(groups)

  for (a, b) in @sources {
    if groups.are_together(a, b) { fail Rejection.differ_dropped(a, b) }
  }
}

// ## What COMMIT checks
//
// A join that another reviewer has made since BEGIN may complete a chain that ACCEPT couldn't see.

spec fn Transaction.has_accepted_join(self, groups: Groups, id: Text) -> Bool {
  any join in @accepted { groups.same(join.source, id) }
}

// Leaves out those that a join has settled, either in the saved data or in the draft.
fn DroppedDiffers.at_risk_from(self, transaction: Transaction, saved: Groups) -> DroppedDiffers {
  claim transaction.accepted.is_empty() or every a: Text, b: Text {
    result.has(a, b)
      == (@has(a, b) and not saved.same(a, b) and not transaction.draft.groups.same(a, b))
  }

  // With no ACCEPT there's nothing to check, so other writers needn't wait.
  if transaction.accepted.is_empty() { return DroppedDiffers() }
  DroppedDiffers {
    sources: @sources.filter(
      ((a, b)) => not transaction.draft.groups.are_together(a, b) and not saved.are_together(a, b)
    ),
  }
}

// Conflicts if the sources of one have ended up in a record where ACCEPT made a join.
fn DroppedDiffers.check_not_chained_by(self, transaction: Transaction, groups: Groups) {
  claim fails == any a: Text, b: Text {
    @has(a, b) and groups.same(a, b) and transaction.has_accepted_join(groups, a)
  }

  last_by_leader = Map.of(transaction.accepted, join => (groups.leader(join.source), join.number))
  for (a, b) in @sources {
    if groups.are_together(a, b) and last_by_leader.get(groups.leader(a)) is some(number) {
      fail Rejection.conflict(number, :differ_dropped(a, b))
    }
  }
}
