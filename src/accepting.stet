// ACCEPT joins the open pairs on a page, all or none.
part of review

// A join that ACCEPT made, by its number among the decisions and one of its sources.
data Accepted { number: Int, source: Text }

// Joins the page's open pairs in a copy of the transaction, so that a refusal makes none of them.
// A pair that's only kept apart by an earlier one's join is refused too, since just the reviewer
// can say which of the two is wrong.
pub fn Transaction.after_accepting(self, pairs: [Pair], dropped: DroppedDiffers) -> Transaction {
  claim if succeeds { result.begun() == @begun() }
  claim if @draft.is_valid() and succeeds { result.draft.is_valid() }
  claim if @draft.groups.is_valid() and succeeds {
    changes_only_page(result.draft.groups, @draft.groups, pairs)
  }

  // Each pair ends up together, unless it was kept apart to begin with.
  claim if @draft.groups.is_valid() and succeeds {
    every pair in pairs {
      result.draft.groups.same(pair.a, pair.b) == not @draft.groups.clash(pair.a, pair.b)
    }
  }

  // A commit makes the decisions again, so they have to stay within the page too.
  claim if @draft.groups.is_valid() and succeeds { result.adds_open_pairs_to(self, pairs) }

  claim if succeeds { merges_none_of(dropped, result.draft.groups, @draft.groups) }

  unmerged = dropped.unmerged_in(@draft.groups)
  var trial = copy self
  for done, pair in pairs {
    invariant if @draft.groups.is_valid() {
      trial.draft.groups.is_valid() and changes_only_page(trial.draft.groups, @draft.groups, pairs)
    }

    invariant if @draft.groups.is_valid() {
      every earlier in pairs[..done] {
        trial.draft.groups.same(earlier.a, earlier.b) or @draft.groups.clash(earlier.a, earlier.b)
      }
    }

    if trial.draft.groups.are_together(pair.a, pair.b) { continue }
    if @draft.groups.find_difference(pair.a, pair.b) is not none { continue }
    spec before = trial.draft.groups
    trial.accept_pair(pair, unmerged)
    proof join_stays_on_page(@draft.groups, before, trial.draft.groups, pairs, done)
    prove if @draft.groups.is_valid() {
      every x: Text, y: Text {
        if before.same(x, y) { trial.draft.groups.same(x, y) }
      }
    }
  }

  trial
}

// Joins the pair, and fails if the sources of a dropped DIFFER are then together. Discard the
// transaction after a failure.
fn Transaction.accept_pair(edit self, pair: Pair, dropped: DroppedDiffers) {
  claim if succeeds { @decisions == old @decisions + [:join(pair.a, pair.b)] }
  claim if old @draft.groups.is_valid() and succeeds {
    @draft.groups.is_valid()
      and is_outcome(@draft.groups, old @draft.groups, [:join(pair.a, pair.b)])
  }

  claim if succeeds { dropped.are_unmerged(@draft.groups) }

  @join(pair.a, pair.b)
  @accepted.push(Accepted { number: @decisions.size, source: pair.a })
  dropped.check_unmerged(@draft.groups)
}

// No record is parted, no declaration changes, and only records with a source on the page grow.
pub spec fn changes_only_page(after: Groups, before: Groups, pairs: [Pair]) -> Bool {
  every x: Text, y: Text {
    after.declared(x, y) == before.declared(x, y)
      and if after.same(x, y) != before.same(x, y) {
        after.same(x, y) and any pair in pairs { before.same(x, pair.a) or before.same(x, pair.b) }
      }
  }
}

proof fn join_stays_on_page(start: Groups, middle: Groups, end: Groups, pairs: [Pair], at: Size) {
  require at < pairs.size
  claim if changes_only_page(middle, start, pairs)
      and is_outcome(end, middle, [:join(pairs[at].a, pairs[at].b)]) {
    changes_only_page(end, start, pairs)
  }
}

// It has the earlier decisions, and then only joins of pairs on the page that weren't settled.
spec fn Transaction.adds_open_pairs_to(self, earlier: Transaction, pairs: [Pair]) -> Bool {
  kept = earlier.decisions.size
  kept <= @decisions.size
    and @decisions[..kept] == earlier.decisions
    and every i in kept..@decisions.size {
      any pair in pairs {
        @decisions[i] == :join(pair.a, pair.b)
          and not earlier.draft.groups.same(pair.a, pair.b)
          and not earlier.draft.groups.clash(pair.a, pair.b)
      }
    }
}
