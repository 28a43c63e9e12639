// COMMIT makes a transaction's decisions again on the saved data, unless they conflict with what
// others have committed since it began.
part of review

// Each decision worked on the draft, so one that fails now has met another reviewer's. The earlier
// ones will have been applied, so discard `state` after a failure.
pub fn Transaction.commit(self, edit state: State, dropped: DroppedDiffers) {
  // Each of its declarations is saved, so the rule in `State.rules` covers each one from now on.
  claim if succeeds {
    every decision in @decisions {
      if decision is :differ(a, b) { state.groups.declared(a, b) }
    }
  }

  // It makes all of its decisions, and changes no record or declaration in any other way.
  claim if old state.groups.is_valid() and succeeds {
    state.groups.is_valid() and is_outcome(state.groups, old state.groups, @decisions)
  }

  // It undoes nothing that was committed after it began.
  claim if old state.groups.is_valid() and succeeds {
    keeps_missed_decisions(state.groups, old state, @begun())
  }

  // Nor do those commits undo its own separations.
  claim if succeeds {
    every decision in @decisions {
      if decision is :separate(ids) { @own_separation_holds(state.groups, ids) }
    }
  }

  // A record in which ACCEPT made a join only brings a dropped DIFFER's sources together if the
  // reviewer has seen them together.
  claim if succeeds {
    every a: Text, b: Text {
      if dropped.has(a, b) and @has_accepted_join(state.groups, a) and state.groups.same(a, b) {
        (old state).groups.same(a, b) or @draft.groups.same(a, b)
      }
    }
  }

  // It keeps the rules in `State.rules`.
  claim if old state.is_valid() { state.is_valid() }
  claim if old state.groups.is_valid() and succeeds { state.has_history_since(old state) }
  claim if old state.groups.is_valid() and succeeds { state.has_noted_changes_since(old state) }

  // The history gains just these decisions, for the transactions that are still open.
  claim if succeeds { has_recorded(state.history, old state.history, @decisions) }

  at_risk = dropped.at_risk_from(self, state.groups)
  for index, decision in @decisions {
    invariant if old state.groups.is_valid() {
      state.groups.is_valid() and is_outcome(state.groups, old state.groups, @decisions[..index])
    }

    invariant if old state.groups.is_valid() {
      every x: Text, y: Text {
        if (old state).groups.same(x, y) and not state.groups.same(x, y) {
          any earlier in @decisions[..index] { earlier.separates(x) }
        }
      }
    }

    invariant if old state.groups.is_valid() {
      keeps_missed_decisions(state.groups, old state, @begun())
    }

    invariant if old state.groups.is_valid() { state.has_noted_changes_since(old state) }

    spec before = state
    {
      @check_against(state, decision)
      decision.apply(edit state, @reviewer)
    } catch reason {
      fail Rejection.conflict(index + 1, reason)
    }

    proof outcomes_add_up(old state.groups, before.groups, state.groups, @decisions, index)
    proof noted_changes_add_up(old state, before, state)
  }

  // These wait for the end, since the reviewer may have joined some of the sources again.
  for index, decision in @decisions {
    if decision is :separate(ids) {
      @check_own_separation(state.groups, ids) catch reason {
        fail Rejection.conflict(index + 1, reason)
      }
    }
  }

  at_risk.check_not_chained_by(self, state.groups)

  // This comes last, or the transaction would conflict with itself.
  @record_in(edit state.history)
}

// A source that's been joined since that commit keeps its whole record, and no two sources that
// have been separated since then are brought together.
spec fn keeps_missed_decisions(after: Groups, before: State, begun: Int) -> Bool {
  every x: Text, y: Text {
    if before.groups.same(x, y) {
      if before.history.joined_since(begun, x) { after.same(x, y) }
    } else {
      if before.history.separated_since(begun, x) and before.history.separated_since(begun, y) {
        not after.same(x, y)
      }
    }
  }
}

// ## Conflicts

// Whether the record of id holds a source that's been separated since that commit.
spec fn holds_separated(state: State, begun: Int, id: Text) -> Bool {
  any x: Text {
    state.groups.same(x, id) and state.history.separated_since(begun, x)
  }
}

// Finds the contradictions that `apply` wouldn't, since it can always redo or undo a merge.
fn Transaction.check_against(self, state: State, decision: Decision) {
  claim if state.groups.is_valid() {
    fails == match decision {
      :join(a, b) => state.history.separated_since(@begun(), a)
        or state.history.separated_since(@begun(), b)
        or (not state.groups.same(a, b)
          and holds_separated(state, @begun(), a)
          and holds_separated(state, @begun(), b))
      :separate(ids) => any id in ids { state.history.joined_since(@begun(), id) }
      :differ(_, _) => false
    }
  }

  begun = @begun()
  match decision {
    :join(a, b) => {
      state.history.check_not_separated_since(begun, [a, b])
      check_missed_separations(state, begun, a, b)
    }
    :separate(ids) => state.history.check_not_joined_since(begun, ids)
    :differ(_, _) => {}
  }
}

// A separated source may since have been joined to a, and another to b. The history doesn't say
// whether the two came from one record, so any two count.
fn check_missed_separations(state: State, begun: Int, a: Text, b: Text) {
  if state.groups.are_together(a, b) { return }
  (near, far) = state.groups.smaller_first(a, b)
  if state.groups.members(near).any(id => state.history.is_separated_since(begun, id)) {
    state.history.check_not_separated_since(begun, state.groups.members(far))
  }
}

// These sources are only together if the reviewer has seen them together in the draft.
spec fn Transaction.own_separation_holds(self, groups: Groups, ids: [Text]) -> Bool {
  every x in ids {
    every y in ids {
      if groups.same(x, y) { @draft.groups.same(x, y) }
    }
  }
}

// The reviewer may have joined two separated sources to records that another has since merged.
fn Transaction.check_own_separation(self, groups: Groups, ids: [Text]) {
  claim succeeds == @own_separation_holds(groups, ids)

  var first_by_leader = Map<Text, Text>()
  for done, id in ids {
    invariant every x in ids[..done] {
      first_by_leader.get(groups.leader_of(x)) is some(met) and @draft.groups.same(met, x)
    }

    invariant every leader, met in first_by_leader {
      ids.has(met) and groups.leader_of(met) == leader
    }

    first = first_by_leader.get_or_insert(groups.leader(id), id)
    if not @draft.groups.are_together(first, id) { fail Rejection.reunited(first, id) }
  }
}

// ## The history

spec fn has_recorded(after: History, before: History, made: [Decision]) -> Bool {
  after.last_commit == before.last_commit + 1 and every begun: Int, id: Text {
    if begun <= before.last_commit {
      after.joined_since(begun, id)
          == (before.joined_since(begun, id) or any decision in made { decision.joins(id) })
        and after.separated_since(begun, id)
          == (before.separated_since(begun, id) or any decision in made { decision.separates(id) })
    }
  }
}

fn Transaction.record_in(self, edit history: History) {
  claim has_recorded(history, old history, @decisions)

  var joined = List<Text>(), separated = List<Text>()
  for done, decision in @decisions {
    invariant every id: Text {
      joined.has(id) == (any earlier in @decisions[..done] { earlier.joins(id) })
        and separated.has(id) == (any earlier in @decisions[..done] { earlier.separates(id) })
    }

    match decision {
      :join(a, b) => joined.extend([a, b])
      :separate(ids) => separated.extend(ids)
      :differ(_, _) => {}
    }
  }

  history.record(@reviewer, joined, separated)
}

// ## What another reviewer can rely on
//
// In each, their commit took the data from `was` to `theirs`, at some time after mine began. Any
// number of changes later it was `now`, and my commit took its records to `mine`.

// Sources that they parted are only together again if someone else had joined them before me.
pub proof fn separation_is_never_undone(
  begun: Int,
  was: State,
  theirs: State,
  now: State,
  mine: Groups,
) {
  require begun <= was.history.last_commit
  require theirs.has_history_since(was) and now.has_history_since(theirs)
  require keeps_missed_decisions(mine, now, begun)
  claim every x: Text, y: Text {
    if was.groups.same(x, y) and not theirs.groups.same(x, y) and mine.same(x, y) {
      now.groups.same(x, y)
    }
  }
}

// Sources that they joined are only apart again if someone else had separated them before me.
pub proof fn join_is_never_undone(
  begun: Int,
  was: State,
  made: [Decision],
  theirs: State,
  now: State,
  mine: Groups,
) {
  require begun <= was.history.last_commit
  require has_recorded(theirs.history, was.history, made) and now.has_history_since(theirs)
  require keeps_missed_decisions(mine, now, begun)
  claim every decision in made {
    if decision is :join(a, b) and now.groups.same(a, b) { mine.same(a, b) }
  }
}
