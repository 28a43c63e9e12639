// A reviewer's transaction. Its decisions are tried on a private copy of the data as it was at
// BEGIN, and a commit makes them again on the data as it is by then.
import ./decisions { Decision, is_outcome }
import ./groups { Groups }
import ./history { History }
import ./rejection { Rejection }
import ./sources { Source }
import ./state { State }

// Other writers wait for a commit, so this limits how many sources it may move.
const max_weight = 10_000

pub type Transaction {
  reviewer: Text,
  pub readonly draft: State,
  decisions: List<Decision> = [],
  weight: Int = 0,
}

pub fn Transaction.new(reviewer: Text, take snapshot: State) -> Transaction {
  Transaction { reviewer, draft: snapshot }
}

pub fn Transaction.decision_count(self) -> Size { @decisions.size }

// ## Deciding

pub fn Transaction.join(edit self, a: Text, b: Text) {
  claim if succeeds { @decisions == old @decisions + [:join(a, b)] }

  @decide(:join(a, b))
}

pub fn Transaction.differ(edit self, a: Text, b: Text) {
  claim if succeeds { @decisions == old @decisions + [:differ(a, b)] }

  @decide(:differ(a, b))
}

// Returns the sources that are on their own again, in order of id.
pub fn Transaction.separate(edit self, id: Text) -> List<Source> {
  claim if old @draft.groups.is_valid() and succeeds {
    @decisions.last() is some(last)
      and @decisions == old @decisions + [last]
      and every x: Text { last.separates(x) == (old @draft).groups.same(x, id) }
  }

  ids = @draft.groups.members(id).sorted()
  originals = ids.map(each => @draft.source(each))
  if ids.size == 1 { fail Rejection.not_merged(id) }
  @decide(:separate(ids))
  originals
}

// Tries a decision on the draft. One that's refused leaves the transaction as it was.
fn Transaction.decide(edit self, decision: Decision) {
  claim if fails { identical(self, old self) }
  claim if succeeds { @decisions == old @decisions + [decision] }
  claim if old @draft.groups.is_valid() and succeeds {
    @draft.groups.is_valid() and is_outcome(@draft.groups, old @draft.groups, [decision])
  }

  weight = @weight + decision.weight(@draft.groups)
  if weight > max_weight { fail Rejection.transaction_full }
  decision.apply(edit @draft, @reviewer)
  @decisions.push(decision)
  @weight = weight
}

// ## Committing

// Each decision worked on the draft, so one that fails now has met another reviewer's. The earlier
// ones will have been applied, so discard `state` after a failure.
pub fn Transaction.commit(self, edit state: State) {
  // No declaration is dropped on the way, so the rule in `State.rules` covers each one from now on.
  claim if succeeds {
    every decision in @decisions {
      if decision is :differ(a, b) { state.groups.declared(a, b) }
    }
  }

  // It makes all of its decisions, and changes no record or declaration in any other way.
  claim if old state.groups.is_valid() and succeeds {
    state.groups.is_valid() and is_outcome(state.groups, old state.groups, @decisions)
  }

  for index, decision in @decisions {
    invariant if old state.groups.is_valid() {
      state.groups.is_valid() and is_outcome(state.groups, old state.groups, @decisions[..index])
    }

    {
      @check_against(state, decision)
      decision.apply(edit state, @reviewer)
    } catch reason {
      fail Rejection.conflict(index + 1, reason)
    }
  }

  // These wait for the end, since the reviewer may have joined some of the sources again.
  for index, decision in @decisions {
    if decision is :separate(ids) {
      @check_still_apart(state.groups, ids) catch reason {
        fail Rejection.conflict(index + 1, reason)
      }
    }
  }

  // This comes last, or the transaction would conflict with itself.
  @record_in(edit state.history)
}

// Finds the contradictions that `apply` wouldn't, since it can always redo or undo a merge.
fn Transaction.check_against(self, state: State, decision: Decision) {
  begun = @draft.history.last_commit
  match decision {
    :join(a, b) => {
      state.history.check_not_separated_since(begun, [a, b])
      check_no_reunion(state, begun, a, b)
    }
    :separate(ids) => state.history.check_not_joined_since(begun, ids)
    :differ(_, _) => {}
  }
}

// A separated source may since have been joined to a, and another to b. The history doesn't say
// whether the two came from one record, so any two count.
fn check_no_reunion(state: State, begun: Int, a: Text, b: Text) {
  if state.groups.leader(a) == state.groups.leader(b) { return }
  (near, far) = state.groups.smaller_first(a, b)
  if state.groups.members(near).any(id => state.history.is_separated_since(begun, id)) {
    state.history.check_not_separated_since(begun, state.groups.members(far))
  }
}

// The reviewer may have joined two separated sources to records that another has since merged.
fn Transaction.check_still_apart(self, groups: Groups, ids: [Text]) {
  var first_by_leader = Map<Text, Text>()
  for id in ids {
    first = first_by_leader.get_or_insert(groups.leader(id), id)
    if @draft.groups.leader(first) != @draft.groups.leader(id) {
      fail Rejection.reunited(first, id)
    }
  }
}

fn Transaction.record_in(self, edit history: History) {
  var joined = List<Text>(), separated = List<Text>()
  for decision in @decisions {
    match decision {
      :join(a, b) => joined.extend([a, b])
      :separate(ids) => separated.extend(ids)
      :differ(_, _) => {}
    }
  }

  history.record(@reviewer, joined, separated)
}
