// A reviewer's transaction. Its decisions are tried on a private copy of the data as it was at
// BEGIN, and a commit makes them again on the data as it is by then.
import ./groups { Groups }
import ./history { History }
import ./rejection { Rejection }
import ./sources { Source }
import ./state { State }

// Other writers wait for a commit, so this limits how many sources it may move.
const max_weight = 10_000

// A separation keeps the sources that the reviewer saw in the record.
type Decision =
  | join(a: Text, b: Text)
  | differ(a: Text, b: Text)
  | separate(id: Text, sources: List<Text>)

pub type Transaction {
  reviewer: Text,
  pub readonly draft: State,
  decisions: List<Decision> = [],
  weight: Int = 0,
}

pub fn Transaction.new(reviewer: Text, take snapshot: State) -> Transaction {
  Transaction { reviewer, draft: snapshot }
}

pub fn Transaction.decision_count(self) -> Size { @decisions.size }

// ## Deciding

pub fn Transaction.join(edit self, a: Text, b: Text) { @decide(:join(a, b)) }
pub fn Transaction.differ(edit self, a: Text, b: Text) { @decide(:differ(a, b)) }

// Returns the sources that are on their own again, in order of id.
pub fn Transaction.separate(edit self, id: Text) -> List<Source> {
  ids = @draft.groups.members(id).sorted()
  originals = ids.map(each => @draft.source(each))
  if ids.size == 1 { fail Rejection.not_merged(id) }
  @decide(:separate(id, ids))
  originals
}

// Tries a decision on the draft. One that's refused leaves the transaction as it was.
fn Transaction.decide(edit self, decision: Decision) {
  claim if fails { identical(self, old self) }

  weight = @weight + weigh(@draft, decision)
  if weight > max_weight { fail Rejection.transaction_full }
  apply(edit @draft, decision, @reviewer)
  @decisions.push(decision)
  @weight = weight
}

fn weigh(state: State, decision: Decision) -> Int {
  match decision {
    :join(a, b) => min(state.groups.size(a), state.groups.size(b))
    :differ(_, _) => 1
    :separate(_, ids) => ids.size
  }
}

fn apply(edit state: State, decision: Decision, reviewer: Str) {
  match decision {
    :join(a, b) => {
      state.check_imported([a, b])
      state.groups.join(a, b)
    }
    :differ(a, b) => {
      state.check_imported([a, b])
      state.groups.declare_different(a, b, reviewer)
    }
    :separate(id, _) => state.groups.separate(id)
  }
}

// ## Committing

// Each decision worked on the draft, so one that fails now has met another reviewer's. The earlier
// ones will have been applied, so discard `state` after a failure.
pub fn Transaction.commit(self, edit state: State) {
  // No declaration is dropped on the way, so the rule in `State.rules` covers each one from now on.
  claim if succeeds { has_declarations(state, @decisions) }

  for index, decision in @decisions {
    {
      @check_against(state, decision)
      apply(edit state, decision, @reviewer)
    } catch reason {
      fail Rejection.conflict(index + 1, reason)
    }
  }

  // These wait for the end, since the reviewer may have joined some of the sources again.
  for index, decision in @decisions {
    if decision is :separate(_, ids) {
      @check_still_apart(state.groups, ids) catch reason {
        fail Rejection.conflict(index + 1, reason)
      }
    }
  }

  // This comes last, or the transaction would conflict with itself.
  @record_in(edit state.history)
}

spec fn has_declarations(state: State, decisions: [Decision]) -> Bool {
  every decision in decisions {
    if decision is :differ(a, b) { state.groups.declared(a, b) }
  }
}

// Finds the contradictions that `apply` wouldn't, since it can always redo or undo a merge.
fn Transaction.check_against(self, state: State, decision: Decision) {
  begun = @draft.history.last_commit
  match decision {
    :join(a, b) => {
      state.history.check_not_separated_since(begun, [a, b])
      check_no_reunion(state, begun, a, b)
    }
    :separate(_, ids) => state.history.check_not_joined_since(begun, ids)
    :differ(_, _) => {}
  }
}

// A separated source may since have been joined to a, and another to b. The history doesn't say
// whether the two came from one record, so any two count.
fn check_no_reunion(state: State, begun: Int, a: Text, b: Text) {
  if state.groups.leader(a) == state.groups.leader(b) { return }
  (near, far) = state.groups.smaller_first(a, b)
  if state.groups.members(near).any(id => state.history.is_separated_since(begun, id)) {
    state.history.check_not_separated_since(begun, state.groups.members(far))
  }
}

// The reviewer may have joined two separated sources to records that another has since merged.
fn Transaction.check_still_apart(self, groups: Groups, ids: [Text]) {
  var first_by_leader = Map<Text, Text>()
  for id in ids {
    first = first_by_leader.get_or_insert(groups.leader(id), id)
    if @draft.groups.leader(first) != @draft.groups.leader(id) {
      fail Rejection.reunited(first, id)
    }
  }
}

fn Transaction.record_in(self, edit history: History) {
  var joined = List<Text>(), separated = List<Text>()
  for decision in @decisions {
    match decision {
      :join(a, b) => joined.extend([a, b])
      :separate(_, ids) => separated.extend(ids)
      :differ(_, _) => {}
    }
  }

  history.record(@reviewer, joined, separated)
}
