// A reviewer's transaction. Its decisions are tried on a private copy of the data as it was at
// BEGIN, and a commit makes them again on the data as it is by then.
//
// This file tries decisions. Its parts accept a page, commit and find conflicts, and look after the
// DIFFERs that a failed commit dropped.
part accepting, committing, dropped

import ./decisions { Decision, is_outcome, outcomes_add_up }
import ./groups { Groups }
import ./history { History }
import ./pairs { Pair }
import ./rejection { Rejection }
import ./sources { Source }
import ./state { noted_changes_add_up, State }

// Other writers wait for a commit, so this limits how many sources it may move.
const max_weight = 10_000

pub type Transaction {
  reviewer: Text,
  pub readonly draft: State,
  decisions: List<Decision> = [],
  accepted: List<Accepted> = [],
  weight: Int = 0,
}
  claim every method { @begun() == (old self).begun() }
  claim every method {
    if (old @draft).is_valid() { @draft.is_valid() }
  }

pub fn Transaction.new(reviewer: Text, take snapshot: State) -> Transaction {
  claim identical(result.draft, snapshot) and result.decisions == []

  Transaction { reviewer, draft: snapshot }
}

pub fn Transaction.decision_count(self) -> Size { @decisions.size }

// The last commit that this transaction has seen.
fn Transaction.begun(self) -> Int { @draft.history.last_commit }

// ## Deciding

pub fn Transaction.join(edit self, a: Text, b: Text) {
  claim if succeeds { @decisions == old @decisions + [:join(a, b)] }

  @decide(:join(a, b))
}

pub fn Transaction.differ(edit self, a: Text, b: Text) {
  claim if succeeds { @decisions == old @decisions + [:differ(a, b)] }

  @decide(:differ(a, b))
}

// Returns the sources that are on their own again, in order of id.
pub fn Transaction.separate(edit self, id: Text) -> List<Source> {
  claim if old @draft.groups.is_valid() and succeeds {
    @decisions.last() is some(last)
      and @decisions == old @decisions + [last]
      and every x: Text { last.separates(x) == (old @draft).groups.same(x, id) }
  }

  // It gives back all of the record's sources as they were imported, and no others.
  claim if old @draft.is_valid() and succeeds {
    every source: Source {
      result.has(source)
        == ((old @draft).is_imported(source) and (old @draft).groups.same(source.id, id))
    }
  }

  ids = @draft.groups.members(id).sorted()
  originals = ids.map(each => @draft.source(each))
  if ids.size == 1 { fail Rejection.not_merged(id) }
  @decide(:separate(ids))
  originals
}

// Tries a decision on the draft. One that's refused leaves the transaction as it was.
fn Transaction.decide(edit self, decision: Decision) {
  claim if fails { identical(self, old self) }
  claim if succeeds { @decisions == old @decisions + [decision] }
  claim if old @draft.groups.is_valid() and succeeds {
    @draft.groups.is_valid() and is_outcome(@draft.groups, old @draft.groups, [decision])
  }

  weight = @weight + decision.weight(@draft.groups)
  if weight > max_weight { fail Rejection.transaction_full }
  decision.apply(edit @draft, @reviewer)
  @decisions.push(decision)
  @weight = weight
}
