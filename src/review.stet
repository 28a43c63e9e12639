// A reviewer's transaction. Its decisions are tried on a private copy of the data as it was at
// BEGIN, and a commit makes them again on the data as it is by then.
import ./rejection { Rejection }
import ./state { State }

// Other writers wait for a commit, so this limits how many sources it may move.
const max_weight = 10_000

pub type Decision = join(a: Text, b: Text) | differ(a: Text, b: Text)

pub type Transaction {
  reviewer: Text,
  pub readonly draft: State,
  pub readonly decisions: List<Decision> = [],
  weight: Int = 0,
}

pub fn Transaction.new(reviewer: Text, take snapshot: State) -> Transaction {
  Transaction { reviewer, draft: snapshot }
}

// Tries a decision on the draft. One that's refused leaves the transaction as it was.
pub fn Transaction.decide(edit self, decision: Decision) {
  claim if fails { identical(self, old self) }

  weight = @weight + weigh(@draft, decision)
  if weight > max_weight { fail Rejection.transaction_full }
  apply(edit @draft, decision, @reviewer)
  @decisions.push(decision)
  @weight = weight
}

fn weigh(state: State, decision: Decision) -> Int {
  match decision {
    :join(a, b) => min(state.groups.size(a), state.groups.size(b))
    :differ(_, _) => 1
  }
}

fn apply(edit state: State, decision: Decision, reviewer: Str) {
  match decision {
    :join(a, b) => {
      state.check_imported([a, b])
      state.groups.join(a, b)
    }
    :differ(a, b) => {
      state.check_imported([a, b])
      state.groups.declare_different(a, b, reviewer)
    }
  }
}

// Each decision worked on the draft, so one that fails now has met another reviewer's. The earlier
// ones will have been applied, so discard `state` after a failure.
pub fn Transaction.commit(self, edit state: State) {
  for index, decision in @decisions {
    apply(edit state, decision, @reviewer) catch reason {
      fail Rejection.conflict(index + 1, reason)
    }
  }
}
