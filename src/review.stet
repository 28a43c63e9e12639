// A reviewer's transaction. Its decisions are tried on a private copy of the data as it was at
// BEGIN, and a commit makes them again on the data as it is by then.
import ./decisions { Decision, is_outcome, outcomes_add_up }
import ./groups { Groups }
import ./history { History }
import ./pairs { Pair }
import ./rejection { Rejection }
import ./sources { Source }
import ./state { noted_changes_add_up, State }

// Other writers wait for a commit, so this limits how many sources it may move.
const max_weight = 10_000

// The sources of each DIFFER that a reviewer has lost in a failed commit. They aren't declared
// different, but ACCEPT mustn't bring them together.
pub type Dropped = Set<(Text, Text)>

// A join that ACCEPT made, by its number among the decisions and one of its sources.
data Accepted { number: Int, source: Text }

pub type Transaction {
  reviewer: Text,
  pub readonly draft: State,
  decisions: List<Decision> = [],
  accepted: List<Accepted> = [],
  weight: Int = 0,
}
  claim every method { @begun() == (old self).begun() }
  claim every method {
    if (old @draft).is_valid() { @draft.is_valid() }
  }

pub fn Transaction.new(reviewer: Text, take snapshot: State) -> Transaction {
  claim identical(result.draft, snapshot) and result.decisions == []

  Transaction { reviewer, draft: snapshot }
}

pub fn Transaction.decision_count(self) -> Size { @decisions.size }

pub spec fn Transaction.has_differ(self, a: Text, b: Text) -> Bool {
  any decision in @decisions { decision is :differ(x, y) and x == a and y == b }
}

pub fn Transaction.add_differs_to(self, edit dropped: Dropped) {
  claim every a: Text, b: Text {
    dropped.has((a, b)) == ((old dropped).has((a, b)) or @has_differ(a, b))
  }

  for done, decision in @decisions {
    invariant every a: Text, b: Text {
      dropped.has((a, b))
        == ((old dropped).has((a, b))
          or any earlier in @decisions[..done] { earlier is :differ(x, y) and x == a and y == b })
    }

    if decision is :differ(a, b) { dropped.add((a, b)) }
  }
}

// The last commit that this transaction has seen.
fn Transaction.begun(self) -> Int { @draft.history.last_commit }

// ## Deciding

pub fn Transaction.join(edit self, a: Text, b: Text) {
  claim if succeeds { @decisions == old @decisions + [:join(a, b)] }

  @decide(:join(a, b))
}

pub fn Transaction.differ(edit self, a: Text, b: Text) {
  claim if succeeds { @decisions == old @decisions + [:differ(a, b)] }

  @decide(:differ(a, b))
}

// Returns the sources that are on their own again, in order of id.
pub fn Transaction.separate(edit self, id: Text) -> List<Source> {
  claim if old @draft.groups.is_valid() and succeeds {
    @decisions.last() is some(last)
      and @decisions == old @decisions + [last]
      and every x: Text { last.separates(x) == (old @draft).groups.same(x, id) }
  }

  // It gives back all of the record's sources as they were imported, and no others.
  claim if old @draft.is_valid() and succeeds {
    every source: Source {
      result.has(source)
        == ((old @draft).is_imported(source) and (old @draft).groups.same(source.id, id))
    }
  }

  ids = @draft.groups.members(id).sorted()
  originals = ids.map(each => @draft.source(each))
  if ids.size == 1 { fail Rejection.not_merged(id) }
  @decide(:separate(ids))
  originals
}

// Joins the page's open pairs in a copy of the transaction, so that a refusal makes none of them.
// A pair that's only kept apart by an earlier one's join is refused too, since just the reviewer
// can say which of the two is wrong.
pub fn Transaction.after_accepting(self, page: [Pair], dropped: Dropped) -> Transaction {
  claim if succeeds { result.begun() == @begun() }
  claim if @draft.is_valid() and succeeds { result.draft.is_valid() }
  claim if @draft.groups.is_valid() and succeeds {
    changes_only_page(result.draft.groups, @draft.groups, page)
  }

  // Each pair ends up together, unless it was kept apart to begin with.
  claim if @draft.groups.is_valid() and succeeds {
    every pair in page {
      result.draft.groups.same(pair.a, pair.b) == not @draft.groups.clash(pair.a, pair.b)
    }
  }

  // A commit makes the decisions again, so they have to stay within the page too.
  claim if @draft.groups.is_valid() and succeeds { result.adds_open_pairs_to(self, page) }

  claim if succeeds { merges_none_of(dropped, result.draft.groups, @draft.groups) }

  held = apart_in(@draft.groups, dropped.keys())
  var trial = copy self
  for done, pair in page {
    invariant if @draft.groups.is_valid() {
      trial.draft.groups.is_valid() and changes_only_page(trial.draft.groups, @draft.groups, page)
    }

    invariant if @draft.groups.is_valid() {
      every earlier in page[..done] {
        trial.draft.groups.same(earlier.a, earlier.b) or @draft.groups.clash(earlier.a, earlier.b)
      }
    }

    if trial.draft.groups.are_together(pair.a, pair.b) { continue }
    if @draft.groups.find_difference(pair.a, pair.b) is not none { continue }
    spec before = trial.draft.groups
    trial.accept_pair(pair, held)
    proof join_stays_on_page(@draft.groups, before, trial.draft.groups, page, done)
    prove if @draft.groups.is_valid() {
      every x: Text, y: Text {
        if before.same(x, y) { trial.draft.groups.same(x, y) }
      }
    }
  }

  trial
}

// Joins the pair, and fails if that brings together one of those held. Discard it after a failure.
fn Transaction.accept_pair(edit self, pair: Pair, held: [(Text, Text)]) {
  claim if succeeds { @decisions == old @decisions + [:join(pair.a, pair.b)] }
  claim if old @draft.groups.is_valid() and succeeds {
    @draft.groups.is_valid()
      and is_outcome(@draft.groups, old @draft.groups, [:join(pair.a, pair.b)])
  }

  claim if succeeds { are_apart(@draft.groups, held) }

  @join(pair.a, pair.b)
  @accepted.push(Accepted { number: @decisions.size, source: pair.a })
  for (a, b) in held {
    if @draft.groups.are_together(a, b) { fail Rejection.differ_dropped(a, b) }
  }
}

spec fn are_apart(groups: Groups, pairs: [(Text, Text)]) -> Bool {
  every pair in pairs { not groups.same(pair.0, pair.1) }
}

fn apart_in(groups: Groups, pairs: [(Text, Text)]) -> List<(Text, Text)> {
  claim are_apart(groups, result)
  claim every a: Text, b: Text {
    result.has((a, b)) == (pairs.has((a, b)) and not groups.same(a, b))
  }

  pairs.filter(((a, b)) => not groups.are_together(a, b))
}

pub spec fn merges_none_of(dropped: Dropped, after: Groups, before: Groups) -> Bool {
  every a: Text, b: Text {
    if dropped.has((a, b)) and after.same(a, b) { before.same(a, b) }
  }
}

// No record is parted, no declaration changes, and only records with a source on the page grow.
pub spec fn changes_only_page(after: Groups, before: Groups, page: [Pair]) -> Bool {
  every x: Text, y: Text {
    after.declared(x, y) == before.declared(x, y)
      and if after.same(x, y) != before.same(x, y) {
        after.same(x, y) and any pair in page { before.same(x, pair.a) or before.same(x, pair.b) }
      }
  }
}

proof fn join_stays_on_page(start: Groups, middle: Groups, end: Groups, page: [Pair], at: Size) {
  require at < page.size
  claim if changes_only_page(middle, start, page)
      and is_outcome(end, middle, [:join(page[at].a, page[at].b)]) {
    changes_only_page(end, start, page)
  }
}

// It has the earlier decisions, and then only joins of pairs on the page that weren't settled.
spec fn Transaction.adds_open_pairs_to(self, earlier: Transaction, page: [Pair]) -> Bool {
  kept = earlier.decisions.size
  kept <= @decisions.size
    and @decisions[..kept] == earlier.decisions
    and every i in kept..@decisions.size {
      any pair in page {
        @decisions[i] == :join(pair.a, pair.b)
          and not earlier.draft.groups.same(pair.a, pair.b)
          and not earlier.draft.groups.clash(pair.a, pair.b)
      }
    }
}

// Tries a decision on the draft. One that's refused leaves the transaction as it was.
fn Transaction.decide(edit self, decision: Decision) {
  claim if fails { identical(self, old self) }
  claim if succeeds { @decisions == old @decisions + [decision] }
  claim if old @draft.groups.is_valid() and succeeds {
    @draft.groups.is_valid() and is_outcome(@draft.groups, old @draft.groups, [decision])
  }

  weight = @weight + decision.weight(@draft.groups)
  if weight > max_weight { fail Rejection.transaction_full }
  decision.apply(edit @draft, @reviewer)
  @decisions.push(decision)
  @weight = weight
}

// ## Committing

// Each decision worked on the draft, so one that fails now has met another reviewer's. The earlier
// ones will have been applied, so discard `state` after a failure.
pub fn Transaction.commit(self, edit state: State, dropped: Dropped) {
  // No declaration is dropped on the way, so the rule in `State.rules` covers each one from now on.
  claim if succeeds {
    every decision in @decisions {
      if decision is :differ(a, b) { state.groups.declared(a, b) }
    }
  }

  // It makes all of its decisions, and changes no record or declaration in any other way.
  claim if old state.groups.is_valid() and succeeds {
    state.groups.is_valid() and is_outcome(state.groups, old state.groups, @decisions)
  }

  // It undoes nothing that was committed after it began.
  claim if old state.groups.is_valid() and succeeds {
    keeps_missed_decisions(state.groups, old state, @begun())
  }

  // Nor do those commits undo its own separations.
  claim if succeeds {
    every decision in @decisions {
      if decision is :separate(ids) { @stay_apart(state.groups, ids) }
    }
  }

  // A record in which ACCEPT made a join only brings a dropped DIFFER's sources together if the
  // reviewer has seen them together.
  claim if succeeds {
    every a: Text, b: Text {
      if dropped.has((a, b)) and @has_accepted_join(state.groups, a) and state.groups.same(a, b) {
        (old state).groups.same(a, b) or @draft.groups.same(a, b)
      }
    }
  }

  // It keeps the rules in `State.rules`.
  claim if old state.is_valid() { state.is_valid() }
  claim if old state.groups.is_valid() and succeeds { state.has_history_since(old state) }
  claim if old state.groups.is_valid() and succeeds { state.has_noted_changes_since(old state) }

  // The history gains just these decisions, for the transactions that are still open.
  claim if succeeds { has_recorded(state.history, old state.history, @decisions) }

  held = @held_apart(state.groups, dropped)
  for index, decision in @decisions {
    invariant if old state.groups.is_valid() {
      state.groups.is_valid() and is_outcome(state.groups, old state.groups, @decisions[..index])
    }

    invariant if old state.groups.is_valid() {
      every x: Text, y: Text {
        if (old state).groups.same(x, y) and not state.groups.same(x, y) {
          any earlier in @decisions[..index] { earlier.separates(x) }
        }
      }
    }

    invariant if old state.groups.is_valid() {
      keeps_missed_decisions(state.groups, old state, @begun())
    }

    invariant if old state.groups.is_valid() { state.has_noted_changes_since(old state) }

    spec before = state
    {
      @check_against(state, decision)
      decision.apply(edit state, @reviewer)
    } catch reason {
      fail Rejection.conflict(index + 1, reason)
    }

    proof outcomes_add_up(old state.groups, before.groups, state.groups, @decisions, index)
    proof noted_changes_add_up(old state, before, state)
  }

  // These wait for the end, since the reviewer may have joined some of the sources again.
  for index, decision in @decisions {
    if decision is :separate(ids) {
      @check_still_apart(state.groups, ids) catch reason {
        fail Rejection.conflict(index + 1, reason)
      }
    }
  }

  @check_accepted(state.groups, held)

  // This comes last, or the transaction would conflict with itself.
  @record_in(edit state.history)
}

// A source that's been joined since that commit keeps its whole record, and no two sources that
// have been separated since then are brought together.
spec fn keeps_missed_decisions(after: Groups, before: State, begun: Int) -> Bool {
  every x: Text, y: Text {
    if before.groups.same(x, y) {
      if before.history.joined_since(begun, x) { after.same(x, y) }
    } else {
      if before.history.separated_since(begun, x) and before.history.separated_since(begun, y) {
        not after.same(x, y)
      }
    }
  }
}

// These sources are only together if the reviewer has seen them together in the draft.
spec fn Transaction.stay_apart(self, groups: Groups, ids: [Text]) -> Bool {
  every x in ids {
    every y in ids {
      if groups.same(x, y) { @draft.groups.same(x, y) }
    }
  }
}

spec fn has_recorded(after: History, before: History, made: [Decision]) -> Bool {
  after.last_commit == before.last_commit + 1 and every begun: Int, id: Text {
    if begun <= before.last_commit {
      after.joined_since(begun, id)
          == (before.joined_since(begun, id) or any decision in made { decision.joins(id) })
        and after.separated_since(begun, id)
          == (before.separated_since(begun, id) or any decision in made { decision.separates(id) })
    }
  }
}

// Whether the record of id holds a source that's been separated since that commit.
spec fn holds_separated(state: State, begun: Int, id: Text) -> Bool {
  any x: Text {
    state.groups.same(x, id) and state.history.separated_since(begun, x)
  }
}

// Finds the contradictions that `apply` wouldn't, since it can always redo or undo a merge.
fn Transaction.check_against(self, state: State, decision: Decision) {
  claim if state.groups.is_valid() {
    fails == match decision {
      :join(a, b) => state.history.separated_since(@begun(), a)
        or state.history.separated_since(@begun(), b)
        or (not state.groups.same(a, b)
          and holds_separated(state, @begun(), a)
          and holds_separated(state, @begun(), b))
      :separate(ids) => any id in ids { state.history.joined_since(@begun(), id) }
      :differ(_, _) => false
    }
  }

  begun = @begun()
  match decision {
    :join(a, b) => {
      state.history.check_not_separated_since(begun, [a, b])
      check_no_reunion(state, begun, a, b)
    }
    :separate(ids) => state.history.check_not_joined_since(begun, ids)
    :differ(_, _) => {}
  }
}

// A separated source may since have been joined to a, and another to b. The history doesn't say
// whether the two came from one record, so any two count.
fn check_no_reunion(state: State, begun: Int, a: Text, b: Text) {
  if state.groups.are_together(a, b) { return }
  (near, far) = state.groups.smaller_first(a, b)
  if state.groups.members(near).any(id => state.history.is_separated_since(begun, id)) {
    state.history.check_not_separated_since(begun, state.groups.members(far))
  }
}

// The reviewer may have joined two separated sources to records that another has since merged.
fn Transaction.check_still_apart(self, groups: Groups, ids: [Text]) {
  claim succeeds == @stay_apart(groups, ids)

  var first_by_leader = Map<Text, Text>()
  for done, id in ids {
    invariant every x in ids[..done] {
      first_by_leader.get(groups.leader_of(x)) is some(met) and @draft.groups.same(met, x)
    }

    invariant every leader, met in first_by_leader {
      ids.has(met) and groups.leader_of(met) == leader
    }

    first = first_by_leader.get_or_insert(groups.leader(id), id)
    if not @draft.groups.are_together(first, id) { fail Rejection.reunited(first, id) }
  }
}

spec fn Transaction.has_accepted_join(self, groups: Groups, id: Text) -> Bool {
  any join in @accepted { groups.same(join.source, id) }
}

// The dropped DIFFERs whose sources nobody has joined, either in the saved data or in the draft.
fn Transaction.held_apart(self, saved: Groups, dropped: Dropped) -> List<(Text, Text)> {
  claim @accepted.is_empty() or every a: Text, b: Text {
    result.has((a, b))
      == (dropped.has((a, b)) and not saved.same(a, b) and not @draft.groups.same(a, b))
  }

  if @accepted.is_empty() { return [] }  // There's nothing to check, so other writers needn't wait.
  apart_in(saved, apart_in(@draft.groups, dropped.keys()))
}

// A join that another reviewer has made since BEGIN may complete a chain that ACCEPT couldn't see.
fn Transaction.check_accepted(self, groups: Groups, held: [(Text, Text)]) {
  claim fails == any pair in held {
    groups.same(pair.0, pair.1) and @has_accepted_join(groups, pair.0)
  }

  last_by_leader = Map.of(@accepted, join => (groups.leader(join.source), join.number))
  for (a, b) in held {
    if groups.are_together(a, b) and last_by_leader.get(groups.leader(a)) is some(number) {
      fail Rejection.conflict(number, :differ_dropped(a, b))
    }
  }
}

fn Transaction.record_in(self, edit history: History) {
  claim has_recorded(history, old history, @decisions)

  var joined = List<Text>(), separated = List<Text>()
  for done, decision in @decisions {
    invariant every id: Text {
      joined.has(id) == (any earlier in @decisions[..done] { earlier.joins(id) })
        and separated.has(id) == (any earlier in @decisions[..done] { earlier.separates(id) })
    }

    match decision {
      :join(a, b) => joined.extend([a, b])
      :separate(ids) => separated.extend(ids)
      :differ(_, _) => {}
    }
  }

  history.record(@reviewer, joined, separated)
}

// ## What another reviewer can rely on
//
// In each, their commit took the data from `was` to `theirs`, at some time after mine began. Any
// number of changes later it was `now`, and my commit took its records to `mine`.

// Sources that they parted are only together again if someone else had joined them before me.
pub proof fn separation_is_never_undone(
  begun: Int,
  was: State,
  theirs: State,
  now: State,
  mine: Groups,
) {
  require begun <= was.history.last_commit
  require theirs.has_history_since(was) and now.has_history_since(theirs)
  require keeps_missed_decisions(mine, now, begun)
  claim every x: Text, y: Text {
    if was.groups.same(x, y) and not theirs.groups.same(x, y) and mine.same(x, y) {
      now.groups.same(x, y)
    }
  }
}

// Sources that they joined are only apart again if someone else had separated them before me.
pub proof fn join_is_never_undone(
  begun: Int,
  was: State,
  made: [Decision],
  theirs: State,
  now: State,
  mine: Groups,
) {
  require begun <= was.history.last_commit
  require has_recorded(theirs.history, was.history, made) and now.has_history_since(theirs)
  require keeps_missed_decisions(mine, now, begun)
  claim every decision in made {
    if decision is :join(a, b) and now.groups.same(a, b) { mine.same(a, b) }
  }
}
