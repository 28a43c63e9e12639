// Compares interleaved transactions with a slow model that has no leaders and no stamps.
import sim
import ./samples { blank_samples, state_with }

const ids: List<Text> = ["a", "b", "c", "d", "e"]

fn new_state() -> State { state_with(blank_samples(ids)) }

fn dropped_of(differs: [(Text, Text)]) -> DroppedDiffers {
  DroppedDiffers { sources: Set.of(differs) }
}

// Like the store, this keeps the edits only if the commit succeeds.
fn try_commit(edit state: State, transaction: Transaction, dropped: [(Text, Text)] = []) -> Bool {
  var changed = copy state
  transaction.commit(edit changed, dropped_of(dropped)) catch _ { return false }
  state = changed
  true
}

type Action = joined(Text, Text) | declared(Text, Text) | separated(List<Text>)

// A record is whatever a chain of merges reaches.
type Model { merges: List<(Text, Text)> = [], declared: List<(Text, Text)> = [] }

fn Model.record(self, id: Text) -> List<Text> {
  var reached = Set.of([id])
  for _ in ids {
    for (a, b) in @merges {
      if reached.has(a) or reached.has(b) { reached.extend([a, b]) }
    }
  }

  reached.keys().sorted()
}

// Returns none if the action would leave a declared pair together.
fn Model.after(self, action: Action) -> Model? {
  var next = copy self
  match action {
    :joined(a, b) => next.merges.push((a, b))
    :declared(a, b) => next.declared.push((a, b))
    :separated(sources) => next.merges.retain(((a, _)) => not sources.has(a))
  }

  if next.declared.any(((a, b)) => next.record(a).has(b)) { none } else { next }
}

fn are_opposed(one: Action, other: Action) -> Bool {
  match (one, other) {
    (:joined(a, b), :separated(sources)) | (:separated(sources), :joined(a, b)) =>
      sources.has(a) or sources.has(b)
    else => false
  }
}

// An open transaction beside its model.
type Trial {
  real: Transaction,
  view: Model,
  actions: List<Action> = [],
  missed: List<Action> = [],  // what others have committed since it began
  dropped: List<(Text, Text)> = [],
  accepted: List<Text> = [],  // a source of each join that ACCEPT made
}

fn Trial.decide_at_random(edit self) {
  (a, b) = (sim.one_of(ids), sim.one_of(ids))
  match Sim.below(6) {
    0 => @decide(:declared(a, b))
    1 | 2 => @decide(:separated([a] + @view.record(a).filter(other => other != a)))
    else => @decide(:joined(a, b))
  }
}

// A separation is asked for by the first of its sources.
fn Trial.decide(edit self, action: Action) {
  was_accepted = {
    match action {
      :joined(a, b) => @real.join(a, b)
      :declared(a, b) => @real.differ(a, b)
      :separated(sources) => {
        restored = @real.separate(sources[0])
        expect restored.map(source => source.id) == sources.sorted()
      }
    }

    true
  } catch _ {
    false
  }

  expected = if action is :separated(sources) and sources.size == 1 {
    none
  } else {
    @view.after(action)
  }

  expect was_accepted == (expected is not none)
  @view = expected else return
  @actions.push(action)
}

// Returns none if the commit should be refused.
fn Trial.model_commit(self, saved: Model) -> Model? {
  var next = copy saved
  for action in @actions {
    if @missed.any(other => are_opposed(action, other)) { return none }
    if action is :joined(a, b) and not next.record(a).has(b) {
      if @missed_separation_in(next.record(a)) and @missed_separation_in(next.record(b)) {
        return none
      }
    }

    next = try next.after(action)
  }

  for action in @actions {
    :separated(sources) = action else continue
    for a in sources {
      if next.record(a).any(b => sources.has(b) and not @view.record(a).has(b)) { return none }
    }
  }

  for (a, b) in @dropped {
    is_unseen = next.record(a).has(b) and not saved.record(a).has(b) and not @view.record(a).has(b)
    if is_unseen and @accepted.any(id => next.record(a).has(id)) { return none }
  }

  next
}

fn Trial.missed_separation_in(self, record: [Text]) -> Bool {
  @missed.any(other => other is :separated(sources) and sources.any(id => record.has(id)))
}

// This doesn't use the rule for conflicts, but says what a reviewer would object to.
fn Trial.expect_no_harm(self, before: State, after: State) {
  for action in @missed {
    match action {
      :joined(a, b) => if are_together(before, a, b) { expect are_together(after, a, b) }
      :separated(sources) => expect_still_apart(sources, before, after)
      :declared(a, b) => expect not are_together(after, a, b)
    }
  }

  for action in @actions {
    match action {
      :joined(a, _) => for b in @view.record(a) { expect are_together(after, a, b) }
      :separated(sources) => expect_still_apart(sources, @real.draft, after)
      :declared(a, b) => expect not are_together(after, a, b)
    }
  }
}

fn expect_still_apart(sources: [Text], before: State, after: State) {
  for a in sources {
    for b in sources {
      if not are_together(before, a, b) { expect not are_together(after, a, b) }
    }
  }
}

fn are_together(state: State, a: Text, b: Text) -> Bool { state.record_of(a).sources.has(b) }

fn expect_same_records(state: State, model: Model) {
  for id in ids { expect state.record_of(id).sources == model.record(id) }
}

// The saved data beside its model, and each reviewer's open transaction.
type Team { state: State, saved: Model, trials: List<Trial> }

fn Team.new(count: Size) -> Team {
  state = new_state()
  trial = Trial { real: Transaction("ann", copy state), view: Model {} }
  Team { state, saved: Model {}, trials: List.filled(count, trial) }
}

fn Team.begin(edit self, turn: Size) {
  @trials[turn] = Trial { real: Transaction("ann", copy @state), view: @saved }
}

fn Team.commit(edit self, turn: Size) {
  before = copy @state
  expected = @trials[turn].model_commit(@saved)
  expect try_commit(edit @state, @trials[turn].real, @trials[turn].dropped)
    == (expected is not none)
  if expected is some(next) {
    @trials[turn].expect_no_harm(before, @state)
    @saved = next
    actions = @trials[turn].actions
    for edit trial in @trials { trial.missed.extend(actions) }
  }

  expect_same_records(@state, @saved)
  @begin(turn)
}

test "three reviewers' interleaved transactions agree with the model" {
  simulate(() => {
    var team = Team(3)
    for _ in 0..80 {
      turn = Sim.below(3)
      if Sim.below(3) > 0 {
        team.trials[turn].decide_at_random()
        expect_same_records(team.trials[turn].real.draft, team.trials[turn].view)
      } else {
        team.commit(turn)
      }
    }
  })
}

// Each way to go on from a trial by one join or separation that changes the records of a to d.
fn Trial.next_trials(self) -> List<Trial> {
  var actions = List<Action>()
  for i, a in ids[..4] {
    record = @view.record(a)
    if record.size > 1 and record[0] == a { actions.push(:separated(record)) }
    for b in ids[i + 1..4] {
      if not record.has(b) { actions.push(:joined(a, b)) }
    }
  }

  actions.map(action => {
    var next = copy self
    next.decide(action)
    next
  })
}

// Random steps seldom separate a record and then reach both of its halves by other sources.
test "every transaction of up to three decisions agrees with the model beside every single one" {
  var start = Team(2)
  for (a, b) in each<List<(Text, Text)>>(
    [("a", "b")],
    [("a", "b"), ("c", "d")],
    [("a", "b"), ("b", "c")],
  ) {
    start.trials[0].decide(:joined(a, b))
  }

  start.commit(0)
  start.begin(1)

  first = each(0, 1)
  ones = start.trials[0].next_trials()
  twos = ones.flat_map(trial => trial.next_trials())
  threes = twos.flat_map(trial => trial.next_trials())
  for long in (copy ones) + twos + threes {
    for short in ones {
      var team = Team { ..copy start, trials: [copy long, copy short] }
      team.commit(first)
      team.commit(1 - first)
    }
  }
}

test "a full transaction refuses more decisions, and can still be committed" {
  var state = new_state()
  var transaction = Transaction("ann", copy state)
  for _ in 0..9_997 { transaction.differ("d", "e") }
  transaction.join("a", "b")
  transaction.join("a", "c")
  expect transaction.separate("a") fails :transaction_full
  transaction.differ("a", "e")
  expect transaction.differ("a", "d") fails :transaction_full
  expect try_commit(edit state, transaction) and are_together(state, "b", "c")
}

// ## Accepting a page

fn pair_of(a: Text, b: Text) -> Pair { Pair { shortfall: 0, a, b } }

fn Trial.accept(edit self, pairs: [Pair]) {
  dropped = dropped_of(@dropped)
  var view = copy @view, joins = List<Action>(), sources = List<Text>()
  for pair in pairs {
    action = Action.joined(pair.a, pair.b)
    if @view.after(action) is none or view.record(pair.a).has(pair.b) { continue }
    view = view.after(action) else {
      expect @real.after_accepting(pairs, dropped) fails :different(_)
      return
    }

    for (a, b) in @dropped {
      if view.record(a).has(b) and not @view.record(a).has(b) {
        expect @real.after_accepting(pairs, dropped) fails :differ_dropped(a, b)
        return
      }
    }

    joins.push(action)
    sources.push(pair.a)
  }

  accepted = @real.after_accepting(pairs, dropped)
  for id in ids {
    record = @view.record(id)
    if not pairs.any(pair => record.has(pair.a) or record.has(pair.b)) {
      expect accepted.draft.record_of(id) == @real.draft.record_of(id)
    }
  }

  @real = accepted
  @view = view
  @actions.extend(joins)
  @accepted.extend(sources)
  expect @real.decision_count() == @actions.size
}

test "pages that are accepted among other decisions and commits agree with the model" {
  dropped = each<List<(Text, Text)>>([], [("a", "b")], [("c", "a"), ("d", "e")])
  simulate(() => {
    var team = Team(2)
    for _ in 0..30 {
      turn = Sim.below(2)
      team.trials[0].dropped = dropped
      match Sim.below(4) {
        0 => team.commit(turn)
        1 => {
          pairs = List.filled_by(Sim.below(5), _ => pair_of(sim.one_of(ids), sim.one_of(ids)))
          team.trials[turn].accept(pairs)
        }
        else => team.trials[turn].decide_at_random()
      }

      expect_same_records(team.trials[turn].real.draft, team.trials[turn].view)
    }
  })
}

test "a page's joins have to fit by weight, and a pair that's passed over weighs nothing" {
  var transaction = Transaction("ann", new_state())
  for _ in 0..9_997 { transaction.differ("d", "e") }
  heavy = [pair_of("a", "b"), pair_of("c", "d"), pair_of("a", "c")]
  expect transaction.after_accepting(heavy, dropped_of([])) fails :transaction_full

  light = [pair_of("a", "b"), pair_of("a", "c"), pair_of("c", "d")]
  full = transaction.after_accepting(light + [pair_of("b", "c"), pair_of("d", "e")], dropped_of([]))
  expect full.decision_count() == 10_000
  expect full.after_accepting(heavy, dropped_of([])).decision_count() == 10_000
}

test "for one pair, a dropped DIFFER is the last reason to refuse a page" {
  var transaction = Transaction("ann", new_state())
  pairs = [pair_of("a", "b"), pair_of("a", "c")]
  transaction.differ("b", "c")
  expect transaction.after_accepting(pairs, dropped_of([("a", "c")])) fails :different(_)
  expect transaction.after_accepting(pairs, dropped_of([("b", "a")])) fails :differ_dropped(
    "b",
    "a",
  )

  for _ in 0..9_999 { transaction.differ("d", "e") }
  expect transaction.after_accepting(pairs, dropped_of([("a", "b")])) fails :transaction_full
}

test "a commit may chain a dropped DIFFER's sources, unless it's by ACCEPT and nobody saw it" {
  var team = Team(2)
  team.trials[0].dropped = [("b", "c")]
  team.trials[1].decide(:joined("a", "c"))
  how = each("accepted", "by hand", "she joined them", "he joined them", "elsewhere")
  match how {
    "by hand" | "elsewhere" => team.trials[0].decide(:joined("a", "b"))
    else => team.trials[0].accept([pair_of("a", "b")])
  }

  match how {
    "she joined them" => team.trials[0].decide(:joined("b", "c"))
    "he joined them" => team.trials[1].decide(:joined("b", "c"))
    "elsewhere" => team.trials[0].accept([pair_of("d", "e")])
    else => {}
  }

  team.commit(1)
  team.commit(0)
  expect are_together(team.state, "b", "c") == (how != "accepted")
}
