// What a reviewer can decide, and what a list of decisions does to the records.
import ./groups { Groups }
import ./state { State }

// A separation has the sources that the reviewer saw in the record, in order of id.
pub type Decision =
  | join(a: Text, b: Text)
  | differ(a: Text, b: Text)
  | separate(sources: List<Text>)

// ## What decisions mean

// Whether x and y are in one record once the decisions have been made, in order.
pub spec fn together_after(start: Groups, made: [Decision], x: Text, y: Text) -> Bool {
  claim if x == y { result }

  last = made.last() else return start.same(x, y)
  earlier = made[..made.size - 1]
  match last {
    :join(a, b) => together_after(start, earlier, x, y)
      or (together_after(start, earlier, x, a) and together_after(start, earlier, y, b))
      or (together_after(start, earlier, x, b) and together_after(start, earlier, y, a))
    :differ(_, _) => together_after(start, earlier, x, y)
    :separate(ids) => if ids.has(x) or ids.has(y) {
      x == y
    } else {
      together_after(start, earlier, x, y)
    }
  }
}

pub spec fn Decision.joins(self, id: Text) -> Bool { self is :join(a, b) and (id == a or id == b) }
pub spec fn Decision.separates(self, id: Text) -> Bool { self is :separate(ids) and ids.has(id) }

pub spec fn Decision.declares(self, x: Text, y: Text) -> Bool {
  self is :differ(a, b) and ((x == a and y == b) or (x == b and y == a))
}

// The records and the declarations are just what the decisions make of those at the start.
pub spec fn is_outcome(end: Groups, start: Groups, made: [Decision]) -> Bool {
  every x: Text, y: Text {
    end.same(x, y) == together_after(start, made, x, y)
      and end.declared(x, y)
        == (start.declared(x, y) or any decision in made { decision.declares(x, y) })
  }
}

pub proof fn outcomes_add_up(
  start: Groups,
  middle: Groups,
  end: Groups,
  made: [Decision],
  at: Size,
) {
  require at < made.size
  claim if is_outcome(middle, start, made[..at]) and is_outcome(end, middle, [made[at]]) {
    is_outcome(end, start, made[..at + 1])
  }
}

// A join holds, unless a later decision separates one of its sources.
pub proof fn join_is_made(start: Groups, made: [Decision], at: Size, a: Text, b: Text) {
  require at < made.size and made[at] == :join(a, b)
  require every i in at + 1..made.size { not made[i].separates(a) and not made[i].separates(b) }
  claim together_after(start, made, a, b)
}

// A separated source is on its own, unless a later decision joins it.
pub proof fn separation_is_made(start: Groups, made: [Decision], at: Size, id: Text) {
  require at < made.size and made[at].separates(id)
  require every i in at + 1..made.size { not made[i].joins(id) }
  claim every other: Text { together_after(start, made, id, other) == (other == id) }
}

// ## Making them

spec fn Decision.is_refused(self, state: State) -> Bool {
  match self {
    :join(a, b) =>
      not state.has_source(a) or not state.has_source(b) or state.groups.refuses_join(a, b)
    :differ(a, b) => not state.has_source(a) or not state.has_source(b) or state.groups.same(a, b)
    :separate(_) => false
  }
}

// How many sources the decision moves.
pub fn Decision.weight(self, groups: Groups) -> Int {
  match self {
    :join(a, b) => min(groups.size(a), groups.size(b))
    :differ(_, _) => 1
    :separate(ids) => ids.size
  }
}

pub fn Decision.apply(self, edit state: State, reviewer: Str) {
  claim if old state.is_valid() { state.is_valid() }
  claim if old state.groups.is_valid() { state.groups.is_valid() }
  claim if old state.groups.is_valid() and succeeds {
    is_outcome(state.groups, old state.groups, [self])
  }

  claim if old state.groups.is_valid() { state.has_noted_changes_since(old state) }
  claim state.groups.keeps_declarations_of(old state.groups)
  claim if succeeds and self is :differ(a, b) { state.groups.declared(a, b) }
  claim if fails { identical(state, old state) }
  claim if old state.groups.is_valid() { fails == @is_refused(old state) }

  // A separation covers whole records, so it touches no other source.
  claim if old state.groups.is_valid() and succeeds {
    every x: Text, y: Text {
      if (old state).groups.same(x, y) and @separates(x) { @separates(y) }
    }
  }

  match self {
    :join(a, b) => {
      state.check_imported([a, b])
      if state.groups.are_together(a, b) { return }
      state.groups.join(a, b)

      // One source stands for the record, since a separation notes any that leave it.
      state.changes.note_record(a)
    }
    :differ(a, b) => {
      state.check_imported([a, b])
      state.groups.declare_different(a, b, reviewer)
    }
    :separate(ids) => {
      // Another reviewer may have separated the record already. Any other change is a conflict,
      // which has been ruled out by now.
      merged = ids.first_where(id => state.groups.size(id) > 1) else return
      if state.groups.members(merged).sorted() != ids {
        panic("the record is as its reviewer saw it")
      }

      state.groups.separate(merged)
      for id in ids { state.changes.note_record(id) }
    }
  }
}
