// The stored data, and the rules that every change to it has to follow. This file also registers
// systems, imports sources and looks up records. listing.stet picks the records for an export.
part listing

import time
import server/saved_state
import server/store
import ./changes { Changes }
import ./combined { Combined, is_best, Member }
import ./groups { Groups }
import ./history { History }
import ./pairs { Found, PairTable, SourceTable }
import ./rejection { Rejection }
import ./sources { Source, System, SystemName, Trust }

pub type State {
  systems: store.Table<Text, System> = store.Table(),
  sources: SourceTable = store.Table(),
  pub readonly pairs: PairTable = store.Table(),
  pub groups: Groups = Groups.new(),
  pub history: History = History.new(),
  pub changes: Changes = Changes.new(),
}

pub State is store.Tables

pub fn State.new() -> State { State {} }

pub const database = saved_state.Database<State>.new()

pub State is saved_state.Stored {
  // This runs after every change, and nothing is saved if a rule is broken.
  fn rules(before: State, after: State, edit tx: saved_state.Tx) {
    sources_are_fixed = after.sources.all_old_rows(before.sources, _ => false)
    kept_sources = tx.keeps_rule("a source is never changed or removed", sources_are_fixed)
    proved require kept_sources

    // No change brings together two sources that were declared different, or forgets that they
    // were.
    if not tx.skips_proof {
      proved require if before.groups.is_valid() {
        after.groups.is_valid() and after.groups.keeps_declarations_of(before.groups)
      }

      proved require if before.is_valid() { after.is_valid() }

      // Commits find their conflicts in the history, so no change may go around it.
      proved require if before.groups.is_valid() { after.has_history_since(before) }

      // Nor may it be hidden from the next export.
      proved require if before.is_valid() { after.has_noted_changes_since(before) }
    }
  }
}

// The history has forgotten nothing, and has each source that's been parted from another. The
// records only change in a commit.
pub spec fn State.has_history_since(self, earlier: State) -> Bool {
  @history.remembers(earlier.history) and every x: Text, y: Text {
    if earlier.groups.same(x, y) != @groups.same(x, y) {
      @history.last_commit > earlier.history.last_commit
        and (@groups.same(x, y) or @history.separated_since(earlier.history.last_commit, x))
    }
  }
}

// So that holds across any number of changes.
pub proof fn history_adds_up(first: State, second: State, third: State) {
  require second.has_history_since(first) and third.has_history_since(second)
  claim third.has_history_since(first)
}

// Each new source, each changed trust and a source of each changed record has been noted since the
// earlier mark.
pub spec fn State.has_noted_changes_since(self, earlier: State) -> Bool {
  opaque
  mark = earlier.changes.mark
  @changes.remembers(earlier.changes)
    and (every id: Text {
      @sources.row(id) == earlier.sources.row(id) or @changes.imported_since(mark, id)
    })
    and (every name: Text {
      if earlier.systems.row(name) is some(system) {
        @systems.row(name) == system or @changes.trusted_since(mark, name)
      }
    })
    and every x: Text, y: Text {
      @groups.same(x, y) == earlier.groups.same(x, y) or @is_regrouped_since(mark, x)
    }
}

pub spec fn State.is_regrouped_since(self, mark: Int, id: Text) -> Bool {
  any member: Text {
    @groups.same(member, id) and @changes.decided_since(mark, member)
  }
}

// That too holds across any number of changes.
pub proof fn noted_changes_add_up(first: State, second: State, third: State) {
  claim if second.has_noted_changes_since(first) and third.has_noted_changes_since(second) {
    third.has_noted_changes_since(first)
  }
}

// Each source is stored under its own id and has a system, and only those sources are merged.
pub spec fn State.is_valid(self) -> Bool {
  @groups.is_valid()
    and (every id: Text {
      if @sources.row(id) is some(source) {
        source.id == id and @systems.row(source.system) is not none
      }
    })
    and every x: Text, y: Text {
      if @groups.same(x, y) and x != y { @has_source(x) }
    }
}

pub proof fn new_state_is_valid() { claim State {}.is_valid() }

// ## Systems

pub fn State.set_trust(edit self, system: SystemName, trust: Trust) {
  claim @systems.row(system)?.trust == trust
  claim @systems.differs_only_at(old @systems, system)
  claim @has_noted_changes_since(old self)

  if @systems.get(system) is some(known) and known.trust != trust { @changes.note_trust(system) }
  @systems.put(system, System { trust })
}

pub fn State.trust_levels(self) -> Map<Text, Trust> {
  Map.of(@systems.all().to_list(), ((name, system)) => (name, system.trust))
}

// ## Sources

pub spec fn State.has_source(self, id: Text) -> Bool { @sources.row(id) is not none }

pub spec fn State.is_imported(self, source: Source) -> Bool { @sources.row(source.id) == source }

pub fn State.source_count(self) -> Size { @sources.size() }

pub fn State.source(self, id: Str) -> Source {
  claim fails == not @has_source(id)
  claim if @is_valid() and succeeds { result.id == id and @is_imported(result) }

  @sources.get(id) else fail Rejection.no_source(id)
}

pub fn State.check_imported(self, ids: [Text]) {
  for id in ids {
    if not @sources.has(id) { fail Rejection.no_source(id) }
  }
}

// Imports a batch, and notes it for exports. Returns how many of its sources were new.
pub fn State.add_sources(edit self, batch: [Source], today: time.Date) -> Int {
  claim if succeeds {
    every source in batch { @is_imported(source) }
  }

  claim if succeeds { @has_noted_changes_since(old self) }

  var added = List<Text>()
  for done, source in batch {
    invariant every earlier in batch[..done] { @is_imported(earlier) }
    invariant every id: Text { @sources.row(id) == (old @sources).row(id) or added.has(id) }

    if @store_without_noting(source, today) { added.push(source.id) }
  }

  if not added.is_empty() { @changes.note_import(added) }
  added.size
}

// Returns false if just this source is here already, so that an import is safe to send again.
// Otherwise the caller has to note it, or exports of changes would miss it.
fn State.store_without_noting(edit self, source: Source, today: time.Date) -> Bool {
  // It's stored just as it came, so a correction under the same id is refused.
  claim if succeeds {
    @is_imported(source) and result == not (old self).has_source(source.id)
  }

  claim if (old self).has_source(source.id) { succeeds == (old self).is_imported(source) }

  if @sources.get(source.id) is some(existing) {
    if existing != source { fail Rejection.id_taken(source.id) }
    return false
  }

  if not @systems.has(source.system) { fail Rejection.no_system(source.system) }

  // A placeholder such as 9999-12-31 would be the most recent forever. A day is allowed for zones.
  if time.days_between(today, source.updated) > 1 { fail Rejection.future_date(source.id) }
  for pair in pairs.find(@sources, source) { @pairs.insert(pair, Found {}) }
  @sources.insert(source.id, source)
  true
}

// ## Combined records

// A source of id's record, as it was imported and with its own system's trust.
spec fn State.is_member(self, member: Member, id: Text) -> Bool {
  @groups.same(member.source.id, id)
    and @is_imported(member.source)
    and @systems.row(member.source.system)?.trust == member.trust
}

pub fn State.record_of(self, id: Str) -> Combined {
  claim if @is_valid() { fails == not @has_source(id) }
  claim if succeeds {
    is_best(result.name, @members(id), :name)
      and is_best(result.address, @members(id), :address)
      and is_best(result.phone, @members(id), :phone)
      and is_best(result.email, @members(id), :email)
  }

  // It lists each of the record's sources once, and no others.
  claim if @is_valid() and succeeds {
    every x: Text {
      (any listed in result.sources { listed == x }) == @groups.same(x, id)
    }
  }

  claim if @is_valid() and succeeds {
    every i in 1..result.sources.size { result.sources[i - 1] < result.sources[i] }
  }

  combined.combine(@members(id))
}

fn State.members(self, id: Str) -> List<Member> {
  claim if @is_valid() and succeeds {
    every member: Member { result.has(member) == @is_member(member, id) }
  }

  @groups.members(id).sorted().map(each => @member(each))
}

fn State.member(self, id: Str) -> Member {
  source = @source(id)
  system = @systems.get(source.system) else panic("a system is never removed")
  Member { source, trust: system.trust }
}
