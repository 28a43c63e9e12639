// Picks the records that an export lists, each by its lowest source id.
part of state

// ## Every record

spec fn State.is_record_after(self, passed: Text?, id: Text) -> Bool {
  @has_source(id) and @groups.is_lowest(id) and not (passed is some(last) and id <= last)
}

// The lowest source ids of the records that come after that one, in order.
pub fn State.record_ids_after(self, passed: Text?, count: Size) -> List<Text> {
  claim if @groups.is_valid() {
    every id in result { @is_record_after(passed, id) }
  }

  claim result.size <= count and every i in 1..result.size { result[i - 1] < result[i] }

  // A record is only left out if that many come before it.
  claim if @groups.is_valid() {
    every id: Text {
      if @is_record_after(passed, id) and not result.has(id) {
        result.size == count and every listed in result { listed < id }
      }
    }
  }

  var found = List<Text>()
  for row in @sources.all().after(passed) {
    invariant if @groups.is_valid() {
      every x in found { @is_record_after(passed, x) }
    }

    invariant found.size <= count and every i in 1..found.size { found[i - 1] < found[i] }
    invariant every x: Text {
      if _rest.rows_left().has(x) {
        every listed in found { listed < x }
      }
    }

    invariant if @groups.is_valid() {
      every x: Text {
        if @is_record_after(passed, x) { found.has(x) or _rest.rows_left().has(x) }
      }
    }

    if found.size == count { break }
    id = row.key()
    if @groups.lowest(id) == id { found.push(id) }
  }

  found
}

// ## The records that have changed

// Whether an export since that mark has to list id's record.
pub spec fn State.has_changed_since(self, mark: Int, id: Text) -> Bool {
  any member: Text {
    @groups.same(member, id)
      and (@changes.imported_since(mark, member)
        or @changes.decided_since(mark, member)
        or (@groups.is_merged(id) and @has_new_trust(mark, member)))
  }
}

spec fn State.has_new_trust(self, mark: Int, id: Text) -> Bool {
  @sources.row(id) is some(source) and @changes.trusted_since(mark, source.system)
}

// The owner's copy of a record that doesn't count as changed is still right. It has the same
// sources with the same contents, and if there are several to choose from, the same trusts.
pub proof fn unchanged_record_is_never_stale(earlier: State, now: State, id: Text) {
  require earlier.is_valid() and now.has_noted_changes_since(earlier)
  require not now.has_changed_since(earlier.changes.mark, id)
  claim every x: Text { now.groups.same(x, id) == earlier.groups.same(x, id) }
  claim every x: Text {
    if now.groups.same(x, id) { now.sources.row(x) == earlier.sources.row(x) }
  }

  claim if now.groups.is_merged(id) {
    every member: Member { now.is_member(member, id) == earlier.is_member(member, id) }
  }
}

// The owner drops each old record that shares a source with a changed one. That loses no source,
// since all of the others are in changed records too.
pub proof fn dropped_source_is_never_lost(earlier: State, now: State, id: Text, other: Text) {
  require now.has_noted_changes_since(earlier) and earlier.groups.same(id, other)
  require now.has_changed_since(earlier.changes.mark, id)
  claim now.has_changed_since(earlier.changes.mark, other)
}

// The lowest source ids of the records that have changed since that mark, in order.
pub fn State.changed_record_ids(self, mark: Int) -> List<Text> {
  claim if @is_valid() {
    every id: Text {
      result.has(id) == (@groups.is_lowest(id) and @has_changed_since(mark, id))
    }
  }

  claim every i in 1..result.size { result[i - 1] < result[i] }

  changed = @changes.sources_since(mark) + @leaders_with_new_trust(mark)
  var ids = changed.map(id => @groups.lowest(id))
  prove if @is_valid() {
    every id in changed { @has_changed_since(mark, id) }
  }

  prove if @is_valid() {
    every id: Text {
      if @has_changed_since(mark, id) {
        any x in changed { @groups.same(x, id) }
      }
    }
  }

  prove if @is_valid() {
    every id in ids { @groups.is_lowest(id) and @has_changed_since(mark, id) }
  }

  prove if @is_valid() {
    every id: Text {
      if @groups.is_lowest(id) and @has_changed_since(mark, id) { ids.has(id) }
    }
  }

  ids.sort()
  ids.dedup()
  ids
}

// Trust only chooses among a record's sources, so it can't change a source that's on its own.
fn State.leaders_with_new_trust(self, mark: Int) -> List<Text> {
  claim if @is_valid() {
    every id: Text {
      result.has(id)
        == (@groups.is_merged(id)
          and any x: Text { @groups.leader_of(x) == id and @has_new_trust(mark, x) })
    }
  }

  systems = Set.of(@changes.systems_since(mark))
  if systems.is_empty() { return [] }
  @groups.merged_leaders().keys().filter(leader => @draws_on(leader, systems))
}

// Whether id's record has a source from one of those systems.
fn State.draws_on(self, id: Text, systems: Set<Text>) -> Bool {
  claim if @is_valid() {
    result == any x: Text {
      @groups.same(x, id) and @sources.row(x) is some(source) and systems.has(source.system)
    }
  }

  @groups.members(id).any(member => {
    source = @sources.get(member) else panic("only imported sources are merged")
    systems.has(source.system)
  })
}
