// Who last joined or separated each source, and when. The groups alone can't show that a merge was
// made and undone again while a transaction was open.
import server/store
import ./rejection { Rejection }

data Stamp { commit: Int, reviewer: Text }

pub type History {
  pub readonly last_commit: Int = 0,  // Commits are numbered from 1.
  joins: store.Table<Text, Stamp> = store.Table(),
  separations: store.Table<Text, Stamp> = store.Table(),
}

pub History is store.Tables

pub fn History.new() -> History { History {} }

// ## What it remembers

pub spec fn History.joined_since(self, commit: Int, id: Text) -> Bool {
  @joins.row(id) is some(stamp) and stamp.commit > commit
}

pub spec fn History.separated_since(self, commit: Int, id: Text) -> Bool {
  @separations.row(id) is some(stamp) and stamp.commit > commit
}

// Nothing is forgotten that a transaction which was open by then could ask about.
pub spec fn History.remembers(self, earlier: History) -> Bool {
  @last_commit >= earlier.last_commit and every begun: Int, id: Text {
    if begun <= earlier.last_commit {
      (not earlier.joined_since(begun, id) or @joined_since(begun, id))
        and (not earlier.separated_since(begun, id) or @separated_since(begun, id))
    }
  }
}

// ## Writing and reading

// Records a commit, given the sources that its joins named and those that it separated.
pub fn History.record(edit self, reviewer: Text, joined: [Text], separated: [Text]) {
  claim @last_commit == old @last_commit + 1
  claim every begun: Int, id: Text {
    if begun <= old @last_commit {
      @joined_since(begun, id) == (joined.has(id) or (old self).joined_since(begun, id))
        and @separated_since(begun, id)
          == (separated.has(id) or (old self).separated_since(begun, id))
    }
  }

  @last_commit += 1
  stamp = Stamp { commit: @last_commit, reviewer }
  for id in joined { @joins.put(id, stamp) }
  for id in separated { @separations.put(id, stamp) }
}

pub fn History.check_not_joined_since(self, commit: Int, ids: [Text]) {
  claim fails == any id in ids { @joined_since(commit, id) }

  for id in ids {
    if @joins.get(id) is some(stamp) and stamp.commit > commit {
      fail Rejection.joined_since(id, stamp.reviewer)
    }
  }
}

pub fn History.is_separated_since(self, commit: Int, id: Text) -> Bool {
  claim result == @separated_since(commit, id)

  @separations.get(id) is some(stamp) and stamp.commit > commit
}

pub fn History.check_not_separated_since(self, commit: Int, ids: [Text]) {
  claim fails == any id in ids { @separated_since(commit, id) }

  for id in ids {
    if @separations.get(id) is some(stamp) and stamp.commit > commit {
      fail Rejection.separated_since(id, stamp.reviewer)
    }
  }
}
