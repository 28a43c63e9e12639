// Who last joined or separated each source, and when. The groups alone can't show that a merge was
// made and undone again while a transaction was open.
import server/store
import ./rejection { Rejection }

data Stamp { commit: Int, reviewer: Text }

pub type History {
  pub readonly last_commit: Int = 0,  // Commits are numbered from 1.
  joins: store.Table<Text, Stamp> = store.Table(),
  separations: store.Table<Text, Stamp> = store.Table(),
}

pub History is store.Tables

pub fn History.new() -> History { History {} }

// Records a commit, given the sources that its joins named and those that it separated.
pub fn History.record(edit self, reviewer: Text, joined: [Text], separated: [Text]) {
  @last_commit += 1
  stamp = Stamp { commit: @last_commit, reviewer }
  for id in joined { @joins.put(id, stamp) }
  for id in separated { @separations.put(id, stamp) }
}

pub fn History.check_not_joined_since(self, commit: Int, ids: [Text]) {
  for id in ids {
    if @joins.get(id) is some(stamp) and stamp.commit > commit {
      fail Rejection.joined_since(id, stamp.reviewer)
    }
  }
}

pub fn History.is_separated_since(self, commit: Int, id: Text) -> Bool {
  @separations.get(id) is some(stamp) and stamp.commit > commit
}

pub fn History.check_not_separated_since(self, commit: Int, ids: [Text]) {
  for id in ids {
    if @separations.get(id) is some(stamp) and stamp.commit > commit {
      fail Rejection.separated_since(id, stamp.reviewer)
    }
  }
}
