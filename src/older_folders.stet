// Data folders that a build from before exports wrote, or may yet write.
//
// Such a build notes no changes, so its folder opens at the first mark, whatever it holds. That
// build also opens any folder that's still at the first mark, and refuses one at a later mark. So
// the first mark, unlike the others, doesn't stand for one version of the data. Two things keep the
// owner's copy right all the same:
// - An export from the first mark lists every record.
// - As the server starts, it moves a folder that has sources past the first mark. From then on its
//   exports of changes are short, and the earlier builds can't change it.
import server/rules
import ./changes { Changes, first_mark }
import ./state { database, State }

// Whether the data may have changed since that mark without anything being noted.
pub fn may_have_unnoted_changes(since: Size) -> Bool { since <= first_mark }

// This build would have noted the import of those sources.
pub fn is_from_before_exports(saved: State) -> Bool {
  saved.changes.mark == first_mark and saved.source_count() > 0
}

pub fn pass_first_mark(edit noted: Changes) {
  claim noted.mark > first_mark and noted.only_advances(old noted)

  noted.advance_to(first_mark + 1)
}

// If this can't be saved, the server carries on at the first mark, and its exports are just longer.
pub fn mark_at_start() {
  if not is_from_before_exports(database.state()) { return }
  database.change(rules.no_caller(), (saved, _) => pass_first_mark(edit saved.changes)) catch e {
    Log.line("can't mark the data from before exports: {e}")
  }
}
