// An export lists the records of one snapshot of the saved data, a few at a time. A record goes by
// its lowest source id, which also gives the order.
import ./combined { Combined }
import ./older_folders { may_have_unnoted_changes }
import ./protocol { ReplySize }
import ./rejection { Rejection }
import ./state { State }

// A whole export walks the sources as it goes, so it needs no list of its own.
type Scope = whole | changed(ids: List<Text>)

pub type Export { snapshot: State, scope: Scope, passed: Text? = none }

// Lists the records that have changed since that mark, or every record for 0.
pub fn Export.new(take snapshot: State, since: Size) -> Export {
  if since > snapshot.changes.mark { fail Rejection.no_mark(snapshot.changes.mark) }
  if since == 0 or may_have_unnoted_changes(since) { return Export { snapshot, scope: :whole } }
  ids = snapshot.changed_record_ids(since)
  Export { snapshot, scope: :changed(ids) }
}

// These come again until they're passed.
pub fn Export.next_records(self, count: ReplySize) -> List<Combined> {
  @next_ids(count).map(id => @snapshot.record_of(id))
}

fn Export.next_ids(self, count: ReplySize) -> List<Text> {
  match @scope {
    :whole => @snapshot.record_ids_after(@passed, count)
    :changed(ids) => {
      start = ids.partition_point(id => @passed is some(last) and id <= last)
      ids[start..].first_items(count)
    }
  }
}

pub fn Export.pass(edit self, records: [Combined]) {
  if records.last() is some(last) {
    @passed = last.sources[0]
  } else {
    // The connection may stay for days, so let go of the old rows.
    self = Export { snapshot: State.new(), scope: :whole }
  }
}
