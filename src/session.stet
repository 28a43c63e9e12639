// Carries out requests. A write is answered only once it's on disk.
import error
import json
import time
import server/rules
import ./protocol { Request }
import ./rejection { Rejection }
import ./state { database, State }

// Returns the reply.
pub fn run(request: Request) -> Text {
  match request {
    :set_trust(system, trust) => save((state, _) => {
      state.set_trust(system, trust)
      "OK"
    })
    :list_systems => "OK {json.encode(database.state().trust_levels())}"
    :add_sources(batch) => save((state, now) => {
      var added = 0
      for source in batch {
        if state.add_source(source, time.date(now)) { added += 1 }
      }

      "OK {added}"
    })
    :source(id) => "OK {json.encode(database.state().source(id))}"
    :show(id) => "OK {json.encode(database.state().record_of(id))}"
  }
}

// Saves all of the edits that `change` makes, or none if it fails. Returns its reply.
fn save(change: pure fn(edit State, Moment) -> Text fails Rejection uses nothing) -> Text {
  database.change(
    rules.no_caller(),
    (state, tx) => change(edit state, tx.now),
  ) catch error.Error(failure) {
    Log.line("can't save a change: {failure}")
    fail if failure.had_no_effect() { Rejection.not_saved } else { Rejection.maybe_saved }
  }
}
