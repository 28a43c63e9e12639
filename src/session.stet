// Carries out requests. A write is answered only once it's on disk.
import error
import json
import server/rules
import ./protocol { Request }
import ./rejection { Rejection }
import ./state { database, State }

// Returns the reply.
pub fn run(request: Request) -> Text {
  match request {
    :set_trust(system, trust) => save(state => {
      state.set_trust(system, trust)
      "OK"
    })
    :list_systems => "OK {json.encode(database.state().trust_levels())}"
  }
}

// Saves all of the edits that `change` makes, or none if it fails. Returns its reply.
fn save(change: pure fn(edit State) -> Text fails Rejection uses nothing) -> Text {
  database.change(rules.no_caller(), (state, _) => change(edit state)) catch error.Error(failure) {
    Log.line("can't save a change: {failure}")
    fail if failure.had_no_effect() { Rejection.not_saved } else { Rejection.maybe_saved }
  }
}
