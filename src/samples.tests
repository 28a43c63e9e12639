// Sources and states for the tests of any module.
import time
import ./sources { Source, SourceId, SystemName, Value }
import ./state { State }

pub const today = time.Date { year: 2020, month: 1, day: 1 }

// It was updated today, unless it's given a date.
pub fn sample(
  id: SourceId,
  name: Value? = none,
  address: Value? = none,
  phone: Value? = none,
  email: Value? = none,
  system: SystemName = "crm",
  updated: Str? = none,
) -> Source {
  date = if updated is some(text) {
    time.Date.parse(text) else panic("the date is valid")
  } else {
    today
  }

  Source { id, system, updated: date, name, address, phone, email }
}

// Sources with these ids and no fields.
pub fn blank_samples(ids: [Text]) -> List<Source> { ids.map(id => sample(id)) }

// A state that has imported these sources from the CRM, whose trust is 50.
pub fn state_with(batch: [Source]) -> State {
  var state = State.new()
  state.set_trust("crm", 50)
  _ = state.add_sources(batch, today)
  state
}
