// An export lists the records of one snapshot of the saved data, a page at a time. A record goes by
// its lowest source id, which also gives the order.
import ./combined { Combined }
import ./state { State }

pub type PageSize = Int where 1 <= it <= 100

pub type Export { snapshot: State, passed: Text? = none }

pub fn Export.new(take snapshot: State) -> Export { Export { snapshot } }

// The next records. They come again until they're passed.
pub fn Export.page(self, count: PageSize) -> List<Combined> {
  @snapshot.record_ids_after(@passed, count).map(id => @snapshot.record_of(id))
}

pub fn Export.pass(edit self, page: [Combined]) {
  if page.last() is some(last) {
    @passed = last.sources[0]
  } else {
    self = Export(State.new())  // The connection may stay for days, so let go of the old rows.
  }
}
