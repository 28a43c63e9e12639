// Compares exports with a slow model that has no marks: it keeps every event in a list.
import sim
import ./changes { Changes }
import ./review { DroppedDiffers, Transaction }
import ./samples { sample, today }

// One id begins with another, which a walk by key mustn't skip.
const all_ids: List<Text> = ["a", "a1", "b", "c", "d", "e"]
const all_systems: List<Text> = ["billing", "crm", "shop"]

type Event = touched(ids: List<Text>) | trusted(system: Text)

// The owner's copy of the list, and how many events there had been when it was taken.
type Taken { mark: Size, event_count: Size, records: List<Combined> }

// The saved data, and everything that has happened to it.
type Timeline { saved: State, events: List<Event> = [] }

fn Timeline.new() -> Timeline {
  var saved = State.new()
  for system in all_systems { saved.set_trust(system, 1) }
  Timeline { saved }
}

fn Timeline.change_at_random(edit self) {
  match Sim.below(6) {
    0 | 1 => @import_at_random()
    2 => @trust_at_random()
    else => @review_at_random()
  }
}

fn Timeline.import_at_random(edit self) {
  id = sim.one_of(all_ids)
  source = sample(id, "Pat {id}", system: sim.one_of(all_systems))
  added = @saved.add_sources([source], today) catch :id_taken(_) { 0 }
  if added == 1 { @events.push(:touched([id])) }
}

fn Timeline.trust_at_random(edit self) {
  (system, trust) = (sim.one_of(all_systems), Sim.below(3))
  if @saved.trust_levels().get(system) != trust { @events.push(:trusted(system)) }
  @saved.set_trust(system, trust)
}

fn Timeline.review_at_random(edit self) {
  var transaction = Transaction("ann", copy @saved), events = List<Event>()
  for _ in 0..=Sim.below(3) {
    before = shown_records(transaction.draft)
    (a, b) = (sim.one_of(all_ids), sim.one_of(all_ids))
    {
      match Sim.below(8) {
        0 => transaction.differ(a, b)
        1 | 2 => _ = transaction.separate(a)
        else => transaction.join(a, b)
      }
    } catch _ {}  // Many of these are refused.

    after = shown_records(transaction.draft)
    for record in before {
      if not after.has(record) { events.push(:touched(record.sources.map(id => Text(id)))) }
    }
  }

  if Sim.below(5) == 0 { return }  // It's rolled back.
  transaction.commit(edit @saved, DroppedDiffers())
  @events.append(events)
}

// The way to get the list before exports: show every id, and drop the repeats.
fn shown_records(state: State) -> List<Combined> {
  var records = List<Combined>()
  for id in all_ids {
    record = state.record_of(id) catch :no_source(_) { continue }
    records.push_unique(record)
  }

  records
}

fn Timeline.counts_for(self, event: Event, record: Combined) -> Bool {
  match event {
    :touched(ids) => record.sources.any(id => ids.has(id))
    :trusted(system) =>
      record.sources.size > 1 and record.sources.any(id => @saved.source(id).system == system)
  }
}

// Reads an export to its end, asking for any number of records at a time.
fn Timeline.exported(self, since: Size) -> List<Combined> {
  var export = Export(copy @saved, since), records = List<Combined>()
  loop {
    count = 1 + Sim.below(3)
    next = export.next_records(count)
    expect next.size <= count
    export.pass(next)
    records.extend(next)
    if next.size < count { break }
  }

  expect export.next_records(1) == []
  records
}

fn Timeline.expect_to_update(self, earlier: Taken, whole: List<Combined>) {
  listed = @exported(earlier.mark)
  events = @events[earlier.event_count..]
  changed = whole.filter(record => events.any(event => @counts_for(event, record)))
  expect listed == if earlier.mark == 1 { whole } else { changed }

  // The owner's nightly routine, which doesn't depend on the rule for what has changed.
  replaced = listed.flat_map(record => record.sources)
  kept = earlier.records.filter(record => not record.sources.any(id => replaced.has(id)))
  expect (kept + listed).sorted_by(record => record.sources[0][..]) == whole
}

// Takes one more copy, and checks that each so far can be brought up to date.
fn Timeline.update_copies(self, edit copies: List<Taken>) {
  records = @exported(0)
  expect records == shown_records(@saved)
  copies.push(Taken { mark: @saved.changes.mark, event_count: @events.size, records })
  for earlier in copies { @expect_to_update(earlier, records) }
}

test "the changes since any earlier mark agree with the model, and bring that copy up to date" {
  simulate(() => {
    var timeline = Timeline(), copies = List<Taken>()
    for _ in 0..40 {
      timeline.change_at_random()
      timeline.update_copies(edit copies)
    }
  })
}

// A build from before exports notes nothing, and only opens data in which nothing has been noted.
fn Timeline.go_back_a_version(edit self) {
  if @saved.changes.mark > 1 { return }
  for _ in 0..Sim.below(12) { @change_at_random() }
  @saved.changes = Changes.new()
}

test "going back to a build from before exports, any number of times, leaves no copy stale" {
  simulate(() => {
    var timeline = Timeline(), copies = List<Taken>()
    for _ in 0..8 {
      timeline.go_back_a_version()

      // This is how main starts, unless the disk fails.
      if older_folders.is_from_before_exports(timeline.saved) and Sim.below(3) == 0 {
        older_folders.pass_first_mark(edit timeline.saved.changes)
      }

      timeline.update_copies(edit copies)
      if Sim.below(3) == 0 { timeline.change_at_random() }
      timeline.update_copies(edit copies)
    }
  })
}
