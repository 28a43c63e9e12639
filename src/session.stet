// Carries out one reviewer's requests. A write is answered only once it's on disk.
import cores
import error
import json
import time
import server/rules
import server/saved_state
import ./exports { Export }
import ./offers { Cursor }
import ./paging { Paging }
import ./protocol { ReplySize, Request }
import ./rejection { Rejection }
import ./review { changes_only_page, DroppedDiffers, merges_none_of, Transaction }
import ./state { database, State }

// The connection's task owns this, so a transaction is rolled back when its connection ends.
pub type Session {
  reviewer: Text,
  transaction: Transaction? = none,
  paging: Paging = :no_cursor,
  export: Export? = none,
}

pub fn Session.new(reviewer: Text) -> Session { Session { reviewer } }

// Returns the reply.
pub fn Session.run(edit self, request: Request) -> Text {
  // A trial stays private, since no other request reaches the saved data.
  claim before saved_state.Database.change {
    request is :commit
      or (request is :set_trust(_, _) | :add_sources(_) and old @transaction is none)
  }

  // A write is one change, and is only answered with OK once the store has confirmed it.
  claim saved_state.Database.change.calls.size <= 1
  claim if succeeds and request is :commit | :set_trust(_, _) | :add_sources(_) {
    saved_state.Database.change returned _
  }

  // Only a failed COMMIT drops a DIFFER, which is then remembered for as long as the page is kept.
  claim if succeeds and request is :fetch(_) | :open_cursor(_) {
    @paging.dropped().is_empty()
  } else {
    @paging.page() == (old @paging).page() and every a: Text, b: Text {
      @paging.dropped().has(a, b)
        == ((old @paging).dropped().has(a, b)
          or (request is :commit and fails and @has_dropped(old @transaction, a, b)))
    }
  }

  match request {
    :set_trust(system, trust) => {
      @check_no_transaction()
      save((state, _) => {
        state.set_trust(system, trust)
        "OK"
      })
    }
    :list_systems => "OK {json.encode(@view().trust_levels())}"
    :add_sources(batch) => {
      @check_no_transaction()
      save((state, now) => "OK {state.add_sources(batch, time.date(now))}")
    }
    :source(id) => "OK {json.encode(@view().source(id))}"
    :show(id) => @show(id)
    :open_cursor(min_score) => {
      @paging = :opened(Cursor { min_score })
      "OK"
    }
    :fetch(count) => @fetch(count)
    :begin => {
      @check_no_transaction()
      @transaction = Transaction(@reviewer, @view())
      "OK"
    }
    :join(a, b) => {
      @open_transaction().join(a, b)
      @show(a)
    }
    :differ(a, b) => {
      @open_transaction().differ(a, b)
      "OK"
    }
    :separate(id) => "OK {json.encode(@open_transaction().separate(id))}"
    :accept => @accept()
    :commit => @commit()
    :rollback => {
      if @transaction.take() is none { fail Rejection.no_transaction }
      "OK"
    }
    :export(since) => @start_export(since)
    :next(count) => @next_records(count)
  }
}

spec fn Session.has_dropped(self, was_open: Transaction?, a: Text, b: Text) -> Bool {
  @paging.page() is not none
    and @transaction is none
    and was_open is some(ended)
    and ended.has_differ(a, b)
}

// The data as this reviewer sees it. The copy shares its tables' rows, so it's cheap.
fn Session.view(self) -> State {
  if @transaction is some(transaction) {
    copy transaction.draft
  } else {
    copy database.state().value
  }
}

fn Session.show(self, id: Str) -> Text { "OK {json.encode(@view().record_of(id))}" }

// A fetch may have to pass a great many settled pairs, so other reviewers are served meanwhile.
fn Session.fetch(edit self, count: ReplySize) -> Text {
  cursor = @paging.cursor() else fail Rejection.no_cursor
  state = @view()
  page = cores.compute(() => cursor.fetch(state, count)) else fail Rejection.busy
  offered = page.offers(state)
  @paging = :fetched(page, DroppedDiffers())
  "OK {json.encode(offered)}"
}

// Each pair may have a great many declarations to check, so other reviewers are served meanwhile.
fn Session.accept(edit self) -> Text {
  claim if fails { identical(self, old self) }
  claim identical(self, Session { ..old self, transaction: @transaction })
  claim if succeeds {
    old @transaction is some(before)
      and @transaction is some(after)
      and @paging.page() is some(page)
      and merges_none_of(@paging.dropped(), after.draft.groups, before.draft.groups)
      and if before.draft.groups.is_valid() {
        changes_only_page(after.draft.groups, before.draft.groups, page.pairs)
      }
  }

  edit transaction = @transaction else fail Rejection.no_transaction
  page = @paging.page() else fail Rejection.no_page
  accepted = cores.compute(() => transaction.after_accepting(page.pairs, @paging.dropped()))
    else fail Rejection.busy
  join_count = accepted.decision_count() - transaction.decision_count()
  transaction = accepted
  "OK {join_count}"
}

// Every record may have changed, so other reviewers are served while those are found.
fn Session.start_export(edit self, since: Size) -> Text {
  @check_no_transaction()
  saved = @view()
  export = cores.compute(() => Export(copy saved, since)) else fail Rejection.busy
  @export = export
  "OK {saved.changes.mark}"
}

// The records can hold 100,000 sources, so other reviewers are served meanwhile.
fn Session.next_records(edit self, count: ReplySize) -> Text {
  edit export = @export else fail Rejection.no_export
  records = cores.compute(() => export.next_records(count)) else fail Rejection.busy
  export.pass(records)
  "OK {json.encode(records)}"
}

fn Session.open_transaction(edit self) -> edit Transaction fails Rejection {
  edit transaction = @transaction else fail Rejection.no_transaction
  transaction
}

fn Session.check_no_transaction(self) {
  if @transaction is not none { fail Rejection.in_transaction }
}

fn Session.commit(edit self) -> Text {
  transaction = @transaction.take() else fail Rejection.no_transaction
  save((state, _) => {
    transaction.commit(edit state, @paging.dropped())
    "OK {transaction.decision_count()}"
  }) catch rejection {
    if rejection is :not_saved {
      @transaction = transaction  // The reviewer's work is kept for another try.
    } else {
      @paging.remember_differs_of(transaction)
    }

    fail rejection
  }
}

// Saves all of the edits that `change` makes, or none if it fails. Returns its reply.
fn save(change: pure fn(edit State, Moment) -> Text fails Rejection uses nothing) -> Text {
  database.change(
    rules.no_caller(),
    (state, tx) => change(edit state, tx.now),
  ) catch error.Error(failure) {
    Log.line("can't save a change: {failure}")
    fail if failure.had_no_effect() { Rejection.not_saved } else { Rejection.maybe_saved }
  }
}
