// Accepting a page, and the DIFFERs that hold ACCEPT back.
import sim
import tasks
import server/scenarios { set_disk_fault, wait }
import ../main {
  at_home, changed_since, fetch, from_shop, mark_of, next_ids, send, send_all, sources_of,
  with_sources,
}
import ../sources { Source }

with scenarios

// Their pairs are a1/a2, b1/b2, c1/c2, c1/c3 and c2/c3.
const queue: List<Source> = [
  from_shop("a1", "Ann Lee", "7 Oak Rd", "212 555 0100"),
  from_shop("a2", "Ann Lee", "7 Oak Rd", "212 555 0100"),
  from_shop("b1", "Bob Ray", "12 Elm St", "312 555 0177"),
  from_shop("b2", "Bob Ray", "12 Elm St", "312 555 0177"),
  from_shop("c1", "Cy Young", "40 Pine Ave", "415 555 0142"),
  from_shop("c2", "Cy Young", "40 Pine Ave", "415 555 0142"),
  from_shop("c3", "Cy Young", "40 Pine Ave", "415 555 0142"),
]

// ## Accepting a page

test "a page is accepted privately, just once, and without moving the cursor" {
  with_sources(queue, () => {
    send_all("ann", ["CURSOR", "FETCH 2", "BEGIN"])
    expect send("ann", "ACCEPT") == "OK 2"
    expect sources_of("ann", "a1") == "a1 a2" and sources_of("bob", "a1") == "a1"
    expect send("ann", "ACCEPT") == "OK 0"
    expect send("ann", "COMMIT") == "OK 2"
    expect sources_of("bob", "b1") == "b1 b2"
    expect fetch("ann", 1) == ["100 c1 c2"]
  })
}

test "accepting passes over a pair that was declared different" {
  with_sources(queue, () => {
    send_all("ann", ["BEGIN", "CURSOR", "FETCH 3", "DIFFER b1 b2"])
    expect send("ann", "ACCEPT") == "OK 2"
    expect send("ann", "COMMIT") == "OK 3"
    send_all("bob", ["EXPORT"])
    expect next_ids("bob") == "a1+a2 b1 b2 c1+c2 c3"
  })
}

test "just the latest fetch is accepted, even if it's empty" {
  with_sources(queue, () => {
    send_all("ann", ["CURSOR", "FETCH 2", "FETCH 10", "BEGIN"])
    expect send("ann", "ACCEPT") == "OK 2"
    expect sources_of("ann", "c3") == "c1 c2 c3" and sources_of("ann", "a1") == "a1"
    expect send("ann", "FETCH 10") == "OK []"
    expect send("ann", "ACCEPT") == "OK 0"
    expect send("ann", "COMMIT") == "OK 2"
  })
}

test "accepting needs a transaction and its own connection's page, which a new cursor clears" {
  with_sources(queue, () => {
    no_page = "ERR no_page send FETCH first"
    expect send("ann", "ACCEPT 5") == "ERR bad_request usage: ACCEPT"
    expect send("ann", "ACCEPT") == "ERR no_transaction send BEGIN first"
    send_all("ann", ["BEGIN"])
    expect send("ann", "ACCEPT") == no_page
    send_all("bob", ["CURSOR", "FETCH 1"])
    expect send("ann", "ACCEPT") == no_page
    send_all("ann", ["CURSOR", "FETCH 1", "CURSOR"])
    expect send("ann", "ACCEPT") == no_page

    send_all("ann", ["FETCH 1"])
    for request in ["FETCH 0", "CURSOR 101", "ACCEPT 5"] {
      expect send("ann", request).starts_with("ERR bad_request ")
    }

    expect send("ann", "ACCEPT") == "OK 1"
  })
}

test "a page can be accepted again after a rollback" {
  with_sources(queue, () => {
    send_all("ann", ["CURSOR", "FETCH 2", "BEGIN", "ACCEPT", "ROLLBACK"])
    expect sources_of("ann", "a1") == "a1"
    send_all("ann", ["BEGIN"])
    expect send("ann", "ACCEPT") == "OK 2"
  })
}

test "a page can be accepted again after a conflict" {
  with_sources(queue, () => {
    send_all("ann", ["CURSOR", "FETCH 2", "BEGIN", "ACCEPT"])
    send_all("bob", ["BEGIN", "JOIN b1 b2", "COMMIT", "BEGIN", "SEPARATE b1", "COMMIT"])
    expect send("ann", "COMMIT") == "ERR conflict decision 2: bob has separated b1 since you began"
    expect sources_of("ann", "a1") == "a1"
    send_all("ann", ["BEGIN", "DIFFER b1 b2"])
    expect send("ann", "ACCEPT") == "OK 1"
    expect send("ann", "COMMIT") == "OK 2"
  })
}

test "a page that would chain a declared pair together isn't accepted until its reviewer chooses" {
  with_sources(queue, () => {
    send_all("ann", ["CURSOR", "FETCH 5", "BEGIN", "DIFFER c2 c3"])
    expect send("ann", "ACCEPT") == "ERR different ann declared c3 and c2 different"
    for id in ["a1", "b1", "c1"] { expect sources_of("ann", id) == id }

    (choice, joins, decisions) = each(("JOIN c1 c3", 2, 4), ("DIFFER c1 c2", 3, 5))
    send_all("ann", [choice])
    expect send("ann", "ACCEPT") == "OK {joins}"
    expect send("ann", "COMMIT") == "OK {decisions}"
    expect changed_since(0) == "a1+a2 b1+b2 c1+c3 c2"
  })
}

test "another's decision settles a pair if it came before BEGIN, and otherwise counts at COMMIT" {
  with_sources(queue, () => {
    send_all("ann", ["CURSOR", "FETCH 3", "BEGIN"])
    send_all("bob", ["BEGIN", "JOIN a1 a2", "DIFFER b1 b2", "COMMIT"])
    expect send("ann", "ACCEPT") == "OK 3"
    expect send("ann", "COMMIT") == "ERR conflict decision 2: bob declared b2 and b1 different"
    send_all("ann", ["BEGIN"])
    expect send("ann", "ACCEPT") == "OK 1"
    expect send("ann", "COMMIT") == "OK 1"
    expect changed_since(0) == "a1+a2 b1 b2 c1+c2 c3"
  })
}

test "a page outlasts a commit, and a separation doesn't settle its pairs" {
  with_sources(queue, () => {
    mark = mark_of("bob", "EXPORT")
    send_all("ann", ["BEGIN", "CURSOR", "FETCH 2", "ACCEPT", "COMMIT", "BEGIN", "SEPARATE b1"])
    expect changed_since(mark) == "a1+a2 b1+b2"
    expect send("ann", "ACCEPT") == "OK 1"
    expect sources_of("ann", "b1") == "b1 b2"
  })
}

test "a pair's whole records are joined, even if one has grown since the fetch" {
  with_sources(queue, () => {
    send_all("ann", ["CURSOR", "FETCH 1"])
    send_all("bob", ["BEGIN", "JOIN a2 b1", "COMMIT"])
    send_all("ann", ["BEGIN"])
    expect send("ann", "ACCEPT") == "OK 1"
    expect sources_of("ann", "a1") == "a1 a2 b1"
  })
}

test "a name with no title chains a husband and wife, unless they're declared different" {
  smiths = [at_home("j", "J Smith"), at_home("m", "Mr J Smith"), at_home("w", "Mrs J Smith")]
  with_sources(smiths, () => {
    send_all("ann", ["CURSOR"])
    expect fetch("ann", 10) == ["100 j m", "100 j w", "79 m w"]
    send_all("ann", ["CURSOR 90", "FETCH 10", "BEGIN"])
    expect send("ann", "ACCEPT") == "OK 2"
    send_all("ann", ["ROLLBACK", "BEGIN", "DIFFER m w"])
    expect send("ann", "ACCEPT").starts_with("ERR different ")
  })
}

test "two reviewers may accept one page at once, unless they disagree on a pair" {
  with_sources(queue, () => {
    for name in ["ann", "bob"] { send_all(name, ["CURSOR", "FETCH 2", "BEGIN"]) }
    do_agree = each(true, false)
    if not do_agree { send_all("bob", ["DIFFER b1 b2"]) }
    replies = simulate(only: [], () => tasks.map(["ann", "bob"], name => {
      send_all(name, ["ACCEPT"])
      send(name, "COMMIT")
    }))

    if do_agree {
      expect replies == ["OK 2", "OK 2"] and sources_of("ann", "b1") == "b1 b2"
    } else if sources_of("ann", "b1") == "b1 b2" {
      expect replies == ["OK 2", "ERR conflict decision 1: b1 and b2 are in the same record"]
    } else {
      expect replies == ["ERR conflict decision 2: bob declared b2 and b1 different", "OK 2"]
    }
  })
}

// ## DIFFERs that a failed commit dropped

fn differ_dropped(a: Str, b: Str) -> Text {
  "ERR differ_dropped {a} and {b} were declared different in your failed commit"
}

// Starts the server, and has Ann's commit of these requests conflict over a1 and a2.
fn with_conflict(requests: [Str], scenario: fn()) {
  with_sources(queue, () => {
    send_all("ann", requests)
    send_all("bob", ["BEGIN", "DIFFER a1 a2", "COMMIT"])
    expect send("ann", "COMMIT").starts_with("ERR conflict ")
    scenario()
  })
}

test "a DIFFER that a conflict dropped holds ACCEPT back until it's sent again" {
  with_conflict(["CURSOR", "FETCH 2", "BEGIN", "DIFFER b1 b2", "ACCEPT"], () => {
    send_all("ann", ["BEGIN"])
    expect send("ann", "ACCEPT") == differ_dropped("b1", "b2")
    send_all("ann", ["ROLLBACK", "BEGIN"])
    expect send("ann", "ACCEPT") == differ_dropped("b1", "b2")
    send_all("ann", ["DIFFER b1 b2"])
    expect send("ann", "ACCEPT") == "OK 0"
    expect send("ann", "COMMIT") == "OK 1"
  })
}

test "a JOIN settles a dropped DIFFER, and one that's rolled back holds nothing back" {
  with_conflict(["CURSOR", "FETCH 2", "BEGIN", "DIFFER b1 b2", "ACCEPT"], () => {
    send_all("ann", ["BEGIN", "JOIN b1 b2"])
    expect send("ann", "ACCEPT") == "OK 0"
    send_all("ann", ["ROLLBACK", "CURSOR"])
    expect fetch("ann", 1) == ["100 b1 b2"]
    send_all("ann", ["BEGIN", "DIFFER b1 b2", "ROLLBACK", "BEGIN"])
    expect send("ann", "ACCEPT") == "OK 1"
  })
}

test "a dropped DIFFER holds ACCEPT back again once the join that settled it is separated" {
  with_conflict(["CURSOR", "FETCH 2", "BEGIN", "DIFFER b1 b2", "JOIN a1 a2"], () => {
    send_all("ann", ["BEGIN", "JOIN b1 b2", "SEPARATE b1"])
    expect send("ann", "ACCEPT") == differ_dropped("b1", "b2")
  })
}

test "dropped DIFFERs add up over failed commits, and are named in the order of the page" {
  with_conflict(["CURSOR", "FETCH 3", "BEGIN", "DIFFER c1 c2", "JOIN a1 a2"], () => {
    send_all("ann", ["BEGIN", "DIFFER b1 b2", "JOIN a1 c3"])
    send_all("bob", ["BEGIN", "DIFFER a1 c3", "COMMIT"])
    expect send("ann", "COMMIT").starts_with("ERR conflict ")

    send_all("ann", ["BEGIN"])
    for (a, b) in [("b1", "b2"), ("c1", "c2")] {
      expect send("ann", "ACCEPT") == differ_dropped(a, b)
      send_all("ann", ["DIFFER {a} {b}"])
    }

    expect send("ann", "ACCEPT") == "OK 0"
    expect send("ann", "COMMIT") == "OK 2"
  })
}

test "a page that would chain a dropped DIFFER's sources together is refused whole" {
  with_conflict(["CURSOR", "FETCH 4", "BEGIN", "DIFFER c2 c3", "JOIN a1 a2"], () => {
    send_all("ann", ["BEGIN"])
    expect send("ann", "ACCEPT") == differ_dropped("c2", "c3")
    expect sources_of("ann", "b1") == "b1"

    send_all("ann", ["DIFFER c1 c3"])
    expect send("ann", "ACCEPT") == "OK 2"
  })
}

test "a dropped DIFFER is forgotten at the next FETCH, but not at one that's refused" {
  with_conflict(["CURSOR", "FETCH 2", "BEGIN", "DIFFER b1 b2", "DIFFER c1 c2", "ACCEPT"], () => {
    send_all("ann", ["BEGIN"])
    for request in ["FETCH 0", "CURSOR 101"] {
      expect send("ann", request).starts_with("ERR bad_request ")
    }

    expect send("ann", "ACCEPT") == differ_dropped("b1", "b2")
    expect fetch("ann", 1) == ["100 c1 c2"]
    expect send("ann", "ACCEPT") == "OK 1"
  })
}

test "a commit that may not have been saved holds ACCEPT back too" {
  with_sources(queue, () => {
    send_all("ann", ["CURSOR", "FETCH 2", "BEGIN", "DIFFER b1 b2"])
    set_disk_fault(:error)
    expect send("ann", "COMMIT").starts_with("ERR maybe_saved ")
    send_all("ann", ["BEGIN"])
    expect send("ann", "ACCEPT") == differ_dropped("b1", "b2")
  })
}

test "an accepted page doesn't chain a dropped DIFFER's sources through a join that came later" {
  with_conflict(["CURSOR", "FETCH 3", "BEGIN", "DIFFER c2 c3", "JOIN a1 a2"], () => {
    send_all("ann", ["BEGIN", "ACCEPT"])
    send_all("bob", ["BEGIN", "JOIN c1 c3", "COMMIT"])
    expect send("ann", "COMMIT")
      == "ERR conflict decision 2: c2 and c3 were declared different in your failed commit"
    expect changed_since(0) == "a1 a2 b1 b2 c1+c3 c2"
    send_all("ann", ["BEGIN"])
    expect send("ann", "ACCEPT") == differ_dropped("c2", "c3")
  })
}

type Ending = commit | conflict | maybe_saved | not_saved | rollback
type Step = differ | join | accept | turn_page | bob_joins | bob_separates

// What Ann has declared in her open transaction, and what failed commits have dropped since she got
// her page.
type Retries { declared: List<(Text, Text)> = [], dropped: List<(Text, Text)> = [] }

fn are_together(connection: Str, pair: (Text, Text)) -> Bool {
  sources_of(connection, pair.0).words().has(pair.1)
}

fn Retries.run_transaction(edit self) {
  ids: List<Text> = ["b1", "c1", "c2", "c3"]
  var has_own_join = false
  @declared.clear()
  send_all("ann", ["BEGIN"])
  for _ in 0..Sim.below(5) {
    (a, b) = (sim.one_of(ids), sim.one_of(ids))
    match sim.one_of(Step.all[..] + [Step.differ, :differ, :accept, :accept]) {
      :differ => if send("ann", "DIFFER {a} {b}") == "OK" { @declared.push((a, b)) }
      :join => if send("ann", "JOIN {a} {b}").starts_with("OK") { has_own_join = true }
      :accept => @accept()
      :turn_page => {
        send_all("ann", ["CURSOR", "FETCH {3 + Sim.below(3)}"])
        @dropped.clear()
      }
      :bob_joins => for request in ["BEGIN", "JOIN {a} {b}", "COMMIT"] { _ = send("bob", request) }
      :bob_separates => for request in ["BEGIN", "SEPARATE {a}", "COMMIT"] {
        _ = send("bob", request)
      }
    }
  }

  apart = @dropped.filter(pair => not are_together("ann", pair) and not are_together("bob", pair))
  @end(sim.one_of(Ending.all))
  if not has_own_join { expect not apart.any(pair => are_together("bob", pair)) }
}

fn Retries.accept(self) {
  apart = @dropped.filter(pair => not are_together("ann", pair))
  reply = send("ann", "ACCEPT")
  expect not apart.any(pair => are_together("ann", pair))
  if not reply.starts_with("OK ") and not reply.starts_with("ERR different ") {
    expect apart.any(((a, b)) => reply == differ_dropped(a, b))
  }
}

fn Retries.end(edit self, ending: Ending) {
  // This gives the commit something to write, and to conflict over.
  send_all("ann", ["JOIN a1 a2"])
  match ending {
    :commit => {}
    :conflict => send_all("bob", ["BEGIN", "JOIN a1 a2", "SEPARATE a1", "COMMIT"])
    :maybe_saved => set_disk_fault(:error, optional: true)
    :not_saved => set_disk_fault(:full, optional: true)
    :rollback => return send_all("ann", ["ROLLBACK"])
  }

  code = send("ann", "COMMIT").words().get(1) else ""
  if code is "conflict" | "maybe_saved" { @dropped.extend(@declared) }
  if code == "not_saved" { send_all("ann", ["ROLLBACK"]) }
  set_disk_fault(:ok)
  wait(10s)  // The store takes writes again once it has mended its journal.
}

test "however commits fail, ACCEPT never merges two sources whose DIFFER was dropped" (_seed: u64) {
  with_sources(queue, () => {
    var retries = Retries {}
    send_all("ann", ["CURSOR", "FETCH {3 + Sim.below(3)}"])
    for _ in 0..8 { retries.run_transaction() }
  })
}
