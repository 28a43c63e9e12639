import sim
import ./normalize
import ./samples { sample, state_with }

const names: List<Text> = ["Robert Fischer", "Bob Fisher", "R. Fischer", "Ann Lee", "Anne Lee"]

// They all have one phone number, so every two of them are compared.
fn random_customer(number: Int) -> Source {
  name = sim.one_of(names)
  sample("s{number}", name, if Sim.below(2) == 0 { "12 Elm St" } else { none }, "212 555 0100")
}

// Scores every two sources, and keeps the best pair between each two records that could be joined.
fn plain_offers(state: State, customers: [Source], min_score: Percent) -> List<Pair> {
  var all = List<Pair>()
  for i, a in customers {
    for b in customers[i + 1..] {
      score = scoring.score(normalize.profile(a), normalize.profile(b))
      if score >= max(min_score, 60) { all.push(Pair { shortfall: 100 - score, a: a.id, b: b.id }) }
    }
  }

  var asked = Set<List<Text>>(), found = List<Pair>()
  for pair in all.sorted_by(each => (-each.score(), each.a[..], each.b[..])) {
    if state.record_of(pair.a).sources.has(pair.b) { continue }
    var trial = copy state
    trial.groups.join(pair.a, pair.b) catch _ { continue }
    if asked.add(trial.record_of(pair.a).sources) { found.push(pair) }
  }

  found
}

test "fetches of any size add up to every open question, best first" {
  simulate(() => {
    customers = List.filled_by(9, i => random_customer(i))
    var state = state_with(customers)
    for _ in 0..Sim.below(7) {
      (a, b) = ("s{Sim.below(9)}", "s{Sim.below(9)}")
      {
        if Sim.below(3) == 0 {
          state.groups.declare_different(a, b, "ann")
        } else {
          state.groups.join(a, b)
        }
      } catch _ {}  // Some of these contradict earlier ones.
    }

    var cursor = Cursor { min_score: 50 + 5 * Sim.below(8) }, fetched = List<Pair>()
    loop {
      count = 1 + Sim.below(4)
      page = cursor.fetch(state, count)
      expect page.pairs.size <= count
      fetched.extend(page.pairs)
      cursor = page.cursor
      if page.pairs.size < count { break }
    }

    expect fetched == plain_offers(state, customers, cursor.min_score)
    expect cursor.fetch(state, 1).pairs == []
  })
}
