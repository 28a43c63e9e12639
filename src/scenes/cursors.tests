// How a cursor moves through the pairs, while they change.
import server/scenarios
import ../main {
  add_request, duplicates, fetch, pat, restart_after_power_loss, send, send_all, with_sources,
}
import ../samples { sample }

with scenarios

test "a cursor goes from the best pair to its lowest score, and survives a bad request" {
  with_sources(duplicates, () => {
    restart_after_power_loss()
    expect send("ann", "FETCH 1") == "ERR no_cursor send CURSOR first"
    send_all("ann", ["CURSOR"])
    expect fetch("ann", 2) == ["100 b c", "70 a b"]
    for request in ["FETCH 0", "FETCH 101", "FETCH", "CURSOR 101"] {
      expect send("ann", request).starts_with("ERR bad_request ")
    }

    expect fetch("ann", 2) == ["70 a c"]
    expect fetch("ann", 2) == []

    send_all("ann", ["CURSOR 71"])
    expect fetch("ann", 9) == ["100 b c"]
  })
}

test "a cursor follows its own reviewer's trial decisions, and others' once they're committed" {
  with_sources(duplicates, () => {
    send_all("ann", ["BEGIN", "JOIN b c", "CURSOR"])
    expect fetch("ann", 9) == ["70 a b"]

    send_all("bob", ["CURSOR"])
    expect fetch("bob", 1) == ["100 b c"]
    send_all("ann", ["DIFFER a c", "COMMIT"])
    expect fetch("bob", 9) == []

    send_all("bob", ["BEGIN", "SEPARATE b", "COMMIT", "CURSOR"])
    expect fetch("bob", 9) == ["100 b c", "70 a b"]
  })
}

test "a source that's imported under an open cursor is offered, and a refused one isn't" {
  with_sources(duplicates, () => {
    send_all("ann", ["CURSOR"])
    expect fetch("ann", 1) == ["100 b c"]
    twin = sample("e", "Anne Lee", "7 Oak Rd")
    refused = sample("f", "Ann Lee")
    expect send("bob", add_request([refused, pat("a")])).starts_with("ERR id_taken ")
    send_all("bob", [add_request([twin])])
    expect fetch("ann", 9) == ["76 d e", "70 a b", "70 a c"]
  })
}
