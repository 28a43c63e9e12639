// Signing in, malformed requests and shutting down.
import server/scenarios { checkpoint, send_sigterm, wait, write_bytes }
import ../main { send, with_server }

with scenarios

test "nothing is run for a client without a reviewer's token" {
  with_server(() => {
    first_line = each("SYSTEMS", "LOGIN", "LOGIN ann", "LOGIN ann-0123456789abcdeX", "")
    reply = write_bytes("stranger", "{first_line}\nTRUST crm 5\n", 1s)
    expect reply.bytes() == "ERR not_signed_in begin with LOGIN and a reviewer's token\n"
    expect reply.is_closed()
    expect send("ann", "SYSTEMS") == "OK \{}"
  })
}

test "a malformed request is explained, and the connection stays open" {
  with_server(() => {
    for request in ["TRUST", "TRUST crm 101", "TRUST crm -1", "TRUST é 5", "TRUST crm 5 6"] {
      expect send("ann", request) == "ERR bad_request usage: TRUST system 0-100"
    }

    expect send("ann", "systems") == "OK \{}"
  })
}

test "a line may end in a carriage return, and have extra spaces and a verb in any case" {
  with_server(() => {
    expect send("other", "login ann-0123456789abcdef\r") == `OK "ann"`
    expect send("other", "  trust  shop  40\r") == "OK"
    expect send("other", "Systems\r") == `OK {"shop":40}`
  })
}

test "a line has to arrive within 30 seconds" {
  with_server(() => {
    for name in ["ann", "bob"] { _ = write_bytes(name, "SYST", 1s) }
    wait(27s)
    expect send("ann", "EMS") == "OK \{}"
    wait(3s)
    expect write_bytes("bob", "", 1s).is_closed()
  })
}

test "a shutdown doesn't wait for an idle client" {
  with_server(() => {
    expect send("ann", "TRUST crm 5") == "OK"
    since = checkpoint()
    send_sigterm()
    expect since.exit_codes() == [0]
    expect checkpoint().at - since.at < 1000
  })
}
