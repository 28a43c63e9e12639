// Handles one connection: it reads each line, and sends one line in reply.
import json
import net
import server/auth_throttle
import server/config
import server/listener
import ./protocol
import ./rejection { Rejection }
import ./session { Session }

const max_login_size = 1_024
const max_line_size = 1 << 20

pub const options: listener.Options = listener.Options {
  idle_timeout: 30m,  // A reviewer may think for a while.
  request_read_timeout: 30s,
  shutdown_timeout: 4s,
  files_per_connection: 0,
  memory_per_connection: 4 * max_line_size,
}

pub fn handle_connection(edit connection: listener.Connection, reviewers: config.Tokens) {
  reviewer = sign_in(edit connection, reviewers) catch Rejection(rejection) {
    return connection.send("{rejection.reply()}\n")
  }

  connection.send("OK {json.quote(reviewer)}\n")
  serve_reviewer(edit connection, reviewer)
}

// Reads the connection's first line, and returns the name of the reviewer whose token it has. Any
// other line ends the connection, which also keeps out clients that speak another protocol.
fn sign_in(edit connection: listener.Connection, reviewers: config.Tokens) -> Text {
  connection.mark_idle()
  line = connection.read_line(max_login_size)
  token = protocol.parse_login(line) else fail Rejection.not_signed_in
  match auth_throttle.verify_token_text(connection.socket, token, reviewers) {
    :valid(reviewer) => reviewer
    :invalid | :try_later => fail Rejection.not_signed_in
  }
}

fn serve_reviewer(edit connection: listener.Connection, reviewer: Text) {
  var current = Session(reviewer)
  loop {
    connection.mark_idle()  // A shutdown doesn't wait for a connection that is between requests.
    line = connection.read_line(max_line_size)

    // allow(lost-edit): the session holds a private draft, which only COMMIT saves.
    reply = current.run(protocol.parse(line)) catch rejection { rejection.reply() }
    connection.send("{reply}\n")
  }
}

pub fn send_goodbye(socket: net.Conn, reason: listener.EndReason) {
  match reason {
    :full => _ = Net.write(socket, "{Rejection.busy.reply()}\n")
    :too_long => _ = Net.write(socket, "ERR too_long the line is too long\n")
    :draining | :idle | :stopped(_) | :closed | :aborted => {}
  }
}
