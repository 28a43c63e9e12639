// Handles one connection: it reads each line, and sends one line in reply.
import net
import server/listener
import ./protocol
import ./session

const max_line_size = 1 << 20

pub const options: listener.Options = listener.Options {
  idle_timeout: 30m,  // A reviewer may think for a while.
  request_read_timeout: 30s,
  shutdown_timeout: 4s,
  files_per_connection: 0,
  memory_per_connection: 4 * max_line_size,
}

pub fn handle_connection(edit connection: listener.Connection) {
  loop {
    connection.mark_idle()  // A shutdown doesn't wait for a connection that is between requests.
    line = connection.read_line(max_line_size)
    reply = session.run(protocol.parse(line)) catch rejection {
      if rejection.ends_connection() { return connection.send("{rejection.reply()}\n") }
      rejection.reply()
    }

    connection.send("{reply}\n")
  }
}

pub fn send_goodbye(socket: net.Conn, reason: listener.EndReason) {
  match reason {
    :full => _ = Net.write(socket, "ERR busy the server has no room for this connection\n")
    :too_long => _ = Net.write(socket, "ERR too_long the line is too long\n")
    :draining | :idle | :stopped(_) | :closed | :aborted => {}
  }
}
