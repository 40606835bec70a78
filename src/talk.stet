// Handles one connection from the phone system. Each line that it sends gets one line in reply.
import net
import server/listener
import ./flow { Flow }
import ./protocol { Session }

const max_line_size = 256

pub const options: listener.Options = listener.Options {
  shutdown_timeout: 4s,
  files_per_connection: 0,
}

pub fn handle_connection(edit connection: listener.Connection, flow: Flow) {
  var session = Session()
  loop {
    connection.mark_idle()  // A shutdown doesn't wait for a connection that is between requests.
    line = connection.read_line(max_line_size)

    // A bad line closes the connection, since the client may be speaking some other protocol.
    request = protocol.parse_request(line) else return connection.send("error bad_request\n")
    connection.send("{session.answer(flow, request)}\n")
  }
}

pub fn send_goodbye(socket: net.Conn, reason: listener.EndReason) {
  match reason {
    :full => _ = Net.write(socket, "error server_full\n")
    :too_long => _ = Net.write(socket, "error bad_request\n")
    :draining | :idle | :stopped(_) | :closed | :aborted => {}
  }
}
