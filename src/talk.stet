// Handles one connection from the phone system. Each line that it sends gets one line in reply.
import net
import server/listener
import ./flow { Flow }
import ./protocol { Session }

const max_line_size = 256

pub const options: listener.Options = listener.Options {
  shutdown_timeout: 4s,
  files_per_connection: 0,
}

pub fn handle_connection(edit connection: listener.Connection, flow: Flow) {
  // Each line is answered once, in the connection's one session, before the next is read.
  claim Session.new.calls.size <= 1
  claim before listener.Connection.read_line(_, _) {
    listener.Connection.send.calls.size == listener.Connection.read_line.calls.size
  }

  claim before Session.answer(_, _, request) {
    Session.answer.calls.size + 1 == listener.Connection.read_line.calls.size
      and last listener.Connection.read_line returned line
      and protocol.asks_for(line, request)
  }

  // What's sent is that answer, unless the line wasn't a request.
  claim before listener.Connection.send(_, bytes) {
    if Session.answer.calls.size == listener.Connection.read_line.calls.size {
      last Session.answer returned reply and bytes == reply + "\n"
    } else {
      bytes == "error bad_request\n" and last protocol.parse_request returned none
    }
  }

  var session = Session()
  loop {
    invariant Session.answer.calls.size == listener.Connection.read_line.calls.size

    connection.mark_idle()  // A shutdown doesn't wait for a connection that is between requests.
    line = connection.read_line(max_line_size)

    // A bad line closes the connection, since the client may be speaking some other protocol.
    request = protocol.parse_request(line) else return connection.send("error bad_request\n")
    connection.send("{session.answer(flow, request)}\n")
  }
}

pub fn send_goodbye(socket: net.Conn, reason: listener.EndReason) {
  match reason {
    :full => _ = Net.write(socket, "error server_full\n")
    :too_long => _ = Net.write(socket, "error bad_request\n")
    :draining | :idle | :stopped(_) | :closed | :aborted => {}
  }
}
