// Runs the built server on real sockets, with many calls at once.
import exec
import io
import net
import settings

const flow =
  `{"time_zone": "UTC", "start": "bye", "steps": {"bye": {"type": "ending", "prompt": "goodbye"}}}`

fn main() {
  program = Env.get("PROGRAM") else panic("PROGRAM isn't set")
  port = settings.port("PORT") else panic("PORT isn't set")
  io.save("flow.json", flow)
  command = exec.any_program(program, ["serve", "flow.json", "--listen", "127.0.0.1:{port}"])
  :started(server) = exec.start(command, exec.Start { output: :pipe, error: :inherit })
    else panic("the server didn't start")
  if Exec.stream(server, :output)?.next() is none { panic("the server didn't start") }

  var clients = List<net.Conn>()
  for _ in 0..100 { clients.push(net.connect("127.0.0.1", port)) }
  for client in clients { client.add("call 2027-01-07T12:00:00Z\n".bytes) }
  for client in clients {
    if (client.next() else []) != "end goodbye\n" { panic("wrong reply") }
  }

  if exec.stop(server, :term, 10s) is not :exited(0) { panic("the server didn't stop cleanly") }
}
