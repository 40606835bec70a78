// Runs the built program on real sockets, with the most callers, the largest flows and the longest
// calls. `main` lists the runs. One that needs a flow of its own has that flow named after it.
import exec
import io
import net
import settings

const carrier_json: Str = embed "../examples/carrier.json"

// For the server that's to be filled. Each connection takes a file.
const max_files = 64

fn main() {
  program = Env.get("PROGRAM") else panic("PROGRAM isn't set")
  port = settings.port("PORT") else panic("PORT isn't set")
  with_server(program, port, carrier_json, () => many_calls(port))
  with_server(program, port, most_steps_flow(), () => most_steps(port))
  with_server(program, port, most_pauses_flow(), () => most_pauses(port))
  with_server(program, port, most_rings_flow(), () => most_rings(port))
  with_server(program, port, most_numbers_flow(), () => most_numbers(port))
  with_server(program, port, most_notices_flow(), () => most_notices(port))
  few_files = exec.ResourceLimit { resource: :files, soft: max_files, hard: max_files }
  with_server(program, port, carrier_json, limits: [few_files], () => too_many_calls(port))
}

fn with_server<E>(
  program: Setting,
  port: net.Port,
  flow: Str,
  limits: List<exec.ResourceLimit> = [],
  calls: fn() fails E,
) {
  io.save("flow.json", flow)
  report = exec.output(exec.any_program(program, ["check", "flow.json"]))
  if not report.starts_with("no problems") { panic("the check said {report}") }

  command = exec.any_program(program, ["serve", "flow.json", "--listen", "127.0.0.1:{port}"])
  :started(server) = exec.start(command, exec.Start { output: :pipe, error: :inherit, limits })
    else panic("the server didn't start")
  if Exec.stream(server, :output)?.next() is none { panic("the server didn't start") }
  calls()
  if exec.stop(server, :term, 10s) is not :exited(0) { panic("the server didn't stop cleanly") }
}

// Every caller types an account number of their own during the welcome, a key at a time.
fn many_calls(port: net.Port) {
  var clients = List<net.Conn>()
  for _ in 0..300 { clients.push(net.connect("127.0.0.1", port)) }
  for client in clients {
    converse(client, "call 2027-01-07T12:00:00Z\n", "play 1 welcome\n")
  }

  for at in 0..7 {
    for i, client in clients {
      keys = "1{i.zero_pad(4)}#2"
      converse(client, "key {Char(keys[at])}\n", "ok\n")
    }
  }

  for i, client in clients {
    converse(client, "done 1\n", "transfer billing 2001 account={i.zero_pad(4)}\n")
  }
}

// A caller who doesn't fit is told so, and the calls that are under way carry on.
fn too_many_calls(port: net.Port) {
  var clients = List<net.Conn>()
  for _ in 0..max_files {
    client = net.connect("127.0.0.1", port)
    reply = exchange(client, "call 2027-01-07T12:00:00Z\n", "play 1 welcome\n".size)
    if reply == "error server_full\n" { break }
    if reply != "play 1 welcome\n" { panic("got {reply} from a server that's filling up") }
    clients.push(client)
  }

  if not 0 < clients.size < max_files { panic("the server took {clients.size} calls") }
  for client in clients {
    converse(client, "key 0\ndone 1\n", "ok\ntransfer customer_care 2000\n")
  }
}

// A full notice, 100,000 skippable ones, 256 menus in a row and a department.
fn most_steps_flow() -> Text {
  var steps: List<Text> = [`"n0": {"type": "notice", "kind": "full", "prompt": "p", "next": "n1"}`]
  for i in 1..=100_000 {
    next = if i < 100_000 { "n{i + 1}" } else { "m0" }
    steps.push("\"n{i}\": \{\"type\": \"notice\", \"prompt\": \"p\", \"next\": \"{next}\"}")
  }

  for i in 0..256 {
    steps.push(
      "\"m{i}\": \{\"type\": \"menu\", \"prompt\": \"p\", \"keys\": \{\"{i % 10}\": \"m{i + 1}\"}}"
    )
  }

  steps.push(`"m256": {"type": "department", "line": "1"}`)
  `{"time_zone": "UTC", "start": "n0", "steps": {` + steps.join(",") + `}}`
}

// Presses as many keys ahead as a call may, which take it through the whole flow.
fn most_steps(port: net.Port) {
  client = net.connect("127.0.0.1", port)
  converse(client, "call 2027-01-07T12:00:00Z\n", "play 1 p\n")
  converse(client, List.filled_by(256, i => "key {i % 10}\n").join(""), "ok\n".repeat(256))
  converse(client, "key 1\ndone 1\n", "error too_many_keys\ntransfer m256 1\n")
}

// A full notice, 256 numbers in a row with the longest pause that's allowed, and a department.
fn most_pauses_flow() -> Text {
  var steps: List<Text> = [`"w": {"type": "notice", "kind": "full", "prompt": "p", "next": "n000"}`]
  fields = `"prompt": "p", "min_digits": 1, "max_digits": 64, "retry": {"silence_seconds": 60}`
  for i in 0..256 {
    next = "n{(i + 1).zero_pad(3)}"
    steps.push("\"n{i.zero_pad(3)}\": \{\"type\": \"number\", {fields}, \"next\": \"{next}\"}")
  }

  steps.push(`"n256": {"type": "department", "line": "1"}`)
  `{"time_zone": "UTC", "start": "w", "steps": {` + steps.join(",") + `}}`
}

// Presses as many keys ahead as a call may, with a pause after each, so each is a whole number.
fn most_pauses(port: net.Port) {
  client = net.connect("127.0.0.1", port)
  converse(client, "call 2027-01-07T00:00:00Z\n", "play 1 p\n")
  for i in 0..256 {
    clock = "{((i + 1) / 60).zero_pad(2)}:{((i + 1) % 60).zero_pad(2)}"
    converse(client, "key {i % 10}\ntick 2027-01-07T{clock}:00Z\n", "ok\nok\n")
  }

  numbers = List.filled_by(256, i => " n{i.zero_pad(3)}={i % 10}").join("")
  converse(client, "done 1\n", "transfer n256 1{numbers}\n")
}

// A circle of 100,000 departments that overflow to each other, each with the most tries allowed.
fn most_rings_flow() -> Text {
  steps = List.filled_by(100_000, i => {
    ring = `{"seconds": 120, "tries": 10, "overflow": "d` + "{(i + 1) % 100_000}" + `"}`
    "\"d{i}\": \{\"type\": \"department\", \"line\": \"{i}\", \"ring\": {ring}}"
  })

  `{"time_zone": "UTC", "start": "d0", "operator": "d1", "steps": {` + steps.join(",") + `}}`
}

// Finds every line busy on every try, with as many keys waiting as a call may have.
fn most_rings(port: net.Port) {
  client = net.connect("127.0.0.1", port)
  converse(client, "call 2027-01-07T12:00:00Z\n", "ring 1 d0 0\n")
  converse(client, "key 1\n".repeat(257), "ok\n".repeat(256) + "error too_many_keys\n")
  var id = 1, requests = "", replies = ""
  for i in 0..100_000 {
    for _ in 0..9 {
      requests.add("busy {id}\ndone {id + 1}\n")
      replies.add("play {id + 1} please_hold\nring {id + 2} d{i} {i}\n")
      id += 2
    }

    requests.add("busy {id}\n")
    id += 1
    replies.add(if i < 99_999 { "ring {id} d{i + 1} {i + 1}\n" } else { "end goodbye\n" })
    if i % 20 == 19 {
      converse(client, replace(edit requests, ""), replace(edit replies, ""))
    }
  }
}

// 1,000 of the longest numbers in a row and then a menu, which the operator overflows to.
fn most_numbers_flow() -> Text {
  fields = `"prompt": "p", "min_digits": 64, "max_digits": 64, "wait_for_hash": false`
  var steps = List.filled_by(1000, i => {
    next = if i < 999 { "n{(i + 1).zero_pad(3)}" } else { "menu" }
    "\"n{i.zero_pad(3)}\": \{\"type\": \"number\", {fields}, \"next\": \"{next}\"}"
  })

  steps.push(`"menu": {"type": "menu", "prompt": "p", "keys": {"1": "desk"}}`)
  steps.push(`"desk": {"type": "department", "line": "1", "ring": {"overflow": "menu"}}`)
  settings = `"time_zone": "UTC", "start": "n000", "operator": "desk", "operator_key": "0"`
  `{` + settings + `, "steps": {` + steps.join(",") + `}}`
}

// Presses nothing but the operator key: as every digit, and then as often as keys may wait.
fn most_numbers(port: net.Port) {
  client = net.connect("127.0.0.1", port)
  converse(client, "call 2027-01-07T12:00:00Z\n", "play 1 p\n")
  for i in 0..1000 {
    converse(client, "key 0\n".repeat(64), "listen\n".repeat(63) + "play {i + 2} p\n")
  }

  numbers = List.filled_by(1000, i => " n{i.zero_pad(3)}={"0".repeat(64)}").join("")
  converse(client, "key 0\n", "ring 1002 desk 1{numbers}\n")
  converse(client, "key 0\n".repeat(257), "ok\n".repeat(256) + "error too_many_keys\n")
  for id in 1002..1258 {
    converse(client, "busy {id}\n", "ring {id + 1} desk 1{numbers}\n")
  }

  converse(client, "busy 1258\n", "play 1259 p\n")
}

// A full notice, 100,000 skippable ones and a mandatory one, then a number and the operator.
fn most_notices_flow() -> Text {
  var steps = List.filled_by(100_000, i => {
    "\"n{i}\": \{\"type\": \"notice\", \"prompt\": \"p\", \"next\": \"n{i + 1}\"}"
  })

  fields = `"prompt": "p", "min_digits": 1, "max_digits": 64, "next": "desk"`
  steps.push(`"w": {"type": "notice", "kind": "full", "prompt": "p", "next": "n0"}`)
  steps.push(`"n100000": {"type": "notice", "kind": "mandatory", "prompt": "terms", "next": "pin"}`)
  steps.push(`"pin": {"type": "number", ` + fields + `}`)
  steps.push(`"desk": {"type": "department", "line": "1"}`)
  settings = `"time_zone": "UTC", "start": "w", "operator": "desk", "operator_key": "0"`
  `{` + settings + `, "steps": {` + steps.join(",") + `}}`
}

// Presses the operator key as often as keys may wait, and runs the longest number on from those.
fn most_notices(port: net.Port) {
  client = net.connect("127.0.0.1", port)
  converse(client, "call 2027-01-07T12:00:00Z\n", "play 1 p\n")
  converse(client, "key 0\n".repeat(256), "ok\n".repeat(256))
  converse(client, "done 1\ndone 2\n", "play 2 terms\nplay 3 p\n")
  converse(client, "key 1\n".repeat(64) + "key #\n", "listen\n".repeat(64) + "play 4 not_valid p\n")
  converse(client, "key 2\nkey #\n", "listen\ntransfer desk 1 pin=2\n")
}

fn converse(client: net.Conn, requests: Str, expected: Str) {
  received = exchange(client, requests, expected.size)
  if received != expected { panic("got {received} in place of {expected}") }
}

fn exchange(client: net.Conn, requests: Str, min_reply_size: Int) -> Text {
  client.add(requests.bytes)
  var received = List<u8>()
  while received.size < min_reply_size {
    received.extend(client.next() else panic("the server closed the connection"))
  }

  received.utf8_lossy()
}
