// These tests run the real main on a simulated network and clock.
import tasks
import server/scenarios { checkpoint, close, run_command, send_sigterm, wait, write_bytes }
import ./samples { carrier_json, ringing_json }

const goodbye_json =
  `{"time_zone": "UTC", "start": "bye", "steps": {"bye": {"type": "ending", "prompt": "goodbye"}}}`

fn flow_json(steps: Str) -> Text {
  `{"time_zone": "UTC", "start": "main", "steps": {` + steps + `}}`
}

// Replaces a part of a flow's JSON. That part has to be there, or a test could pass on a flow that
// was never edited.
fn edited(flow: Str, part: Str, replacement: Str) -> Text {
  expect flow.contains(part)
  flow.replace(part, replacement)
}

// The first sample, with the account step's `silence_seconds` and the call's `max_failures`.
fn limits_json(silence_seconds: Int, max_failures: Int) -> Text {
  flow = edited(carrier_json, `"silence_seconds": 8`, "\"silence_seconds\": {silence_seconds}")
  edited(flow, `"max_failures": 6`, "\"max_failures\": {max_failures}")
}

// The second sample, with billing's `seconds` and `tries`.
fn billing_ring_json(seconds: Int, tries: Int) -> Text {
  edited(ringing_json, `"seconds": 15, "tries": 2`, "\"seconds\": {seconds}, \"tries\": {tries}")
}

// The second sample with an `operator_key`, whose value is given as JSON.
fn operator_key_json(
  key: Str = `"0"`,
  time_zone: Str = "Europe/London",
  start: Str = "welcome",
) -> Text {
  flow = edited(ringing_json, "Europe/London", time_zone)
  edited(flow, `"start": "welcome"`, "\"start\": \"{start}\", \"operator_key\": {key}")
}

fn with_server(flow: Str, scenario: fn()) {
  scenarios.run(
    main,
    settings: ["serve", "flow.json", "--listen", "127.0.0.1:8090"],
    files: [("flow.json", flow)],
    scenario,
  )
}

fn with_file(flow: Str, scenario: fn()) {
  scenarios.run(main, autostart: false, files: [("flow.json", flow)], scenario)
}

// Sends text on the named connection, which stays open, and returns what arrives within a second.
fn send(connection: Str, text: Str) -> Text {
  write_bytes(connection, text, 1s).bytes().utf8_lossy()
}

// Expects the check to pass a flow that was made from either sample.
fn expect_no_problems(flow: Str) {
  with_file(flow, () => {
    checked = run_command("check flow.json")
    expect checked.exit_code == 0 and checked.stdout == "no problems in 13 steps\n"
  })
}

// Expects the check of the scenario's flow to list just these problems, in this order.
fn expect_listed(problems: [Str]) {
  checked = run_command("check flow.json")
  expect checked.exit_code == 1 and checked.stdout == problems.join("\n") + "\n"
}

// Expects the check to list these problems, and the first of them to stop the server from starting.
fn expect_unusable(flow: Str, problems: [Str]) {
  with_file(flow, () => {
    expect_listed(problems)
    served = run_command("serve flow.json --listen 127.0.0.1:8090")
    expect served.exit_code == 1 and served.stdout == ""
    logged = problems[0].replace(`"`, `\x22`)  // The log quotes a problem, and escapes its quotes.
    expect served.stderr.contains("the flow can't be used: \"{logged}\"")
  })
}

// Expects both commands to say that the file isn't a flow, in a message with each of these parts.
fn expect_not_a_flow(flow: Str, message_parts: [Str], environment: Str = "") {
  command = each("check flow.json", "serve flow.json --listen 127.0.0.1:8090")
  with_file(flow, () => {
    process = scenarios.start_command("{environment} {command}")
    expect process.wait_for_exit(5s) == 2
    for part in message_parts { expect process.stderr().contains(part) }
  })
}

test "a call follows the flow" with scenarios {
  with_server(goodbye_json, () => {
    expect send("a", "call 2027-01-07T12:00:00Z\n") == "end goodbye\n"
  })
}

test "a line that isn't a request closes the connection" with scenarios {
  with_server(goodbye_json, () => {
    reply = write_bytes("a", each("dial 5", "", "x".repeat(300).bytes) + "\nhangup\n", 1s)
    expect reply.bytes() == "error bad_request\n"
    expect reply.is_closed()
  })
}

const noon_call = "call 2027-01-07T12:00:00Z\n"

test "a request may arrive in pieces, and end with CR LF" with scenarios {
  with_server(carrier_json, () => {
    expect send("a", "call 2027-01-07T12") == ""
    expect send("a", ":00:00Z\r\nkey") == "play 1 welcome\n"
    expect send("a", " 0\r\ndone 1\r\n") == "ok\ntransfer customer_care 2000\n"
  })
}

test "a line may have 256 bytes and no more" with scenarios {
  with_server(goodbye_json, () => {
    expect send("a", "hangup".pad_end(256) + "\n") == "error no_call\n"
    expect send("a", "hangup".pad_end(257) + "\n") == "error bad_request\n"
  })
}

test "the requests before a bad line are answered, and those after it aren't" with scenarios {
  with_server(carrier_json, () => {
    expect send("a", noon_call + "key 0\nkey A\ndone 1\n")
      == "play 1 welcome\nok\nerror bad_request\n"
  })
}

test "a connection is closed after 60 seconds with no request" with scenarios {
  with_server(carrier_json, () => {
    expect send("a", noon_call) == "play 1 welcome\n"
    wait(58s)
    expect send("a", "key 0\n") == "ok\n"
    expect not write_bytes("a", "", 58s).is_closed()
    expect write_bytes("a", "", 3s).is_closed()
  })
}

test "a call and its keys end with their connection" with scenarios {
  with_server(carrier_json, () => {
    expect send("a", noon_call + "key 0\n") == "play 1 welcome\nok\n"
    close("a")
    expect send("a", "done 1\n" + noon_call + "done 1\n")
      == "error no_call\nplay 1 welcome\nplay 2 latest_offers\n"
  })
}

test "a shutdown doesn't wait for an idle client" with scenarios {
  with_server(goodbye_json, () => {
    expect send("a", "call 2027-01-07T12:00:00Z\n") == "end goodbye\n"
    since = checkpoint()
    send_sigterm()
    expect since.exit_codes() == [0]
    expect checkpoint().at - since.at < 1000
  })
}

test "the server doesn't start on a flow with a missing destination" with scenarios {
  expect_unusable(flow_json(""), ["start: there is no step named main"])
}

test "neither the check nor the server accepts a flow that a call couldn't follow" with scenarios {
  desk = flow_json(`"main": {"type": "department", "line": "1"}`)
  (flow, problems) = each(
    (edited(desk, "UTC", "London"), `time_zone: there is no zone named "London"`),
    (edited(desk, `"1"`, `"1", "closed": "main"`), "main: a loop that never listens to the caller"),
    (
      edited(goodbye_json, `"start"`, `"operator": "bye", "start"`),
      "operator: bye isn't a department\nstart: no route from bye leads to a person",
    ),
  )
  expect_unusable(flow, problems.lines())
}

test "callers at the same time each keep their own keys and clock" with scenarios {
  with_server(carrier_json, () => {
    replies = simulate(only: [], () => tasks.map_index(3, i => {
      caller = "caller-{i}"
      _ = send(caller, "call 2027-01-07T{[10, 23, 11][i]}:00:00Z\nkey 1\n")
      _ = send(caller, "key {i}\n".repeat(4))
      send(caller, "key #\nkey 2\ndone 1\n")
    }))

    expect replies == [
      "ok\nok\ntransfer billing 2001 account=0000\n",
      "ok\nok\nplay 2 that_team_is_closed\n",
      "ok\nok\ntransfer billing 2001 account=2222\n",
    ]
  })
}

test "callers who ring one department at the same time each have their own tries" with scenarios {
  with_server(ringing_json, () => {
    replies = simulate(only: [], () => tasks.map_index(3, i => {
      caller = "caller-{i}"
      _ = send(caller, noon_call + "key 1\n" + "key {i}\n".repeat(4) + "key #\nkey 2\ndone 1\n")
      _ = send(caller, "busy 2\n")
      send(caller, "done 3\n" + ["answered 4\n", "busy 4\n", "answered 2\n"][i])
    }))

    expect replies == [
      "ring 4 billing 2001 account=0000\ntransfer billing 2001 account=0000\n",
      "ring 4 billing 2001 account=1111\nring 5 customer_care 2000 account=1111\n",
      "ring 4 billing 2001 account=2222\nok\n",
    ]
  })
}

test "the example flow passes the check" with scenarios {
  expect_no_problems(each(carrier_json, ringing_json))
}

test "the check lists every problem" with scenarios {
  with_file(flow_json(`"main": {"type": "menu", "prompt": "p", "keys": {"1": "biling"}}`), () => {
    expect_listed([
      "main.keys.1: there is no step named biling",
      "main: no choice of keys leads to a person",
    ])
  })
}

test "the check lists missing destinations, then the zone, the first step and the menus"
    with scenarios {
  var flow = operator_key_json(time_zone: "GMT")
  flow = edited(flow, `"latest_offers", "next": "main"`, `"latest_offers", "next": "coverage"`)
  flow = edited(flow, `{ "1": "billing", "*": "main" }`, `{"1": "sales"}`)
  with_file(flow, () => expect_listed([
    "agree.keys.1: there is no step named sales",
    "time_zone: GMT has no summer time, so name a place or UTC",
    "start: no route from welcome leads to a person",
    "agree: no choice of keys leads to a person",
  ]))
}

test "a file that isn't a flow is refused" with scenarios {
  steps = each(
    `"main": {"type": "ending", "prompt": "two words"}`,
    `"main": {"type": "ending", "prompt": "p"}, "main": {"type": "ending", "prompt": "q"}`,
    `"main": {"type": "department", "line": "1", "huors": []}`,
    `"main": {"type": "department", "line": "1", "hours": null}`,
    `"main": {"type": "department", "line": "1", "ring": {"overflwo": "main"}}`,
    `"main": {"type": "menu", "prompt": "p", "keys": {"10": "main"}}`,
    `"main": {"type": "menu", "prompt": "p", "keys": {"1": "main", "1": "other"}}`,
    `"main": {"type": "menu", "prompt": "p", "keys": {}, "retry": {"tries": 0}}`,
    `"main": {"type": "number", "prompt": "p", "min_digits": 3, "max_digits": 2, "next": "main"}`,
    `"main": `,
  )
  with_file(flow_json(steps), () => { expect run_command("check flow.json").exit_code == 2 })
}

test "a refusal names the file, and the line that's wrong" with scenarios {
  with_file(flow_json("\n\n" + `"main": {"type": "ending"}`), () => {
    malformed = run_command("check flow.json").stderr
    expect malformed.contains("flow.json") and malformed.contains("line 3")
    missing = run_command("check other.json")
    expect missing.exit_code == 2 and missing.stderr.contains("other.json")
  })
}

test "a misspelled field is refused, whatever the environment says" with scenarios {
  field = each("hours", "holidays", "closed", "kind", "give_up", "operator")
  flow = edited(carrier_json, "\"{field}\":", "\"{field}z\":")
  expect_not_a_flow(flow, ["{field}z"], environment: "STET_UNKNOWN_KEYS=warn")
}

test "a flow with no route to a person is still served" with scenarios {
  with_server(flow_json(`"main": {"type": "menu", "prompt": "p", "keys": {}}`), () => {
    expect scenarios.Checkpoint {}.was_logged("main: no choice of keys leads to a person")
    expect send("a", "call 2027-01-07T12:00:00Z\n") == "play 1 p\n"
  })
}

test "a flow may use the whole range of its silences and failures" with scenarios {
  expect_no_problems(limits_json(each(1, 60), each(1, 50)))
}

test "a silence or a count of failures that's out of range is refused by name" with scenarios {
  (flow, field, range) = each(
    (limits_json(61, 50), "silence_seconds", "1 to 60"),
    (limits_json(5000, 50), "silence_seconds", "1 to 60"),
    (limits_json(Int.max_value(), 50), "silence_seconds", "1 to 60"),
    (limits_json(0, 50), "silence_seconds", "1 to 60"),
    (limits_json(60, 51), "max_failures", "1 to 50"),
    (limits_json(60, 1_000_000_000), "max_failures", "1 to 50"),
    (limits_json(60, 0), "max_failures", "1 to 50"),
  )
  expect_not_a_flow(flow, [field, range])
}

test "neither the check nor the server accepts a missing overflow" with scenarios {
  flow = edited(ringing_json, `"overflow": "customer_care"`, `"overflow": "sales"`)
  expect_unusable(flow, ["billing.ring.overflow: there is no step named sales"])
}

test "a ring may use the whole range of its seconds and tries" with scenarios {
  expect_no_problems(billing_ring_json(each(1, 120), each(1, 10)))
}

test "a ring's seconds or tries that are out of range are refused by name" with scenarios {
  (flow, field, range) = each(
    (billing_ring_json(121, 2), "ring.seconds", "1 to 120"),
    (billing_ring_json(0, 2), "ring.seconds", "1 to 120"),
    (billing_ring_json(15, 11), "ring.tries", "1 to 10"),
    (billing_ring_json(15, 0), "ring.tries", "1 to 10"),
  )
  expect_not_a_flow(flow, [field, range])
}

test "a flow with an operator key passes the check" with scenarios {
  expect_no_problems(operator_key_json())
}

test "neither the check nor the server accepts an operator key with no operator" with scenarios {
  flow = edited(operator_key_json(), `"operator": "customer_care",`, "")
  expect_unusable(flow, ["operator_key: there is no operator"])
}

test "an operator key that isn't a key is refused by name" with scenarios {
  value = each(`"00"`, `""`, `"A"`, `" 0"`, `"star"`, `0`, `true`, `["0"]`, `{"digit": 48}`)
  expect_not_a_flow(operator_key_json(value), ["operator_key"])
}

test "one caller's operator key leaves the other callers' rings alone" with scenarios {
  with_server(operator_key_json(), () => {
    replies = simulate(only: [], () => tasks.map_index(3, i => {
      caller = "caller-{i}"
      _ = send(caller, noon_call + "key 1\n" + "key {i}\n".repeat(4) + "key #\nkey 2\ndone 1\n")
      send(caller, ["key 0\n", "key 5\nkey 0\n", ""][i]) + send(caller, "answered 2\n")
    }))

    expect replies == [
      "ring 3 customer_care 2000 account=0000\nok\n",
      "ok\nok\ntransfer billing 2001 account=1111\n",
      "transfer billing 2001 account=2222\n",
    ]
  })
}

test "a zone that's only a winter time fails the check, but is served with a warning"
    with scenarios {
  // Billing has a quarter of an hour left by each zone's own time.
  (name, now) = each(
    ("GMT", "2027-07-07T18:15:00+01:00"),
    ("EST", "2027-07-07T18:15:00-04:00"),
    ("MST", "2027-07-07T18:15:00-06:00"),
  )
  problem = "time_zone: {name} has no summer time, so name a place or UTC"
  with_server(operator_key_json(time_zone: name), () => {
    expect scenarios.Checkpoint {}.was_logged(problem)
    _ = send("a", "call {now}\n" + "key 1\n".repeat(5) + "key #\nkey 2\n")
    expect send("a", "done 1\n") == "ring 2 billing 2001 account=1111\n"
    expect_listed([problem])
  })
}

test "other zones pass the check, with or without summer time" with scenarios {
  expect_no_problems(operator_key_json(time_zone: each("UTC", "CET", "America/Phoenix")))
}

test "a flow that hangs up on everyone fails the check, but is served with a warning"
    with scenarios {
  problem = "start: no route from welcome leads to a person"
  flow = edited(
    operator_key_json(),
    `"latest_offers", "next": "main"`,
    `"latest_offers", "next": "coverage"`,
  )
  with_server(flow, () => {
    expect_listed([problem])
    expect scenarios.Checkpoint {}.was_logged(problem)
    expect send("a", noon_call + "done 1\ndone 2\n")
      == "play 1 welcome\nplay 2 latest_offers\nend see_coverage_map_goodbye\n"
  })
}

test "a flow may start at a department" with scenarios {
  expect_no_problems(operator_key_json(start: "billing"))
}

test "a first step that's a menu with no route, or is missing, is listed once" with scenarios {
  (flow, problem) = each(
    (
      edited(
        operator_key_json(start: "agree"),
        `{ "1": "billing", "*": "main" }`,
        `{"1": "coverage"}`,
      ),
      "agree: no choice of keys leads to a person",
    ),
    (operator_key_json(start: "sales"), "start: there is no step named sales"),
  )
  with_file(flow, () => expect_listed([problem]))
}
