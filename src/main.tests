// These tests run the real main on a simulated network and clock.
import server/scenarios { checkpoint, run_command, send_sigterm, write_bytes }

const goodbye_flow =
  `{"time_zone": "UTC", "start": "bye", "steps": {"bye": {"type": "ending", "prompt": "goodbye"}}}`

fn with_server(flow: Str, scenario: fn()) {
  scenarios.run(
    main,
    settings: ["serve", "flow.json", "--listen", "127.0.0.1:8090"],
    files: [("flow.json", flow)],
    scenario,
  )
}

fn with_file(flow: Str, scenario: fn()) {
  scenarios.run(main, autostart: false, files: [("flow.json", flow)], scenario)
}

// Sends text on the named connection, which stays open, and returns what arrives within a second.
fn send(connection: Str, text: Str) -> Text {
  write_bytes(connection, text, 1s).bytes().utf8_lossy()
}

test "a call follows the flow" with scenarios {
  with_server(goodbye_flow, () => {
    expect send("a", "call 2027-01-07T12:00:00Z\n") == "end goodbye\n"
  })
}

test "a line that isn't a request closes the connection" with scenarios {
  with_server(goodbye_flow, () => {
    reply = write_bytes("a", each("dial 5", "", "x".repeat(300).bytes) + "\nhangup\n", 1s)
    expect reply.bytes() == "error bad_request\n"
    expect reply.is_closed()
  })
}

test "a shutdown doesn't wait for an idle client" with scenarios {
  with_server(goodbye_flow, () => {
    expect send("a", "call 2027-01-07T12:00:00Z\n") == "end goodbye\n"
    since = checkpoint()
    send_sigterm()
    expect since.exit_codes() == [0]
    expect checkpoint().at - since.at < 1000
  })
}

test "the server doesn't start on a flow with a missing destination" with scenarios {
  with_file(`{"time_zone": "UTC", "start": "main", "steps": {}}`, () => {
    result = run_command("serve flow.json --listen 127.0.0.1:8090")
    expect result.exit_code == 1
    expect result.stderr.contains("start: there is no step named main")
  })
}
