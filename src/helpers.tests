import json
import ./flow { Flow }
import ./protocol { Session }
import ./script { Script }

// Reads a script from the JSON of its steps and of any other fields. It starts at the step "first".
pub fn script_of(steps: Str, fields: Str = "") -> Script {
  json.decode_strict<Script>(`{"start": "first", ` + fields + `"steps": {` + steps + `}}`)
}

pub fn flow_of(steps: Str, fields: Str = "") -> Flow { Flow(script_of(steps, fields)) }

// Each line of the dialogue is a request, then " -> ", then the reply that it has to get.
pub fn expect_dialogue(flow: Flow, dialogue: [Str]) {
  var session = Session()
  for line in dialogue {
    (sent, _) = line.cut_text(" -> ")
    request = protocol.parse_request(sent) else panic("not a request: {sent}")
    expect "{sent} -> {session.answer(flow, request)}" == line
  }
}
