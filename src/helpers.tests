// Builds small flows for tests, and checks the calls that go through them.
import json
import ./flow { Flow }
import ./protocol { Session }
import ./script { Script }

// Reads a script from the JSON of its steps and of any other fields. It starts at the step "first".
pub fn script_of(steps: Str, fields: Str = "") -> Script {
  settings = `"time_zone": "Europe/London", "start": "first", ` + fields
  json.decode_strict<Script>(`{` + settings + `"steps": {` + steps + `}}`)
}

pub fn flow_of(steps: Str, fields: Str = "") -> Flow { Flow(script_of(steps, fields)) }

pub fn notice(name: Str, next: Str, kind: Str = "skippable", prompt: Str = "p") -> Text {
  fields = "\"kind\": \"{kind}\", \"prompt\": \"{prompt}\", \"next\": \"{next}\""
  "\"{name}\": \{\"type\": \"notice\", {fields}}"
}

// A department that's open from 9 to 5 on weekdays.
pub fn office(name: Str, fields: Str = "") -> Text {
  hours = `[{"days": ["mon", "tue", "wed", "thu", "fri"], "from": "09:00", "to": "17:00"}]`
  `"` + name + `": {"type": "department", "line": "200", ` + fields + `"hours": ` + hours + `}`
}

pub const night_desk = `"night": {"type": "department", "line": "900"}`

pub const bye = `"bye": {"type": "ending", "prompt": "thanks"}`

// The first fields of a step that asks for a number of 2 or 3 digits.
pub const two_digits = `"type": "number", "min_digits": 2, "max_digits": 3, `

// A department that's rung once, and overflows to the step "next", which has these fields.
pub fn overflowing_to(fields: Str) -> Flow {
  first = office("first", `"ring": {"overflow": "next"},`)
  flow_of([first, `"next": {"prompt": "p", ` + fields + `}`, night_desk].join(","))
}

// A menu whose first mistake leaves the call to an operator who is rung twice.
pub fn last_resort_flow() -> Flow {
  steps = [
    `"first": {"type": "menu", "prompt": "main", "keys": {"1": "desk"}, "retry": {"tries": 1}}`,
    office(
      "desk",
      `"closed": "night", "ring": {"tries": 2, "hold": "music", "overflow": "first"},`,
    ),
    night_desk,
  ]
  flow_of(steps.join(","), `"operator": "desk",`)
}

// Each line of the dialogue is a request, then " -> ", then the reply that it has to get. A time
// with no date is on Thursday 7 January 2027, and a call with no time starts at noon that day.
pub fn expect_dialogue(flow: Flow, dialogue: [Text]) {
  var session = Session()
  for line in dialogue {
    (sent, _) = line.cut_text(" -> ")
    expect "{sent} -> {answer_line(edit session, flow, in_full(sent))}" == line
  }
}

// The lines for keys that are pressed ahead, which change nothing that the caller hears.
pub fn ahead(keys: Str) -> List<Text> { keys.bytes.map(key => "key {Char(key)} -> ok") }

// The lines for digits that a number step takes without ending its number.
pub fn typing(digits: Str) -> List<Text> {
  digits.bytes.map(digit => "key {Char(digit)} -> listen")
}

pub fn answer_line(edit session: Session, flow: Flow, line: Str) -> Text {
  session.answer(flow, protocol.parse_request(line) else panic("not a request: {line}"))
}

fn in_full(request: Str) -> Text {
  match request.words().list() {
    ["call"] => "call 2027-01-07T12:00:00Z"
    [verb, time] if time.contains(":") and not time.contains("T") => "{verb} 2027-01-07T{time}Z"
    else => request
  }
}
