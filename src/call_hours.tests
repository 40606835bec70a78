// Calls to departments that open and close, by the clock and calendar of the flow's time zone.
import ./flow { Flow }
import ./helpers { bye, expect_dialogue, flow_of, night_desk, office, script_of }
import ./samples { call_with, operator_key_flow }
import ./script { Script }

test "a department's hours are in the flow's time zone, summer time included" {
  expect_dialogue(flow_of(office("first")), [
    "call 2027-01-07T08:30:00Z -> end goodbye",
    "call 2027-01-07T08:30:00-01:00 -> transfer first 200",
    "call 2027-01-07T16:30:00Z -> transfer first 200",
    "call 2027-07-07T08:30:00Z -> transfer first 200",
    "call 2027-07-07T16:30:00Z -> end goodbye",
    "call 9998-12-31T23:59:59Z -> end goodbye",
  ])
}

// London's clocks go forward at 01:00 UTC on the last Sunday of March, and back in October.
test "hours follow the local clock on the days that it changes, this year and far ahead" {
  (spring, autumn) = each(("2027-03-28", "2027-10-31"), ("2427-03-28", "2427-10-31"))
  hours = `[{"days": ["sun"], "from": "01:30", "to": "02:30"}]`
  expect_dialogue(flow_of(`"first": {"type": "department", "line": "1", "hours": ` + hours + `}`), [
    "call {spring}T00:59:59Z -> end goodbye",
    "call {spring}T01:00:00Z -> transfer first 1",
    "call {spring}T01:29:59Z -> transfer first 1",
    "call {spring}T01:30:00Z -> end goodbye",
    "call {autumn}T00:29:59Z -> end goodbye",
    "call {autumn}T00:30:00Z -> transfer first 1",
    "call {autumn}T01:00:00Z -> end goodbye",
    "call {autumn}T01:30:00Z -> transfer first 1",
    "call {autumn}T02:30:00Z -> end goodbye",
  ])
}

test "weekdays and holidays are the zone's, where it's already tomorrow" {
  hours = `[{"days": ["fri"], "from": "00:00", "to": "09:00"}]`
  fields = `"line": "1", "holidays": ["2027-01-15"], "hours": ` + hours
  written = script_of(`"first": {"type": "department", ` + fields + `}`)
  expect_dialogue(Flow(Script { ..written, time_zone: "Asia/Kathmandu" }), [
    "call 2027-01-07T18:14:59Z -> end goodbye",
    "call 2027-01-07T18:15:00Z -> transfer first 1",
    "call 2027-01-08T03:15:00Z -> end goodbye",
    "call 2027-01-14T18:15:00Z -> end goodbye",
    "call 2027-01-21T18:15:00Z -> transfer first 1",
  ])
}

test "a department that closes during the call isn't transferred to" {
  welcome = `"first": {"type": "notice", "prompt": "welcome", "next": "sales"}`
  expect_dialogue(flow_of([welcome, office("sales", `"closed": "bye",`), bye].join(",")), [
    "call 16:59:55 -> play 1 welcome",
    "tick 17:00:00 -> ok",
    "tick 16:59:59 -> error clock_went_back",
    "tick 17:00:00 -> ok",
    "done 1 -> end thanks",
  ])
}

test "a closed department passes the call on, and its holidays are local dates" {
  first = office("first", `"closed": "night", "holidays": ["2027-07-07"],`)
  expect_dialogue(flow_of([first, night_desk].join(",")), [
    "call 20:00:00 -> transfer night 900",
    "call 2027-07-06T23:00:00-12:00 -> transfer night 900",
    "call 2027-07-07T23:00:00-12:00 -> transfer first 200",
  ])
}

test "a holiday closes only its own half of a night shift" {
  shifts = [
    `{"days": ["fri"], "from": "22:00", "to": "24:00"}`,
    `{"days": ["sat"], "from": "00:00", "to": "06:00"}`,
  ]
  fields = `"line": "2999", "ring": {"overflow": "support"}, "holidays": ["2027-01-08"]`
  lost_phone =
    `"lost_phone": {"type": "department", ` + fields + `, "hours": [` + shifts.join(",") + `]}`
  (time, reply) = each(
    ("2027-01-08T23:00:00Z", "end goodbye"),
    ("2027-01-09T01:00:00Z", "ring 2 lost_phone 2999"),
  )
  expect_dialogue(operator_key_flow([lost_phone]), call_with("21", time) + ["done 1 -> {reply}"])
}

test "a call with nowhere to go reaches the operator only while it's open" {
  steps = [
    `"first": {"type": "department", "line": "100", "hours": []}`,
    office("desk", `"closed": "first",`),
  ]
  expect_dialogue(
    flow_of(steps.join(","), `"operator": "desk", "prompts": {"goodbye": "sorry"},`),
    ["call 12:00:00 -> transfer desk 200", "call 20:00:00 -> end sorry"],
  )
}
