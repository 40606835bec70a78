// Calls to departments that are rung first: their answers, holds, closings, tries and overflows.
import ./helpers {
  ahead, bye, expect_dialogue, flow_of, last_resort_flow, night_desk, office, overflowing_to,
  two_digits,
}
import ./samples { call_with, operator_key_flow, ring_billing, ringing_flow }

test "a department with a ring is only transferred to when it answers that ring" {
  expect_dialogue(
    ringing_flow(),
    ring_billing() + [
      "done 2 -> ok",
      "busy 1 -> ok",
      "answered 3 -> ok",
      "tick 10:00:14 -> ok",
      "answered 2 -> transfer billing 2001 account=4821",
      "answered 2 -> error no_call",
      "busy 2 -> error no_call",
    ],
  )
}

test "the late answer to an earlier call's ring doesn't transfer the next caller" {
  expect_dialogue(flow_of(office("first", `"ring": {},`)), [
    "call -> ring 1 first 200",
    "hangup -> ok",
    "call -> ring 2 first 200",
    "answered 1 -> ok",
    "answered 2 -> transfer first 200",
  ])
}

test "as many keys wait during a ring as during a full notice" {
  expect_dialogue(
    ringing_flow(),
    ring_billing("17:29:59") + ahead("*".repeat(255) + "2") + [
      "key 1 -> error too_many_keys",
      "tick 17:30:00 -> play 3 that_team_is_closed",
      "done 3 -> play 4 support_menu",
    ],
  )
}

test "a ring that times out is held, tried again and passed on with its numbers" {
  expect_dialogue(
    ringing_flow(),
    ring_billing() + [
      "tick 10:00:15 -> play 3 please_hold",
      "answered 2 -> ok",
      "key 5 -> ok",
      "done 3 -> ring 4 billing 2001 account=4821",
      "busy 4 -> ring 5 customer_care 2000 account=4821",
      "answered 5 -> transfer customer_care 2000 account=4821",
    ],
  )
}

test "a hold isn't a ring, and each ring is timed from its own start" {
  expect_dialogue(
    ringing_flow(),
    ring_billing() + [
      "busy 2 -> play 3 please_hold",
      "busy 2 -> ok",
      "busy 3 -> ok",
      "answered 3 -> ok",
      "tick 10:01:00 -> ok",
      "done 3 -> ring 4 billing 2001 account=4821",
      "tick 10:01:14.999 -> ok",
      "tick 10:01:15 -> ring 5 customer_care 2000 account=4821",
    ],
  )
}

test "a closing stops a ring, and the call goes on as from a closed department" {
  expect_dialogue(
    ringing_flow(),
    ring_billing("17:29:45") + [
      "tick 17:29:59 -> ok",
      "tick 17:30:00 -> play 3 that_team_is_closed",
      "answered 2 -> ok",
      "done 3 -> play 4 main_menu",
    ],
  )
}

test "a closing during a hold is noticed when the hold ends" {
  expect_dialogue(
    ringing_flow(),
    ring_billing("17:29:45") + [
      "busy 2 -> play 3 please_hold",
      "tick 17:30:00 -> ok",
      "done 3 -> play 4 that_team_is_closed",
    ],
  )
}

test "a department that closes and opens again between two ticks has stayed open" {
  expect_dialogue(
    operator_key_flow(),
    ring_billing("17:29:59") + ["tick 2027-01-08T09:00:00Z -> play 3 please_hold"],
  )
}

test "a department that's closed follows its closed step, even with no tries left" {
  first = office("first", `"ring": {"overflow": "sorry"}, "closed": "bye",`)
  sorry = `"sorry": {"type": "notice", "prompt": "sorry", "next": "first"}`
  expect_dialogue(flow_of([first, sorry, bye].join(",")), [
    "call 16:59:59 -> ring 1 first 200",
    "busy 1 -> play 2 sorry",
    "tick 17:00:00 -> ok",
    "done 2 -> end thanks",
  ])
}

test "a failed try isn't one of the caller's failures" {
  rest: List<Text> = [
    "busy 2 -> play 3 please_hold",
    "done 3 -> ring 4 billing 2001 account=4821",
    "answered 4 -> transfer billing 2001 account=4821",
  ]
  expect_dialogue(ringing_flow(max_failures: 1), ring_billing() + rest)
}

test "a menu choice gives every department its tries back, even if it was pressed ahead" {
  expect_dialogue(
    ringing_flow(),
    call_with("21") + [
      "done 1 -> ring 2 lost_phone 2999",
      "key 1 -> ok",
      "busy 2 -> ring 3 lost_phone 2999",
      "busy 3 -> play 4 support_menu",
      "key 0 -> ring 5 customer_care 2000",
      "busy 5 -> ring 6 billing 2001",
    ],
  )
}

test "a mistake or a silence gives no tries back" {
  menu = `"type": "menu", "keys": {"1": "first"}, "retry": {"tries": 2, "give_up": "first"}`
  expect_dialogue(overflowing_to(menu), [
    "call 12:00:00 -> ring 1 first 200",
    "busy 1 -> play 2 p",
    "key 9 -> play 3 not_valid p",
    "done 3 -> listen",
    "tick 12:00:05 -> end goodbye",
  ])
}

test "a number gives no tries back" {
  expect_dialogue(overflowing_to(two_digits + `"next": "first"`), [
    "call -> ring 1 first 200",
    "busy 1 -> play 2 p",
    "key 1 -> listen",
    "key 2 -> listen",
    "key # -> end goodbye",
  ])
}

test "two teams that overflow to each other run out of tries" {
  expect_dialogue(
    ringing_flow(),
    ring_billing() + [
      "busy 2 -> play 3 please_hold",
      "done 3 -> ring 4 billing 2001 account=4821",
      "busy 4 -> ring 5 customer_care 2000 account=4821",
      "tick 10:00:19 -> ok",
      "tick 10:00:20 -> end goodbye",
    ],
  )
}

test "a last try with no overflow, or one that comes back, leaves the call nowhere to go" {
  first =
    office("first", each(`"ring": {},`, `"ring": {"overflow": "first"},`) + `"closed": "bye",`)
  expect_dialogue(flow_of([first, night_desk, bye].join(","), `"operator": "night",`), [
    "call -> ring 1 first 200",
    "busy 1 -> transfer night 900",
    "call -> ring 2 first 200",
    "tick 12:00:20 -> transfer night 900",
  ])
}

test "a call with nowhere to go rings the operator, and doesn't follow its overflow" {
  (keys, max_failures) = each(("999", 6), ("9", 1))
  last: Text = each("busy 2 -> end goodbye", "answered 2 -> transfer customer_care 2000")
  expect_dialogue(
    ringing_flow(max_failures),
    call_with(keys) + ["done 1 -> ring 2 customer_care 2000", last],
  )
}

test "a call with nowhere to go holds between the operator's tries, and no key gets it out" {
  expect_dialogue(last_resort_flow(), [
    "call 12:00:00 -> play 1 main",
    "key 9 -> ring 2 desk 200",
    "key 1 -> ok",
    "tick 12:00:20 -> play 3 music",
    "key 1 -> ok",
    "done 3 -> ring 4 desk 200",
    "busy 4 -> end goodbye",
  ])
}

test "a call with nowhere to go is told goodbye if the operator closes during a ring or a hold" {
  rest: List<Text> = each(
    ["tick 17:00:00 -> end goodbye"],
    ["busy 2 -> play 3 music", "tick 17:00:00 -> ok", "done 3 -> end goodbye"],
  )
  start: List<Text> = ["call 16:59:59 -> play 1 main", "key 9 -> ring 2 desk 200"]
  expect_dialogue(last_resort_flow(), start + rest)
}

test "an operator that the caller chose has its overflow followed, and keeps its count of tries" {
  expect_dialogue(last_resort_flow(), [
    "call -> play 1 main",
    "key 1 -> ring 2 desk 200",
    "busy 2 -> play 3 music",
    "done 3 -> ring 4 desk 200",
    "busy 4 -> play 5 main",
    "key 9 -> end goodbye",
  ])
}
