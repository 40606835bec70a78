// Calls in which the operator key is pressed: at a menu or a number, during a notice, and during a
// ring or a hold. What a mandatory notice does to it is tested in call_notices.tests.
import ./flow { Flow }
import ./helpers { ahead, expect_dialogue, flow_of, last_resort_flow, office, typing }
import ./samples { call_with, operator_key_flow, ring_billing }
import ./script { Script }

fn at_bills_menu(account: Str) -> List<Text> {
  call_with("1")
    + ["done 1 -> play 2 enter_account_then_hash"]
    + typing(account)
    + ["key # -> play 3 bills_menu"]
}

test "the operator key is a digit at a number step, and leads to the operator from a menu" {
  silence: List<Text> = each([], ["done 3 -> listen"])
  expect_dialogue(
    operator_key_flow(),
    at_bills_menu("0482") + silence + ["key 0 -> ring 4 customer_care 2000 account=0482"],
  )
}

test "the operator key is an ordinary key at a number step, and at a menu that lists it" {
  expect_dialogue(
    operator_key_flow(key: "*"),
    call_with("1")
      + [
        "done 1 -> play 2 enter_account_then_hash",
        "key * -> play 3 not_valid enter_account_then_hash",
      ]
      + typing("4821")
      + ["key # -> play 4 bills_menu", "key * -> play 5 main_menu"],
  )
}

test "the operator key is no mistake at a menu, even with only one failure allowed" {
  // A call that had used up its failures would be told goodbye, and not overflow to billing.
  rest: List<Text> = [
    "key 0 -> ring 4 customer_care 2000 account=4821",
    "busy 4 -> ring 5 billing 2001 account=4821",
  ]
  expect_dialogue(operator_key_flow(max_failures: 1), at_bills_menu("4821") + rest)
}

test "other keys that a menu doesn't list are still mistakes" {
  expect_dialogue(
    operator_key_flow(),
    at_bills_menu("4821") + ["key 9 -> play 4 not_valid bills_menu"],
  )
}

// A menu that lists no keys, and an operator who is rung once and overflows to it.
fn empty_menu_flow() -> Flow {
  steps = [
    `"first": {"type": "menu", "prompt": "main", "keys": {}}`,
    office("desk", `"ring": {"overflow": "first"},`),
  ]
  flow_of(steps.join(","), `"operator": "desk", "operator_key": "0",`)
}

test "an operator key that a menu takes gives the tries back, even if it had to wait" {
  expect_dialogue(empty_menu_flow(), [
    "call -> play 1 main",
    "key 0 -> ring 2 desk 200",
    "key 0 -> ok",
    "busy 2 -> ring 3 desk 200",
    "busy 3 -> play 4 main",
    "key 0 -> ring 5 desk 200",
  ])
}

test "the operator key stops a full notice, and waits while the operator is rung" {
  expect_dialogue(
    operator_key_flow(),
    call_with("") + [
      "key 0 -> ring 2 customer_care 2000",
      "done 1 -> ok",
      "key 0 -> ok",
      "answered 2 -> transfer customer_care 2000",
    ],
  )
}

test "the operator key stops a skippable notice, even if the menu after it lists that key" {
  expect_dialogue(
    operator_key_flow(key: "1"),
    call_with("") + ["done 1 -> play 2 latest_offers", "key 1 -> ring 3 customer_care 2000"],
  )
}

test "the operator key stops another department's ring, whose late answer is ignored" {
  expect_dialogue(
    operator_key_flow(),
    ring_billing() + [
      "key 0 -> ring 3 customer_care 2000 account=4821",
      "answered 2 -> ok",
      "answered 3 -> transfer customer_care 2000 account=4821",
    ],
  )
}

test "the operator key stops a ring for another department on the operator's line" {
  steps = [office("first", `"ring": {},`), office("desk")]
  expect_dialogue(flow_of(steps.join(","), `"operator": "desk", "operator_key": "#",`), [
    "call -> ring 1 first 200",
    "key # -> transfer desk 200",
  ])
}

test "the operator key stops a hold, and gives every department its tries back" {
  expect_dialogue(
    operator_key_flow(),
    call_with("") + [
      "key 0 -> ring 2 customer_care 2000",
      "busy 2 -> ring 3 billing 2001",
      "busy 3 -> play 4 please_hold",
      "key 0 -> ring 5 customer_care 2000",
      "busy 5 -> ring 6 billing 2001",
      "busy 6 -> play 7 please_hold",
    ],
  )
}

test "the operator key doesn't disturb a hold for the operator, whether it was chosen or not" {
  flow = Flow(Script { ..last_resort_flow().script, operator_key: :digit('0') })
  (key, last) = each(("0", "ring 5 desk 200"), ("9", "end goodbye"))
  dialogue: List<Text> = [
    "call -> play 1 main",
    "key {key} -> ring 2 desk 200",
    "busy 2 -> play 3 music",
    "key 0 -> ok",
    "done 3 -> ring 4 desk 200",
    "busy 4 -> {last}",
  ]
  expect_dialogue(flow, dialogue)
}

test "an operator key behind other keys may be part of a number, and waits for a menu" {
  expect_dialogue(
    operator_key_flow(),
    call_with("14021#0") + ["done 1 -> ring 2 customer_care 2000 account=4021"],
  )
}

test "a number that a pause finished goes with a waiting operator key" {
  rest: List<Text> = [
    "tick 10:00:08 -> ok",
    "key 0 -> ok",
    "done 1 -> ring 2 customer_care 2000 account=4821",
  ]
  expect_dialogue(operator_key_flow(), call_with("14821") + rest)
}

test "the operator key doesn't stop a ring from behind another key" {
  expect_dialogue(
    operator_key_flow(),
    ring_billing() + ahead("50") + ["answered 2 -> transfer billing 2001 account=4821"],
  )
}

test "an operator key that had to wait stops no later ring, even when it's first in line" {
  expect_dialogue(
    operator_key_flow(),
    call_with("14821#20") + [
      "done 1 -> ring 2 billing 2001 account=4821",
      "key 0 -> ok",
      "busy 2 -> play 3 please_hold",
    ],
  )
}

test "the operator key is refused behind as many keys as may wait" {
  expect_dialogue(
    operator_key_flow(),
    call_with("*".repeat(256)) + ["key 0 -> error too_many_keys"],
  )
}

test "the operator key leaves a call nowhere to go if the operator is closed and has no closed step" {
  expect_dialogue(empty_menu_flow(), ["call 20:00:00 -> play 1 main", "key 0 -> end goodbye"])
}

test "from a notice or a menu, the operator key follows a closed operator's closed step" {
  expect_dialogue(
    operator_key_flow(),
    call_with("", "22:00:00")
      + ["key 0 -> play 2 that_team_is_closed", "done 2 -> play 3 main_menu"],
  )
  expect_dialogue(
    operator_key_flow(),
    call_with("14821#", "22:00:00")
      + ["done 1 -> play 2 bills_menu", "key 0 -> play 3 that_team_is_closed"],
  )
}

fn ring_lost_phone(time: Str) -> List<Text> {
  call_with("21", time) + ["done 1 -> ring 2 lost_phone 2999"]
}

test "a ring goes on if the caller asks for an operator who's closed" {
  expect_dialogue(
    operator_key_flow([office("customer_care")]),
    ring_lost_phone("22:00:00") + ["key 0 -> ok", "answered 2 -> transfer lost_phone 2999"],
  )
}

test "a hold goes on if the caller asks for an operator who's closed" {
  expect_dialogue(
    operator_key_flow([
      `"lost_phone": {"type": "department", "line": "2999", "ring": {"tries": 2}}`,
    ]),
    ring_lost_phone("22:00:00")
      + ["busy 2 -> play 3 please_hold", "key 0 -> ok", "done 3 -> ring 4 lost_phone 2999"],
  )
}

test "a key for a closed operator waits out the ring, and the next menu takes it" {
  expect_dialogue(
    operator_key_flow(),
    ring_lost_phone("22:00:00") + ["key 0 -> ok", "busy 2 -> play 3 that_team_is_closed"],
  )
}

test "a key for a closed operator keeps waiting when it opens, and so does a second press" {
  expect_dialogue(
    operator_key_flow(),
    ring_lost_phone("07:59:59") + [
      "key 0 -> ok",
      "tick 08:00:00 -> ok",
      "key 0 -> ok",
      "busy 2 -> ring 3 customer_care 2000",
    ],
  )
}

test "the latest tick says whether the operator key stops a ring" {
  reaches_operator = "key 0 -> ring 3 customer_care 2000"
  expect_dialogue(operator_key_flow(), ring_lost_phone("20:59:59") + [reaches_operator])
  expect_dialogue(
    operator_key_flow(),
    ring_lost_phone("20:59:59") + ["tick 21:00:00 -> ok", "key 0 -> ok"],
  )
  expect_dialogue(
    operator_key_flow(),
    ring_lost_phone("07:59:59") + ["tick 08:00:00 -> ok", reaches_operator],
  )
}
