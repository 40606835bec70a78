// Calls in which a number is typed, at its step or ahead of it. A number that runs on from a
// mandatory notice is tested in call_notices.tests.
import ./flow { Flow }
import ./helpers {
  ahead, expect_dialogue, flow_of, night_desk, office, overflowing_to, two_digits, typing,
}
import ./samples { call_with, carrier_flow, four_digit_account, operator_key_flow }

// Asks for an account of 2 or 3 digits and a PIN of 2. Then 1 confirms them and 2 starts again.
fn numbers() -> Flow {
  steps = [
    `"first": {"type": "number", "prompt": "account", "min_digits": 2, "max_digits": 3, "next": "code"}`,
    `"code": {"type": "number", "prompt": "pin", "min_digits": 2, "max_digits": 2, "next": "confirm", "wait_for_hash": false}`,
    `"confirm": {"type": "menu", "prompt": "confirm", "keys": {"1": "night", "2": "first"}}`,
    night_desk,
  ]
  flow_of(steps.join(","), `"operator": "night",`)
}

const account_007: List<Text> = ["call -> play 1 account"] + typing("007") + ["key # -> play 2 pin"]

test "numbers are passed on as they were typed" {
  expect_dialogue(
    numbers(),
    account_007 + [
      "key 4 -> listen",
      "key 2 -> play 3 confirm",
      "key 1 -> transfer night 900 code=42 first=007",
    ],
  )
}

test "a number that's too short, too long or has a star is a mistake, and none of it is kept" {
  (digits, last) = each(("", "#"), ("1", "#"), ("123456", "#"), ("12", "*"), ("1".repeat(64), "1"))
  wrong = typing(digits) + ["key {last} -> play 2 not_valid account"]
  right = typing("89") + ["key # -> play 3 pin"]
  rest: List<Text> = [
    "key 4 -> listen",
    "key 2 -> play 4 confirm",
    "key 1 -> transfer night 900 code=42 first=89",
  ]
  expect_dialogue(numbers(), ["call -> play 1 account"] + wrong + right + rest)
}

test "a hash after a number that ended at its most digits is a key for the next step" {
  expect_dialogue(
    operator_key_flow([four_digit_account]),
    call_with("14821#") + ["done 1 -> play 2 not_valid bills_menu"],
  )
}

test "a number that the caller came back to correct isn't passed on" {
  expect_dialogue(
    numbers(),
    account_007 + [
      "key 4 -> listen",
      "key 2 -> play 3 confirm",
      "key 2 -> play 4 account",
      "key # -> play 5 not_valid account",
      "key # -> play 6 not_valid account",
      "key # -> transfer night 900 code=42",
    ],
  )
}

test "an overflow to a number step asks for its number afresh" {
  steps = [
    `"first": {"prompt": "p", `
      + two_digits
      + `"next": "desk", "retry": {"tries": 1, "give_up": "night"}}`,
    office("desk", `"ring": {"overflow": "first"},`),
    night_desk,
  ]
  expect_dialogue(flow_of(steps.join(",")), [
    "call -> play 1 p",
    "key 1 -> listen",
    "key 2 -> listen",
    "key # -> ring 2 desk 200 first=12",
    "busy 2 -> play 3 p",
    "key * -> transfer night 900",
  ])
}

test "a hangup after a refused call keeps the last caller's number from the next" {
  expect_dialogue(
    operator_key_flow(),
    call_with("14821#") + [
      "done 1 -> play 2 bills_menu",
      "call 10:00:00 -> error call_in_progress",
      "hangup -> ok",
      "call 10:00:00 -> play 3 welcome",
      "key 0 -> ring 4 customer_care 2000",
    ],
  )
}

test "a pause ends a number, and each digit starts the pause again" {
  expect_dialogue(numbers(), [
    "call 12:00:00 -> play 1 account",
    "key 1 -> listen",
    "done 1 -> ok",
    "tick 12:00:04 -> ok",
    "key 2 -> listen",
    "tick 12:00:08 -> ok",
    "tick 12:00:09 -> play 2 pin",
    "done 2 -> listen",
    "tick 12:00:14 -> play 3 no_input pin",
    "key 4 -> listen",
    "tick 12:00:19 -> play 4 not_valid pin",
  ])
}

test "a pause ends a number that's typed ahead" {
  pause: List<Text> = ["tick 10:00:{each("10", "08")} -> ok"]
  expect_dialogue(
    carrier_flow(),
    call_with("14821") + pause + ["key 2 -> ok", "done 1 -> transfer billing 2001 account=4821"],
  )
}

test "a pause ends a number that's typed during a ring" {
  expect_dialogue(overflowing_to(two_digits + `"next": "night"`), [
    "call 12:00:00 -> ring 1 first 200",
    "key 1 -> ok",
    "key 2 -> ok",
    "tick 12:00:05 -> ok",
    "key 3 -> ok",
    "busy 1 -> transfer night 900 next=12",
  ])
}

test "a shorter wait doesn't end a number that's typed ahead" {
  expect_dialogue(
    carrier_flow(),
    call_with("14821") + [
      "tick 10:00:07 -> ok",
      "key 2 -> ok",
      "done 1 -> listen",
      "tick 10:00:14 -> ok",
      "tick 10:00:15 -> play 2 bills_menu",
      "key 2 -> transfer billing 2001 account=48212",
    ],
  )
}

test "a number whose pause passed during a notice ends with the notice" {
  expect_dialogue(
    carrier_flow(),
    call_with("14821") + [
      "tick 10:00:{each("20", "08")} -> ok",
      "done 1 -> play 2 bills_menu",
      "key 2 -> transfer billing 2001 account=4821",
    ],
  )
}

test "only the rest of a pause is waited for after a notice" {
  expect_dialogue(
    carrier_flow(),
    call_with("14821") + [
      "tick 10:00:05 -> ok",
      "done 1 -> listen",
      "tick 10:00:07 -> ok",
      "tick 10:00:08 -> play 2 bills_menu",
    ],
  )
}

test "a key that's refused doesn't put off a number's pause" {
  expect_dialogue(
    operator_key_flow(),
    call_with("*".repeat(251) + "14821") + [
      "tick 10:00:05 -> ok",
      "key 9 -> error too_many_keys",
      "tick 10:00:08 -> ok",
      "done 1 -> play 2 bills_menu",
    ],
  )
}

test "a number that a pause leaves too short is a mistake, and the next key begins the next try" {
  (keys, reply) = each(
    ("5566#2", "transfer billing 2001 account=5566"),
    ("", "play 2 not_valid enter_account_then_hash"),
  )
  expect_dialogue(
    carrier_flow(),
    call_with("148") + ["tick 10:00:10 -> ok"] + ahead(keys) + ["done 1 -> {reply}"],
  )
}

test "a wait before a number's first digit or a menu's key means nothing among waiting keys" {
  start = call_with("1") + ["tick 10:00:30 -> ok"]
  expect_dialogue(carrier_flow(), start + ["done 1 -> play 2 enter_account_then_hash"])
  expect_dialogue(
    carrier_flow(),
    start
      + ahead("4821#")
      + ["tick 10:00:50 -> ok", "key 2 -> ok", "done 1 -> transfer billing 2001 account=4821"],
  )
}

test "a hash or a star after a pause is a key for the next step" {
  (key, reply) = each(("#", "play 2 not_valid bills_menu"), ("*", "play 2 main_menu"))
  expect_dialogue(
    carrier_flow(),
    call_with("14821") + ["tick 10:00:10 -> ok"] + ahead(key) + ["done 1 -> {reply}"],
  )
}
