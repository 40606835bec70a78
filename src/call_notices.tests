// Calls through notices. That includes all that a mandatory notice does to waiting keys, to the
// operator key and to the number after it.
import ./flow { Flow }
import ./helpers { ahead, expect_dialogue, flow_of, night_desk, notice, typing }
import ./samples { call_with, four_digit_account, operator_key_flow }

// A welcome that can't be skipped, a notice of the given kind, and a menu.
fn notice_before_menu(kind: Str) -> Flow {
  steps = [
    `"first": {"type": "notice", "kind": "full", "prompt": "welcome", "next": "notice"}`,
    `"notice": {"type": "notice", "kind": "` + kind + `", "prompt": "notice", "next": "main"}`,
    `"main": {"type": "menu", "prompt": "main", "keys": {"1": "night", "2": "notice"}}`,
    night_desk,
  ]
  flow_of(steps.join(","))
}

test "a key skips a skippable notice, and is still used" {
  expect_dialogue(notice_before_menu("skippable"), [
    "call -> play 1 welcome",
    "done 1 -> play 2 notice",
    "key 1 -> transfer night 900",
    "call -> play 3 welcome",
    "key 1 -> ok",
    "done 3 -> transfer night 900",
  ])
}

test "keys wait through a full notice" {
  expect_dialogue(notice_before_menu("full"), [
    "call -> play 1 welcome",
    "key 2 -> ok",
    "done 1 -> play 2 notice",
    "key 1 -> ok",
    "done 2 -> play 3 notice",
    "done 3 -> transfer night 900",
  ])
}

test "a mandatory notice clears the keys pressed before it and during it" {
  expect_dialogue(notice_before_menu("mandatory"), [
    "call -> play 1 welcome",
    "key 1 -> ok",
    "done 1 -> play 2 notice",
    "key 1 -> ok",
    "done 2 -> play 3 main",
    "key 1 -> transfer night 900",
  ])
}

test "the late end of a prompt that was cut short doesn't end a mandatory notice" {
  expect_dialogue(notice_before_menu("mandatory"), [
    "call -> play 1 welcome",
    "done 1 -> play 2 notice",
    "done 2 -> play 3 main",
    "key 2 -> play 4 notice",
    "done 3 -> ok",
    "key 1 -> ok",
    "done 4 -> play 5 main",
  ])
}

test "the late end of an earlier call's prompt doesn't end a mandatory notice" {
  steps = [
    `"first": {"type": "notice", "kind": "mandatory", "prompt": "terms", "next": "agree"}`,
    `"agree": {"type": "menu", "prompt": "agree", "keys": {"1": "night"}}`,
    night_desk,
  ]
  expect_dialogue(flow_of(steps.join(",")), [
    "call -> play 1 terms",
    "hangup -> ok",
    "call -> play 2 terms",
    "done 1 -> ok",
    "key 1 -> ok",
    "done 2 -> play 3 agree",
  ])
}

test "a mandatory notice clears the operator key like any other" {
  expect_dialogue(
    operator_key_flow(),
    call_with("14821#10") + [
      "done 1 -> play 2 payment_terms",
      "key 0 -> ok",
      "done 2 -> play 3 press_1_to_agree",
      "key 0 -> ring 4 customer_care 2000 account=4821",
    ],
  )
}

fn mandatory_offers(next: Str) -> Text { notice("offers", next, "mandatory", "latest_offers") }

test "the operator key waits for a mandatory notice that follows, which clears it" {
  expect_dialogue(
    operator_key_flow([mandatory_offers("main")]),
    call_with("0") + [
      "done 1 -> play 2 latest_offers",
      "key 0 -> ok",
      "done 2 -> play 3 main_menu",
      "key 0 -> ring 4 customer_care 2000",
    ],
  )
}

test "the operator key skips a skippable notice only as far as a mandatory one" {
  expect_dialogue(
    operator_key_flow([
      notice("welcome", "offers", "skippable", "welcome"),
      mandatory_offers("main"),
    ]),
    call_with("") + ["key 0 -> play 2 latest_offers", "done 2 -> play 3 main_menu"],
  )
}

test "the operator key waits through a run of notices, but only until its last mandatory one" {
  steps = [
    mandatory_offers("a"),
    notice("a", "b", "full", "a"),
    notice("b", "c", "skippable", "b"),
    notice("c", "d", "mandatory", "c"),
    notice("d", "main", "full", "d"),
  ]
  expect_dialogue(
    operator_key_flow(steps),
    call_with("") + [
      "done 1 -> play 2 latest_offers",
      "done 2 -> play 3 a",
      "key 0 -> ok",
      "done 3 -> play 4 c",
      "done 4 -> play 5 d",
      "key 0 -> ring 6 customer_care 2000",
    ],
  )
}

test "the operator key passes a mandatory notice that's behind another kind of step" {
  step = each(
    `{"type": "menu", "prompt": "p", "keys": {"1": "payment_terms"}}`,
    `{"type": "number", "prompt": "p", "min_digits": 1, "max_digits": 1, "next": "payment_terms"}`,
    `{"type": "department", "line": "1", "hours": [], "closed": "payment_terms"}`,
  )
  expect_dialogue(
    operator_key_flow([`"offers": ` + step]),
    call_with("") + ["key 0 -> ring 2 customer_care 2000"],
  )
}

// A call whose keys are cleared by a mandatory notice just before the account step.
fn clearing(keys: Str) -> List<Text> {
  call_with("")
    + ["done 1 -> play 2 latest_offers"]
    + ahead(keys)
    + ["done 2 -> play 3 enter_account_then_hash"]
}

test "a number that runs on from a cleared digit is heard out, and is one mistake" {
  expect_dialogue(
    operator_key_flow([mandatory_offers("account")]),
    clearing("48")
      + typing("2193")
      + ["key # -> play 4 not_valid enter_account_then_hash"]
      + typing("482193")
      + ["key # -> play 5 bills_menu", "key 2 -> ring 6 billing 2001 account=482193"],
  )
}

test "the try after a number that ran on is accepted, even with no pause between them" {
  expect_dialogue(
    operator_key_flow([four_digit_account, mandatory_offers("account")]),
    clearing("48")
      + typing("219")
      + ["key 3 -> play 4 not_valid enter_account_then_hash"]
      + typing("556")
      + ["key 6 -> play 5 bills_menu", "key 2 -> ring 6 billing 2001 account=5566"],
  )
}

test "a pause or another key after the cleared digits keeps a number apart from them" {
  (keys, time, prompts) = each(
    ("48", "10:00:08", "bills_menu"),
    ("48", "10:00:07", "not_valid enter_account_then_hash"),
    ("48", "10:00:07.999", "not_valid enter_account_then_hash"),
    ("48#", "10:00:00", "bills_menu"),
    ("48*", "10:00:00", "bills_menu"),
    ("#0", "10:00:00", "not_valid enter_account_then_hash"),
  )
  expect_dialogue(
    operator_key_flow([mandatory_offers("account")]),
    clearing(keys) + ["tick {time} -> ok"] + typing("2193") + ["key # -> play 4 {prompts}"],
  )
}

test "a number can run on from a digit that was waiting when the mandatory notice began" {
  expect_dialogue(
    operator_key_flow([mandatory_offers("account")]),
    call_with("48")
      + ["done 1 -> play 2 latest_offers", "done 2 -> play 3 enter_account_then_hash"]
      + typing("2193")
      + ["tick 10:00:08 -> play 4 not_valid enter_account_then_hash"],
  )
}

test "a second mandatory notice that clears nothing doesn't hide the first one's digits" {
  expect_dialogue(
    operator_key_flow([mandatory_offers("more"), notice("more", "account", "mandatory")]),
    call_with("48")
      + [
        "done 1 -> play 2 latest_offers",
        "done 2 -> play 3 p",
        "done 3 -> play 4 enter_account_then_hash",
      ]
      + typing("2193")
      + ["key # -> play 5 not_valid enter_account_then_hash"],
  )
}

test "a number that's typed ahead runs on from a cleared digit, however long it then waits" {
  expect_dialogue(
    operator_key_flow([mandatory_offers("more"), notice("more", "account", "full")]),
    call_with("48")
      + ["done 1 -> play 2 latest_offers", "done 2 -> play 3 p"]
      + ahead("2193#")
      + ["tick 10:01:00 -> ok", "done 3 -> play 4 not_valid enter_account_then_hash"],
  )
}

test "a menu's key keeps a number apart from the cleared digits" {
  expect_dialogue(
    operator_key_flow([mandatory_offers("main")]),
    call_with("48")
      + [
        "done 1 -> play 2 latest_offers",
        "done 2 -> play 3 main_menu",
        "key 1 -> play 4 enter_account_then_hash",
      ]
      + typing("2193")
      + ["key # -> play 5 bills_menu"],
  )
}
