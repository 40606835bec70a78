// Calls through prompts and menus, with keys pressed ahead, mistakes and silences. Each other
// subject has a file of its own, such as call_rings.tests.
import ./helpers { ahead, bye, expect_dialogue, flow_of, night_desk, office }

const two_notices = [
  `"first": {"type": "notice", "prompt": "welcome", "next": "second"}`,
  `"second": {"type": "notice", "prompt": "outage", "next": "bye"}`,
  bye,
].join(",")

test "notices play in turn" {
  expect_dialogue(flow_of(two_notices), [
    "call -> play 1 welcome",
    "done 1 -> play 2 outage",
    "done 2 -> end thanks",
  ])
}

test "the end of some other prompt is ignored" {
  expect_dialogue(flow_of(two_notices), [
    "call -> play 1 welcome",
    "done 2 -> ok",
    "done 1 -> play 2 outage",
    "done 1 -> ok",
  ])
}

test "a connection carries one call after another" {
  expect_dialogue(flow_of(two_notices), [
    "done 1 -> error no_call",
    "call -> play 1 welcome",
    "call -> error call_in_progress",
    "hangup -> ok",
    "hangup -> error no_call",
    "call -> play 2 welcome",
    "done 2 -> play 3 outage",
    "done 3 -> end thanks",
    "done 3 -> error no_call",
    "call -> play 4 welcome",
  ])
}

// A welcome, then a main menu whose key 1 leads to a submenu. In both, * goes to the main menu.
fn menus(retry: Str = "", fields: Str = "") -> Flow {
  steps = [
    `"first": {"type": "notice", "kind": "full", "prompt": "welcome", "next": "main"}`,
    `"main": {"type": "menu", "prompt": "main", "keys": {"1": "sub", "2": "bye", "*": "main"}}`,
    `"sub": {"type": "menu", "prompt": "sub", "keys": {"2": "night", "*": "main"}, "retry": {`
      + retry
      + `}}`,
    office("desk"),
    night_desk,
    bye,
  ]
  flow_of(steps.join(","), fields)
}

test "a key chooses from a menu, during its prompt or after it" {
  expect_dialogue(menus(), [
    "call -> play 1 welcome",
    "done 1 -> play 2 main",
    "done 2 -> listen",
    "done 2 -> ok",
    "key 1 -> play 3 sub",
    "key 2 -> transfer night 900",
  ])
}

test "keys pressed ahead are used in order" {
  expect_dialogue(menus(), [
    "call -> play 1 welcome",
    "key 1 -> ok",
    "key 2 -> ok",
    "done 1 -> transfer night 900",
    "call -> play 2 welcome",
    "key 2 -> ok",
    "key 1 -> ok",
    "done 2 -> end thanks",
    "call -> play 3 welcome",
    "done 3 -> play 4 main",
  ])
}

test "a wrong key pressed ahead doesn't lose the keys after it" {
  expect_dialogue(menus(), [
    "call -> play 1 welcome",
    "key 9 -> ok",
    "key 1 -> ok",
    "key 9 -> ok",
    "done 1 -> play 2 not_valid sub",
  ])
}

test "a key past the limit is refused, and the earlier ones are kept" {
  held = ahead("*".repeat(255))
  rest: List<Text> = ["key 1 -> ok", "key 2 -> error too_many_keys", "done 1 -> play 2 sub"]
  expect_dialogue(menus(), ["call -> play 1 welcome"] + held + rest)
}

test "a menu gives up after its tries, and the next step has tries of its own" {
  expect_dialogue(menus(`"tries": 2, "give_up": "main"`, `"operator": "desk",`), [
    "call -> play 1 welcome",
    "key 1 -> ok",
    "done 1 -> play 2 sub",
    "key # -> play 3 not_valid sub",
    "key 0 -> play 4 main",
    "key 0 -> play 5 not_valid main",
    "key 0 -> play 6 not_valid main",
    "key 0 -> transfer desk 200",
  ])
}

test "right keys between the mistakes don't keep a call going forever" {
  expect_dialogue(menus(fields: `"operator": "desk", "max_failures": 3,`), [
    "call 20:00:00 -> play 1 welcome",
    "done 1 -> play 2 main",
    "key 9 -> play 3 not_valid main",
    "key * -> play 4 main",
    "key 9 -> play 5 not_valid main",
    "key * -> play 6 main",
    "key 9 -> end goodbye",
  ])
}

test "silence is counted from the end of the prompt" {
  expect_dialogue(menus(), [
    "call 12:00:00 -> play 1 welcome",
    "done 1 -> play 2 main",
    "tick 12:00:30 -> ok",
    "done 2 -> listen",
    "tick 12:00:34.999 -> ok",
    "tick 12:00:35 -> play 3 no_input main",
    "tick 12:01:00 -> ok",
  ])
}

test "the longest silence lasts a minute, and keys still work" {
  expect_dialogue(menus(`"silence_seconds": 60`), [
    "call -> play 1 welcome",
    "key 1 -> ok",
    "done 1 -> play 2 sub",
    "done 2 -> listen",
    "tick 12:00:59.999 -> ok",
    "tick 12:01:00 -> play 3 no_input sub",
    "done 3 -> listen",
    "tick 9998-12-31T23:59:59Z -> play 4 no_input sub",
    "key 2 -> transfer night 900",
  ])
}

test "silence and mistakes use up the same tries, and a long silence is just one" {
  expect_dialogue(menus(fields: `"operator": "desk",`), [
    "call 12:00:00 -> play 1 welcome",
    "done 1 -> play 2 main",
    "done 2 -> listen",
    "tick 13:00:00 -> play 3 no_input main",
    "key 9 -> play 4 not_valid main",
    "done 4 -> listen",
    "tick 13:00:05 -> transfer desk 200",
  ])
}

test "a silent caller isn't transferred to an operator who left during the silence" {
  expect_dialogue(menus(`"tries": 1, "silence_seconds": 2`, `"operator": "desk",`), [
    "call 16:59:58 -> play 1 welcome",
    "key 1 -> ok",
    "done 1 -> play 2 sub",
    "done 2 -> listen",
    "tick 17:00:00 -> end goodbye",
  ])
}

test "a silent caller gets out of a menu that gives up to a closed department and back" {
  steps = [
    `"first": {"type": "menu", "prompt": "main", "keys": {}, "retry": {"tries": 1, "give_up": "desk"}}`,
    office("desk", `"closed": "first",`),
  ]
  expect_dialogue(flow_of(steps.join(","), `"operator": "desk", "max_failures": 2,`), [
    "call 20:00:00 -> play 1 main",
    "done 1 -> listen",
    "tick 20:00:05 -> play 2 main",
    "done 2 -> listen",
    "tick 20:00:10 -> end goodbye",
  ])
}
