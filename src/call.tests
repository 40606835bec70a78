import ./helpers { expect_dialogue, flow_of }

const bye = `"bye": {"type": "ending", "prompt": "thanks"}`

const two_notices = [
  `"first": {"type": "notice", "prompt": "welcome", "next": "second"}`,
  `"second": {"type": "notice", "prompt": "outage", "next": "bye"}`,
  bye,
].join(",")

test "notices play in turn" {
  expect_dialogue(flow_of(two_notices), [
    "call -> play 1 welcome",
    "done 1 -> play 2 outage",
    "done 2 -> end thanks",
  ])
}

test "the end of some other prompt is ignored" {
  expect_dialogue(flow_of(two_notices), [
    "call -> play 1 welcome",
    "done 2 -> ok",
    "done 1 -> play 2 outage",
    "done 1 -> ok",
  ])
}

test "a connection carries one call after another" {
  expect_dialogue(flow_of(two_notices), [
    "done 1 -> error no_call",
    "call -> play 1 welcome",
    "call -> error call_in_progress",
    "hangup -> ok",
    "hangup -> error no_call",
    "call -> play 1 welcome",
    "done 1 -> play 2 outage",
    "done 2 -> end thanks",
    "done 2 -> error no_call",
    "call -> play 1 welcome",
  ])
}
