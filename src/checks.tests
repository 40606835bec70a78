import ./helpers { script_of }

fn report(steps: [Str], fields: Str = "") -> List<Text> {
  faults(script_of(steps.join(","), fields)).map(problem => "{problem}")
}

fn notice(name: Str, next: Str) -> Text {
  `"` + name + `": {"type": "notice", "prompt": "p", "next": "` + next + `"}`
}

test "each missing destination is named, with where it's written" {
  expect report([notice("a", "b")])
    == ["start: there is no step named first", "a.next: there is no step named b"]
}

test "notices can't loop" {
  steps = [notice("first", "a"), notice("a", "b"), notice("b", "a"), notice("c", "c")]
  expect report(steps) == [
    "a, b: a loop that never listens to the caller",
    "c: a loop that never listens to the caller",
  ]
}
