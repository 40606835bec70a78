import ./helpers { script_of }

fn report(steps: [Str], fields: Str = "") -> List<Text> {
  faults(script_of(steps.join(","), fields)).map(problem => "{problem}")
}

fn notice(name: Str, next: Str) -> Text {
  `"` + name + `": {"type": "notice", "prompt": "p", "next": "` + next + `"}`
}

test "each missing destination is named, with where it's written" {
  expect report([notice("a", "b")])
    == ["start: there is no step named first", "a.next: there is no step named b"]
}

test "notices can't loop" {
  steps = [notice("first", "a"), notice("a", "b"), notice("b", "a"), notice("c", "c")]
  expect report(steps) == [
    "a, b: a loop that never listens to the caller",
    "c: a loop that never listens to the caller",
  ]
}

fn department(name: Str, closed: Str) -> Text {
  `"` + name + `": {"type": "department", "line": "1", "closed": "` + closed + `"}`
}

test "closed departments can't pass a call around forever" {
  steps = [department("first", "a"), notice("a", "b"), department("b", "first")]
  expect report(steps) == ["a, b, first: a loop that never listens to the caller"]
}

test "the operator has to be a department" {
  steps = [notice("first", "a"), department("a", "b")]
  expect report(steps, `"operator": "first",`)
    == ["operator: first isn't a department", "a.closed: there is no step named b"]
  expect report(steps, `"operator": "c",`)[0] == "operator: there is no step named c"
}

test "the time zone has to exist" {
  script = script_of(`"first": {"type": "department", "line": "1"}`)
  expect faults(script).is_empty()
  expect faults(Script { ..script, time_zone: "London" }) == [:unknown_zone("London")]
}

test "a menu's keys and its give_up are destinations" {
  menu = `"first": {"type": "menu", "prompt": "p", "keys": {"1": "first", "#": "a"}, "retry": {"give_up": "b"}}`
  expect report([menu])
    == ["first.keys.#: there is no step named a", "first.retry.give_up: there is no step named b"]
}

test "a number's next and its give_up are destinations" {
  fields = `"prompt": "p", "min_digits": 1, "max_digits": 1, "next": "a", "retry": {"give_up": "b"}`
  expect report([`"first": {"type": "number", ` + fields + `}`])
    == ["first.next: there is no step named a", "first.retry.give_up: there is no step named b"]
}
