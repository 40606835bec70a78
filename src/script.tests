import ./helpers { script_of }

test "fields that are left out have the values that README.md gives" {
  script = script_of(
    [
      `"first": {"type": "notice", "prompt": "p", "next": "pin"}`,
      `"pin": {"type": "number", "prompt": "p", "min_digits": 1, "max_digits": 64, "next": "desk"}`,
      `"desk": {"type": "department", "line": "1"}`,
    ].join(",")
  )
  expect script.max_failures == 10 and script.operator is none and script.operator_key is none
  expect script.prompts == Prompts { silence: "no_input", mistake: "not_valid", goodbye: "goodbye" }
  expect script.steps.get("first") is some(:notice(Notice { kind: :skippable, .. }))
  expect script.steps.get("pin") is some(:number(number))
    and number.wait_for_hash
    and number.retry == Retry { silence_seconds: 5, tries: 3, give_up: none }
  expect script.steps.get("desk") == :department(Department {
    line: "1",
    hours: hours.always,
    holidays: [],
    closed: none,
    ring: none,
  })
}

test "each field of a ring is optional" {
  script = script_of(`"first": {"type": "department", "line": "1", "ring": {}}`)
  expect script.steps.get("first") is some(:department(department))
    and department.ring == Ring { seconds: 20, tries: 1, hold: "please_hold", overflow: none }
}

test "a name is one word, wherever it's written" {
  name = each("", "a b", `a\nb`, "a=1", "é")
  steps = each(
    `"NAME": {"type": "ending", "prompt": "p"}`,
    `"first": {"type": "ending", "prompt": "NAME"}`,
    `"first": {"type": "department", "line": "NAME"}`,
    `"first": {"type": "department", "line": "1", "ring": {"hold": "NAME"}}`,
  )
  expect script_of(steps.replace("NAME", "sip:+44_20-7.1/a@b")) succeeds
  expect script_of(steps.replace("NAME", name)) fails json.Error { .. }
}

test "a limit that no caller could keep to is refused" {
  number = `"first": {"type": "number", "prompt": "p", "next": "first", `
  limits = each(
    `"min_digits": 0, "max_digits": 1}`,
    `"min_digits": 1, "max_digits": 65}`,
    `"min_digits": 1, "max_digits": 1, "retry": {"silence_seconds": 0}}`,
  )
  expect script_of(number + `"min_digits": 1, "max_digits": 1}`) succeeds
  expect script_of(number + limits) fails json.Error { .. }
}

expect script_of("", `"max_failures": 0,`) fails json.Error { .. }

test "a menu's silence has a limit too, and its tries have none" {
  menu = `"first": {"type": "menu", "prompt": "p", "keys": {}, "retry": `
  expect script_of(menu + `{"silence_seconds": 60, "tries": 1000000000}}`) succeeds
  expect script_of(menu + `{"silence_seconds": 61}}`) fails json.Error { .. }
}

test "any key can be the operator key" (key: Key) {
  expect script_of("", "\"operator_key\": \"{key}\",").operator_key == key
}
