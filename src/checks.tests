import time
import zone { Offset }
import ./helpers { notice, script_of }

fn report(steps: [Str], fields: Str = "") -> List<Text> {
  faults(script_of(steps.join(","), fields)).map(problem => "{problem}")
}

test "each missing destination is named, with where it's written" {
  expect report([notice("a", "b")])
    == ["start: there is no step named first", "a.next: there is no step named b"]
}

test "notices can't loop" {
  steps = [notice("first", "a"), notice("a", "b"), notice("b", "a"), notice("c", "c")]
  expect report(steps) == [
    "a, b: a loop that never listens to the caller",
    "c: a loop that never listens to the caller",
  ]
}

fn department(name: Str, closed: Str) -> Text {
  `"` + name + `": {"type": "department", "line": "1", "closed": "` + closed + `"}`
}

test "closed departments can't pass a call around forever" {
  steps = [department("first", "a"), notice("a", "b"), department("b", "first")]
  expect report(steps) == ["a, b, first: a loop that never listens to the caller"]
}

test "the operator has to be a department" {
  steps = [notice("first", "a"), department("a", "b")]
  expect report(steps, `"operator": "first",`)
    == ["operator: first isn't a department", "a.closed: there is no step named b"]
  expect report(steps, `"operator": "c",`)[0] == "operator: there is no step named c"
}

test "the time zone has to exist" {
  script = script_of(`"first": {"type": "department", "line": "1"}`)
  expect faults(script).is_empty()
  expect faults(Script { ..script, time_zone: "London" }) == [:unknown_zone("London")]
}

test "a menu's keys and its give_up are destinations" {
  menu = `"first": {"type": "menu", "prompt": "p", "keys": {"1": "first", "#": "a"}, "retry": {"give_up": "b"}}`
  expect report([menu])
    == ["first.keys.#: there is no step named a", "first.retry.give_up: there is no step named b"]
}

test "a number's next and its give_up are destinations" {
  fields = `"prompt": "p", "min_digits": 1, "max_digits": 1, "next": "a", "retry": {"give_up": "b"}`
  expect report([`"first": {"type": "number", ` + fields + `}`])
    == ["first.next: there is no step named a", "first.retry.give_up: there is no step named b"]
}

fn menu(name: Str, keys: Str, retry: Str = "") -> Text {
  `"`
    + name
    + `": {"type": "menu", "prompt": "p", "keys": {`
    + keys
    + `}, "retry": {`
    + retry
    + `}}`
}

fn route_problems(steps: [Str], fields: Str = "") -> List<Problem> {
  missing_routes(script_of(steps.join(","), fields))
}

const desk = `"desk": {"type": "department", "line": "1"}`

test "a route may pass through notices, numbers and other menus" {
  number =
    `"pin": {"type": "number", "prompt": "p", "min_digits": 1, "max_digits": 4, "next": "desk"}`
  steps = [
    menu("first", `"1": "a"`),
    notice("a", "b"),
    menu("b", `"1": "first", "2": "pin"`),
    number,
    desk,
  ]
  expect route_problems(steps).is_empty()
}

test "menus that only lead to each other, to an ending or to nothing have no route" {
  steps = [
    menu("first", `"1": "a", "0": "desk"`),
    menu("a", `"1": "b", "2": "bye"`),
    menu("b", `"1": "a", "2": "nowhere"`),
    `"bye": {"type": "ending", "prompt": "p"}`,
    desk,
  ]
  expect route_problems(steps) == [:no_route("a"), :no_route("b")]
}

test "running out of tries isn't a route" {
  steps = [menu("first", `"1": "first"`, `"give_up": "desk"`), desk]
  expect route_problems(steps, `"operator": "desk",`) == [:no_route("first")]
}

test "a department that never opens is only a route if it passes calls on to one that does" {
  hours = each(`[]`, `[{"days": [], "from": "09:00", "to": "17:00"}]`)
  shut = `"shut": {"type": "department", "line": "1", "hours": ` + hours
  first = menu("first", `"1": "shut"`)
  operator = `"operator": "desk",`
  expect route_problems([first, shut + `}`, desk]) == [:no_route("first")]
  expect route_problems([first, shut + `}`, desk], operator).is_empty()
  expect route_problems([first, shut + `, "closed": "desk"}`, desk]).is_empty()
  expect route_problems([first, shut + `, "closed": "first"}`, desk], operator)
    == [:no_route("first")]
}

fn overflowing(name: Str, overflow: Str, fields: Str = "") -> Text {
  ring = `"ring": {"overflow": "` + overflow + `"}`
  `"` + name + `": {"type": "department", "line": "1", ` + fields + ring + `}`
}

test "a loop that passes through an overflow is no problem" {
  expect report([overflowing("first", "first")]).is_empty()
  expect report([overflowing("first", "a"), notice("a", "b"), department("b", "first")]).is_empty()
}

test "an overflow doesn't excuse a loop of closed departments" {
  expect report([overflowing("first", "desk", `"closed": "first",`), desk])
    == ["first: a loop that never listens to the caller"]
}

test "a department that's rung is a person, but its overflow is no route" {
  first = menu("first", `"1": "a"`)
  expect route_problems([first, overflowing("a", "first")]).is_empty()
  expect route_problems([first, overflowing("a", "desk", `"hours": [],`), desk])
    == [:no_route("first")]
}

test "the operator key isn't a route" {
  steps = [menu("first", `"1": "first"`), desk]
  expect route_problems(steps, `"operator": "desk", "operator_key": "0",`) == [:no_route("first")]
}

fn offset_in(name: Str, month: Str) -> Offset {
  now = time.parse("2027-{month}-15T12:00:00Z") else panic("not a time")
  (tzdata.load(name) else panic("not a zone")).offset_at(now)
}

fn has_summer_time(name: Str) -> Bool {
  offset_in(name, "01").seconds != offset_in(name, "07").seconds
}

test "a zone is listed just if it stays all year on a time that some place keeps for part of it" {
  seasonal_names = tzdata.names()
    .filter(name => has_summer_time(name))
    .flat_map(name => [offset_in(name, "01").name, offset_in(name, "07").name])

  // The Aleutians leave HST in summer, but it's right for Hawaii, and isn't on the owner's list.
  misleading = tzdata.names()
    .filter(name => seasonal_names.has(name) and not has_summer_time(name) and name != "HST")
  script = script_of(`"first": {"type": "department", "line": "1"}`)
  listed = tzdata.names().filter(time_zone => problems(Script { ..script, time_zone }) != [])
  expect listed == misleading
}
