fn shifts_of(text: Str) -> List<Shift> { json.decode_strict<List<Shift>>(text) }

fn local(text: Str) -> LocalTime { LocalTime.read(text) else panic("not a local time: {text}") }

// 7 January 2027 is a Thursday.
test "a shift includes its opening time, but not its closing time" {
  shifts = shifts_of(`[{"days": ["thu"], "from": "08:00", "to": "17:30"}]`)
  expect not is_open(shifts, [], local("2027-01-07T07:59:59.999"))
  expect is_open(shifts, [], local("2027-01-07T08:00:00"))
  expect is_open(shifts, [], local("2027-01-07T17:29:59.999"))
  expect not is_open(shifts, [], local("2027-01-07T17:30:00"))
}

test "a shift is only on its own days" {
  index = each(0..7)
  name = ["mon", "tue", "wed", "thu", "fri", "sat", "sun"][index]
  shifts = shifts_of(`[{"days": ["` + name + `"], "from": "00:00", "to": "24:00"}]`)
  for day in 11..=17 {
    expect is_open(shifts, [], local("2027-01-{day}T23:59:59")) == (day == 11 + index)
  }
}

test "a holiday closes the whole day" {
  holidays = [try Date.parse("2027-12-25")]
  expect is_open(always, holidays, local("2027-12-24T23:59:59"))
  expect not is_open(always, holidays, local("2027-12-25T00:00:00"))
  expect is_open(always, holidays, local("2027-12-26T00:00:00"))
  expect is_open(always, holidays, local("2028-12-25T12:00:00"))
}

expect not is_open([], [], local("2027-01-07T12:00:00"))

test "a shift has to end after it starts, at a real time" {
  to = each("08:00", "06:00", "24:01", "9:00", "09:60", "09:00:30", "")
  expect shifts_of(`[{"days": ["mon"], "from": "08:00", "to": "` + to + `"}]`) fails json.Error {
    ..,
  }
}

test "a time reads back" (at: ClockTime) { expect ClockTime.read("{at}") == at }
