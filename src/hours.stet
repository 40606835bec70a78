// When a department is open. All times and dates are local.
import json { Json }
import time { Date }
import zone { LocalTime }

// In the order of `Date.weekday`.
pub type Weekday = mon | tue | wed | thu | fri | sat | sun

// From 00:00 to 24:00, which is the end of a day.
pub data ClockTime { minutes: Int } where 0 <= minutes <= 24 * 60

pub ClockTime is Shown {
  fn text(self) -> Text {
    "{(@minutes / 60).zero_pad(2)}:{(@minutes % 60).zero_pad(2)}"
  }
}

pub ClockTime is FromText {
  misfit = "must be a time from 00:00 to 24:00"

  fn read(text: Str) -> ClockTime? {
    if text == "24:00" { return ClockTime { minutes: 24 * 60 } }
    if text.size != "HH:MM".size { return none }
    parsed = try time.TimeOfDay.parse(text)
    ClockTime { minutes: parsed.hour * 60 + parsed.minute }
  }
}

pub data Shift { days: List<Weekday>, from: ClockTime, to: ClockTime }
  where from.minutes < to.minutes, "must end after it starts (split a night shift at 24:00)"

pub Shift is Json

pub const always: List<Shift> = [
  Shift {
    days: copy Weekday.all[..],
    from: ClockTime { minutes: 0 },
    to: ClockTime { minutes: 24 * 60 },
  },
]

// A department without `hours` gets `always`, and README.md promises that it's open all week. No
// other proof uses this one, which is here to prove that promise.
pub proof fn always_is_open(now: LocalTime) { claim is_open(always, [], now) }

pub fn is_open(shifts: [Shift], holidays: [Date], now: LocalTime) -> Bool {
  claim if holidays.has(now.date) { not result }
  claim if not holidays.has(now.date) {
    result == any shift in shifts { is_during(shift, now) }
  }

  not holidays.has(now.date) and shifts.any(shift => shift.covers(now))
}

spec fn is_during(shift: Shift, now: LocalTime) -> Bool {
  is_on_day = any day in shift.days { Int(day) + 1 == now.date.weekday() }
  is_on_day
    and shift.from.minutes * 60_000 <= now.time.ms_since_midnight() < shift.to.minutes * 60_000
}

fn Shift.covers(self, now: LocalTime) -> Bool {
  claim result == is_during(self, now)

  minutes = now.time.hour * 60 + now.time.minute
  @days.has(Weekday.all[now.date.weekday() - 1]) and @from.minutes <= minutes < @to.minutes
}
