// The course that a call should take, written from README.md and NOTES.md. `start` and
// `Call.handle` claim to follow it. It mustn't call the code that moves a call, or one slip would
// change both.
part of call

// Where a caller is in a flow, and all that they bring with them.
spec data Place {
  at: Name?,  // This is none if the call has nowhere to go.
  apology: Name? = none,
  keys: List<Press> = [],
  digits: List<Digit> = [],
  last_digit_time: Moment? = none,  // This is none if there are no digits.
  runs_on: Bool = false,            // Whether there are digits, and they run on from a cleared one.
  numbers: SpecMap<Name, List<Digit>> = SpecMap<Name, List<Digit>>(),
  failures_here: Int = 0,
  failures: Int = 0,
  rings: SpecMap<Name, TriesSpent> = SpecMap<Name, TriesSpent>(),
}

// The next thing that the caller notices.
spec type Stop =
  | hears(place: Place, prompts: List<Name>)
  | is_listened_to(place: Place)
  | waits_for_answer(place: Place, department: Name, line: Name)
  | is_put_through(department: Name, line: Name, numbers: SpecMap<Name, List<Digit>>)
  | is_told_goodbye(prompt: Name)

spec fn Call.is_on_course(self, expected: Stop?, action: Action) -> Bool {
  if expected is some(stop) { @has_come_to(stop, action) } else { action is :carry_on }
}

// Whether the call has come to this stop, and the action tells the phone system so.
spec fn Call.has_come_to(self, stop: Stop, action: Action) -> Bool {
  opaque
  match stop {
    :hears(place, expected) =>
      action is :play(_, prompts) and prompts == expected and identical(@place(), place)
    :is_listened_to(place) => action is :listen and identical(@place(), place)
    :waits_for_answer(place, name, line) => action is :ring(_, to, on, numbers)
      and to == name
      and on == line
      and identical(SpecMap.of(numbers), place.numbers)
      and identical(@place(), place)
    :is_put_through(name, line, expected) => action is :transfer(to, on, numbers)
      and to == name
      and on == line
      and identical(SpecMap.of(numbers), expected)
    :is_told_goodbye(prompt) => action == :end(prompt)
  }
}

spec fn Call.place(self) -> Place {
  Place {
    at: if @is_stranded { none } else { @at },
    apology: if @phase is :ready(apology) { apology } else { none },
    keys: @ahead,
    digits: @typing?.digits else [],
    last_digit_time: @typing?.last_digit_time,
    runs_on: @typing?.runs_on else false,
    numbers: SpecMap.of(@numbers),
    failures_here: @step_failures,
    failures: @call_failures,
    rings: SpecMap.of(@rings),
  }
}

spec fn first_stop(flow: Flow, now: Moment) -> Stop {
  Place { at: flow.script.start }.next_stop(flow, now)
}

// Returns none if the event should make no difference that the caller can hear.
spec fn Call.stop_after(self, event: Event, flow: Flow) -> Stop? {
  opaque
  place = @place()
  step = try flow.script.steps.get(@at)
  match event {
    :key(key) => {
      if @is_interrupted_by(key, flow) {
        return place.after_choosing(flow.script.operator).next_stop(flow, @now)
      }

      if step is :notice(notice) and notice.kind is not :skippable { return none }
      if step is :department(_) { return none }
      Place { ..place, keys: place.keys + [@press_of(key)] }.next_stop(flow, @now)
    }
    :done(_) => {
      if not @awaits(event, flow) { return none }
      if step is :department(_) { return place.next_stop(flow, @now) }
      :notice(notice) = step else return :is_listened_to(place)
      place.sent_to(notice.next).next_stop(flow, @now)
    }
    :tick(now) => {
      if not @awaits(event, flow) { return none }
      :department(department) = step else return place.after_pause(step, flow).next_stop(flow, now)
      if takes_calls(department, flow, now) {
        place.after_failed_try(try department.ring, flow, now)
      } else {
        place.after_closing(department, flow, now)
      }
    }
    :answered(_) => {
      if not @awaits(event, flow) { return none }
      :department(department) = step else return none
      :is_put_through(@at, department.line, place.numbers)
    }
    :busy(_) => {
      if not @awaits(event, flow) { return none }
      :department(department) = step else return none
      place.after_failed_try(try department.ring, flow, @now)
    }
  }
}

// Whether this is the operator key, pressed where it stops a notice, a ring or a hold.
spec fn Call.is_interrupted_by(self, key: Key, flow: Flow) -> Bool {
  flow.script.operator_key == key and @ahead.is_empty() and match flow.script.steps.get(@at) {
    some(:notice(_)) => next_mandatory(@at, flow) is none
    some(:department(_)) => flow.script.operator != @at and has_open_operator(flow, @now)
    else => false
  }
}

// Follows the flow from here, for as long as the caller hears nothing.
spec fn Place.next_stop(self, flow: Flow, now: Moment) -> Stop {
  opaque

  decreases (
    2 * @keys.size + min(@digits.size, 1),
    if @at is some(name) { flow.ranks.of(name) + 1 } else { 0 },
  )

  name = @at else return @last_stop(flow, now)
  step = flow.script.steps.get(name) else return @last_stop(flow, now)
  match step {
    :notice(notice) => match notice.kind {
      :mandatory => Place { ..self, keys: [] }.prompted(notice.prompt)
      :skippable if not @keys.is_empty() => @sent_to(notice.next).next_stop(flow, now)
      :skippable | :full => @prompted(notice.prompt)
    }
    :menu(menu) => {
      press = @keys.first() else return @prompted(menu.prompt)
      Place { ..self, keys: @keys[1..] }.after_choice(press.key, menu, flow).next_stop(flow, now)
    }
    :number(number) => {
      if @has_pause_next(number, now) {
        @after_number(number, flow).next_stop(flow, now)
      } else if @keys.first() is some(press) {
        Place { ..self, keys: @keys[1..] }.after_typing(press, number, flow).next_stop(flow, now)
      } else if @digits.is_empty() {
        @prompted(number.prompt)
      } else {
        :is_listened_to(Place { ..self, apology: none })
      }
    }
    :department(department) => {
      if takes_calls(department, flow, now) {
        @offered_to(name, department) else @sent_to(none).last_stop(flow, now)
      } else {
        @sent_to(department.closed).next_stop(flow, now)
      }
    }
    :ending(ending) => :is_told_goodbye(ending.prompt)
  }
}

// Whether the step's `silence_seconds` have passed after the last digit with no other key.
spec fn Place.has_pause_next(self, number: Number, now: Moment) -> Bool {
  if @digits.is_empty() { return false }
  typed = @last_digit_time else return false
  pause_ends = typed + Duration.from_seconds(number.retry.silence_seconds)
  if @keys.first() is some(next) { next.time >= pause_ends } else { now >= pause_ends }
}

spec fn Place.last_stop(self, flow: Flow, now: Moment) -> Stop {
  if flow.script.operator is some(name)
      and flow.script.steps.get(name) is some(:department(operator))
      and takes_calls(operator, flow, now)
      and @offered_to(name, operator) is some(stop) {
    stop
  } else {
    :is_told_goodbye(flow.script.prompts.goodbye)
  }
}

// What happens at an open department. Returns none if it has no tries left.
spec fn Place.offered_to(self, name: Name, department: Department) -> Stop? {
  ring = department.ring else return :is_put_through(name, department.line, @numbers)
  if @tries_spent(name) >= ring.tries { return none }
  rings = @rings.with_entry(name, @tries_spent(name) + 1)
  :waits_for_answer(Place { ..self, apology: none, rings }, name, department.line)
}

spec fn Place.after_failed_try(self, ring: Ring, flow: Flow, now: Moment) -> Stop {
  rung = @at else flow.script.operator
  if rung is some(name) and @tries_spent(name) < ring.tries { return @prompted(ring.hold) }
  if @at is none { return :is_told_goodbye(flow.script.prompts.goodbye) }
  @sent_to(ring.overflow).next_stop(flow, now)
}

spec fn Place.after_closing(self, department: Department, flow: Flow, now: Moment) -> Stop {
  if @at is none { return :is_told_goodbye(flow.script.prompts.goodbye) }
  @sent_to(department.closed).next_stop(flow, now)
}

spec fn Place.tries_spent(self, department: Name) -> Int { @rings.get(department) else 0 }

spec fn takes_calls(department: Department, flow: Flow, now: Moment) -> Bool {
  hours.is_open(department.hours, department.holidays, flow.local_time(now))
}

spec fn Place.prompted(self, prompt: Name) -> Stop {
  prompts = if @apology is some(apology) { [apology] + [prompt] } else { [prompt] }
  :hears(Place { ..self, apology: none }, prompts)
}

// Each step starts afresh, and a number that was given there before is withdrawn.
spec fn Place.sent_to(self, destination: Name?) -> Place {
  name = destination else return Place { ..self, at: none, apology: none }
  Place {
    at: name,
    keys: @keys,
    numbers: @numbers.without(name),
    failures: @failures,
    rings: @rings,
  }
}

spec fn Place.without_digits(self) -> Place {
  Place { ..self, digits: [], last_digit_time: none, runs_on: false }
}

spec fn Place.after_choice(self, key: Key, menu: Menu, flow: Flow) -> Place {
  if menu.keys.get(key) is some(destination) {
    @after_choosing(destination)
  } else if flow.script.operator_key == key {
    @after_choosing(flow.script.operator)
  } else {
    @after_failure(flow.script.prompts.mistake, menu.retry, flow)
  }
}

spec fn Place.after_choosing(self, destination: Name?) -> Place {
  Place { ..self, rings: SpecMap<Name, TriesSpent>() }.sent_to(destination)
}

spec fn Place.after_typing(self, press: Press, number: Number, flow: Flow) -> Place {
  match press.key {
    :star => @after_failure(flow.script.prompts.mistake, number.retry, flow)
    :hash => @after_number(number, flow)
    :digit(digit) => {
      typed = Place {
        ..self,
        digits: @digits + [digit],
        last_digit_time: press.time,
        runs_on: if @digits.is_empty() { runs_on(press, number) } else { @runs_on },
      }

      is_last = typed.digits.size > 64
        or (not number.wait_for_hash and typed.digits.size >= number.max_digits)
      if is_last { typed.after_number(number, flow) } else { typed }
    }
  }
}

spec fn Place.after_number(self, number: Number, flow: Flow) -> Place {
  if @at is some(name) and not @runs_on and number.min_digits <= @digits.size <= number.max_digits {
    Place { ..@without_digits(), numbers: @numbers.with_entry(name, @digits) }.sent_to(number.next)
  } else {
    @after_failure(flow.script.prompts.mistake, number.retry, flow)
  }
}

spec fn Place.after_pause(self, step: Step, flow: Flow) -> Place {
  match step {
    :number(number) if not @digits.is_empty() => @after_number(number, flow)
    :menu(Menu { retry, .. }) | :number(Number { retry, .. }) =>
      @after_failure(flow.script.prompts.silence, retry, flow)
    :notice(_) | :department(_) | :ending(_) => self
  }
}

spec fn Place.after_failure(self, apology: Name, retry: Retry, flow: Flow) -> Place {
  counted = Place {
    ..@without_digits(),
    failures_here: @failures_here + 1,
    failures: @failures + 1,
  }

  if counted.failures >= flow.script.max_failures {
    counted.sent_to(none)
  } else if counted.failures_here >= retry.tries {
    counted.sent_to(retry.give_up)
  } else {
    Place { ..counted, apology }
  }
}
