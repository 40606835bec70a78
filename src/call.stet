// One call's way through a flow. Nothing here waits or reads a clock, since the time comes from the
// phone system.
//
// `start` and `Call.handle` claim what README.md promises of a call, and `Call.advance` adds two
// promises about a single step. All other claims here only help to prove those. The terms that they
// use are in call_rules/, by subject, with each promise above the terms that it needs.
part call_course
part call_rules/departments, call_rules/ending, call_rules/events, call_rules/helpers
part call_rules/keys, call_rules/numbers, call_rules/operator_key, call_rules/states

import ./flow { Flow }
import ./hours
import ./keypad { Digit, Key }
import ./script { Department, Menu, Name, Notice, NoticeKind, Number, Retry, Ring, Step }

// Far more than a caller could press during one notice.
const max_keys_ahead = 256

// What the phone system reports.
pub type Event =
  | key(Key)
  | done(play_id: Int)
  | tick(now: Moment)
  | answered(ring_id: Int)
  | busy(ring_id: Int)

// An event that's refused leaves the call as it was.
pub type Refusal = clock_went_back | too_many_keys

// What the phone system should do next.
pub type Action =
  | carry_on
  | play(play_id: Int, prompts: List<Name>)  // in place of whatever is playing
  | listen                                   // stop whatever is playing
  | ring(ring_id: Int, department: Name, line: Name, numbers: Map<Name, List<Digit>>)
  | transfer(department: Name, line: Name, numbers: Map<Name, List<Digit>>)
  | end(prompt: Name)  // play it, and hang up

// A mandatory notice may clear the front of a number, and the rest mustn't pass for the whole. A
// key "runs on" if no pause lay between a cleared digit and it. How long a pause is depends on the
// step that takes the key, which isn't known yet, so the key carries its gap until then.
data Press {
  key: Key,
  time: Moment,                        // A key counts as pressed at the latest tick.
  gap_after_cleared_digit: Duration?,  // None unless the key before was a cleared digit.
}

// A number that the caller has begun and not yet finished.
type PartialNumber {
  digits: List<Digit>,
  last_digit_time: Moment,
  runs_on: Bool,  // Its first digit ran on from a cleared one, so the number will be a mistake.
}
  claim not @digits.is_empty()

type TriesSpent = Int where 0 <= it <= script.max_ring_tries

// A call is only `ready` while it's handling an event.
type Phase =
  | ready(apology: Name?)  // The step has yet to run, or to run again after a failure.
  | playing                // At a department, that's its `hold`.
  | listening(deadline: Moment)
  | ringing(deadline: Moment)
  | over

pub type Call {
  now: Moment,
  at: Name,
  phase: Phase = :ready(none),
  is_stranded: Bool = false,  // The call has nowhere to go but the operator, from now on.
  pub readonly last_id: Int,  // That of the latest `play` or `ring`, which share one series.
  ahead: List<Press> = [],  // The keys that haven't been used yet, oldest first.
  cleared_digit_time: Moment? = none,  // That of the latest key, if it's a digit that was cleared.
  typing: PartialNumber? = none,
  // The finished numbers, by the step that asked for them.
  numbers: Map<Name, List<Digit>> = Map(),
  used: ProofOnly<List<Press>> = proof_only([]),  // Every key that a step has acted on, in order.
  step_failures: Int = 0,
  call_failures: Int = 0,
  rings: Map<Name, TriesSpent> = Map(),  // For each department, since the last menu choice.
}

// The IDs of the call's prompts and rings carry on from `last_id`.
pub fn start(flow: Flow, now: Moment, last_id: Int) -> (Call, Action) {
  claim terminates
  claim never panics except [Call.next_id]  // if an ID passed 2^63
  claim result.0.has_come_to(first_stop(flow, now), result.1)
  claim result.0.waits_unless_ended_by(result.1, flow)
  claim result.0.asks_for_what_it_awaits(result.1, last_id, flow)
  claim result.0.now == now and result.0.accounts_for([], none, flow)
  claim result.0.is_bound_for(next_mandatory(flow.script.start, flow), flow)
  claim passes_on_only_typed_numbers(result.1, [], flow)
  claim transfers_only_if_open(result.1, flow, now)
  claim not needs_an_answer(result.1, flow)
  claim result.0.keeps_to_tries(result.1, flow)
  claim if result.0.phase is :ringing(deadline) { deadline <= now + 120s }

  var call = Call { now, at: flow.script.start, last_id }
  action = call.run(flow)
  (call, action)
}

pub fn Call.is_over(self) -> Bool { @phase is :over }

pub fn Call.handle(edit self, flow: Flow, event: Event) -> Action {
  proved require @is_waiting(flow)
  claim terminates
  claim never panics except [Call.next_id]  // if an ID passed 2^63
  claim fails == (old self).refuses(event)
  claim if fails { identical(self, old self) }

  // The call takes the course that its flow lays down.
  claim if succeeds { @is_on_course((old self).stop_after(event, flow), result) }

  // The only ways out of a call are a transfer and a goodbye.
  claim if succeeds { @waits_unless_ended_by(result, flow) }

  // The phone system has been told what the call is waiting for.
  claim if succeeds { @reports_every_move(old self, result, flow) }

  // Keys are used once each and in order, and only a mandatory notice drops any.
  claim if succeeds { @keeps_keys_in_order(old self, event, flow) }

  // Nothing but its own end interrupts a mandatory notice, and no key outlasts it. In a run of
  // notices, nothing else gets a caller past it.
  claim if succeeds { @respects_mandatory_notices(old self, event, result, flow) }

  // No number is made up, or put together from digits that had another key or a pause between them.
  // None runs straight on from a digit that a mandatory notice cleared.
  claim if succeeds { passes_on_only_typed_numbers(result, @used, flow) }

  // Nobody is transferred to a department that's closed at the latest time that was reported.
  claim if succeeds { transfers_only_if_open(result, flow, @now) }
  claim @now == (old self).time_after(event)

  // A department with a `ring` only gets the call by answering the ring that's now sounding.
  claim if succeeds { transfers_only_if_answered(old self, event, result, flow) }

  // No department is rung more than its tries, and no count is forgotten unless a key is used.
  claim if succeeds { @counts_tries(old self, result, flow) }

  // The operator key is no mistake at a menu. Where it isn't an ordinary key, it gets an open
  // operator at once, with every finished number. No key stops a ring or a hold for anything less.
  claim if succeeds { @respects_operator_key(old self, event, result, flow) }

  // Each failure is counted, and at the flow's limit `is_waiting` leaves a call only the operator.
  claim @counts_failure(old self, event, flow)

  // A call that gets no keys comes to an end.
  claim @nears_its_end(old self, event, flow)

  // Whatever its flow says, no call listens for over a minute, rings for over two, or goes on to
  // anything but the operator after 50 failures.
  claim if succeeds { @keeps_to_fixed_limits(result, flow) }

  match event {
    :key(key) => @press(flow, key)
    :done(play_id) => @finish_prompt(flow, play_id)
    :tick(now) => @tick(flow, now)
    :answered(ring_id) => if @is_ringing(ring_id) { @put_through(flow) } else { :carry_on }
    :busy(ring_id) => if @is_ringing(ring_id) { @fail_try(flow) } else { :carry_on }
  }
}

fn Call.press(edit self, flow: Flow, key: Key) -> Action {
  proved require @is_waiting(flow)
  claim never panics except [Call.next_id]
  claim fails == (old self).refuses(:key(key))
  claim if fails { identical(self, old self) }

  // The course is one of the promises, but the rest are much quicker to prove once it's known.
  claim if succeeds {
    @is_on_course((old self).stop_after(:key(key), flow), result)
  }

  claim if succeeds { @keeps_promises(old self, :key(key), result, flow) } by {
    course_leads_to_operator(old self, key, self, result, flow)
  }

  if @ahead.size >= max_keys_ahead { fail Refusal.too_many_keys }
  press = @new_press(key)
  step = flow.step(@at)
  if flow.script.operator_for(key) is some(operator) and @may_leave_for(flow, step, operator) {
    @used = proof_only(@used + [press])
    @follow_choice(operator)
    return @run(flow)
  }

  @ahead.push(press)
  match step {
    :notice(Notice { kind: :mandatory, .. }) => {
      @clear_keys()
      :carry_on
    }
    :notice(Notice { kind: :full, .. }) | :department(_) => :carry_on
    :notice(Notice { kind: :skippable, .. }) | :menu(_) | :number(_) => @reach_again(flow)
    :ending(_) => panic("a call never waits at such a step")
  }
}

// Whether the operator key stops the call's step at once. If not, it joins the waiting keys.
fn Call.may_leave_for(self, flow: Flow, step: Step, operator: Name) -> Bool {
  // Behind other keys, it may be part of a number.
  if not @ahead.is_empty() { return false }
  match step {
    :notice(_) => not leads_to_mandatory(flow, @at)
    :department(_) => operator != @at
      and flow.script.steps.get(operator) is some(:department(desk))
      and desk.is_open(flow.local_time(@now))
    :menu(_) | :number(_) | :ending(_) => false  // At a menu, `choose` decides.
  }
}

// Whether this step is a mandatory notice, or leads to one through notices alone.
fn leads_to_mandatory(flow: Flow, name: Name) -> Bool {
  claim terminates
  claim result == (next_mandatory(name, flow) is not none)

  var at = name
  loop {
    decreases flow.ranks.of(at)
    invariant next_mandatory(at, flow) == next_mandatory(name, flow)

    spec before = at
    some(:notice(notice)) = flow.script.steps.get(at) else return false
    if notice.kind is :mandatory { return true }
    prove flow.ranks.of(notice.next) < flow.ranks.of(before)
    at = notice.next
  }
}

fn Call.tick(edit self, flow: Flow, now: Moment) -> Action {
  proved require @is_waiting(flow)
  claim never panics except [Call.next_id]
  claim fails == (old self).refuses(:tick(now))
  claim if fails { identical(self, old self) }
  claim if succeeds { @keeps_promises(old self, :tick(now), result, flow) }

  if now < @now { fail Refusal.clock_went_back }
  @now = now
  if @phase is :ringing(deadline) { return @watch_ring(flow, deadline) }
  :listening(deadline) = @phase else return :carry_on
  if now < deadline { return :carry_on }
  match flow.step(@at) {
    :number(number) if @typing is not none => @finish_number(flow, number)
    :number(number) => @count_failure(flow, number.retry, flow.script.prompts.silence)
    :menu(menu) => @count_failure(flow, menu.retry, flow.script.prompts.silence)
    :notice(_) | :department(_) | :ending(_) => panic("a call never listens at such a step")
  }

  @run(flow)
}

fn Call.finish_prompt(edit self, flow: Flow, play_id: Int) -> Action {
  proved require @is_waiting(flow)
  claim never panics except [Call.next_id]
  claim @keeps_promises(old self, :done(play_id), result, flow)

  // A prompt may end just as it's being replaced, and that says nothing about the new one.
  if @phase is not :playing or play_id != @last_id { return :carry_on }
  match flow.step(@at) {
    :notice(notice) => {
      @go_to(notice.next)
      @run(flow)
    }
    :menu(menu) => @listen(menu.retry, since: @now)
    :number(number) => @listen(number.retry, since: @now)
    :department(_) => @reach_again(flow)
    :ending(_) => panic("a call never waits at such a step")
  }
}

fn Call.is_ringing(self, ring_id: Int) -> Bool { @phase is :ringing(_) and ring_id == @last_id }

// The department that the call is waiting for.
fn Call.department(self, flow: Flow) -> read Department {
  from flow
  proved require flow.script.steps.get(@at) is some(:department(_))

  :department(department) = flow.step(@at) else panic("a call only rings at a department")
  department
}

fn Call.put_through(edit self, flow: Flow) -> Action {
  proved require @is_waiting(flow) and @phase is :ringing(_)
  claim identical(self, Call { ..old self, phase: :over })
  claim @is_on_course((old self).stop_after(:answered(@last_id), flow), result)
  claim result is :transfer(name, _, _) and name == @at
  claim transfers_only_if_open(result, flow, @now)
    and passes_on_only_typed_numbers(result, @used, flow)

  @transfer(@department(flow))
}

// A closing comes first, even if the try's time is up too.
fn Call.watch_ring(edit self, flow: Flow, deadline: Moment) -> Action {
  proved require @has_rung(flow)
  claim never panics except [Call.next_id]
  claim if @now < deadline and is_open_at(old @at, flow, @now) {
    result is :carry_on and identical(self, old self)
  } else {
    @keeps_action_rules(old self, result, flow)
  }

  claim @now == old @now
  claim if flow.script.steps.get(old @at) is some(:department(department))
      and department.ring is some(ring) {
    if not takes_calls(department, flow, @now) {
      @has_come_to((old self).place().after_closing(department, flow, @now), result)
    } else if @now >= deadline {
      @has_come_to((old self).place().after_failed_try(ring, flow, @now), result)
    }
  }

  if not @department(flow).is_open(flow.local_time(@now)) { return @reach_again(flow) }
  if @now < deadline { :carry_on } else { @fail_try(flow) }
}

fn Call.fail_try(edit self, flow: Flow) -> Action {
  proved require @has_rung(flow)
  claim never panics except [Call.next_id]
  claim @keeps_action_rules(old self, result, flow)
  claim if ring_of(old @at, flow) is some(ring) {
    @has_come_to((old self).place().after_failed_try(ring, flow, @now), result)
  }

  ring = @department(flow).ring else panic("only a department with a `ring` is rung")
  if @tries_spent() < ring.tries { return @play(ring.hold) }
  if @is_stranded { return @say_goodbye(flow) }
  @go_to(ring.overflow)
  @run(flow)
}

fn Call.tries_spent(self) -> TriesSpent { @rings.get(@at) else 0 }

fn Call.reach_again(edit self, flow: Flow) -> Action {
  proved require Call { ..self, phase: :ready(none) }.is_moving(flow)

  @phase = :ready(none)
  @run(flow)
}

fn Call.go_to(edit self, destination: Name?) {
  proved require @typing is none and not @is_stranded
  claim identical(@place(), (old self).place().sent_to(destination))
  claim every flow: Flow {
    if were_typed(old @numbers, @used, flow) { were_typed(@numbers, @used, flow) }
  }

  @phase = :ready(none)
  if destination is some(name) {
    @at = name
    @step_failures = 0

    // A caller who comes back to correct a number has withdrawn the old one.
    @numbers.swap_remove(name)
  } else {
    @is_stranded = true
  }
}

// Follows the flow until there's something for the phone system to do.
fn Call.run(edit self, flow: Flow) -> Action {
  proved require @is_moving(flow)
  claim terminates
  claim never panics except [Call.next_id]
  claim @has_come_to((old self).place().next_stop(flow, @now), result)
  claim @keeps_action_rules(old self, result, flow)
  claim @counts_mistakes_since(old self, flow) and @skips_no_mandatory_since(old self, flow)

  loop {
    spec left = @distance(flow)

    decreases (left.0, left.1, left.2, left.3, left.4)
    invariant @distance(flow) <= (old self).distance(flow)
    invariant @is_on_its_way_from(old self, flow) and @skips_no_mandatory_since(old self, flow)
    invariant identical(self, old self) or @counts_mistakes_since(old self, flow)

    if @advance(flow) is some(action) { return action }
  }
}

// Takes one step, and returns none if the call can go straight on to another.
fn Call.advance(edit self, flow: Flow) -> Action? {
  proved require @is_moving(flow)
  claim never panics except [Call.next_id]

  // A promise in README.md: a call that reaches a mandatory notice plays it, whatever keys wait.
  claim @plays_mandatory_notice(old self, result, flow)

  // A promise in README.md: however long the operator key has waited, it's no mistake at the menu
  // that takes it. Unless that lists it, the call goes to the operator with all of its numbers.
  claim @respects_waiting_operator_key(old self, flow)

  // The rest only help to prove `run`.
  claim @counts_mistakes_since(old self, flow) and @skips_no_mandatory_since(old self, flow)
  claim if result is some(action) {
    @has_come_to((old self).place().next_stop(flow, @now), action)
      and @keeps_action_rules(old self, action, flow)
      and @used == old @used
  } else {
    @is_on_its_way_from(old self, flow) and @distance(flow) < (old self).distance(flow)
  }

  if @is_stranded { return @last_resort(flow) }
  match flow.step(@at) {
    :notice(notice) => @give_notice(notice)
    :menu(menu) => {
      press = @next_press() else return @play(menu.prompt)
      @choose(flow, menu, press)
      none
    }
    :number(number) => {
      if @has_paused(number) {
        @finish_number(flow, number)
      } else {
        press = @next_press() else return @ask_for_digits(number)
        @type_key(flow, number, press)
      }

      none
    }
    :department(department) => {
      if department.is_open(flow.local_time(@now)) {
        if @connect(flow, department) is some(action) { return action }
        @go_to(none)
      } else {
        @go_to(department.closed)
      }

      none
    }
    :ending(ending) => @finish(:end(ending.prompt))
  }
}

fn Call.give_notice(edit self, notice: Notice) -> Action? {
  proved require @typing is none and not @is_stranded

  if notice.kind is :skippable and not @ahead.is_empty() {
    @go_to(notice.next)
    return none
  }

  if notice.kind is :mandatory { @clear_keys() }
  @play(notice.prompt)
}

fn Call.clear_keys(edit self) {
  last = @ahead.last() else return
  @cleared_digit_time = if last.key is :digit(_) { last.time } else { none }
  @ahead.clear()
}

fn Call.new_press(edit self, key: Key) -> Press {
  gap_after_cleared_digit = @cleared_digit_time.take().map(cleared => @now - cleared)
  Press { key, time: @now, gap_after_cleared_digit }
}

fn Press.runs_on(self, number: Number) -> Bool {
  claim result == runs_on(self, number)

  gap = @gap_after_cleared_digit else return false
  gap < Duration.from_seconds(number.retry.silence_seconds)
}

fn Call.next_press(edit self) -> Press? {
  if @ahead.is_empty() { none } else { @ahead.remove(0) }
}

fn Call.choose(edit self, flow: Flow, menu: Menu, press: Press) {
  proved require not @is_stranded
    and flow.script.steps.get(@at) is some(:menu(here))
    and identical(here, menu)
  proved require @is_moving(flow)
  claim @is_moving(flow) and @used == old @used + [press] and @ahead == old @ahead
  claim identical(@place(), (old self).place().after_choice(press.key, menu, flow))
  claim if menu.keys.get(press.key) is some(destination) {
    @at == destination and @phase is :ready(_)
  }

  proof numbers_stay(@numbers, @used, press, flow)
  @used = proof_only(@used + [press])
  choice = menu.keys.get(press.key) else flow.script.operator_for(press.key)
  if choice is some(destination) {
    @follow_choice(destination)
  } else {
    @count_failure(flow, menu.retry, flow.script.prompts.mistake)
  }
}

fn Call.follow_choice(edit self, destination: Name) {
  proved require @typing is none and not @is_stranded

  @rings = Map()
  @go_to(destination)
}

// Whether a pause followed the last digit, before the next waiting key or else by now.
fn Call.has_paused(self, number: Number) -> Bool {
  typed = @typing else return false
  quiet_until = @ahead.first()?.time else @now
  quiet_until >= end_of_silence(number.retry, typed.last_digit_time)
}

fn Call.ask_for_digits(edit self, number: Number) -> Action {
  typed = @typing else return @play(number.prompt)
  @listen(number.retry, since: typed.last_digit_time)
}

fn Call.type_key(edit self, flow: Flow, number: Number, press: Press) {
  proved require not @is_stranded and flow.script.steps.get(@at) == :number(number)
  proved require @is_moving(flow) and press.time <= @now
  proved require @typing is none or follows_promptly(@used[@used.size - 1], press, number)
  claim identical(@place(), (old self).place().after_typing(press, number, flow))
  claim @is_moving(flow) and @used == old @used + [press] and @ahead == old @ahead

  proof numbers_stay(@numbers, @used, press, flow)
  @used = proof_only(@used + [press])
  match press.key {
    :digit(digit) => {
      if edit @typing is some(typed) {
        typed.digits.push(digit)
        typed.last_digit_time = press.time
      } else {
        runs_on = press.runs_on(number)
        @typing = PartialNumber { digits: [digit], last_digit_time: press.time, runs_on }
      }

      if @typing is some(typed) and typed.is_full(number) { @finish_number(flow, number) }
    }
    :hash => @finish_number(flow, number)
    :star => {
      @typing = none
      @count_failure(flow, number.retry, flow.script.prompts.mistake)
    }
  }
}

// A number that's too long is heard out, so that its tail isn't taken for the next try.
fn PartialNumber.is_full(self, number: Number) -> Bool {
  limit = if number.wait_for_hash { script.max_number_size + 1 } else { number.max_digits }
  @digits.size >= limit
}

fn Call.finish_number(edit self, flow: Flow, number: Number) {
  proved require not @is_stranded and flow.script.steps.get(@at) == :number(number)
  proved require were_typed(@numbers, @used, flow)
  proved require if @typing is some(typed) {
    typed.runs_on or is_run_in(typed.digits, @used, number)
  }

  proved require @is_within_limit(flow) and @has_no_future_keys()
  claim identical(@place(), (old self).place().after_number(number, flow))
  claim @is_moving(flow) and @used == old @used and @ahead == old @ahead

  if @typing.take() is some(typed)
      and number.min_digits <= typed.digits.size <= number.max_digits
      and not typed.runs_on {
    spec digits = typed.digits
    @numbers[@at] = typed.digits

    // Without this step, the proof needs a long search.
    prove identical(SpecMap.of(@numbers), SpecMap.of(old @numbers).with_entry(@at, digits))
    @go_to(number.next)
  } else {
    @count_failure(flow, number.retry, flow.script.prompts.mistake)
  }
}

fn Call.count_failure(edit self, flow: Flow, retry: Retry, apology: Name) {
  proved require @typing is none and not @is_stranded and @is_within_limit(flow)
  claim never panics
  claim identical(@place(), (old self).place().after_failure(apology, retry, flow))

  @call_failures += 1
  @step_failures += 1
  if @call_failures >= flow.script.max_failures {
    @go_to(none)
  } else if @step_failures >= retry.tries {
    @go_to(retry.give_up)
  } else {
    @phase = :ready(apology)
  }
}

// This doesn't follow a closed operator's `closed` exit, which may lead back into the menus.
fn Call.last_resort(edit self, flow: Flow) -> Action {
  proved require @is_stranded and @is_moving(flow)
  claim @keeps_action_rules(old self, result, flow) and @used == old @used
  claim @has_come_to((old self).place().last_stop(flow, @now), result)

  if flow.script.operator is some(name) {
    :department(operator) = flow.step(name) else panic("the operator was checked with the flow")
    @at = name
    if operator.is_open(flow.local_time(@now)) {
      if @connect(flow, operator) is some(action) { return action }
    }
  }

  @say_goodbye(flow)
}

fn Call.say_goodbye(edit self, flow: Flow) -> Action { @finish(:end(flow.script.prompts.goodbye)) }

// Rings or transfers to an open department. Returns none if it has no tries left.
fn Call.connect(edit self, flow: Flow, department: Department) -> Action? {
  proved require flow.script.steps.get(@at) is some(:department(here))
    and identical(here, department)
  proved require @is_moving(flow) and is_open_at(@at, flow, @now)
  proved require not @is_stranded or flow.script.operator == @at
  claim if (old self).place().offered_to(old @at, department) is some(stop) {
    result is some(action) and @has_come_to(stop, action)
  } else {
    result is none
  }

  claim if result is some(action) {
    @keeps_action_rules(old self, action, flow) and @used == old @used
  } else {
    identical(self, old self)
  }

  ring = department.ring else return @transfer(department)
  if @tries_spent() >= ring.tries { return none }
  @rings[@at] = @tries_spent() + 1
  prove identical(
    SpecMap.of(@rings),
    SpecMap.of(old @rings).with_entry(@at, tries_in(old @rings, @at) + 1),
  )
  proof one_try_fewer(@rings, old @rings, @at, flow)
  @phase = :ringing(@now + Duration.from_seconds(ring.seconds))
  ring_id = @next_id()
  :ring(ring_id, @at, department.line, @numbers)
}

fn Call.transfer(edit self, department: Department) -> Action {
  @finish(:transfer(@at, department.line, @numbers))
}

fn Call.play(edit self, prompt: Name) -> Action {
  prompts: List<Name> = if @phase is :ready(some(apology)) { [apology, prompt] } else { [prompt] }
  @phase = :playing
  :play(@next_id(), prompts)
}

fn Call.next_id(edit self) -> Int {
  @last_id += 1
  @last_id
}

fn Call.listen(edit self, retry: Retry, since: Moment) -> Action {
  @phase = :listening(end_of_silence(retry, since))
  :listen
}

fn end_of_silence(retry: Retry, since: Moment) -> Moment {
  since + Duration.from_seconds(retry.silence_seconds)
}

fn Call.finish(edit self, take action: Action) -> Action {
  @phase = :over
  action
}
