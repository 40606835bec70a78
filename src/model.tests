// Compares calls and checks with plain models, which call none of the code that they judge.
import random { Rng }
import time
import ./checks
import ./flow { Flow }
import ./helpers { answer_line }
import ./protocol { Session }
import ./random_flows { random_operator_key_script, random_ringing_script, random_script }
import ./script { Department, Name, Notice, Number, Retry, Script }

// Its methods return the reply that the server should send.
type Model {
  script: Script,
  seconds: Int = 0,  // since noon on a Thursday
  at: Name,
  plays: Int = 0,
  quiet_since: Int? = none,         // This is none while a prompt is playing.
  keys: List<(Text, Int)> = [],     // each with its time
  pressed: List<(Text, Int)> = [],  // every key of the call, which ends with those that are waiting
  cleared: List<Int> = [],          // positions in `pressed`
  typed: Text = "",
  typed_from: Int = 0,  // a position in `pressed`
  typed_at: Int = 0,
  numbers: List<(Text, Text)> = [],
  failures_here: Int = 0,
  failures: Int = 0,
  ringing_since: Int? = none,
  rung: List<Name> = [],  // an item for each ring since the last menu choice
  has_given_up: Bool = false,
}

fn Model.department(self) -> Department? {
  if @script.steps.get(@at) is some(:department(department)) { department } else { none }
}

fn Model.is_operator_key(self, key: Str) -> Bool {
  @script.operator_key is some(operator_key) and "{operator_key}" == key
}

fn Model.is_operator_closed(self) -> Bool {
  @script.operator is some(name)
    and @script.steps.get(name) is some(:department(operator))
    and not @is_open(operator)
}

fn Model.has_mandatory_notice_from(self, name: Name) -> Bool {
  some(:notice(notice)) = @script.steps.get(name) else return false
  notice.kind == :mandatory or @has_mandatory_notice_from(notice.next)
}

fn Model.choose_operator(edit self) -> Text {
  @rung = []
  @ringing_since = none
  @arrive(copy @script.operator)
}

fn Model.clear_keys(edit self) {
  for position in @pressed.size - @keys.size..@pressed.size { @cleared.push(position) }
  @keys = []
}

fn Model.key(edit self, key: Str) -> Text {
  @pressed.push((key, @seconds))
  if @is_operator_key(key) and @keys == [] {
    is_ordinary = match @script.steps.get(@at) else panic("no such step") {
      :menu(menu) => menu.keys.any((listed, _) => "{listed}" == key)
      :notice(_) => @has_mandatory_notice_from(@at)
      :department(_) => @script.operator == @at or @is_operator_closed()
      :number(_) | :ending(_) => true
    }

    if not is_ordinary { return @choose_operator() }
  }

  @keys.push((key, @seconds))
  if @department() is not none { return "ok" }
  if @script.steps.get(@at) is some(:notice(notice)) and notice.kind != :skippable {
    if notice.kind == :mandatory { @clear_keys() }
    return "ok"
  }

  @act("")
}

fn Model.done(edit self, id: Int) -> Text {
  if id != @plays or @quiet_since is not none or @ringing_since is not none { return "ok" }
  if @department() is not none { return @come_back() }
  if @script.steps.get(@at) is some(:notice(notice)) { return @arrive(notice.next) }
  @quiet_since = @seconds
  "listen"
}

fn Model.answered(self, id: Int) -> Text {
  if id != @plays or @ringing_since is none { return "ok" }
  "transfer {@details(@department() else panic("no department"))}"
}

fn Model.busy(edit self, id: Int) -> Text {
  if id != @plays or @ringing_since is none { return "ok" }
  @ringing_since = none
  ring = @department()?.ring else panic("no ring")
  if @rung.count(name => name == @at) < ring.tries { return @play(ring.hold) }
  if @has_given_up { "end goodbye" } else { @arrive(ring.overflow) }
}

fn Model.come_back(edit self) -> Text {
  if @has_given_up { @give_up() } else { @arrive(copy @at) }
}

fn Model.tick(edit self, seconds: Int) -> Text {
  @seconds = seconds
  if @ringing_since is some(since) and @department() is some(department) {
    if not @is_open(department) {
      @ringing_since = none
      return if @has_given_up { "end goodbye" } else { @arrive(department.closed) }
    }

    ring = department.ring else panic("no ring")
    return if seconds - since >= ring.seconds { @busy(@plays) } else { "ok" }
  }

  quiet = seconds - (@quiet_since else return "ok")
  match @script.steps.get(@at) {
    some(:menu(menu)) if quiet >= menu.retry.silence_seconds => @slip(menu.retry, "no_input ")
    some(:number(number)) if quiet >= number.retry.silence_seconds => {
      if @typed == "" { @slip(number.retry, "no_input ") } else { @judge(number) }
    }
    else => "ok"
  }
}

fn Model.arrive(edit self, place: Name?) -> Text {
  name = place else return @give_up()
  @at = name
  @failures_here = 0
  @numbers.retain(((step, _)) => step != name)
  @act("")
}

fn Model.act(edit self, apology: Str) -> Text {
  match @script.steps.get(@at) else panic("no such step") {
    :ending(ending) => "end {ending.prompt}"
    :department(department) => {
      if not @is_open(department) { return @arrive(department.closed) }
      @put_through(department) else @give_up()
    }
    :notice(notice) => {
      if notice.kind == :skippable and @keys != [] { return @arrive(notice.next) }
      prompt = notice.prompt
      if notice.kind == :mandatory { @clear_keys() }
      @play(prompt)
    }
    :menu(menu) => {
      if @keys == [] { return @play(apology + menu.prompt) }
      (pressed, _) = @keys.remove(0)
      for key, to in copy menu.keys {
        if "{key}" == pressed {
          @rung = []
          return @arrive(to)
        }
      }

      if @is_operator_key(pressed) { @choose_operator() } else { @slip(menu.retry, "not_valid ") }
    }
    :number(number) => {
      while @keys != [] {
        if @typed != "" and @keys[0].1 - @typed_at >= number.retry.silence_seconds {
          return @judge(number)
        }

        if @typed == "" { @typed_from = @pressed.size - @keys.size }
        (key, seconds) = @keys.remove(0)
        if key == "*" { return @slip(number.retry, "not_valid ") }
        if key == "#" { return @judge(number) }
        @typed += key
        @typed_at = seconds
        if @typed.size == (if number.wait_for_hash { 65 } else { number.max_digits }) {
          return @judge(number)
        }
      }

      if @typed == "" { return @play(apology + number.prompt) }
      if @seconds - @typed_at >= number.retry.silence_seconds { return @judge(number) }
      @quiet_since = @typed_at
      "listen"
    }
  }
}

fn Model.runs_on_from_cleared_digit(self, number: Number) -> Bool {
  if not @cleared.has(@typed_from - 1) { return false }
  (key, seconds) = @pressed[@typed_from - 1]
  key != "*" and key != "#" and @pressed[@typed_from].1 - seconds < number.retry.silence_seconds
}

fn Model.judge(edit self, number: Number) -> Text {
  if not number.min_digits <= @typed.size <= number.max_digits
      or @runs_on_from_cleared_digit(number) {
    return @slip(number.retry, "not_valid ")
  }

  @numbers.push((@at, @typed))
  @typed = ""
  @arrive(number.next)
}

fn Model.slip(edit self, retry: Retry, apology: Str) -> Text {
  @typed = ""
  @failures += 1
  @failures_here += 1
  if @failures == @script.max_failures { return @give_up() }
  if @failures_here == retry.tries { @arrive(retry.give_up) } else { @act(apology) }
}

fn Model.give_up(edit self) -> Text {
  @has_given_up = true
  if @script.operator is some(name) and @script.steps.get(name) is some(:department(department)) {
    @at = name
    if @is_open(department) { return @put_through(department) else "end goodbye" }
  }

  "end goodbye"
}

fn Model.is_open(self, department: Department) -> Bool {
  clock = 12 * 3600 + @seconds
  department.hours.any(shift => shift.from.minutes * 60 <= clock < shift.to.minutes * 60)
}

fn Model.put_through(edit self, department: Department) -> Text? {
  ring = department.ring else return "transfer {@details(department)}"
  if @rung.count(name => name == @at) == ring.tries { return none }
  @rung.push(@at)
  @plays += 1
  @quiet_since = none
  @ringing_since = @seconds
  "ring {@plays} {@details(department)}"
}

fn Model.details(self, department: Department) -> Text {
  numbers = @numbers.sorted().map(((step, digits)) => " {step}={digits}")
  "{@at} {department.line}{numbers.join("")}"
}

fn Model.play(edit self, prompts: Str) -> Text {
  @plays += 1
  @quiet_since = none
  "play {@plays} {prompts}"
}

fn clock_text(seconds: Int) -> Text {
  noon = time.parse("2027-01-07T12:00:00Z") else panic("not a time")
  time.format(noon + Duration.from_seconds(seconds))
}

// Gives the model one random event, and returns the request and the model's reply.
fn Model.random_event(edit self, edit rng: Rng, may_press: Bool) -> (Text, Text) {
  match rng.below(if may_press { 4 } else { 2 }) {
    0 => {
      seconds = @seconds + rng.below(12)
      ("tick {clock_text(seconds)}", @tick(seconds))
    }
    1 => {
      id = if rng.below(5) == 0 { @plays - 1 } else { @plays }
      match rng.below(12) {
        0 => ("answered {id}", @answered(id))
        1..=3 => ("busy {id}", @busy(id))
        else => ("done {id}", @done(id))
      }
    }
    else => {
      key = "{random_flows.keys[rng.below(random_flows.keys.size)]}"
      ("key {key}", @key(key))
    }
  }
}

// The caller presses keys at random, and then falls silent. Returns the call's replies.
fn compare_call(flow: Flow, edit rng: Rng) -> List<Text> {
  var model = Model { script: flow.script, at: flow.script.start, seconds: rng.below(120) }
  var session = Session(), turn = ("call {clock_text(model.seconds)}", model.act(""))
  var replies = List<Text>()
  silent_from = rng.below(60)
  for count in 0..5000 {
    (line, expected) = turn
    expect answer_line(edit session, flow, line) == expected
    replies.push(expected)
    if expected.starts_with("transfer ") or expected.starts_with("end ") { return replies }
    turn = model.random_event(edit rng, may_press: count < silent_from)
  }

  panic("a silent caller's call didn't end")
}

test "random calls through random flows agree with the model, and end" {
  var rng = random.new(1), endings = List<Text>()
  for _ in 0..1500 {
    flow = Flow(random_script(edit rng)) catch _ { continue }
    for _ in 0..8 { endings.extend(compare_call(flow, edit rng).last_items(1)) }
  }

  // Enough calls get far enough for the comparison to mean something.
  expect endings.count(reply => reply.starts_with("transfer ")) > 1000
  expect endings.count(reply => reply.contains("=")) > 100
  expect endings.count(reply => reply == "end goodbye") > 1000
}

test "random calls through random flows with rings agree with the model, and end" {
  var rng = random.new(5), calls = List<Text>()
  for _ in 0..1500 {
    flow = Flow(random_ringing_script(edit rng)) catch _ { continue }
    for _ in 0..8 { calls.push(compare_call(flow, edit rng).join("\n")) }
  }

  // Enough calls are held, are rung more than one department allows, or are rung with a number.
  expect calls.count(call => call.contains("hold_")) > 500
  expect calls.count(call => call.count("ring ") > 3) > 100
  expect calls.count(call => call.contains("ring ") and call.contains("=")) > 50
}

test "random calls through random flows with an operator key agree with the model, and end" {
  var rng = random.new(6), changed = List<Text>()
  for _ in 0..4000 {
    flow = Flow(random_operator_key_script(edit rng)) catch _ { continue }
    plain_flow = Flow(Script { ..flow.script, operator_key: none })
    for _ in 0..8 {
      var same_rng = copy rng
      replies = compare_call(flow, edit rng)
      if replies != compare_call(plain_flow, edit same_rng) { changed.push(replies.join("\n")) }
    }
  }

  // The key makes a difference to enough calls, including those that are held or have a number.
  expect changed.size > 1000
  expect changed.count(call => call.contains("hold_")) > 200
  expect changed.count(call => call.contains("=")) > 30
}

// Sends the lines until the call is over, and returns the last reply that wasn't "ok", with no play
// ID.
fn last_heard(edit session: Session, flow: Flow, lines: [Text]) -> Text {
  var heard = ""
  for line in lines {
    reply = answer_line(edit session, flow, line)
    match reply.words().list() {
      ["ok"] | ["error", "no_call"] => {}
      ["play", _, ..] => heard = reply.words().list()[2..].join(" ")
      else => heard = reply
    }
  }

  heard
}

// One caller sends random keys and ticks during the welcome, and another sends them after it. No
// other prompt ends, and no department opens or closes. Returns what they both heard last.
fn compare_typing_ahead(flow: Flow, edit rng: Rng) -> Text {
  var seconds = 120, input = List<Text>()
  call: List<Text> = ["call {clock_text(seconds)}"]
  for _ in 0..rng.below(20) {
    if rng.below(3) == 0 {
      seconds += rng.below(10)
      input.push("tick {clock_text(seconds)}")
    } else {
      input.push("key {random_flows.keys[rng.below(random_flows.keys.size)]}")
    }
  }

  var early = Session(), patient = Session()
  outcome = last_heard(edit patient, flow, call + ["done 1"] + input)
  expect last_heard(edit early, flow, call + input + ["done 1"]) == outcome

  // A pause that has begun ends at the same time for both.
  for later in 1..10 {
    tick: List<Text> = ["tick {clock_text(seconds + later)}"]
    expect last_heard(edit early, flow, tick) == last_heard(edit patient, flow, tick)
  }

  outcome
}

test "keys and waits during a full notice do just what they would after it" {
  var rng = random.new(4), outcomes = List<Text>()
  for _ in 0..4000 {
    var script = random_script(edit rng)
    script.steps["welcome"] = :notice(Notice { prompt: "welcome", next: script.start, kind: :full })
    flow = Flow(Script { ..script, start: "welcome" }) catch _ { continue }
    for _ in 0..8 { outcomes.push(compare_typing_ahead(flow, edit rng)) }
  }

  // Enough calls pass on a number, or stop in the middle of one.
  expect outcomes.count(outcome => outcome.contains("=")) > 50
  expect outcomes.count(outcome => outcome == "listen") > 50
}

fn has_route(script: Script, name: Name, path: List<Name>) -> Bool {
  if path.has(name) { return false }
  onward = path + [name]
  match script.steps.get(name) else panic("no such step") {
    :ending(_) => false
    :notice(notice) => has_route(script, notice.next, onward)
    :number(number) => has_route(script, number.next, onward)
    :menu(menu) => menu.keys.any((_, to) => has_route(script, to, onward))
    :department(department) => {
      if department.hours != [] { return true }
      if department.closed is some(to) { return has_route(script, to, onward) }
      operator = script.operator else return false
      script.steps.get(operator) is some(:department(desk)) and desk.hours != []
    }
  }
}

fn never_listens(script: Script, start: Name) -> Bool {
  var at = start
  for _ in 0..=script.steps.size {
    match script.steps.get(at) {
      some(:notice(notice)) => at = notice.next
      some(:department(department)) => at = department.closed else return false
      else => return false
    }
  }

  true
}

test "the check agrees with trying every path" {
  var rng = random.new(2)
  has_rings = each(false, true)
  for _ in 0..1000 {
    script = if has_rings { random_ringing_script(edit rng) } else { random_script(edit rng) }
    problems = checks.problems(script)
    for name, step in script.steps {
      expect problems.has(:no_route(name)) == (step is :menu(_) and not has_route(script, name, []))
    }

    expect problems.has(:no_route_from_start(script.start))
      == (script.steps.get(script.start) is not some(:menu(_))
        and not has_route(script, script.start, []))

    has_loop = script.steps.any((name, _) => never_listens(script, name))
    expect problems.any(problem => problem is :endless_loop(_)) == has_loop
    expect checks.faults(script).is_empty() == not has_loop
  }
}

// Tries every key, number and end of a prompt on real calls, and never makes a mistake. Each prompt
// is named after its step.
fn can_be_transferred(flow: Flow, session: Session, reply: Str, heard: List<Text>) -> Bool {
  if reply.starts_with("transfer ") { return true }
  if reply.words().list() is ["ring", ring_id, ..] {
    var answered = session
    return answer_line(edit answered, flow, "answered {ring_id}").starts_with("transfer ")
  }

  ["play", id, prompt] = reply.words().list() else return false
  if heard.has(prompt) { return false }
  attempts: List<List<Text>> = match flow.script.steps.get(prompt) {
    some(:menu(menu)) => menu.keys.map((key, _) => ["key {key}"])
    some(:number(number)) => {
      is_whole = not number.wait_for_hash and number.min_digits == number.max_digits
      [List.filled(number.min_digits, "key 1") + if is_whole { [] } else { ["key #"] }]
    }
    else => [["done {id}"]]
  }

  attempts.any(lines => {
    var tried = session, last_reply = ""
    for line in lines { last_reply = answer_line(edit tried, flow, line) }
    can_be_transferred(flow, tried, last_reply, heard + [prompt])
  })
}

test "the check finds a route from a menu exactly when a real call there can get through" {
  var rng = random.new(3), verdicts = List<Bool>()
  has_rings = each(false, true)
  for _ in 0..1000 {
    script = if has_rings { random_ringing_script(edit rng) } else { random_script(edit rng) }
    for name, step in script.steps {
      if step is not :menu(_) { continue }
      flow = Flow(Script { ..script, start: name }) catch _ { continue }
      var session = Session()

      // Every department that ever opens is open at this time.
      reply = answer_line(edit session, flow, "call 2027-01-07T12:01:30Z")
      gets_through = can_be_transferred(flow, session, reply, [])
      expect checks.problems(script).has(:no_route(name)) == not gets_through
      verdicts.push(gets_through)
    }
  }

  expect verdicts.count(it_can => it_can) > 200 and verdicts.count(it_can => not it_can) > 200
}
