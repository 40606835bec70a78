// The lines that the phone system sends, and the replies. README.md describes them.
part protocol_rules

import time
import ./call { Action, Call, Event }
import ./flow { Flow }
import ./keypad { Digit, Key }
import ./script { Name }

pub type Request = new_call(now: Moment) | event(Event) | hang_up

pub fn parse_request(line: [u8]) -> Request? {
  claim if result is some(request) { asks_for(line, request) }
  claim every request: Request {
    if is_utf8(line) and asks_for(line, request) { result == request }
  }

  match (try line.utf8()).words().list() {
    ["call", now] => :new_call(try parse_time(now))
    ["tick", now] => :event(:tick(try parse_time(now)))
    ["key", key] => :event(:key(try Key.read(key)))
    ["done", play_id] => :event(:done(try parse_id(play_id)))
    ["answered", ring_id] => :event(:answered(try parse_id(ring_id)))
    ["busy", ring_id] => :event(:busy(try parse_id(ring_id)))
    ["hangup"] => :hang_up
    else => none
  }
}

fn parse_id(text: Str) -> Int? { Int.of(try text.to_u64()) }

// A time in the calendar's first or last year may have no local date in the flow's zone.
fn parse_time(text: Str) -> Moment? {
  moment = try time.parse(text)
  if 0 < time.date(moment).year < 9999 { moment } else { none }
}

// A connection carries one call at a time.
pub type Session {
  current: Call? = none,
  last_id: Int = 0,  // The latest that was sent on this connection, in any of its calls.
}

pub fn Session.new() -> Session { Session {} }

// Whether the current call, if there is one, is in this flow and is waiting for an event.
pub spec fn Session.follows(self, flow: Flow) -> Bool {
  current = @current else return true
  current.is_waiting(flow) and current.last_id == @last_id
}

pub fn Session.answer(edit self, flow: Flow, request: Request) -> Text {
  proved require @follows(flow)
  claim @follows(flow)

  // All that `call.start` and `Call.handle` claim is true of the reply, and of the call that's
  // kept. No ID is sent twice, so no prompt or ring is ended by a report of another, in any call.
  claim if request is :new_call(now) and old @current is none {
    if call.start(flow, now, old @last_id) returns outcome {
      @passes_on(outcome, result) and @repeats_no_id(outcome.1, old @last_id)
    }
  }

  claim if request is :event(event)
      and old @current is some(current)
      and not current.refuses(event) {
    if handled(current, flow, event) returns outcome {
      @passes_on(outcome, result) and @repeats_no_id(outcome.1, old @last_id)
    }
  }

  claim if (old self).refusal(request) is some(reason) {
    result == "error " + reason and identical(self, old self)
  }

  claim if request is :hang_up and old @current is not none {
    result == "ok" and @current is none and @last_id == old @last_id
  }

  match request {
    :new_call(now) => {
      if @current is not none { return "error call_in_progress" }
      (started, action) = call.start(flow, now, @last_id)
      if not started.is_over() { @current = started }
      @reply(action)
    }
    :event(event) => {
      edit current = @current else return "error no_call"
      action = current.handle(flow, event) catch refusal { return "error {refusal.name}" }
      if current.is_over() { @current = none }
      @reply(action)
    }
    :hang_up => if @current.take() is none { "error no_call" } else { "ok" }
  }
}

fn Session.reply(edit self, action: Action) -> Text {
  claim result == spelling(action)

  if action is :play(id, _) | :ring(id, _, _, _) { @last_id = id }
  match action {
    :carry_on => "ok"
    :play(play_id, prompts) => "play {play_id} {prompts.join(" ")}"
    :listen => "listen"
    :ring(ring_id, department, line, numbers) =>
      "ring {ring_id} {department} {line}{number_fields(sorted_by_step(numbers))}"
    :transfer(department, line, numbers) =>
      "transfer {department} {line}{number_fields(sorted_by_step(numbers))}"
    :end(prompt) => "end {prompt}"
  }
}

fn sorted_by_step(numbers: Map<Name, List<Digit>>) -> List<MapEntry<Name, List<Digit>>> {
  claim never panics
  claim is_permutation(result, numbers.entry_list())

  numbers.entry_list().sorted_by(entry => entry.key[..])
}

fn number_fields(entries: [MapEntry<Name, List<Digit>>]) -> Text {
  claim result == spelled_numbers(entries)

  var fields = ""
  for at, entry in entries {
    invariant fields == spelled_numbers(entries[..at])

    fields.add(" {entry.key}=")
    for digit in entry.value { fields.push(digit) }
  }

  fields
}
