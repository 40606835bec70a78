// The terms that a call's claims use.
part of call

// Whether the call is as it has to be between two events.
pub spec fn Call.is_waiting(self, flow: Flow) -> Bool {
  // Keys are only left waiting for a notice that can't be skipped, a ring or a hold.
  keys_may_wait = @ahead.is_empty() or @is_hearing(:full, flow) or ring_of(@at, flow) is not none

  // A call with nowhere to go only waits for the operator.
  may_wait_here = if @is_stranded {
    flow.script.operator == @at and ring_of(@at, flow) is not none and @typing is none
  } else {
    @is_within_limit(flow)
  }

  // A number is only left unfinished until its pause has passed.
  digits_may_wait = @typing is none
    or (@is_timing_silence(flow) and @phase is :listening(deadline) and @now < deadline)
  keys_may_wait
    and digits_may_wait
    and may_wait_here
    and @call_failures <= flow.script.max_failures
    and @has_no_stray_digits(flow)
    and @has_no_future_keys()
    and @has_only_typed_numbers(flow)
    and match flow.script.steps.get(@at) {
      some(:notice(_)) => @phase is :playing
      some(:menu(_)) | some(:number(_)) => @phase is :playing | :listening(_)
      some(:department(department)) => department.ring is not none
        and (@phase is :playing or (@phase is :ringing(_) and is_open_at(@at, flow, @now)))
      else => false
    }
}

// Whether the call is as it has to be in the middle of an event.
spec fn Call.is_moving(self, flow: Flow) -> Bool {
  is_at_step = flow.script.steps.has(@at) and @is_within_limit(flow) and @has_no_stray_digits(flow)
  @phase is :ready(_)
    and @has_only_typed_numbers(flow)
    and @has_no_future_keys()
    and @call_failures <= flow.script.max_failures
    and if @is_stranded { @typing is none } else { is_at_step }
}

// Whether the call could move on from a ring, whatever the time is now.
spec fn Call.has_rung(self, flow: Flow) -> Bool {
  @phase is :ringing(_)
    and ring_of(@at, flow) is not none
    and (not @is_stranded or flow.script.operator == @at)
    and Call { ..self, phase: :ready(none) }.is_moving(flow)
}

// What holds of every action that a moving call arrives at, whichever event set it moving.
spec fn Call.keeps_action_rules(self, before: Call, action: Action, flow: Flow) -> Bool {
  @waits_unless_ended_by(action, flow)
    and @asks_for_what_it_awaits(action, before.last_id, flow)
    and @accounts_for(before.used + before.ahead, before.cleared_digit_time, flow)
    and passes_on_only_typed_numbers(action, @used, flow)
    and transfers_only_if_open(action, flow, @now)
    and @now == before.now
    and not needs_an_answer(action, flow)
    and @counts_tries(before, action, flow)
    and @call_failures >= before.call_failures
    and (@is_over() or @distance(flow) < before.distance(flow))
}

// What holds of a moving call until it arrives at an action. Keys only go from the front of `ahead`
// to the end of `used`, and the counts of tries only change if one does.
spec fn Call.is_on_its_way_from(self, before: Call, flow: Flow) -> Bool {
  @is_moving(flow)
    and identical(@place().next_stop(flow, @now), before.place().next_stop(flow, @now))
    and @now == before.now
    and @last_id == before.last_id
    and @used + @ahead == before.used + before.ahead
    and @cleared_digit_time == before.cleared_digit_time
    and (@used.size > before.used.size
      or (@used.size == before.used.size and identical(@rings, before.rings)))
    and (not before.has_no_mistake_ahead(flow) or @has_no_mistake_ahead(flow))
}

// Whether a mistake that was next in line has been counted, and none has if there was none to come.
spec fn Call.counts_mistakes_since(self, before: Call, flow: Flow) -> Bool {
  @call_failures >= before.call_failures
    and (not before.is_about_to_fail(flow) or @call_failures > before.call_failures)
    and (not before.has_no_mistake_ahead(flow) or @call_failures == before.call_failures)
}

// Whether a moving call is still bound for any mandatory notice that it was.
spec fn Call.skips_no_mandatory_since(self, before: Call, flow: Flow) -> Bool {
  before.is_stranded or @is_bound_for(next_mandatory(before.at, flow), flow)
}

spec fn Call.is_within_limit(self, flow: Flow) -> Bool {
  0 <= @step_failures <= @call_failures < flow.script.max_failures
}

spec fn Call.has_no_stray_digits(self, flow: Flow) -> Bool {
  @typing is none or flow.script.steps.get(@at) is some(:number(_))
}

spec fn Call.has_no_future_keys(self) -> Bool {
  (@typing?.last_digit_time else @now) <= @now and every press in @ahead { press.time <= @now }
}

pub spec fn Call.refuses(self, event: Event) -> Bool {
  match event {
    :key(_) => @ahead.size >= 256
    :tick(now) => now < @now
    :done(_) | :answered(_) | :busy(_) => false
  }
}

// Whether the event is the end of the prompt that's playing, of the time allowed for a key, or of
// the ring that's sounding.
spec fn Call.awaits(self, event: Event, flow: Flow) -> Bool {
  match @phase {
    :playing => event == :done(@last_id)
    :listening(deadline) => event is :tick(now) and now >= deadline and now >= @now
    :ringing(deadline) => match event {
      :answered(ring_id) | :busy(ring_id) => ring_id == @last_id
      :tick(now) => now >= @now and (now >= deadline or not is_open_at(@at, flow, now))
      :key(_) | :done(_) => false
    }
    else => false
  }
}

// Whether the action has the phone system send the event that the call awaits. Each prompt and ring
// gets a new ID, so the late end of an earlier one can't be taken for its own.
spec fn Call.asks_for_what_it_awaits(self, action: Action, last_id: Int, flow: Flow) -> Bool {
  match action {
    :play(play_id, _) => @phase is :playing and play_id == @last_id and play_id == last_id + 1
    :listen => @last_id == last_id and @is_timing_silence(flow)
    :ring(ring_id, name, _, _) => ring_of(name, flow) is some(ring)
      and @phase == :ringing(@now + Duration.from_seconds(ring.seconds))
      and name == @at
      and ring_id == @last_id
      and ring_id == last_id + 1
    :transfer(_, _, _) | :end(_) => @is_over()
    :carry_on => false
  }
}

// Whether the call is listening for its step's `silence_seconds`, counted from the last digit of an
// unfinished number, or else from now.
spec fn Call.is_timing_silence(self, flow: Flow) -> Bool {
  since = @typing?.last_digit_time else @now
  match flow.script.steps.get(@at) {
    some(:menu(Menu { retry, .. })) | some(:number(Number { retry, .. })) =>
      @phase == :listening(since + Duration.from_seconds(retry.silence_seconds))
    else => false
  }
}

spec fn Call.is_about_to_fail(self, flow: Flow) -> Bool {
  if @is_stranded { return false }
  if flow.script.steps.get(@at) is some(:number(number)) and @place().has_pause_next(number, @now) {
    return not @has_whole_number(flow)
  }

  @ahead.first() is some(press) and @is_wrong_key(press.key, flow)
}

// Whether the call has no input left to judge, but for one operator key at a menu. Keys that a
// mandatory notice will clear are never judged.
spec fn Call.has_no_mistake_ahead(self, flow: Flow) -> Bool {
  if @ahead.is_empty() or next_mandatory(@at, flow) is not none { return @typing is none }
  @ahead.size == 1
    and flow.script.operator_key == @ahead[0].key
    and flow.script.steps.get(@at) is some(:menu(_))
}

spec fn Call.waits_unless_ended_by(self, action: Action, flow: Flow) -> Bool {
  if action is :transfer(_, _, _) | :end(_) { @is_over() } else { @is_waiting(flow) }
}

// After `:carry_on`, only the time and the keys may differ.
spec fn Call.reports_every_move(self, before: Call, action: Action, flow: Flow) -> Bool {
  if action is not :carry_on {
    return @asks_for_what_it_awaits(action, before.last_id, flow)
  }

  identical(self, Call {
    ..before,
    now: @now,
    ahead: @ahead,
    cleared_digit_time: @cleared_digit_time,
  })
}

spec fn Call.time_after(self, event: Event) -> Moment {
  if event is :tick(now) and now > @now { now } else { @now }
}

// All that `handle` promises of an event that it accepts. The function for each kind of event
// proves its own share, since one proof for all of them is too long to find.
spec fn Call.keeps_promises(self, before: Call, event: Event, action: Action, flow: Flow) -> Bool {
  @is_on_course(before.stop_after(event, flow), action)
    and @waits_unless_ended_by(action, flow)
    and @reports_every_move(before, action, flow)
    and @keeps_keys_in_order(before, event, flow)
    and @respects_mandatory_notices(before, event, action, flow)
    and passes_on_only_typed_numbers(action, @used, flow)
    and transfers_only_if_open(action, flow, @now)
    and @now == before.time_after(event)
    and transfers_only_if_answered(before, event, action, flow)
    and @counts_tries(before, action, flow)
    and @respects_operator_key(before, event, action, flow)
    and @counts_failure(before, event, flow)
    and @nears_its_end(before, event, flow)
    and @keeps_to_fixed_limits(action, flow)
}
