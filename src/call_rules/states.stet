// What holds of a call between two events, and in the middle of one.
part of call

// Whether the call is as it has to be between two events.
pub spec fn Call.is_waiting(self, flow: Flow) -> Bool {
  // Keys are only left waiting for a notice that can't be skipped, a ring or a hold.
  keys_may_wait = @ahead.is_empty() or @is_hearing(:full, flow) or ring_of(@at, flow) is not none

  // A call with nowhere to go only waits for the operator.
  may_wait_here = if @is_stranded {
    flow.script.operator == @at and ring_of(@at, flow) is not none and @typing is none
  } else {
    @is_within_limit(flow)
  }

  // A number is only left unfinished until its pause has passed.
  digits_may_wait = @typing is none
    or (@is_timing_silence(flow) and @phase is :listening(deadline) and @now < deadline)
  keys_may_wait
    and digits_may_wait
    and may_wait_here
    and @call_failures <= flow.script.max_failures
    and @has_no_stray_digits(flow)
    and @has_no_future_keys()
    and @has_only_typed_numbers(flow)
    and match flow.script.steps.get(@at) {
      some(:notice(_)) => @phase is :playing
      some(:menu(_)) | some(:number(_)) => @phase is :playing | :listening(_)
      some(:department(department)) => department.ring is not none
        and (@phase is :playing or (@phase is :ringing(_) and is_open_at(@at, flow, @now)))
      else => false
    }
}

// Whether the call is as it has to be in the middle of an event.
spec fn Call.is_moving(self, flow: Flow) -> Bool {
  is_at_step = flow.script.steps.has(@at) and @is_within_limit(flow) and @has_no_stray_digits(flow)
  @phase is :ready(_)
    and @has_only_typed_numbers(flow)
    and @has_no_future_keys()
    and @call_failures <= flow.script.max_failures
    and if @is_stranded { @typing is none } else { is_at_step }
}

// Whether the call could move on from a ring, whatever the time is now.
spec fn Call.has_rung(self, flow: Flow) -> Bool {
  @phase is :ringing(_)
    and ring_of(@at, flow) is not none
    and (not @is_stranded or flow.script.operator == @at)
    and Call { ..self, phase: :ready(none) }.is_moving(flow)
}

spec fn Call.is_within_limit(self, flow: Flow) -> Bool {
  0 <= @step_failures <= @call_failures < flow.script.max_failures
}

spec fn Call.has_no_stray_digits(self, flow: Flow) -> Bool {
  @typing is none or flow.script.steps.get(@at) is some(:number(_))
}

spec fn Call.has_no_future_keys(self) -> Bool {
  (@typing?.last_digit_time else @now) <= @now and every press in @ahead { press.time <= @now }
}
