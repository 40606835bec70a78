// What a call's claims say of the events that it takes, and of the actions that it answers with.
part of call

pub spec fn Call.refuses(self, event: Event) -> Bool {
  match event {
    :key(_) => @ahead.size >= 256
    :tick(now) => now < @now
    :done(_) | :answered(_) | :busy(_) => false
  }
}

spec fn Call.time_after(self, event: Event) -> Moment {
  if event is :tick(now) and now > @now { now } else { @now }
}

spec fn Call.waits_unless_ended_by(self, action: Action, flow: Flow) -> Bool {
  if action is :transfer(_, _, _) | :end(_) { @is_over() } else { @is_waiting(flow) }
}

// After `:carry_on`, only the time and the keys may differ.
spec fn Call.reports_every_move(self, before: Call, action: Action, flow: Flow) -> Bool {
  if action is not :carry_on {
    return @asks_for_what_it_awaits(action, before.last_id, flow)
  }

  identical(self, Call {
    ..before,
    now: @now,
    ahead: @ahead,
    cleared_digit_time: @cleared_digit_time,
  })
}

// Whether the action has the phone system send the event that the call awaits. Each prompt and ring
// gets a new ID, so the late end of an earlier one can't be taken for its own.
spec fn Call.asks_for_what_it_awaits(self, action: Action, last_id: Int, flow: Flow) -> Bool {
  match action {
    :play(play_id, _) => @phase is :playing and play_id == @last_id and play_id == last_id + 1
    :listen => @last_id == last_id and @is_timing_silence(flow)
    :ring(ring_id, name, _, _) => ring_of(name, flow) is some(ring)
      and @phase == :ringing(@now + Duration.from_seconds(ring.seconds))
      and name == @at
      and ring_id == @last_id
      and ring_id == last_id + 1
    :transfer(_, _, _) | :end(_) => @is_over()
    :carry_on => false
  }
}

// Whether the event is the end of the prompt that's playing, of the time allowed for a key, or of
// the ring that's sounding.
spec fn Call.awaits(self, event: Event, flow: Flow) -> Bool {
  match @phase {
    :playing => event == :done(@last_id)
    :listening(deadline) => event is :tick(now) and now >= deadline and now >= @now
    :ringing(deadline) => match event {
      :answered(ring_id) | :busy(ring_id) => ring_id == @last_id
      :tick(now) => now >= @now and (now >= deadline or not is_open_at(@at, flow, now))
      :key(_) | :done(_) => false
    }
    else => false
  }
}

// Whether the call is listening for its step's `silence_seconds`, counted from the last digit of an
// unfinished number, or else from now.
spec fn Call.is_timing_silence(self, flow: Flow) -> Bool {
  since = @typing?.last_digit_time else @now
  match flow.script.steps.get(@at) {
    some(:menu(Menu { retry, .. })) | some(:number(Number { retry, .. })) =>
      @phase == :listening(since + Duration.from_seconds(retry.silence_seconds))
    else => false
  }
}
