// The terms that a call's claims use.
part of call

spec fn transfers_only_if_open(action: Action, flow: Flow, now: Moment) -> Bool {
  :transfer(name, line, _) = action else return true
  flow.script.steps.get(name) is some(:department(department))
    and department.line == line
    and department.is_open(flow.local_time(now))
}

// Whether the call is as it has to be between two events.
pub spec fn Call.is_waiting(self, flow: Flow) -> Bool {
  // Keys are only left waiting for a notice that can't be skipped.
  keys_may_wait = @ahead.is_empty() or @is_hearing(:full, flow)
  keys_may_wait and match flow.script.steps.get(@at) {
    some(:notice(_)) => @phase is :playing
    some(:menu(_)) | some(:number(_)) => @phase is :playing | :listening(_)
    else => false
  }
}

// Whether the call is as it has to be in the middle of an event.
spec fn Call.is_moving(self) -> Bool { @phase is :ready(_) | :stranded }

spec fn Call.is_hearing(self, kind: NoticeKind, flow: Flow) -> Bool {
  @phase is :playing and flow.script.steps.get(@at) is some(:notice(notice)) and notice.kind == kind
}

spec fn Call.refuses(self, event: Event) -> Bool {
  match event {
    :key(_) => @ahead.size >= 256
    :tick(now) => now < @now
    :done(_) => false
  }
}

spec fn keys_in(event: Event) -> [Key] {
  if event is :key(key) { [key] } else { [] }
}

// Whether these are exactly the keys that were used, followed by those that are waiting. A
// mandatory notice may have dropped some from the end.
spec fn Call.accounts_for(self, keys: [Key], flow: Flow) -> Bool {
  if @is_hearing(:mandatory, flow) { @used.is_prefix_of(keys) } else { @used + @ahead == keys }
}
