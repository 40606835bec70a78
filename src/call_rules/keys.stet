// What a call's claims say of waiting keys, and of the mandatory notices that clear them.
part of call

spec fn Call.keeps_keys_in_order(self, before: Call, event: Event, flow: Flow) -> Bool {
  if event is :key(key) {
    @accounts_for(before.used + before.ahead + [before.press_of(key)], none, flow)
  } else {
    @accounts_for(before.used + before.ahead, before.cleared_digit_time, flow)
  }
}

spec fn Call.press_of(self, key: Key) -> Press {
  gap: Duration? = if @cleared_digit_time is some(cleared) { @now - cleared } else { none }
  Press { key, time: @now, gap_after_cleared_digit: gap }
}

// Whether these are exactly the keys that were used, followed by those that are waiting. A
// mandatory notice may have dropped some from the end, and only that changes `cleared_digit_time`.
spec fn Call.accounts_for(self, keys: [Press], cleared_digit_time: Moment?, flow: Flow) -> Bool {
  if @is_hearing(:mandatory, flow) and @used.size < keys.size {
    last = keys[keys.size - 1]
    @used.is_prefix_of(keys)
      and @cleared_digit_time == if last.key is :digit(_) { last.time } else { none }
  } else {
    @used + @ahead == keys and @cleared_digit_time == cleared_digit_time
  }
}

spec fn Call.respects_mandatory_notices(
  self,
  before: Call,
  event: Event,
  action: Action,
  flow: Flow,
) -> Bool {
  must_play_on = before.is_hearing(:mandatory, flow) and event != :done(before.last_id)
  plays_on = action is :carry_on
    and identical(self, Call { ..before, now: @now, cleared_digit_time: @cleared_digit_time })
  (plays_on or not must_play_on)
    and (@ahead.is_empty() or not @is_hearing(:mandatory, flow))
    and @is_bound_for(before.notice_owed_after(event, flow), flow)
}

// Whether a step that was taken at a mandatory notice plays it.
spec fn Call.plays_mandatory_notice(self, before: Call, action: Action?, flow: Flow) -> Bool {
  some(:notice(notice)) = flow.script.steps.get(before.at) else return true
  if before.is_stranded or notice.kind is not :mandatory { return true }
  action is some(:play(_, prompts)) and prompts.has(notice.prompt) and @is_hearing(:mandatory, flow)
}

spec fn Call.is_hearing(self, kind: NoticeKind, flow: Flow) -> Bool {
  @phase is :playing and flow.script.steps.get(@at) is some(:notice(notice)) and notice.kind == kind
}

// The mandatory notice that the caller still has to hear to its end after this event.
spec fn Call.notice_owed_after(self, event: Event, flow: Flow) -> Name? {
  some(:notice(notice)) = flow.script.steps.get(@at) else return none
  next_mandatory(if event == :done(@last_id) { notice.next } else { @at }, flow)
}

// Whether the call is at this mandatory notice, or has only other notices between it and there.
spec fn Call.is_bound_for(self, notice: Name?, flow: Flow) -> Bool {
  notice is none or (not @is_over() and not @is_stranded and next_mandatory(@at, flow) == notice)
}

// The first mandatory notice at this step or after it, through notices alone.
spec fn next_mandatory(name: Name, flow: Flow) -> Name? {
  decreases flow.ranks.of(name)

  some(:notice(notice)) = flow.script.steps.get(name) else return none
  if notice.kind is :mandatory { name } else { next_mandatory(notice.next, flow) }
}
