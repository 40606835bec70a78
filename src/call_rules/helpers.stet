// What the functions below `Call.handle` claim, so that it can be proved. None is a new promise.
part of call

// All that `handle` promises of an event that it accepts. The function for each kind of event
// proves its own share, since one proof for all of them is too long to find.
spec fn Call.keeps_promises(self, before: Call, event: Event, action: Action, flow: Flow) -> Bool {
  @is_on_course(before.stop_after(event, flow), action)
    and @waits_unless_ended_by(action, flow)
    and @reports_every_move(before, action, flow)
    and @keeps_keys_in_order(before, event, flow)
    and @respects_mandatory_notices(before, event, action, flow)
    and passes_on_only_typed_numbers(action, @used, flow)
    and transfers_only_if_open(action, flow, @now)
    and @now == before.time_after(event)
    and transfers_only_if_answered(before, event, action, flow)
    and @counts_tries(before, action, flow)
    and @respects_operator_key(before, event, action, flow)
    and @counts_failure(before, event, flow)
    and @nears_its_end(before, event, flow)
    and @keeps_to_fixed_limits(action, flow)
}

// What holds of every action that a moving call arrives at, whichever event set it moving.
spec fn Call.keeps_action_rules(self, before: Call, action: Action, flow: Flow) -> Bool {
  @waits_unless_ended_by(action, flow)
    and @asks_for_what_it_awaits(action, before.last_id, flow)
    and @accounts_for(before.used + before.ahead, before.cleared_digit_time, flow)
    and passes_on_only_typed_numbers(action, @used, flow)
    and transfers_only_if_open(action, flow, @now)
    and @now == before.now
    and not needs_an_answer(action, flow)
    and @counts_tries(before, action, flow)
    and @call_failures >= before.call_failures
    and (@is_over() or @distance(flow) < before.distance(flow))
}

// What holds of a moving call until it arrives at an action. Keys only go from the front of `ahead`
// to the end of `used`, and the counts of tries only change if one does.
spec fn Call.is_on_its_way_from(self, before: Call, flow: Flow) -> Bool {
  @is_moving(flow)
    and identical(@place().next_stop(flow, @now), before.place().next_stop(flow, @now))
    and @now == before.now
    and @last_id == before.last_id
    and @used + @ahead == before.used + before.ahead
    and @cleared_digit_time == before.cleared_digit_time
    and (@used.size > before.used.size
      or (@used.size == before.used.size and identical(@rings, before.rings)))
    and (not before.has_no_mistake_ahead(flow) or @has_no_mistake_ahead(flow))
}

// Whether a moving call is still bound for any mandatory notice that it was.
spec fn Call.skips_no_mandatory_since(self, before: Call, flow: Flow) -> Bool {
  before.is_stranded or @is_bound_for(next_mandatory(before.at, flow), flow)
}

// Whether a mistake that was next in line has been counted, and none has if there was none to come.
spec fn Call.counts_mistakes_since(self, before: Call, flow: Flow) -> Bool {
  @call_failures >= before.call_failures
    and (not before.is_about_to_fail(flow) or @call_failures > before.call_failures)
    and (not before.has_no_mistake_ahead(flow) or @call_failures == before.call_failures)
}

spec fn Call.is_about_to_fail(self, flow: Flow) -> Bool {
  if @is_stranded { return false }
  if flow.script.steps.get(@at) is some(:number(number)) and @place().has_pause_next(number, @now) {
    return not @has_whole_number(flow)
  }

  @ahead.first() is some(press) and @is_wrong_key(press.key, flow)
}

// Whether the call has no input left to judge, but for one operator key at a menu. Keys that a
// mandatory notice will clear are never judged.
spec fn Call.has_no_mistake_ahead(self, flow: Flow) -> Bool {
  if @ahead.is_empty() or next_mandatory(@at, flow) is not none { return @typing is none }
  @ahead.size == 1
    and flow.script.operator_key == @ahead[0].key
    and flow.script.steps.get(@at) is some(:menu(_))
}
