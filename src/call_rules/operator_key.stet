// What a call's claims say of the operator key.
part of call

spec fn Call.respects_operator_key(
  self,
  before: Call,
  event: Event,
  action: Action,
  flow: Flow,
) -> Bool {
  :key(key) = event else return true
  is_mistake = @call_failures != before.call_failures
  if is_mistake and before.is_operator_key_outside_number(key, flow) { return false }
  stops_ring_or_hold = ring_of(before.at, flow) is not none and action is not :carry_on
  if not stops_ring_or_hold and not before.asks_for_open_operator(key, flow) { return true }
  has_open_operator(flow, @now) and goes_to_operator(action, before.numbers, flow)
}

// Whether a step that was taken at a menu, with the operator key first in line, made a choice of
// it.
spec fn Call.respects_waiting_operator_key(self, before: Call, flow: Flow) -> Bool {
  some(:menu(menu)) = flow.script.steps.get(before.at) else return true
  press = before.ahead.first() else return true
  if before.is_stranded or flow.script.operator_key != press.key { return true }
  @call_failures == before.call_failures
    and not @is_stranded
    and (menu.keys.has(press.key) or (flow.script.operator == @at and @numbers == before.numbers))
}

spec fn Call.is_operator_key_outside_number(self, key: Key, flow: Flow) -> Bool {
  flow.script.operator_key == key and flow.script.steps.get(@at) is not some(:number(_))
}

// Whether this is the operator key, pressed where it's no ordinary key, while the operator is open.
spec fn Call.asks_for_open_operator(self, key: Key, flow: Flow) -> Bool {
  if not has_open_operator(flow, @now) { return false }
  some(:menu(menu)) = flow.script.steps.get(@at) else return @is_interrupted_by(key, flow)
  flow.script.operator_key == key and not menu.keys.has(key)
}

spec fn has_open_operator(flow: Flow, now: Moment) -> Bool {
  flow.script.operator is some(name) and is_open_at(name, flow, now)
}

spec fn goes_to_operator(action: Action, numbers: Map<Name, List<Digit>>, flow: Flow) -> Bool {
  action is :transfer(name, _, passed_on) | :ring(_, name, _, passed_on)
    and flow.script.operator == name
    and identical(SpecMap.of(passed_on), SpecMap.of(numbers))
}

// A call that follows its course takes a caller who asks for an open operator straight there.
proof fn course_leads_to_operator(call: Call, key: Key, after: Call, action: Action, flow: Flow) {
  require call.is_waiting(flow) and after.is_on_course(call.stop_after(:key(key), flow), action)
  claim if call.asks_for_open_operator(key, flow) { goes_to_operator(action, call.numbers, flow) }

  if not call.asks_for_open_operator(key, flow) { return }
  operator = flow.script.operator else return
  prove not call.numbers.has(operator)
  chosen = call.place().after_choosing(operator)
  prove identical(chosen.numbers, SpecMap.of(call.numbers))
  prove call.stop_after(:key(key), flow) is some(stop)
    and identical(stop, chosen.next_stop(flow, call.now))
}
