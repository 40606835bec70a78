// What a call's claims say of transfers, and of the rings that come before them.
part of call

spec fn transfers_only_if_open(action: Action, flow: Flow, now: Moment) -> Bool {
  :transfer(name, line, _) = action else return true
  flow.script.steps.get(name) is some(:department(department))
    and department.line == line
    and hours.is_open(department.hours, department.holidays, flow.local_time(now))
}

spec fn is_open_at(name: Name, flow: Flow, now: Moment) -> Bool {
  flow.script.steps.get(name) is some(:department(department))
    and hours.is_open(department.hours, department.holidays, flow.local_time(now))
}

spec fn transfers_only_if_answered(before: Call, event: Event, action: Action, flow: Flow) -> Bool {
  :transfer(name, _, _) = action else return true
  if ring_of(name, flow) is none { return true }
  before.phase is :ringing(_) and name == before.at and event == :answered(before.last_id)
}

// Whether the action is a transfer to a department that has a `ring`.
spec fn needs_an_answer(action: Action, flow: Flow) -> Bool {
  action is :transfer(name, _, _) and ring_of(name, flow) is not none
}

spec fn ring_of(name: Name, flow: Flow) -> Ring? {
  if flow.script.steps.get(name) is some(:department(department)) { department.ring } else { none }
}

spec fn Call.counts_tries(self, before: Call, action: Action, flow: Flow) -> Bool {
  @keeps_to_tries(action, flow)
    and (@used.size != before.used.size or counts_ring(@rings, before.rings, action))
}

// Whether the action, if it's a ring, is within its department's tries.
spec fn Call.keeps_to_tries(self, action: Action, flow: Flow) -> Bool {
  :ring(_, name, _, _) = action else return true
  ring_of(name, flow) is some(ring) and 1 <= tries_in(@rings, name) <= ring.tries
}

// Whether these counts are the earlier ones, with one more for any ring that the action asks for.
spec fn counts_ring(
  rings: Map<Name, TriesSpent>,
  before: Map<Name, TriesSpent>,
  action: Action,
) -> Bool {
  :ring(_, rung, _, _) = action else return identical(rings, before)
  every name: Name {
    tries_in(rings, name) == tries_in(before, name) + (if name == rung { 1 } else { 0 })
  }
}

spec fn tries_in(rings: Map<Name, TriesSpent>, name: Name) -> Int { rings.get(name) else 0 }

// At least as many tries as all of the flow's departments have left.
spec fn tries_left(rings: Map<Name, TriesSpent>, flow: Flow) -> Int {
  opaque

  claim result >= 0

  flow.script.steps.keys().sum(name => script.max_ring_tries - tries_in(rings, name))
}

// This is why each ring brings a call nearer to its end.
proof fn one_try_fewer(
  rings: Map<Name, TriesSpent>,
  before: Map<Name, TriesSpent>,
  rung: Name,
  flow: Flow,
) {
  require flow.script.steps.has(rung) and tries_in(rings, rung) > tries_in(before, rung)
  require every name: Name { tries_in(rings, name) >= tries_in(before, name) }
  claim tries_left(rings, flow) < tries_left(before, flow)
}
