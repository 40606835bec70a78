// The terms that a call's claims use.
part of call

spec fn transfers_only_if_open(action: Action, flow: Flow, now: Moment) -> Bool {
  :transfer(name, line, _) = action else return true
  flow.script.steps.get(name) is some(:department(department))
    and department.line == line
    and department.is_open(flow.local_time(now))
}
