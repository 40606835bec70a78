// One call's way through a flow. Nothing here waits or reads a clock, since the time comes from the
// phone system.
import ./flow { Flow }
import ./script { Department, Name }

// What the phone system reports.
pub type Event = done(play_id: Int) | tick(now: Moment)

// An event that's refused leaves the call as it was.
pub type Refusal = clock_went_back

// What the phone system should do next.
pub type Action =
  | carry_on
  | play(play_id: Int, prompts: List<Name>)  // in place of whatever is playing
  | transfer(department: Name, line: Name)
  | end(prompt: Name)  // play it, and hang up

type Phase =
  | ready     // The step has yet to run. A call is never left like this between events.
  | stranded  // The call has nowhere to go but the operator. It's never left like this either.
  | playing
  | over

pub type Call { now: Moment, at: Name, phase: Phase = :ready, play_id: Int = 0 }

pub fn start(flow: Flow, now: Moment) -> (Call, Action) {
  var call = Call { now, at: flow.script.start }
  action = call.run(flow)
  (call, action)
}

pub fn Call.is_over(self) -> Bool { @phase is :over }

pub fn Call.handle(edit self, flow: Flow, event: Event) -> Action {
  match event {
    :done(play_id) => @finish_prompt(flow, play_id)
    :tick(now) => @tick(now)
  }
}

fn Call.tick(edit self, now: Moment) -> Action {
  if now < @now { fail Refusal.clock_went_back }
  @now = now
  :carry_on
}

fn Call.finish_prompt(edit self, flow: Flow, play_id: Int) -> Action {
  // A prompt may end just as it's being replaced, and that says nothing about the new one.
  if @phase is not :playing or play_id != @play_id { return :carry_on }
  :notice(notice) = flow.step(@at) else panic("only a notice is left playing")
  @go_to(notice.next)
  @run(flow)
}

fn Call.go_to(edit self, destination: Name?) {
  if destination is some(name) {
    @at = name
    @phase = :ready
  } else {
    @phase = :stranded
  }
}

// Follows the flow until there's something for the phone system to do.
fn Call.run(edit self, flow: Flow) -> Action {
  loop {
    if @advance(flow) is some(action) { return action }
  }
}

// Takes one step, and returns none if the call can go straight on to another.
fn Call.advance(edit self, flow: Flow) -> Action? {
  if @phase is :stranded { return @last_resort(flow) }
  match flow.step(@at) {
    :notice(notice) => @play([notice.prompt])
    :department(department) => {
      if @transfer_if_open(flow, @at, department) is some(action) { return action }
      @go_to(department.closed)
      none
    }
    :ending(ending) => @finish(:end(ending.prompt))
  }
}

// This doesn't follow a closed operator's `closed` exit, which may lead back into the menus.
fn Call.last_resort(edit self, flow: Flow) -> Action {
  if flow.script.operator is some(name) {
    :department(operator) = flow.step(name) else panic("the operator was checked with the flow")
    if @transfer_if_open(flow, name, operator) is some(action) { return action }
  }

  @finish(:end(flow.script.prompts.goodbye))
}

fn Call.transfer_if_open(edit self, flow: Flow, name: Name, department: Department) -> Action? {
  if not department.is_open(flow.local_time(@now)) { return none }
  @finish(:transfer(name, department.line))
}

fn Call.play(edit self, take prompts: List<Name>) -> Action {
  @phase = :playing
  @play_id += 1
  :play(@play_id, prompts)
}

fn Call.finish(edit self, take action: Action) -> Action {
  @phase = :over
  action
}
