// One call's way through a flow. Nothing here waits or reads a clock.
import ./flow { Flow }
import ./script { Name }

// What the phone system reports.
pub type Event = done(play_id: Int)

// What the phone system should do next.
pub type Action =
  | carry_on
  | play(play_id: Int, prompts: List<Name>)  // in place of whatever is playing
  | end(prompt: Name)                        // play it, and hang up

type Phase =
  | ready  // The step has yet to run. A call is never left like this between events.
  | playing
  | over

pub type Call { at: Name, phase: Phase = :ready, play_id: Int = 0 }

pub fn start(flow: Flow) -> (Call, Action) {
  var call = Call { at: flow.script.start }
  action = call.run(flow)
  (call, action)
}

pub fn Call.is_over(self) -> Bool { @phase is :over }

pub fn Call.handle(edit self, flow: Flow, event: Event) -> Action {
  match event {
    :done(play_id) => @finish_prompt(flow, play_id)
  }
}

fn Call.finish_prompt(edit self, flow: Flow, play_id: Int) -> Action {
  // A prompt may end just as it's being replaced, and that says nothing about the new one.
  if @phase is not :playing or play_id != @play_id { return :carry_on }
  :notice(notice) = flow.step(@at) else panic("an ending is never left playing")
  @enter(notice.next)
  @run(flow)
}

fn Call.enter(edit self, name: Name) {
  @at = name
  @phase = :ready
}

fn Call.run(edit self, flow: Flow) -> Action {
  match flow.step(@at) {
    :notice(notice) => @play([notice.prompt])
    :ending(ending) => @finish(:end(ending.prompt))
  }
}

fn Call.play(edit self, take prompts: List<Name>) -> Action {
  @phase = :playing
  @play_id += 1
  :play(@play_id, prompts)
}

fn Call.finish(edit self, take action: Action) -> Action {
  @phase = :over
  action
}
