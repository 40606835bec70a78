// Why every call ends: its failures are counted, and all that it waits for brings the end nearer.
part of call

spec fn Call.counts_failure(self, before: Call, event: Event, flow: Flow) -> Bool {
  if before.is_failure(event, flow) {
    @call_failures > before.call_failures
  } else {
    @call_failures >= before.call_failures
  }
}

// Whether the event is a silence or a mistake by the caller.
spec fn Call.is_failure(self, event: Event, flow: Flow) -> Bool {
  match event {
    :key(key) => @is_wrong_key(key, flow)
    :tick(_) => @phase is :listening(_) and @awaits(event, flow) and not @has_whole_number(flow)
    :done(_) | :answered(_) | :busy(_) => false
  }
}

spec fn Call.is_wrong_key(self, key: Key, flow: Flow) -> Bool {
  match flow.script.steps.get(@at) {
    some(:menu(menu)) => not menu.keys.has(key) and flow.script.operator_key != key
    some(:number(_)) => key is :star or (key is :hash and not @has_whole_number(flow))
    else => false
  }
}

// Whatever the call was waiting for brings its end closer, and only a key can put that off.
spec fn Call.nears_its_end(self, before: Call, event: Event, flow: Flow) -> Bool {
  if event is :key(_) { return true }
  if before.awaits(event, flow) {
    @is_over() or @distance(flow) < before.distance(flow)
  } else {
    identical(self, Call { ..before, now: @now })
  }
}

// How far the call is from its end, if no more keys come. Two distances are compared by the first
// part that differs. No part is ever negative, so this can't go on falling forever.
//
// Each part comes before those that can grow when it falls:
// - A failure can replay a step or give up to any other, and a silence does so with no input.
// - Input can choose any step, and a menu choice gives the ring tries back.
// - A ring that fails can overflow to any step.
// - A notice or a closed department leads to a step of lower rank, whose stages begin again.
// - Within one step, the call only goes from stage to stage.
spec fn Call.distance(self, flow: Flow) -> (Int, Int, Int, Int, Int) {
  failures_left = flow.script.max_failures - @call_failures

  // A key counts 2, so that this falls when it begins a number, and again when a pause ends that.
  input_left = 2 * @ahead.size + if @typing is none { 0 } else { 1 }

  // A try counts 2, so that this falls when its ring begins, and again when that ends.
  ringing_left = 2 * tries_left(@rings, flow) + if @phase is :ringing(_) { 1 } else { 0 }

  // A step is ready, then plays, and then listens. A hold is the one prompt that leaves its step
  // ready again, so it comes before all of those.
  stages_left = match @phase {
    :playing if ring_of(@at, flow) is not none => 3
    :ready(_) => 2
    :playing => 1
    else => 0
  }

  // A call with nowhere to go uses no input and follows no exit, so only its rings are left.
  if @is_stranded { return (0, 0, ringing_left, 0, stages_left) }
  (failures_left, input_left, ringing_left, flow.ranks.of(@at), stages_left)
}

// The numbers are written out, so that a change to the flow's own limits can't loosen them.
spec fn Call.keeps_to_fixed_limits(self, action: Action, flow: Flow) -> Bool {
  is_brief = match action {
    :listen => @phase is :listening(deadline) and deadline <= @now + 60s
    :ring(_, _, _, _) => @phase is :ringing(deadline) and deadline <= @now + 120s
    else => true
  }

  is_brief and (@is_over() or @call_failures < 50 or (@is_stranded and flow.script.operator == @at))
}
