// A script that has been checked, so that calls can follow it.
import tzdata
import zone { LocalTime, Zone }
import ./checks { Problem }
import ./script { Name, Script, Step }

pub type Flow { pub readonly script: Script, zone: Zone, pub readonly ranks: Ranks }
  where ranks.fall_along(script)
  claim @script.is_complete() and @script.operator_is_department()
  claim @script.operator_key_has_operator()
  claim tzdata.load(@script.time_zone) is some(named) and identical(@zone, named)

// A number for each step that falls along every automatic exit, which shows that those never loop.
pub type Ranks { by_step: Map<Name, Size> }

fn Ranks.new(script: Script) -> Ranks {
  var by_step = Map<Name, Size>()
  for rank, group in checks.automatic_groups(script) {
    for name in group { by_step[name] = rank }
  }

  Ranks { by_step }
}

pub fn Ranks.of(self, name: Name) -> Size { @by_step.get(name) else 0 }

fn Ranks.fall_along(self, script: Script) -> Bool {
  every name, step in script.steps {
    if step.automatic_exit() is some(to) { @of(to) < @of(name) } else { true }
  }
}

pub data Unusable { problems: List<Problem> }

pub fn Flow.new(take script: Script) -> Flow {
  claim if succeeds { identical(result.script, old script) }

  problems = checks.faults(script)
  if not problems.is_empty() { fail Unusable { problems } }
  zone = tzdata.load(script.time_zone) else panic("an unknown zone is a fault")
  ranks = Ranks(script)
  Flow { script, zone, ranks }
}

pub fn Flow.local_time(self, now: Moment) -> LocalTime {
  claim tzdata.load(@script.time_zone) is some(named) and result == named.to_local(now)

  @zone.to_local(now)
}

pub fn Flow.step(self, name: Name) -> read Step {
  from self
  proved require @script.steps.has(name)
  claim never panics

  @script.steps.get(name) else panic("every destination was found when the flow was loaded")
}
