// A script that has been checked, so that calls can follow it.
import tzdata
import zone { LocalTime, Zone }
import ./checks { Problem }
import ./script { Name, Script, Step }

pub type Flow { pub readonly script: Script, zone: Zone }
  claim @script.is_complete()

pub data Unusable { problems: List<Problem> }

pub fn Flow.new(take script: Script) -> Flow {
  problems = checks.faults(script)
  if not problems.is_empty() { fail Unusable { problems } }
  zone = tzdata.load(script.time_zone) else panic("an unknown zone is a fault")
  Flow { script, zone }
}

pub fn Flow.local_time(self, now: Moment) -> LocalTime { @zone.to_local(now) }

pub fn Flow.step(self, name: Name) -> read Step {
  from self

  @script.steps.get(name) else panic("every destination was found when the flow was loaded")
}
