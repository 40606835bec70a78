// A script that has been checked, so that calls can follow it.
import ./checks { Problem }
import ./script { Name, Script, Step }

pub type Flow { pub readonly script: Script }

pub data Unusable { problems: List<Problem> }

pub fn Flow.new(take script: Script) -> Flow {
  problems = checks.faults(script)
  if not problems.is_empty() { fail Unusable { problems } }
  Flow { script }
}

pub fn Flow.step(self, name: Name) -> read Step {
  @script.steps.get(name) else panic("every destination was found when the flow was loaded")
}
