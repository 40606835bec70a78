// A script that has been checked, so that calls can follow it.
import ./script { Name, Script, Step }

pub type Flow { pub readonly script: Script }

// Something wrong with a script.
pub type Problem = missing(place: Text, destination: Name)

pub Problem is Shown {
  fn text(self) -> Text {
    match self {
      :missing(place, destination) => "{place}: there is no step named {destination}"
    }
  }
}

pub data Unusable { problems: List<Problem> }

pub fn Flow.new(take script: Script) -> Flow {
  if not script.steps.has(script.start) {
    fail Unusable { problems: [:missing("start", script.start)] }
  }

  Flow { script }
}

pub fn Flow.step(self, name: Name) -> read Step {
  @script.steps.get(name) else panic("every destination was found when the flow was loaded")
}
