// A call flow as its author wrote it in JSON. Its destinations haven't been checked yet.
import json { Json }

// The name of a step or a prompt. Names go into replies as they are, so each has to be one word.
pub type Name = Text where is_name(it), "must be one word of letters, digits or _ - . / + @ :"

fn is_name(text: Str) -> Bool {
  not text.is_empty() and text.bytes.all(b => b.is_letter() or b.is_digit() or "_-./+@:".has(b))
}

pub data Script is Json { start: Name, steps: Map<Name, Step> }

pub type Step = notice(Notice) | ending(Ending)

pub Step is Json { tag = :member("type") }

pub data Notice { prompt: Name, next: Name }

pub data Ending { prompt: Name }

// A way from one step to another. `field` says where it's written in the step.
pub data Exit { field: Text, to: Name }

pub fn Step.exits(self) -> List<Exit> {
  match self {
    :notice(notice) => [Exit { field: "next", to: notice.next }]
    :ending(_) => []
  }
}

// Returns where a call may go from this step without listening to the caller.
pub fn Step.automatic_exit(self) -> Name? {
  match self {
    :notice(notice) => notice.next
    :ending(_) => none
  }
}
