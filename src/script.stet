// A call flow as its author wrote it in JSON. Its destinations haven't been checked yet.
import json { Json }

// The name of a step or a prompt. Names go into replies as they are, so each has to be one word.
pub type Name = Text where is_name(it), "must be one word of letters, digits or _ - . / + @ :"

fn is_name(text: Str) -> Bool {
  not text.is_empty() and text.bytes.all(b => b.is_letter() or b.is_digit() or "_-./+@:".has(b))
}

pub data Script is Json { start: Name, steps: Map<Name, Step> }

pub type Step = ending(Ending)

pub Step is Json { tag = :member("type") }

pub data Ending { prompt: Name }
