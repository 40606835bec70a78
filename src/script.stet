// A call flow as its author wrote it in JSON. Its destinations haven't been checked yet.
import json { Json }
import time { Date }
import zone { LocalTime }
import ./hours { Shift }
import ./keypad { Key }

// The name of a step, a prompt or a phone line. Names go into replies as they are, so each has to
// be one word.
pub type Name = Text where is_name(it), "must be one word of letters, digits or _ - . / + @ :"

fn is_name(text: Str) -> Bool {
  // No name can end a reply's line, or pass for another of its words or for a number.
  claim if result {
    text.size > 0 and every byte in text.bytes { ' ' < byte <= '~' and byte != '=' }
  }

  not text.is_empty() and text.bytes.all(b => b.is_letter() or b.is_digit() or "_-./+@:".has(b))
}

pub type Count = Int where it >= 1

// Between them, these limit how long a flow can keep a silent caller.
pub type SilenceSeconds = Int where 1 <= it <= 60
pub type FailureLimit = Int where 1 <= it <= 50

pub data Script is Json {
  time_zone: Text,
  start: Name,
  operator: Name? = none,           // The department for a call that has nowhere else to go.
  operator_key: Key? = none,        // A caller can press this to go straight to the operator.
  max_failures: FailureLimit = 10,  // For the whole call, however the caller moves between steps.
  prompts: Prompts = Prompts {},
  steps: Map<Name, Step>,
}

// Returns the operator's step if this is the operator key.
pub fn Script.operator_for(self, key: Key) -> Name? {
  if @operator_key == key { @operator } else { none }
}

// The prompts that belong to no step.
pub data Prompts {
  silence: Name = "no_input",
  mistake: Name = "not_valid",
  goodbye: Name = "goodbye",
}

pub type Step =
  | notice(Notice)
  | menu(Menu)
  | number(Number)
  | department(Department)
  | ending(Ending)

pub Step is Json { tag = :member("type") }

pub data Notice { prompt: Name, next: Name, kind: NoticeKind = :skippable }

pub type NoticeKind =
  | skippable  // A key cuts it short, and is then used by the next step that takes keys.
  | full       // It plays to its end, and keys wait for it.
  | mandatory  // It plays to its end, and clears every key that was pressed before then.

pub data Menu { prompt: Name, keys: Map<Key, Name>, retry: Retry = Retry {} }

// Far longer than any phone, account or card number.
pub const max_number_size = 64

pub type DigitCount = Int where 1 <= it <= max_number_size

pub data Number {
  prompt: Name,
  min_digits: DigitCount,
  max_digits: DigitCount,
  wait_for_hash: Bool = true,  // If this is false, the number also ends at `max_digits`.
  next: Name,
  retry: Retry = Retry {},
} where min_digits <= max_digits, "min_digits is more than max_digits"

// What a step that asks for keys does about a caller who is silent or makes mistakes.
pub data Retry { silence_seconds: SilenceSeconds = 5, tries: Count = 3, give_up: Name? = none }

pub data Department {
  line: Name,
  hours: List<Shift> = hours.always,
  holidays: List<Date> = [],
  closed: Name? = none,
  ring: Ring? = none,  // Without this, a call is transferred at once.
}

pub const max_ring_tries = 10

pub type RingSeconds = Int where 1 <= it <= 120
pub type RingTries = Int where 1 <= it <= max_ring_tries

// How a department is rung while the call is kept.
pub data Ring {
  seconds: RingSeconds = 20,
  tries: RingTries = 1,
  hold: Name = "please_hold",
  overflow: Name? = none,
}

pub fn Department.is_open(self, now: LocalTime) -> Bool { hours.is_open(@hours, @holidays, now) }

pub fn Department.ever_opens(self) -> Bool { @hours.any(shift => not shift.days.is_empty()) }

pub data Ending { prompt: Name }

// A way from one step to another. `field` says where it's written in the step.
pub data Exit { field: Text, to: Name }

pub fn Step.exits(self) -> List<Exit> {
  claim every script: Script {
    script.has_destinations_of(self) == every exit in result { script.steps.has(exit.to) }
  }

  match self {
    :notice(notice) => [Exit { field: "next", to: notice.next }]
    :menu(menu) => menu.keys.map((key, to) => Exit { field: "keys.{key}", to }) + menu.retry.exits()
    :number(number) => [Exit { field: "next", to: number.next }] + number.retry.exits()
    :department(department) => optional_exit("closed", department.closed)
      + optional_exit("ring.overflow", department.ring?.overflow)
    :ending(_) => []
  }
}

fn Retry.exits(self) -> List<Exit> { optional_exit("retry.give_up", @give_up) }

fn optional_exit(field: Str, destination: Name?) -> List<Exit> {
  if destination is some(to) { [Exit { field, to }] } else { [] }
}

// Returns where a call may go from this step without listening to the caller. That leaves out an
// overflow, which can't keep a call going, since each one follows a try that has been spent.
pub fn Step.automatic_exit(self) -> Name? {
  match self {
    :notice(notice) => notice.next
    :department(department) => department.closed
    :menu(_) | :number(_) | :ending(_) => none
  }
}

// Whether every step that the script names exists.
pub spec fn Script.is_complete(self) -> Bool {
  @steps.has(@start)
    and @has_step(@operator)
    and every _, step in @steps { @has_destinations_of(step) }
}

pub spec fn Script.has_destinations_of(self, step: Step) -> Bool {
  match step {
    :notice(notice) => @steps.has(notice.next)
    :menu(menu) => @has_step(menu.retry.give_up) and every _, to in menu.keys { @steps.has(to) }
    :number(number) => @has_step(number.retry.give_up) and @steps.has(number.next)
    :department(department) => @has_step(department.closed) and @has_step(department.ring?.overflow)
    :ending(_) => true
  }
}

pub spec fn Script.has_step(self, name: Name?) -> Bool {
  if name is some(given) { @steps.has(given) } else { true }
}

pub spec fn Script.operator_is_department(self) -> Bool {
  if @operator is some(name) { @steps.get(name) is some(:department(_)) } else { true }
}

pub spec fn Script.operator_key_has_operator(self) -> Bool {
  @operator_key is none or @operator is not none
}
