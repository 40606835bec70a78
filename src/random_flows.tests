// Small random scripts, for tests that compare the code with a plain model.
import random { Rng }
import ./hours { ClockTime, Shift }
import ./keypad { Key }
import ./script {
  Department, Ending, Menu, Name, Notice, NoticeKind, Number, Retry, Ring, Script, Step,
}

const names: List<Name> = ["a", "b", "c", "d", "e", "f"]

pub const keys: List<Key> = [:digit('1'), :digit('2'), :digit('3'), :star, :hash]

// The time zone is UTC. A department is always open, never open, or open from 12:01 to 12:02 on
// Thursdays. Every destination exists, but there may be an endless loop.
pub fn random_script(edit rng: Rng) -> Script {
  var steps = Map<Name, Step>()
  for name in names { steps[name] = random_step(edit rng, name) }
  operator = names.first_where(name => steps.get(name) is some(:department(_)))
  Script {
    time_zone: "UTC",
    start: "a",
    operator: if operator is some(name) and rng.below(3) > 0 { name } else { none },
    max_failures: 1 + rng.below(8),
    steps,
  }
}

// The same, with more departments, so that they overflow to each other. Most of them have a ring.
pub fn random_ringing_script(edit rng: Rng) -> Script {
  var script = random_script(edit rng)
  for name in names {
    if name != script.start and rng.below(4) == 0 {
      script.steps[name] = :department(Department { line: name, hours: random_hours(edit rng) })
    }

    some(:department(department)) = script.steps.get(name) else continue
    if rng.below(5) == 0 { continue }
    overflow: Name? = if rng.below(4) > 0 { random_name(edit rng) } else { none }
    ring = Ring {
      seconds: 1 + rng.below(20),
      tries: 1 + rng.below(3),
      hold: "hold_{name}",
      overflow,
    }

    script.steps[name] = :department(Department { ..department, ring })
  }

  script
}

// The same, with an operator key. Any department may be the operator, if there is one.
pub fn random_operator_key_script(edit rng: Rng) -> Script {
  script = random_ringing_script(edit rng)
  departments = names.filter(name => script.steps.get(name) is some(:department(_)))
  operator = rng.choice(departments) else return script
  Script { ..script, operator, operator_key: keys[rng.below(keys.size)] }
}

fn random_step(edit rng: Rng, name: Name) -> Step {
  next = random_name(edit rng)
  otherwise: Name? = if rng.below(3) > 0 { random_name(edit rng) } else { none }
  retry = Retry { silence_seconds: 1 + rng.below(9), tries: 1 + rng.below(3), give_up: otherwise }
  match rng.below(12) {
    0..=3 => :notice(Notice { prompt: name, next, kind: NoticeKind.all[rng.below(3)] })
    4..=6 => {
      var choices = Map<Key, Name>()
      for key in keys {
        if rng.below(3) > 0 { choices[key] = random_name(edit rng) }
      }

      :menu(Menu { prompt: name, keys: choices, retry })
    }
    7..=8 => {
      min_digits = 1 + rng.below(2)
      max_digits = min_digits + rng.below(2)
      wait_for_hash = rng.below(2) == 0
      :number(Number { prompt: name, min_digits, max_digits, wait_for_hash, next, retry })
    }
    9..=10 =>
      :department(Department { line: name, hours: random_hours(edit rng), closed: otherwise })
    else => :ending(Ending { prompt: name })
  }
}

fn random_name(edit rng: Rng) -> Name { names[rng.below(names.size)] }

fn random_hours(edit rng: Rng) -> List<Shift> {
  match rng.below(4) {
    0 => hours.always
    1 => []
    else => [
      Shift { days: [:thu], from: ClockTime { minutes: 721 }, to: ClockTime { minutes: 722 } },
    ]
  }
}
