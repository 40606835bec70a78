// What it means for a step to have a route to a person, and why routes.stet finds just those.
part of checks

pub spec fn every_menu_has_route(script: Script) -> Bool {
  every name, _ in script.steps { not is_dead_end(script, name) }
}

pub spec fn is_dead_end(script: Script, name: Name) -> Bool {
  script.steps.get(name) is some(:menu(_)) and not has_route(script, name)
}

// Whether this is the first step and has no route. That leaves out a menu and a missing step, which
// are problems of their own.
pub spec fn is_dead_start(script: Script, name: Name) -> Bool {
  name == script.start
    and script.steps.has(name)
    and not has_route(script, name)
    and not is_dead_end(script, name)
}

pub spec fn has_route(script: Script, name: Name) -> Bool {
  opaque
  any moves: Int { has_route_within(script, name, moves) }
}

spec fn has_route_within(script: Script, name: Name, moves: Int) -> Bool {
  decreases moves

  if is_person(script, name) { return true }
  moves > 0 and any to: Name {
    can_choose(script, name, to) and has_route_within(script, to, moves - 1)
  }
}

spec fn can_choose(script: Script, from: Name, to: Name) -> Bool {
  script.steps.get(from) is some(step) and offers(step, to)
}

// Whether a caller can go on to `to` from this step, without running out of tries.
spec fn offers(step: Step, to: Name) -> Bool {
  match step {
    :notice(notice) => notice.next == to
    :menu(menu) => any _, destination in menu.keys { destination == to }
    :number(number) => number.next == to
    :department(department) => department.closed == to
    :ending(_) => false
  }
}

spec fn is_person(script: Script, name: Name) -> Bool {
  script.steps.get(name) is some(step) and is_staffed(script, step)
}

// Whether the step is a department that opens, or one that leaves its calls to an operator who
// does.
spec fn is_staffed(script: Script, step: Step) -> Bool {
  :department(department) = step else return false
  has_shifts(department)
    or (department.closed is none
      and script.operator is some(name)
      and script.steps.get(name) is some(:department(operator))
      and has_shifts(operator))
}

spec fn has_shifts(department: Department) -> Bool {
  any shift in department.hours { shift.days.size > 0 }
}

spec fn is_source(sources: Map<Name, List<Name>>, from: Name, to: Name) -> Bool {
  sources.get(to) is some(names) and names.has(from)
}

// Whether these steps were found by searching back from the people, until there were no more.
spec fn is_search(script: Script, found: [Name]) -> Bool {
  (every at, name in found {
    is_person(script, name) or any earlier in 0..at { can_choose(script, name, found[earlier]) }
  })
    and (every name: Name {
      if is_person(script, name) { found.has(name) }
    })
    and every to in found {
      every from: Name {
        if can_choose(script, from, to) { found.has(from) }
      }
    }
}

proof fn search_finds_routes(script: Script, found: [Name]) {
  require is_search(script, found) and found.size < 1 << 48
  claim every name: Name { found.has(name) == has_route(script, name) }

  prove every at, name in found { has_route(script, name) } by {
    found_has_route(script, found, at, at)
  }

  prove every name: Name {
    every moves: Int {
      if has_route_within(script, name, moves) { found.has(name) }
    }
  } by {
    route_is_found(script, found, name, moves)
  }
}

// Each step that was found leads to an earlier one, so its position limits the length of its route.
proof fn found_has_route(script: Script, found: [Name], at: Int, moves: Int) {
  require is_search(script, found) and 0 <= at < found.size and at <= moves
  decreases at
  claim has_route_within(script, found[at], moves)

  prove every earlier in 0..at { has_route_within(script, found[earlier], moves - 1) } by {
    found_has_route(script, found, earlier, moves - 1)
  }
}

proof fn route_is_found(script: Script, found: [Name], name: Name, moves: Int) {
  require is_search(script, found)
  decreases moves
  claim if has_route_within(script, name, moves) { found.has(name) }

  if moves > 0 {
    prove every to: Name {
      if has_route_within(script, to, moves - 1) { found.has(to) }
    } by {
      route_is_found(script, found, to, moves - 1)
    }
  }
}
