// Finds the steps that have a route to a person. route_rules.stet says what that means.
part of checks

// Searches backwards from the people. `sources` gives the steps that lead to each step.
fn steps_with_route(script: Script) -> Set<Name> {
  claim every name: Name { result.has(name) == has_route(script, name) }

  var people = List<Name>(), sources = Map<Name, List<Name>>()
  for name, step in script.steps {
    invariant every seen: Name {
      people.has(seen) == (not _rest.has(seen) and is_person(script, seen))
    }

    invariant every from: Name {
      every to: Name {
        is_source(sources, from, to) == (not _rest.has(from) and can_choose(script, from, to))
      }
    }

    if reaches_person(script, step) { people.push(name) }
    add_source(edit sources, name, chosen_exits(step))
  }

  with_route = graph.reachable(people, name => sources.get(name) else [])
  spec order = with_route.keys()

  // `search_finds_routes` needs the search described by a caller's choices, and not by `sources`.
  // First, nothing was found without a reason: each step is a person, or leads to an earlier one.
  prove every at, name in order {
    is_person(script, name) or any earlier in 0..at { can_choose(script, name, order[earlier]) }
  }

  // Second, nothing was missed. This is how `graph.reachable` says so.
  prove every to in order {
    every from in sources.get(to) else [] { with_route.has(from) }
  }

  // The same in terms of `is_source`, which the loop's invariant ties to a caller's choices.
  prove every to in order {
    every from: Name {
      if is_source(sources, from, to) { with_route.has(from) }
    }
  }

  // So any step that leads to one that was found has been found too.
  prove every to in order {
    every from: Name {
      if can_choose(script, from, to) { order.has(from) }
    }
  }

  proof search_finds_routes(script, order)
  with_route
}

fn add_source(edit sources: Map<Name, List<Name>>, source: Name, exits: [Name]) {
  claim every from: Name {
    every to: Name {
      is_source(sources, from, to)
        == (is_source(old sources, from, to) or (from == source and exits.has(to)))
    }
  }

  for at, exit in exits {
    invariant every from: Name {
      every to: Name {
        is_source(sources, from, to)
          == (is_source(old sources, from, to) or (from == source and exits[..at].has(to)))
      }
    }

    sources.get_or_insert(exit, []).push(source)
  }
}

// A department that never opens still counts if it passes its calls to an operator who does.
fn reaches_person(script: Script, step: Step) -> Bool {
  claim result == is_staffed(script, step)

  :department(department) = step else return false
  if department.ever_opens() { return true }
  operator = script.operator else return false
  department.closed is none
    and script.steps.get(operator) is some(:department(desk))
    and desk.ever_opens()
}

// Returns where a caller can go from a step without running out of tries.
fn chosen_exits(step: Step) -> List<Name> {
  claim every to: Name { result.has(to) == offers(step, to) }

  match step {
    :notice(notice) => [notice.next]
    :menu(menu) => menu.keys.values()
    :number(number) => [number.next]
    :department(department) => if department.closed is some(to) { [to] } else { [] }
    :ending(_) => []
  }
}
