// Finds what's wrong with a script.
part route_rules, routes

import graph
import json
import tzdata
import ./script { Department, Name, Script, Step }

pub type Problem =
  | unknown_zone(name: Text)
  | no_summer_time(zone: Text)
  | operator_is_not_a_department(step: Name)
  | operator_key_without_operator
  | missing(place: Text, destination: Name)
  | endless_loop(steps: List<Name>)
  | no_route_from_start(step: Name)
  | no_route(menu: Name)

pub Problem is Shown {
  fn text(self) -> Text {
    match self {
      :unknown_zone(name) => "time_zone: there is no zone named {json.quote(name)}"
      :no_summer_time(zone) => "time_zone: {zone} has no summer time, so name a place or UTC"
      :operator_is_not_a_department(step) => "operator: {step} isn't a department"
      :operator_key_without_operator => "operator_key: there is no operator"
      :missing(place, destination) => "{place}: there is no step named {destination}"
      :endless_loop(steps) => "{steps.join(", ")}: a loop that never listens to the caller"
      :no_route_from_start(step) => "start: no route from {step} leads to a person"
      :no_route(menu) => "{menu}: no choice of keys leads to a person"
    }
  }
}

pub fn problems(script: Script) -> List<Problem> {
  claim if result.is_empty() { script.is_complete() and every_menu_has_route(script) }
  claim if result.is_empty() { has_route(script, script.start) }
  claim every name: Name { result.has(:no_route(name)) == is_dead_end(script, name) }
  claim every name: Name {
    result.has(:no_route_from_start(name)) == is_dead_start(script, name)
  }

  faults(script) + warnings(script)
}

// Returns the problems that make a script impossible to follow.
pub fn faults(script: Script) -> List<Problem> {
  claim if result.is_empty() { script.is_complete() and script.operator_is_department() }
  claim if result.is_empty() { script.operator_key_has_operator() }
  claim every problem in result { problem is not :no_route(_) | :no_route_from_start(_) }

  bad_settings(script) + missing_destinations(script) + endless_loops(script)
}

fn bad_settings(script: Script) -> List<Problem> {
  var found = List<Problem>()
  if tzdata.load(script.time_zone) is none { found.push(:unknown_zone(script.time_zone)) }
  if script.operator is some(name) and script.steps.get(name) is some(step) {
    if step is not :department(_) { found.push(:operator_is_not_a_department(name)) }
  }

  if script.operator_key is not none and script.operator is none {
    found.push(:operator_key_without_operator)
  }

  found
}

fn missing_destinations(script: Script) -> List<Problem> {
  claim result.is_empty() == script.is_complete()

  var found = List<Problem>()
  if not script.steps.has(script.start) { found.push(:missing("start", script.start)) }
  if script.operator is some(name) and not script.steps.has(name) {
    found.push(:missing("operator", name))
  }

  for name, step in script.steps {
    invariant if found.is_empty() {
      script.steps.has(script.start)
        and script.has_step(script.operator)
        and every seen, other in script.steps {
          _rest.has(seen) or script.has_destinations_of(other)
        }
    }

    found += missing_exits(script, name, step)
  }

  found
}

fn missing_exits(script: Script, name: Name, step: Step) -> List<Problem> {
  claim result.is_empty() == script.has_destinations_of(step)

  broken = step.exits().filter(exit => not script.steps.has(exit.to))
  broken.map(exit => Problem.missing("{name}.{exit.field}", exit.to))
}

fn endless_loops(script: Script) -> List<Problem> {
  var found = List<Problem>()
  for group in automatic_groups(script) {
    if group.size > 1 or script.steps.get(group[0])?.automatic_exit() == group[0] {
      found.push(:endless_loop(group.sorted()))
    }
  }

  found
}

// Groups the steps that lead to each other by automatic exits. Each group comes after the one that
// it leads to.
pub fn automatic_groups(script: Script) -> List<List<Name>> {
  var edges = List<(Name, Name)>()
  for name, step in script.steps {
    if step.automatic_exit() is some(to) and script.steps.has(to) { edges.push((name, to)) }
  }

  graph.strongly_connected_components(script.steps.keys(), edges)
}

// Returns the problems that don't stop a call from following the script.
pub fn warnings(script: Script) -> List<Problem> {
  misleading_zone(script.time_zone) + missing_routes(script)
}

// People write these for London, New York and Denver, whose clocks are an hour ahead in summer.
fn misleading_zone(name: Str) -> List<Problem> {
  if name is "GMT" | "EST" | "MST" { [:no_summer_time(name)] } else { [] }
}

// A call can still follow a script that lacks these, since it ends politely.
fn missing_routes(script: Script) -> List<Problem> {
  claim result.is_empty()
    == (every_menu_has_route(script) and not is_dead_start(script, script.start))
  claim every name: Name { result.has(:no_route(name)) == is_dead_end(script, name) }
  claim every name: Name {
    result.has(:no_route_from_start(name)) == is_dead_start(script, name)
  }

  with_route = steps_with_route(script)
  var found = List<Problem>()
  if script.steps.get(script.start) is some(first) and first is not :menu(_) {
    if not with_route.has(script.start) { found.push(:no_route_from_start(script.start)) }
  }

  for name, step in script.steps {
    if step is :menu(_) and not with_route.has(name) { found.push(:no_route(name)) }
  }

  found
}
