// Finds what's wrong with a script.
import graph
import json
import tzdata
import ./script { Name, Script }

pub type Problem =
  | unknown_zone(name: Text)
  | operator_is_not_a_department(step: Name)
  | missing(place: Text, destination: Name)
  | endless_loop(steps: List<Name>)

pub Problem is Shown {
  fn text(self) -> Text {
    match self {
      :unknown_zone(name) => "time_zone: there is no zone named {json.quote(name)}"
      :operator_is_not_a_department(step) => "operator: {step} isn't a department"
      :missing(place, destination) => "{place}: there is no step named {destination}"
      :endless_loop(steps) => "{steps.join(", ")}: a loop that never listens to the caller"
    }
  }
}

// Returns the problems that make a script impossible to follow.
pub fn faults(script: Script) -> List<Problem> {
  bad_settings(script) + missing_destinations(script) + endless_loops(script)
}

fn bad_settings(script: Script) -> List<Problem> {
  var problems = List<Problem>()
  if tzdata.load(script.time_zone) is none { problems.push(:unknown_zone(script.time_zone)) }
  if script.operator is some(name) and script.steps.get(name) is some(step) {
    if step is not :department(_) { problems.push(:operator_is_not_a_department(name)) }
  }

  problems
}

fn missing_destinations(script: Script) -> List<Problem> {
  var problems = List<Problem>()
  if not script.steps.has(script.start) { problems.push(:missing("start", script.start)) }
  if script.operator is some(name) and not script.steps.has(name) {
    problems.push(:missing("operator", name))
  }

  for name, step in script.steps {
    for exit in step.exits() {
      if not script.steps.has(exit.to) { problems.push(:missing("{name}.{exit.field}", exit.to)) }
    }
  }

  problems
}

fn endless_loops(script: Script) -> List<Problem> {
  var problems = List<Problem>()
  for group in automatic_groups(script) {
    if group.size > 1 or script.steps.get(group[0])?.automatic_exit() == group[0] {
      problems.push(:endless_loop(group.sorted()))
    }
  }

  problems
}

// Groups the steps that lead to each other by automatic exits. Each group comes after the one that
// it leads to.
fn automatic_groups(script: Script) -> List<List<Name>> {
  var edges = List<(Name, Name)>()
  for name, step in script.steps {
    if step.automatic_exit() is some(to) and script.steps.has(to) { edges.push((name, to)) }
  }

  graph.strongly_connected_components(script.steps.keys(), edges)
}
