// Finds what's wrong with a script.
import graph
import ./script { Name, Script }

pub type Problem = missing(place: Text, destination: Name) | endless_loop(steps: List<Name>)

pub Problem is Shown {
  fn text(self) -> Text {
    match self {
      :missing(place, destination) => "{place}: there is no step named {destination}"
      :endless_loop(steps) => "{steps.join(", ")}: a loop that never listens to the caller"
    }
  }
}

// Returns the problems that make a script impossible to follow.
pub fn faults(script: Script) -> List<Problem> {
  missing_destinations(script) + endless_loops(script)
}

fn missing_destinations(script: Script) -> List<Problem> {
  var problems = List<Problem>()
  if not script.steps.has(script.start) { problems.push(:missing("start", script.start)) }
  for name, step in script.steps {
    for exit in step.exits() {
      if not script.steps.has(exit.to) { problems.push(:missing("{name}.{exit.field}", exit.to)) }
    }
  }

  problems
}

fn endless_loops(script: Script) -> List<Problem> {
  var problems = List<Problem>()
  for group in automatic_groups(script) {
    if group.size > 1 or script.steps.get(group[0])?.automatic_exit() == group[0] {
      problems.push(:endless_loop(group.sorted()))
    }
  }

  problems
}

// Groups the steps that lead to each other by automatic exits. Each group comes after the one that
// it leads to.
fn automatic_groups(script: Script) -> List<List<Name>> {
  var edges = List<(Name, Name)>()
  for name, step in script.steps {
    if step.automatic_exit() is some(to) and script.steps.has(to) { edges.push((name, to)) }
  }

  graph.strongly_connected_components(script.steps.keys(), edges)
}
