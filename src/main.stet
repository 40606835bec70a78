import cli
import io
import json
import net
import settings
import server/listener
import ./checks
import ./flow { Flow }
import ./script { Script }
import ./talk

// Runs a carrier's keypad menus from a call flow.
type Command =
  | check(flow: cli.File)                // list what's wrong with a flow
  | serve(flow: cli.File, ServeOptions)  // answer the phone system's calls

Command is cli.Cli

data ServeOptions {
  listen: net.Address,  // where the phone system connects
}

// The exit code is 2 for a bad option or a file that isn't a flow, and 1 for any other failure.
fn main() -> u8 {
  match cli.read<Command>("phone-menu") {
    :check(file) => check(read_script(file.path()))
    :serve(file, options) => serve(read_script(file.path()), options.listen)
  }
}

// This isn't `settings.json_file`, which skips unknown fields if the environment says so. A
// misspelled "hours" would then leave a department open all week.
fn read_script(path: Path) -> Script {
  source = io.read(path) catch e { fail settings.invalid("FLOW", "{e}") }
  json.decode_strict<Script>(source) catch e { fail settings.invalid("FLOW", "{path}: {e}") }
}

fn check(script: Script) -> u8 {
  claim if result == 0 { script.is_complete() and checks.every_menu_has_route(script) }

  // A flow that passes doesn't shut every caller out, whatever kind of step it starts with.
  claim if result == 0 { checks.has_route(script, script.start) }

  problems = checks.problems(script)
  for problem in problems { Console.print("{problem}") }
  if not problems.is_empty() { return 1 }
  Console.print("no problems in {script.steps.size.with_noun("step", "steps")}")
  0
}

fn serve(take script: Script, address: net.Address) -> u8 {
  flow = Flow(script) catch unusable {
    for problem in unusable.problems { Log.line("the flow can't be used: {problem}") }
    return 1
  }

  for problem in checks.warnings(flow.script) { Log.line("warning: {problem}") }
  has_listened = listener.serve(
    address.host,
    address.port,
    talk.options,
    port => Console.line("listening on {address.line_with_port(port)}"),
    connection => talk.handle_connection(edit connection, flow),
    talk.send_goodbye,
  )
  if has_listened { 0 } else { 1 }
}
