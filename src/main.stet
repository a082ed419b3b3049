// courier-checks run --policy FILE --state FOLDER [--tokens FILE]
// courier-checks report --policy FILE --state FOLDER
// courier-checks roster --policy FILE --state FOLDER
//
// Reads courier applications from standard input, has outside services check them, and writes the
// answers to standard output.
import cli
import client
import io
import settings
import ./desk { Desk }
import ./journal
import ./memory { Memory }
import ./policies { Policy, PolicyFile }
import ./report
import ./roster
import ./services { Services }
import ./worker

// Checks courier applications in the cheapest order that keeps the promised answer time.
data Options {
  policy: cli.File,  // the checks, the requirements and the promise, as JSON
  state: cli.File,   // the folder that keeps the results, and what has been learned
  command: Command,
}

type Command =
  | run(RunOptions)  // answer the applications on standard input
  | report           // show what has been learned, and the order that follows from it
  | roster           // list the couriers whose approval stands now

data RunOptions {
  tokens: cli.File?,  // a line for each service that wants a token: its origin, and the token
}

Options is cli.Cli {
  policy as "--policy FILE"
  state as "--state FOLDER"
  command as "COMMAND"
}

RunOptions is cli.Cli { tokens as "--tokens FILE" }

const exit_invalid_input: u8 = 1
const exit_cannot_start: u8 = 2
const exit_unanswered: u8 = 3
const exit_interrupted: u8 = 4

fn stop(exit_code: u8, reason: LogLine) -> u8 { io.report(exit_code, "courier-checks: {reason}") }

fn read_policy_file() -> PolicyFile {
  settings.load(() => settings.read_json<PolicyFile>(cli.given<Options>().policy.path()))
}

fn set_up(tokens: Path?) -> (Policy, Services) {
  file = read_policy_file()
  policy = file.policy()
  (policy, Services(policy, file.urls(), tokens))
}

fn run(state: Path, tokens: Path?) -> u8 {
  (policy, services) = set_up(tokens) catch e { return stop(exit_cannot_start, "{e}") }
  var (log, saved) = journal.open(state) catch e { return stop(exit_cannot_start, "{e}") }

  // The worker logs each call that fails, so the pool needn't.
  summary = with Http = client.new_pool(quiet: true) {
    worker.run(Desk(policy, saved.memory), services, edit log, saved.unsent) catch e {
      return stop(exit_interrupted, "{e}")
    }
  }

  var exit_code: u8 = if summary.invalid_lines > 0 { exit_invalid_input } else { 0 }
  if summary.unanswered > 0 {
    exit_code =
      stop(exit_unanswered, "applications left waiting for a service: {summary.unanswered}")
  }

  if summary.unrenewed > 0 {
    exit_code = stop(exit_unanswered, "renewals left waiting for a service: {summary.unrenewed}")
  }

  exit_code
}

// Prints a view of the state, and changes nothing.
fn show(state: Path, render: fn(Policy, Memory) -> Text) -> u8 {
  policy = read_policy_file().policy() catch e { return stop(exit_cannot_start, "{e}") }
  memory = journal.read(state) catch e {
    if e.cause is not :missing { return stop(exit_cannot_start, "{e}") }
    return stop(exit_cannot_start, "no worker has run in {state.display()} yet")
  }

  text = render(policy, memory)
  io.write_stdout(text) catch e { return stop(exit_interrupted, "{e}") }
  0
}

fn main() -> u8 {
  options = cli.read<Options>("courier-checks") catch e { return cli.report(e) }
  match options.command {
    :run(run_options) => run(options.state.path(), run_options.tokens?.path())
    :report => show(options.state.path(), report.render)
    :roster =>
      show(options.state.path(), (policy, memory) => roster.render(policy, memory, Clock.now()))
  }
}
