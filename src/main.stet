// courier-checks --policy FILE --state FOLDER [--tokens FILE]
//
// Reads courier applications from standard input, has outside services check them, and writes the
// answers to standard output.
import cli
import client
import io
import settings
import ./desk { Desk }
import ./journal
import ./policies { Policy, PolicyFile }
import ./services { Services }
import ./worker

// Checks courier applications in the cheapest order that keeps the promised answer time.
data Options {
  policy: cli.File,   // the checks, the requirements and the promise, as JSON
  state: cli.File,    // the folder that keeps the results, and what has been learned
  tokens: cli.File?,  // a line for each service that wants a token: its origin, and the token
}

Options is cli.Cli {
  policy as "--policy FILE"
  state as "--state FOLDER"
  tokens as "--tokens FILE"
}

const exit_invalid_input: u8 = 1
const exit_cannot_start: u8 = 2
const exit_unanswered: u8 = 3
const exit_interrupted: u8 = 4

fn read_policy_file() -> PolicyFile {
  settings.load(() => settings.read_json<PolicyFile>(cli.given<Options>().policy.path()))
}

fn set_up(options: Options) -> (Policy, Services) {
  file = read_policy_file()
  policy = file.policy()
  services = Services(policy, file.urls(), options.tokens?.path())
  (policy, services)
}

fn run(options: Options) -> u8 {
  (policy, services) = set_up(options) catch e {
    return io.report(exit_cannot_start, "courier-checks: {e}")
  }

  var (log, saved) = journal.open(options.state.path()) catch e {
    return io.report(exit_cannot_start, "courier-checks: {e}")
  }

  summary = with Http = client.new_pool(quiet: true) {
    worker.run(Desk(policy, saved.memory), services, edit log, saved.unsent) catch e {
      return io.report(exit_interrupted, "courier-checks: {e}")
    }
  }

  if summary.unanswered > 0 {
    return io.report(
      exit_unanswered,
      "courier-checks: still waiting for a service: {summary.unanswered}",
    )
  }

  if summary.invalid_lines > 0 { exit_invalid_input } else { 0 }
}

fn main() -> u8 {
  options = cli.read<Options>("courier-checks") catch e { return cli.report(e) }
  run(options)
}
