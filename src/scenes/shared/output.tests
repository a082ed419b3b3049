// The commands, and what they print.
import json { Json }
import server/scenarios { CommandResult, run_command }

pub const command = "run --policy policy.json --state state"
pub const report_command = "report --policy policy.json --state state"
pub const roster_command = "roster --policy policy.json --state state"

// A notice or a line of the roster, apart from a promise or fixes.
data Printed is Json { status: Text?, applicant: Text?, id: Text?, vehicle: Text?, until: Text? }

fn parse(output: Str) -> List<Printed> {
  output.lines().map(line => json.try_decode<Printed>(line) else panic("a line isn't JSON: {line}"))
}

// Returns each line's values, with just the day of its `until`.
pub fn digest(output: Str) -> List<Text> {
  parse(output).map(line => {
    day = line.until.map(until => copy until[5..10])
    [line.status, line.applicant, line.id, line.vehicle, day].filter_map(word => word).join(" ")
  })
}

// Returns the statuses that one submission was given, in order.
pub fn statuses(output: Str, id: Str) -> Text {
  parse(output).filter(line => line.id == id).filter_map(line => line.status).join(" ")
}

// Returns the whole line that tells a courier that they've left.
pub fn has_left(applicant: Str, id: Str = "9") -> Text {
  json.object().put("status", "left").put("id", id).put("applicant", applicant).finish() + "\n"
}

pub fn roster_now() -> List<Text> {
  result = run_command(roster_command)
  expect result.exit_code == 0 and result.stderr == ""
  digest(result.stdout)
}

const calls_to_fail_rate = "calls spent passed failed timeouts errors canceled fail-rate"

// Returns a check's figures in these columns of the report.
pub fn reported(check: Str, columns: Str = calls_to_fail_rate) -> Text {
  rows = run_command(report_command).stdout.lines().map(row => row.words().map(word => copy word))
  row = rows.first_where(words => words.has(check)) else panic("it has no row")
  columns.words()
    .map(column => row[rows[0].find(column) else panic("there's no such column")])
    .join(" ")
}

pub fn expect_applicants(count: Int) {
  expect run_command(report_command).stdout
    .ends_with("Applicants: {count}. Waiting for an answer: 0.\n")
}

pub fn expect_insurance_fix(result: CommandResult, id: Str, reason: Str) {
  expect statuses(result.stdout, id) == "received needs_fix" and result.exit_code == 0
  expect result.stdout.ends_with(
    `"fixes":[{"requirement":"vehicle","any_of":[{"documents":["insurance","registration"],`
      + `"message":"Send an insurance certificate that covers deliveries on this scooter. `
      + "({reason})"
      + `"}]}]}`
      + "\n"
  )
}
