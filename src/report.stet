// Shows the operator what has been learned, and the order that follows from it.
import unicode
import ./cases
import ./checks { Check }
import ./learning { TrackRecord }
import ./memory { Memory }
import ./order
import ./policies { Policy }
import ./requirements { Findings }

const headings = "check price calls spent passed failed timeouts errors canceled fail-rate delay"

// No application has this vehicle, so a policy has no reason to name it.
const unnamed_vehicle = ""

pub fn render(policy: Policy, memory: Memory) -> Text {
  records =
    Map.of(policy.checks.keys(), name => (name, memory.records.get(name) else TrackRecord()))
  var rows: List<List<Text>> = [headings.words().map(word => copy word)]
  for name, record in records { rows.push(row(name, policy.checks[name], record)) }

  alignments = rows[0].map(heading => if heading == "check" { unicode.Align.left } else { :right })
  var text = unicode.format_table(rows, alignments)
  text.add("\nThe order for a complete application, for as long as its checks pass:\n")
  ways = policy.requirements.flat_map(requirement => requirement.any_of)
  vehicles = Set.of(ways.flat_map(way => way.vehicles))
  for vehicle in vehicles {
    checks = passing_order(policy, records, vehicle) else "can't qualify"
    text.add("  {vehicle}: {checks}\n")
  }

  if passing_order(policy, records, unnamed_vehicle) is some(checks) {
    text.add("  {if vehicles.is_empty() { "any" } else { "any other" }} vehicle: {checks}\n")
  }

  waiting = memory.files.count((_, file) => file.stage is not :answered)
  text + "\nApplicants: {memory.files.size}. Waiting for an answer: {waiting}.\n"
}

fn row(name: Str, check: Check, record: TrackRecord) -> List<Text> {
  has_judged = record.passes + record.failures > 0
  [
    name,
    money(check.price),
    "{record.calls}",
    money(record.spent_cents),
    "{record.passes}",
    "{record.failures}",
    "{record.timeouts}",
    "{record.errors}",
    "{record.canceled}",
    if has_judged { "{(record.failure_rate * 100.0).to_fixed(0)}%" } else { "-" },
    if record.typical_delay(check.timeout) is some(delay) { "{delay}" } else { "-" },
  ]
}

fn money(cents: Int) -> Text { "{cents / 100}.{(cents % 100).zero_pad(2)}" }

// Returns none if the vehicle alone rules an applicant out.
fn passing_order(policy: Policy, records: Map<Text, TrackRecord>, vehicle: Str) -> Text? {
  var findings = Findings { vehicle }
  while requirements.verdict(policy.requirements, findings) is :undecided {
    open = requirements.open_checks(policy.requirements, findings)
    needs = order.needs_of(policy.requirements, findings, open)
    findings.passed.add(open[order.rank(needs, cases.estimates(policy, records, open))[0]])
  }

  if requirements.verdict(policy.requirements, findings) is :needs_fix { return none }
  if findings.passed.is_empty() { "no checks" } else { findings.passed.keys().join(", ") }
}
