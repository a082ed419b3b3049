// Shows the operator what has been learned, and the order that follows from it.
import unicode
import ./cases
import ./desk { Memory }
import ./learning { TrackRecord }
import ./order
import ./policies { Policy }
import ./requirements { Findings }

const headings = "check price calls spent passed failed timeouts errors canceled fail-rate delay"

pub fn render(policy: Policy, memory: Memory) -> Text {
  records =
    Map.of(policy.checks.keys(), name => (name, memory.records.get(name) else TrackRecord()))
  var rows: List<List<Text>> = [headings.words().map(word => copy word)]
  for name, record in records { rows.push(row(name, policy.checks[name].price, record)) }

  alignments = rows[0].map(heading => if heading == "check" { unicode.Align.left } else { :right })
  var text = unicode.format_table(rows, alignments)
  text.add("\nThe order for a complete application, for as long as its checks pass:\n")
  ways = policy.requirements.flat_map(requirement => requirement.any_of)
  var vehicles = Set.of(ways.flat_map(way => way.vehicles)).keys()
  if vehicles.is_empty() { vehicles.push("any vehicle") }
  for vehicle in vehicles {
    checks = passing_order(policy, records, vehicle)
    text.add("  {vehicle}: {if checks.is_empty() { "no checks" } else { checks.join(", ") }}\n")
  }

  waiting = memory.files.count((_, file) => file.stage is not :answered)
  text + "\nApplicants: {memory.files.size}. Waiting for an answer: {waiting}.\n"
}

fn row(name: Str, price: Int, record: TrackRecord) -> List<Text> {
  has_judged = record.passes + record.failures > 0
  [
    name,
    money(price),
    "{record.calls}",
    money(record.spent_cents),
    "{record.passes}",
    "{record.failures}",
    "{record.timeouts}",
    "{record.errors}",
    "{record.canceled}",
    if has_judged { "{(record.failure_rate * 100.0).to_fixed(0)}%" } else { "-" },
    if record.typical_delay() is some(delay) { "{delay}" } else { "-" },
  ]
}

fn money(cents: Int) -> Text { "{cents / 100}.{(cents % 100).zero_pad(2)}" }

fn passing_order(policy: Policy, records: Map<Text, TrackRecord>, vehicle: Str) -> List<Text> {
  var findings = Findings { vehicle }
  while requirements.verdict(policy.requirements, findings) is :undecided {
    open = requirements.open_checks(policy.requirements, findings)
    needs = order.needs_of(policy.requirements, findings, open)
    findings.passed.add(open[order.rank(needs, cases.estimates(policy, records, open))[0]])
  }

  findings.passed.keys()
}
