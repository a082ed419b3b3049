import ./samples

const start = Moment.from_seconds(1_800_000_000)
const due = start + 60s

// No service has been heard from, so each call is allowed 10 s and a little more.
fn step_at(case: Case, findings: Findings, now: Moment, is_input_over: Bool = false) -> Step {
  policy = samples.policy()
  records = Map.of(policy.checks.keys(), name => (name, TrackRecord()))
  var rankings = Rankings()
  case.next_step(findings, due, Conditions { policy, records, now, is_input_over }, edit rankings)
}

fn riding(vehicle: Str) -> Findings { Findings { vehicle } }

test "the cheapest check starts, and the case is looked at again before the rest are at risk" {
  expect step_at(Case(), riding("scooter"), start) == Step {
    cancel: [],
    start: ["registration"],
    review_at: due - 30_150ms,
    watch: ["registration"],
  }
}

test "a call that has become pointless is canceled" {
  var case = Case()
  case.calls["passport"] = :sent(1, start)
  case.calls["insurance"] = :sent(2, start)
  expect step_at(case, riding("bicycle"), start).cancel == ["insurance"]
}

test "while a service rests after a setback, an alternative goes ahead" {
  var case = Case()
  case.note_setback("passport", start)
  expect step_at(case, riding("bicycle"), start)
    == Step { cancel: [], start: ["license"], review_at: start + 1s, watch: ["license"] }
  expect step_at(case, riding("bicycle"), start + 5s).start == ["license"]
}

test "the pauses double up to five minutes, and only the end of the input stops the tries" {
  var case = Case(), findings = riding("bicycle"), pauses = List<Int>()
  findings.failed.add("license")
  for _ in 0..11 {
    case.note_setback("passport", due)
    retry_at = step_at(case, findings, due).review_at else panic("no retry")
    pauses.push((retry_at - due).seconds())
    expect step_at(case, findings, retry_at).start == ["passport"]
  }

  expect pauses == [1, 2, 4, 8, 16, 32, 64, 128, 256, 300, 300]
  expect step_at(case, findings, due, is_input_over: true)
    == Step { cancel: [], start: [], review_at: none }
}

test "a late case gives up its extra places in line, but not the calls that it has paid for" {
  var case = Case()
  for check in ["registration", "license", "insurance"] {
    case.calls[check] = :queued(:application)
  }

  expect step_at(case, riding("scooter"), due - 1ms).cancel.is_empty()
  expect step_at(case, riding("scooter"), due).cancel == ["license", "insurance"]

  for check in ["license", "insurance"] { case.calls[check] = :sent(1, start) }
  expect step_at(case, riding("scooter"), due).cancel == ["registration"]
}

test "a case in several lines keeps just its best place, unless the promise demands more" {
  var case = Case()
  for check in ["insurance", "license", "registration"] {
    case.calls[check] = :queued(:application)
  }

  expect step_at(case, riding("scooter"), start) == Step {
    cancel: ["insurance", "license"],
    start: [],
    review_at: due - 20_100ms,
    watch: ["registration"],
  }

  expect step_at(case, riding("scooter"), due - 20s).cancel == ["insurance"]

  case.calls["license"] = :sent(1, start)
  expect step_at(case, riding("scooter"), start).cancel == ["insurance", "registration"]
}
