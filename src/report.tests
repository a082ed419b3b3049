import ./checks { Judgment, Reply }
import ./rehearsal { Rehearsal }
import ./requirements { Alternative }
import ./samples { application }
import ./stories

test "the report has each check's record, and each vehicle's order" {
  var run = Rehearsal(samples.policy())
  for i in 0..8 {
    _ = run.checks_for(application("rider {i}", "scooter", "license=bad registration insurance"))
  }

  expected = """
    check         price  calls  spent  passed  failed  timeouts  errors  canceled  fail-rate  delay
    passport       0.20      0   0.00       0       0         0       0         0          -      -
    license        0.50      8   4.00       0       8         0       0         0        90%     1s
    registration   0.30      1   0.30       1       0         0       0         0        33%     1s
    insurance      2.00      0   0.00       0       0         0       0         0          -      -

    The order for a complete application, for as long as its checks pass:
      bicycle: passport
      scooter: license, registration, insurance

    Applicants: 8. Waiting for an answer: 0.

    """
  expect render(samples.policy(), run.desk.memory) == expected
}

test "the report has the order for the vehicles that the policy doesn't name" {
  var policy = samples.policy()
  policy.requirements[1].any_of[1] = Alternative {
    checks: ["license", "registration", "insurance"],
  }

  expect render(policy, Memory {})
    .contains("  bicycle: passport\n  any other vehicle: registration, license, insurance\n")
}

fn order_shown(report: Str, vehicle: Str) -> Text? {
  line = try report.lines().first_where(line => line.starts_with("  {vehicle}: "))
  line.trim_prefix("  {vehicle}: ")
}

test "whatever the policy, the report says what a rider with good papers goes through" (_run: Int) {
  policy = Policy { ..stories.draw_policy(), promise: 1h, renew_before: none }
  report = render(policy, Memory {})
  for vehicle in ["bicycle", "scooter", "van"] {
    var run = Rehearsal(policy)
    called = run.checks_for(application("ann", vehicle, "{samples.all_documents} selfie"))
    expected = if run.statuses() == "received needs_fix" {
      "can't qualify"
    } else if called == "" {
      "no checks"
    } else {
      called.replace(" ", ", ")
    }

    shown = order_shown(report, vehicle)
      else order_shown(report, "any other vehicle")
      else order_shown(report, "any vehicle")
      else "can't qualify"
    expect shown == expected
  }
}

// The sample policy's timeouts are 10 s. `ms` is how long an answer seemed to take, or how long
// after those 10 s a timeout was noticed.
type Ms = Int where 1 <= it <= 20_000
type Ending = passed | failed | timed_out
data Timing { ending: Ending, ms: Ms }

// Returns the passport's delay in the report, after these calls.
fn delay_shown(timings: [Timing], timeout_now: Duration = 10s) -> Text {
  var policy = samples.policy(), run = Rehearsal(policy)
  for i, timing in timings {
    run.submit(application("rider {i}", "bicycle", "passport"))
    (reply, took) = if timing.ending is :timed_out {
      (Reply.timed_out, 10s + 1ms * timing.ms)
    } else {
      (Reply.judged(Judgment { has_passed: timing.ending is :passed }), 1ms * timing.ms)
    }

    run.reply(run.flights.remove(0).request.id, reply, took)
    run.leave("rider {i}")
  }

  policy.checks["passport"].timeout = timeout_now
  report = render(policy, run.desk.memory)
  report.lines()[1].cut_last(' ').1 else panic("it has one column")
}

test "whenever the worker is held up past a timeout, the call teaches nothing of the delay" (
  timings: List<Timing>,
) {
  prompt = timings.filter(each => each.ms <= if each.ending is :timed_out { 1_000 } else { 10_000 })
  expect delay_shown(timings) == delay_shown(prompt)
}

test "whatever has been learned, no delay counts as more than its timeout" (ms: Ms, timeout: Ms) {
  learned = if ms <= 10_000 {
    Timing { ending: :passed, ms }
  } else {
    Timing { ending: :timed_out, ms: 5 }
  }

  expect delay_shown([learned], 1ms * timeout) == "{1ms * min(min(ms, 10_000), timeout)}"
}
