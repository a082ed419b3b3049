import ./rehearsal { Rehearsal }
import ./samples { application }

fn Rehearsal.listed(self) -> List<Text> {
  couriers(samples.policy(), @saved, @now)
    .map(courier => "{courier.applicant} {courier.id} {courier.vehicle}")
}

fn Rehearsal.printed(self) -> Text { render(samples.policy(), @saved, @now) }

test "the roster has those who are approved, by name, until their passes end" {
  var run = Rehearsal(samples.policy())
  run.submit(application("cy", "bicycle", "passport=dated"))
  run.submit(application("bob", "bicycle", "passport=bad"))
  run.submit(application("ann", "scooter"))
  expect run.listed() == []
  run.run_for(1s + 24h - 1us)
  expect run.listed() == ["ann 1 scooter", "cy 1 bicycle"]
  run.run_for(1us)
  expect run.listed() == ["ann 1 scooter"]
}

test "an approval stands until a resubmission is approved, even if its results are dropped" {
  var run = Rehearsal(samples.policy())
  _ = run.checks_for(application("bob", "scooter"))
  before = run.printed()
  run.submit(application("bob", "bicycle", "passport=bad", id: "2"))
  expect run.printed() == before
  run.run_for(1h)
  expect run.statuses().ends_with("needs_fix") and run.printed() == before

  _ = run.checks_for(application("bob", "bicycle", "passport", id: "3"))
  expect run.listed() == ["bob 3 bicycle"]
}

test "a change of policy doesn't move an approval's end" {
  var policy = samples.policy(), run = Rehearsal(policy)
  _ = run.checks_for(application("ann", "bicycle"))
  before = run.printed()
  policy.checks["passport"].valid_for = each(1h, 8760h)
  run.restart(policy)
  run.run_for(24h)
  expect run.printed() == before
}

test "an approval that never ends is listed with no until" {
  var policy = samples.policy()
  policy.checks["passport"].valid_for = none
  var run = Rehearsal(policy)
  _ = run.checks_for(application("ann", "bicycle"))
  expect render(policy, run.saved, run.now + 87_600h)
    == `{"applicant":"ann","id":"1","vehicle":"bicycle"}` + "\n"
}

test "a looser policy puts nobody on the roster who wasn't approved" {
  var policy = samples.policy(), run = Rehearsal(policy)
  _ = run.checks_for(application("ann", "bicycle", ""))
  policy.requirements.remove(0)
  run.restart(policy)
  run.settle()
  expect render(policy, run.saved, run.now) == ""
}
