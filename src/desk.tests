import ./checks { Judgment }
import ./rehearsal { Rehearsal }
import ./samples { application }

test "each rider gets only the checks that they need, one at a time" {
  var run = Rehearsal(samples.policy())
  expect run.checks_for(application("ann", "bicycle")) == "passport"
  expect run.checks_for(application("bob", "scooter")) == "registration license insurance"
  expect run.statuses() == "received approved" and run.most_at_once == 1
}

test "a resubmission pays only for what's new" {
  var run = Rehearsal(samples.policy())
  first = application("ann", "scooter", "license=bad registration insurance")
  expect run.checks_for(first) == "registration license" and run.statuses() == "received needs_fix"
  expect run.checks_for(first) == "" and run.statuses() == "received needs_fix"
  expect run.checks_for(application("ann", "scooter")) == "license insurance"
  expect run.checks_for(application("ann", "bicycle")) == ""
  expect run.statuses() == "received approved"

  run.run_for(720h)
  expect run.checks_for(application("ann", "bicycle")) == "passport"
}

test "a resubmission cancels only the calls that read a replaced document" {
  var run = Rehearsal(samples.policy(promise: 5s))
  run.submit(application("ann", "scooter"))
  run.submit(application("ann", "scooter", "license=bad registration insurance", id: "2"))
  expect run.canceled == ["license"] and run.sent.size == 4

  // The first license's reply crosses with the cancellation.
  stale = run.sent.first_where(request => request.check == "license") else panic("not sent")
  run.desk.take_reply(stale.id, :judged(Judgment { has_passed: true }), 1s, run.now)
  run.run_for(1m)
  expect run.statuses() == "received replaced received needs_fix"
}

test "sending the same submission twice changes nothing" {
  var run = Rehearsal(samples.policy())
  run.submit(application("ann", "bicycle"))
  run.run_for(500ms)
  run.submit(application("ann", "bicycle"))
  run.run_for(1m)
  expect run.statuses() == "received received approved" and run.notices[0] == run.notices[1]
  expect run.sent.size == 1
}

test "a failure cancels the checks that are running beside it" {
  var run = Rehearsal(samples.policy(promise: 5s))
  run.delays["registration"] = 100ms
  _ = run.checks_for(application("ann", "scooter", "license registration=bad insurance"))
  expect run.canceled.sorted() == ["insurance", "license"]
    and run.statuses() == "received needs_fix"
}

test "an outage delays the answer, and is never the applicant's failure" {
  var run = Rehearsal(samples.policy())
  run.down.add("insurance")
  _ = run.checks_for(application("ann", "scooter"))
  expect run.statuses() == "received delayed"
  expect run.notices[1] is :delayed(notice) and notice.waiting_for == ["insurance"]

  run.down.clear()
  run.run_for(6m)
  expect run.statuses() == "received delayed approved"
  expect run.sent.count(request => request.check != "insurance") == 2
}

test "a new submission doesn't wait out the old one's pause" {
  var run = Rehearsal(samples.policy())
  run.down.add("passport")
  _ = run.checks_for(application("ann", "bicycle", "passport"))
  expect run.flights.is_empty()
  run.submit(application("ann", "bicycle", "passport=newer", id: "2"))
  expect run.flights.size == 1
}

test "a judgment that arrives expired isn't used, or bought again at once" {
  var run = Rehearsal(samples.policy())
  run.submit(application("ann", "bicycle", "passport"))
  expired = Judgment { has_passed: true, valid_until: run.now }
  run.desk.take_reply(run.flights.remove(0).request.id, :judged(expired), 1s, run.now)
  run.settle()
  expect run.statuses() == "received" and run.flights.is_empty()
}

test "a busy service has a line, and one that hangs holds up nobody else" {
  var run = Rehearsal(samples.policy())
  run.down.add("registration")
  for i in 0..40 { run.submit(application("rider {i}", "scooter")) }
  expect run.flights.size == 16

  run.submit(application("ann", "bicycle"))
  run.run_for(1s)
  expect run.notices.last() == Notice.approved(notices.submission(application("ann", "bicycle")))
}

test "at the end of the input, a run finishes even if a service stays down" {
  var run = Rehearsal(samples.policy())
  run.down.add("insurance")
  run.submit(application("ann", "scooter"))
  run.desk.end_input()
  run.run_for(59s)
  expect not run.desk.is_finished()
  run.run_for(1m)
  expect run.desk.is_finished() and run.desk.unanswered() == 1

  var next = Rehearsal { desk: Desk(samples.policy(), run.desk.memory), now: run.now }
  next.settle()
  next.run_for(1m)
  expect next.statuses() == "approved" and next.sent.size == 1
}
