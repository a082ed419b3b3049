import ./checks { Judgment }
import ./rehearsal { Rehearsal }
import ./samples { application, check_names }
import ./services

test "each rider gets only the checks that they need, one at a time" {
  var run = Rehearsal(samples.policy())
  expect run.checks_for(application("ann", "bicycle")) == "passport"
  expect run.checks_for(application("bob", "scooter")) == "registration license insurance"
  expect run.statuses() == "received approved" and run.most_at_once == 1
}

test "a resubmission pays only for what's new" {
  var run = Rehearsal(samples.policy())
  first = application("ann", "scooter", "license=bad registration insurance")
  expect run.checks_for(first) == "registration license" and run.statuses() == "received needs_fix"
  expect run.checks_for(first) == "" and run.statuses() == "received needs_fix"
  expect run.checks_for(application("ann", "scooter")) == "license insurance"
  expect run.checks_for(application("ann", "bicycle")) == ""
  expect run.statuses() == "received approved"

  run.run_for(720h)
  expect run.checks_for(application("ann", "bicycle")) == "passport"
}

test "a resubmission cancels only the calls that read a replaced document" {
  var run = Rehearsal(samples.policy(promise: 5s))
  run.submit(application("ann", "scooter"))
  run.submit(application("ann", "scooter", "license=bad registration insurance", id: "2"))
  expect run.canceled == ["license"] and run.sent.size == 4

  // The first license's reply crosses with the cancellation.
  stale = run.sent.first_where(request => request.check == "license") else panic("not sent")
  run.desk.take_reply(stale.id, :judged(Judgment { has_passed: true }), 1s, run.now)
  run.run_for(1m)
  expect run.statuses() == "received replaced received needs_fix"
}

test "sending the same submission twice changes nothing" {
  var run = Rehearsal(samples.policy())
  run.submit(application("ann", "bicycle"))
  run.run_for(500ms)
  run.submit(application("ann", "bicycle"))
  run.run_for(1m)
  expect run.statuses() == "received received approved" and run.notices[0] == run.notices[1]
  expect run.sent.size == 1
}

test "a failure cancels the checks that are running beside it" {
  var run = Rehearsal(samples.policy(promise: 5s))
  run.delays["registration"] = 100ms
  _ = run.checks_for(application("ann", "scooter", "license registration=bad insurance"))
  expect run.canceled.sorted() == ["insurance", "license"]
    and run.statuses() == "received needs_fix"
}

test "an outage delays the answer, and is never the applicant's failure" {
  var run = Rehearsal(samples.policy())
  run.down.add("insurance")
  _ = run.checks_for(application("ann", "scooter"))
  expect run.statuses() == "received delayed"
  expect run.notices[1] is :delayed(notice) and notice.waiting_for == ["insurance"]

  run.down.clear()
  run.run_for(6m)
  expect run.statuses() == "received delayed approved"
  expect run.sent.count(request => request.check != "insurance") == 2
}

test "a new submission doesn't wait out the old one's pause" {
  var run = Rehearsal(samples.policy())
  run.down.add("passport")
  _ = run.checks_for(application("ann", "bicycle", "passport"))
  expect run.flights.is_empty()
  run.submit(application("ann", "bicycle", "passport=newer", id: "2"))
  expect run.flights.size == 1
}

// Bob has the registration service's only call, and Ann and then Cy are in line for it.
fn in_line_for_registration() -> Rehearsal {
  var policy = samples.policy()
  policy.checks["registration"].max_calls = 1
  var run = Rehearsal(policy)
  for rider in ["bob", "ann", "cy"] { run.submit(application(rider, "scooter")) }
  run
}

fn Rehearsal.checks_of(self, applicant: Str) -> List<Text> {
  @sent.filter(request => request.applicant == applicant).map(request => request.check)
}

test "a resubmission's new promise ends the old one's hurry" {
  var run = in_line_for_registration()
  run.now += 55s
  run.settle()
  expect run.checks_of("ann") == ["license", "insurance"]

  run.submit(application("ann", "scooter", id: "2"))
  run.run_for(0s)
  expect run.checks_of("ann") == ["license", "insurance"]
    and run.checks_of("cy").has("registration")
  run.run_for(1m)
  expect run.notices.any(
    notice => notice is :approved(to) and (to.id, to.applicant) == ("2", "ann")
  )
}

test "a resubmission keeps its place in line for its next check" {
  var run = in_line_for_registration()
  run.submit(application("ann", "scooter", id: "2"))
  run.run_for(1s)
  expect run.checks_of("ann") == ["registration"] and run.checks_of("cy").is_empty()
}

test "a judgment fails if it has lapsed when it arrives, and is asked for again if it lapses later" {
  (lapses_in, statuses, calls) = each((0s, "received needs_fix", 1), (1us, "received approved", 2))
  var run = Rehearsal(samples.policy())
  run.submit(application("ann", "bicycle", "passport"))
  judgment = Judgment { has_passed: true, valid_until: run.now + lapses_in }
  run.desk.take_reply(run.flights.remove(0).request.id, :judged(judgment), 1s, run.now)
  run.now += 1us
  run.settle()
  run.run_for(1h)
  expect run.statuses() == statuses and run.sent.size == calls
}

test "a rider who was left waiting with a lapsed result on file is answered with no call" {
  var run = Rehearsal(samples.policy()), dossier = Dossier(application("ann", "scooter"))
  inputs = samples.policy().checks["insurance"].inputs(dossier.application.documents)
  lapsed = Judgment { has_passed: each(true, false), valid_until: run.now - 24h }
  dossier.record("insurance", inputs, :judged(lapsed), run.now - 1h)

  var memory = Memory {}
  memory.files["ann"] = File { dossier, due: run.now - 2h, stage: :delayed }
  run.desk = Desk(samples.policy(), memory)
  run.settle()
  expect run.statuses() == "needs_fix" and run.sent.is_empty()
}

test "a busy service has a line, and one that hangs holds up nobody else" {
  var run = Rehearsal(samples.policy())
  run.down.add("registration")
  for i in 0..40 { run.submit(application("rider {i}", "scooter")) }
  expect run.flights.size == 16

  run.submit(application("ann", "bicycle"))
  run.run_for(1s)
  expect run.notices.last()
    == Notice.approved(notices.Approved { id: "1", applicant: "ann", until: run.now + 720h })
}

test "a crowd isn't kept in line for a service that hangs, when another would do" {
  var run = Rehearsal(samples.policy(promise: each(5s, 1h)))
  run.down.add("passport")
  run.delays["license"] = 50ms
  _ = run.checks_for(application("ann", "bicycle", "license"))
  for i in 0..300 { run.hand_in(application("rider {i}", "bicycle")) }
  run.settle()

  // It takes one timeout to find out, and a second for those who try the passport service again.
  run.run_for(25s)
  expect run.desk.unanswered() == 0
}

test "a service that has stopped hanging gets its line back" {
  var run = Rehearsal(samples.policy(promise: 1h))
  run.down.add("passport")
  for i in 0..40 { run.hand_in(application("early {i}", "bicycle")) }
  run.settle()
  run.run_for(1m)

  run.down.clear()
  expect run.checks_for(application("ann", "bicycle")) == "passport"
  for i in 0..40 { run.hand_in(application("late {i}", "bicycle")) }
  run.settle()
  run.run_for(1m)
  expect run.desk.unanswered() == 0 and run.sent.all(request => request.check == "passport")
}

test "a service that keeps failing and recovering doesn't have a whole crowd planned again" {
  (vehicle, papers) = each(("bicycle", "license"), ("scooter", samples.all_documents))
  var policy = samples.policy(promise: 1h)
  policy.checks["license"].max_calls = 1
  var run = Rehearsal(policy), planned = 0
  for i in 0..100 { run.hand_in(application("rider {i}", vehicle, papers)) }
  run.settle()
  for i in 0..40 {
    run.hand_in(application("cyclist {i}", "bicycle", "license"))
  }

  run.settle()

  for i in 0..40 {
    place = run.flights.find_where(flight => flight.request.check == "license") else panic("idle")
    passed = Reply.judged(Judgment { has_passed: true })
    run.reply(
      run.flights.remove(place).request.id,
      if i % 4 == 3 { passed } else { :unusable("") },
      0s,
    )
    planned += run.desk.to_review.size
    run.settle()
  }

  expect planned < 100
}

test "at the end of the input, a run finishes even if a service stays down" {
  var run = Rehearsal(samples.policy())
  run.down.add("insurance")
  run.submit(application("ann", "scooter"))
  run.desk.end_input(run.now)
  run.run_for(59s)
  expect not run.desk.is_finished()
  run.run_for(1m)
  expect run.desk.is_finished() and run.desk.unanswered() == 1

  var next = Rehearsal { desk: Desk(samples.policy(), run.desk.memory), now: run.now }
  next.settle()
  next.run_for(1m)
  expect next.statuses() == "approved" and next.sent.size == 1
}

test "a canceled question keeps its key for just 24 hours, whatever is asked in between" {
  (gap, is_same) = each((24h - 1us, true), (24h, false))
  var run = Rehearsal(samples.policy())
  run.submit(application("ann", "bicycle", "passport"))
  first = run.sent[0]
  expect run.checks_for(application("ann", "bicycle", "passport=other", id: "2")) == "passport"

  run.restart(samples.policy())
  run.now += gap - 1h
  expect run.checks_for(application("ann", "bicycle", "passport", id: "3")) == "passport"
  expect (services.idempotency_key(run.sent[0]) == services.idempotency_key(first)) == is_same
}

// ## Learning

// Every other applicant's license is bad, and nothing else ever is.
fn crowd_member(number: Int) -> Application {
  license = if number % 2 == 0 { "bad" } else { "good" }
  application("rider {number}", "scooter", "license={license} registration insurance")
}

test "a dearer check moves to the front once it's seen to be the decisive one" {
  var run = Rehearsal(samples.policy())
  expect run.checks_for(crowd_member(0)) == "registration license"
  for number in 1..40 { _ = run.checks_for(crowd_member(number)) }
  expect run.checks_for(crowd_member(40)) == "license"
}

test "checks stop running side by side once their services are seen to be quick" {
  var run = Rehearsal(samples.policy(promise: 9s))
  _ = run.checks_for(application("ann", "scooter"))
  expect run.most_at_once == 3
  _ = run.checks_for(application("bob", "scooter"))
  expect run.most_at_once == 1
}

test "a call in line is sent beside another just if the delays known at its turn demand it" {
  (delay, most_at_once) = each((100ms, 1), (1s, 2))
  var policy = samples.policy(promise: 2_500ms)
  for check in ["license", "insurance"] { policy.checks[check].max_calls = 1 }
  policy.requirements[1].any_of[1].checks = ["license", "insurance"]
  var run = Rehearsal(policy)
  for check in ["license", "insurance"] { run.delays[check] = delay }
  for rider in ["ann", "bob"] { run.submit(application(rider, "scooter")) }
  run.run_for(delay)
  expect run.flights.size == most_at_once
  run.run_for(1m)
  expect run.statuses() == "received received approved approved"
}

// Each of these checks has been seen to take its delay, and nothing is known of the others.
fn having_learned(policy: Policy, delays: [(Str, Duration)]) -> Rehearsal {
  var run = Rehearsal(policy)
  for (check, delay) in delays {
    run.delays[check] = delay
    run.saved.records[check] = TrackRecord()
    run.saved.records[check].learn(:judged(Judgment { has_passed: true }), delay, run.now, 10s)
  }

  run.restart(policy)
  run
}

test "a check is too slow only if its delay is longer than the whole promise" {
  (delay, checks) = each((1s, "passport license"), (1_001ms, "license"))
  var run = having_learned(samples.policy(promise: 1s), [("passport", delay), ("license", 600ms)])
  expect run.checks_for(application("ann", "bicycle")) == checks
}

test "a saved delay that's longer than its check's timeout doesn't make it too slow" {
  var policy = samples.policy(promise: 5s)
  var run = having_learned(policy, [("passport", 5_800ms), ("license", 300ms)])
  policy.checks["passport"].timeout = 2s
  run.delays["passport"] = 300ms
  run.restart(policy)
  expect run.checks_for(application("ann", "bicycle")) == "passport"
  expect run.saved.records["passport"].typical_delay(2s) == 1_150ms
}

test "checks that are too slow go last, and one at a time" {
  var run = having_learned(samples.policy(promise: 2s), [
    ("registration", 3s),
    ("license", 3s),
    ("insurance", 50ms),
  ])
  expect run.checks_for(application("ann", "scooter")) == "insurance registration license"
  expect run.most_at_once == 1 and run.statuses() == "received delayed approved"
}

test "a check that's too slow goes ahead while the quick one rests" {
  var run = having_learned(samples.policy(promise: 2s), [("passport", 3s), ("license", 50ms)])
  run.submit(application("ann", "bicycle"))
  run.reply(run.flights.remove(0).request.id, :unusable("status 503"), 1ms)
  run.settle()
  expect run.checks_of("ann") == ["license", "passport"]
}

test "a check that turns out too slow loses the call that was in line for it" {
  var policy = samples.policy(promise: 3s)
  policy.checks["passport"].max_calls = 1
  var run = having_learned(policy, [("passport", 50ms), ("license", 50ms)])
  run.delays["passport"] = 9s
  run.submit(application("ann", "bicycle", "passport"))
  run.run_for(8s)
  run.submit(application("bob", "bicycle"))
  run.run_for(1m)
  expect run.checks_of("bob") == ["license"]
}

// ## Generated stories

type Paper = good | dated | bad | lapsed | missing
type Delay = Int where 1 <= it <= 9_000
type PromiseMs = Int where 1 <= it <= 30_000

fn Paper.is_good(self) -> Bool { self is :good | :dated }

data Papers { rides_scooter: Bool, papers: [Paper; 4] }

fn Papers.submitted_by(self, applicant: Str, id: Str) -> Application {
  var documents = ""
  for i, paper in @papers {
    if paper is not :missing { documents.add("{check_names[i]}={paper.name} ") }
  }

  application(applicant, if @rides_scooter { "scooter" } else { "bicycle" }, documents, id)
}

// The sample policy, in the words of whoever wrote it.
fn Papers.qualify(self) -> Bool {
  [passport, license, registration, insurance] = @papers
  if @rides_scooter {
    license.is_good() and registration.is_good() and insurance.is_good()
  } else {
    passport.is_good() or license.is_good()
  }
}

fn with_delays(policy: Policy, delays: [Delay; 4]) -> Rehearsal {
  var run = Rehearsal(policy)
  for i, name in check_names { run.delays[name] = Duration.from_ms(delays[i]) }
  run
}

type Rider = ann | bob | cy
type Service = Int where 0 <= it < 4
type Happening = submit(Rider, Papers) | wait(Delay) | go_down(Service) | come_back(Service)

test "whatever the prices, delays and outages, each submission gets one answer, and the right one" (
  prices: [u8; 4],
  delays: [Delay; 4],
  promise: PromiseMs,
  story: List<Happening>,
) {
  var policy = samples.policy(Duration.from_ms(promise))
  for i, name in check_names {
    policy.checks[name].price = prices[i]
    policy.checks[name].max_calls = 2
  }

  var run = with_delays(policy, delays), unanswered = Map<Text, Bool>()
  for number, happening in story {
    match happening {
      :submit(rider, papers) => {
        unanswered["{number}"] = papers.qualify()
        run.submit(papers.submitted_by(rider.name, "{number}"))
      }
      :wait(ms) => run.run_for(Duration.from_ms(ms))
      :go_down(service) => run.down.add(check_names[service])
      :come_back(service) => run.down.swap_remove(check_names[service])
    }

    for name in check_names {
      expect run.flights.count(flight => flight.request.check == name) <= 2
    }
  }

  run.down.clear()
  run.run_for(1h)
  for notice in run.notices {
    match notice {
      :approved(to) => expect unanswered.swap_remove(to.id) == true
      :needs_fix(to) => expect unanswered.swap_remove(to.id) == false
      :replaced(to) => expect unanswered.swap_remove(to.id) is not none
      :received(_) | :delayed(_) | :invalid(_) => {}
      :renewed(_) | :renewal_failed(_) | :lapsed(_) => panic("this policy has no renewals")
      :left(_) => panic("nobody leaves in this story")
    }
  }

  expect unanswered.is_empty() and run.desk.unanswered() == 0 and run.flights.is_empty()
}

// The sample policy reuses a result for 720 hours.
type Hours = Int where 0 <= it <= 1_000
type SignedHours = Int where -1_000 <= it <= 1_000

test "whatever a service answers, it counts once, and isn't bought again while it can be reused" (
  has_passed: Bool,
  reason: Text?,
  lapses_in: SignedHours?,
  resubmitted_in: Hours,
) {
  var run = Rehearsal(samples.policy())
  ann = application("ann", "bicycle", "passport")
  run.submit(ann)
  valid_until = lapses_in.map(hours => run.now + 1h * hours)
  reply = Reply.judged(Judgment { has_passed, reason, valid_until })
  run.desk.take_reply(run.flights.remove(0).request.id, reply, 1s, run.now)
  run.settle()
  run.run_for(1h * resubmitted_in)

  (qualifies, reused_for) = match lapses_in {
    some(hours) if hours <= 0 => (false, 720)
    some(hours) => (has_passed, min(hours, 720))
    none => (has_passed, 720)
  }

  statuses = if qualifies { "received approved" } else { "received needs_fix" }
  expect run.statuses() == statuses and run.sent.size == 1
  record = run.desk.memory.records["passport"]
  expect (record.passes, record.failures) == if qualifies { (1, 0) } else { (0, 1) }
  expect (record.failure_rate < 0.5) == qualifies

  if resubmitted_in < reused_for {
    expect run.checks_for(ann) == "" and run.statuses() == statuses
  } else {
    expect run.checks_for(ann) == "passport" and run.statuses() == "received approved"
  }
}

test "with steady services, a promise that can be kept is, one check at a time if that's enough" (
  delays: [Delay; 4],
  promise: PromiseMs,
  papers: Papers,
) {
  // First it sees enough of each service to know its delay.
  var run = with_delays(samples.policy(Duration.from_ms(promise)), delays)
  for number in 0..120 {
    _ = run.checks_for(application("scooter {number}", "scooter"))
    _ = run.checks_for(application("bicycle {number}", "bicycle", "passport"))
  }

  _ = run.checks_for(papers.submitted_by("ann", "1"))
  if delays.all(delay => delay < promise) { expect not run.statuses().contains("delayed") }
  if delays.sum(delay => delay + 100) < promise { expect run.most_at_once <= 1 }
}

// ## Renewals

// Each pass lasts 30 days, and an approval is renewed with 7 to go.
fn renewing() -> Policy { Policy { ..samples.policy(), renew_before: 24h * 7 } }

// Returns a run in which this was approved an hour ago, and nothing has happened since.
fn approved_run(policy: Policy, approved: Application) -> Rehearsal {
  var run = Rehearsal(policy)
  _ = run.checks_for(approved)
  run.notices.clear()
  run.sent.clear()
  run
}

fn Rehearsal.until(self, applicant: Str) -> Moment {
  approval = @saved.files[applicant].approval else panic("they weren't approved")
  approval.until else panic("it never ends")
}

test "a failure ends an approval at once, and another alternative can then renew it" {
  var run = approved_run(renewing(), application("ann", "bicycle"))
  run.verdicts["passport"] = Judgment { has_passed: false }
  run.run_for(24h * 23)
  expect run.statuses() == "lapsed renewed" and run.checks_of("ann") == ["passport", "license"]
}

test "new passes that fall short leave the approval with the better of them" {
  var run = approved_run(renewing(), application("ann", "bicycle"))
  given = run.until("ann")
  (passport, license) = each((given - 48h, given - 24h), (given - 24h, given - 48h))
  run.verdicts["passport"] = Judgment { has_passed: true, valid_until: passport }
  run.verdicts["license"] = Judgment { has_passed: true, valid_until: license }
  run.run_for(24h * 23)
  expect run.notices is [:renewal_failed(to)] and to.until == given - 24h
  run.run_for(24h * 6)
  expect run.statuses() == "renewal_failed lapsed" and run.sent.size == 2
}

test "a check that the policy has added doesn't shorten an approval, whatever becomes of it" {
  var policy = renewing(), run = approved_run(policy, application("ann", "bicycle"))
  given = run.until("ann")
  policy.requirements[1].any_of[0].checks = ["insurance"]
  run.restart(policy)
  run.settle()
  is_down = each(true, false)
  if is_down { run.down.add("insurance") }
  run.verdicts["insurance"] = Judgment { has_passed: false }
  run.run_for(24h * 23)
  expect run.statuses() == if is_down { "" } else { "renewal_failed" }
  expect run.checks_of("ann").has("insurance") and run.until("ann") == given
}

test "an earlier build's approval is shortened only by a requirement that names the check" {
  (failing, statuses) = each(("passport", ""), ("passport license", "lapsed renewal_failed"))
  var policy = renewing(), run = approved_run(policy, application("ann", "bicycle", "passport"))
  _ = run.checks_for(application("ann", "scooter", id: "2"))
  _ = run.checks_for(application("ann", "bicycle", "passport license insurance=other", id: "3"))
  given = run.until("ann")
  if edit run.saved.files["ann"].approval is some(approval) { approval.grounds = none }

  policy.requirements[1].any_of[0].checks = ["insurance"]
  run.down.add("insurance")
  for check in failing.words() { run.verdicts[check] = Judgment { has_passed: false } }
  run.restart(policy)
  run.notices.clear()
  run.now = given - 24h * 7
  run.settle()
  run.run_for(1m)
  expect run.statuses() == statuses and run.checks_of("ann").has("passport")
  expect (run.until("ann") == given) == not failing.contains("license")
}

test "a pass that a new policy keeps for longer is renewed with no call" {
  var policy = renewing(), run = approved_run(policy, application("ann", "bicycle"))
  given = run.until("ann")
  policy.checks["passport"].valid_for = 24h * 60
  run.restart(policy)
  run.settle()
  run.run_for(24h * 23)
  expect run.statuses() == "renewed" and run.sent.is_empty() and run.until("ann") == given + 720h
}

test "a renewal that a new policy's passes couldn't finish yet waits, and buys nothing in vain" {
  var policy = renewing(), run = approved_run(policy, application("ann", "bicycle", "passport"))
  run.down.add("passport")
  run.run_for(24h * 23)
  policy.renew_before = 24h
  policy.checks["passport"].valid_for = 48h
  run.restart(policy)
  run.settle()
  run.down.clear()
  run.sent.clear()
  run.run_for(24h * 6)
  expect run.statuses() == "renewed" and run.sent.size == 1
}

test "a repeat of the approved line neither pays for its renewal twice nor has it fail twice" {
  ann = application("ann", "bicycle", "passport")
  var run = approved_run(renewing(), ann)
  run.verdicts["passport"] = Judgment { has_passed: true, valid_until: run.until("ann") }
  run.run_for(run.until("ann") - 24h * 7 - run.now)
  expect run.flights.size == 1
  for _ in 0..2 {
    run.submit(ann)
    run.run_for(1h)
  }

  expect run.statuses() == "received approved renewal_failed received approved"
  expect run.sent.size == 1
}

test "a resubmission stops a renewal that's under way, for good" {
  var run = approved_run(renewing(), application("ann", "bicycle", "passport"))
  given = run.until("ann")
  run.run_for(given - 24h * 7 - run.now)
  run.submit(application("ann", "bicycle", "passport=bad", id: "2"))
  run.run_for(24h * 60)
  expect run.statuses() == "received needs_fix lapsed" and run.until("ann") == given
  expect run.canceled == ["passport"] and run.sent.size == 2
}

test "a run whose input has ended isn't kept going by renewals that fall due as it works" {
  policy = Policy { ..samples.policy(), renew_before: 720h - 1ms }
  var run = Rehearsal(policy)
  for rider in ["ann", "bob"] { run.submit(application(rider, "scooter")) }
  run.desk.end_input(run.now)
  run.run_for(1m)
  expect run.desk.is_finished() and run.desk.unrenewed() == 0 and run.sent.size == 6
}

test "an application goes ahead of 200 renewals in a service's line" {
  var policy = renewing()
  policy.checks["insurance"].max_calls = 1
  for name in ["license", "registration"] { policy.checks[name].valid_for = none }
  var run = Rehearsal(policy)
  for i in 0..201 { run.hand_in(application("rider {i}", "scooter")) }
  run.settle()
  run.run_for(1h)

  run.now += 24h * 23
  run.delays["insurance"] = 9s
  run.sent.clear()
  run.settle()
  run.submit(application("new", "scooter"))
  run.run_for(1h)
  insured = run.sent.filter(request => request.check == "insurance")
  expect insured.size == 202 and insured[1].applicant == "new"
  expect run.statuses().count("renewed") == 201
}

test "a renewal can't use the place in line that its application left" {
  var policy = renewing()
  policy.checks["license"].max_calls = 1
  var run = having_learned(Policy { ..policy, promise: 10s }, [("license", 9s)])
  run.verdicts["passport"] = Judgment { has_passed: true, valid_until: run.now + 24h }
  run.submit(application("bob", "bicycle", "license"))
  run.submit(application("ann", "bicycle"))
  run.submit(application("cy", "bicycle", "license"))
  expect run.desk.cases["ann"].calls["license"] == :queued(:application)
  run.run_for(1m)
  licensed = run.sent.filter(request => request.check == "license")
  expect licensed.map(request => request.applicant) == ["bob", "cy", "ann"]
}

test "renewals aren't kept in line for a service that hangs, when another would do" {
  var run = Rehearsal(Policy { ..renewing(), promise: 1h })
  for i in 0..100 { run.hand_in(application("rider {i}", "bicycle")) }
  run.settle()
  run.run_for(1m)
  run.now += 24h * 23
  run.down.add("passport")
  run.run_for(30s)
  expect run.statuses().count("renewed") == 100
}

test "a renewal that an application overtakes at a service that hangs goes on with another" {
  var policy = renewing()
  policy.checks["passport"].max_calls = 1
  var run = approved_run(policy, application("ann", "bicycle"))
  run.down.add("passport")
  _ = run.checks_for(application("bob", "bicycle", "passport"))
  run.submit(application("bob", "bicycle", "", id: "2"))

  // Ann's renewal takes the service's one free call, and Cy's application then takes it from her.
  run.now += 24h * 23
  run.hand_in(application("ann", "bicycle"))
  run.submit(application("cy", "bicycle", "passport"))
  expect run.checks_of("cy") == ["passport"] and run.checks_of("ann") == ["license"]
}

test "a renewal's checks go one at a time, cheapest first, however short the promise" {
  var run = having_learned(Policy { ..renewing(), promise: 2s }, [
    ("registration", 3s),
    ("license", 1_500ms),
    ("insurance", 1_500ms),
  ])
  _ = run.checks_for(application("bob", "scooter"))
  run.now += 720h
  run.sent.clear()
  run.notices.clear()
  run.most_at_once = 0
  run.run_for(1m)
  expect run.checks_of("bob") == ["registration", "license", "insurance"] and run.most_at_once == 1
  expect run.statuses() == "lapsed renewed"
}

// ## Leaving

test "leaving cancels a courier's calls, and a reply that crosses with it counts for nothing" {
  var run = Rehearsal(samples.policy(promise: 5s))
  run.submit(application("bob", "scooter"))
  run.leave("bob")
  run.reply(run.sent[0].id, :judged(Judgment { has_passed: true }), 1s)
  run.settle()
  run.desk.end_input(run.now)
  expect run.desk.is_finished() and run.desk.unanswered() == 0

  run.run_for(1h)
  expect run.statuses() == "received replaced left" and run.saved.files.is_empty()
  expect run.sent.size == 3 and run.canceled.size == 3
  for check in run.canceled {
    record = run.saved.records[check]
    expect (record.calls, record.canceled, record.passes) == (1, 1, 0)
  }
}

test "a courier who leaves makes room for the next in line, and buys nothing from it" {
  var run = in_line_for_registration()
  for rider in ["ann", "bob"] { run.leave(rider) }
  run.settle()
  expect run.checks_of("cy") == ["registration"]
  run.run_for(1h)
  expect run.checks_of("ann").is_empty() and run.checks_of("bob") == ["registration"]
  expect run.statuses() == "received received received replaced left replaced left approved"
}

test "a courier who applies and leaves in one round costs nothing" {
  var run = Rehearsal(samples.policy())
  run.hand_in(application("bob", "scooter"))
  for _ in 0..2 { run.leave("bob") }
  run.run_for(1h)
  expect run.statuses() == "received replaced left left"
  expect run.sent.is_empty() and run.saved.files.is_empty()
}

test "a courier who leaves and applies in one round starts afresh, even after a restart" {
  var run = approved_run(renewing(), application("ann", "bicycle"))
  run.leave("ann")
  run.submit(application("ann", "bicycle", id: "2"))
  expect run.saved.files["ann"].approval is none
  run.restart(renewing())
  run.settle()
  run.run_for(1h)
  expect run.statuses() == "left received approved"
  expect run.checks_of("ann") == ["passport", "passport"]
}

test "an approval whose courier has left is neither renewed nor lapses" {
  var run = approved_run(renewing(), application("ann", "bicycle"))
  run.now += 24h * each(0, 24, 31)
  run.leave("ann")
  run.run_for(24h * 60)
  expect run.statuses() == "left" and run.sent.is_empty()
}

test "a courier who leaves and comes back joins the back of the line" {
  var run = in_line_for_registration()
  run.leave("ann")
  run.submit(application("ann", "scooter"))
  run.run_for(1h)
  registered = run.sent.filter(request => request.check == "registration")
  expect registered.map(request => request.applicant) == ["bob", "cy", "ann"]
}

// ## Results that don't last

test "passes and failures that don't last get three tries, for an application or a renewal" {
  (vehicle, papers, calls) =
    each(("scooter", samples.all_documents, 9), ("bicycle", "passport=bad license=bad", 6))
  is_renewal = each(false, true)
  var policy = Policy { ..renewing(), promise: 1ms }, run = Rehearsal(policy)
  if is_renewal {
    for name in check_names { run.verdicts[name] = Judgment { has_passed: true } }
    _ = run.checks_for(application("bob", vehicle, papers))
    run.verdicts.clear()
    run.sent.clear()
    run.now += 24h * 31
  } else {
    run.hand_in(application("bob", vehicle, papers))
    run.now += 1ms
  }

  for name in check_names { run.lives[name] = 500ms }
  run.desk.end_input(run.now)
  run.settle()
  run.run_for(1m)
  expect run.desk.is_finished() and run.sent.size == calls
  expect (run.desk.unanswered(), run.desk.unrenewed()) == if is_renewal { (0, 1) } else { (1, 0) }
}
