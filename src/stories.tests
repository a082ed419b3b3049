// Long drawn stories, in which the audit follows every notice, call and cancellation. They're drawn
// by hand, since generated lists are mostly too short for a result to be reused.
import sim
import ./applications { Application }
import ./audit { Audit }
import ./checks { Judgment }
import ./policies { Policy }
import ./rehearsal { Rehearsal }
import ./requirements { Alternative, Requirement }
import ./samples { check_names }

const document_names: List<Text> = check_names + ["selfie"]
const vehicles: List<Text> = ["bicycle", "scooter"]

fn draw_some(names: [Text], most: Int) -> List<Text> {
  List.filled_by(1 + Sim.below(most), _ => sim.one_of(names))
}

fn draw_alternative() -> Alternative {
  match Sim.below(6) {
    0 => Alternative { vehicles: draw_some(vehicles, 1) }
    1 => Alternative { vehicles: draw_some(vehicles, 1), checks: draw_some(check_names, 3) }
    else => Alternative { checks: draw_some(check_names, 2) }
  }
}

pub fn draw_policy() -> Policy {
  var policy = samples.policy(sim.one_of([3s, 15s, 30s, 1m, 5m]))
  if Sim.below(2) == 0 {
    // As in the demo, two checks share the selfie, and two the registration.
    for name in ["passport", "license"] { policy.checks[name].reads.push("selfie") }
    policy.checks["insurance"].reads.push("registration")
  } else {
    for name in check_names {
      policy.checks[name].reads = if Sim.below(8) == 0 { [] } else { draw_some(document_names, 2) }
    }

    policy.requirements = List.filled_by(1 + Sim.below(3), i => Requirement {
      name: "requirement {i}",
      any_of: List.filled_by(1 + Sim.below(3), _ => draw_alternative()),
    })
  }

  for name in check_names {
    edit check = policy.checks[name]
    check.price = u32(Sim.below(100))
    check.max_calls = sim.one_of([1, 1, 2, 16])
    check.valid_for = if Sim.below(3) == 0 { none } else { 24h * (1 + Sim.below(2)) }
  }

  if Sim.below(3) > 0 { policy.renew_before = sim.one_of([1m, 1h, 24h - 1m]) }
  policy
}

fn draw_paper(edit application: Application, document: Str) {
  reference = sim.one_of([
    "good", "good", "good", "renewed", "renewed", "dated", "brief", "brief", "bad", "lapsed", "",
  ])
  var documents = application.documents
  if reference == "" { documents.swap_remove(document) } else { documents[document] = reference }
  application = Application { ..application, documents }
}

fn draw_newcomer(rider: Str) -> Application {
  var application = samples.application(rider, sim.one_of(vehicles), document_names.join(" "))
  for _ in 0..3 { draw_paper(edit application, sim.one_of(document_names)) }
  application
}

// `latest` is what each rider filled in last, and `lines` is all that their centers have sent.
type Story {
  policy: Policy,
  run: Rehearsal,
  audit: Audit,
  latest: Map<Text, Application> = Map(),
  lines: List<Application> = [],
}

fn Story.new() -> Story {
  policy = draw_policy()
  var run = Rehearsal(policy)
  for name in check_names { run.delays[name] = 500ms * (1 + Sim.below(18)) }
  Story { policy, run, audit: Audit(policy) }
}

// Each service that's down may be silent, or give errors at any speed.
fn Story.draw_troubles(edit self) {
  @run.error_delays = Map.of(draw_some(check_names, 4), name => (name, sim.one_of([1ms, 2s, 9s])))
}

// A rider mostly sends what they sent before, with one thing changed or nothing.
fn Story.draw_application(edit self, id: Str) -> Application {
  rider = sim.one_of(["ann", "bob", "cy"])
  edit application = @latest.get_or_insert_by(rider, () => draw_newcomer(rider))
  match Sim.below(6) {
    0 => return application
    1 => {}
    2 => application.vehicle = sim.one_of(vehicles)
    else => draw_paper(edit application, sim.one_of(document_names))
  }

  if Sim.below(4) > 0 { application.id = id }
  application
}

fn Story.submit(edit self, id: Str) {
  application = @draw_application(id)
  @run.hand_in(application)
  @lines.push(application)
}

// A center sends any line again, with its documents in another order.
fn Story.resend(edit self) {
  if @lines.is_empty() { return }
  line = sim.one_of(@lines)
  documents = Map.of(line.documents.keys().reversed(), name => (name, line.documents[name]))
  @run.hand_in(Application { ..line, documents })
}

// Answers a call that has ended or was canceled, which has to count for nothing.
fn Story.send_stray_reply(edit self) {
  ended = @run.sent.filter(request => not @run.flights.any(flight => flight.request == request))
  request = ended.last() else return
  @run.reply(request.id, :judged(Judgment { has_passed: Sim.below(2) == 0 }), 1s)
}

fn Story.run_for(edit self, span: Duration) {
  @run.settle()
  @run.run_for(span)
  for round in replace(edit @run.rounds, []) { @audit.follow(round) }
  @audit.expect_records(@run.saved)
  @audit.expect_roster(@run.saved, @run.now)
}

// Ends the input. The run then has this long to finish, and has to own up to what it leaves.
fn Story.expect_run_to_end(edit self, span: Duration) {
  @run.desk.end_input(@run.now)
  @audit.note_end_of_input(@run.now)
  @run_for(span)
  expect @run.desk.is_finished() and @run.desk.unanswered() == @audit.waiting()
  expect @run.desk.unrenewed() == @audit.renewing()
}

fn Story.expect_all_answered(edit self) {
  @run_for(1h)
  expect @audit.waiting() == 0 and @run.desk.unanswered() == 0
}

// The worker is killed, and now and then the next one has another policy.
fn Story.restart(edit self) {
  if Sim.below(4) == 0 { @policy = draw_policy() }
  @run.restart(@policy)
  @audit.note_restart(@policy)
  @run.now += sim.one_of([0s, 1s, 5m, 24h])
  @run_for(0s)
}

// Only `wait` and `restart` end a round, so the others can come together in any order.
table Happening | weight: Size {
  submit        | 4
  resend        | 1
  wait          | 5
  stall         | 1
  land          | 1
  stray_reply   | 1
  go_down       | 1
  recover       | 1
  restart       | 1
}

fn Story.go_on(edit self, number: Int) {
  match sim.one_of(Happening.all.flat_map(happening => List.filled(happening.weight, happening))) {
    :submit => @submit("{number}")
    :resend => @resend()
    :wait => @run_for(sim.one_of([0s, 500ms, 2s, 10s, 30s, 5m]))
    :stall => @run.now += sim.one_of([1s, 10s, 5m, 24h])
    :land => @run.land_flights()
    :stray_reply => @send_stray_reply()
    :go_down => {
      @run.down.add(sim.one_of(check_names))
      @draw_troubles()
    }
    :recover => @run.down.clear()
    :restart => @restart()
  }
}

test "through resubmissions, restarts, expiry and outages, just the right calls are made" (
  _run: Int,
) {
  set_time_limit(120s)
  var story = Story()
  for number in 0..64 { story.go_on(number) }

  // The run ends even if a service stays down, and the next one answers whatever it left.
  story.expect_run_to_end(1h)

  story.run.down.clear()
  story.restart()
  story.expect_all_answered()
}

test "as services hang and come back under a crowd, just the right calls are made" (_run: Int) {
  set_time_limit(120s)
  var story = Story()
  for wave in 0..3 {
    story.run.down = Set.of(draw_some(check_names, 2))
    if Sim.below(3) > 0 { story.draw_troubles() }
    for i in 0..6 {
      rider = "rider {wave}.{i}"
      story.run.hand_in(samples.application(rider, sim.one_of(vehicles), document_names.join(" ")))
    }

    story.run_for(sim.one_of([10s, 35s, 1m]))
  }

  story.run.down.clear()
  story.expect_all_answered()
}

test "as delays are learned and change under a crowd, just the right calls are made" (_run: Int) {
  set_time_limit(120s)
  var story = Story()
  for wave in 0..3 {
    // Lines that move at the same pace bring a rider's turns together.
    usual = sim.one_of([50ms, 300ms, 1s])
    for name in check_names {
      story.run.delays[name] = sim.one_of([usual, usual, usual, 4s, 9s])
    }

    for i in 0..6 { story.run.hand_in(draw_newcomer("rider {wave}.{i}")) }
    story.run_for(sim.one_of([1s, 10s, 1m]))
  }

  story.expect_all_answered()
}

test "as a rider goes back and forth between papers for days, just the right keys are sent" (
  _run: Int,
) {
  set_time_limit(120s)
  var story = Story()
  for number in 0..20 {
    papers = document_names.map(name => "{name}={sim.one_of(["good", "renewed"])}")
    story.run.hand_in(samples.application("ann", "scooter", papers.join(" "), id: "{number}"))
    story.run.down = Set.of(draw_some(check_names, 4))
    story.run_for(sim.one_of([0s, 0s, 10s]))
    story.run.now += sim.one_of([0s, 0s, 12h, 24h - 1us])
    if Sim.below(3) == 0 { story.restart() }
  }
}

test "as approvals end and services change their minds for days, just the right calls are made" (
  _run: Int,
) {
  set_time_limit(120s)
  var story = Story()
  for rider in ["ann", "bob", "cy"] {
    application = samples.application(rider, sim.one_of(vehicles), document_names.join(" "))
    story.latest[rider] = application
    story.run.hand_in(application)
  }

  story.run_for(1m)
  for number in 0..24 {
    valid_until = story.run.now + sim.one_of([0s, 30s, 1h, 12h, 48h])
    match Sim.below(6) {
      0 => story.run.verdicts[sim.one_of(check_names)] = Judgment { has_passed: false }
      1 => story.run.verdicts[sim.one_of(check_names)] = Judgment { has_passed: true, valid_until }
      2 => story.run.verdicts.clear()
      else => story.go_on(number)
    }

    story.run.now += sim.one_of([0s, 0s, 1h, 12h, 24h - 30s])
    story.run_for(sim.one_of([0s, 2s, 1m]))
  }
}

test "as a crowd's renewals meet new riders and outages, just the right calls are made" (
  _run: Int,
) {
  set_time_limit(120s)
  var story = Story()
  for wave in 0..3 {
    for i in 0..4 {
      rider = "rider {wave}.{i}"
      story.run.hand_in(samples.application(rider, sim.one_of(vehicles), document_names.join(" ")))
      story.run_for(sim.one_of([0s, 1s, 35s]))
    }

    story.run.down.clear()
    story.run_for(2m)
    story.run.now += 24h
    if Sim.below(2) == 0 { story.run.down = Set.of(draw_some(check_names, 2)) }
  }
}

test "as couriers leave and come back, just the right calls are made" (_run: Int) {
  set_time_limit(120s)
  var story = Story()
  for number in 0..64 {
    if Sim.below(8) == 0 {
      story.run.leave(sim.one_of(["ann", "bob", "cy"]), sim.one_of(["9", "{number}"]))

      // A key is dated to the microsecond, and a real round takes longer than that to save.
      story.run.now += 1us
      if Sim.below(3) == 0 { story.resend() }
    } else {
      story.go_on(number)
    }
  }

  story.expect_run_to_end(1h)
}

test "as a crowd leaves in the middle of its checks and renewals, the rest get the right calls" (
  _run: Int,
) {
  set_time_limit(120s)
  var story = Story()
  riders = List.filled_by(6, i => "rider {i}")
  for number in 0..12 {
    for rider in draw_some(riders, 4) {
      story.run.hand_in(samples.application(rider, "scooter", document_names.join(" ")))
    }

    story.run_for(sim.one_of([0s, 2s, 35s, 2m]))
    story.run.down = if Sim.below(3) == 0 { Set.of(draw_some(check_names, 2)) } else { Set() }
    story.run.now += sim.one_of([1s, 24h - 30s])
    story.run_for(0s)
    for rider in draw_some(riders, 2) { story.run.leave(rider, "{number}") }
    story.run.now += 1us
  }

  story.run.down.clear()
  story.expect_all_answered()
}

test "in whatever order a courier's lines are sent again, none undoes a newer submission" (
  _run: Int,
) {
  set_time_limit(120s)
  var story = Story()
  for _ in 0..30 {
    (rider, id) = (sim.one_of(["ann", "bob"]), "{Sim.below(4)}")
    match Sim.below(8) {
      0..=2 => story.run.hand_in(samples.application(rider, "bicycle", id: id))
      3..=5 => story.run.leave(rider, id)
      6 => story.run_for(sim.one_of([0s, 30s]))
      else => story.restart()
    }

    story.run.now += 1us
  }

  story.run_for(1m)
}

// Leaves a cyclist approved, with a pass for every check. The license's is the latest.
fn approve_with_spare_passes(edit run: Rehearsal, rider: Str) {
  for id, vehicle in ["bicycle", "scooter", "bicycle"] {
    run.submit(samples.application(rider, vehicle, document_names.join(" "), id: "{id}"))
    run.run_for(1m)
  }
}

test "whatever the policy becomes, an approval isn't shortened by checks that it doesn't need" (
  _run: Int,
) {
  set_time_limit(120s)
  var run = Rehearsal(samples.policy())
  approve_with_spare_passes(edit run, "bob")
  given = run.saved.files["bob"].approval?.until else panic("he has no end")
  for hours_left in [20, 16, 12] {
    run.now = given - 1h * hours_left
    for name in ["passport", "registration", "insurance"] {
      valid_until = run.now + sim.one_of([0s, 1h, 48h])
      run.verdicts[name] = Judgment { has_passed: Sim.below(2) == 0, valid_until }
    }

    run.down = Set.of(draw_some(check_names, 2))
    run.restart(Policy { ..draw_policy(), renew_before: 23h })
    run.settle()
    run.run_for(1m)

    // A renewed approval may rest on any check.
    statuses = run.statuses()
    (before_renewal, after_it) = statuses.cut_text("renewed")
    expect not before_renewal.contains("lapsed")
    if after_it is not none { return }
    expect run.saved.files["bob"].approval is some(approval) and approval.stands(given - 1us)
  }
}

test "as policies change under approvals with spare passes, just the right calls are made" (
  _run: Int,
) {
  set_time_limit(120s)
  var story = Story {
    policy: samples.policy(),
    run: Rehearsal(samples.policy()),
    audit: Audit(samples.policy()),
  }

  for rider in ["ann", "bob"] { approve_with_spare_passes(edit story.run, rider) }
  story.run_for(0s)
  story.run.now += 700h
  for _ in 0..6 {
    for name in check_names {
      valid_until = story.run.now + sim.one_of([1h, 4h, 12h, 48h])
      story.run.verdicts[name] = Judgment { has_passed: Sim.below(3) > 0, valid_until }
    }

    story.run.down = Set.of(draw_some(check_names, 2))
    story.policy = Policy { ..draw_policy(), renew_before: 23h }
    story.restart()
    story.run_for(1m)
  }
}

test "however soon the services' results end, a run ends once its input has" (_run: Int) {
  set_time_limit(120s)
  var story = Story()
  story.run.hand_in(samples.application("ann", "scooter", document_names.join(" ")))
  story.run_for(1m)

  // By now Ann's renewal is late, if she has one.
  story.run.now += 72h
  for name in draw_some(check_names, 8) {
    story.run.lives[name] = sim.one_of([1us, 500ms, 2s, 10s])
  }

  if Sim.below(3) == 0 { story.run.down.add(sim.one_of(check_names)) }
  for rider in ["bob", "cy"] { story.run.hand_in(draw_newcomer(rider)) }
  story.run_for(sim.one_of([0s, 30s]))

  story.expect_run_to_end(story.policy.promise + 15m)
}
