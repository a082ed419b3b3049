// All of the worker's state. It's told what has happened and what time it is, and says what should
// be done. It uses no ports, so a test can play the services and the clock.
import ./agenda { Agenda }
import ./applications { Application, Departure }
import ./approvals { Approval, Grounds }
import ./cases { Case, Conditions, Purpose }
import ./checks { Reply }
import ./dossiers { CheckResult, Dossier }
import ./effects { Effects, Expiry, Request }
import ./history { Line }
import ./learning { TrackRecord }
import ./memory { File, Memory, Stage }
import ./notices { Delayed, Notice, Received, Submission }
import ./order { Rankings }
import ./policies { Policy }
import ./questions { Asking }
import ./queues { Queues }
import ./requirements { Findings }

pub type Desk {
  policy: Policy,
  pub readonly memory: Memory,
  cases: Map<Text, Case> = Map(),
  requests: Map<Int, Request> = Map(),
  next_id: Int = 0,
  queues: Queues,
  // A run whose input is over waits for the first of these, and not for the second.
  case_reviews: Agenda = Agenda(),
  approval_reviews: Agenda = Agenda(),
  to_review: Set<Text> = Set(),
  input_ended_at: Moment? = none,
  effects: Effects = Effects {},
}
  claim @memory.is_filed_right()

  // A line keeps the place that it first came in.
  claim every method {
    every line, place in old @memory.history.places { @memory.history.places.get(line) == place }
  }

  // A reply finds its request by its id, and no id is ever given to a second request.
  claim every id, request in @requests { request.id == id and id < @next_id }
  claim every request in @effects.requests {
    request.id < @next_id
      and (not @requests.has(request.id) or identical(@requests[request.id], request))
  }
  claim every method {
    @next_id >= old @next_id and every id, request in @requests {
      id >= old @next_id or ((old @requests).get(id) is some(before) and identical(request, before))
    }
  }

// Takes up the applications that an earlier run left unanswered, and the approvals that it gave.
pub fn Desk.new(take policy: Policy, take memory: Memory) -> Desk {
  proved require memory.is_filed_right()

  queues = Queues(policy.checks)
  var desk = Desk { policy, memory, queues }
  if desk.memory.editions.last() != desk.policy.requirements {
    desk.memory.editions.push(desk.policy.requirements)
    desk.effects.editions.push(desk.policy.requirements)
  }

  for name, _ in desk.policy.checks {
    if not desk.memory.records.has(name) { desk.memory.records[name] = TrackRecord() }
  }

  for applicant in desk.memory.files.keys() {
    // This is saved, so that no later policy changes it.
    edit file = desk.memory.files[applicant]
    if not file.is_approval_known {
      file.approval = file.last_approval(desk.policy)
      file.is_approval_known = true
      desk.effects.changed.add(applicant)
    }

    if file.stage is not :answered {
      desk.cases[applicant] = Case()
      desk.to_review.add(applicant)
    } else if desk.policy.renew_before is not none and file.approval is not none {
      desk.to_review.add(applicant)
    }
  }

  desk
}

pub fn Desk.submit(edit self, application: Application, now: Moment) {
  spec is_old = (old @memory).is_old(:submission(application.identity()))

  // An old submission is told that it was replaced, and nothing else happens.
  claim if is_old {
    replaced = Submission { id: application.id, applicant: application.applicant }
    @effects.notices == old @effects.notices + [:replaced(replaced)] and identical(self, Desk {
      ..old self,
      effects: Effects { ..old @effects, notices: @effects.notices },
    })
  }

  // Any other is acknowledged, and is on file, waiting for its answer, and due to be saved.
  claim if not is_old {
    @memory.files.get(application.applicant) is some(file)
      and file.dossier.application == application
      and file.stage is not :answered
      and @effects.changed.has(application.applicant)
      and @effects.notices.last() == :received(Received {
        id: application.id,
        applicant: application.applicant,
        answer_by: file.due,
      })
  }

  // Only a different submission from the same applicant replaces one, and its sender is told.
  claim if not is_old
      and (old @memory.files).get(application.applicant) is some(before)
      and before.stage is not :answered
      and before.dossier.application != application {
    replaced = Submission { id: before.dossier.application.id, applicant: application.applicant }
    @effects.notices[..@effects.notices.size - 1] == old @effects.notices + [:replaced(replaced)]
  } else {
    @effects.notices[..@effects.notices.size - 1] == old @effects.notices
  }

  // A submission is superseded just when another takes its place, and that's due to be saved.
  claim if not is_old
      and (old @memory.files).get(application.applicant) is some(before)
      and before.dossier.application != application {
    displaced = Line.submission(before.dossier.application.identity())
    @effects.noted == old @effects.noted + [displaced] and every line: Line {
      @memory.history.places.has(line)
        == (line == displaced or (old @memory.history.places).has(line))
    }
  } else {
    identical(@memory.history, old @memory.history)
  }

  // What was old stays old, so it can't undo this one later.
  claim every earlier: Line {
    if (old @memory).is_old(earlier) { @memory.is_old(earlier) }
  }

  // No line moves an approval's end, and a different submission stops its renewal.
  claim if not is_old and (old @memory.files).get(application.applicant) is some(before) {
    @memory.files[application.applicant].approval
      == if before.dossier.application != application and before.approval is some(approval) {
        Approval { ..approval, renewal: :stopped }
      } else {
        before.approval
      }
  }

  claim every other: Text {
    other == application.applicant
      or identical(@memory.files.get(other), (old @memory.files).get(other))
  }

  if @memory.is_old(:submission(application.identity())) {
    return @effects.notices.push(:replaced(notices.submission(application)))
  }

  applicant = application.applicant
  is_resubmission =
    @memory.files.get(applicant) is some(last) and last.dossier.application != application
  if is_resubmission { @supersede(applicant) }

  edit file = @memory.files.get_or_insert_by(applicant, () => {
    File { dossier: Dossier(application), due: now, stage: :answered, is_approval_known: true }
  })

  // A sender that repeats itself while it's waiting is acknowledged again, and its promise stands.
  if is_resubmission or file.stage is :answered {
    file.dossier.resubmit(application)
    file.due = now + @policy.promise
    file.stage = :open
    @cases.get_or_insert(applicant, Case()).start_afresh()
  }

  @effects.notices.push(:received(Received { id: application.id, applicant, answer_by: file.due }))
  @effects.changed.add(applicant)
  @to_review.add(applicant)

  // A call goes on if the documents that it was sent are still the ones on offer.
  for check, call in copy @cases[applicant].calls {
    if call is :sent(id, _)
        and not dossiers.are_current(@requests[id].inputs, application.documents) {
      @cancel(applicant, check)
    }
  }
}

// Drops the courier's file and all the work on it, unless the line is old.
pub fn Desk.leave(edit self, departure: Departure) {
  spec line = Line.departure(departure)
  spec is_old = (old @memory).is_old(line)
  spec sender = Submission { id: departure.id, applicant: departure.applicant }

  // An old departure is told that it was replaced, and nothing else happens.
  claim if is_old {
    @effects.notices == old @effects.notices + [:replaced(sender)] and identical(self, Desk {
      ..old self,
      effects: Effects { ..old @effects, notices: @effects.notices },
    })
  }

  // One that's new is remembered, and due to be saved, as coming after every submission so far.
  claim if not (old @memory.history.places).has(line) {
    not is_old
      and @memory.history.places.get(line) == @memory.history.submissions
      and @effects.noted.has(line)
  }

  // Their file is gone, which is due to be saved, and nobody else's changes.
  claim is_old or not @memory.files.has(departure.applicant)
  claim if not is_old and (old @memory.files).has(departure.applicant) {
    @effects.departed == old @effects.departed + [departure.applicant]
      and not @cases.has(departure.applicant)
  }

  claim every other: Text {
    other == departure.applicant
      or (identical(@memory.files.get(other), (old @memory.files).get(other))
        and identical(@cases.get(other), (old @cases).get(other))
        and @effects.changed.has(other) == (old @effects.changed).has(other))
  }

  // They're told `left`, after `replaced` if a submission was still waiting.
  claim if not is_old
      and (old @memory.files).get(departure.applicant) is some(before)
      and before.stage is not :answered {
    replaced = notices.submission(before.dossier.application)
    @effects.notices == old @effects.notices + [:replaced(replaced), :left(sender)]
  } else {
    is_old or @effects.notices == old @effects.notices + [:left(sender)]
  }

  // Each call that was sent for their case is canceled, and its reply will find no request.
  claim if not is_old
      and (old @memory.files).has(departure.applicant)
      and (old @cases).get(departure.applicant) is some(case) {
    every _, call in case.calls {
      if call is :sent(id, _) { @effects.canceled.has(id) and not @requests.has(id) }
    }
  }

  // What was spent stays on record.
  claim every check, before in old @memory.records {
    @memory.records.get(check) is some(record)
      and (record.calls, record.spent_cents) == (before.calls, before.spent_cents)
  }

  applicant = departure.applicant
  if @memory.is_old(:departure(departure)) {
    return @effects.notices.push(:replaced(Submission { id: departure.id, applicant }))
  }

  if @memory.files.has(applicant) {
    @supersede(applicant)
    @memory.files.swap_remove(applicant)
    if @cases.has(applicant) { @close_case(applicant) }
    @queues.void_places(applicant)
    @approval_reviews.set(applicant, none)
    @to_review.swap_remove(applicant)
    @effects.changed.swap_remove(applicant)
    @effects.departed.push(applicant)
  }

  @note_line(:departure(departure))
  @effects.notices.push(:left(Submission { id: departure.id, applicant }))
}

// Ends the submission on file, because a different one has come or its courier has left. From now
// on it can't undo a newer one.
fn Desk.supersede(edit self, applicant: Str) {
  edit file = @memory.files[applicant]
  if file.stage is not :answered {
    @effects.notices.push(:replaced(notices.submission(file.dossier.application)))
  }

  if edit file.approval is some(approval) { approval.renewal = :stopped }
  superseded = file.dossier.application.identity()
  @note_line(:submission(superseded))
}

fn Desk.note_line(edit self, take line: Line) {
  @memory.history.note(line)
  @effects.noted.push(line)
}

pub fn Desk.take_reply(edit self, id: Int, reply: Reply, took: Duration, arrived_at: Moment) {
  // A judgment is filed under the applicant, the check and the documents that it was asked for.
  claim if (old @requests).get(id) is some(request) and reply is :judged(judgment) {
    @memory.files.get(request.applicant) is some(file)
      and file.dossier.results.get(request.check)
        == CheckResult { judgment, inputs: request.inputs, at: arrived_at }
      and @effects.changed.has(request.applicant)
  }

  // No other result changes, and nor does any other check's record.
  claim @memory.files.size == (old @memory.files).size
  claim if (old @requests).get(id) is some(request) {
    (every applicant, before in old @memory.files {
      @memory.files.get(applicant) is some(file)
        and file.dossier.application == before.dossier.application
        and every check: Text {
          (reply is :judged(_) and applicant == request.applicant and check == request.check)
            or file.dossier.results.get(check) == before.dossier.results.get(check)
        }
    })
      and every check: Text {
        check == request.check
          or identical(@memory.records.get(check), (old @memory.records).get(check))
      }
  }

  // A call that brought no judgment changes no approval, and nor does one about somebody else.
  claim every applicant, before in old @memory.files {
    (reply is :judged(_)
        and (old @requests).get(id) is some(request)
        and request.applicant == applicant)
      or (@memory.files.get(applicant) is some(file) and file.approval == before.approval)
  }

  // A second reply to a call, or one to a call that was canceled, changes nothing.
  claim not @requests.has(id)
  claim (old @requests).has(id) or identical(self, old self)

  // A reply can cross with its call's cancellation.
  Request { applicant, check, inputs, .. } = @requests.swap_remove(id) else return
  @queues.note_reply(check, reply, edit @to_review)
  @memory.records[check].learn(reply, took, arrived_at, @policy.checks[check].timeout)
  edit file = @memory.files[applicant]
  had_passed = file.dossier.results.get(check) is some(last) and last.is_a_pass()
  file.dossier.record(check, inputs, reply, arrived_at)

  edit case = @cases[applicant]
  case.calls.swap_remove(check)
  if reply is :judged(_) {
    case.note_result(check, file.dossier.results[check].end(@policy.checks[check]))
    file.questions.note_answer(check, inputs)
    if edit file.approval is some(approval) {
      approval.note_answer(check, had_passed, @policy, @memory.editions, file.dossier, arrived_at)
    }
  } else {
    case.note_setback(check, arrived_at)
  }

  @effects.changed.add(applicant)
  @to_review.add(applicant)
}

// No renewal that falls due after `now` will be started.
pub fn Desk.end_input(edit self, now: Moment) {
  @input_ended_at = now
  @to_review.extend(@cases.keys())
}

spec fn Desk.is_asking(self, request: Request, now: Moment) -> Bool {
  @requests.get(request.id) == request
    and now - request.first_sent < 24h
    and @memory.files.get(request.applicant) is some(file)
    and @policy.checks.get(request.check) is some(check)
    and every name: Text {
      request.inputs.get(name)
        == if check.reads.has(name) { file.dossier.application.documents.get(name) } else { none }
    }
}

// Whether this is what some applicant's own file calls for.
spec fn Desk.is_due(self, notice: Notice, now: Moment) -> Bool {
  any applicant, file in @memory.files {
    id = file.dossier.application.id
    has_renewals = @policy.renew_before is not none
    match notice {
      :delayed(to) => to.applicant == applicant and to.id == id and now >= file.due
      :renewed(to) => has_renewals and to.applicant == applicant and to.id == id
      :renewal_failed(to) => has_renewals and to.applicant == applicant and to.id == id
      :lapsed(to) => has_renewals and to.applicant == applicant
      else => notices.answer(@policy, file.dossier, now) == notice
    }
  }
}

// Whether only the files' stages, questions and approvals have changed, each change is due to be
// saved, and an application has stopped waiting only if its answer is going out.
spec fn Desk.accounts_for(self, effects: Effects, earlier: Memory, now: Moment) -> Bool {
  every applicant, before in earlier.files {
    @memory.files.get(applicant) is some(file)
      and identical(file.dossier, before.dossier)
      and file.due == before.due
      and (identical(file, before) or effects.changed.has(applicant))
      and (file.stage is not :answered
        or before.stage is :answered
        or (notices.answer(@policy, file.dossier, now) is some(answer)
          and effects.notices.has(answer)))
  }
}

// Whether nothing has been bought, made up or lost since `earlier`.
spec fn Desk.has_only_reviewed(self, earlier: Desk, now: Moment) -> Bool {
  identical(@effects.requests, earlier.effects.requests)
    and identical(@policy, earlier.policy)
    and @accounts_for(@effects, earlier.memory, now)
    and @effects.includes(earlier.effects)
    and every notice in @effects.notices {
      earlier.effects.notices.has(notice) or @is_due(notice, now)
    }
}

// Whether only the calls and their records have changed since `earlier`.
spec fn Desk.has_only_planned(self, earlier: Desk) -> Bool {
  identical(@effects, Effects {
    ..earlier.effects,
    canceled: @effects.canceled,
    expiries: @effects.expiries,
  })
    and identical(@policy, earlier.policy)
    and identical(@memory.files, earlier.memory.files)
}

// Ends a round of events, and returns all that has to be done about them.
pub fn Desk.settle(edit self, now: Moment) -> Effects {
  // Each new call has its own applicant's documents and a key that's under a day old, and is the
  // request that its reply will find.
  claim every request in result.requests { request.id < old @next_id or @is_asking(request, now) }

  // Nobody gets a file, so a courier who has left costs nothing and hears nothing.
  claim every applicant, _ in @memory.files { (old @memory.files).has(applicant) }

  // No notice is made up, and no application, notice or change is lost.
  claim every notice in result.notices {
    (old @effects.notices).has(notice) or @is_due(notice, now)
  }

  claim @accounts_for(result, old @memory, now) and result.includes(old @effects)

  @to_review.extend(@case_reviews.take_due(now))
  @to_review.extend(@approval_reviews.take_due(now))
  var rankings = Rankings(), reviewed = replace(edit @to_review, Set())
  for applicant in reviewed { @review(applicant, now, edit rankings) }

  for check in @policy.checks.keys() { @review_turns(check, now, edit rankings, edit reviewed) }

  for applicant in @queues.overtaken_renewals(@cases) {
    invariant @accounts_for(@effects, old @memory, now) and @effects.includes(old @effects)
    invariant every notice in @effects.notices {
      (old @effects.notices).has(notice) or @is_due(notice, now)
    }

    @review(applicant, now, edit rankings)
  }

  for check in @policy.checks.keys() {
    invariant every request in @effects.requests {
      request.id < old @next_id or @is_asking(request, now)
    }

    @serve_queue(check, now)
  }

  replace(edit @effects, Effects {})
}

// When to call `settle` again if nothing happens first.
pub fn Desk.next_alarm(self) -> Moment? {
  approvals.sooner(@case_reviews.next_alarm(), @approval_reviews.next_alarm())
}

// Whether a run whose input is over has done all that it can.
pub fn Desk.is_finished(self) -> Bool {
  @input_ended_at is not none and @requests.is_empty() and @case_reviews.is_empty()
}

pub fn Desk.unanswered(self) -> Int { @cases.size - @unrenewed() }

pub fn Desk.unrenewed(self) -> Int { @cases.count((applicant, _) => @is_answered(applicant)) }

// The case of an applicant who has been answered is a renewal.
fn Desk.is_answered(self, applicant: Str) -> Bool { @memory.files[applicant].stage is :answered }

fn Desk.review(edit self, applicant: Str, now: Moment, edit rankings: Rankings) {
  claim @has_only_reviewed(old self, now)

  @review_lapse(applicant, now)
  if not @is_answered(applicant) { @review_application(applicant, now, edit rankings) }
  if @is_answered(applicant) { @review_renewal(applicant, now, edit rankings) }
  if @policy.renew_before is not none and @memory.files[applicant].approval is some(approval) {
    @approval_reviews.set(applicant, approval.next_date(@policy, now))
  }
}

fn Desk.review_lapse(edit self, applicant: Str, now: Moment) {
  claim @has_only_reviewed(old self, now)

  // An approval's end is announced once it has come, and only once, if the policy has renewals.
  claim if (old @memory.files)[applicant].approval is some(before)
      and before.until is some(end)
      and end <= now
      and not before.has_lapsed
      and @policy.renew_before is not none {
    @effects.notices == old @effects.notices + [:lapsed(Submission { id: before.id, applicant })]
      and @memory.files[applicant].approval == Approval { ..before, has_lapsed: true }
  } else {
    @effects.notices == old @effects.notices
  }

  edit approval = @memory.files[applicant].approval else return
  if @policy.renew_before is none or approval.has_lapsed or approval.stands(now) { return }

  approval.has_lapsed = true
  @effects.changed.add(applicant)
  @effects.notices.push(:lapsed(Submission { id: approval.id, applicant }))
}

fn Desk.review_application(edit self, applicant: Str, now: Moment, edit rankings: Rankings) {
  claim @has_only_reviewed(old self, now)

  edit file = @memory.files[applicant]
  if notices.answer(@policy, file.dossier, now) is some(answer) {
    if answer is :approved(to) {
      grounds = Grounds(@policy, @memory.editions, file.dossier)
      file.approval = Approval(file.dossier.application, to.until, grounds).after(file.approval)
    }

    @cases[applicant].start_afresh()
    return @announce(applicant, :answered, answer)
  }

  findings = file.dossier.findings(@policy.checks, now)
  due = file.due
  if file.stage is :open and now >= due {
    waiting_for = requirements.open_checks(@policy.requirements, findings)
    delayed = Delayed { id: file.dossier.application.id, applicant, waiting_for }
    @announce(applicant, :delayed, :delayed(delayed))
  }

  @take_step(applicant, findings, due, now, edit rankings)
}

// A renewal takes over the calls that were sent for the answer before it, and may be followed by
// another at once. If none is due, the case is closed.
fn Desk.review_renewal(edit self, applicant: Str, now: Moment, edit rankings: Rankings) {
  require @is_answered(applicant)
  claim @has_only_reviewed(old self, now)

  while @memory.files[applicant].approval is some(approval)
      and approval.to_outlast(@policy, min(now, @input_ended_at else now)) is some(end) {
    invariant @has_only_reviewed(old self, now) and @is_answered(applicant)

    counted = @memory.files[applicant].dossier.outlasting(end, @policy.checks, now)
    answer = notices.renewal_answer(@policy, counted, approval.until, now) else {
      if not @cases.has(applicant) { @cases[applicant] = Case() }

      // It has no promise, so it goes as an application does once its promised time has come.
      return @take_step(applicant, counted.findings(@policy.checks, now), now, now, edit rankings)
    }

    @memory.files[applicant].approval = if answer is :renewed(to) {
      grounds = Grounds(@policy, @memory.editions, @memory.files[applicant].dossier)
      Approval(counted.application, to.until, grounds)
    } else {
      Approval { ..approval, renewal: :failed }
    }

    @announce(applicant, :answered, answer)
    if edit @cases.get(applicant) is some(case) { case.forget_results() }
  }

  if @cases.has(applicant) { @close_case(applicant) }
}

fn Desk.close_case(edit self, applicant: Str) {
  claim @has_only_planned(old self)
  claim every _, call in (old @cases)[applicant].calls {
    if call is :sent(id, _) { @effects.canceled.has(id) and not @requests.has(id) }
  }

  checks = @cases[applicant].calls.keys()
  for i, check in checks {
    invariant @cases.has(applicant) and every name, call in (old @cases)[applicant].calls {
      if call is :sent(id, _) {
        (@effects.canceled.has(id) and not @requests.has(id))
          or (not checks[..i].has(name) and @cases[applicant].calls.get(name) == call)
      }
    }

    @cancel(applicant, check)
  }

  @cases.swap_remove(applicant)
  @case_reviews.set(applicant, none)
  @queues.watch(applicant, [])
}

fn Desk.take_step(
  edit self,
  applicant: Str,
  findings: Findings,
  due: Moment,
  now: Moment,
  edit rankings: Rankings,
) {
  claim @has_only_planned(old self)

  for check in @cases[applicant].note_expiries(findings, @policy, now) {
    @effects.expiries.push(Expiry { applicant, check })
  }

  purpose = if @is_answered(applicant) { Purpose.renewal } else { :application }
  conditions = Conditions {
    policy: @policy,
    records: @memory.records,
    stuck: @queues.stuck_checks(purpose),
    now,
    is_input_over: @input_ended_at is not none,
  }

  step = @cases[applicant].next_step(findings, due, conditions, edit rankings)
  for check in step.cancel { @cancel(applicant, check) }
  for check in step.start {
    @cases[applicant].calls[check] = :queued(purpose)
    @queues.join(check, applicant, purpose)
  }

  @case_reviews.set(applicant, step.review_at)
  @queues.watch(applicant, step.watch)
}

// A call may have joined its queue before the delays were known. So each that's about to be sent
// goes by a plan from this round, which may have it give up its turn.
fn Desk.review_turns(
  edit self,
  check: Str,
  now: Moment,
  edit rankings: Rankings,
  edit reviewed: Set<Text>,
) {
  claim @has_only_reviewed(old self, now)

  var walk = @queues.walk(check)
  loop {
    applicant = @queues.find_next_up(edit walk, @cases, each => {
      not reviewed.has(each) and @is_in_doubt(each, check, now)
    }) else return

    reviewed.add(applicant)
    @review(applicant, now, edit rankings)
  }
}

// Whether what has been learned could hold back a call that's queued.
fn Desk.is_in_doubt(self, applicant: Str, check: Str, now: Moment) -> Bool {
  now < @memory.files[applicant].due
    and (@cases[applicant].calls.size > 1
      or @memory.records[check].is_too_slow(@policy.checks[check].timeout, @policy.promise))
}

fn Desk.announce(edit self, applicant: Str, stage: Stage, take notice: Notice) {
  @memory.files[applicant].stage = stage
  @effects.changed.add(applicant)
  @effects.notices.push(notice)
}

fn Desk.cancel(edit self, applicant: Str, check: Str) {
  if @cases[applicant].calls.swap_remove(check) is some(:sent(id, _)) {
    @requests.swap_remove(id)
    @queues.note_cancel(check)
    @memory.records[check].count_cancel()
    @effects.canceled.push(id)
  }
}

fn Desk.serve_queue(edit self, name: Str, now: Moment) {
  claim identical(@effects.notices, old @effects.notices) and identical(@policy, old @policy)
  claim every applicant in old @effects.changed { @effects.changed.has(applicant) }

  // Only a file's questions change, and they're due to be saved.
  claim every applicant, before in old @memory.files {
    @memory.files.get(applicant) is some(file)
      and identical(file, File { ..before, questions: file.questions })
      and (identical(file, before) or @effects.changed.has(applicant))
  }

  claim every id, _ in old @requests { @requests.has(id) }
  claim every request in @effects.requests {
    (any earlier in old @effects.requests { identical(earlier, request) })
      or @is_asking(request, now)
  }

  check = @policy.checks[name]
  while @queues.take_turn(name, @cases) is some(applicant) {
    edit file = @memory.files[applicant]
    inputs = check.inputs(file.dossier.application.documents)
    Asking { replaces, first_sent, .. } =
      file.questions.ask(name, inputs, file.dossier.last_answered(name), now)
    request = Request { id: @next_id, applicant, check: name, inputs, replaces, first_sent }

    @next_id += 1
    @cases[applicant].calls[name] = :sent(request.id, now)
    @memory.records[name].count_call(check.price)
    @requests[request.id] = request
    @effects.changed.add(applicant)
    @effects.requests.push(request)
  }
}
