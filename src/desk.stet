// All of the worker's state. It's told what has happened and what time it is, and says what should
// be done. It uses no ports, so a test can play the services and the clock. This file has the
// round, and its parts have what's done in one.
import ./agenda { Agenda }
import ./applications { Application, Departure }
import ./approvals { Approval, Grounds }
import ./cases { Case, Conditions, Purpose }
import ./checks { Reply }
import ./dossiers { CheckResult, Dossier }
import ./earlier_builds
import ./effects { Effects, Expiry, Request }
import ./ends
import ./history { Line }
import ./learning { TrackRecord }
import ./memory { File, Memory, Stage }
import ./notices { Delayed, Notice, Received, Submission }
import ./order { Rankings }
import ./policies { Policy }
import ./questions { Asking }
import ./queues { Queues }
import ./requirements { Findings }

part desk/submissions, desk/renewals, desk/calls

pub type Desk {
  policy: Policy,
  pub readonly memory: Memory,
  cases: Map<Text, Case> = Map(),
  requests: Map<Int, Request> = Map(),
  next_id: Int = 0,
  queues: Queues,
  // A run whose input is over waits for the first of these, and not for the second.
  case_reviews: Agenda = Agenda(),
  approval_reviews: Agenda = Agenda(),
  to_review: Set<Text> = Set(),
  input_ended_at: Moment? = none,
  effects: Effects = Effects {},
}
  claim @memory.is_filed_right()

  // A line keeps the place that it first came in.
  claim every method {
    every line, place in old @memory.history.places { @memory.history.places.get(line) == place }
  }

  // A reply finds its request by its id, and no id is ever given to a second request.
  claim every id, request in @requests { request.id == id and id < @next_id }
  claim every request in @effects.requests {
    request.id < @next_id
      and (not @requests.has(request.id) or identical(@requests[request.id], request))
  }
  claim every method {
    @next_id >= old @next_id and every id, request in @requests {
      id >= old @next_id or ((old @requests).get(id) is some(before) and identical(request, before))
    }
  }

// Takes up the applications that an earlier run left unanswered, and the approvals that it gave.
pub fn Desk.new(take policy: Policy, take memory: Memory) -> Desk {
  proved require memory.is_filed_right()

  queues = Queues(policy.checks)
  var desk = Desk { policy, memory, queues }
  if desk.memory.editions.last() != desk.policy.requirements {
    desk.memory.editions.push(desk.policy.requirements)
    desk.effects.editions.push(desk.policy.requirements)
  }

  for name, _ in desk.policy.checks {
    if not desk.memory.records.has(name) { desk.memory.records[name] = TrackRecord() }
  }

  for applicant in desk.memory.files.keys() {
    edit file = desk.memory.files[applicant]
    if earlier_builds.upgrade(edit file, desk.policy) { desk.effects.changed.add(applicant) }
    if file.stage is not :answered {
      desk.cases[applicant] = Case()
      desk.to_review.add(applicant)
    } else if desk.policy.renew_before is not none and file.approval is not none {
      desk.to_review.add(applicant)
    }
  }

  desk
}

// No renewal that falls due after `now` will be started.
pub fn Desk.end_input(edit self, now: Moment) {
  @input_ended_at = now
  @to_review.extend(@cases.keys())
}

// Whether this is what some applicant's own file calls for.
spec fn Desk.is_due(self, notice: Notice, now: Moment) -> Bool {
  any applicant, file in @memory.files {
    id = file.dossier.application.id
    has_renewals = @policy.renew_before is not none
    match notice {
      :delayed(to) => to.applicant == applicant and to.id == id and now >= file.due
      :renewed(to) => has_renewals and to.applicant == applicant and to.id == id
      :renewal_failed(to) => has_renewals and to.applicant == applicant and to.id == id
      :lapsed(to) => has_renewals and to.applicant == applicant
      else => notices.answer(@policy, file.dossier, now) == notice
    }
  }
}

// Whether only the files' stages, questions and approvals have changed, each change is due to be
// saved, and an application has stopped waiting only if its answer is going out.
spec fn Desk.accounts_for(self, effects: Effects, earlier: Memory, now: Moment) -> Bool {
  every applicant, before in earlier.files {
    @memory.files.get(applicant) is some(file)
      and identical(file.dossier, before.dossier)
      and file.due == before.due
      and (identical(file, before) or effects.changed.has(applicant))
      and (file.stage is not :answered
        or before.stage is :answered
        or (notices.answer(@policy, file.dossier, now) is some(answer)
          and effects.notices.has(answer)))
  }
}

// Whether nothing has been bought, made up or lost since `earlier`.
spec fn Desk.has_only_reviewed(self, earlier: Desk, now: Moment) -> Bool {
  identical(@effects.requests, earlier.effects.requests)
    and identical(@policy, earlier.policy)
    and @accounts_for(@effects, earlier.memory, now)
    and @effects.includes(earlier.effects)
    and every notice in @effects.notices {
      earlier.effects.notices.has(notice) or @is_due(notice, now)
    }
}

proof fn reviews_add_up(first: Desk, second: Desk, third: Desk, now: Moment) {
  require second.has_only_reviewed(first, now), third.has_only_reviewed(second, now)
  claim third.has_only_reviewed(first, now)
}

// Ends a round of events, and returns all that has to be done about them.
pub fn Desk.settle(edit self, now: Moment) -> Effects {
  // Each new call has its own applicant's documents and a key that's under a day old, and is the
  // request that its reply will find.
  claim every request in result.requests { request.id < old @next_id or @is_asking(request, now) }

  // Nobody gets a file, so a courier who has left costs nothing and hears nothing.
  claim every applicant, _ in @memory.files { (old @memory.files).has(applicant) }

  // No notice is made up, and no application, notice or change is lost.
  claim every notice in result.notices {
    (old @effects.notices).has(notice) or @is_due(notice, now)
  }

  claim @accounts_for(result, old @memory, now) and result.includes(old @effects)

  @to_review.extend(@case_reviews.take_due(now))
  @to_review.extend(@approval_reviews.take_due(now))
  var rankings = Rankings(), reviewed = replace(edit @to_review, Set())
  for applicant in reviewed { @review(applicant, now, edit rankings) }

  for check in @policy.checks.keys() { @review_turns(check, now, edit rankings, edit reviewed) }

  for applicant in @queues.overtaken_renewals(@cases) {
    invariant @accounts_for(@effects, old @memory, now) and @effects.includes(old @effects)
    invariant every notice in @effects.notices {
      (old @effects.notices).has(notice) or @is_due(notice, now)
    }

    @review(applicant, now, edit rankings)
  }

  for check in @policy.checks.keys() { @serve_queue(check, now) }

  replace(edit @effects, Effects {})
}

// When to call `settle` again if nothing happens first.
pub fn Desk.next_alarm(self) -> Moment? {
  ends.sooner(@case_reviews.next_alarm(), @approval_reviews.next_alarm())
}

// Whether a run whose input is over has done all that it can.
pub fn Desk.is_finished(self) -> Bool {
  @input_ended_at is not none and @requests.is_empty() and @case_reviews.is_empty()
}

pub fn Desk.unanswered(self) -> Int { @cases.size - @unrenewed() }

pub fn Desk.unrenewed(self) -> Int { @cases.count((applicant, _) => @is_answered(applicant)) }

// The case of an applicant who has been answered is a renewal.
fn Desk.is_answered(self, applicant: Str) -> Bool { @memory.files[applicant].stage is :answered }

fn Desk.review(edit self, applicant: Str, now: Moment, edit rankings: Rankings) {
  claim @has_only_reviewed(old self, now)

  @review_lapse(applicant, now)
  if not @is_answered(applicant) {
    spec before = self
    @review_application(applicant, now, edit rankings)
    proof reviews_add_up(old self, before, self, now)
  }

  if @is_answered(applicant) {
    spec before = self
    @review_renewal(applicant, now, edit rankings)

    // The prover can do without this, but then needs a long search.
    proof reviews_add_up(old self, before, self, now)
  }

  if @policy.renew_before is not none and @memory.files[applicant].approval is some(approval) {
    @approval_reviews.set(applicant, approval.next_date(@policy, now))
  }
}

fn Desk.announce(edit self, applicant: Str, stage: Stage, take notice: Notice) {
  @memory.files[applicant].stage = stage
  @effects.changed.add(applicant)
  @effects.notices.push(notice)
}
