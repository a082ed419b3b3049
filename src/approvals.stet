// An approval, and how long it lasts. An end is a `Moment?`, which is none if it never comes.
import bytes { Bytes }
import ./applications { Application }
import ./dossiers { Dossier }
import ./policies { Policy }
import ./requirements { Alternative, Requirement }

// A renewal is `to_come` even while it's under way. A resubmission has it `stopped`.
pub type Renewal = to_come | failed | stopped

// It outlasts its submission and its results, which a resubmission may replace. `given_until` is
// the end that it was announced with, and `until` is sooner if an answer has brought it forward.
// `has_lapsed` is whether that end has been announced.
pub data Approval {
  id: Text,
  vehicle: Text,
  given_until: Moment?,
  until: Moment?,
  renewal: Renewal = :to_come,
  has_lapsed: Bool = false,
}

pub Approval is Bytes

pub fn Approval.new(application: Application, until: Moment?) -> Approval {
  Approval { id: application.id, vehicle: application.vehicle, given_until: until, until }
}

// A line that's only repeated, and is given the same end, doesn't have its renewal fail twice.
pub fn Approval.after(last: Approval?, application: Application, until: Moment?) -> Approval {
  has_failed = last is some(before) and before.renewal is :failed and before.until == until
  Approval { ..Approval(application, until), renewal: if has_failed { :failed } else { :to_come } }
}

// Returns the approval that the passes on file add up to, even if it has ended.
pub fn from_passes(policy: Policy, dossier: Dossier) -> Approval? {
  until = end_of_passes(policy, dossier, Moment.epoch())
  if until == Moment.epoch() { none } else { Approval(dossier.application, until) }
}

pub fn Approval.stands(self, now: Moment) -> Bool {
  claim result == (not @has_lapsed and (@until is none or (@until is some(end) and now < end)))

  not @has_lapsed and is_before(now, @until)
}

fn Approval.renewal_date(self, policy: Policy) -> Moment? {
  if @renewal is :to_come { (try @given_until) - (try policy.renew_before) } else { none }
}

// Returns the time that a renewal has to outlast, if one is due by `now`.
pub fn Approval.to_outlast(self, policy: Policy, now: Moment) -> Moment? {
  if is_before(now, @renewal_date(policy)) { none } else { @given_until }
}

// When the clock alone will next call for something to be done.
pub fn Approval.next_date(self, policy: Policy, now: Moment) -> Moment? {
  [@renewal_date(policy), @until].filter_map(date => date).filter(date => date > now).min()
}

// Follows a check's answer, which arrived `at` that time and is now in the dossier.
pub fn Approval.note_answer(
  edit self,
  check: Str,
  replaced_a_pass: Bool,
  policy: Policy,
  dossier: Dossier,
  at: Moment,
) {
  claim identical(self, Approval { ..old self, until: @until })

  // An approval that has ended, or isn't to be renewed, is left alone.
  claim if @renewal is not :to_come or not (old self).stands(at) { @until == old @until }

  // No answer takes it past the end that it was given, or ends it while the passes on file will do.
  claim every time: Moment {
    if at <= time and not (old self).stands(time) and @stands(time) {
      is_before(time, @given_until) and is_covered(policy, dossier, time)
    }
  }

  claim every time: Moment {
    if at <= time
        and (old self).stands(time)
        and is_before(time, @given_until)
        and is_covered(policy, dossier, time) {
      @stands(time)
    }
  }

  // Once a pass is replaced, it stands only while the new result does, or the passes on file.
  claim every time: Moment {
    if replaced_a_pass and @renewal is :to_come and at <= time and @stands(time) {
      has_pass(check, policy, dossier, time) or is_covered(policy, dossier, time)
    }
  }

  if @renewal is not :to_come or not @stands(at) { return }

  // The policy may have changed, so that the passes on file didn't meet it before this answer
  // either. So the end comes forward only as far as the answer itself accounts for.
  if replaced_a_pass {
    @until = sooner(@until, end_of_pass(check, policy, dossier, at))
  }

  @until = later(@until, sooner(@given_until, end_of_passes(policy, dossier, at)))
}

pub fn is_before(at: Moment, end: Moment?) -> Bool { not (end is some(last) and last <= at) }

pub fn sooner(a: Moment?, b: Moment?) -> Moment? {
  first = a else return b
  min(first, b else first)
}

fn later(a: Moment?, b: Moment?) -> Moment? { max(try a, try b) }

spec fn has_pass(name: Str, policy: Policy, dossier: Dossier, at: Moment) -> Bool {
  policy.checks.get(name) is some(check) and dossier.has_pass(name, check, at)
}

spec fn is_way_met(way: Alternative, policy: Policy, dossier: Dossier, at: Moment) -> Bool {
  way.allows(dossier.application.vehicle)
    and every name in way.checks { has_pass(name, policy, dossier, at) }
}

// Whether the passes on file still meet every requirement `at` that time.
pub spec fn is_covered(policy: Policy, dossier: Dossier, at: Moment) -> Bool {
  every requirement in policy.requirements {
    any way in requirement.any_of { is_way_met(way, policy, dossier, at) }
  }
}

// Each of these returns the first moment, from `from` on, at which the passes on file won't do.

fn end_of_pass(name: Str, policy: Policy, dossier: Dossier, from: Moment) -> Moment? {
  claim every at: Moment {
    is_before(at, result) == (at < from or has_pass(name, policy, dossier, at))
  }

  check = policy.checks[name]
  pass = dossier.pass(name, check) else return from
  later(from, sooner(pass.judgment.valid_until, check.valid_for.map(span => pass.at + span)))
}

fn end_of_way(way: Alternative, policy: Policy, dossier: Dossier, from: Moment) -> Moment? {
  claim every at: Moment {
    if from <= at {
      is_before(at, result) == is_way_met(way, policy, dossier, at)
    }
  }

  if not way.allows(dossier.application.vehicle) { return from }

  var end: Moment? = none
  for name in way.checks { end = sooner(end, end_of_pass(name, policy, dossier, from)) }

  end
}

fn end_of_requirement(
  requirement: Requirement,
  policy: Policy,
  dossier: Dossier,
  from: Moment,
) -> Moment? {
  claim every at: Moment {
    is_before(at, result)
      == (at < from or any way in requirement.any_of { is_way_met(way, policy, dossier, at) })
  }

  var end: Moment? = from
  for way in requirement.any_of { end = later(end, end_of_way(way, policy, dossier, from)) }

  end
}

pub fn end_of_passes(policy: Policy, dossier: Dossier, from: Moment) -> Moment? {
  claim every at: Moment {
    is_before(at, result) == (at < from or is_covered(policy, dossier, at))
  }

  var end: Moment? = none
  for requirement in policy.requirements {
    end = sooner(end, end_of_requirement(requirement, policy, dossier, from))
  }

  end
}
