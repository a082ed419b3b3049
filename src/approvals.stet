// An approval, and how long it lasts.
import bytes { Bytes }
import ./applications { Application }
import ./dossiers { Dossier }
import ./ends { is_before, later, sooner }
import ./policies { Policy }
import ./requirements { Alternative, Requirement }

// A renewal is `to_come` even while it's under way. A resubmission has it `stopped`.
pub type Renewal = to_come | failed | stopped

// The requirements that workers have run under, with one more for each change. The last are the
// current ones. Approvals share them, since a policy can have hundreds of alternatives.
pub type Editions = List<List<Requirement>>

// The end of each check's pass.
type Passes = Map<Text, Moment?>

// What an approval rests on, which no change of policy alters.
pub type Grounds { edition: Int, passes: Passes }
pub Grounds is Bytes

pub fn Grounds.new(policy: Policy, editions: Editions, dossier: Dossier) -> Grounds {
  // It has each pass on file, for just as long as that lasts.
  claim result.edition == editions.size - 1
  claim every name: Text, at: Moment {
    lasts(result.passes, name, at) == has_pass(name, policy, dossier, at)
  }

  Grounds { edition: editions.size - 1, passes: passes_on_file(policy, dossier) }
}

// Each of these returns the first moment, from `from` on, at which its passes won't do.

pub fn Grounds.end_for_check(self, check: Str, from: Moment) -> Moment? {
  end_of_pass(check, @passes, from)
}

pub fn Grounds.end_for(self, requirements: [Requirement], vehicle: Str, from: Moment) -> Moment? {
  end_of(requirements, @passes, vehicle, from)
}

// It outlasts its submission and its results, which a resubmission may replace. `given_until` is
// the end that it was announced with, and `until` is sooner if an answer has brought it forward.
// `has_lapsed` is whether that end has been announced. An earlier build's has no `grounds`.
pub data Approval {
  id: Text,
  vehicle: Text,
  given_until: Moment?,
  until: Moment?,
  renewal: Renewal = :to_come,
  has_lapsed: Bool = false,
  grounds: Grounds? = none,
}

pub Approval is Bytes

pub fn Approval.new(application: Application, until: Moment?, take grounds: Grounds?) -> Approval {
  Approval { id: application.id, vehicle: application.vehicle, given_until: until, until, grounds }
}

// A line that's only repeated, and is given the same end, doesn't have its renewal fail twice.
pub fn Approval.after(take self, last: Approval?) -> Approval {
  has_failed = last is some(before) and before.renewal is :failed and before.until == @until
  Approval { ..self, renewal: if has_failed { :failed } else { :to_come } }
}

pub fn Approval.stands(self, now: Moment) -> Bool {
  claim result == (not @has_lapsed and (@until is none or (@until is some(end) and now < end)))

  not @has_lapsed and is_before(now, @until)
}

fn Approval.renewal_date(self, policy: Policy) -> Moment? {
  if @renewal is :to_come { (try @given_until) - (try policy.renew_before) } else { none }
}

// Returns the time that a renewal has to outlast, if one is due by `now`.
pub fn Approval.to_outlast(self, policy: Policy, now: Moment) -> Moment? {
  if is_before(now, @renewal_date(policy)) { none } else { @given_until }
}

// When the clock alone will next call for something to be done.
pub fn Approval.next_date(self, policy: Policy, now: Moment) -> Moment? {
  [@renewal_date(policy), @until].filter_map(date => date).filter(date => date > now).min()
}

// An approval that has ended, or isn't to be renewed, is left alone.
pub fn Approval.heeds_answers(self, at: Moment) -> Bool { @renewal is :to_come and @stands(at) }

// What holds of any approval, with or without grounds, once an answer has arrived `at` that time.
pub spec fn Approval.follows_fairly(
  self,
  before: Approval,
  policy: Policy,
  editions: Editions,
  dossier: Dossier,
  at: Moment,
) -> Bool {
  identical(self, Approval { ..before, until: @until, grounds: @grounds })
    // One that has ended, or isn't to be renewed, keeps its end.
    and ((@renewal is :to_come and before.stands(at)) or @until == before.until)
    // No answer takes it past the end that it was given.
    and (every time: Moment {
      if at <= time and not before.stands(time) and @stands(time) {
        is_before(time, @given_until)
          and (is_covered(policy, dossier, time) or @is_grounded(editions, time))
      }
    })
    // Nor does one end it while the passes on file will do.
    and (every time: Moment {
      if at <= time
          and before.stands(time)
          and is_before(time, @given_until)
          and is_covered(policy, dossier, time) {
        @stands(time)
      }
    })
}

// Follows a check's answer, which arrived `at` that time and is now in the dossier.
pub fn Approval.note_answer(
  edit self,
  check: Str,
  policy: Policy,
  editions: Editions,
  dossier: Dossier,
  at: Moment,
) {
  require @grounds is not none
  claim @follows_fairly(old self, policy, editions, dossier, at)

  // It doesn't end while its other passes will do, whatever the policy now asks.
  claim every time: Moment {
    if at <= time
        and (old self).stands(time)
        and is_before(time, @given_until)
        and old @grounds is some(grounds)
        and editions.get(grounds.edition) is some(requirements)
        and (every requirement in requirements {
          any way in requirement.any_of {
            not way.checks.has(check) and meets(grounds.passes, way, @vehicle, time)
          }
        }) {
      @stands(time)
    }
  }

  // It then stands only while it has grounds to, which have the new result in place of the old.
  claim every time: Moment {
    if @renewal is :to_come and at <= time and @stands(time) and old @grounds is some(before) {
      is_covered(policy, dossier, time)
        or (@is_grounded(editions, time)
          and @grounds is some(grounds)
          and grounds.edition == before.edition
          and every name: Text {
            lasts(grounds.passes, name, time)
              == if name == check {
                has_pass(check, policy, dossier, time)
              } else {
                lasts(before.passes, name, time)
              }
          })
    }
  }

  if not @heeds_answers(at) { return }

  current = Grounds(policy, editions, dossier)
  @follow_grounds(check, current, editions, at)
  @go_over_if_longer(current, policy, dossier.application.vehicle, at)
}

// Puts a check's `current` result in place of the old, and goes by the requirements that it was
// given under.
fn Approval.follow_grounds(
  edit self,
  check: Str,
  current: Grounds,
  editions: Editions,
  at: Moment,
) {
  edit grounds = @grounds else panic("note_answer requires them")
  grounds.passes.swap_remove(check)
  if current.passes.get(check) is some(end) { grounds.passes[check] = end }
  @until = sooner(@given_until, grounds.end_for(editions[grounds.edition], @vehicle, at))
}

// It rests on the `current` policy and passes from now on, if they have it last longer.
pub fn Approval.go_over_if_longer(
  edit self,
  take current: Grounds,
  policy: Policy,
  vehicle: Str,
  at: Moment,
) {
  end = sooner(@given_until, current.end_for(policy.requirements, vehicle, at))
  if @until is some(own_end) and is_before(own_end, end) {
    @until = end
    @grounds = current
  }
}

pub spec fn has_pass(name: Str, policy: Policy, dossier: Dossier, at: Moment) -> Bool {
  policy.checks.get(name) is some(check) and dossier.has_pass(name, check, at)
}

pub spec fn is_way_met(way: Alternative, policy: Policy, dossier: Dossier, at: Moment) -> Bool {
  way.allows(dossier.application.vehicle)
    and every name in way.checks { has_pass(name, policy, dossier, at) }
}

// Whether the passes on file still meet every requirement `at` that time.
pub spec fn is_covered(policy: Policy, dossier: Dossier, at: Moment) -> Bool {
  every requirement in policy.requirements {
    any way in requirement.any_of { is_way_met(way, policy, dossier, at) }
  }
}

spec fn lasts(passes: Passes, name: Str, at: Moment) -> Bool {
  passes.get(name) is some(end) and is_before(at, end)
}

spec fn meets(passes: Passes, way: Alternative, vehicle: Str, at: Moment) -> Bool {
  way.allows(vehicle) and every name in way.checks { lasts(passes, name, at) }
}

// Whether its passes still meet every requirement that it was given under.
spec fn Approval.is_grounded(self, editions: Editions, at: Moment) -> Bool {
  @grounds is some(grounds)
    and editions.get(grounds.edition) is some(requirements)
    and every requirement in requirements {
      any way in requirement.any_of { meets(grounds.passes, way, @vehicle, at) }
    }
}

fn passes_on_file(policy: Policy, dossier: Dossier) -> Passes {
  claim every name: Text, at: Moment {
    lasts(result, name, at) == has_pass(name, policy, dossier, at)
  }

  var passes = Passes()
  for name, check in policy.checks {
    invariant every other, _ in passes { not _rest.has(other) }
    invariant every other: Text, at: Moment {
      _rest.has(other) or lasts(passes, other, at) == has_pass(other, policy, dossier, at)
    }

    if dossier.pass(name, check) is some(pass) { passes[name] = pass.end(check) }
  }

  passes
}

// Each of these returns the first moment, from `from` on, at which the passes won't do.

fn end_of_pass(name: Str, passes: Passes, from: Moment) -> Moment? {
  claim every at: Moment {
    is_before(at, result) == (at < from or lasts(passes, name, at))
  }

  end = passes.get(name) else return from
  later(from, end)
}

fn end_of_way(way: Alternative, passes: Passes, vehicle: Str, from: Moment) -> Moment? {
  claim every at: Moment {
    if from <= at { is_before(at, result) == meets(passes, way, vehicle, at) }
  }

  if not way.allows(vehicle) { return from }

  var end: Moment? = none
  for name in way.checks { end = sooner(end, end_of_pass(name, passes, from)) }

  end
}

fn end_of_requirement(
  requirement: Requirement,
  passes: Passes,
  vehicle: Str,
  from: Moment,
) -> Moment? {
  claim every at: Moment {
    is_before(at, result)
      == (at < from or any way in requirement.any_of { meets(passes, way, vehicle, at) })
  }

  var end: Moment? = from
  for way in requirement.any_of { end = later(end, end_of_way(way, passes, vehicle, from)) }

  end
}

fn end_of(requirements: [Requirement], passes: Passes, vehicle: Str, from: Moment) -> Moment? {
  claim every at: Moment {
    is_before(at, result)
      == (at < from or every requirement in requirements {
        any way in requirement.any_of { meets(passes, way, vehicle, at) }
      })
  }

  var end: Moment? = none
  for requirement in requirements {
    end = sooner(end, end_of_requirement(requirement, passes, vehicle, from))
  }

  end
}

pub fn end_of_passes(policy: Policy, dossier: Dossier, from: Moment) -> Moment? {
  claim every at: Moment {
    is_before(at, result) == (at < from or is_covered(policy, dossier, at))
  }

  end_of(policy.requirements, passes_on_file(policy, dossier), dossier.application.vehicle, from)
}
