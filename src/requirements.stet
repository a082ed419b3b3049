// Who qualifies. An applicant has to meet every requirement, each by any one of its alternatives.
// Nothing here knows about prices, delays or the order of the checks.
import bytes { Bytes }
import json { Json }

part proofs/requirements

// One way to meet a requirement: ride one of `vehicles`, and pass all of `checks`. If no vehicles
// are listed, any will do.
pub data Alternative { vehicles: List<Text> = [], checks: List<Text> = [] }
pub Alternative is Json

pub data Requirement { name: Text, any_of: List<Alternative> }
pub Requirement is Json
pub Requirement is Bytes

// What's known of an applicant so far. A check that's in neither set could still go either way.
pub data Findings { vehicle: Text, passed: Set<Text> = Set(), failed: Set<Text> = Set() }

pub type Verdict = approved | needs_fix | undecided

// The definition of qualifying, for someone who would pass exactly the checks in `passing`.
pub spec fn qualifies(requirements: [Requirement], vehicle: Str, passing: [Text]) -> Bool {
  every requirement in requirements {
    any way in requirement.any_of {
      (way.vehicles.size == 0 or way.vehicles.has(vehicle))
        and every check in way.checks { passing.has(check) }
    }
  }
}

// Whether these findings could have come from someone who would pass exactly those checks.
pub spec fn could_be(findings: Findings, passing: [Text]) -> Bool {
  (every check in findings.passed { passing.has(check) })
    and (every check in findings.failed { not passing.has(check) })
}

pub spec fn is_consistent(findings: Findings) -> Bool {
  every check in findings.passed { not findings.failed.has(check) }
}

// The checks that someone would pass, if they were all run.
pub spec data Outcome { passing: List<Text> }

// Whether these findings could have come from someone who qualifies, but only thanks to `check`.
pub spec fn hinges_on(
  requirements: [Requirement],
  findings: Findings,
  passing: [Text],
  check: Str,
) -> Bool {
  could_be(findings, passing)
    and qualifies(requirements, findings.vehicle, passing)
    and not qualifies(requirements, findings.vehicle, passing.filter(other => other != check))
}

pub fn Alternative.allows(self, vehicle: Str) -> Bool {
  @vehicles.is_empty() or @vehicles.has(vehicle)
}

pub fn Alternative.is_met(self, findings: Findings) -> Bool {
  @allows(findings.vehicle) and @checks.all(check => findings.passed.has(check))
}

pub fn Alternative.is_possible(self, findings: Findings) -> Bool {
  @allows(findings.vehicle) and not @checks.any(check => findings.failed.has(check))
}

pub fn Requirement.names(self, check: Str) -> Bool { @any_of.any(way => way.checks.has(check)) }

pub fn Requirement.is_met(self, findings: Findings) -> Bool {
  @any_of.any(way => way.is_met(findings))
}

pub fn Requirement.is_possible(self, findings: Findings) -> Bool {
  @any_of.any(way => way.is_possible(findings))
}

pub fn verdict(requirements: [Requirement], findings: Findings) -> Verdict {
  // Whichever checks happen to have been run, a verdict is the one that all of them would give.
  claim every passing: List<Text> {
    if could_be(findings, passing) {
      match result {
        :approved => qualifies(requirements, findings.vehicle, passing)
        :needs_fix => not qualifies(requirements, findings.vehicle, passing)
        :undecided => true
      }
    }
  }

  // There's no verdict only while some check's result is unknown.
  claim if result is :undecided {
    any requirement in requirements {
      any way in requirement.any_of {
        any check in way.checks {
          not findings.passed.has(check) and not findings.failed.has(check)
        }
      }
    }
  }

  if requirements.all(requirement => requirement.is_met(findings)) { return :approved }
  if requirements.all(requirement => requirement.is_possible(findings)) { return :undecided }
  :needs_fix
}

// Whether this alternative would be met if those in `failing` were the only checks still to fail.
fn Alternative.survives(self, findings: Findings, failing: [Text]) -> Bool {
  @is_possible(findings) and not @checks.any(check => failing.has(check))
}

fn Requirement.survives(self, findings: Findings, failing: [Text]) -> Bool {
  @any_of.any(way => way.survives(findings, failing))
}

// Whether some of the checks in `failing` could rule out all the `rivals`, and leave the applicant
// qualified. It supposes that they all fail, and lets one pass only where a requirement needs it,
// so it branches only on requirements that share checks with the rivals.
fn can_rule_out(
  rivals: [Alternative],
  requirements: [Requirement],
  findings: Findings,
  failing: [Text],
) -> Bool {
  decreases failing.size
  claim terminates
  claim if result {
    any failures: List<Text> {
      (every check in failures { failing.has(check) })
        and (every way in rivals { not way.survives(findings, failures) })
        and (every requirement in requirements { requirement.survives(findings, failures) })
    }
  }

  claim every passing: List<Text> {
    if could_be(findings, passing)
        and qualifies(requirements, findings.vehicle, passing)
        and rules_out(rivals, failing, passing) {
      result
    }
  }

  if rivals.any(way => way.survives(findings, failing)) { return false }
  unmet = requirements.first_where(each => not each.survives(findings, failing)) else return true
  for i, way in unmet.any_of {
    invariant every passing: List<Text> {
      if could_be(findings, passing)
          and qualifies(requirements, findings.vehicle, passing)
          and rules_out(rivals, failing, passing) {
        every tried in unmet.any_of[..i] { not tried.is_met_by(findings.vehicle, passing) }
      }
    }

    if not way.is_possible(findings) { continue }
    fewer = failing.filter(check => not way.checks.has(check))
    prove every passing: List<Text> {
      if rules_out(rivals, failing, passing) and way.is_met_by(findings.vehicle, passing) {
        rules_out(rivals, fewer, passing)
      }
    }

    if can_rule_out(rivals, requirements, findings, fewer) { return true }
  }

  false
}

// Whether an applicant who qualifies could have `check` to thank for meeting this requirement.
fn Requirement.could_hinge_on(
  self,
  check: Str,
  requirements: [Requirement],
  findings: Findings,
) -> Bool {
  claim if result {
    any failures: List<Text> { @is_left_to(check, requirements, findings, failures) }
  }

  claim every passing: List<Text> {
    if not result
        and could_be(findings, passing)
        and qualifies(requirements, findings.vehicle, passing)
        and (any way in @any_of { way.is_met_by(findings.vehicle, passing) }) {
      any way in @any_of {
        way.is_met_by(findings.vehicle, passing) and not way.checks.has(check)
      }
    }
  }

  if not @any_of.any(way => way.checks.has(check) and way.is_possible(findings)) { return false }

  rivals = @any_of.filter(way => not way.checks.has(check) and way.is_possible(findings))
  unpassed = rivals.flat_map(way => way.checks).filter(other => not findings.passed.has(other))
  can_rule_out(rivals, requirements, findings, unpassed)
}

// Whether the answer is the same however `check` turns out. That's so if each requirement that it
// could help is already met, or can't be met that way, or will be met anyway: a passport is
// pointless for a scooter rider, whose license has to pass and proves their identity too.
pub fn is_pointless(requirements: [Requirement], findings: Findings, check: Str) -> Bool {
  // Nobody qualifies thanks to a check that's called pointless.
  claim every with_it: List<Text>, without_it: List<Text> {
    if result
        and could_be(findings, with_it)
        and (every other in with_it { other == check or without_it.has(other) })
        and qualifies(requirements, findings.vehicle, with_it) {
      qualifies(requirements, findings.vehicle, without_it)
    }
  }

  // Every pointless check is found: for any other, some outcome of the rest leaves it to decide.
  claim if not result and is_consistent(findings) {
    any outcome: Outcome { hinges_on(requirements, findings, outcome.passing, check) }
  }

  proof finds_an_outcome(requirements, findings, check)
  not requirements.any(requirement => requirement.could_hinge_on(check, requirements, findings))
}

spec fn is_named(requirements: [Requirement], check: Str) -> Bool {
  any requirement in requirements {
    any way in requirement.any_of { way.checks.has(check) }
  }
}

fn unknown_checks(requirements: [Requirement], findings: Findings) -> List<Text> {
  claim every check in result {
    not findings.passed.has(check)
      and not findings.failed.has(check)
      and is_named(requirements, check)
  }

  claim every requirement in requirements {
    every way in requirement.any_of {
      every check in way.checks {
        result.has(check) or findings.passed.has(check) or findings.failed.has(check)
      }
    }
  }

  claim result.size <= 1 << 32

  var named = Set<Text>()
  for r, requirement in requirements {
    invariant every check in named { is_named(requirements, check) }
    invariant every done in requirements[..r] {
      every way in done.any_of {
        every check in way.checks { named.has(check) }
      }
    }

    for way in requirement.any_of { named.extend(way.checks) }
  }

  named.keys().filter(check => not findings.passed.has(check) and not findings.failed.has(check))
}

// Returns the checks that have no result yet and could still change the answer.
pub fn open_checks(requirements: [Requirement], findings: Findings) -> List<Text> {
  claim every check in result {
    not findings.passed.has(check)
      and not findings.failed.has(check)
      and not is_pointless(requirements, findings, check)
  }

  // Some outcome of the other checks would leave each of them to decide the answer.
  claim every check in result {
    if is_consistent(findings) {
      any outcome: Outcome { hinges_on(requirements, findings, outcome.passing, check) }
    }
  }

  // A check is left out only if it has a result, or is pointless.
  claim every requirement in requirements {
    every way in requirement.any_of {
      every check in way.checks {
        result.has(check)
          or findings.passed.has(check)
          or findings.failed.has(check)
          or is_pointless(requirements, findings, check)
      }
    }
  }

  unknown_checks(requirements, findings)
    .filter(check => not is_pointless(requirements, findings, check))
}

// Nobody is left undecided with no check to run.
pub proof fn undecided_has_an_open_check(requirements: [Requirement], findings: Findings) {
  require is_consistent(findings)
  require verdict(requirements, findings) is :undecided

  claim not open_checks(requirements, findings).is_empty()

  if open_checks(requirements, findings).is_empty() {
    unknown = unknown_checks(requirements, findings)
    prove every check in unknown { is_pointless(requirements, findings, check) }
    prove qualifies_with(requirements, findings, unknown)
    pointless_together(requirements, findings, unknown)
    prove every requirement in requirements { requirement.is_met(findings) }
  }
}
