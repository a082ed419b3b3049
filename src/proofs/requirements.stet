// The terms and lemmas that the proofs about pointless checks use.
part of requirements

spec fn Alternative.is_met_by(self, vehicle: Str, passing: [Text]) -> Bool {
  (@vehicles.size == 0 or @vehicles.has(vehicle)) and every check in @checks { passing.has(check) }
}

// Whether each of the rivals needs a check that's in `failing`, and isn't in `passing`.
spec fn rules_out(rivals: [Alternative], failing: [Text], passing: [Text]) -> Bool {
  every way in rivals {
    any check in way.checks { failing.has(check) and not passing.has(check) }
  }
}

// Whether these failures would leave the applicant qualified, but leave this requirement no
// alternative that does without `check`.
spec fn Requirement.is_left_to(
  self,
  check: Str,
  requirements: [Requirement],
  findings: Findings,
  failures: [Text],
) -> Bool {
  (every other in failures { not findings.passed.has(other) })
    and (every each in requirements { each.survives(findings, failures) })
    and (every way in @any_of {
      way.checks.has(check) or not way.survives(findings, failures)
    })
}

// If those checks fail and all the rest pass, the answer hinges on `check`.
proof fn the_rest_pass(
  requirements: [Requirement],
  findings: Findings,
  failures: [Text],
  check: Str,
) {
  require is_consistent(findings)
  require any requirement in requirements {
    requirement.is_left_to(check, requirements, findings, failures)
  }

  claim any outcome: Outcome { hinges_on(requirements, findings, outcome.passing, check) }

  named = requirements.flat_map(each => each.any_of.flat_map(way => way.checks))
  prove every each in requirements {
    every way in each.any_of {
      every name in way.checks { named.has(name) }
    }
  }

  outcome = Outcome {
    passing: findings.passed.keys()
      + named.filter(name => not findings.failed.has(name) and not failures.has(name)),
  }

  prove could_be(findings, outcome.passing)
  prove qualifies(requirements, findings.vehicle, outcome.passing)
  without_it = outcome.passing.filter(other => other != check)
  prove every name in without_it {
    name != check and not findings.failed.has(name) and not failures.has(name)
  }

  prove every requirement in requirements {
    if requirement.is_left_to(check, requirements, findings, failures) {
      every way in requirement.any_of { not way.is_met_by(findings.vehicle, without_it) }
    }
  }
}

proof fn finds_an_outcome(requirements: [Requirement], findings: Findings, check: Str) {
  claim every failures: List<Text> {
    if is_consistent(findings)
        and (any requirement in requirements {
          requirement.is_left_to(check, requirements, findings, failures)
        }) {
      any outcome: Outcome { hinges_on(requirements, findings, outcome.passing, check) }
    }
  } by {
    the_rest_pass(requirements, findings, failures, check)
  }
}

// Whether the applicant would qualify if the checks in `more` passed too.
spec fn qualifies_with(requirements: [Requirement], findings: Findings, more: [Text]) -> Bool {
  every requirement in requirements {
    any way in requirement.any_of {
      way.is_possible(findings)
        and every check in way.checks { findings.passed.has(check) or more.has(check) }
    }
  }
}

// Pointless checks can be taken away one by one, so even together they qualify nobody.
proof fn pointless_together(requirements: [Requirement], findings: Findings, more: [Text]) {
  require is_consistent(findings)
  require every check in more { is_pointless(requirements, findings, check) }
  require qualifies_with(requirements, findings, more)
  require every check in more { not findings.failed.has(check) }
  require more.size <= 1 << 32

  claim qualifies_with(requirements, findings, [])

  if more.size > 0 {
    with_it = findings.passed.keys() + more
    without_it = findings.passed.keys() + more[..more.size - 1]
    prove could_be(findings, with_it)
    prove qualifies(requirements, findings.vehicle, with_it)
    prove qualifies(requirements, findings.vehicle, without_it)
    pointless_together(requirements, findings, more[..more.size - 1])
  }
}
