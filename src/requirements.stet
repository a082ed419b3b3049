// Who qualifies. An applicant has to meet every requirement, each by any one of its alternatives.
// Nothing here knows about prices, delays or the order of the checks.
import json { Json }

// One way to meet a requirement: ride one of `vehicles`, and pass all of `checks`. If no vehicles
// are listed, any will do.
pub data Alternative { vehicles: List<Text> = [], checks: List<Text> = [] }
pub Alternative is Json

pub data Requirement { name: Text, any_of: List<Alternative> }
pub Requirement is Json

// What's known of an applicant so far. A check that's in neither set could still go either way.
pub data Findings { vehicle: Text, passed: Set<Text> = Set(), failed: Set<Text> = Set() }

pub type Verdict = approved | needs_fix | undecided

// The definition of qualifying, for someone who would pass exactly the checks in `passing`.
pub spec fn qualifies(requirements: [Requirement], vehicle: Str, passing: [Text]) -> Bool {
  every requirement in requirements {
    any way in requirement.any_of {
      (way.vehicles.size == 0 or way.vehicles.has(vehicle))
        and every check in way.checks { passing.has(check) }
    }
  }
}

// Whether these findings could have come from someone who would pass exactly those checks.
pub spec fn could_be(findings: Findings, passing: [Text]) -> Bool {
  (every check in findings.passed { passing.has(check) })
    and (every check in findings.failed { not passing.has(check) })
}

pub fn Alternative.allows(self, vehicle: Str) -> Bool {
  @vehicles.is_empty() or @vehicles.has(vehicle)
}

pub fn Alternative.is_met(self, findings: Findings) -> Bool {
  @allows(findings.vehicle) and @checks.all(check => findings.passed.has(check))
}

pub fn Alternative.is_possible(self, findings: Findings) -> Bool {
  @allows(findings.vehicle) and not @checks.any(check => findings.failed.has(check))
}

pub fn Requirement.is_met(self, findings: Findings) -> Bool {
  @any_of.any(way => way.is_met(findings))
}

pub fn Requirement.is_possible(self, findings: Findings) -> Bool {
  @any_of.any(way => way.is_possible(findings))
}

pub fn verdict(requirements: [Requirement], findings: Findings) -> Verdict {
  // Whichever checks happen to have been run, a verdict is the one that all of them would give.
  claim every passing: List<Text> {
    if could_be(findings, passing) {
      match result {
        :approved => qualifies(requirements, findings.vehicle, passing)
        :needs_fix => not qualifies(requirements, findings.vehicle, passing)
        :undecided => true
      }
    }
  }

  // There's no verdict only while some check's result is unknown.
  claim if result is :undecided {
    any requirement in requirements {
      any way in requirement.any_of {
        any check in way.checks {
          not findings.passed.has(check) and not findings.failed.has(check)
        }
      }
    }
  }

  if requirements.all(requirement => requirement.is_met(findings)) { return :approved }
  if requirements.all(requirement => requirement.is_possible(findings)) { return :undecided }
  :needs_fix
}
