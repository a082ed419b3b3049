import sim

const couriers: List<Requirement> = [
  Requirement {
    name: "identity",
    any_of: [Alternative { checks: ["passport"] }, Alternative { checks: ["license"] }],
  },
  Requirement {
    name: "vehicle",
    any_of: [
      Alternative { vehicles: ["bicycle"] },
      Alternative { vehicles: ["scooter"], checks: ["license", "registration"] },
    ],
  },
]

fn found(vehicle: Str, passed: Str = "", failed: Str = "") -> Findings {
  Findings {
    vehicle,
    passed: Set.of(passed.words().map(word => copy word)),
    failed: Set.of(failed.words().map(word => copy word)),
  }
}

test "a bicycle rider skips what a scooter rider needs" {
  expect verdict(couriers, found("bicycle", passed: "passport")) == :approved
  expect verdict(couriers, found("scooter", passed: "passport")) == :undecided
  expect verdict(couriers, found("scooter", passed: "license registration")) == :approved
}

test "a failure is final only when no alternative is left" {
  expect verdict(couriers, found("bicycle", failed: "passport")) == :undecided
  expect verdict(couriers, found("bicycle", passed: "license", failed: "passport")) == :approved
  expect verdict(couriers, found("bicycle", failed: "passport license")) == :needs_fix
  expect verdict(couriers, found("scooter", failed: "registration")) == :needs_fix
}

test "a vehicle that no alternative allows needs a fix, whatever has passed" {
  expect verdict(couriers, found("truck", passed: "passport license registration")) == :needs_fix
}

test "a check is closed once its requirement is met, or its alternative or applicant has failed" {
  expect open_checks(couriers, found("bicycle")) == ["passport", "license"]
  expect open_checks(couriers, found("bicycle", failed: "license")) == ["passport"]
  expect open_checks(couriers, found("bicycle", passed: "license")).is_empty()
  expect open_checks(couriers, found("scooter", failed: "registration")).is_empty()
}

test "a scooter rider's passport is pointless, since the license has to pass anyway" {
  expect open_checks(couriers, found("scooter")) == ["license", "registration"]
}

type Name = a | b | c | d | e

test "running open checks in any order reaches the same verdict as running them all" (
  shape: List<List<List<Name>>>,
  passing: List<Name>,
) {
  requirements = shape.map(ways => Requirement {
    name: "any",
    any_of: ways.map(names => Alternative { checks: names.map(name => copy name.name) }),
  })

  var findings = Findings { vehicle: "bicycle" }
  while verdict(requirements, findings) is :undecided {
    open = open_checks(requirements, findings)
    expect not open.is_empty()
    check = open[Sim.below(open.size)]
    if passing.any(name => name.name == check) {
      findings.passed.add(check)
    } else {
      findings.failed.add(check)
    }
  }

  does_qualify = shape.all(ways => ways.any(names => names.all(name => passing.has(name))))
  expect (verdict(requirements, findings) is :approved) == does_qualify
  expect open_checks(requirements, findings).is_empty()
}
