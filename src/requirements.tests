import sim

const couriers: List<Requirement> = [
  Requirement {
    name: "identity",
    any_of: [Alternative { checks: ["passport"] }, Alternative { checks: ["license"] }],
  },
  Requirement {
    name: "vehicle",
    any_of: [
      Alternative { vehicles: ["bicycle"] },
      Alternative { vehicles: ["scooter"], checks: ["license", "registration"] },
    ],
  },
]

fn found(vehicle: Str, passed: Str = "", failed: Str = "") -> Findings {
  Findings {
    vehicle,
    passed: Set.of(passed.words().map(word => copy word)),
    failed: Set.of(failed.words().map(word => copy word)),
  }
}

test "a bicycle rider skips what a scooter rider needs" {
  expect verdict(couriers, found("bicycle", passed: "passport")) == :approved
  expect verdict(couriers, found("scooter", passed: "passport")) == :undecided
  expect verdict(couriers, found("scooter", passed: "license registration")) == :approved
}

test "a failure is final only when no alternative is left" {
  expect verdict(couriers, found("bicycle", failed: "passport")) == :undecided
  expect verdict(couriers, found("bicycle", passed: "license", failed: "passport")) == :approved
  expect verdict(couriers, found("bicycle", failed: "passport license")) == :needs_fix
  expect verdict(couriers, found("scooter", failed: "registration")) == :needs_fix
}

test "a vehicle that no alternative allows needs a fix, whatever has passed" {
  expect verdict(couriers, found("truck", passed: "passport license registration")) == :needs_fix
}

test "a check is closed once its requirement is met, or its alternative or applicant has failed" {
  expect open_checks(couriers, found("bicycle")) == ["passport", "license"]
  expect open_checks(couriers, found("bicycle", failed: "license")) == ["passport"]
  expect open_checks(couriers, found("bicycle", passed: "license")).is_empty()
  expect open_checks(couriers, found("scooter", failed: "registration")).is_empty()
}

test "a scooter rider's passport is pointless, since the license has to pass anyway" {
  expect open_checks(couriers, found("scooter")) == ["license", "registration"]
}

// Each requirement is written as its alternatives, such as "license selfie | passport".
fn requiring(lines: [Text]) -> List<Requirement> {
  lines.map(name => Requirement {
    name,
    any_of: name.split('|').map(way => Alternative { checks: way.words().map(word => copy word) }),
  })
}

test "a check is pointless if it takes several other requirements to make it so" {
  both_needed = requiring(["passport | license selfie", "license", "selfie"])
  expect open_checks(both_needed, found("bicycle")) == ["license", "selfie"]

  any_pair_will_do = requiring(["x | a c | a d | b c | b d", "a | b", "c | d"])
  expect open_checks(any_pair_will_do, found("bicycle")).sorted() == ["a", "b", "c", "d"]
}

test "a policy with many requirements and alternatives doesn't need every outcome tried" {
  others = List.filled_by(30, i => "a{i} b{i} | c{i}")
  identity = List.filled_by(30, i => "d{i} e{i} f{i}").join(" | ") + " | license selfie"
  open = open_checks(requiring(others + [identity, "license", "selfie"]), found("bicycle"))
  expect open.size == 92 and not open.has("d0")
}

type Name = a | b | c | d | e

test "running open checks in any order reaches the same verdict as running them all" (
  shape: List<List<List<Name>>>,
  passing: List<Name>,
) {
  requirements = shape.map(ways => Requirement {
    name: "any",
    any_of: ways.map(names => Alternative { checks: names.map(name => copy name.name) }),
  })

  var findings = Findings { vehicle: "bicycle" }
  while verdict(requirements, findings) is :undecided {
    open = open_checks(requirements, findings)
    expect not open.is_empty()
    check = open[Sim.below(open.size)]
    if passing.any(name => name.name == check) {
      findings.passed.add(check)
    } else {
      findings.failed.add(check)
    }
  }

  does_qualify = shape.all(ways => ways.any(names => names.all(name => passing.has(name))))
  expect (verdict(requirements, findings) is :approved) == does_qualify
  expect open_checks(requirements, findings).is_empty()
}

// A slow model, which tries every way that the unknown checks could turn out.
fn could_decide(requirements: [Requirement], findings: Findings, check: Str) -> Bool {
  List.filled_by(1 << Name.all.size, bits => bits).any(bits => {
    var passing = copy findings.passed
    for name in Name.all {
      if (bits >> Int(name)) % 2 == 1
          and name.name != check
          and not findings.failed.has(name.name) {
        passing.add(name.name)
      }
    }

    did_qualify = would_qualify(requirements, findings.vehicle, passing)
    passing.add(check)
    did_qualify != would_qualify(requirements, findings.vehicle, passing)
  })
}

fn would_qualify(requirements: [Requirement], vehicle: Str, passing: Set<Text>) -> Bool {
  requirements.all(requirement => requirement.any_of.any(way => {
    (way.vehicles == [] or way.vehicles.has(vehicle)) and way.checks.all(name => passing.has(name))
  }))
}

fn draw_requirement() -> Requirement {
  any_of = List.filled_by(1 + Sim.below(3), _ => Alternative {
    vehicles: if Sim.below(8) == 0 { [sim.one_of(["bicycle", "scooter"])] } else { [] },
    checks: List.filled_by(1 + Sim.below(2), _ => copy sim.one_of(Name.all).name),
  })

  Requirement { name: "any", any_of }
}

// The policies are drawn by hand, since generated lists are mostly too short to overlap.
test "a check is open exactly when some outcome of the others would let it decide" (_run: Int) {
  for _ in 0..10 {
    requirements = List.filled_by(1 + Sim.below(4), _ => draw_requirement())
    var findings = found("bicycle")
    for next in Name.all {
      deciding =
        Name.all[Int(next)..].filter(name => could_decide(requirements, findings, name.name))
      expect open_checks(requirements, findings).sorted() == deciding.map(name => copy name.name)
      if Sim.below(3) == 0 {
        findings.failed.add(next.name)
      } else {
        findings.passed.add(next.name)
      }
    }
  }
}
