const couriers: List<Requirement> = [
  Requirement {
    name: "identity",
    any_of: [Alternative { checks: ["passport"] }, Alternative { checks: ["license"] }],
  },
  Requirement {
    name: "vehicle",
    any_of: [
      Alternative { vehicles: ["bicycle"] },
      Alternative { vehicles: ["scooter"], checks: ["license", "registration"] },
    ],
  },
]

fn found(vehicle: Str, passed: Str = "", failed: Str = "") -> Findings {
  Findings {
    vehicle,
    passed: Set.of(passed.words().map(word => copy word)),
    failed: Set.of(failed.words().map(word => copy word)),
  }
}

test "a bicycle rider skips what a scooter rider needs" {
  expect verdict(couriers, found("bicycle", passed: "passport")) == :approved
  expect verdict(couriers, found("scooter", passed: "passport")) == :undecided
  expect verdict(couriers, found("scooter", passed: "license registration")) == :approved
}

test "a failure is final only when no alternative is left" {
  expect verdict(couriers, found("bicycle", failed: "passport")) == :undecided
  expect verdict(couriers, found("bicycle", passed: "license", failed: "passport")) == :approved
  expect verdict(couriers, found("bicycle", failed: "passport license")) == :needs_fix
  expect verdict(couriers, found("scooter", failed: "registration")) == :needs_fix
}

test "a vehicle that no alternative allows needs a fix, whatever has passed" {
  expect verdict(couriers, found("truck", passed: "passport license registration")) == :needs_fix
}
