import ./requirements { Alternative }
import ./samples

fn with_ways(any_of: List<Alternative>) -> Policy {
  Policy { ..samples.policy(), requirements: [Requirement { name: "identity", any_of }] }
}

test "a policy that would approve everyone, or nobody, is refused" {
  validate(samples.policy())
  expect validate(Policy { ..samples.policy(), requirements: [] }) fails BadPolicy {
    mistake: :no_requirements,
    ..,
  }

  expect validate(with_ways([])) fails BadPolicy { mistake: :no_alternatives, .. }
  expect validate(with_ways([Alternative {}])) fails BadPolicy { mistake: :empty_alternative, .. }
}

test "a misspelled check is named" {
  expect validate(with_ways([Alternative { checks: ["pasport"] }])) fails BadPolicy {
    subject: "pasport",
    mistake: :unknown_check,
  }
}
