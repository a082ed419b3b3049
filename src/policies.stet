// The operator's policy file: the checks, their services, the requirements and the promise.
import json { Json }
import settings
import system { Setting }
import time
import ./applications { Name }
import ./checks { Cents, Check }
import ./requirements { Requirement }

// Every check that a requirement names is in `checks`. `renew_before` is how long before its end an
// approval is renewed, if it is at all.
pub data Policy {
  promise: Duration,
  renew_before: Duration? = none,
  checks: Map<Text, Check>,
  requirements: List<Requirement>,
}

type Span = time.Seconds where 1ms <= it <= 8760h, "must be from a millisecond to a year"
type Positive = Int where 1 <= it <= 1_000_000

data CheckEntry is Json {
  url: Setting,
  reads: List<Text>,
  price_cents: Cents,
  fix: Name,
  timeout_seconds: Span = 10s,
  valid_days: Positive? = none,
  max_calls: Positive = 16,
}

pub type PolicyFile {
  answer_within_seconds: Span,
  renew_before_seconds: Span? = none,
  checks: Map<Text, CheckEntry>,
  requirements: List<Requirement>,
}

pub PolicyFile is Json

pub table Mistake   | message: LogLine {
  no_requirements   | "there are no requirements, so everyone would be approved"
  no_alternatives   | "it has no alternatives, so nobody could meet it"
  empty_alternative | "an alternative has no vehicles and no checks, so everyone would meet it"
  unknown_check     | "a requirement names this check, but it isn't in \"checks\""
  bad_url           | "its url isn't an http or https address"
  renewed_too_soon  | "renew_before_seconds has to be shorter than its valid_days"
}

// `subject` is the requirement or the check that has the mistake.
pub data BadPolicy { subject: Text, mistake: Mistake }

BadPolicy is Shown {
  fn text(self) -> LogLine { "policy: {@subject}: {@mistake.message}" }
}

fn validate(policy: Policy) {
  if policy.requirements.is_empty() {
    fail BadPolicy { subject: "requirements", mistake: :no_requirements }
  }

  for requirement in policy.requirements {
    subject = requirement.name
    if requirement.any_of.is_empty() { fail BadPolicy { subject, mistake: :no_alternatives } }
    for way in requirement.any_of {
      if way.vehicles.is_empty() and way.checks.is_empty() {
        fail BadPolicy { subject, mistake: :empty_alternative }
      }

      if way.checks.first_where(name => not policy.checks.has(name)) is some(name) {
        fail BadPolicy { subject: name, mistake: :unknown_check }
      }
    }
  }

  // Otherwise a pass would be due for renewal as soon as it was bought.
  for name, check in policy.checks {
    if policy.renew_before is some(lead) and check.valid_for is some(span) and lead >= span {
      fail BadPolicy { subject: name, mistake: :renewed_too_soon }
    }
  }
}

fn CheckEntry.check(self) -> Check {
  Check {
    reads: @reads,
    price: @price_cents,
    fix: @fix,
    timeout: @timeout_seconds,
    valid_for: @valid_days.map(days => 24h * days),
    max_calls: @max_calls,
  }
}

pub fn PolicyFile.policy(self) -> Policy {
  policy = Policy {
    promise: @answer_within_seconds,
    renew_before: @renew_before_seconds,
    checks: Map.of_pairs(@checks.map((name, entry) => (name, entry.check()))),
    requirements: @requirements,
  }

  validate(policy)
  policy
}

// Returns where each check's service is.
pub fn PolicyFile.urls(self) -> List<(Text, Url)> {
  @checks.map((name, entry) => {
    (name, settings.parse_url(entry.url) else fail BadPolicy { subject: name, mistake: :bad_url })
  })
}
