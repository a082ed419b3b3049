// The cheapest order in which to run checks one at a time. This only proposes: whatever it returns,
// the requirements module decides who qualifies.
import ./requirements { Findings, Requirement }

// Finding the very cheapest order takes time that doubles with each check. With more open checks
// than this, a rule of thumb is used until few enough are left.
pub const max_searched = 10

pub data Estimate { price: F64, failure_rate: F64 }

// What an applicant still has to pass: every requirement, each by any one of its ways, and a way by
// all of its checks. A check is a position in a list of estimates.
pub type Way = List<Int>
pub type Needs = List<List<Way>>

// Returns what's left of the requirements, in terms of positions in `open`. A way that needs a
// pointless check is left out along with the impossible ones.
pub fn needs_of(requirements: [Requirement], findings: Findings, open: [Text]) -> Needs {
  requirements.filter(requirement => not requirement.is_met(findings)).map(requirement => {
    requirement.any_of.filter(way => way.is_possible(findings)).filter_map(way => {
      var positions = List<Int>()
      for check in way.checks {
        if not findings.passed.has(check) { positions.push_unique(try open.find(check)) }
      }

      positions
    })
  })
}

fn after_pass(needs: Needs, check: Int) -> Needs {
  needs
    .filter(ways => not ways.any(way => way.size == 1 and way[0] == check))
    .map(ways => ways.map(way => way.filter(other => other != check)))
}

fn after_failure(needs: Needs, check: Int) -> Needs {
  needs.map(ways => ways.filter(way => not way.has(check)))
}

fn is_settled(needs: Needs) -> Bool { needs.is_empty() or needs.any(ways => ways.is_empty()) }

fn checks_in(needs: Needs) -> List<Int> {
  var checks = List<Int>()
  for ways in needs {
    for way in ways {
      for check in way { checks.push_unique(check) }
    }
  }

  checks
}

// Tries every order, and lets each result choose the next check.
type Search { estimates: [Estimate], costs: Map<Needs, F64> = Map() }

fn Search.least_cost(edit self, needs: Needs) -> F64 {
  if is_settled(needs) { return 0.0 }
  if @costs.get(needs) is some(known) { return known }

  var least = F64.infinity()
  for check in checks_in(needs) { least = min(least, @cost_starting_with(needs, check)) }
  @costs[needs] = least
  least
}

fn Search.cost_starting_with(edit self, needs: Needs, check: Int) -> F64 {
  Estimate { price, failure_rate } = @estimates[check]
  price
    + failure_rate * @least_cost(after_failure(needs, check))
    + (1.0 - failure_rate) * @least_cost(after_pass(needs, check))
}

// Returns the checks, with the best one to run next first.
pub fn rank(needs: Needs, estimates: [Estimate]) -> List<Int> {
  checks = checks_in(needs)
  if checks.size > max_searched { return rank_by_rule_of_thumb(needs, estimates) }

  var search = Search { estimates }, costs = List<(Int, F64)>()
  for check in checks { costs.push((check, search.cost_starting_with(needs, check))) }
  costs.sorted_by(((check, cost)) => (cost, estimates[check].price)).map(((check, _)) => check)
}

// A search can take tens of milliseconds, so applicants who have the same needs at the same odds
// share one.
pub type Rankings { known: Map<(Needs, List<(u64, u64)>), List<Int>> = Map() }

pub fn Rankings.new() -> Rankings { Rankings {} }

pub fn Rankings.rank(edit self, needs: Needs, estimates: [Estimate]) -> List<Int> {
  odds = estimates.map(each => (each.price.bits(), each.failure_rate.bits()))
  @known.get_or_insert_by((copy needs, odds), () => rank(needs, estimates))
}

// Some checks in a fixed order: what running them is expected to cost, and the chance that they
// come out against the applicant.
data Sequence { checks: List<Int>, cost: F64, failure_rate: F64 }

// The first failure settles `all_of`, and the first pass settles `any_of`.
type Joining = all_of | any_of

// Puts the parts in order of their cost for each chance of making the rest unnecessary.
fn join(parts: [Sequence], joining: Joining) -> Sequence {
  ranked = parts
    .map(part => {
      (part, if joining is :all_of { part.failure_rate } else { 1.0 - part.failure_rate })
    })
    .sorted_by(((part, decides)) => part.cost / max(decides, F64.epsilon()))

  var checks = List<Int>(), cost = 0.0, goes_on = 1.0
  for (part, decides) in ranked {
    for check in part.checks { checks.push_unique(check) }
    cost += goes_on * part.cost
    goes_on *= 1.0 - decides
  }

  Sequence { checks, cost, failure_rate: if joining is :all_of { 1.0 - goes_on } else { goes_on } }
}

// Finishes each way and each requirement before it starts another.
fn rank_by_rule_of_thumb(needs: Needs, estimates: [Estimate]) -> List<Int> {
  singles = List.filled_by(estimates.size, check => Sequence {
    checks: [check],
    cost: estimates[check].price,
    failure_rate: estimates[check].failure_rate,
  })

  each_requirement = needs.map(ways => {
    join(ways.map(way => join(way.map(check => singles[check]), :all_of)), :any_of)
  })

  join(each_requirement, :all_of).checks
}
