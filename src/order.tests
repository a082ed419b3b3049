fn odds(price: Int, percent_failing: Int) -> Estimate {
  Estimate { price: F64(price), failure_rate: F64(percent_failing) / 100.0 }
}

test "where all must pass, the check with the lowest price for each failure goes first" {
  needs: Needs = [[[0]], [[1]], [[2]]]
  estimates = [odds(10, 1), odds(50, 40), odds(600, 50)]
  expect rank(needs, estimates)[0] == 1
  expect rank_by_rule_of_thumb(needs, estimates) == [1, 0, 2]
}

test "among alternatives, the one with the lowest price for each pass goes first" {
  needs: Needs = [[[0], [1]]]
  estimates = [odds(10, 90), odds(30, 10)]
  expect rank(needs, estimates) == [1, 0]
  expect rank_by_rule_of_thumb(needs, estimates) == [1, 0]
}

test "a dearer check goes first if it meets two requirements" {
  needs: Needs = [[[0], [2]], [[1], [2]]]
  expect rank(needs, [odds(20, 5), odds(20, 5), odds(30, 5)])[0] == 2
}

test "a policy that's too large to search is still ranked" {
  needs: Needs = List.filled_by(200, check => [[check]])
  estimates = List.filled_by(200, check => odds(1000 - check, 10))
  expect rank(needs, estimates) == List.filled_by(200, place => 199 - place)
}

type Position = Int where 0 <= it < 4
type Percent = Int where 0 <= it <= 100

// A slow model. Each result is 1 for a pass, -1 for a failure or 0 if the check hasn't been run.
// It's the least that finding out can cost if `first` goes first.
fn model_cost(needs: Needs, estimates: [Estimate], results: [Int], first: Int) -> F64 {
  var total = estimates[first].price
  failing = estimates[first].failure_rate
  for (outcome, chance) in [(1, 1.0 - failing), (-1, failing)] {
    var next = copy results
    next[first] = outcome
    is_in = needs.all(ways => ways.any(way => way.all(check => next[check] == 1)))
    is_out = needs.any(ways => ways.all(way => way.any(check => next[check] == -1)))
    if is_in or is_out { continue }

    var least = F64.infinity()
    for check in 0..next.size {
      if next[check] == 0 {
        least = min(least, model_cost(needs, estimates, next, check))
      }
    }

    total += chance * least
  }

  total
}

test "no other first check is cheaper" (
  shape: List<List<(Position, List<Position>)>>,
  prices: [u8; 4],
  rates: [Percent; 4],
) {
  needs: Needs = shape.filter(ways => not ways.is_empty()).map(ways => ways.map(((one, more)) => {
    var way: Way = [one]
    for check in more.first_items(2) { way.push_unique(check) }
    way
  }))

  estimates = List.filled_by(4, check => odds(prices[check], rates[check]))
  chosen = rank(needs, estimates).first() else return
  for other in 0..4 {
    expect model_cost(needs, estimates, [0; 4], chosen)
      <= model_cost(needs, estimates, [0; 4], other) + 1e-9
  }
}

test "a shared ranking is the one that its own needs and odds would get" (
  questions: List<(Bool, [Bool; 3], [Bool; 3])>,
) {
  var rankings = Rankings()
  for (needs_all, are_dear, are_risky) in questions {
    needs: Needs = if needs_all { [[[0, 1, 2]]] } else { [[[0], [1], [2]]] }
    estimates = List.filled_by(3, i => {
      odds(if are_dear[i] { 90 } else { 10 }, if are_risky[i] { 60 } else { 5 })
    })

    expect rankings.rank(needs, estimates) == rank(needs, estimates)
  }
}
