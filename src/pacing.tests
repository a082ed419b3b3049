import ./order { Estimate }
import ./timetable { Ready, Running }

// Checks that all have to pass, each given as its price, failure rate and allowance.
fn all_of(checks: [(F64, F64, Int)], time_left: Int) -> Situation {
  Situation {
    needs: List.filled_by(checks.size, check => [[check]]),
    estimates: checks.map(((price, failure_rate, _)) => Estimate { price, failure_rate }),
    ready: List.filled_by(checks.size, check => Ready { check, allowance: checks[check].2 }),
    running: [],
    time_left,
  }
}

fn with_first_running(take situation: Situation, left: Int?) -> Situation {
  situation.running.push(Running { check: situation.ready.remove(0).check, left })
  situation
}

const three: List<(F64, F64, Int)> = [(1.0, 0.3, 10), (2.0, 0.3, 10), (90.0, 0.3, 10)]

test "with time to spare, checks go one at a time" {
  expect plan(all_of(three, 31)).start_now == [0]
  expect plan(with_first_running(all_of(three, 31), 10)) == Plan { start_now: [], review_in: 11 }
}

test "with time for two rounds, the cheap checks share the first, to spare the dear one" {
  expect plan(all_of(three, 25)).start_now == [0]
  expect plan(all_of(three, 20)) == Plan { start_now: [0, 1], review_in: 10 }
}

test "a quick, decisive check goes alone even though the rest have to go together" {
  checks = [(1.0, 0.6, 1), (50.0, 0.05, 10), (50.0, 0.05, 10), (50.0, 0.05, 10)]
  expect plan(all_of(checks, 15)).start_now == [0]
}

test "with time for one round, everything starts" {
  expect plan(all_of(three, each(1, 10))).start_now == [0, 1, 2]
}

test "a check that overruns is waited for, until the others can wait no longer" {
  expect plan(with_first_running(all_of(three, 21), none)) == Plan { start_now: [], review_in: 1 }
  expect plan(with_first_running(all_of(three, 20), none)).start_now == [1]
}

test "once the promise is missed, checks go one at a time again" {
  expect plan(all_of(three, each(0, -5))) == Plan { start_now: [0], review_in: none }
  expect plan(with_first_running(all_of(three, 0), none)).start_now.is_empty()
}
