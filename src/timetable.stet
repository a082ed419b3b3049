// Proposes when each check should start, for an application that has too little time left to run
// them one after another. Times are in milliseconds from now.
import ./order { Estimate, Needs, Way }

// A check that could start now, and how long to allow for it.
pub data Ready { check: Int, allowance: Int }

// A check that's under way. `left` is none if it has used up its allowance, or is queued for a
// busy service, so that there's no telling when it will end.
pub data Running { check: Int, left: Int? }

pub data Situation {
  needs: Needs,
  estimates: List<Estimate>,
  ready: List<Ready>,  // in the order that they'd run one at a time
  running: List<Running>,
  time_left: Int,
}

// How long until the checks that are under way are expected to have ended.
pub fn Situation.busy_for(self) -> Int {
  claim result >= 0
  claim result == 0 or any call in @running { call.left == result }
  claim every call in @running { (call.left else 0) <= result }

  var longest = 0
  for call in @running {
    if call.left is some(left) and left > longest { longest = left }
  }

  longest
}

fn Situation.last_start(self, ready: Ready) -> Int { max(@time_left - ready.allowance, 0) }

// Returns a start for each ready check. They begin in single file, where each starts by its last
// chance to end in time, and are then moved for as long as that lowers the expected bill.
pub fn Situation.propose_starts(self) -> List<Int> {
  var starts = List<Int>(), free_at = @busy_for()
  for ready in @ready {
    start = min(free_at, @last_start(ready))
    starts.push(start)
    free_at = max(free_at, start + ready.allowance)
  }

  if @ready.size <= order.max_searched {
    while @improve(edit starts) {}
  }

  starts
}

// Tries each check at each start that could matter, and returns whether any was moved.
fn Situation.improve(self, edit starts: List<Int>) -> Bool {
  var least = @expected_cost(starts), has_moved = false
  for i, ready in @ready {
    // It's worth starting just as another ends, or so as to end just as another starts.
    var candidates: List<Int> = [0, @last_start(ready)]
    for end in @ends(starts) {
      if end is some(time) { candidates.push_unique(time) }
    }

    for start in starts { candidates.push_unique(start - ready.allowance) }

    // The latest wins a tie, since a result that comes early may yet save the call.
    candidates.retain(time => 0 <= time <= @last_start(ready))
    for candidate in candidates.sorted_by(time => -time) {
      before = replace(edit starts[i], candidate)
      cost = @expected_cost(starts)
      if cost < least * (1.0 - 1e-9) {
        least = cost
        has_moved = true
      } else {
        starts[i] = before
      }
    }
  }

  has_moved
}

// When each check's result is expected, by its position.
fn Situation.ends(self, starts: [Int]) -> List<Int?> {
  var ends = List<Int?>.filled(@estimates.size, none)
  for call in @running { ends[call.check] = call.left }
  for i, ready in @ready { ends[ready.check] = starts[i] + ready.allowance }
  ends
}

// A check is paid for unless the results that are in by its start have made it pointless.
fn Situation.expected_cost(self, starts: [Int]) -> F64 {
  ends = @ends(starts)
  var cost = 0.0
  for i, ready in @ready {
    outlook = Outlook { estimates: @estimates, ends, at: starts[i] }
    cost += @estimates[ready.check].price * outlook.chance_needed(@needs, ready.check)
  }

  cost
}

// The chances of what will be known at a time to come. They're approximate where one check serves
// several ways, since each way is taken by itself.
type Outlook { estimates: [Estimate], ends: [Int?], at: Int }

fn Outlook.is_known(self, check: Int) -> Bool { @ends[check] is some(end) and end <= @at }

fn Outlook.chance_possible(self, way: Way) -> F64 {
  var chance = 1.0
  for check in way {
    if @is_known(check) { chance *= 1.0 - @estimates[check].failure_rate }
  }

  chance
}

fn Outlook.chance_met(self, way: Way) -> F64 {
  if way.all(check => @is_known(check)) { @chance_possible(way) } else { 0.0 }
}

fn Outlook.chance_needed(self, needs: Needs, check: Int) -> F64 {
  var others_possible = 1.0, helps = 0.0
  for ways in needs {
    var all_failed = 1.0, none_met = 1.0, own_possible = 0.0
    for way in ways {
      all_failed *= 1.0 - @chance_possible(way)
      none_met *= 1.0 - @chance_met(way)
      if way.has(check) { own_possible = max(own_possible, @chance_possible(way)) }
    }

    if ways.any(way => way.has(check)) {
      helps = max(helps, own_possible * none_met)
    } else {
      others_possible *= 1.0 - all_failed
    }
  }

  others_possible * helps
}
