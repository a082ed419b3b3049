// Decides which checks start now. They go one at a time, unless the promise demands more.
import ./timetable { Situation }

// `review_in` is when to plan again if no result comes first, in milliseconds.
pub data Plan { start_now: List<Int>, review_in: Int? }

pub fn plan(situation: Situation) -> Plan {
  require every ready in situation.ready { ready.allowance >= 0 }

  // A check starts beside another only if the promise still stands, and there's no time to spare
  // for running the rest one after another.
  claim if result.start_now.size > 1 or (result.start_now.size > 0 and situation.running.size > 0) {
    0 < situation.time_left <= situation.busy_for() + situation.ready.sum(ready => ready.allowance)
  }

  // No check is put off beyond its last chance to end by the promised time.
  claim if situation.time_left > 0 {
    every ready in situation.ready {
      result.start_now.has(ready.check)
        or (result.review_in is some(wait) and 0 < wait <= situation.time_left - ready.allowance)
    }
  }

  // An application never sits idle while a check could run.
  claim if situation.running.is_empty() and not situation.ready.is_empty() {
    not result.start_now.is_empty()
  }

  claim every check in result.start_now { situation.ready.any(ready => ready.check == check) }

  first = situation.ready.first() else return Plan { start_now: [], review_in: none }
  in_turn: List<Int> = if situation.running.is_empty() { [first.check] } else { [] }
  if situation.time_left <= 0 { return Plan { start_now: in_turn, review_in: none } }

  time_to_spare = situation.time_left - situation.ready.sum(ready => ready.allowance)
  if time_to_spare > situation.busy_for() {
    return Plan { start_now: in_turn, review_in: time_to_spare }
  }

  // The timetable only proposes, and a start that it puts too late is brought forward.
  starts = situation.propose_starts()
  var start_now = List<Int>(), review_in = situation.time_left
  for i, ready in situation.ready {
    invariant review_in > 0
    invariant every earlier in situation.ready[..i] {
      start_now.has(earlier.check) or review_in <= situation.time_left - earlier.allowance
    }

    start = min(starts[i], situation.time_left - ready.allowance)
    if start <= 0 { start_now.push(ready.check) } else { review_in = min(review_in, start) }
  }

  Plan { start_now: if start_now.is_empty() { in_turn } else { start_now }, review_in }
}
