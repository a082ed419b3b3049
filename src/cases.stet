// The work on one application or renewal: which calls are under way, and what to do next.
import ./ends { sooner }
import ./learning { TrackRecord }
import ./order { Estimate, Rankings }
import ./pacing { Plan }
import ./policies { Policy }
import ./requirements { Findings }
import ./timetable { Ready, Running, Situation }

const first_pause = 1s
const longest_pause = 5m

// How often a run that has reached the end of its input asks a service about a late application.
const tries_before_leaving = 3

pub type Purpose = application | renewal

// A call is `queued` until its service has room for it. A renewal can't use a place that its
// application took, so the call says which it's for.
pub type Call = queued(Purpose) | sent(id: Int, at: Moment)

// A check that has had `tries` calls bring no judgment, or one that didn't last.
data Setback { tries: Int, pause: Duration, retry_at: Moment }

// `result_ends` has when each result that was bought for this case ends, until it has.
pub type Case {
  pub calls: Map<Text, Call> = Map(),
  setbacks: Map<Text, Setback> = Map(),
  result_ends: Map<Text, Moment> = Map(),
}

// What every case's next step depends on. `records` has each of the policy's checks. `stuck` has
// those whose service is full of calls that bring no answer.
pub data Conditions {
  policy: read Policy,
  records: read Map<Text, TrackRecord>,
  stuck: List<Text> = [],
  now: Moment,
  is_input_over: Bool,
}

// `review_at` is when to look at the case again if no reply comes first. It's also to be looked at
// if the service of a check in `watch` starts or stops hanging.
pub data Step { cancel: List<Text>, start: List<Text>, review_at: Moment?, watch: List<Text> = [] }

pub fn Case.new() -> Case { Case {} }

pub fn Case.note_setback(edit self, check: Str, now: Moment) {
  (tries, pause) = match @setbacks.get(check) {
    some(last) => (last.tries + 1, min(last.pause * 2, longest_pause))
    none => (1, first_pause)
  }

  @setbacks[check] = Setback { tries, pause, retry_at: now + pause }
}

// The check's tries are kept, since this result may not last either.
pub fn Case.note_result(edit self, check: Str, end: Moment?) {
  if end is some(at) { @result_ends[check] = at }
}

// A result that ends while it's still needed is a try with no answer. Returns those checks.
pub fn Case.note_expiries(
  edit self,
  findings: Findings,
  policy: Policy,
  now: Moment,
) -> List<Text> {
  if @result_ends.all((_, end) => now < end) { return [] }

  open = requirements.open_checks(policy.requirements, findings)
  needed = open.filter(check => @result_ends.get(check) is some(end) and end <= now)
  for check in needed { @note_setback(check, @result_ends[check]) }
  @result_ends.retain((_, end) => now < end)
  needed
}

// Once its results have done their job, the tries that they took no longer count, and nor do their
// ends. A check that has brought no result goes on resting.
pub fn Case.forget_fruitful_tries(edit self) {
  for check, _ in @result_ends { @setbacks.swap_remove(check) }
  @result_ends.clear()
}

// A new submission has a new promise, so the calls that haven't been sent are planned again.
pub fn Case.start_afresh(edit self) {
  @setbacks.clear()
  @result_ends.clear()
  @calls.retain((_, call) => call is :sent(_, _))
}

fn Case.tries(self, check: Str) -> Int { @setbacks.get(check)?.tries else 0 }

fn Case.is_sent(self, check: Str) -> Bool { @calls.get(check) is some(:sent(_, _)) }

pub fn estimates(policy: Policy, records: Map<Text, TrackRecord>, open: [Text]) -> List<Estimate> {
  open.map(name => Estimate {
    price: F64(policy.checks[name].price),
    failure_rate: records[name].failure_rate,
  })
}

fn Conditions.allowance(self, check: Str) -> Duration {
  @records[check].allowance(@policy.checks[check].timeout)
}

fn Conditions.is_too_slow(self, check: Str) -> Bool {
  @records.get(check) is some(record)
    and @policy.checks.get(check) is some(terms)
    and record.is_too_slow(terms.timeout, @policy.promise)
}

// Whether what has been learned since could hold back this queued call, if it were planned again.
pub fn Case.is_in_doubt(self, check: Str, due: Moment, conditions: Conditions) -> Bool {
  conditions.now < due and (@calls.size > 1 or conditions.is_too_slow(check))
}

// ## The next step
// Where a check is a number, that's its position among the `open` ones.

// A service that hasn't let this applicant down goes ahead of one that has, so that an alternative
// gets its turn however long the other keeps timing out.
fn Case.by_fewest_tries(self, ranked: [Int], open: [Text]) -> List<Int> {
  ranked.sorted_by(check => @tries(open[check]))
}

// Returns the calls that go on whatever the plan: those that have been paid for, or else the case's
// next one. Any other is still queued, and is planned again. So is one in a stuck queue, and one
// that's too slow for a promise that still stands.
fn Case.calls_to_keep(
  self,
  open: [Text],
  ranked: [Int],
  conditions: Conditions,
  is_late: Bool,
) -> List<Text> {
  claim every check in result { open.has(check) }
  claim every check, call in @calls {
    if call is :sent(_, _) and open.has(check) { result.has(check) }
  }

  claim every check in result {
    is_late or @calls.get(check) is some(:sent(_, _)) or not conditions.is_too_slow(check)
  }

  useful = @calls.keys().filter(check => open.has(check))
  sent = useful.filter(check => @is_sent(check))
  if not sent.is_empty() { return sent }

  moving = useful.filter(check => not conditions.stuck.has(check))
  if is_late { return copy moving.first_items(1) }

  quick = moving.filter(check => not conditions.is_too_slow(check))
  copy ranked.map(check => open[check]).filter(check => quick.has(check)).first_items(1)
}

// The open checks that aren't out of tries. `rests_until` is when the first that's resting can go.
data Lineup { running: List<Running> = [], ready: List<Ready> = [], rests_until: Moment? = none }

fn Case.line_up(
  self,
  open: [Text],
  ranked: [Int],
  kept: [Text],
  conditions: Conditions,
  is_late: Bool,
) -> Lineup {
  claim every each in result.ready { not @is_out_of_tries(open[each.check], conditions, is_late) }

  var lineup = Lineup {}
  for check in ranked {
    invariant every each in lineup.ready {
      0 <= each.check < open.size and not @is_out_of_tries(open[each.check], conditions, is_late)
    }

    name = open[check]
    if kept.has(name) {
      lineup.running.push(Running { check, left: @time_to_go(name, conditions) })
    } else if @is_out_of_tries(name, conditions, is_late) {
      continue
    } else if @setbacks.get(name) is some(setback) and conditions.now < setback.retry_at {
      lineup.rests_until = sooner(lineup.rests_until, setback.retry_at)
    } else {
      lineup.ready.push(Ready { check, allowance: conditions.allowance(name).ms() })
    }
  }

  lineup
}

fn Case.is_out_of_tries(self, check: Str, conditions: Conditions, is_late: Bool) -> Bool {
  conditions.is_input_over and is_late and @tries(check) >= tries_before_leaving
}

// How much longer a call is expected to take, in milliseconds.
fn Case.time_to_go(self, check: Str, conditions: Conditions) -> Int? {
  :sent(_, at) = @calls[check] else return none
  left = (at + conditions.allowance(check) - conditions.now).ms()
  if left > 0 { left } else { none }
}

// A stuck queue is only for someone who has nothing else to go on with.
fn Lineup.worth_waiting_for(self, open: [Text], conditions: Conditions) -> List<Ready> {
  moving = @ready.filter(each => not conditions.stuck.has(open[each.check]))
  if moving.is_empty() and @running.is_empty() { @ready } else { moving }
}

// A check that's too slow can't keep the promise, so it goes last, and alone. Among such checks,
// one that's queued keeps its place.
fn Case.worth_starting(
  self,
  ready: [Ready],
  open: [Text],
  kept: [Text],
  conditions: Conditions,
) -> List<Ready> {
  claim every each in result { ready.has(each) }
  claim (kept.is_empty() and result.size <= 1)
    or every each in result { not conditions.is_too_slow(open[each.check]) }

  quick = ready.filter(each => not conditions.is_too_slow(open[each.check]))
  if not quick.is_empty() or not kept.is_empty() { return quick }
  copy ready.sorted_by(each => not @calls.has(open[each.check])).first_items(1)
}

// Returns when to look at a case that's left with these `calls`, if no reply comes first.
fn Case.next_review(
  self,
  plan: Plan,
  rests_until: Moment?,
  calls: [Text],
  due: Moment,
  now: Moment,
) -> Moment? {
  var alarm = sooner(rests_until, plan.review_in.map(wait => now + Duration.from_ms(wait)))
  if now < due { alarm = sooner(alarm, due) }

  // A case that's left for the next run doesn't keep this one waiting for its results to end.
  if alarm is none and calls.is_empty() { return none }
  for _, end in @result_ends { alarm = sooner(alarm, end) }
  alarm
}

// With a choice of checks, a case may be in the wrong queue, or have been put off the right one.
fn Case.checks_to_watch(self, open: [Text], calls: [Text], conditions: Conditions) -> List<Text> {
  if open.size <= 1 { return [] }
  open.filter(check => (calls.has(check) and not @is_sent(check)) or conditions.stuck.has(check))
}

// Whether the case has a call for this check, sent or queued, once it has taken the step.
spec fn Case.is_left_with(self, check: Str, step: Step) -> Bool {
  step.start.has(check) or (@calls.has(check) and not step.cancel.has(check))
}

pub fn Case.next_step(
  self,
  findings: Findings,
  due: Moment,
  conditions: Conditions,
  edit rankings: Rankings,
) -> Step {
  // Only a check that could change the answer is started.
  claim every check in result.start {
    requirements.open_checks(conditions.policy.requirements, findings).has(check)
  }

  // No check is started while it has a call, and a pointless one gives up its place in the queue.
  claim every check in result.start { not @calls.has(check) }
  claim every check, _ in @calls {
    result.cancel.has(check)
      or requirements.open_checks(conditions.policy.requirements, findings).has(check)
  }

  // A call that has been sent is canceled exactly when it no longer could.
  claim every check, call in @calls {
    if call is :sent(_, _) {
      result.cancel.has(check)
        == not requirements.open_checks(conditions.policy.requirements, findings).has(check)
    }
  }

  // Once the input has ended and the promised time has come, no check gets a fourth try.
  claim every check in result.start {
    not conditions.is_input_over or conditions.now < due or @tries(check) < 3
  }

  // Until the promised time, a check that's too slow is to be sent only as the case's one call.
  claim every check: Text, other: Text {
    if conditions.now < due
        and conditions.is_too_slow(check)
        and @is_left_with(check, result)
        and @calls.get(check) is not some(:sent(_, _))
        and @is_left_with(other, result) {
      other == check
    }
  }

  is_late = conditions.now >= due
  open = requirements.open_checks(conditions.policy.requirements, findings)
  needs = order.needs_of(conditions.policy.requirements, findings, open)
  odds = estimates(conditions.policy, conditions.records, open)
  ranked = @by_fewest_tries(rankings.rank(needs, odds), open)

  kept = @calls_to_keep(open, ranked, conditions, is_late)
  lineup = @line_up(open, ranked, kept, conditions, is_late)
  moving = lineup.worth_waiting_for(open, conditions)
  ready = if is_late { moving } else { @worth_starting(moving, open, kept, conditions) }

  spec offered = ready
  time_left = (due - conditions.now).ms()
  plan =
    pacing.plan(Situation { needs, estimates: odds, ready, running: lineup.running, time_left })
  wanted = plan.start_now.map(check => open[check])
  prove every check in wanted {
    any each in offered { open[each.check] == check }
  }

  prove is_late
    or (kept.is_empty() and every check in wanted { check == open[offered[0].check] })
    or every check in wanted { not conditions.is_too_slow(check) }

  calls = kept + wanted
  step = Step {
    cancel: @calls.keys().filter(check => not calls.has(check)),
    start: wanted.filter(check => not @calls.has(check)),
    review_at: @next_review(plan, lineup.rests_until, calls, due, conditions.now),
    watch: @checks_to_watch(open, calls, conditions),
  }

  prove every check: Text { not @is_left_with(check, step) or calls.has(check) }

  step
}
