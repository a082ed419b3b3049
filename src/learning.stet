// What the worker has learned of one check: how often applicants fail it, and how long it takes.
import bytes { Bytes }
import ./checks { Cents, Reply }

// Each estimate is a plain average at first. After this many samples the older ones fade, so that
// it follows a service or a crowd of applicants that changes.
const judgments_remembered = 200
const delays_remembered = 20

// Room for the worker's own delays, such as saving a result before it starts the next call.
const overhead = 50ms

// A timeout is always noticed a little late. Any later than this, and the worker was held up.
const timeout_noticed_within = 1s

// `untimed` counts the passes, failures and timeouts that taught no delay.
pub type TrackRecord {
  pub readonly calls: Int = 0,
  pub readonly spent_cents: Int = 0,
  pub readonly passes: Int = 0,
  pub readonly failures: Int = 0,
  pub readonly timeouts: Int = 0,
  pub readonly errors: Int = 0,
  pub readonly canceled: Int = 0,
  pub readonly failure_rate: F64 = 0.5,
  mean_ms: F64 = 0.0,
  deviation_ms: F64 = 0.0,
  untimed: Int = 0,
}

pub TrackRecord is Bytes

pub fn TrackRecord.new() -> TrackRecord { TrackRecord {} }

pub fn TrackRecord.count_call(edit self, price: Cents) {
  @calls += 1
  @spent_cents += price
}

pub fn TrackRecord.count_cancel(edit self) { @canceled += 1 }

pub fn TrackRecord.learn(
  edit self,
  reply: Reply,
  took: Duration,
  arrived_at: Moment,
  timeout: Duration,
) {
  // A service's own trouble never makes its check look like one that applicants fail.
  claim if reply is not :judged(_) {
    @failures == old @failures and identical(@failure_rate, old @failure_rate)
  }

  // A judgment counts once, and as a failure if its documents had lapsed.
  claim if reply is :judged(judgment) {
    if judgment.has_passed and not (judgment.valid_until is some(end) and end <= arrived_at) {
      @passes == old @passes + 1 and @failures == old @failures
    } else {
      @passes == old @passes and @failures == old @failures + 1
    }
  }

  // An answer that seems to have outlasted its timeout was waiting for the worker.
  claim if reply is :judged(_) and took > timeout {
    @delays() == (old self).delays()
      and identical((@mean_ms, @deviation_ms), (old @mean_ms, old @deviation_ms))
  }

  match reply {
    :judged(judgment) => {
      has_passed = judgment.on_arrival(arrived_at).has_passed
      if has_passed { @passes += 1 } else { @failures += 1 }

      // The first guess counts as two samples, so a few results never make a check look certain.
      outcome = if has_passed { 0.0 } else { 1.0 }
      @failure_rate += (outcome - @failure_rate) / F64(min(@judgments() + 2, judgments_remembered))
      if took <= timeout { @learn_delay(took, timeout) } else { @untimed += 1 }
    }
    :timed_out => {
      @timeouts += 1
      if took <= timeout + timeout_noticed_within {
        @learn_delay(took, timeout)
      } else {
        @untimed += 1
      }
    }
    // A refused connection ends at once, which says nothing of how long an answer takes.
    :unusable(_) => @errors += 1
  }
}

fn TrackRecord.judgments(self) -> Int { @passes + @failures }

fn TrackRecord.delays(self) -> Int { @judgments() + @timeouts - @untimed }

fn TrackRecord.learn_delay(edit self, took: Duration, timeout: Duration) {
  // What's saved may come from a longer timeout, or from a build that learned from pauses.
  @mean_ms = min(@mean_ms, F64(timeout.ms()))
  sample = F64(min(took, timeout).ms())
  weight = 1.0 / F64(min(@delays(), delays_remembered))
  deviation = if @delays() == 1 { sample / 2.0 } else { (sample - @mean_ms).abs() }
  @deviation_ms += (deviation - @deviation_ms) * weight
  @mean_ms += (sample - @mean_ms) * weight
}

fn from_ms(ms: F64) -> Duration {
  Duration.from_ms(ms.round().to_int() else panic("delays are finite"))
}

pub fn TrackRecord.typical_delay(self, timeout: Duration) -> Duration? {
  claim if result is some(delay) { delay <= timeout }

  if @delays() == 0 { none } else { min(from_ms(@mean_ms), timeout) }
}

// A service that hasn't been heard from is never too slow.
pub fn TrackRecord.is_too_slow(self, timeout: Duration, promise: Duration) -> Bool {
  @typical_delay(timeout) is some(delay) and delay > promise
}

// How long to allow for a call when planning, which few calls should exceed. A service that hasn't
// been heard from gets its whole timeout.
pub fn TrackRecord.allowance(self, timeout: Duration) -> Duration {
  if @delays() == 0 { return timeout + overhead }
  min(from_ms(@mean_ms + 3.0 * @deviation_ms), timeout) + overhead
}
