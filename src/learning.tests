import ./checks { Judgment }

const now = Moment.from_seconds(1_800_000_000)

fn judged(has_passed: Bool) -> Reply { :judged(Judgment { has_passed }) }

test "the failure rate starts undecided, and settles on what's seen" {
  var record = TrackRecord()
  expect record.failure_rate == 0.5
  record.learn(judged(true), 1s, now, 10s)
  expect 0.33 < record.failure_rate < 0.34
  for i in 0..400 { record.learn(judged(i % 5 != 0), 1s, now, 10s) }
  expect 0.19 < record.failure_rate < 0.21
}

test "the estimates follow a change, however long the history" {
  var record = TrackRecord()
  for _ in 0..10_000 { record.learn(judged(true), 100ms, now, 10s) }
  expect record.allowance(10s) == 150ms
  for _ in 0..600 { record.learn(judged(false), 2s, now, 10s) }
  expect record.failure_rate > 0.9 and record.typical_delay(10s) == 2s
}

test "an uneven service is allowed more than its slow calls take" {
  var record = TrackRecord()
  expect record.allowance(10s) == 10_050ms
  for i in 0..100 {
    record.learn(judged(true), if i % 4 == 0 { 3s } else { 1s }, now, 10s)
  }

  expect 3s < record.allowance(10s) < 4s
}

test "a timeout makes a check look slow, and an error teaches nothing" {
  var record = TrackRecord()
  record.learn(:unusable("refused"), 1ms, now, 10s)
  expect record.typical_delay(10s) is none
  record.learn(:timed_out, 10s, now, 10s)
  expect record.typical_delay(10s) == 10s and record.allowance(10s) == 10_050ms
  expect record.failure_rate == 0.5 and record.failures == 0
}
