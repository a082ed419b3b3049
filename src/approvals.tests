import ./checks { Judgment }
import ./samples

const start = Moment.from_seconds(1_800_000_000)

fn day(number: Int) -> Moment { start + 24h * number }

fn pass(valid_until: Moment? = none) -> Judgment { Judgment { has_passed: true, valid_until } }

fn Dossier.file(edit self, name: Str, judgment: Judgment, at: Moment) {
  @record(name, samples.policy().checks[name].inputs(@application.documents), :judged(judgment), at)
}

// The sample policy keeps each pass for 30 days.
test "a pass ends at its valid_until or by its valid_days, whichever is sooner" {
  (valid_until, end) = each((day(29), day(29)), (day(31), day(30)))
  var ann = Dossier(samples.application("ann", "bicycle"))
  ann.file("passport", pass(valid_until), start)
  expect end_of_passes(samples.policy(), ann, start) == end
}

test "passes last as long as the best alternative of the weakest requirement" {
  var bob = Dossier(samples.application("bob", "scooter"))
  bob.file("passport", pass(day(2)), start)
  bob.file("license", pass(day(20)), start)
  bob.file("registration", pass(day(10)), start)
  expect end_of_passes(samples.policy(), bob, day(1)) == day(1)
  bob.file("insurance", pass(), start)
  expect end_of_passes(samples.policy(), bob, day(1)) == day(10)

  bob.resubmit(samples.application("bob", "bicycle"))
  expect end_of_passes(samples.policy(), bob, day(1)) == day(20)
  expect end_of_passes(samples.policy(), bob, day(25)) == day(25)
}

test "a pass with no limit never ends, and a failure is no pass" {
  var policy = samples.policy(), ann = Dossier(samples.application("ann", "bicycle"))
  policy.checks["passport"].valid_for = none
  ann.file("passport", pass(), start)
  expect end_of_passes(policy, ann, start) is none
  ann.file("passport", each(Judgment { has_passed: false }, pass(start)), start)
  expect end_of_passes(policy, ann, day(-1)) == day(-1)
}
