import ./checks { Judgment }
import ./samples

fn answer_with(application: Application, judgments: [(Str, Judgment)] = []) -> Text {
  policy = samples.policy()
  var dossier = Dossier(application)
  for (name, judgment) in judgments {
    inputs = policy.checks[name].inputs(application.documents)
    dossier.record(name, inputs, :judged(judgment), Moment.epoch())
  }

  json.encode(answer(policy, dossier, Moment.epoch()) else return "no answer")
}

test "an approval names the submission, and says when it ends" {
  rider = samples.application("ann", "bicycle")
  expect answer_with(rider) == "no answer"
  expect answer_with(rider, [("passport", Judgment { has_passed: true })])
    == `{"status":"approved","id":"1","applicant":"ann","until":"1970-01-31T00:00:00.000Z"}`
}

test "an approval that never ends has no until" {
  var policy = samples.policy()
  policy.requirements.remove(0)
  notice = answer(policy, Dossier(samples.application("ann", "bicycle")), Moment.epoch())
  expect json.encode(notice) == `{"status":"approved","id":"1","applicant":"ann"}`
}

test "a fix has the policy's advice and the service's reason, for each alternative" {
  blurred = Judgment { has_passed: false, reason: "too blurred" }
  expect answer_with(samples.application("ann", "bicycle", "passport"), [("passport", blurred)])
    == `{"status":"needs_fix","id":"1","applicant":"ann","fixes":[{"requirement":"identity",`
      + `"any_of":[{"documents":["passport"],"message":"Send another passport. (too blurred)"},`
      + `{"documents":["license"],"message":"Add what's missing: license."}]}]}`
}

test "a lapsed failure keeps the service's reason, or its lack of one, and a lapsed pass has the date" {
  valid_until = Moment.epoch() - 1us
  (judgment, ending) = each(
    (Judgment { has_passed: false, reason: "void", valid_until }, " (void)"),
    (Judgment { has_passed: false, valid_until }, ""),
    (Judgment { has_passed: true, reason: "genuine", valid_until }, " (expired on 1969-12-31)"),
    (Judgment { has_passed: true, valid_until }, " (expired on 1969-12-31)"),
  )
  expect answer_with(samples.application("ann", "bicycle", "passport"), [("passport", judgment)])
    .contains(json.quote("Send another passport.{ending}"))
}

test "a blank reason adds nothing to a fix" {
  judgment = Judgment { has_passed: false, reason: each("", " ") }
  expect answer_with(samples.application("ann", "bicycle", "passport"), [("passport", judgment)])
    .contains(`"Send another passport."`)
}

test "missing documents are asked for together, with no check run" {
  expect answer_with(samples.application("ann", "scooter", "license"))
    .contains("Add what's missing: registration, insurance.")
}

test "an unknown vehicle gets the list of those that are accepted" {
  expect answer_with(samples.application("ann", "truck"))
    .contains("Choose one of these vehicles: bicycle, scooter.")
}
