const start = Moment.from_seconds(1_800_000_000)

fn reading(documents: List<Text>) -> Check {
  Check { reads: documents, price: 1, fix: "", timeout: 1s, valid_for: 24h, max_calls: 1 }
}

const catalog: Map<Text, Check> = Map.of_pairs([
  ("identity", reading(["license", "selfie"])),
  ("driving", reading(["license"])),
  ("insurance", reading(["certificate"])),
])

fn offering(license: Str = "l1", selfie: Str = "s1", certificate: Str = "c1") -> Application {
  var documents = Map<Text, Text>()
  for (name, reference) in [
    ("license", license),
    ("selfie", selfie),
    ("certificate", certificate),
  ] {
    if reference != "" { documents[name] = reference }
  }

  Application { id: "1", applicant: "ann", vehicle: "scooter", documents }
}

fn after_replies(reply: Reply) -> Dossier {
  var dossier = Dossier(offering())
  for name, check in catalog {
    dossier.record(name, check.inputs(dossier.application.documents), reply, start)
  }

  dossier
}

fn all_passed() -> Dossier { after_replies(:judged(Judgment { has_passed: true })) }

fn passed_after(application: Application) -> List<Text> {
  var dossier = all_passed()
  dossier.resubmit(application)
  dossier.findings(catalog, start).passed.keys()
}

test "replacing a document invalidates exactly the checks that read it" {
  expect passed_after(offering()) == ["identity", "driving", "insurance"]
  expect passed_after(offering(license: "l2")) == ["insurance"]
  expect passed_after(offering(selfie: "s2")) == ["driving", "insurance"]
  expect passed_after(offering(certificate: "")) == ["identity", "driving"]
}

test "a missing document rules its checks out" {
  expect Dossier(offering(license: "")).findings(catalog, start).failed.keys()
    == ["identity", "driving"]
}

test "a call with no judgment is neither a pass nor a failure" {
  dossier = after_replies(each(Reply.timed_out, Reply.unusable("status 503")))
  expect dossier.findings(catalog, start) == Findings { vehicle: "scooter" }
}

test "a result expires at the policy's limit or the service's, whichever is first" {
  expect all_passed().findings(catalog, start + 24h - 1ms).passed.size == 3
  expect all_passed().findings(catalog, start + 24h).passed.is_empty()

  dossier = after_replies(:judged(Judgment { has_passed: false, valid_until: start + 1h }))
  expect dossier.findings(catalog, start + 1h - 1ms).failed.size == 3
  expect dossier.findings(catalog, start + 1h).failed.is_empty()
}

test "a result isn't reused once its check reads another document too" {
  var stricter = catalog
  stricter["driving"] = reading(["license", "selfie"])
  expect all_passed().findings(stricter, start).passed.keys() == ["identity", "insurance"]
}
