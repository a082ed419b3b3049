// One applicant's latest application, and the results that are on file for it.
import bytes { Bytes }
import time
import ./applications { Application, Documents }
import ./checks { Check, Judgment, Reply }
import ./ends { is_before, sooner }
import ./requirements { Findings }

// A service's judgment as it gave it, the documents that it was about, and when it arrived.
pub data CheckResult { judgment: Judgment, inputs: Documents, at: Moment }
pub CheckResult is Bytes

pub fn CheckResult.is_a_pass(self) -> Bool { @judgment.on_arrival(@at).has_passed }

// When it can no longer be used, if ever.
pub fn CheckResult.end(self, check: Check) -> Moment? {
  sooner(@judgment.on_arrival(@at).valid_until, check.valid_for.map(span => @at + span))
}

// `dropped` has when each check's last result to be dropped by a resubmission had arrived.
pub type Dossier {
  pub readonly application: Application,
  pub readonly results: Map<Text, CheckResult> = Map(),
  dropped: Map<Text, Moment> = Map(),
}

pub Dossier is Bytes

pub fn Dossier.new(take application: Application) -> Dossier { Dossier { application } }

// Whether every document in `inputs` is still the one that the applicant is offering.
pub fn are_current(inputs: Documents, documents: Documents) -> Bool {
  inputs.all((name, reference) => documents.get(name) == reference)
}

// When a check's service last answered, even if that result has been dropped since.
pub fn Dossier.last_answered(self, check: Str) -> Moment? {
  @results.get(check)?.at else @dropped.get(check)
}

pub fn Dossier.resubmit(edit self, application: Application) {
  claim @application == application

  // A result is dropped if a document that it read was replaced or withdrawn, and only then.
  claim every check, before in old @results {
    if any name, reference in before.inputs { application.documents.get(name) != reference } {
      not @results.has(check)
    } else {
      @results.get(check) == before
    }
  }

  claim every check, _ in @results { (old @results).has(check) }

  for check, kept in @results {
    if not are_current(kept.inputs, application.documents) { @dropped[check] = kept.at }
  }

  @results.retain((_, kept) => are_current(kept.inputs, application.documents))
  @application = application
}

// Returns the result that a judgment replaces, if any.
pub fn Dossier.record(
  edit self,
  check: Str,
  inputs: Documents,
  reply: Reply,
  at: Moment,
) -> ignorable CheckResult? {
  claim result == if reply is :judged(_) { (old @results).get(check) } else { none }

  // A call that brought no judgment leaves no mark on the applicant.
  claim if reply is not :judged(_) { identical(self, old self) }
  claim if reply is :judged(judgment) {
    @results.get(check) == CheckResult { judgment, inputs, at }
  }

  // Whatever a service says of the documents on offer, it settles the check when it arrives.
  claim every terms: Check {
    if reply is :judged(_)
        and (every document in terms.reads {
          inputs.get(document) == @application.documents.get(document)
        })
        and (terms.valid_for is none or (terms.valid_for is some(span) and at < at + span)) {
      @judgment(check, terms, at) is not none
    }
  }

  claim every other: Text {
    other == check or @results.get(other) == (old @results).get(other)
  }

  :judged(judgment) = reply else return none
  @results.put(check, CheckResult { judgment, inputs, at })
}

// The inputs are compared again here, since the policy may have changed what the check reads.
fn CheckResult.is_about(self, check: Check, documents: Documents) -> Bool {
  check.reads.all(name => @inputs.get(name) == documents.get(name))
}

fn CheckResult.is_valid(self, check: Check, documents: Documents, now: Moment) -> Bool {
  is_before(now, @end(check)) and @is_about(check, documents)
}

// Whether a check's result is a pass of the documents on offer, which still hasn't ended `at` then.
pub spec fn Dossier.has_pass(self, name: Str, check: Check, at: Moment) -> Bool {
  @results.get(name) is some(kept)
    and kept.judgment.has_passed
    and (every document in check.reads {
      @application.documents.get(document) is some(reference)
        and kept.inputs.get(document) == reference
    })
    and (kept.judgment.valid_until is none
      or (kept.judgment.valid_until is some(end) and kept.at < end and at < end))
    and (check.valid_for is none or (check.valid_for is some(span) and at < kept.at + span))
}

// Returns a check's result if it's a pass of the documents on offer, even one that has ended.
pub fn Dossier.pass(self, name: Str, check: Check) -> read CheckResult? {
  kept = try @results.get(name)
  if not check.reads.all(document => @application.documents.has(document)) { return none }
  if not kept.is_about(check, @application.documents) { return none }
  if kept.is_a_pass() { kept } else { none }
}

// Returns what the judgment that's on file for a check counts as, if it can still be used.
pub fn Dossier.judgment(self, name: Str, check: Check, now: Moment) -> Judgment? {
  // A result is used exactly while it's unexpired, and about the documents now on offer. One that
  // arrived lapsed doesn't expire at its `valid_until`.
  claim (result is not none)
    == (@results.get(name) is some(kept)
      and (every document in check.reads {
        kept.inputs.get(document) == @application.documents.get(document)
      })
      and (kept.judgment.valid_until is none
        or (kept.judgment.valid_until is some(end) and (now < end or end <= kept.at)))
      and (check.valid_for is none or (check.valid_for is some(span) and now < kept.at + span)))

  // One that arrived lapsed is a failure, and any other is just what the service said.
  claim if result is some(judgment) and @results.get(name) is some(kept) {
    if kept.judgment.valid_until is some(end) and end <= kept.at {
      not judgment.has_passed
    } else {
      judgment == kept.judgment
    }
  }

  kept = try @results.get(name)
  if not kept.is_valid(check, @application.documents, now) { return none }
  kept.judgment.on_arrival(kept.at)
}

// Returns the dossier as a renewal sees it now, where only passes that outlast `until` count. One
// whose papers run out by then is a failure, and one that's just too old has to be bought again.
pub fn Dossier.outlasting(self, until: Moment, checks: Map<Text, Check>, now: Moment) -> Dossier {
  claim identical(result.application, @application)

  // A pass is left as it is if it outlasts `until`, and no other counts.
  claim every name, check in checks {
    if @has_pass(name, check, until) {
      identical(result.results.get(name), @results.get(name))
    } else {
      result.pass(name, check) is none
    }
  }

  // The only failure that's added is of a pass whose `valid_until` is too soon.
  claim every name, counted in result.results {
    @results.get(name) is some(kept)
      and (identical(counted, kept)
        or (kept.judgment.valid_until is some(end)
          and end <= until
          and not counted.judgment.has_passed))
  }

  var seen = self
  for name, check in checks {
    pass = @pass(name, check) else continue
    if is_before(until, pass.end(check)) { continue }

    if pass.judgment.valid_until is some(end) and end <= until {
      judgment = Judgment { has_passed: false, reason: "valid until {time.date(end)}" }
      seen.results[name] = CheckResult { judgment, inputs: pass.inputs, at: now }
    } else {
      seen.results.swap_remove(name)
    }
  }

  seen
}

// A check whose documents are missing can't pass, so it counts as failed without being run.
pub fn Dossier.findings(self, checks: Map<Text, Check>, now: Moment) -> Findings {
  claim result.vehicle == @application.vehicle
  claim requirements.is_consistent(result)

  // Only a missing document or a service's own judgment counts against an applicant.
  claim every name: Text {
    result.failed.has(name)
      == (checks.get(name) is some(check)
        and ((any document in check.reads { not @application.documents.has(document) })
          or (@judgment(name, check, now) is some(judgment) and not judgment.has_passed)))
  }

  claim every name: Text {
    result.passed.has(name)
      == (checks.get(name) is some(check)
        and (every document in check.reads { @application.documents.has(document) })
        and @judgment(name, check, now) is some(judgment)
        and judgment.has_passed)
  }

  var findings = Findings { vehicle: @application.vehicle }
  for name, check in checks {
    if not check.reads.all(document => @application.documents.has(document)) {
      findings.failed.add(name)
    } else if @judgment(name, check, now) is some(judgment) {
      if judgment.has_passed { findings.passed.add(name) } else { findings.failed.add(name) }
    }
  }

  findings
}
