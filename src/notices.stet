// What the sign-up centers are told.
import json { Json }
import ./applications { Application }
import ./approvals
import ./dossiers { Dossier }
import ./ends
import ./policies { Policy }
import ./requirements { Alternative, Requirement }

// A submission gets `received`, perhaps `delayed`, and then one of the next three. An approved one
// may get the three after that. A departure gets `left`. An old line of either kind gets only
// `replaced`.
pub type Notice =
  | received(Received)
  | delayed(Delayed)
  | approved(Approved)
  | needs_fix(NeedsFix)
  | replaced(Submission)
  | renewed(Approved)
  | renewal_failed(RenewalFailed)
  | lapsed(Submission)
  | left(Submission)
  | invalid(Invalid)

pub Notice is Json { tag = :member("status") }

pub data Submission { id: Text, applicant: Text }
pub data Received { id: Text, applicant: Text, answer_by: Moment }
pub data Delayed { id: Text, applicant: Text, waiting_for: List<Text> }
pub data Approved { id: Text, applicant: Text, until: Moment? }
pub data NeedsFix { id: Text, applicant: Text, fixes: List<Fix> }
pub data RenewalFailed { id: Text, applicant: Text, until: Moment?, fixes: List<Fix> }
pub data Invalid { line: Int, error: Text }

// A requirement that isn't met, and the ways to put that right.
pub data Fix { requirement: Text, any_of: List<Remedy> }

// `documents` are the ones to send or replace.
pub data Remedy { documents: List<Text>, message: Text }

pub fn submission(application: Application) -> Submission {
  Submission { id: application.id, applicant: application.applicant }
}

// Whether one of these checks reads the document, and finds it missing or has failed.
spec fn is_at_fault(
  document: Str,
  checks: [Text],
  policy: Policy,
  dossier: Dossier,
  now: Moment,
) -> Bool {
  any name in checks {
    policy.checks.get(name) is some(check)
      and check.reads.has(document)
      and (not dossier.application.documents.has(document)
        or (dossier.judgment(name, check, now) is some(judgment) and not judgment.has_passed))
  }
}

// Whether a remedy names all the documents that are at fault in this alternative, and no others.
spec fn Remedy.mends(
  self,
  way: Alternative,
  policy: Policy,
  dossier: Dossier,
  now: Moment,
) -> Bool {
  every document: Text {
    @documents.has(document) == is_at_fault(document, way.checks, policy, dossier, now)
  }
}

// Whether a fix has a remedy for each alternative that the applicant's vehicle may use, and names
// no document besides.
spec fn Fix.mends(
  self,
  requirement: Requirement,
  policy: Policy,
  dossier: Dossier,
  now: Moment,
) -> Bool {
  vehicle = dossier.application.vehicle
  @requirement == requirement.name
    and @any_of.size > 0
    and (every way in requirement.any_of {
      not way.allows(vehicle) or any remedy in @any_of { remedy.mends(way, policy, dossier, now) }
    })
    and (every remedy in @any_of {
      remedy.documents.size == 0 or any way in requirement.any_of {
        way.allows(vehicle) and remedy.mends(way, policy, dossier, now)
      }
    })
}

// Returns the final answer, or none if the results on file don't settle it.
pub fn answer(policy: Policy, dossier: Dossier, now: Moment) -> Notice? {
  claim match requirements.verdict(policy.requirements, dossier.findings(policy.checks, now)) {
    :approved => result is some(:approved(to))
      and to.id == dossier.application.id
      and to.applicant == dossier.application.applicant
    :needs_fix => result is some(:needs_fix(to))
      and to.id == dossier.application.id
      and to.applicant == dossier.application.applicant
      and not to.fixes.is_empty()
    :undecided => result is none
  }

  // There's a fix for each requirement that can't be met, and for no other.
  claim if result is some(:needs_fix(to)) {
    findings = dossier.findings(policy.checks, now)
    (every fix in to.fixes {
      any requirement in policy.requirements {
        not requirement.is_possible(findings) and fix.mends(requirement, policy, dossier, now)
      }
    })
      and (every requirement in policy.requirements {
        requirement.is_possible(findings)
          or any fix in to.fixes { fix.mends(requirement, policy, dossier, now) }
      })
  }

  // Nobody is approved on a result that has lapsed, is too old to reuse, is about other documents
  // than theirs, or that its service didn't pass.
  claim if result is some(:approved(_)) {
    every requirement in policy.requirements {
      any way in requirement.any_of {
        way.allows(dossier.application.vehicle) and every check in way.checks {
          dossier.results.get(check) is some(kept)
            and kept.judgment.has_passed
            and (kept.judgment.valid_until is none
              or (kept.judgment.valid_until is some(end) and now < end))
            and policy.checks.get(check) is some(terms)
            and (terms.valid_for is none
              or (terms.valid_for is some(span) and now - kept.at < span))
            and every document in terms.reads {
              dossier.application.documents.get(document) is some(reference)
                and kept.inputs.get(document) == reference
            }
        }
      }
    }
  }

  // An approval ends just when the passes on file stop meeting every requirement.
  claim if result is some(:approved(to)) {
    every at: Moment {
      if now <= at {
        ends.is_before(at, to.until) == approvals.is_covered(policy, dossier, at)
      }
    }
  }

  findings = dossier.findings(policy.checks, now)
  match requirements.verdict(policy.requirements, findings) {
    :undecided => none
    :approved => :approved(Approved {
      id: dossier.application.id,
      applicant: dossier.application.applicant,
      until: approvals.end_of_passes(policy, dossier, now),
    })
    :needs_fix => {
      unmet = policy.requirements.filter(requirement => not requirement.is_possible(findings))
      fixes = unmet.map(requirement => fix_for(requirement, policy, dossier, now))
      :needs_fix(NeedsFix {
        id: dossier.application.id,
        applicant: dossier.application.applicant,
        fixes,
      })
    }
  }
}

// Returns how a renewal ends, or none if the results that it counts don't settle it. `until` is
// when the approval ends without it.
pub fn renewal_answer(policy: Policy, counted: Dossier, until: Moment?, now: Moment) -> Notice? {
  // It's renewed only on passes that meet every requirement, and until they stop.
  claim if result is some(:renewed(to)) {
    every at: Moment {
      if now <= at {
        ends.is_before(at, to.until) == approvals.is_covered(policy, counted, at)
      }
    }
  }

  claim match requirements.verdict(policy.requirements, counted.findings(policy.checks, now)) {
    :approved => result is some(:renewed(to))
      and to.id == counted.application.id
      and to.applicant == counted.application.applicant
    :needs_fix => result is some(:renewal_failed(to))
      and to.id == counted.application.id
      and to.applicant == counted.application.applicant
      and to.until == until
    :undecided => result is none
  }

  match try answer(policy, counted, now) {
    :approved(to) => :renewed(to)
    :needs_fix(NeedsFix { id, applicant, fixes }) =>
      :renewal_failed(RenewalFailed { id, applicant, until, fixes })
    else => panic("an answer is an approval or a fix")
  }
}

fn fix_for(requirement: Requirement, policy: Policy, dossier: Dossier, now: Moment) -> Fix {
  claim result.mends(requirement, policy, dossier, now)

  var any_of = List<Remedy>()
  for way in requirement.any_of {
    if way.allows(dossier.application.vehicle) {
      any_of.push_unique(remedy_for(way, policy, dossier, now))
    }
  }

  if any_of.is_empty() {
    vehicles = Set.of(requirement.any_of.flat_map(way => way.vehicles)).keys().join(", ")
    any_of.push(Remedy { documents: [], message: "Choose one of these vehicles: {vehicles}." })
  }

  Fix { requirement: requirement.name, any_of }
}

// Lists all that's known to stand in the way of one alternative.
fn remedy_for(way: Alternative, policy: Policy, dossier: Dossier, now: Moment) -> Remedy {
  claim result.mends(way, policy, dossier, now)

  var missing = Set<Text>(), rejected = Set<Text>(), sentences = List<Text>()
  for i, name in way.checks {
    invariant every document: Text {
      (missing.has(document) or rejected.has(document))
        == is_at_fault(document, way.checks[..i], policy, dossier, now)
    }

    check = policy.checks[name]
    missing.extend(check.missing_from(dossier.application.documents))
    if dossier.judgment(name, check, now) is some(judgment) and not judgment.has_passed {
      rejected.extend(check.reads)
      sentences.push_unique(
        if judgment.reason is some(reason) and not reason.is_blank() {
          "{check.fix} ({reason})"
        } else {
          check.fix
        }
      )
    }
  }

  if not missing.is_empty() {
    sentences.push("Add what's missing: {missing.keys().join(", ")}.")
  }

  Remedy { documents: rejected.union(missing).keys(), message: sentences.join(" ") }
}
