// What the sign-up centers are told.
import json { Json }
import ./applications { Application }
import ./dossiers { Dossier }
import ./policies { Policy }
import ./requirements { Alternative, Requirement }

// A submission gets `received`, perhaps `delayed`, and then one of the next three.
pub type Notice =
  | received(Received)
  | delayed(Delayed)
  | approved(Submission)
  | needs_fix(NeedsFix)
  | replaced(Submission)
  | invalid(Invalid)

pub Notice is Json { tag = :member("status") }

pub data Submission { id: Text, applicant: Text }
pub data Received { id: Text, applicant: Text, answer_by: Moment }
pub data Delayed { id: Text, applicant: Text, waiting_for: List<Text> }
pub data NeedsFix { id: Text, applicant: Text, fixes: List<Fix> }
pub data Invalid { line: Int, error: Text }

// A requirement that isn't met, and the ways to put that right.
pub data Fix { requirement: Text, any_of: List<Remedy> }

// `documents` are the ones to send or replace.
pub data Remedy { documents: List<Text>, message: Text }

pub fn submission(application: Application) -> Submission {
  Submission { id: application.id, applicant: application.applicant }
}

// Returns the final answer, or none if the results on file don't settle it.
pub fn answer(policy: Policy, dossier: Dossier, now: Moment) -> Notice? {
  claim match requirements.verdict(policy.requirements, dossier.findings(policy.checks, now)) {
    :approved => result is some(:approved(to)) and to.applicant == dossier.application.applicant
    :needs_fix => result is some(:needs_fix(to))
      and to.applicant == dossier.application.applicant
      and not to.fixes.is_empty()
    :undecided => result is none
  }

  // Nobody is approved on a result that has lapsed, or that its service didn't pass.
  claim if result is some(:approved(_)) {
    every requirement in policy.requirements {
      any way in requirement.any_of {
        way.allows(dossier.application.vehicle) and every check in way.checks {
          dossier.results.get(check) is some(kept)
            and kept.judgment.has_passed
            and (kept.judgment.valid_until is none
              or (kept.judgment.valid_until is some(end) and now < end))
        }
      }
    }
  }

  findings = dossier.findings(policy.checks, now)
  match requirements.verdict(policy.requirements, findings) {
    :undecided => none
    :approved => :approved(submission(dossier.application))
    :needs_fix => {
      unmet = policy.requirements.filter(requirement => not requirement.is_possible(findings))
      fixes = unmet.map(requirement => fix_for(requirement, policy, dossier, now))
      :needs_fix(NeedsFix {
        id: dossier.application.id,
        applicant: dossier.application.applicant,
        fixes,
      })
    }
  }
}

fn fix_for(requirement: Requirement, policy: Policy, dossier: Dossier, now: Moment) -> Fix {
  var any_of = List<Remedy>()
  for way in requirement.any_of {
    if way.allows(dossier.application.vehicle) {
      any_of.push_unique(remedy_for(way, policy, dossier, now))
    }
  }

  if any_of.is_empty() {
    vehicles = Set.of(requirement.any_of.flat_map(way => way.vehicles)).keys().join(", ")
    any_of.push(Remedy { documents: [], message: "Choose one of these vehicles: {vehicles}." })
  }

  Fix { requirement: requirement.name, any_of }
}

// Lists all that's known to stand in the way of one alternative.
fn remedy_for(way: Alternative, policy: Policy, dossier: Dossier, now: Moment) -> Remedy {
  var missing = Set<Text>(), rejected = Set<Text>(), sentences = List<Text>()
  for name in way.checks {
    check = policy.checks[name]
    missing.extend(check.missing_from(dossier.application.documents))
    if dossier.judgment(name, check, now) is some(judgment) and not judgment.has_passed {
      rejected.extend(check.reads)
      sentences.push_unique(
        if judgment.reason is some(reason) { "{check.fix} ({reason})" } else { check.fix }
      )
    }
  }

  if not missing.is_empty() {
    sentences.push("Add what's missing: {missing.keys().join(", ")}.")
  }

  Remedy { documents: rejected.union(missing).keys(), message: sentences.join(" ") }
}
