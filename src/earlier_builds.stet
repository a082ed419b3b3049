// What the files and approvals that earlier builds saved need. The first builds kept no approvals,
// and later ones kept them without their grounds.
import ./approvals { Approval, Editions, Grounds }
import ./dossiers { CheckResult, Dossier }
import ./ends { later, sooner }
import ./memory { File }
import ./policies { Policy }

// Returns the last approval that was given, whichever build saved the file. One from before
// approvals were kept doesn't say what its answer was, but only an approval leaves passes that meet
// every requirement.
pub fn approval_of(file: File, policy: Policy) -> Approval? {
  if file.is_approval_known { return file.approval }
  if file.stage is not :answered { return none }

  until = approvals.end_of_passes(policy, file.dossier, Moment.epoch())
  if until == Moment.epoch() { none } else { Approval(file.dossier.application, until, none) }
}

// Puts a file's approval in it, so that no later policy changes that. Returns whether the file has
// changed, and has to be saved.
pub fn upgrade(edit file: File, policy: Policy) -> Bool {
  if file.is_approval_known { return false }

  file.approval = approval_of(file, policy)
  file.is_approval_known = true
  true
}

// Stands in for `Approval.note_answer` where there are no grounds to follow. `replaced` is the
// result that was on file before this answer.
pub fn note_answer(
  edit approval: Approval,
  check: Str,
  replaced: CheckResult?,
  policy: Policy,
  editions: Editions,
  dossier: Dossier,
  at: Moment,
) {
  require approval.grounds is none
  claim approval.follows_fairly(old approval, policy, editions, dossier, at)

  // Once a pass is replaced, it stands only while the new result does, or the passes on file meet
  // each requirement that names that check.
  claim every time: Moment {
    if replaced is some(last)
        and last.is_a_pass()
        and approval.renewal is :to_come
        and at <= time
        and approval.stands(time) {
      approvals.has_pass(check, policy, dossier, time) or every requirement in policy.requirements {
        not requirement.names(check)
          or any way in requirement.any_of { approvals.is_way_met(way, policy, dossier, time) }
      }
    }
  }

  if not approval.heeds_answers(at) { return }

  current = Grounds(policy, editions, dossier)
  vehicle = dossier.application.vehicle
  if replaced is some(last) and last.is_a_pass() {
    // The policy may have changed, so only the requirements that this answer bears on can end it.
    concerned = policy.requirements.filter(requirement => requirement.names(check))
    end = later(current.end_for_check(check, at), current.end_for(concerned, vehicle, at))
    approval.until = sooner(approval.until, end)
  }

  approval.go_over_if_longer(current, policy, vehicle, at)
}
