// Keeps each approval up with its passes, announces its end, and renews it.
part of desk

// Follows a check's answer, which arrived `at` that time and has `replaced` any earlier result.
fn Desk.update_approval(edit self, applicant: Str, check: Str, replaced: CheckResult?, at: Moment) {
  editions = @memory.editions
  edit file = @memory.files[applicant]
  edit approval = file.approval else return
  if approval.grounds is none {
    earlier_builds.note_answer(edit approval, check, replaced, @policy, editions, file.dossier, at)
  } else {
    approval.note_answer(check, @policy, editions, file.dossier, at)
  }
}

fn Desk.review_lapse(edit self, applicant: Str, now: Moment) {
  claim @has_only_reviewed(old self, now)

  // An approval's end is announced once it has come, and only once, if the policy has renewals.
  claim if (old @memory.files)[applicant].approval is some(before)
      and before.until is some(end)
      and end <= now
      and not before.has_lapsed
      and @policy.renew_before is not none {
    @effects.notices == old @effects.notices + [:lapsed(Submission { id: before.id, applicant })]
      and @memory.files[applicant].approval == Approval { ..before, has_lapsed: true }
  } else {
    @effects.notices == old @effects.notices
  }

  edit approval = @memory.files[applicant].approval else return
  if @policy.renew_before is none or approval.has_lapsed or approval.stands(now) { return }

  approval.has_lapsed = true
  @effects.changed.add(applicant)
  @effects.notices.push(:lapsed(Submission { id: approval.id, applicant }))
}

// A renewal takes over the calls that were sent for the answer before it, and may be followed by
// another at once. If none is due, the case is closed.
fn Desk.review_renewal(edit self, applicant: Str, now: Moment, edit rankings: Rankings) {
  require @is_answered(applicant)
  claim @has_only_reviewed(old self, now)

  while @memory.files[applicant].approval is some(approval)
      and approval.to_outlast(@policy, min(now, @input_ended_at else now)) is some(end) {
    invariant @has_only_reviewed(old self, now) and @is_answered(applicant)

    counted = @memory.files[applicant].dossier.outlasting(end, @policy.checks, now)
    answer = notices.renewal_answer(@policy, counted, approval.until, now) else {
      if not @cases.has(applicant) { @cases[applicant] = Case() }

      // It has no promise, so it goes as an application does once its promised time has come.
      return @take_step(applicant, counted.findings(@policy.checks, now), now, now, edit rankings)
    }

    @memory.files[applicant].approval = if answer is :renewed(to) {
      grounds = Grounds(@policy, @memory.editions, @memory.files[applicant].dossier)
      Approval(counted.application, to.until, grounds)
    } else {
      Approval { ..approval, renewal: :failed }
    }

    @announce(applicant, :answered, answer)
    if edit @cases.get(applicant) is some(case) { case.forget_fruitful_tries() }
  }

  if @cases.has(applicant) { @close_case(applicant) }
}
