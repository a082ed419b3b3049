// Takes in submissions and departures, and answers the applications.
part of desk

pub fn Desk.submit(edit self, application: Application, now: Moment) {
  spec is_old = (old @memory).is_old(:submission(application.identity()))

  // An old submission is told that it was replaced, and nothing else happens.
  claim if is_old {
    replaced = Submission { id: application.id, applicant: application.applicant }
    @effects.notices == old @effects.notices + [:replaced(replaced)] and identical(self, Desk {
      ..old self,
      effects: Effects { ..old @effects, notices: @effects.notices },
    })
  }

  // Any other is acknowledged, and is on file, waiting for its answer, and due to be saved.
  claim if not is_old {
    @memory.files.get(application.applicant) is some(file)
      and file.dossier.application == application
      and file.stage is not :answered
      and @effects.changed.has(application.applicant)
      and @effects.notices.last() == :received(Received {
        id: application.id,
        applicant: application.applicant,
        answer_by: file.due,
      })
  }

  // Only a different submission from the same applicant replaces one, and its sender is told.
  claim if not is_old
      and (old @memory.files).get(application.applicant) is some(before)
      and before.stage is not :answered
      and before.dossier.application != application {
    replaced = Submission { id: before.dossier.application.id, applicant: application.applicant }
    @effects.notices[..@effects.notices.size - 1] == old @effects.notices + [:replaced(replaced)]
  } else {
    @effects.notices[..@effects.notices.size - 1] == old @effects.notices
  }

  // A submission is superseded just when another takes its place, and that's due to be saved.
  claim if not is_old
      and (old @memory.files).get(application.applicant) is some(before)
      and before.dossier.application != application {
    displaced = Line.submission(before.dossier.application.identity())
    @has_noted(displaced, old self)
  } else {
    identical(@memory.history, old @memory.history)
  }

  // What was old stays old, so it can't undo this one later.
  claim every earlier: Line {
    if (old @memory).is_old(earlier) { @memory.is_old(earlier) }
  }

  // No line moves an approval's end, and a different submission stops its renewal.
  claim if not is_old and (old @memory.files).get(application.applicant) is some(before) {
    @memory.files[application.applicant].approval
      == if before.dossier.application != application and before.approval is some(approval) {
        Approval { ..approval, renewal: :stopped }
      } else {
        before.approval
      }
  }

  claim every other: Text {
    other == application.applicant
      or identical(@memory.files.get(other), (old @memory.files).get(other))
  }

  if @memory.is_old(:submission(application.identity())) {
    return @effects.notices.push(:replaced(notices.submission(application)))
  }

  applicant = application.applicant
  is_resubmission =
    @memory.files.get(applicant) is some(last) and last.dossier.application != application
  if is_resubmission { @supersede(applicant) }
  prove every earlier: Line {
    if (old @memory).is_old(earlier) { @memory.is_old(earlier) }
  }

  prove every earlier: Line {
    if (old @memory).is_old(earlier) and earlier.applicant() == applicant {
      @memory.history.is_old(earlier, application)
    }
  }

  edit file = @memory.files.get_or_insert_by(applicant, () => {
    File { dossier: Dossier(application), due: now, stage: :answered, is_approval_known: true }
  })

  // A sender that repeats itself while it's waiting is acknowledged again, and its promise stands.
  if is_resubmission or file.stage is :answered {
    file.dossier.resubmit(application)
    file.due = now + @policy.promise
    file.stage = :open
    @cases.get_or_insert(applicant, Case()).start_afresh()
  }

  @effects.notices.push(:received(Received { id: application.id, applicant, answer_by: file.due }))
  @effects.changed.add(applicant)
  @to_review.add(applicant)

  prove every earlier: Line {
    if (old @memory).is_old(earlier) { @memory.is_old(earlier) }
  }

  // A call goes on if the documents that it was sent are still the ones on offer.
  for check, call in copy @cases[applicant].calls {
    if call is :sent(id, _)
        and not dossiers.are_current(@requests[id].inputs, application.documents) {
      @cancel(applicant, check)
    }
  }
}

// Drops the courier's file and all the work on it, unless the line is old.
pub fn Desk.leave(edit self, departure: Departure) {
  spec line = Line.departure(departure)
  spec is_old = (old @memory).is_old(line)
  spec sender = Submission { id: departure.id, applicant: departure.applicant }

  // An old departure is told that it was replaced, and nothing else happens.
  claim if is_old {
    @effects.notices == old @effects.notices + [:replaced(sender)] and identical(self, Desk {
      ..old self,
      effects: Effects { ..old @effects, notices: @effects.notices },
    })
  }

  // One that's new is remembered, and due to be saved, as coming after every submission so far.
  claim if not (old @memory.history.places).has(line) {
    not is_old
      and @memory.history.places.get(line) == @memory.history.submissions
      and @effects.noted.has((line, @memory.history.submissions))
  }

  // Their file is gone, which is due to be saved, and nobody else's changes.
  claim is_old or not @memory.files.has(departure.applicant)
  claim if not is_old and (old @memory.files).has(departure.applicant) {
    @effects.departed == old @effects.departed + [departure.applicant]
      and not @cases.has(departure.applicant)
  }

  claim every other: Text {
    other == departure.applicant
      or (identical(@memory.files.get(other), (old @memory.files).get(other))
        and identical(@cases.get(other), (old @cases).get(other))
        and @effects.changed.has(other) == (old @effects.changed).has(other))
  }

  // They're told `left`, after `replaced` if a submission was still waiting.
  claim if not is_old
      and (old @memory.files).get(departure.applicant) is some(before)
      and before.stage is not :answered {
    replaced = notices.submission(before.dossier.application)
    @effects.notices == old @effects.notices + [:replaced(replaced), :left(sender)]
  } else {
    is_old or @effects.notices == old @effects.notices + [:left(sender)]
  }

  // Each call that was sent for their case is canceled, and its reply will find no request.
  claim if not is_old
      and (old @memory.files).has(departure.applicant)
      and (old @cases).get(departure.applicant) is some(case) {
    every _, call in case.calls {
      if call is :sent(id, _) { @effects.canceled.has(id) and not @requests.has(id) }
    }
  }

  // What was spent stays on record.
  claim every check, before in old @memory.records {
    @memory.records.get(check) is some(record)
      and (record.calls, record.spent_cents) == (before.calls, before.spent_cents)
  }

  applicant = departure.applicant
  if @memory.is_old(:departure(departure)) {
    return @effects.notices.push(:replaced(Submission { id: departure.id, applicant }))
  }

  if @memory.files.has(applicant) {
    @supersede(applicant)
    @memory.files.swap_remove(applicant)
    if @cases.has(applicant) { @close_case(applicant) }
    @queues.void_places(applicant)
    @approval_reviews.set(applicant, none)
    @to_review.swap_remove(applicant)
    @effects.changed.swap_remove(applicant)
    @effects.departed.push(applicant)
  }

  @note_line(:departure(departure))
  @effects.notices.push(:left(Submission { id: departure.id, applicant }))
}

// Ends the submission on file, because a different one has come or its courier has left. From now
// on it can't undo a newer one.
fn Desk.supersede(edit self, applicant: Str) {
  spec before = (old @memory.files)[applicant]
  claim @has_noted(:submission(before.dossier.application.identity()), old self)

  // What was old stays old, with this submission on file or with any that may take its place.
  claim every earlier: Line {
    if (old @memory).is_old(earlier) { @memory.is_old(earlier) }
  }

  claim every earlier: Line, newer: Application {
    if (old @memory.history).is_old(earlier, before.dossier.application)
        and not (old @memory.history).is_old(
          :submission(newer.identity()),
          before.dossier.application,
        ) {
      @memory.history.is_old(earlier, newer)
    }
  }

  // Its sender is told, if it was still waiting.
  claim if before.stage is :answered {
    @effects.notices == old @effects.notices
  } else {
    @effects.notices
      == old @effects.notices + [:replaced(notices.submission(before.dossier.application))]
  }

  // No file changes, except that this one's renewal is stopped.
  claim @memory.files.get(applicant) is some(file)
    and identical(file, File { ..before, approval: file.approval })
    and file.approval
      == if before.approval is some(approval) {
        Approval { ..approval, renewal: :stopped }
      } else {
        none
      }

  claim every other: Text {
    other == applicant or identical(@memory.files.get(other), (old @memory.files).get(other))
  }

  edit file = @memory.files[applicant]
  if file.stage is not :answered {
    @effects.notices.push(:replaced(notices.submission(file.dossier.application)))
  }

  if edit file.approval is some(approval) { approval.renewal = :stopped }
  superseded = Line.submission(file.dossier.application.identity())
  @note_line(superseded)
}

// Whether the history has gained this line and no other, and any gain is due to be saved.
spec fn Desk.has_noted(self, line: Line, earlier: Desk) -> Bool {
  places = @memory.history.places
  had = earlier.memory.history.places
  (every each: Line { places.has(each) == (each == line or had.has(each)) })
    and @effects.noted
      == earlier.effects.noted
        + if had.has(line) { [] } else { [(line, @memory.history.submissions)] }
}

fn Desk.note_line(edit self, take line: Line) {
  if @memory.history.note(line) is some(place) { @effects.noted.push((line, place)) }
}

fn Desk.review_application(edit self, applicant: Str, now: Moment, edit rankings: Rankings) {
  claim @has_only_reviewed(old self, now)

  edit file = @memory.files[applicant]
  if notices.answer(@policy, file.dossier, now) is some(answer) {
    if answer is :approved(to) {
      grounds = Grounds(@policy, @memory.editions, file.dossier)
      file.approval = Approval(file.dossier.application, to.until, grounds).after(file.approval)
    }

    @cases[applicant].start_afresh()
    return @announce(applicant, :answered, answer)
  }

  findings = file.dossier.findings(@policy.checks, now)
  due = file.due
  if file.stage is :open and now >= due {
    waiting_for = requirements.open_checks(@policy.requirements, findings)
    delayed = Delayed { id: file.dossier.application.id, applicant, waiting_for }
    @announce(applicant, :delayed, :delayed(delayed))
  }

  @take_step(applicant, findings, due, now, edit rankings)
}
