// Carries out each case's plan: queues its calls, sends or cancels them, and files their replies.
part of desk

fn Desk.take_step(
  edit self,
  applicant: Str,
  findings: Findings,
  due: Moment,
  now: Moment,
  edit rankings: Rankings,
) {
  claim @has_only_planned(old self)

  for check in @cases[applicant].note_expiries(findings, @policy, now) {
    @effects.expiries.push(Expiry { applicant, check })
  }

  purpose = if @is_answered(applicant) { Purpose.renewal } else { :application }
  step = @cases[applicant].next_step(findings, due, @conditions(purpose, now), edit rankings)
  for check in step.cancel { @cancel(applicant, check) }
  for check in step.start {
    @cases[applicant].calls[check] = :queued(purpose)
    @queues.join(check, applicant, purpose)
  }

  @case_reviews.set(applicant, step.review_at)
  @queues.watch(applicant, step.watch)
}

fn Desk.conditions(self, purpose: Purpose, now: Moment) -> Conditions {
  Conditions {
    policy: @policy,
    records: @memory.records,
    stuck: @queues.stuck_checks(purpose),
    now,
    is_input_over: @input_ended_at is not none,
  }
}

// A call may have joined its queue before the delays were known. So each that's about to be sent
// goes by a plan from this round, which may have it give up its turn.
fn Desk.review_turns(
  edit self,
  check: Str,
  now: Moment,
  edit rankings: Rankings,
  edit reviewed: Set<Text>,
) {
  claim @has_only_reviewed(old self, now)

  var walk = @queues.walk(check)
  loop {
    applicant = @queues.find_next_up(edit walk, @cases, each => {
      not reviewed.has(each) and @is_in_doubt(each, check, now)
    }) else return

    reviewed.add(applicant)
    @review(applicant, now, edit rankings)
  }
}

fn Desk.is_in_doubt(self, applicant: Str, check: Str, now: Moment) -> Bool {
  @cases[applicant].is_in_doubt(check, @memory.files[applicant].due, @conditions(:application, now))
}

fn Desk.serve_queue(edit self, name: Str, now: Moment) {
  claim identical(@effects.notices, old @effects.notices) and identical(@policy, old @policy)
  claim every applicant in old @effects.changed { @effects.changed.has(applicant) }

  // Only a file's questions change, and they're due to be saved.
  claim every applicant, before in old @memory.files {
    @memory.files.get(applicant) is some(file)
      and identical(file, File { ..before, questions: file.questions })
      and (identical(file, before) or @effects.changed.has(applicant))
  }

  claim every id, _ in old @requests { @requests.has(id) }
  claim every request in @effects.requests {
    (any earlier in old @effects.requests { identical(earlier, request) })
      or @is_asking(request, now)
  }

  check = @policy.checks[name]
  while @queues.take_turn(name, @cases) is some(applicant) {
    edit file = @memory.files[applicant]
    inputs = check.inputs(file.dossier.application.documents)
    Asking { replaces, first_sent, .. } =
      file.questions.ask(name, inputs, file.dossier.last_answered(name), now)
    request = Request { id: @next_id, applicant, check: name, inputs, replaces, first_sent }

    @next_id += 1
    @cases[applicant].calls[name] = :sent(request.id, now)
    @memory.records[name].count_call(check.price)
    @requests[request.id] = request
    @effects.changed.add(applicant)
    @effects.requests.push(request)
  }
}

spec fn Desk.is_asking(self, request: Request, now: Moment) -> Bool {
  @requests.get(request.id) == request
    and now - request.first_sent < 24h
    and @memory.files.get(request.applicant) is some(file)
    and @policy.checks.get(request.check) is some(check)
    and every name: Text {
      request.inputs.get(name)
        == if check.reads.has(name) { file.dossier.application.documents.get(name) } else { none }
    }
}

pub fn Desk.take_reply(edit self, id: Int, reply: Reply, took: Duration, arrived_at: Moment) {
  // A judgment is filed under the applicant, the check and the documents that it was asked for.
  claim if (old @requests).get(id) is some(request) and reply is :judged(judgment) {
    @memory.files.get(request.applicant) is some(file)
      and file.dossier.results.get(request.check)
        == CheckResult { judgment, inputs: request.inputs, at: arrived_at }
      and @effects.changed.has(request.applicant)
  }

  // No other result changes, and nor does any other check's record.
  claim @memory.files.size == (old @memory.files).size
  claim if (old @requests).get(id) is some(request) {
    (every applicant, before in old @memory.files {
      @memory.files.get(applicant) is some(file)
        and file.dossier.application == before.dossier.application
        and every check: Text {
          (reply is :judged(_) and applicant == request.applicant and check == request.check)
            or file.dossier.results.get(check) == before.dossier.results.get(check)
        }
    })
      and every check: Text {
        check == request.check
          or identical(@memory.records.get(check), (old @memory.records).get(check))
      }
  }

  // A call that brought no judgment changes no approval, and nor does one about somebody else.
  claim every applicant, before in old @memory.files {
    (reply is :judged(_)
        and (old @requests).get(id) is some(request)
        and request.applicant == applicant)
      or (@memory.files.get(applicant) is some(file) and file.approval == before.approval)
  }

  // A second reply to a call, or one to a call that was canceled, changes nothing.
  claim not @requests.has(id)
  claim (old @requests).has(id) or identical(self, old self)

  // A reply can cross with its call's cancellation.
  Request { applicant, check, inputs, .. } = @requests.swap_remove(id) else return
  @queues.note_reply(check, reply, edit @to_review)
  @memory.records[check].learn(reply, took, arrived_at, @policy.checks[check].timeout)
  edit file = @memory.files[applicant]
  replaced = file.dossier.record(check, inputs, reply, arrived_at)

  edit case = @cases[applicant]
  case.calls.swap_remove(check)
  if reply is :judged(_) {
    case.note_result(check, file.dossier.results[check].end(@policy.checks[check]))
    file.questions.note_answer(check, inputs)
    @update_approval(applicant, check, replaced, arrived_at)
  } else {
    case.note_setback(check, arrived_at)
  }

  @effects.changed.add(applicant)
  @to_review.add(applicant)
}

fn Desk.cancel(edit self, applicant: Str, check: Str) {
  if @cases[applicant].calls.swap_remove(check) is some(:sent(id, _)) {
    @requests.swap_remove(id)
    @queues.note_cancel(check)
    @memory.records[check].count_cancel()
    @effects.canceled.push(id)
  }
}

fn Desk.close_case(edit self, applicant: Str) {
  claim @has_only_planned(old self)
  claim every other: Text {
    other == applicant or identical(@cases.get(other), (old @cases).get(other))
  }

  claim every _, call in (old @cases)[applicant].calls {
    if call is :sent(id, _) { @effects.canceled.has(id) and not @requests.has(id) }
  }

  checks = @cases[applicant].calls.keys()
  for i, check in checks {
    invariant every other: Text {
      other == applicant or identical(@cases.get(other), (old @cases).get(other))
    }

    invariant @cases.has(applicant) and every name, call in (old @cases)[applicant].calls {
      if call is :sent(id, _) {
        (@effects.canceled.has(id) and not @requests.has(id))
          or (not checks[..i].has(name) and @cases[applicant].calls.get(name) == call)
      }
    }

    @cancel(applicant, check)
  }

  @cases.swap_remove(applicant)
  @case_reviews.set(applicant, none)
  @queues.watch(applicant, [])
}

// Whether only the calls and their records have changed since `earlier`.
spec fn Desk.has_only_planned(self, earlier: Desk) -> Bool {
  identical(@effects, Effects {
    ..earlier.effects,
    canceled: @effects.canceled,
    expiries: @effects.expiries,
  })
    and identical(@policy, earlier.policy)
    and identical(@memory.files, earlier.memory.files)
}
