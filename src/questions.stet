// The questions about one applicant that were sent and have had no answer. One that's asked again
// keeps its idempotency key, so that its service can charge for it once.
import bytes { Bytes }
import ./applications { Documents }

// A key's time is limited, since an answer that a service replays can't be told from a new one.
pub fn may_send(first_sent: Moment, now: Moment) -> Bool { now - first_sent < 24h }

// All that a key is made from, besides the applicant. `replaces` is the time of this check's last
// answer about them before `first_sent`, if any.
pub data Asking { check: Text, inputs: Documents, replaces: Moment?, first_sent: Moment }

pub type Unanswered { askings: List<Asking> = [] }
pub Unanswered is Bytes

pub fn Unanswered.new() -> Unanswered { Unanswered {} }

fn Asking.is_of(self, check: Str, inputs: Documents) -> Bool {
  @check == check and @inputs == inputs
}

// Notes that a question is being sent, and returns what its key is to be made from.
pub fn Unanswered.ask(
  edit self,
  check: Str,
  inputs: Documents,
  last_answered: Moment?,
  now: Moment,
) -> Asking {
  claim result.is_of(check, inputs) and @askings.has(result)

  // A key is never a day old, and until then it's neither forgotten nor changed.
  claim now - result.first_sent < 24h
  claim (old @askings).has(result) or result.first_sent == now
  claim every earlier in old @askings {
    if now - earlier.first_sent < 24h {
      @askings.has(earlier) and (not earlier.is_of(check, inputs) or (old @askings).has(result))
    }
  }

  @askings.retain(asking => may_send(asking.first_sent, now))
  if @askings.first_where(asking => asking.is_of(check, inputs)) is some(earlier) { return earlier }

  asking = Asking { check, inputs, replaces: last_answered, first_sent: now }
  @askings.push(asking)
  asking
}

pub fn Unanswered.note_answer(edit self, check: Str, inputs: Documents) {
  @askings.retain(asking => not asking.is_of(check, inputs))
}
