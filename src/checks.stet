// A paid check, and what its service can say.
import bytes { Bytes }
import time
import ./applications { Documents }

pub type Cents = u32

pub data Check {
  reads: List<Text>,     // the documents that its service is sent
  price: Cents,          // for each call
  fix: Text,             // what to tell an applicant who fails it
  timeout: Duration,     // for each call
  valid_for: Duration?,  // how long a result can be reused, or none for no limit
  max_calls: Int,        // how many calls its service takes at once
}

// A service's judgment of some documents. `valid_until` is when they lapse.
pub data Judgment { has_passed: Bool, reason: Text? = none, valid_until: Moment? = none }
pub Judgment is Bytes

// How a call ended. Only `judged` says anything about the applicant.
pub type Reply = judged(Judgment) | timed_out | unusable(Text)

// Returns what this judgment counts as, given when it arrived. Documents that had lapsed by then
// fail, and that failure has no `valid_until`, since time won't mend them.
pub fn Judgment.on_arrival(self, at: Moment) -> Judgment {
  end = @valid_until else return self
  if at < end { return self }

  reason = if @has_passed { "expired on {time.date(end)}" } else { @reason }
  Judgment { has_passed: false, reason }
}

pub fn Check.missing_from(self, documents: Documents) -> List<Text> {
  @reads.filter(name => not documents.has(name))
}

// Returns those of the documents that this check reads.
pub fn Check.inputs(self, documents: Documents) -> Documents {
  claim every name: Text {
    result.get(name) == if @reads.has(name) { documents.get(name) } else { none }
  }

  var inputs = Map<Text, Text>()
  for name in @reads {
    if documents.get(name) is some(reference) { inputs[name] = reference }
  }

  inputs
}
