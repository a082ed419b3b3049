// What the desk asks the worker to do.
import ./applications { Documents }
import ./approvals { Editions }
import ./history { Line }
import ./notices { Notice }

// A call to make. `replaces` and `first_sent` tell its key from those of the same question at other
// times.
pub data Request {
  id: Int,
  applicant: Text,
  check: Text,
  inputs: Documents,
  replaces: Moment?,
  first_sent: Moment,
}

// A result that ended while the application or renewal that bought it still needed it.
pub data Expiry { applicant: Text, check: Text }

// What to do after a round of events. The files of the `changed` applicants have to be saved, and
// so do the lines that were `noted` in the history, with their places, and the new `editions`. The
// saved files of the `departed` have to be dropped first, since they may have applied again.
pub data Effects {
  departed: List<Text> = [],
  changed: Set<Text> = Set(),
  noted: List<(Line, Int)> = [],
  editions: Editions = [],
  notices: List<Notice> = [],
  requests: List<Request> = [],
  canceled: List<Int> = [],
  expiries: List<Expiry> = [],
}

pub spec fn Effects.includes(self, earlier: Effects) -> Bool {
  (every notice in earlier.notices { @notices.has(notice) })
    and (every applicant in earlier.changed { @changed.has(applicant) })
}
