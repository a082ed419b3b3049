// What the worker saves, so that it outlasts a run.
import bytes { Bytes }
import ./applications { Application, Departure, Identity }
import ./approvals { Approval, Editions }
import ./dossiers { Dossier }
import ./learning { TrackRecord }
import ./policies { Policy }
import ./questions { Unanswered }

pub type Stage = open | delayed | answered

// What's saved of one applicant. `due` is when the latest submission's answer was promised.
// `approval` is the last that they were given, which may be an earlier submission's. It isn't known
// in a file that was saved before approvals were kept.
pub data File {
  dossier: Dossier,
  due: Moment,
  stage: Stage,
  questions: Unanswered = Unanswered(),
  approval: Approval? = none,
  is_approval_known: Bool = false,
}

pub File is Bytes

// An older file doesn't say what its answer was, but only an approval leaves passes that meet every
// requirement.
pub fn File.last_approval(self, policy: Policy) -> Approval? {
  if @is_approval_known { return @approval }
  if @stage is :answered { approvals.from_passes(policy, @dossier) } else { none }
}

// The files are by applicant, and the records by check. `superseded` has each
// submission that another line has followed, in the order that they first came. It's apart from the
// files, which are saved whole at every change. `left_lines` has each departure, and how many of
// the `superseded` came before it first did.
pub data Memory {
  files: Map<Text, File> = Map(),
  records: Map<Text, TrackRecord> = Map(),
  superseded: Set<Identity> = Set(),
  left_lines: Map<Departure, Int> = Map(),
  editions: Editions = [],
}

// Whether each file is under its own applicant's name.
pub spec fn Memory.is_filed_right(self) -> Bool {
  every applicant, file in @files { file.dossier.application.applicant == applicant }
}

// Returns where the applicant's submission on file comes in the order of `superseded`. The one that
// a courier comes back with may have been superseded before.
fn Memory.place_on_file(self, applicant: Str) -> Int? {
  file = try @files.get(applicant)
  @superseded.position(file.dossier.application.identity()) else @superseded.size
}

// A line is old if it first came before the submission on file. So none is old for a courier who
// has left.
pub fn Memory.is_old(self, application: Application) -> Bool {
  claim if result {
    @superseded.has(application.identity()) and @files.has(application.applicant)
  }

  claim if @files.get(application.applicant) is some(file)
      and not @superseded.has(file.dossier.application.identity()) {
    result == @superseded.has(application.identity())
  }

  place = @superseded.position(application.identity()) else return false
  @place_on_file(application.applicant) is some(latest) and place < latest
}

pub fn Memory.is_old_departure(self, departure: Departure) -> Bool {
  before_it = @left_lines.get(departure) else return false
  @place_on_file(departure.applicant) is some(latest) and before_it <= latest
}
