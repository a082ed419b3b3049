// What the worker saves, so that it outlasts a run.
import bytes { Bytes }
import ./approvals { Approval, Editions }
import ./dossiers { Dossier }
import ./history { History, Line }
import ./learning { TrackRecord }
import ./questions { Unanswered }

pub type Stage = open | delayed | answered

// What's saved of one applicant. `due` is when the latest submission's answer was promised.
// `approval` is the last that they were given, which may be an earlier submission's. It isn't known
// in a file that was saved before approvals were kept.
pub data File {
  dossier: Dossier,
  due: Moment,
  stage: Stage,
  questions: Unanswered = Unanswered(),
  approval: Approval? = none,
  is_approval_known: Bool = false,
}

pub File is Bytes

// The files are by applicant, and the records by check. The history is apart from the files, which
// are saved whole at every change, and dropped when their couriers leave.
pub data Memory {
  files: Map<Text, File> = Map(),
  records: Map<Text, TrackRecord> = Map(),
  history: History = History(),
  editions: Editions = [],
}

// Whether each file is under its own applicant's name.
pub spec fn Memory.is_filed_right(self) -> Bool {
  every applicant, file in @files { file.dossier.application.applicant == applicant }
}

pub fn Memory.is_old(self, line: Line) -> Bool {
  @history.is_old(line, @files.get(line.applicant())?.dossier.application)
}
