// Keeps the desk's memory on disk, so that a later run carries on where this one stopped.
import backoff
import bytes { Bytes }
import server/wal
import ./applications { Departure, Identity }
import ./approvals { Editions }
import ./effects { Effects }
import ./history { Line }
import ./learning { TrackRecord }
import ./memory { File, Memory }

const log_name = "journal"

// One round's changes, which are saved together or not at all. `unsent` is the output that reports
// them. It counts as delivered once another entry follows. A courier who has `departed` is among
// the `files` only if they applied again.
pub data Entry {
  files: List<File> = [],
  records: Map<Text, TrackRecord> = Map(),
  unsent: Text = "",
  superseded: List<Identity> = [],
  departed: List<Text> = [],
  left_lines: Map<Departure, Int> = Map(),
  editions: Editions = [],
}

pub Entry is Bytes { is_saved = true }

// A submission's place in the history follows from the order of those that were `superseded`.
fn Entry.add_line(edit self, line: Line, place: Int) {
  match line {
    :submission(identity) => @superseded.push(identity)
    :departure(departure) => @left_lines[departure] = place
  }
}

pub type Saved { pub readonly memory: Memory = Memory {}, pub readonly unsent: Text = "" }
  claim @memory.is_filed_right()

fn Saved.replay(edit self, encoded: [u8]) -> Bool {
  // A courier who has left doesn't get their file back.
  claim if bytes.try_decode<Entry>(encoded) is some(entry) {
    every applicant, _ in @memory.files {
      ((old @memory.files).has(applicant) and not entry.departed.has(applicant))
        or any file in entry.files { file.dossier.application.applicant == applicant }
    }
  }

  Entry { files, records, unsent, superseded, departed, left_lines, editions } =
    bytes.try_decode<Entry>(encoded) else return false
  for applicant in departed { @memory.files.swap_remove(applicant) }
  for file in files { @memory.files[file.dossier.application.applicant] = file }
  for check, record in records { @memory.records[check] = record }
  for identity in take superseded { @memory.history.note(:submission(identity)) }
  for departure, place in left_lines { @memory.history.restore(departure, place) }
  @memory.editions.append(editions)
  @unsent = unsent
  true
}

pub unique type Journal { log: wal.BlockingLog }

// Creates the folder if it's missing, and fails if another worker is using it.
pub fn open(folder: Path) -> (Journal, Saved) {
  var saved = Saved {}
  log = wal.open_blocking(folder, log_name, encoded => saved.replay(encoded))
  (Journal { log }, saved)
}

// Saves what a round has changed, and returns once it's on disk.
pub fn Journal.save(edit self, memory: Memory, effects: Effects, unsent: Str) {
  files = effects.changed.map(applicant => memory.files[applicant])
  var entry = Entry {
    files,
    records: memory.records,
    unsent,
    departed: effects.departed,
    editions: effects.editions,
  }

  for (line, place) in effects.noted { entry.add_line(line, place) }
  @log.append(bytes.encode(entry))
}

pub fn Journal.note_delivered(edit self) { @log.append(bytes.encode(Entry {})) }

// Rewrites the log if it has grown long. Call it only when no output is waiting to be delivered.
pub fn Journal.compact_if_due(edit self, memory: Memory) {
  @log.checkpoint_if_due(put => {
    put(bytes.encode(Entry { editions: memory.editions }))
    for _, file in memory.files { put(bytes.encode(Entry { files: [file] })) }
    for line, place in memory.history.places {
      var entry = Entry {}
      entry.add_line(line, place)
      put(bytes.encode(entry))
    }

    put(bytes.encode(Entry { records: memory.records }))
  })
}

// Reads without changing anything, even while a worker is running.
pub fn read(folder: Path) -> Memory {
  // A read is busy if the worker compacts the log under it.
  backoff.retry(
    () => read_once(folder),
    should_retry: e => e.cause is :busy,
    max_attempts: 30,
    first_delay: 10ms,
    max_delay: 200ms,
  )
}

fn read_once(folder: Path) -> Memory {
  var saved = Saved {}
  wal.read(folder, log_name, encoded => saved.replay(encoded))
  saved.memory
}
