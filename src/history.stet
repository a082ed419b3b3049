// The order in which lines of input first came, and the rule for an old line.
import ./applications { Application, Departure, Identity }

pub type Line = submission(Identity) | departure(Departure)

pub fn Line.applicant(self) -> Str {
  match self {
    :submission(identity) => identity.applicant
    :departure(departure) => departure.applicant
  }
}

// A departure is noted when it comes, and a submission when another line supersedes it. That keeps
// each applicant's lines in order, and costs nothing for those who only ever send one. A line's
// place is how many `submissions` had been noted once it was. So a submission's is higher than that
// of any line before it.
pub type History { pub readonly places: Map<Line, Int> = Map(), pub readonly submissions: Size = 0 }
  claim every line, place in @places { line is :departure(_) or place <= @submissions }

pub fn History.new() -> History { History {} }

// A line is old if it first came before its applicant's submission `on_file`. So none is old for a
// courier who has left, and not come back.
pub fn History.is_old(self, line: Line, on_file: read Application?) -> Bool {
  claim if result { @places.has(line) and on_file is not none }
  claim if line is :submission(_)
      and on_file is some(latest)
      and not @places.has(:submission(latest.identity())) {
    result == @places.has(line)
  }

  place = @places.get(line) else return false
  latest = on_file else return false

  // The submission on file has been noted only if its courier left, and came back with it.
  place < (@places.get(:submission(latest.identity())) else @submissions + 1)
}

// Returns the line's place if it's new. One that comes again keeps its first place.
pub fn History.note(edit self, line: Line) -> ignorable Int? {
  claim if (old @places).has(line) {
    result is none and identical(self, old self)
  } else {
    result == @submissions
      and @places.get(line) == @submissions
      and @submissions == old @submissions + if line is :submission(_) { 1 } else { 0 }
  }

  claim every other: Line {
    other == line or @places.get(other) == (old @places).get(other)
  }

  // What was old stays old.
  claim every earlier: Line, on_file: Application {
    if (old self).is_old(earlier, on_file) { @is_old(earlier, on_file) }
  }

  known = @places.size
  place = if line is :submission(_) { @submissions + 1 } else { @submissions }
  _ = @places.get_or_insert(line, place)
  if @places.size == known { return none }

  @submissions = place
  place
}

// Gives a departure the place that it had in an earlier run.
pub fn History.restore(edit self, take departure: Departure, place: Int) {
  @places[:departure(departure)] = place
}
