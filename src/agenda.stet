// When to look at each applicant next.

data Alarm { at: Moment, applicant: Text }

fn rings_first(a: Alarm, b: Alarm) -> Bool { a.at < b.at }

// An entry in `alarms` counts only while it's its applicant's time in `times`.
pub type Agenda { alarms: Heap<Alarm> = Heap(), times: Map<Text, Moment> = Map() }

pub fn Agenda.new() -> Agenda { Agenda {} }

pub fn Agenda.is_empty(self) -> Bool { @times.is_empty() }

// Nobody's time is before this.
pub fn Agenda.next_alarm(self) -> Moment? { @alarms.peek()?.at }

// Replaces an applicant's time, or with none removes it.
pub fn Agenda.set(edit self, applicant: Str, time: Moment?) {
  last_time = @times.swap_remove(applicant)
  at = time else return
  @times[applicant] = at
  if last_time != at { @alarms.push(Alarm { at, applicant }, rings_first) }
}

// Removes and returns those whose time has come.
pub fn Agenda.take_due(edit self, now: Moment) -> List<Text> {
  var due = List<Text>()
  while @alarms.peek() is some(first) and first.at <= now {
    Alarm { at, applicant } = @alarms.pop(rings_first) else panic("it was just there")
    if @times.get(applicant) == at {
      @times.swap_remove(applicant)
      due.push(applicant)
    }
  }

  due
}

test "only an applicant's latest time counts, and only once" {
  start = Moment.epoch()
  var agenda = Agenda()
  for applicant in ["ann", "bob", "cy"] { agenda.set(applicant, start + 1s) }
  agenda.set("bob", start + 2s)
  agenda.set("cy", none)
  expect agenda.next_alarm() == start + 1s and agenda.take_due(start) == []
  expect agenda.take_due(start + 1s) == ["ann"] and not agenda.is_empty()
  expect agenda.take_due(start + 1h) == ["bob"] and agenda.is_empty()
}
