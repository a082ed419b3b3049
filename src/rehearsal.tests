// Plays the services and the clock for a Desk.
import ./applications { Application, Departure, Name }
import ./checks { Judgment, Reply }
import ./desk { Desk }
import ./effects { Effects, Request }
import ./learning { TrackRecord }
import ./memory { Memory }
import ./notices { Notice }
import ./policies { Policy }

pub data Flight { request: Request, sent_at: Moment, ends_at: Moment }

pub type Event =
  | submitted(Application, at: Moment)
  | left(Departure)
  | replied(id: Int, Reply, at: Moment)

// All that a desk was told between two calls of `settle`, what it had learned by then, and what it
// did about it.
pub data Round {
  events: List<Event>,
  at: Moment,
  records: Map<Text, TrackRecord>,
  effects: Effects,
}

// A service passes any documents but those whose reference begins with "bad". It says that "lapsed"
// ran out a day ago, that "dated" has a day to go, and that "brief" has five minutes. It takes 1 s
// unless it's in `delays`. One that's `down` times out, or gives an error after its time in
// `error_delays`. One that's in `verdicts` gives that one, and one that's in `lives` says that its
// results end after that long.
pub data Rehearsal {
  desk: Desk,
  now: Moment = Moment.from_seconds(1_800_000_000),
  delays: Map<Text, Duration> = Map(),
  down: Set<Text> = Set(),
  error_delays: Map<Text, Duration> = Map(),
  verdicts: Map<Text, Judgment> = Map(),
  lives: Map<Text, Duration> = Map(),
  flights: List<Flight> = [],
  sent: List<Request> = [],
  canceled: List<Text> = [],
  notices: List<Notice> = [],
  most_at_once: Int = 0,
  events: List<Event> = [],
  rounds: List<Round> = [],
  saved: Memory = Memory {},
}

pub fn Rehearsal.new(policy: Policy) -> Rehearsal { Rehearsal { desk: Desk(policy, Memory {}) } }

// Submits an application without ending the round.
pub fn Rehearsal.hand_in(edit self, application: Application) {
  @desk.submit(application, @now)
  @events.push(:submitted(application, @now))
}

pub fn Rehearsal.submit(edit self, application: Application) {
  @hand_in(application)
  @settle()
}

// Has a courier leave without ending the round.
pub fn Rehearsal.leave(edit self, applicant: Name, id: Name = "9") {
  departure = Departure { id, applicant }
  @desk.leave(departure)
  @events.push(:left(departure))
}

pub fn Rehearsal.settle(edit self) {
  effects = @desk.settle(@now)
  for applicant in effects.departed { @saved.files.swap_remove(applicant) }
  for applicant in effects.changed { @saved.files[applicant] = @desk.memory.files[applicant] }
  for (line, place) in effects.noted {
    match line {
      :submission(_) => @saved.history.note(line)
      :departure(departure) => @saved.history.restore(departure, place)
    }
  }

  @saved.editions.extend(effects.editions)
  if effects != Effects {} { @saved.records = @desk.memory.records }
  @notices.extend(effects.notices)
  for id in effects.canceled {
    // Its reply may have come in this round, just after the line that canceled it.
    if @events.any(event => event is :replied(landed, _, _) and landed == id)
        and not @flights.any(flight => flight.request.id == id) {
      continue
    }

    place = @flights.find_where(flight => flight.request.id == id) else panic("it wasn't running")
    @canceled.push(@flights.remove(place).request.check)
  }

  for request in effects.requests {
    delay = if @down.has(request.check) {
      @error_delays.get(request.check) else 10s
    } else {
      @delays.get(request.check) else 1s
    }

    @flights.push(Flight { request, sent_at: @now, ends_at: @now + delay })
    @sent.push(request)
  }

  @most_at_once = max(@most_at_once, @flights.size)
  records = @desk.memory.records
  @rounds.push(Round { events: replace(edit @events, []), at: @now, records, effects })
}

// Starts a new desk from what the journal would hold. The calls that were under way are lost, and
// so is a round that hadn't ended.
pub fn Rehearsal.restart(edit self, policy: Policy) {
  @desk = Desk(policy, @saved)
  @flights.clear()
  @events.clear()
}

fn Rehearsal.reply_to(self, request: Request) -> Reply {
  if @down.has(request.check) {
    return if @error_delays.has(request.check) { :unusable("status 504") } else { :timed_out }
  }

  if @verdicts.get(request.check) is some(verdict) { return :judged(verdict) }
  has_passed = not request.inputs.any((_, reference) => reference.starts_with("bad"))
  var judgment = Judgment { has_passed }
  if request.inputs.values().has("dated") { judgment.valid_until = @now + 24h }
  if request.inputs.values().has("brief") { judgment.valid_until = @now + 5m }
  if request.inputs.values().has("lapsed") { judgment.valid_until = @now - 24h }
  if @lives.get(request.check) is some(life) { judgment.valid_until = @now + life }
  :judged(judgment)
}

pub fn Rehearsal.reply(edit self, id: Int, reply: Reply, took: Duration) {
  @desk.take_reply(id, reply, took, @now)
  @events.push(:replied(id, reply, @now))
}

// Delivers the replies that are due, without ending the round.
pub fn Rehearsal.land_flights(edit self) {
  while @flights.find_where(flight => flight.ends_at <= @now) is some(place) {
    flight = @flights.remove(place)
    @reply(flight.request.id, @reply_to(flight.request), @now - flight.sent_at)
  }
}

pub fn Rehearsal.run_for(edit self, span: Duration) {
  end = @now + span
  loop {
    next = min(@flights.map(flight => flight.ends_at).min() else end, @desk.next_alarm() else end)
    @now = max(@now, min(next, end))
    @land_flights()
    @settle()
    if @now == end { return }
  }
}

// Submits an application, gives it an hour, and returns the checks that were called for it.
pub fn Rehearsal.checks_for(edit self, application: Application) -> Text {
  @sent.clear()
  @canceled.clear()
  @notices.clear()
  @most_at_once = 0
  @submit(application)
  @run_for(1h)
  @sent.map(request => request.check).join(" ")
}

pub fn Rehearsal.statuses(self) -> Text {
  words = @notices.map(notice => match notice {
    :received(_) => "received"
    :delayed(_) => "delayed"
    :approved(_) => "approved"
    :needs_fix(_) => "needs_fix"
    :replaced(_) => "replaced"
    :renewed(_) => "renewed"
    :renewal_failed(_) => "renewal_failed"
    :lapsed(_) => "lapsed"
    :left(_) => "left"
    :invalid(_) => "invalid"
  })

  words.join(" ")
}
