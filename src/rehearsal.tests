// Plays the services and the clock for a Desk.
import ./applications { Application }
import ./checks { Judgment, Reply }
import ./desk { Desk, Memory, Request }
import ./notices { Notice }
import ./policies { Policy }

pub data Flight { request: Request, sent_at: Moment, ends_at: Moment }

// A service passes any documents but those whose reference begins with "bad". It says that "lapsed"
// ran out a day ago, and that "dated" has a day to go. It takes 1 s unless it's in `delays`, and
// times out if it's in `down`.
pub data Rehearsal {
  desk: Desk,
  now: Moment = Moment.from_seconds(1_800_000_000),
  delays: Map<Text, Duration> = Map(),
  down: Set<Text> = Set(),
  flights: List<Flight> = [],
  sent: List<Request> = [],
  canceled: List<Text> = [],
  notices: List<Notice> = [],
  most_at_once: Int = 0,
}

pub fn Rehearsal.new(policy: Policy) -> Rehearsal { Rehearsal { desk: Desk(policy, Memory {}) } }

pub fn Rehearsal.submit(edit self, application: Application) {
  @desk.submit(application, @now)
  @settle()
}

pub fn Rehearsal.settle(edit self) {
  effects = @desk.settle(@now)
  @notices.extend(effects.notices)
  for id in effects.canceled {
    place = @flights.find_where(flight => flight.request.id == id) else panic("it wasn't running")
    @canceled.push(@flights.remove(place).request.check)
  }

  for request in effects.requests {
    delay = if @down.has(request.check) { 10s } else { @delays.get(request.check) else 1s }
    @flights.push(Flight { request, sent_at: @now, ends_at: @now + delay })
    @sent.push(request)
  }

  @most_at_once = max(@most_at_once, @flights.size)
}

fn Rehearsal.reply_to(self, request: Request) -> Reply {
  if @down.has(request.check) { return :timed_out }
  has_passed = not request.inputs.any((_, reference) => reference.starts_with("bad"))
  var judgment = Judgment { has_passed }
  if request.inputs.values().has("dated") { judgment.valid_until = @now + 24h }
  if request.inputs.values().has("lapsed") { judgment.valid_until = @now - 24h }
  :judged(judgment)
}

pub fn Rehearsal.run_for(edit self, span: Duration) {
  end = @now + span
  loop {
    next = min(@flights.map(flight => flight.ends_at).min() else end, @desk.next_alarm() else end)
    @now = min(next, end)
    while @flights.find_where(flight => flight.ends_at <= @now) is some(place) {
      flight = @flights.remove(place)
      @desk.take_reply(flight.request.id, @reply_to(flight.request), @now - flight.sent_at, @now)
    }

    @settle()
    if @now == end { return }
  }
}

// Submits an application, gives it an hour, and returns the checks that were called for it.
pub fn Rehearsal.checks_for(edit self, application: Application) -> Text {
  @sent.clear()
  @canceled.clear()
  @notices.clear()
  @most_at_once = 0
  @submit(application)
  @run_for(1h)
  @sent.map(request => request.check).join(" ")
}

pub fn Rehearsal.statuses(self) -> Text {
  words = @notices.map(notice => match notice {
    :received(_) => "received"
    :delayed(_) => "delayed"
    :approved(_) => "approved"
    :needs_fix(_) => "needs_fix"
    :replaced(_) => "replaced"
    :invalid(_) => "invalid"
  })

  words.join(" ")
}
