// Each check's queue for its service: whose turn it is, and whether the service is hanging.
import ./cases { Case, Purpose }
import ./checks { Check, Reply }

// `times_left` is how often the applicant had left when they took the place.
data Place { applicant: Text, purpose: Purpose, times_left: Int }

// All the `applications` go ahead of the `renewals`. The `watchers` are those whose plans depend on
// whether the service hangs. One that gives errors can start and stop many times a second.
type Queue {
  max_calls: Int,
  calls_out: Int = 0,
  applications: Deque<Place> = Deque(),
  renewals: Deque<Place> = Deque(),
  unanswered_in_a_row: Int = 0,
  watchers: Set<Text> = Set(),
}

// Fewer timeouts and errors than this could be down to a document or two, however few calls a
// service takes.
const fewest_calls_of_an_outage = 3

fn Queue.room(self) -> Int { @max_calls - @calls_out }

fn Queue.is_hanging(self) -> Bool {
  @unanswered_in_a_row >= max(@max_calls, fewest_calls_of_an_outage)
}

// A service that hangs still gets the calls that it has room for, which show when it's back.
fn Queue.is_stuck(self, purpose: Purpose) -> Bool {
  ahead = @applications.size + if purpose is :renewal { @renewals.size } else { 0 }
  @is_hanging() and ahead >= @room()
}

// `times_left` has how often each courier has left in this run.
pub type Queues { by_check: Map<Text, Queue>, times_left: Map<Text, Int> = Map() }

pub fn Queues.new(checks: Map<Text, Check>) -> Queues {
  queues = checks.map((name, check) => (name, Queue { max_calls: check.max_calls }))
  Queues { by_check: Map.of_pairs(queues) }
}

// ## Places

// A place stays in its queue until its turn, whatever becomes of it, so that nobody is searched
// for. One that's `given_up` is `held` again if its case wants the same call by then. One that's
// `void` never is, since its courier has left.
type Standing = held | given_up | void

fn Queues.standing(self, place: Place, check: Str, cases: Map<Text, Case>) -> Standing {
  if place.times_left != @times_left_by(place.applicant) { return :void }
  case = cases.get(place.applicant) else return :given_up
  if case.calls.get(check) == :queued(place.purpose) { :held } else { :given_up }
}

fn Queues.times_left_by(self, applicant: Str) -> Int { @times_left.get(applicant) else 0 }

pub fn Queues.join(edit self, check: Str, applicant: Str, purpose: Purpose) {
  place = Place { applicant, purpose, times_left: @times_left_by(applicant) }
  match purpose {
    :application => @by_check[check].applications.push_back(place)
    :renewal => @by_check[check].renewals.push_back(place)
  }
}

pub fn Queues.void_places(edit self, applicant: Str) { @times_left.increment(applicant) }

// ## Turns

// Returns whose call is to be sent, if the service has room for it, and counts that call as out.
pub fn Queues.take_turn(edit self, check: Str, cases: Map<Text, Case>) -> Text? {
  loop {
    edit queue = @by_check[check]
    if queue.room() <= 0 { return none }
    place = queue.applications.pop_front() else queue.renewals.pop_front() else return none
    if @standing(place, check, cases) is :held {
      @by_check[check].calls_out += 1
      return place.applicant
    }
  }
}

// A walk along one queue's applications, as far as its service has `room` for.
pub type Walk { check: Text, room: Int, at: Int = 0, next_up: Set<Text> = Set() }

pub fn Queues.walk(self, check: Str) -> Walk { Walk { check, room: @by_check[check].room() } }

// Walks on to an applicant who is about to have their turn, and `is_sought`. It stops short of
// them, so that if they then give up their place, the turn goes to the next.
pub fn Queues.find_next_up(
  self,
  edit walk: Walk,
  cases: Map<Text, Case>,
  is_sought: fn(Str) -> Bool,
) -> Text? {
  places = @by_check[walk.check].applications
  while walk.next_up.size < walk.room and places.get(walk.at) is some(place) {
    if @standing(place, walk.check, cases) is :held {
      if is_sought(place.applicant) { return place.applicant }
      walk.next_up.add(place.applicant)
    }

    walk.at += 1
  }

  none
}

pub fn Queues.note_cancel(edit self, check: Str) { @by_check[check].calls_out -= 1 }

// ## Services that hang

// Adds the service's watchers to `to_review` if this reply has it start or stop hanging.
pub fn Queues.note_reply(edit self, check: Str, reply: Reply, edit to_review: Set<Text>) {
  edit queue = @by_check[check]
  was_hanging = queue.is_hanging()
  queue.calls_out -= 1
  queue.unanswered_in_a_row = if reply is :judged(_) { 0 } else { queue.unanswered_in_a_row + 1 }
  if queue.is_hanging() != was_hanging { to_review.add_all(queue.watchers) }
}

// Has an applicant watch these checks' services, and no others.
pub fn Queues.watch(edit self, applicant: Str, checks: [Text]) {
  for check, edit queue in @by_check {
    if checks.has(check) {
      queue.watchers.add(applicant)
    } else {
      queue.watchers.swap_remove(applicant)
    }
  }
}

pub fn Queues.stuck_checks(self, purpose: Purpose) -> List<Text> {
  @by_check.filter_map((check, queue) => if queue.is_stuck(purpose) { copy check } else { none })
}

// Returns those whose renewal a hanging service has room for, but for the applications ahead of it.
// They may have joined its queue before those did, when it wasn't stuck. One who has given up the
// place is among them, since they too may now have a better queue to go to.
pub fn Queues.overtaken_renewals(self, cases: Map<Text, Case>) -> List<Text> {
  var overtaken = List<Text>()
  for check, queue in @by_check {
    if not queue.is_hanging() { continue }

    room = queue.room()
    for at in max(room - queue.applications.size, 0)..min(room, queue.renewals.size) {
      place = queue.renewals[at]
      if @standing(place, check, cases) is not :void { overtaken.push(place.applicant) }
    }
  }

  overtaken
}
