// The running worker. One task owns the desk, one reads applications, and each call has its own.
import io
import json { Json }
import queue
import tasks
import ./applications { Application, Departure }
import ./checks { Reply }
import ./desk { Desk }
import ./effects { Effects, Request }
import ./journal { Journal }
import ./memory { Memory }
import ./notices { Invalid, Notice }
import ./questions
import ./services { Services }

// The most events that are handled in one round. A burst of input then can't hold up the replies.
const round_size = 64

// An alarm can be weeks away, and a wait doesn't notice if the clock is set or the machine sleeps.
const longest_wait = 1s

type Event =
  | submitted(Application)
  | left(Departure)
  | unreadable(Invalid)
  | input_ended(io.Error?)
  | replied(id: Int, reply: Reply, took: Duration, arrived_at: Moment)

shared port Inbox = queue.Queue<Event> { handle }

fn inbox(take request: queue.Request<Event>) -> queue.Response<Event> { Inbox.handle(request) }

// The calls that the desk has asked for, until they end or it cancels them.
shared port Calls = Switchboard { place, take_next, hang_up, is_wanted }

type Switchboard { unstarted: Deque<Request> = Deque(), wanted: Set<Int> = Set() }

const placed = tasks.Notify.new()
const hung_up = tasks.Notify.new()

fn Switchboard.place(edit self, request: Request) {
  @wanted.add(request.id)
  @unstarted.push_back(request)
  placed.wake_all()
}

fn Switchboard.take_next(edit self) -> Request? { @unstarted.pop_front() }

// Returns whether the call was still wanted.
fn Switchboard.hang_up(edit self, id: Int) -> Bool {
  hung_up.derive(id).wake_all()
  @wanted.swap_remove(id)
}

fn Switchboard.is_wanted(self, id: Int) -> Bool { @wanted.has(id) }

// What was left undone by a run that reached the end of its input.
pub data Summary { invalid_lines: Int, unanswered: Int, unrenewed: Int }

// `unsent` is output that an earlier run saved, and may not have printed.
pub fn run(take desk: Desk, services: Services, edit journal: Journal, unsent: Str) -> Summary {
  deliver(unsent, edit journal)
  with Inbox = queue.Queue<Event>.new(round_size), Calls = Switchboard {} {
    tasks.cancel_when(
      () => manage(edit desk, edit journal),
      () => { _ = tasks.all(read_applications, () => make_calls(services)) },
    )
  }
}

fn manage(edit desk: Desk, edit journal: Journal) -> Summary {
  var invalid_lines = 0, input_failure: io.Error? = none, refusals = List<Notice>()
  loop {
    var effects = desk.settle(Clock.now())
    effects.notices.append(replace(edit refusals, []))
    carry_out(effects, desk.memory, edit journal)
    if desk.is_finished() { break }

    wait = desk.next_alarm().map(at => min(at - Clock.now(), longest_wait)) else forever
    _ = tasks.limit_waits(max(wait, 1ms), () => queue.wait_for_item(inbox))
    for event in queue.drain(inbox) {
      match event {
        :submitted(application) => desk.submit(application, Clock.now())
        :left(departure) => desk.leave(departure)
        :replied(id, reply, took, arrived_at) => desk.take_reply(id, reply, took, arrived_at)
        :unreadable(invalid) => {
          invalid_lines += 1
          refusals.push(:invalid(invalid))
        }
        :input_ended(failure) => {
          input_failure = failure
          desk.end_input(Clock.now())
        }
      }
    }
  }

  if input_failure is some(failure) { fail failure }
  Summary { invalid_lines, unanswered: desk.unanswered(), unrenewed: desk.unrenewed() }
}

fn carry_out(effects: Effects, memory: Memory, edit journal: Journal) {
  // Nothing is announced or bought until the round that led to it is on disk.
  claim before io.write_stdout(_) { Journal.save returned _ }
  claim before Calls.place(_) { Journal.save returned _ }

  // It hangs up on every call that was canceled and no other, and places just those asked for.
  claim before Calls.hang_up(id) { effects.canceled.has(id) }
  claim before Calls.place(request) {
    any asked in effects.requests { identical(asked, request) }
  }

  claim if succeeds {
    Calls.hang_up.calls.map(call => call.args.id) == effects.canceled
      and Calls.place.calls.size == effects.requests.size
  }

  if effects == Effects {} { return }
  for id in effects.canceled { _ = Calls.hang_up(id) }

  output = effects.notices.map(notice => "{json.encode(notice)}\n").join("")
  journal.save(memory, effects, output)
  for request in effects.requests { Calls.place(request) }
  for expiry in effects.expiries {
    Log.line(
      "the {expiry.check} service's result about {expiry.applicant} ran out while it was still needed"
    )
  }

  deliver(output, edit journal)
  journal.compact_if_due(memory)
}

// A crash between these two steps repeats the output in the next run, which is better than losing
// it.
fn deliver(output: Str, edit journal: Journal) {
  claim before Journal.note_delivered(_) { io.write_stdout(output) returned _ }

  if output.is_empty() { return }
  io.write_stdout(output)
  journal.note_delivered()
}

fn read_applications() {
  var number = 0, failure: io.Error? = none
  io.each_stdin_line(line => {
    number += 1
    if not line.trim().is_empty() { _ = queue.put(inbox, parse(line, number)) }
  }) catch e {
    failure = e
  }

  _ = queue.put(inbox, :input_ended(failure))
}

// The field that tells a departure from an application.
data LineKind is Json { left: Bool? = none }

fn decode(line: [u8]) -> Event {
  if json.decode<LineKind>(line).left == true {
    :left(json.decode<Departure>(line))
  } else {
    :submitted(json.decode<Application>(line))
  }
}

fn parse(line: [u8], number: Int) -> Event {
  decode(line) catch e {
    :unreadable(Invalid { line: number, error: "{e.path} {e.reason}".trim() })
  }
}

// The desk limits the calls to each service, so the pool doesn't.
fn make_calls(services: Services) {
  tasks.workers(
    max_tasks: tasks.unlimited,
    () => placed.wait_for_item(() => Calls.take_next()),
    request => make_call(services, request),
  )
}

fn make_call(services: Services, request: Request) {
  // A judgment goes back under the id of the request that its service was asked.
  claim before queue.put<Event>(_, event) {
    event is :replied(id, reply, _, _)
      and id == request.id
      and (reply is :unusable(_)
        or any Services.ask(_, asked) returned given {
          identical(asked, request) and given == reply
        })
  }

  started = Clock.monotonic()

  // The desk waits for every call that it hasn't canceled, so even one that panics has a reply.
  reply = tasks.cancel_when(
    () => {
      // The round took time to save.
      if not questions.may_send(request.first_sent, Clock.now()) {
        return Reply.unusable("its key ran out before the call was made")
      }

      tasks.isolated(() => services.ask(request)) catch tasks.StopReport(_) {
        Reply.unusable("the call was stopped")
      }
    },
    () => {
      _ = hung_up.derive(request.id).wait_until(forever, () => not Calls.is_wanted(request.id))
    },
  )
  if not Calls.hang_up(request.id) or tasks.is_canceled() { return }

  // The reply may wait for the desk, and documents that lapse in the meantime haven't failed.
  arrived_at = Clock.now()
  took = Clock.monotonic() - started
  match reply {
    :judged(_) => {}
    :timed_out =>
      Log.line("the {request.check} service timed out on a call about {request.applicant}")
    :unusable(why) =>
      Log.line("the {request.check} service gave no answer about {request.applicant}: {why}")
  }

  _ = queue.put(inbox, :replied(request.id, reply, took, arrived_at))
}
