// When a question keeps its idempotency key, and when it gets a new one.
import server/scenarios { FakeResponse, Peers, run_command, start_command }
import ./shared/bureau { Bureau, cover_ended }
import ./shared/calendar { set_clock }
import ./shared/input { application, bob, both_papers }
import ./shared/output { command, expect_insurance_fix, reported, statuses }
import ./shared/stage { with_bureau, with_bureau_in_2027 }
import ./shared/terms { set_term }

with scenarios
with Peers = Bureau()

test "an error, or a date that isn't one, is asked about again under the same key" {
  with_bureau_in_2027(() => {
    Peers.script("insurance", [
      FakeResponse { status: 500, body: cover_ended },
      FakeResponse { body: `{"result":"failed","valid_until":"last month"}` },
      FakeResponse { body: `{"result":"passed"}` },
    ])
    expect statuses(run_command(command, input: bob("b1")).stdout, "b1") == "received approved"
    expect reported("insurance") == "3 3.60 1 0 0 2 0 33%"
    expect Peers.charged.size == 3  // One key for each of the three checks.
  })
}

test "a rider who goes back to a withdrawn paper isn't approved on its service's old answer" {
  with_bureau_in_2027(() => {
    Peers.replay_responses()
    expect statuses(run_command(command, input: bob("b1")).stdout, "b1") == "received approved"
    by_bicycle = application("bob", "bicycle", "{both_papers} registration", id: "b2")
    expect statuses(run_command(command, input: by_bicycle).stdout, "b2") == "received approved"

    // An insurance result is good for 30 days.
    scenarios.move_clock(24h * 31)
    Peers.script("insurance", [FakeResponse { body: cover_ended }])
    expect_insurance_fix(run_command(command, input: bob("b3")), "b3", "the cover has ended")
  })
}

test "a rider isn't approved on an old pass that never reached the worker" {
  with_bureau(() => {
    Peers.replay_responses()
    Peers.set_delay("insurance", 1m)
    expect run_command(command, input: bob("b1")).exit_code == 3

    // An insurance result is good for 30 days.
    scenarios.move_clock(24h * 31)
    Peers.script("insurance", [FakeResponse { body: cover_ended }])
    expect statuses(run_command(command).stdout, "b1") == "needs_fix"
  })
}

// ## A key's 24 hours

// 23:00 UTC on Monday, 11 January 2027.
const monday_night = Moment.from_seconds(1_799_708_400)

// Bob's insurance is first asked about on Monday night, and its service never answers.
fn with_bob_unanswered(scene: fn()) {
  with_bureau(() => {
    set_term("answer_within_seconds", 1)
    set_clock(monday_night)
    Peers.script("insurance", [FakeResponse { status: 503 }])
    expect run_command(command, input: bob("b1")).exit_code == 3
    scene()
  })
}

// Returns the one key that a later run's tries have.
fn key_at(time: Moment) -> Text {
  set_clock(time)
  before = Peers.keys.size
  expect run_command(command).exit_code == 3
  expect Set.of(Peers.keys[before..]).size == 1
  Peers.keys[before]
}

test "an unanswered question keeps each key for 24 hours" {
  with_bob_unanswered(() => {
    first = Peers.keys[Peers.keys.size - 1]
    expect key_at(monday_night + 24h - 1m) == first

    // The first run took a moment to start.
    second = key_at(monday_night + 24h + 1s)
    expect second != first and key_at(monday_night + 48h - 1m) == second
  })
}

test "a key that runs out while its round is being saved isn't sent" {
  with_bob_unanswered(() => {
    first = Peers.keys[Peers.keys.size - 1]
    before = Peers.keys.size
    set_clock(monday_night + 24h - 5s)
    process = start_command(command)
    scenarios.wait(500ms)
    expect Peers.keys[before..] == [first]

    // The next try is planned after a second's rest.
    scenarios.set_disk_fault(:slow(10s))
    scenarios.wait(1m)
    scenarios.set_disk_fault(:ok)
    process.close_input()
    expect process.wait_for_exit(1m) == 3
    expect Peers.keys.size > before + 1 and not Peers.keys[before + 1..].has(first)
  })
}
