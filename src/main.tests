// These tests run the real main against fake services, on a simulated machine.
import json
import server/scenarios {
  Behavior, CommandResult, FakeResponse, HostProcess, Peers, becomes_true, peer_address,
  run_command, set_peer, set_peer_behavior, start_command, write_file,
}
import ./samples
import ./scenes/shared/bureau { Bureau, cover_ended, failed, passed_until }
import ./scenes/shared/calendar { go_to, on, set_clock }
import ./scenes/shared/input {
  ann, application, bob, both_papers, cyclists, departure, scooter_papers,
}
import ./scenes/shared/output {
  command, digest, expect_applicants, has_left, report_command, reported, roster_command,
  roster_now, statuses,
}
import ./scenes/shared/terms {
  demo_policy, edit_policy, plain_check, plain_policy, set_term, tree, turn_on_renewals,
}

with scenarios

with Peers = Bureau()

fn with_policy(policy: Str, scene: fn()) {
  scenarios.run(main, autostart: false, files: [("policy.json", policy)], scene)
}

fn with_bureau(scene: fn()) { with_policy(demo_policy(), scene) }

test "applications are answered, and a bad line doesn't stop the others" {
  with_bureau(() => {
    result = run_command(command, input: ann + "\n" + `{"id":"x"}` + "\n" + bob("b1", "bad"))
    expect statuses(result.stdout, "a1") == "received approved"
    expect statuses(result.stdout, "b1") == "received needs_fix"
    expect result.stdout.contains(`{"status":"invalid","line":3,"error":"applicant is needed"}`)
    expect result.exit_code == 1
    expect result.stderr
      == "journal: journal wasn't in state, so a new empty one was created there\n"
  })
}

test "each answer comes while the input is still open" {
  with_bureau(() => {
    process = start_command(command)
    process.type_text(bob("b1", "bad"))
    expect becomes_true(5s, () => statuses(process.stdout(), "b1") == "received needs_fix")
    process.type_text(bob("b2", "renewed"))
    expect becomes_true(5s, () => statuses(process.stdout(), "b2") == "received approved")
    process.close_input()
    expect process.wait_for_exit(1s) == 0
    expect Peers.asked.sorted() == ["insurance", "insurance", "license", "registration"]
  })
}

type BadPaper = nothing | license | insurance

test "when many riders' replies overtake each other, each gets the answer to their own papers" (
  riders: [BadPaper; 24],
) {
  with_bureau(() => {
    Peers.vary_delays()
    var input = ""
    for n, bad in riders {
      papers = if bad is :nothing { "" } else { "{bad.name}=bad" }
      input.add(
        application("rider {n}", "scooter", "passport {scooter_papers} {papers}", id: "id {n}")
      )
    }

    result = run_command(command, input: input)
    expect result.exit_code == 0
    for n, bad in riders {
      to = "\"id\":\"id {n}\",\"applicant\":\"rider {n}\""
      told = result.stdout.lines().filter(line => line.contains(to))
      expect told.size == 2 and told[0].starts_with(`{"status":"received"`)
      if bad is :nothing {
        expect told[1].starts_with(`{"status":"approved"`)
      } else {
        expect told[1].starts_with(`{"status":"needs_fix"`)
        expect told[1].contains("({bad.name} of rider {n})") and told[1].count(" of rider") == 1
      }
    }
  })
}

test "a service that's slow or broken never fails an applicant" {
  with_bureau(() => {
    set_peer_behavior(
      "bureau",
      each(
        Behavior { delay: 1m },
        Behavior { response: :status(400) },
        Behavior { response: :drop },
        Behavior { body: "<html>" },
      ),
    )
    result = run_command(command, input: ann)
    expect statuses(result.stdout, "a1") == "received delayed" and result.exit_code == 3
    expect Peers.charged.size <= 1
  })
}

test "each line about a call with no answer says whose it was" {
  with_bureau(() => {
    (response, line) = each(
      (
        FakeResponse { status: 422 },
        `the insurance service gave no answer about bob: "status 422"`,
      ),
      (FakeResponse { delay_ms: 60_000 }, "the insurance service timed out on a call about bob"),
    )
    set_term("answer_within_seconds", 1)
    Peers.script("insurance", [response])
    result = run_command(command, input: bob("b1"))
    expect statuses(result.stdout, "b1") == "received delayed" and result.exit_code == 3
    expect result.stderr.lines().filter(each => each.contains("insurance")) == [line, line, line]
  })
}

test "a policy with a mistake stops the worker before it reads anything" {
  with_bureau(() => {
    (right, wrong, message) = each(
      (`["passport"]}`, `["pasport"]}`, "pasport: a requirement names this check"),
      (`"price_cents": 40`, `"price_cents": -1`, "price_cents"),
      (`"valid_days": 365`, `"valid_day": 365`, "valid_day"),
      (`"answer_within_seconds": 5`, `"answer_within_seconds": 0`, "answer_within_seconds"),
      ("http://", "", "its url isn't"),
    )
    write_file("policy.json", demo_policy().replace(right, wrong))
    result = run_command(command, input: ann)
    expect result.exit_code == 2 and result.stdout == "" and result.stderr.contains(message)
  })
}

test "a misspelled tokens file stops the worker before it reads anything" {
  with_bureau(() => {
    result = run_command("{command} --tokens tokns", input: ann)
    expect result.exit_code == 2 and result.stdout == "" and result.stderr.contains("tokns")
    expect Peers.asked.is_empty()
  })
}

// ## Across runs

test "a later run reuses the results of an earlier one" {
  with_bureau(() => {
    expect run_command(command, input: bob("b1", "bad")).exit_code == 0
    expect statuses(run_command(command, input: bob("b2", "renewed")).stdout, "b2")
      == "received approved"
    expect Peers.asked.sorted() == ["insurance", "insurance", "license", "registration"]
    expect run_command(command) == CommandResult {}
  })
}

test "an application that an outage left waiting is answered by the next run" {
  with_bureau(() => {
    set_peer("bureau", :status(503))
    expect run_command(command, input: ann).exit_code == 3
    set_peer("bureau", :ok)
    Peers.script("passport", [passed_until("2027-12-01")])
    approval =
      `{"status":"approved","id":"a1","applicant":"ann","until":"2027-12-01T00:00:00.000Z"}`
    expect run_command(command) == CommandResult { stdout: approval + "\n" }
  })
}

test "output that couldn't be delivered is printed by the next run" {
  with_bureau(() => {
    process = start_command(command)
    process.type_text(ann)
    scenarios.wait(200ms)
    expect statuses(process.stdout(), "a1") == "received"
    process.close_output()
    expect process.wait_for_exit(5s) == 4
    expect statuses(run_command(command).stdout, "a1") == "approved"
  })
}

test "a second worker can't use the same folder, but a report can" {
  with_bureau(() => {
    first = start_command(command)
    first.type_text(ann)
    expect becomes_true(5s, () => statuses(first.stdout(), "a1") == "received approved")
    expect run_command(command, input: ann).exit_code == 2
    expect run_command(report_command).stdout
      .ends_with("Applicants: 1. Waiting for an answer: 0.\n")
  })
}

test "whatever fails, no acknowledged application is lost, misjudged or charged twice" {
  set_time_limit(120s)
  with_bureau(() => {
    first = simulate(() => run_command(command, input: ann + bob("b1", "bad")))
    second = run_command(command)
    expect second.exit_code == 0
    for (id, right, wrong) in [("a1", "approved", "needs_fix"), ("b1", "needs_fix", "approved")] {
      told = "{statuses(first.stdout, id)} {statuses(second.stdout, id)}"
      expect told.contains("received") == told.contains(right) and not told.contains(wrong)
    }

    expect Peers.charged.size <= Set.of(Peers.asked).size
  })
}

test "a report or a roster says so if no worker has run" {
  with_bureau(() => {
    expect run_command(each(report_command, roster_command))
      == CommandResult { exit_code: 2, stderr: "courier-checks: no worker has run in state yet\n" }
  })
}

// ## Lapsed papers

// It's 8 January 2027, and the promise is a minute.
fn with_bureau_in_2027(scene: fn()) {
  with_bureau(() => {
    set_clock(Moment.from_seconds(1_799_366_400))
    set_term("answer_within_seconds", 60)
    scene()
  })
}

fn expect_insurance_fix(result: CommandResult, id: Str, reason: Str) {
  expect statuses(result.stdout, id) == "received needs_fix" and result.exit_code == 0
  expect result.stdout.ends_with(
    `"fixes":[{"requirement":"vehicle","any_of":[{"documents":["insurance","registration"],`
      + `"message":"Send an insurance certificate that covers deliveries on this scooter. `
      + "({reason})"
      + `"}]}]}`
      + "\n"
  )
}

test "lapsed insurance gets a fix, and isn't paid for again until it's replaced" {
  with_bureau_in_2027(() => {
    Peers.script("insurance", [FakeResponse { body: cover_ended }])
    for id in ["b1", "b2"] {
      expect_insurance_fix(run_command(command, input: bob(id)), id, "the cover has ended")
      expect Peers.asked.sorted() == ["insurance", "license", "registration"]
    }

    renewed = `{"result":"passed","valid_until":"2099-01-01T00:00:00Z"}`
    Peers.script("insurance", [FakeResponse { body: renewed }])
    expect statuses(run_command(command, input: bob("b3", "renewed")).stdout, "b3")
      == "received approved"
    expect Peers.asked.sorted() == ["insurance", "insurance", "license", "registration"]
  })
}

test "a pass that has lapsed is a failure, and its fix has the date in UTC" {
  with_bureau_in_2027(() => {
    body = `{"result":"passed","reason":"genuine","valid_until":"2026-11-30T23:30:00-02:00"}`
    Peers.script("insurance", [FakeResponse { body }])
    expect_insurance_fix(run_command(command, input: bob("b1")), "b1", "expired on 2026-12-01")
    expect reported("insurance") == "1 1.20 0 1 0 0 0 67%"
  })
}

test "a lapsed passport gives the license its turn" {
  with_bureau_in_2027(() => {
    body = `{"result":"passed","valid_until":"2020-06-01T00:00:00Z"}`
    Peers.script("passport", [FakeResponse { body }])
    result = run_command(command, input: application("ann", "bicycle", both_papers, id: "a1"))
    expect statuses(result.stdout, "a1") == "received approved"
    expect Peers.asked == ["passport", "license"]
    expect reported("passport") == "1 0.40 0 1 0 0 0 67%"
  })
}

test "an error, or a date that isn't one, is asked about again under the same key" {
  with_bureau_in_2027(() => {
    Peers.script("insurance", [
      FakeResponse { status: 500, body: cover_ended },
      FakeResponse { body: `{"result":"failed","valid_until":"last month"}` },
      FakeResponse { body: `{"result":"passed"}` },
    ])
    expect statuses(run_command(command, input: bob("b1")).stdout, "b1") == "received approved"
    expect reported("insurance") == "3 3.60 1 0 0 2 0 33%"
    expect Peers.charged.size == 3  // One key for each of the three checks.
  })
}

test "a rider who goes back to a withdrawn paper isn't approved on its service's old answer" {
  with_bureau_in_2027(() => {
    Peers.replay_responses()
    expect statuses(run_command(command, input: bob("b1")).stdout, "b1") == "received approved"
    by_bicycle = application("bob", "bicycle", "{both_papers} registration", id: "b2")
    expect statuses(run_command(command, input: by_bicycle).stdout, "b2") == "received approved"

    // An insurance result is good for 30 days.
    scenarios.move_clock(24h * 31)
    Peers.script("insurance", [FakeResponse { body: cover_ended }])
    expect_insurance_fix(run_command(command, input: bob("b3")), "b3", "the cover has ended")
  })
}

// A cyclist needs no checks, and a scooter rider needs insurance.
fn with_insurance_policy(scene: fn()) {
  cover = `{"name": "cover", "any_of": [{"vehicles": ["bicycle"]}, `
    + `{"vehicles": ["scooter"], "checks": ["insurance"]}]}`
  with_policy(plain_policy([("insurance", 120)], [cover]), () => {
    set_term("checks.insurance.valid_days", 30)
    scene()
  })
}

const null_insurance =
  `{"id":"1","applicant":"bob","vehicle":"scooter","documents":{"insurance":null}}` + "\n"

test "a run with no input prints nothing" {
  with_insurance_policy(() => {
    idle = run_command(command)
    expect idle.exit_code == 0 and idle.stdout == ""
  })
}

test "a null document is refused" {
  with_insurance_policy(() => {
    _ = run_command(command)
    refusal = `{"status":"invalid","line":1,"error":"documents.insurance is null"}`
    expect run_command(command, input: null_insurance)
      == CommandResult { exit_code: 1, stdout: refusal + "\n" }
  })
}

test "the report says which vehicles need no checks" {
  report = """
    check      price  calls  spent  passed  failed  timeouts  errors  canceled  fail-rate  delay
    insurance   1.20      0   0.00       0       0         0       0         0          -      -

    The order for a complete application, for as long as its checks pass:
      bicycle: no checks
      scooter: insurance

    Applicants: 0. Waiting for an answer: 0.

    """
  with_insurance_policy(() => {
    _ = run_command(command, input: null_insurance)
    expect run_command(report_command) == CommandResult { stdout: report }
  })
}

test "a valid_days of zero is refused" {
  with_insurance_policy(() => {
    _ = run_command(command)
    set_term("checks.insurance.valid_days", 0)
    refused = run_command(command)
    expect refused.exit_code == 2 and refused.stdout == "" and refused.stderr.contains("valid_days")
  })
}

// ## Old submissions

test "whatever fails, a submission that was acknowledged isn't undone by an older one" {
  set_time_limit(120s)
  with_bureau(() => {
    older = bob("1", "bad")
    _ = run_command(command, input: older)
    first = simulate(() => run_command(command, input: bob("2", "renewed")))
    second = run_command(command, input: older)
    told = "{statuses(first.stdout, "2")} {statuses(second.stdout, "2")}"
    expect second.exit_code == 0 and not told.contains("replaced")
    expect told.contains("received") == told.contains("approved")
    expect statuses(second.stdout, "1")
      == if told.contains("received") { "replaced" } else { "received needs_fix" }
  })
}

test "an old submission that's sent again is only told that it was replaced, in any later run" {
  with_bureau_in_2027(() => {
    first = bob("1", "bad")
    second = bob("2", "renewed")
    process = start_command(command)
    process.type_text(first)
    expect becomes_true(5s, () => digest(process.stdout()) == ["received bob 1", "needs_fix bob 1"])
    process.type_text(second + first)
    process.close_input()
    expect process.wait_for_exit(5s) == 0
    expect digest(process.stdout()) == [
      "received bob 1",
      "needs_fix bob 1",
      "received bob 2",
      "replaced bob 1",
      "approved bob 2 02-07",
    ]

    reordered = application("bob", "scooter", "{scooter_papers} insurance=bad passport")
    expect run_command(command, input: reordered)
      == CommandResult { stdout: `{"status":"replaced","id":"1","applicant":"bob"}` + "\n" }
    expect digest(run_command(command, input: second).stdout)
      == ["received bob 2", "approved bob 2 02-07"]

    // An id that's used again doesn't make a line old.
    by_bicycle = bob("1", "renewed", "bicycle")
    expect digest(run_command(command, input: by_bicycle).stdout)
      == ["received bob 1", "approved bob 1 07-07"]
    expect digest(run_command(command, input: second + first).stdout)
      == ["replaced bob 2", "replaced bob 1"]
    expect Peers.asked.sorted() == ["insurance", "insurance", "license", "registration"]
  })
}

// ## Calls side by side

test "a new worker's first burst stops buying licenses once it knows the delays" {
  set_time_limit(120s)
  with_bureau(() => {
    for check in samples.check_names { set_term("checks.{check}.timeout_seconds", 10) }
    for check in ["passport", "license"] { Peers.set_delay(check, 50ms) }
    riders = List.filled_by(500, n => {
      application(
        "{n}",
        "bicycle",
        if n % 10 == 0 { "{both_papers} passport=bad" } else { both_papers },
      )
    })

    result = run_command(command, input: riders.join(""))
    expect result.stdout.count(`"approved"`) == 500 and result.stdout.count(`"delayed"`) == 0
    expect Peers.asked.count(check => check == "license") <= 150
  })
}

test "a check that's too slow for the promise is bought only when the other has failed" {
  set_time_limit(120s)
  with_bureau(() => {
    set_term("answer_within_seconds", 1)
    Peers.set_delay("passport", 1_500ms)
    Peers.set_delay("license", 50ms)
    for paper in ["passport", "license"] {
      riders = cyclists(paper, 20, "selfie {paper}")
      expect run_command(command, input: riders.join("")).stdout.count(`"approved"`) == 20
    }

    process = start_command(command)
    for n, line in cyclists("rider", 100) {
      process.type_text(line)
      expect becomes_true(2s, () => process.stdout().count(`"approved"`) == n + 1)
    }

    expect Peers.asked[40..] == List<Text>.filled(100, "license")
    expect not process.stdout().contains("delayed")

    process.type_text(application("last", "bicycle", "{both_papers} license=bad", id: "last"))
    scenarios.wait(45ms)
    expect Peers.asked[140..] == ["license"]
    process.close_input()
    expect process.wait_for_exit(5s) == 0 and Peers.asked[140..] == ["license", "passport"]
    expect statuses(process.stdout(), "last") == "received delayed approved"
  })
}

// ## Old keys

// 23:00 UTC on Monday, 11 January 2027.
const monday_night = Moment.from_seconds(1_799_708_400)

// Bob's insurance is first asked about on Monday night, and its service never answers.
fn with_bob_unanswered(scene: fn()) {
  with_bureau(() => {
    set_term("answer_within_seconds", 1)
    set_clock(monday_night)
    Peers.script("insurance", [FakeResponse { status: 503 }])
    expect run_command(command, input: bob("b1")).exit_code == 3
    scene()
  })
}

// Returns the one key that a later run's tries have.
fn key_at(time: Moment) -> Text {
  set_clock(time)
  before = Peers.keys.size
  expect run_command(command).exit_code == 3
  expect Set.of(Peers.keys[before..]).size == 1
  Peers.keys[before]
}

test "an unanswered question keeps each key for 24 hours" {
  with_bob_unanswered(() => {
    first = Peers.keys[Peers.keys.size - 1]
    expect key_at(monday_night + 24h - 1m) == first

    // The first run took a moment to start.
    second = key_at(monday_night + 24h + 1s)
    expect second != first and key_at(monday_night + 48h - 1m) == second
  })
}

test "a rider isn't approved on an old pass that never reached the worker" {
  with_bureau(() => {
    Peers.replay_responses()
    Peers.set_delay("insurance", 1m)
    expect run_command(command, input: bob("b1")).exit_code == 3

    // An insurance result is good for 30 days.
    scenarios.move_clock(24h * 31)
    Peers.script("insurance", [FakeResponse { body: cover_ended }])
    expect statuses(run_command(command).stdout, "b1") == "needs_fix"
  })
}

test "a key that runs out while its round is being saved isn't sent" {
  with_bob_unanswered(() => {
    first = Peers.keys[Peers.keys.size - 1]
    before = Peers.keys.size
    set_clock(monday_night + 24h - 5s)
    process = start_command(command)
    scenarios.wait(500ms)
    expect Peers.keys[before..] == [first]

    // The next try is planned after a second's rest.
    scenarios.set_disk_fault(:slow(10s))
    scenarios.wait(1m)
    scenarios.set_disk_fault(:ok)
    process.close_input()
    expect process.wait_for_exit(1m) == 3
    expect Peers.keys.size > before + 1 and not Peers.keys[before + 1..].has(first)
  })
}

// ## What needs no service

// Either paper will do for any vehicle. The promise is shorter than the passport's timeout.
fn with_identity_policy(scene: fn()) {
  identity = `{"name": "identity", "any_of": [{"checks": ["passport"]}, {"checks": ["license"]}]}`
  with_policy(plain_policy([("passport", 40), ("license", 90)], [identity]), () => {
    set_term("answer_within_seconds", 1)
    set_term("checks.passport.timeout_seconds", 10)
    set_term("checks.license.timeout_seconds", 0.5)
    scene()
  })
}

const null_passport =
  `{"id":"1","applicant":"bob","vehicle":"bicycle","documents":{"passport":null}}` + "\n"

test "an invalid line that's repeated is refused each time" {
  with_identity_policy(() => {
    refused = run_command(command, input: null_passport + null_passport)
    expect refused.exit_code == 1
    expect refused.stdout
      == `{"status":"invalid","line":1,"error":"documents.passport is null"}`
        + "\n"
        + `{"status":"invalid","line":2,"error":"documents.passport is null"}`
        + "\n"
  })
}

test "the report has one order for any vehicle if the policy names none" {
  report = """
    check     price  calls  spent  passed  failed  timeouts  errors  canceled  fail-rate  delay
    passport   0.40      0   0.00       0       0         0       0         0          -      -
    license    0.90      0   0.00       0       0         0       0         0          -      -

    The order for a complete application, for as long as its checks pass:
      any vehicle: passport

    Applicants: 0. Waiting for an answer: 0.

    """
  with_identity_policy(() => {
    _ = run_command(command, input: null_passport + null_passport)
    expect run_command(report_command) == CommandResult { stdout: report }
  })
}

test "a missing tokens file stops even a run with no input" {
  with_identity_policy(() => {
    _ = run_command(command)
    stopped = run_command("{command} --tokens tokens.txt")
    expect stopped.exit_code == 2 and stopped.stdout == "" and stopped.stderr.contains("tokens")
  })
}

test "a check may read no documents" {
  record = `{"name": "record", "any_of": [{"checks": ["background"]}]}`
  with_policy(plain_policy([("background", 300)], [record]), () => {
    set_term("checks.background.reads", List<Text>())
    idle = run_command(command)
    expect idle.exit_code == 0 and idle.stdout == ""
  })
}

// ## Approvals that end

test "a courier leaves the roster when their papers run out, with or without a worker" {
  with_bureau(() => {
    set_term("answer_within_seconds", 60)
    set_clock(on("03-01"))
    Peers.script("insurance", [passed_until("2027-03-20")])
    worker = start_command(command)
    worker.type_text(bob("1"))
    scenarios.wait(5s)
    if each(true, false) { worker.close_input() }

    set_clock(on("03-20") - 5s)
    line = `{"applicant":"bob","id":"1","vehicle":"scooter","until":"2027-03-20T00:00:00.000Z"}`
    expect run_command(roster_command) == CommandResult { stdout: line + "\n" }
    scenarios.wait(10s)
    expect roster_now() == []
    expect digest(worker.stdout()) == ["received bob 1", "approved bob 1 03-20"]
    expect Peers.asked.size == 3
  })
}

// The last build that kept no approvals wrote this on 1 March. It approved Bob, and refused Cy's
// insurance.
const before_approvals = embed "before_approvals/"

fn with_older_state(scene: fn()) {
  with_bureau(() => {
    for (name, contents) in before_approvals { write_file("state/{name}", contents) }
    scene()
  })
}

test "an older build's approval ends with its passes, which the first run fixes for good" {
  with_older_state(() => {
    set_clock(on("03-10"))
    journal = scenarios.read_file_bytes("state/journal.0")
    expect roster_now() == ["bob 1 scooter 03-31"]
    expect scenarios.read_file_bytes("state/journal.0") == journal

    first = run_command(command)
    expect first.exit_code == 0 and first.stdout == "" and Peers.asked.is_empty()
    set_term("checks.insurance.valid_days", 60)
    expect roster_now() == ["bob 1 scooter 03-31"]
    set_clock(on("04-05"))
    expect roster_now() == []
  })
}

// A cyclist needs no checks, and a scooter rider needs two. Approvals are renewed.
fn with_cover_policy(scene: fn()) {
  cover = `{"name": "cover", "any_of": [{"vehicles": ["bicycle"]}, `
    + `{"vehicles": ["scooter"], "checks": ["license", "insurance"]}]}`
  with_policy(plain_policy([("license", 90), ("insurance", 120)], [cover]), () => {
    set_term("checks.insurance.valid_days", 30)
    turn_on_renewals()
    scene()
  })
}

const empty_cover_report = """
  check      price  calls  spent  passed  failed  timeouts  errors  canceled  fail-rate  delay
  license     0.90      0   0.00       0       0         0       0         0          -      -
  insurance   1.20      0   0.00       0       0         0       0         0          -      -

  The order for a complete application, for as long as its checks pass:
    bicycle: no checks
    scooter: license, insurance

  Applicants: 0. Waiting for an answer: 0.

  """

test "a line that's refused puts nobody on the roster or in the report" {
  with_cover_policy(() => {
    refusal = `{"status":"invalid","line":1,"error":"documents.insurance is null"}`
    first = run_command(command, input: null_insurance)
    expect first.exit_code == 1 and first.stdout == refusal + "\n"
    expect run_command(roster_command) == CommandResult {}
    expect run_command(report_command) == CommandResult { stdout: empty_cover_report }
  })
}

test "renew_before_seconds is at least a millisecond, and shorter than every valid_days" {
  (seconds, exit_code) = each(("2591999", 0), ("0.001", 0), ("2592000", 2), ("0", 2))
  with_cover_policy(() => {
    set_term("renew_before_seconds", tree(seconds))
    result = run_command(command)
    expect result.exit_code == exit_code and result.stdout == ""
    expect result.stderr.contains("renew_before_seconds") == (exit_code == 2)
  })
}

// Returns a worker that read this line on 1 March, and is still running.
fn worker_with(line: Str) -> HostProcess {
  turn_on_renewals()
  set_clock(on("03-01"))
  worker = start_command(command)
  worker.type_text(line)
  scenarios.wait(5s)
  worker
}

test "an approval whose resubmission needs a fix lapses once, on its day or in the next run" {
  with_bureau(() => {
    worker = worker_with(bob("1"))
    worker.type_text(bob("2", "bad"))
    go_to("03-30")
    expect roster_now() == ["bob 1 scooter 03-31"]
    before = worker.stdout()
    expect digest(before)[2..] == ["received bob 2", "needs_fix bob 2"]

    is_running = each(true, false)
    if not is_running { worker.signal(:kill) }
    go_to("03-31")
    worker.signal(:kill)
    _ = worker.wait_for_exit(1s)
    line = `{"status":"lapsed","id":"1","applicant":"bob"}` + "\n"
    expect (worker.stdout(), run_command(command).stdout)
      == if is_running { (before + line, "") } else { (before, line) }
    expect run_command(command) == CommandResult {}
    expect roster_now() == [] and Peers.asked.size == 4
  })
}

// ## Renewals

// Returns what a worker has printed since its first approval.
fn since_approval(worker: HostProcess) -> List<Text> { copy digest(worker.stdout())[2..] }

test "an approval is renewed a week before its end, for just the pass that falls short" {
  with_bureau(() => {
    worker = worker_with(bob("1"))
    set_clock(on("03-24") - 5s)
    scenarios.wait(4s)
    expect digest(worker.stdout()) == ["received bob 1", "approved bob 1 03-31"]
    expect Peers.asked.size == 3

    scenarios.wait(5s)
    expect since_approval(worker) == ["renewed bob 1 04-23"]
    expect Peers.asked[3..] == ["insurance"] and Peers.charged.size == 4
    expect roster_now() == ["bob 1 scooter 04-23"]

    go_to("04-16")
    expect since_approval(worker) == ["renewed bob 1 04-23", "renewed bob 1 05-16"]
    expect Peers.asked[3..] == ["insurance", "insurance"] and Peers.charged.size == 5
  })
}

// Kills a worker, and returns the next.
fn restarted(worker: HostProcess) -> HostProcess {
  worker.signal(:kill)
  _ = worker.wait_for_exit(1s)
  start_command(command)
}

test "papers that are running out fail their renewal with no call, and each line comes once" {
  with_bureau(() => {
    Peers.script("insurance", [passed_until("2027-03-20")])
    first = worker_with(bob("1"))
    go_to("03-13")
    expect first.stdout().lines()[1..] == [
      `{"status":"approved","id":"1","applicant":"bob","until":"2027-03-20T00:00:00.000Z"}`,
      `{"status":"renewal_failed","id":"1","applicant":"bob","until":"2027-03-20T00:00:00.000Z",`
        + `"fixes":[{"requirement":"vehicle","any_of":[{"documents":["insurance","registration"],`
        + `"message":"Send an insurance certificate that covers deliveries on this scooter. `
        + `(valid until 2027-03-20)"}]}]}`,
    ]

    go_to("03-14")
    second = restarted(first)
    go_to("03-19")
    expect second.stdout() == "" and roster_now() == ["bob 1 scooter 03-20"]
    go_to("03-20")
    expect digest(second.stdout()) == ["lapsed bob 1"] and roster_now() == []

    go_to("03-21")
    third = restarted(second)
    third.close_input()
    expect third.wait_for_exit(5s) == 0 and third.stdout() == ""
    expect reported("insurance") == "1 1.20 1 0 0 0 0 33%" and Peers.asked.size == 3
  })
}

test "a new certificate that fails leaves the old approval, and one that passes takes over" {
  with_bureau(() => {
    Peers.script("insurance", [
      passed_until("2027-03-20"),
      FakeResponse { body: `{"result":"failed"}` },
      FakeResponse { body: `{"result":"passed"}` },
    ])
    worker = worker_with(bob("1"))
    go_to("03-15")
    worker.type_text(bob("2", "blurred"))
    go_to("03-16")
    expect roster_now() == ["bob 1 scooter 03-20"]
    worker.type_text(bob("3", "clear"))
    scenarios.wait(5s)
    go_to("03-20")
    expect roster_now() == ["bob 3 scooter 04-15"]
    expect since_approval(worker) == [
      "renewal_failed bob 1 03-20",
      "received bob 2",
      "needs_fix bob 2",
      "received bob 3",
      "approved bob 3 04-15",
    ]
  })
}

test "a passport that's running out gives the license its turn" {
  with_bureau(() => {
    Peers.script("passport", [passed_until("2027-03-20")])
    worker = worker_with(application("ann", "bicycle", both_papers))
    go_to("03-13")
    expect digest(worker.stdout())[1..] == ["approved ann 1 03-20", "renewed ann 1 09-09"]
    expect Peers.asked == ["passport", "license"]
  })
}

test "an insurer's failure ends the approval when it arrives" {
  with_bureau(() => {
    worker = worker_with(bob("1"))
    Peers.script("insurance", [FakeResponse { body: `{"result":"failed"}` }])
    go_to("03-24")
    expect since_approval(worker) == ["lapsed bob 1", "renewal_failed bob 1 03-24"]
    expect roster_now() == []
    go_to("06-01")
    expect since_approval(worker).size == 2 and Peers.asked[3..] == ["insurance"]
  })
}

test "an insurer that times out neither fails a renewal nor shortens the approval" {
  with_bureau(() => {
    worker = worker_with(bob("1"))
    Peers.set_delay("insurance", 1m)
    for day in ["03-24", "03-30"] { go_to(day) }
    expect since_approval(worker) == [] and roster_now() == ["bob 1 scooter 03-31"]
    go_to("03-31")
    expect since_approval(worker) == ["lapsed bob 1"] and roster_now() == []

    Peers.set_delay("insurance", 300ms)
    go_to("04-02")
    expect since_approval(worker) == ["lapsed bob 1", "renewed bob 1 05-02"]
    expect roster_now() == ["bob 1 scooter 05-02"]
  })
}

fn approve_bob_and_stop() {
  worker = worker_with(bob("1"))
  worker.close_input()
  expect worker.wait_for_exit(1s) == 0
}

test "a run with no input gives a renewal three tries, and waits for none that isn't due" {
  with_bureau(() => {
    approve_bob_and_stop()
    Peers.set_delay("insurance", 1m)
    go_to("03-23")
    expect run_command(command) == CommandResult {}
    go_to("03-25")
    result = run_command(command)
    expect result.exit_code == 3 and result.stdout == ""
    expect result.stderr.ends_with("courier-checks: renewals left waiting for a service: 1\n")
    expect Peers.asked[3..] == ["insurance", "insurance", "insurance"] and Peers.charged.size == 4
    expect run_command(report_command).stdout.ends_with("Waiting for an answer: 0.\n")
  })
}

test "an older build's approval that has ended lapses and is renewed in the first run" {
  with_older_state(() => {
    turn_on_renewals()
    set_clock(on("04-05"))
    expect roster_now() == []
    first = run_command(command)
    expect digest(first.stdout) == ["lapsed bob 1", "renewed bob 1 05-05"] and first.exit_code == 0
    expect run_command(command) == CommandResult {} and Peers.asked == ["insurance"]
  })
}

test "whatever fails, a lapse and a renewal are each announced, and the insurer is paid once" {
  set_time_limit(120s)
  with_bureau(() => {
    approve_bob_and_stop()
    go_to("04-05")
    first = simulate(() => run_command(command))
    second = run_command(command)
    var told = digest(first.stdout + second.stdout)
    told.dedup()
    expect told == ["lapsed bob 1", "renewed bob 1 05-05"] and second.exit_code == 0
    expect Peers.charged.size == 4 and roster_now() == ["bob 1 scooter 05-05"]
  })
}

// ## Leaving

test "someone who isn't known is told that they've left, and the line's other fields are ignored" {
  with_cover_policy(() => {
    others = each(`"vehicle":"bicycle","documents":{}`, `"vehicle":5,"documents":{"license":null}`)
    ann_leaves = `{"id":"4","applicant":"ann",` + others + `,"left":true}` + "\n"
    result = run_command(command, input: departure("bob") + departure("bob") + ann_leaves)
    expect result.exit_code == 0
    expect result.stdout == has_left("bob") + has_left("bob") + has_left("ann", "4")
    expect run_command(roster_command) == CommandResult {}
    expect run_command(report_command) == CommandResult { stdout: empty_cover_report }
  })
}

test "a departure needs an id and an applicant, and any other line needs a vehicle" {
  input = [
    `{"applicant":"bob","left":true}`,
    `{"id":"9","applicant":" ","left":true}`,
    `{"id":"9","applicant":"bob","left":false}`,
    `{"id":"9","applicant":"bob","left":null}`,
  ]
  with_cover_policy(() => {
    result = run_command(command, input: input.join("\n") + "\n")
    expect result.exit_code == 1
      and result.stdout.lines() == [
        `{"status":"invalid","line":1,"error":"id is needed"}`,
        `{"status":"invalid","line":2,"error":"applicant can't be blank"}`,
        `{"status":"invalid","line":3,"error":"vehicle is needed"}`,
        `{"status":"invalid","line":4,"error":"vehicle is needed"}`,
      ]
  })
}

test "a left that's null or false is an application, and any other but true is refused" {
  with_bureau(() => {
    papers = "passport selfie"
    applied = run_command(
      command,
      input: application("ann", "bicycle", papers, left: each("null", "false")),
    )
    expect digest(applied.stdout) == ["received ann 1", "approved ann 1 02-29"]

    refusal = `{"status":"invalid","line":1,"error":"left must be true or false"}` + "\n"
    for value in [`"true"`, `""`, "1", "0", "[]", `{}`] {
      expect run_command(command, input: application("ann", "bicycle", papers, left: value))
        == CommandResult { exit_code: 1, stdout: refusal }
    }

    expect roster_now().size == 1
  })
}

test "a courier who has left stays forgotten after a kill, and their calls stay on record" {
  with_bureau(() => {
    worker = worker_with(application("bob", "scooter") + application("cy", "scooter", id: "2"))
    expect roster_now() == ["bob 1 scooter 03-31", "cy 2 scooter 03-31"]
    go_to("03-10")
    worker.type_text(departure("bob"))
    expect becomes_true(1s, () => worker.stdout().ends_with(has_left("bob")))
    worker.signal(:kill)
    _ = worker.wait_for_exit(1s)
    expect digest(worker.stdout())[4..] == ["left bob 9"]
    expect roster_now() == ["cy 2 scooter 03-31"]
    expect_applicants(1)
    for check in ["license", "registration", "insurance"] {
      expect reported(check).starts_with("2 ")
    }

    go_to("04-05")
    expect digest(run_command(command).stdout) == ["lapsed cy 2", "renewed cy 2 05-05"]
    expect Peers.asked[6..] == ["insurance"]
  })
}

test "a submission that's waiting is replaced when its courier leaves, and its call is canceled" {
  with_bureau(() => {
    turn_on_renewals()
    Peers.set_delay("insurance", 1m)
    worker = start_command(command)
    worker.type_text(application("bob", "scooter"))
    expect becomes_true(5s, () => Peers.asked.has("insurance"))
    worker.type_text(departure("bob"))
    worker.close_input()
    expect worker.wait_for_exit(1s) == 0
    expect digest(worker.stdout()) == ["received bob 1", "replaced bob 1", "left bob 9"]
    expect reported("insurance") == "1 1.20 0 0 0 0 1 -"
    expect_applicants(0)

    calls = Peers.asked.size
    expect run_command(command) == CommandResult {} and Peers.asked.size == calls
  })
}

test "a renewal's call is canceled when its courier leaves, and they hear no more" {
  with_bureau(() => {
    worker = worker_with(application("bob", "scooter"))
    Peers.set_delay("insurance", 1m)
    set_clock(on("03-24") + 1m)
    expect becomes_true(5s, () => Peers.asked.size == 4)
    worker.type_text(departure("bob"))
    scenarios.wait(5s)
    expect reported("insurance") == "2 2.40 1 0 0 0 1 33%" and roster_now() == []

    go_to("03-31")
    worker.close_input()
    expect worker.wait_for_exit(1s) == 0
    expect since_approval(worker) == ["left bob 9"] and Peers.asked.size == 4
  })
}

test "a courier who comes back has the same documents checked again, under new keys" {
  with_bureau(() => {
    var worker = worker_with(application("bob", "scooter"))
    go_to("03-10")
    worker.type_text(departure("bob"))
    scenarios.wait(1s)
    if each(true, false) { worker = restarted(worker) }

    go_to("03-12")
    before = worker.stdout().size
    worker.type_text(application("bob", "scooter", id: "10"))
    scenarios.wait(5s)
    expect digest(worker.stdout()[before..]) == ["received bob 10", "approved bob 10 04-11"]
    expect Peers.asked.size == 6 and Peers.charged.size == 6
    expect roster_now() == ["bob 10 scooter 04-11"]
  })
}

test "a line from before a courier left is new again, unless it would undo a newer one" {
  with_bureau_in_2027(() => {
    (first, second, third) = (bob("1", "bad"), bob("2"), bob("10"))
    _ = run_command(command, input: first + second + departure("bob"))
    (input, told) = each(
      (first, "received bob 1, needs_fix bob 1"),
      (second + second, "received bob 2, received bob 2, approved bob 2 02-07"),
      (
        first + second + first,
        "received bob 1, replaced bob 1, received bob 2, replaced bob 1, approved bob 2 02-07",
      ),
      (second + first, "received bob 2, replaced bob 1, approved bob 2 02-07"),
      (
        third + first + second,
        "received bob 10, replaced bob 1, replaced bob 2, approved bob 10 02-07",
      ),
    )
    expect digest(run_command(command, input: input).stdout).join(", ") == told
  })
}

test "a courier whom an older build approved can leave" {
  with_older_state(() => {
    set_clock(on("03-10"))
    expect run_command(command, input: departure("bob")).stdout == has_left("bob")
    expect roster_now() == []
    expect_applicants(1)
  })
}

test "whatever fails, a courier is forgotten just if they're told that they've left" {
  set_time_limit(120s)
  with_bureau(() => {
    approve_bob_and_stop()
    first = simulate(() => run_command(command, input: departure("bob")))
    go_to("04-05")
    second = run_command(command)
    var told = digest(first.stdout + second.stdout)
    told.dedup()
    expect second.exit_code == 0
    if told == ["left bob 9"] {
      expect roster_now() == [] and Peers.asked.size == 3
    } else {
      expect told == ["lapsed bob 1", "renewed bob 1 05-05"] and first.exit_code != 0
    }
  })
}

// ## Old departures

// Gives each line time to be answered before the next, and returns what was printed.
fn send_in_turn(worker: HostProcess, lines: [Text]) -> Text {
  before = worker.stdout().size
  for line in lines {
    worker.type_text(line)
    scenarios.wait(2s)
  }

  worker.stdout()[before..]
}

test "a departure that's sent again doesn't remove a courier who has come back, even after a kill" {
  with_bureau(() => {
    (first, back) = (application("bob", "scooter"), application("bob", "scooter", id: "10"))
    killed = start_command(command)
    before = send_in_turn(killed, [first, departure("bob"), back])
    expect digest(before) == [
      "received bob 1",
      "approved bob 1 03-31",
      "left bob 9",
      "received bob 10",
      "approved bob 10 03-31",
    ]

    worker = restarted(killed)
    told = send_in_turn(worker, [first, departure("bob"), back, departure("bob")])
    expect digest(told) == [
      "replaced bob 1",
      "replaced bob 9",
      "received bob 10",
      "approved bob 10 03-31",
      "replaced bob 9",
    ]
    expect told.lines()[3] == before.lines()[4] and Peers.asked.size == 6
    expect roster_now() is [courier] and courier.starts_with("bob 10 ")

    expect digest(send_in_turn(worker, [departure("bob", "19"), departure("bob")]))
      == ["left bob 19", "left bob 9"]
    expect roster_now() == []
  })
}

test "a departure that's sent again still counts against a submission that came before it" {
  with_bureau(() => {
    lines: List<Text> = [application("bob", "scooter"), departure("bob")]
    expect digest(send_in_turn(start_command(command), lines + lines)) == [
      "received bob 1",
      "approved bob 1 03-31",
      "left bob 9",
      "received bob 1",
      "approved bob 1 03-31",
      "left bob 9",
    ]
    expect roster_now() == []
  })
}

test "no departure is old while its courier has no submission on file" {
  with_cover_policy(() => {
    input = departure("bob") + departure("ann") + departure("bob", "19")
    output = has_left("bob") + has_left("ann") + has_left("bob", "19")
    first = run_command(command, input: input + departure("bob"))
    expect first.exit_code == 0 and first.stdout == output + has_left("bob")
    expect run_command(command, input: input) == CommandResult { stdout: output }
    expect run_command(roster_command) == CommandResult {}
    expect run_command(report_command) == CommandResult { stdout: empty_cover_report }
  })
}

// ## A policy that gains a check

// Renewals also fall due a second after each pass is bought.
fn add_background_check() {
  set_term("checks.background", plain_check("background", 500))
  set_term("checks.background.url", "{peer_address("bureau")}/background")
  set_term("checks.background.reads", ["selfie"])
  set_term("renew_before_seconds", 2_591_999)
  record = tree(`{"name": "record", "any_of": [{"checks": ["background"]}]}`)
  edit_policy(policy => policy.push_at(["requirements"], record))
}

// Bob has a pass for each paper, and is approved until the license's ends. Then the policy gains a
// check, and his passport starts to fail. The scene is given his line on the roster.
fn with_bob_resting_on_his_license(scene: fn(Str)) {
  with_bureau(() => {
    set_term("answer_within_seconds", 60)
    for check in ["passport", "license"] { set_term("checks.{check}.valid_days", 30) }
    set_clock(on("03-01"))
    for (id, vehicle) in [("1", "bicycle"), ("2", "scooter"), ("3", "bicycle")] {
      told = run_command(command, input: bob(id, vehicle: vehicle)).stdout
      expect digest(told) == ["received bob {id}", "approved bob {id} 03-31"]
    }

    listed = run_command(roster_command).stdout
    add_background_check()
    scenarios.wait(2s)
    Peers.script("passport", [failed])
    scene(listed)
  })
}

test "an alternative that an approval doesn't need can fail, whatever becomes of an added check" {
  (response, told, exit_code) =
    each((failed, "renewal_failed bob 3 03-31", 0), (FakeResponse { status: 503 }, "", 3))
  with_bob_resting_on_his_license(listed => {
    Peers.script("background", [response])
    result = run_command(command)
    expect digest(result.stdout).join(", ") == told and result.exit_code == exit_code
    expect Peers.asked[4..].has("passport") and run_command(roster_command).stdout == listed

    until = json.parse(listed).at("until").as_text() else panic("it has no end")
    expect told == "" or result.stdout.contains(until)
  })
}

test "a courier who passes an added check is renewed with no lapse, though an alternative fails" {
  with_bob_resting_on_his_license(_ => {
    result = run_command(command)
    expect digest(result.stdout) == ["renewed bob 3 03-31"] and result.exit_code == 0
    expect Peers.asked[4..].has("passport")
  })
}

test "a courier whose papers both fail lapses at once, though the policy has gained a check" {
  with_bob_resting_on_his_license(_ => {
    Peers.script("license", [failed])
    expect digest(run_command(command).stdout) == ["lapsed bob 3", "renewal_failed bob 3 03-01"]
    expect roster_now() == []
  })
}

// ## Services that are broken

// Sends 200 cyclists at once, and returns what was printed on standard error.
fn expect_no_wait_for_passports() -> Text {
  set_term("answer_within_seconds", 10)
  Peers.set_delay("license", 100ms)
  result = run_command(command, input: cyclists("rider", 200).join(""))
  expect result.stdout.count(`"approved"`) == 200 and result.stdout.count(`"delayed"`) == 0
  expect reported("passport", "calls").to_int() is some(calls) and calls <= 64
  result.stderr
}

test "a service that stalls after its headers times out, and riders don't wait in its line" {
  set_time_limit(120s)
  with_bureau(() => {
    Peers.set_delay("passport", 0s)
    set_peer_behavior("bureau", Behavior { path: "/passport", send_duration: 1h })
    stderr = expect_no_wait_for_passports()
    expect reported("passport", "timeouts") != "0" and reported("passport", "errors") == "0"
    expect stderr.contains("the passport service timed out") and not stderr.contains("no answer")
  })
}

test "riders don't wait in line for a service that gives slow errors, which stay errors" {
  set_time_limit(120s)
  with_bureau(() => {
    Peers.script("passport", [FakeResponse { status: 504, delay_ms: 1_900 }])
    _ = expect_no_wait_for_passports()
    expect reported("passport", "timeouts") == "0" and reported("passport", "errors") != "0"
  })
}

// The simulated calls time out as the worker resumes. In test/pause.py, they bring their answers.
test "a pause of the worker isn't learned as a service's delay" {
  set_time_limit(120s)
  with_bureau(() => {
    worker = start_command(command)
    worker.type_text(cyclists("first", 20).join(""))
    scenarios.wait(5s)
    worker.type_text(cyclists("paused", 16).join(""))
    scenarios.wait(100ms)
    expect Peers.asked.size == 36
    scenarios.main_host().pause(10s)
    worker.close_input()
    expect worker.wait_for_exit(1m) == 0 and worker.stdout().count(`"approved"`) == 36
    expect reported("passport", "delay") == "301ms"

    before = Peers.asked.size
    next = start_command(command)
    for line in cyclists("later", 200) {
      next.type_text(line)
      scenarios.wait(50ms)
    }

    next.close_input()
    expect next.wait_for_exit(5s) == 0
      and Peers.asked[before..] == List<Text>.filled(200, "passport")
  })
}

// ## Results that don't last

test "passes that end before the others come aren't bought without end" {
  with_bureau(() => {
    set_term("answer_within_seconds", 60)
    checks = ["license", "registration", "insurance"]
    for check in checks { Peers.set_delay(check, 1s) }
    Peers.limit_results(500ms)
    worker = start_command(command)
    worker.type_text(application("bob", "scooter"))
    worker.close_input()
    expect worker.wait_for_exit(70s) == 3
      and digest(worker.stdout()) == ["received bob 1", "delayed bob 1"]

    for check in checks {
      calls = Peers.asked.count(asked => asked == check)
      expect 3 <= calls <= 7 and reported(check, "passed") == "{calls}"
      expect reported(check, "errors") == "0" and reported(check, "timeouts") == "0"
      line = "the {check} service's result about bob ran out while it was still needed"
      expect worker.stderr().lines().count(each => each == line) == calls
    }
  })
}

// ## Input, policies and reports that need no service

fn with_permit_policy(scene: fn()) {
  policy = plain_policy(
    [("passport", 40), ("bill", 30), ("license", 45), ("permit", 1205)],
    [
      `{"name": "identity", "any_of": [{"checks": ["passport"]}, {"checks": ["license"]}]}`,
      `{"name": "address", "any_of": [{"checks": ["bill"]}, {"checks": ["license"]}, `
        + `{"vehicles": ["van"], "checks": ["permit"]}]}`,
      `{"name": "vehicle", "any_of": [{"vehicles": ["bicycle"]}, `
        + `{"vehicles": ["scooter"], "checks": ["permit"]}]}`,
    ],
  )
  with_policy(policy, scene)
}

const cy_leaves_after_blanks = "\n  \n" + `{"id":"7","applicant":"cy","left":true}`

test "blank lines are skipped, and the last line needs no newline" {
  with_permit_policy(() => {
    result = run_command(command, input: cy_leaves_after_blanks)
    expect result.exit_code == 0
    expect result.stdout == `{"status":"left","id":"7","applicant":"cy"}` + "\n"
  })
}

test "a refusal says what's wrong with its line, whose number counts the blank ones" {
  input = [
    "",
    `{"id":"1","applicant":"bob","left":"true"}`,
    "",
    `{"id":"2","applicant":"bob","vehicle":"bicycle"}`,
    `{"id":"3","applicant":"bob","vehicle":" ","documents":{}}`,
  ]
  with_permit_policy(() => {
    result = run_command(command, input: input.join("\n") + "\n")
    expect result.exit_code == 1
    expect result.stdout.lines() == [
      `{"status":"invalid","line":2,"error":"left must be true or false"}`,
      `{"status":"invalid","line":4,"error":"documents is needed"}`,
      `{"status":"invalid","line":5,"error":"vehicle can't be blank"}`,
    ]
    expect_applicants(0)
  })
}

test "the report prefers a check that meets two requirements, and says who can't qualify" {
  report = """
    check     price  calls  spent  passed  failed  timeouts  errors  canceled  fail-rate  delay
    passport   0.40      0   0.00       0       0         0       0         0          -      -
    bill       0.30      0   0.00       0       0         0       0         0          -      -
    license    0.45      0   0.00       0       0         0       0         0          -      -
    permit    12.05      0   0.00       0       0         0       0         0          -      -

    The order for a complete application, for as long as its checks pass:
      van: can't qualify
      bicycle: license
      scooter: license, permit

    Applicants: 0. Waiting for an answer: 0.

    """
  with_permit_policy(() => {
    _ = run_command(command, input: cy_leaves_after_blanks)
    expect run_command(report_command) == CommandResult { stdout: report }
  })
}

test "the report goes by the policy that it's given, and not the last run's" {
  other = plain_policy(
    [("insurance", 120), ("passport", 5)],
    [
      `{"name": "identity", "any_of": [{"checks": ["passport"]}]}`,
      `{"name": "cover", "any_of": [{"vehicles": ["bicycle"]}, {"checks": ["insurance"]}]}`,
    ],
  )
  report = """
    check      price  calls  spent  passed  failed  timeouts  errors  canceled  fail-rate  delay
    insurance   1.20      0   0.00       0       0         0       0         0          -      -
    passport    0.05      0   0.00       0       0         0       0         0          -      -

    The order for a complete application, for as long as its checks pass:
      bicycle: passport
      any other vehicle: passport, insurance

    Applicants: 0. Waiting for an answer: 0.

    """
  with_permit_policy(() => {
    _ = run_command(command, input: cy_leaves_after_blanks)
    write_file("other.json", other)
    expect run_command("report --policy other.json --state state")
      == CommandResult { stdout: report }
  })
}

test "a report names the folder that no worker has run in, though one has run in another" {
  with_permit_policy(() => {
    _ = run_command(command)
    result = run_command("report --policy policy.json --state elsewhere")
    expect result.exit_code == 2 and result.stdout == "" and result.stderr.contains("elsewhere")
  })
}

test "a policy with a mistake is refused even for a line that needs no check" {
  (any_of, scheme, subject) = each(
    (`[{"checks": ["pasport"]}]`, "http", "pasport"),
    (`[{"checks": ["passport"]}, {}]`, "http", "identity"),
    (`[{"checks": ["passport"]}]`, "ftp", "url"),
  )
  identity = `{"name": "identity", "any_of": ` + any_of + "}"
  with_policy(plain_policy([("passport", 40)], [identity]), () => {
    set_term("checks.passport.url", "{scheme}://127.0.0.1:8741/passport")
    result = run_command(command, input: each(departure("bob"), ""))
    expect result.exit_code == 2 and result.stdout == "" and result.stderr.contains(subject)
  })
}
