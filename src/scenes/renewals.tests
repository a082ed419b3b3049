// Approvals that end, and their renewal.
import json
import sim
import server/scenarios {
  CommandResult, FakeResponse, Peers, peer_address, run_command, start_command,
}
import ./shared/bureau { Bureau, failed, passed_until }
import ./shared/calendar { go_to, on, set_clock }
import ./shared/input { application, bob, both_papers }
import ./shared/output { command, digest, report_command, reported, roster_command, roster_now }
import ./shared/stage { approve_bob_and_stop, restarted, since_approval, with_bureau, worker_with }
import ./shared/terms { edit_policy, plain_check, set_term, tree }

with scenarios
with Peers = Bureau()

test "a courier leaves the roster when their papers run out, with or without a worker" {
  with_bureau(() => {
    set_term("answer_within_seconds", 60)
    set_clock(on("03-01"))
    Peers.script("insurance", [passed_until("2027-03-20")])
    worker = start_command(command)
    worker.type_text(bob("1"))
    scenarios.wait(5s)
    if each(true, false) { worker.close_input() }

    set_clock(on("03-20") - 5s)
    line = `{"applicant":"bob","id":"1","vehicle":"scooter","until":"2027-03-20T00:00:00.000Z"}`
    expect run_command(roster_command) == CommandResult { stdout: line + "\n" }
    scenarios.wait(10s)
    expect roster_now() == []
    expect digest(worker.stdout()) == ["received bob 1", "approved bob 1 03-20"]
    expect Peers.asked.size == 3
  })
}

test "an approval whose resubmission needs a fix lapses once, on its day or in the next run" {
  with_bureau(() => {
    worker = worker_with(bob("1"))
    worker.type_text(bob("2", "bad"))
    go_to("03-30")
    expect roster_now() == ["bob 1 scooter 03-31"]
    before = worker.stdout()
    expect digest(before)[2..] == ["received bob 2", "needs_fix bob 2"]

    is_running = each(true, false)
    if not is_running { worker.signal(:kill) }
    go_to("03-31")
    worker.signal(:kill)
    _ = worker.wait_for_exit(1s)
    line = `{"status":"lapsed","id":"1","applicant":"bob"}` + "\n"
    expect (worker.stdout(), run_command(command).stdout)
      == if is_running { (before + line, "") } else { (before, line) }
    expect run_command(command) == CommandResult {}
    expect roster_now() == [] and Peers.asked.size == 4
  })
}

// ## Renewals

test "an approval is renewed a week before its end, for just the pass that falls short" {
  with_bureau(() => {
    worker = worker_with(bob("1"))
    set_clock(on("03-24") - 5s)
    scenarios.wait(4s)
    expect digest(worker.stdout()) == ["received bob 1", "approved bob 1 03-31"]
    expect Peers.asked.size == 3

    scenarios.wait(5s)
    expect since_approval(worker) == ["renewed bob 1 04-23"]
    expect Peers.asked[3..] == ["insurance"] and Peers.charged.size == 4
    expect roster_now() == ["bob 1 scooter 04-23"]

    go_to("04-16")
    expect since_approval(worker) == ["renewed bob 1 04-23", "renewed bob 1 05-16"]
    expect Peers.asked[3..] == ["insurance", "insurance"] and Peers.charged.size == 5
  })
}

test "papers that are running out fail their renewal with no call, and each line comes once" {
  with_bureau(() => {
    Peers.script("insurance", [passed_until("2027-03-20")])
    first = worker_with(bob("1"))
    go_to("03-13")
    expect first.stdout().lines()[1..] == [
      `{"status":"approved","id":"1","applicant":"bob","until":"2027-03-20T00:00:00.000Z"}`,
      `{"status":"renewal_failed","id":"1","applicant":"bob","until":"2027-03-20T00:00:00.000Z",`
        + `"fixes":[{"requirement":"vehicle","any_of":[{"documents":["insurance","registration"],`
        + `"message":"Send an insurance certificate that covers deliveries on this scooter. `
        + `(valid until 2027-03-20)"}]}]}`,
    ]

    go_to("03-14")
    second = restarted(first)
    go_to("03-19")
    expect second.stdout() == "" and roster_now() == ["bob 1 scooter 03-20"]
    go_to("03-20")
    expect digest(second.stdout()) == ["lapsed bob 1"] and roster_now() == []

    go_to("03-21")
    third = restarted(second)
    third.close_input()
    expect third.wait_for_exit(5s) == 0 and third.stdout() == ""
    expect reported("insurance") == "1 1.20 1 0 0 0 0 33%" and Peers.asked.size == 3
  })
}

test "a new certificate that fails leaves the old approval, and one that passes takes over" {
  with_bureau(() => {
    Peers.script("insurance", [
      passed_until("2027-03-20"),
      FakeResponse { body: `{"result":"failed"}` },
      FakeResponse { body: `{"result":"passed"}` },
    ])
    worker = worker_with(bob("1"))
    go_to("03-15")
    worker.type_text(bob("2", "blurred"))
    go_to("03-16")
    expect roster_now() == ["bob 1 scooter 03-20"]
    worker.type_text(bob("3", "clear"))
    scenarios.wait(5s)
    go_to("03-20")
    expect roster_now() == ["bob 3 scooter 04-15"]
    expect since_approval(worker) == [
      "renewal_failed bob 1 03-20",
      "received bob 2",
      "needs_fix bob 2",
      "received bob 3",
      "approved bob 3 04-15",
    ]
  })
}

test "a passport that's running out gives the license its turn" {
  with_bureau(() => {
    Peers.script("passport", [passed_until("2027-03-20")])
    worker = worker_with(application("ann", "bicycle", both_papers))
    go_to("03-13")
    expect digest(worker.stdout())[1..] == ["approved ann 1 03-20", "renewed ann 1 09-09"]
    expect Peers.asked == ["passport", "license"]
  })
}

test "an insurer's failure ends the approval when it arrives" {
  with_bureau(() => {
    worker = worker_with(bob("1"))
    Peers.script("insurance", [FakeResponse { body: `{"result":"failed"}` }])
    go_to("03-24")
    expect since_approval(worker) == ["lapsed bob 1", "renewal_failed bob 1 03-24"]
    expect roster_now() == []
    go_to("06-01")
    expect since_approval(worker).size == 2 and Peers.asked[3..] == ["insurance"]
  })
}

test "an insurer that times out neither fails a renewal nor shortens the approval" {
  with_bureau(() => {
    worker = worker_with(bob("1"))
    Peers.set_delay("insurance", 1m)
    for day in ["03-24", "03-30"] { go_to(day) }
    expect since_approval(worker) == [] and roster_now() == ["bob 1 scooter 03-31"]
    go_to("03-31")
    expect since_approval(worker) == ["lapsed bob 1"] and roster_now() == []

    Peers.set_delay("insurance", 300ms)
    go_to("04-02")
    expect since_approval(worker) == ["lapsed bob 1", "renewed bob 1 05-02"]
    expect roster_now() == ["bob 1 scooter 05-02"]
  })
}

test "a run with no input gives a renewal three tries, and waits for none that isn't due" {
  with_bureau(() => {
    approve_bob_and_stop()
    Peers.set_delay("insurance", 1m)
    go_to("03-23")
    expect run_command(command) == CommandResult {}
    go_to("03-25")
    result = run_command(command)
    expect result.exit_code == 3 and result.stdout == ""
    expect result.stderr.ends_with("courier-checks: renewals left waiting for a service: 1\n")
    expect Peers.asked[3..] == ["insurance", "insurance", "insurance"] and Peers.charged.size == 4
    expect run_command(report_command).stdout.ends_with("Waiting for an answer: 0.\n")
  })
}

test "whatever fails, a lapse and a renewal are each announced, and the insurer is paid once" {
  set_time_limit(120s)
  with_bureau(() => {
    approve_bob_and_stop()
    go_to("04-05")
    first = simulate(() => run_command(command))
    second = run_command(command)
    var told = digest(first.stdout + second.stdout)
    told.dedup()
    expect told == ["lapsed bob 1", "renewed bob 1 05-05"] and second.exit_code == 0
    expect Peers.charged.size == 4 and roster_now() == ["bob 1 scooter 05-05"]
  })
}

// ## A policy that gains a check

// Renewals also fall due a second after each pass is bought.
fn add_background_check() {
  set_term("checks.background", plain_check("background", 500))
  set_term("checks.background.url", "{peer_address("bureau")}/background")
  set_term("checks.background.reads", ["selfie"])
  set_term("renew_before_seconds", 2_591_999)
  record = tree(`{"name": "record", "any_of": [{"checks": ["background"]}]}`)
  edit_policy(policy => policy.push_at(["requirements"], record))
}

// Bob has a pass for each paper, and is approved until the license's ends. Then the policy gains a
// check, and his passport starts to fail. The scene is given his line on the roster.
fn with_bob_resting_on_his_license(scene: fn(Str)) {
  with_bureau(() => {
    set_term("answer_within_seconds", 60)
    for check in ["passport", "license"] { set_term("checks.{check}.valid_days", 30) }
    set_clock(on("03-01"))
    for (id, vehicle) in [("1", "bicycle"), ("2", "scooter"), ("3", "bicycle")] {
      told = run_command(command, input: bob(id, vehicle: vehicle)).stdout
      expect digest(told) == ["received bob {id}", "approved bob {id} 03-31"]
    }

    listed = run_command(roster_command).stdout
    add_background_check()
    scenarios.wait(2s)
    Peers.script("passport", [failed])
    scene(listed)
  })
}

test "an alternative that an approval doesn't need can fail, whatever becomes of an added check" {
  (response, told, exit_code) =
    each((failed, "renewal_failed bob 3 03-31", 0), (FakeResponse { status: 503 }, "", 3))
  with_bob_resting_on_his_license(listed => {
    Peers.script("background", [response])
    result = run_command(command)
    expect digest(result.stdout).join(", ") == told and result.exit_code == exit_code
    expect Peers.asked[4..].has("passport") and run_command(roster_command).stdout == listed

    until = json.parse(listed).at("until").as_text() else panic("it has no end")
    expect told == "" or result.stdout.contains(until)
  })
}

test "a courier who passes an added check is renewed with no lapse, though an alternative fails" {
  with_bob_resting_on_his_license(_ => {
    result = run_command(command)
    expect digest(result.stdout) == ["renewed bob 3 03-31"] and result.exit_code == 0
    expect Peers.asked[4..].has("passport")
  })
}

test "a courier whose papers both fail lapses at once, though the policy has gained a check" {
  with_bob_resting_on_his_license(_ => {
    Peers.script("license", [failed])
    expect digest(run_command(command).stdout) == ["lapsed bob 3", "renewal_failed bob 3 03-01"]
    expect roster_now() == []
  })
}
