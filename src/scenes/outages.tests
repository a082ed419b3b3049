// Services that time out, stall or give errors.
import server/scenarios { Behavior, FakeResponse, Peers, run_command, set_peer_behavior }
import ./shared/bureau { Bureau }
import ./shared/input { ann, bob, cyclists }
import ./shared/output { command, reported, statuses }
import ./shared/stage { with_bureau }
import ./shared/terms { set_term }

with scenarios
with Peers = Bureau()

test "a service that's slow or broken never fails an applicant" {
  with_bureau(() => {
    set_peer_behavior(
      "bureau",
      each(
        Behavior { delay: 1m },
        Behavior { response: :status(400) },
        Behavior { response: :drop },
        Behavior { body: "<html>" },
      ),
    )
    result = run_command(command, input: ann)
    expect statuses(result.stdout, "a1") == "received delayed" and result.exit_code == 3
    expect Peers.charged.size <= 1
  })
}

test "each line about a call with no answer says whose it was" {
  with_bureau(() => {
    (response, line) = each(
      (
        FakeResponse { status: 422 },
        `the insurance service gave no answer about bob: "status 422"`,
      ),
      (FakeResponse { delay_ms: 60_000 }, "the insurance service timed out on a call about bob"),
    )
    set_term("answer_within_seconds", 1)
    Peers.script("insurance", [response])
    result = run_command(command, input: bob("b1"))
    expect statuses(result.stdout, "b1") == "received delayed" and result.exit_code == 3
    expect result.stderr.lines().filter(each => each.contains("insurance")) == [line, line, line]
  })
}

// Sends 200 cyclists at once, and returns what was printed on standard error.
fn expect_no_wait_for_passports() -> Text {
  set_term("answer_within_seconds", 10)
  Peers.set_delay("license", 100ms)
  result = run_command(command, input: cyclists("rider", 200).join(""))
  expect result.stdout.count(`"approved"`) == 200 and result.stdout.count(`"delayed"`) == 0
  expect reported("passport", "calls").to_int() is some(calls) and calls <= 64
  result.stderr
}

test "a service that stalls after its headers times out, and riders don't wait in its line" {
  set_time_limit(120s)
  with_bureau(() => {
    Peers.set_delay("passport", 0s)
    set_peer_behavior("bureau", Behavior { path: "/passport", send_duration: 1h })
    stderr = expect_no_wait_for_passports()
    expect reported("passport", "timeouts") != "0" and reported("passport", "errors") == "0"
    expect stderr.contains("the passport service timed out") and not stderr.contains("no answer")
  })
}

test "riders don't wait in line for a service that gives slow errors, which stay errors" {
  set_time_limit(120s)
  with_bureau(() => {
    Peers.script("passport", [FakeResponse { status: 504, delay_ms: 1_900 }])
    _ = expect_no_wait_for_passports()
    expect reported("passport", "timeouts") == "0" and reported("passport", "errors") != "0"
  })
}
