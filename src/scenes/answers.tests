// Applications, and the answers that they get.
import server/scenarios { FakeResponse, Peers, becomes_true, run_command, start_command }
import ./shared/bureau { Bureau, cover_ended }
import ./shared/input { ann, application, bob, both_papers, scooter_papers }
import ./shared/output { command, digest, expect_insurance_fix, reported, statuses }
import ./shared/stage { with_bureau, with_bureau_in_2027 }
import ./shared/terms { set_term }

with scenarios
with Peers = Bureau()

test "applications are answered, and a bad line doesn't stop the others" {
  with_bureau(() => {
    result = run_command(command, input: ann + "\n" + `{"id":"x"}` + "\n" + bob("b1", "bad"))
    expect statuses(result.stdout, "a1") == "received approved"
    expect statuses(result.stdout, "b1") == "received needs_fix"
    expect result.stdout.contains(`{"status":"invalid","line":3,"error":"applicant is needed"}`)
    expect result.exit_code == 1
    expect result.stderr
      == "journal: journal wasn't in state, so a new empty one was created there\n"
  })
}

test "each answer comes while the input is still open" {
  with_bureau(() => {
    process = start_command(command)
    process.type_text(bob("b1", "bad"))
    expect becomes_true(5s, () => statuses(process.stdout(), "b1") == "received needs_fix")
    process.type_text(bob("b2", "renewed"))
    expect becomes_true(5s, () => statuses(process.stdout(), "b2") == "received approved")
    process.close_input()
    expect process.wait_for_exit(1s) == 0
    expect Peers.asked.sorted() == ["insurance", "insurance", "license", "registration"]
  })
}

type BadPaper = nothing | license | insurance

test "when many riders' replies overtake each other, each gets the answer to their own papers" (
  riders: [BadPaper; 24],
) {
  with_bureau(() => {
    Peers.vary_delays()
    var input = ""
    for n, bad in riders {
      papers = if bad is :nothing { "" } else { "{bad.name}=bad" }
      input.add(
        application("rider {n}", "scooter", "passport {scooter_papers} {papers}", id: "id {n}")
      )
    }

    result = run_command(command, input: input)
    expect result.exit_code == 0
    for n, bad in riders {
      to = "\"id\":\"id {n}\",\"applicant\":\"rider {n}\""
      told = result.stdout.lines().filter(line => line.contains(to))
      expect told.size == 2 and told[0].starts_with(`{"status":"received"`)
      if bad is :nothing {
        expect told[1].starts_with(`{"status":"approved"`)
      } else {
        expect told[1].starts_with(`{"status":"needs_fix"`)
        expect told[1].contains("({bad.name} of rider {n})") and told[1].count(" of rider") == 1
      }
    }
  })
}

// ## Lapsed papers

test "lapsed insurance gets a fix, and isn't paid for again until it's replaced" {
  with_bureau_in_2027(() => {
    Peers.script("insurance", [FakeResponse { body: cover_ended }])
    for id in ["b1", "b2"] {
      expect_insurance_fix(run_command(command, input: bob(id)), id, "the cover has ended")
      expect Peers.asked.sorted() == ["insurance", "license", "registration"]
    }

    renewed = `{"result":"passed","valid_until":"2099-01-01T00:00:00Z"}`
    Peers.script("insurance", [FakeResponse { body: renewed }])
    expect statuses(run_command(command, input: bob("b3", "renewed")).stdout, "b3")
      == "received approved"
    expect Peers.asked.sorted() == ["insurance", "insurance", "license", "registration"]
  })
}

test "a pass that has lapsed is a failure, and its fix has the date in UTC" {
  with_bureau_in_2027(() => {
    body = `{"result":"passed","reason":"genuine","valid_until":"2026-11-30T23:30:00-02:00"}`
    Peers.script("insurance", [FakeResponse { body }])
    expect_insurance_fix(run_command(command, input: bob("b1")), "b1", "expired on 2026-12-01")
    expect reported("insurance") == "1 1.20 0 1 0 0 0 67%"
  })
}

test "a lapsed passport gives the license its turn" {
  with_bureau_in_2027(() => {
    body = `{"result":"passed","valid_until":"2020-06-01T00:00:00Z"}`
    Peers.script("passport", [FakeResponse { body }])
    result = run_command(command, input: application("ann", "bicycle", both_papers, id: "a1"))
    expect statuses(result.stdout, "a1") == "received approved"
    expect Peers.asked == ["passport", "license"]
    expect reported("passport") == "1 0.40 0 1 0 0 0 67%"
  })
}

test "passes that end before the others come aren't bought without end" {
  with_bureau(() => {
    set_term("answer_within_seconds", 60)
    checks = ["license", "registration", "insurance"]
    for check in checks { Peers.set_delay(check, 1s) }
    Peers.limit_results(500ms)
    worker = start_command(command)
    worker.type_text(application("bob", "scooter"))
    worker.close_input()
    expect worker.wait_for_exit(70s) == 3
      and digest(worker.stdout()) == ["received bob 1", "delayed bob 1"]

    for check in checks {
      calls = Peers.asked.count(asked => asked == check)
      expect 3 <= calls <= 7 and reported(check, "passed") == "{calls}"
      expect reported(check, "errors") == "0" and reported(check, "timeouts") == "0"
      line = "the {check} service's result about bob ran out while it was still needed"
      expect worker.stderr().lines().count(each => each == line) == calls
    }
  })
}
