// What one run leaves for the next.
import sim
import server/scenarios { CommandResult, Peers, becomes_true, run_command, set_peer, start_command }
import ./shared/bureau { Bureau, passed_until }
import ./shared/input { ann, bob }
import ./shared/output { command, report_command, statuses }
import ./shared/stage { with_bureau }

with scenarios
with Peers = Bureau()

test "a later run reuses the results of an earlier one" {
  with_bureau(() => {
    expect run_command(command, input: bob("b1", "bad")).exit_code == 0
    expect statuses(run_command(command, input: bob("b2", "renewed")).stdout, "b2")
      == "received approved"
    expect Peers.asked.sorted() == ["insurance", "insurance", "license", "registration"]
    expect run_command(command) == CommandResult {}
  })
}

test "an application that an outage left waiting is answered by the next run" {
  with_bureau(() => {
    set_peer("bureau", :status(503))
    expect run_command(command, input: ann).exit_code == 3
    set_peer("bureau", :ok)
    Peers.script("passport", [passed_until("2027-12-01")])
    approval =
      `{"status":"approved","id":"a1","applicant":"ann","until":"2027-12-01T00:00:00.000Z"}`
    expect run_command(command) == CommandResult { stdout: approval + "\n" }
  })
}

test "output that couldn't be delivered is printed by the next run" {
  with_bureau(() => {
    process = start_command(command)
    process.type_text(ann)
    scenarios.wait(200ms)
    expect statuses(process.stdout(), "a1") == "received"
    process.close_output()
    expect process.wait_for_exit(5s) == 4
    expect statuses(run_command(command).stdout, "a1") == "approved"
  })
}

test "a second worker can't use the same folder, but a report can" {
  with_bureau(() => {
    first = start_command(command)
    first.type_text(ann)
    expect becomes_true(5s, () => statuses(first.stdout(), "a1") == "received approved")
    expect run_command(command, input: ann).exit_code == 2
    expect run_command(report_command).stdout
      .ends_with("Applicants: 1. Waiting for an answer: 0.\n")
  })
}

test "whatever fails, no acknowledged application is lost, misjudged or charged twice" {
  set_time_limit(120s)
  with_bureau(() => {
    first = simulate(() => run_command(command, input: ann + bob("b1", "bad")))
    second = run_command(command)
    expect second.exit_code == 0
    for (id, right, wrong) in [("a1", "approved", "needs_fix"), ("b1", "needs_fix", "approved")] {
      told = "{statuses(first.stdout, id)} {statuses(second.stdout, id)}"
      expect told.contains("received") == told.contains(right) and not told.contains(wrong)
    }

    expect Peers.charged.size <= Set.of(Peers.asked).size
  })
}
