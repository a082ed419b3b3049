// Submissions and departures that are sent again after a newer submission.
import sim
import server/scenarios {
  CommandResult, HostProcess, Peers, becomes_true, run_command, start_command,
}
import ./shared/bureau { Bureau }
import ./shared/input { application, bob, departure, scooter_papers }
import ./shared/output {
  command, digest, has_left, report_command, roster_command, roster_now, statuses,
}
import ./shared/stage {
  empty_cover_report, restarted, with_bureau, with_bureau_in_2027, with_cover_policy,
}

with scenarios
with Peers = Bureau()

// Gives each line time to be answered before the next, and returns what was printed.
fn send_in_turn(worker: HostProcess, lines: [Text]) -> Text {
  before = worker.stdout().size
  for line in lines {
    worker.type_text(line)
    scenarios.wait(2s)
  }

  worker.stdout()[before..]
}

test "an old submission that's sent again is only told that it was replaced, in any later run" {
  with_bureau_in_2027(() => {
    first = bob("1", "bad")
    second = bob("2", "renewed")
    process = start_command(command)
    process.type_text(first)
    expect becomes_true(5s, () => digest(process.stdout()) == ["received bob 1", "needs_fix bob 1"])
    process.type_text(second + first)
    process.close_input()
    expect process.wait_for_exit(5s) == 0
    expect digest(process.stdout()) == [
      "received bob 1",
      "needs_fix bob 1",
      "received bob 2",
      "replaced bob 1",
      "approved bob 2 02-07",
    ]

    reordered = application("bob", "scooter", "{scooter_papers} insurance=bad passport")
    expect run_command(command, input: reordered)
      == CommandResult { stdout: `{"status":"replaced","id":"1","applicant":"bob"}` + "\n" }
    expect digest(run_command(command, input: second).stdout)
      == ["received bob 2", "approved bob 2 02-07"]

    // An id that's used again doesn't make a line old.
    by_bicycle = bob("1", "renewed", "bicycle")
    expect digest(run_command(command, input: by_bicycle).stdout)
      == ["received bob 1", "approved bob 1 07-07"]
    expect digest(run_command(command, input: second + first).stdout)
      == ["replaced bob 2", "replaced bob 1"]
    expect Peers.asked.sorted() == ["insurance", "insurance", "license", "registration"]
  })
}

test "whatever fails, a submission that was acknowledged isn't undone by an older one" {
  set_time_limit(120s)
  with_bureau(() => {
    older = bob("1", "bad")
    _ = run_command(command, input: older)
    first = simulate(() => run_command(command, input: bob("2", "renewed")))
    second = run_command(command, input: older)
    told = "{statuses(first.stdout, "2")} {statuses(second.stdout, "2")}"
    expect second.exit_code == 0 and not told.contains("replaced")
    expect told.contains("received") == told.contains("approved")
    expect statuses(second.stdout, "1")
      == if told.contains("received") { "replaced" } else { "received needs_fix" }
  })
}

test "a line from before a courier left is new again, unless it would undo a newer one" {
  with_bureau_in_2027(() => {
    (first, second, third) = (bob("1", "bad"), bob("2"), bob("10"))
    _ = run_command(command, input: first + second + departure("bob"))
    (input, told) = each(
      (first, "received bob 1, needs_fix bob 1"),
      (second + second, "received bob 2, received bob 2, approved bob 2 02-07"),
      (
        first + second + first,
        "received bob 1, replaced bob 1, received bob 2, replaced bob 1, approved bob 2 02-07",
      ),
      (second + first, "received bob 2, replaced bob 1, approved bob 2 02-07"),
      (
        third + first + second,
        "received bob 10, replaced bob 1, replaced bob 2, approved bob 10 02-07",
      ),
    )
    expect digest(run_command(command, input: input).stdout).join(", ") == told
  })
}

test "a departure that's sent again doesn't remove a courier who has come back, even after a kill" {
  with_bureau(() => {
    (first, back) = (application("bob", "scooter"), application("bob", "scooter", id: "10"))
    killed = start_command(command)
    before = send_in_turn(killed, [first, departure("bob"), back])
    expect digest(before) == [
      "received bob 1",
      "approved bob 1 03-31",
      "left bob 9",
      "received bob 10",
      "approved bob 10 03-31",
    ]

    worker = restarted(killed)
    told = send_in_turn(worker, [first, departure("bob"), back, departure("bob")])
    expect digest(told) == [
      "replaced bob 1",
      "replaced bob 9",
      "received bob 10",
      "approved bob 10 03-31",
      "replaced bob 9",
    ]
    expect told.lines()[3] == before.lines()[4] and Peers.asked.size == 6
    expect roster_now() is [courier] and courier.starts_with("bob 10 ")

    expect digest(send_in_turn(worker, [departure("bob", "19"), departure("bob")]))
      == ["left bob 19", "left bob 9"]
    expect roster_now() == []
  })
}

test "a departure that's sent again still counts against a submission that came before it" {
  with_bureau(() => {
    lines: List<Text> = [application("bob", "scooter"), departure("bob")]
    expect digest(send_in_turn(start_command(command), lines + lines)) == [
      "received bob 1",
      "approved bob 1 03-31",
      "left bob 9",
      "received bob 1",
      "approved bob 1 03-31",
      "left bob 9",
    ]
    expect roster_now() == []
  })
}

test "no departure is old while its courier has no submission on file" {
  with_cover_policy(() => {
    input = departure("bob") + departure("ann") + departure("bob", "19")
    output = has_left("bob") + has_left("ann") + has_left("bob", "19")
    first = run_command(command, input: input + departure("bob"))
    expect first.exit_code == 0 and first.stdout == output + has_left("bob")
    expect run_command(command, input: input) == CommandResult { stdout: output }
    expect run_command(roster_command) == CommandResult {}
    expect run_command(report_command) == CommandResult { stdout: empty_cover_report }
  })
}
