// Couriers who leave, and those who come back.
import sim
import server/scenarios { CommandResult, Peers, becomes_true, run_command, start_command }
import ./shared/bureau { Bureau }
import ./shared/calendar { go_to, on, set_clock }
import ./shared/input { application, departure }
import ./shared/output {
  command, digest, expect_applicants, has_left, report_command, reported, roster_command,
  roster_now,
}
import ./shared/stage {
  approve_bob_and_stop, empty_cover_report, restarted, since_approval, with_bureau,
  with_cover_policy, worker_with,
}
import ./shared/terms { turn_on_renewals }

with scenarios
with Peers = Bureau()

test "someone who isn't known is told that they've left, and the line's other fields are ignored" {
  with_cover_policy(() => {
    others = each(`"vehicle":"bicycle","documents":{}`, `"vehicle":5,"documents":{"license":null}`)
    ann_leaves = `{"id":"4","applicant":"ann",` + others + `,"left":true}` + "\n"
    result = run_command(command, input: departure("bob") + departure("bob") + ann_leaves)
    expect result.exit_code == 0
    expect result.stdout == has_left("bob") + has_left("bob") + has_left("ann", "4")
    expect run_command(roster_command) == CommandResult {}
    expect run_command(report_command) == CommandResult { stdout: empty_cover_report }
  })
}

test "a courier who has left stays forgotten after a kill, and their calls stay on record" {
  with_bureau(() => {
    worker = worker_with(application("bob", "scooter") + application("cy", "scooter", id: "2"))
    expect roster_now() == ["bob 1 scooter 03-31", "cy 2 scooter 03-31"]
    go_to("03-10")
    worker.type_text(departure("bob"))
    expect becomes_true(1s, () => worker.stdout().ends_with(has_left("bob")))
    worker.signal(:kill)
    _ = worker.wait_for_exit(1s)
    expect digest(worker.stdout())[4..] == ["left bob 9"]
    expect roster_now() == ["cy 2 scooter 03-31"]
    expect_applicants(1)
    for check in ["license", "registration", "insurance"] {
      expect reported(check).starts_with("2 ")
    }

    go_to("04-05")
    expect digest(run_command(command).stdout) == ["lapsed cy 2", "renewed cy 2 05-05"]
    expect Peers.asked[6..] == ["insurance"]
  })
}

test "a submission that's waiting is replaced when its courier leaves, and its call is canceled" {
  with_bureau(() => {
    turn_on_renewals()
    Peers.set_delay("insurance", 1m)
    worker = start_command(command)
    worker.type_text(application("bob", "scooter"))
    expect becomes_true(5s, () => Peers.asked.has("insurance"))
    worker.type_text(departure("bob"))
    worker.close_input()
    expect worker.wait_for_exit(1s) == 0
    expect digest(worker.stdout()) == ["received bob 1", "replaced bob 1", "left bob 9"]
    expect reported("insurance") == "1 1.20 0 0 0 0 1 -"
    expect_applicants(0)

    calls = Peers.asked.size
    expect run_command(command) == CommandResult {} and Peers.asked.size == calls
  })
}

test "a renewal's call is canceled when its courier leaves, and they hear no more" {
  with_bureau(() => {
    worker = worker_with(application("bob", "scooter"))
    Peers.set_delay("insurance", 1m)
    set_clock(on("03-24") + 1m)
    expect becomes_true(5s, () => Peers.asked.size == 4)
    worker.type_text(departure("bob"))
    scenarios.wait(5s)
    expect reported("insurance") == "2 2.40 1 0 0 0 1 33%" and roster_now() == []

    go_to("03-31")
    worker.close_input()
    expect worker.wait_for_exit(1s) == 0
    expect since_approval(worker) == ["left bob 9"] and Peers.asked.size == 4
  })
}

test "a courier who comes back has the same documents checked again, under new keys" {
  with_bureau(() => {
    var worker = worker_with(application("bob", "scooter"))
    go_to("03-10")
    worker.type_text(departure("bob"))
    scenarios.wait(1s)
    if each(true, false) { worker = restarted(worker) }

    go_to("03-12")
    before = worker.stdout().size
    worker.type_text(application("bob", "scooter", id: "10"))
    scenarios.wait(5s)
    expect digest(worker.stdout()[before..]) == ["received bob 10", "approved bob 10 04-11"]
    expect Peers.asked.size == 6 and Peers.charged.size == 6
    expect roster_now() == ["bob 10 scooter 04-11"]
  })
}

test "whatever fails, a courier is forgotten just if they're told that they've left" {
  set_time_limit(120s)
  with_bureau(() => {
    approve_bob_and_stop()
    first = simulate(() => run_command(command, input: departure("bob")))
    go_to("04-05")
    second = run_command(command)
    var told = digest(first.stdout + second.stdout)
    told.dedup()
    expect second.exit_code == 0
    if told == ["left bob 9"] {
      expect roster_now() == [] and Peers.asked.size == 3
    } else {
      expect told == ["lapsed bob 1", "renewed bob 1 05-05"] and first.exit_code != 0
    }
  })
}
