// How the services' delays are learned, and what's bought because of them.
import server/scenarios { Peers, becomes_true, run_command, start_command }
import /src/samples
import ./shared/bureau { Bureau }
import ./shared/input { application, both_papers, cyclists }
import ./shared/output { command, reported, statuses }
import ./shared/stage { with_bureau }
import ./shared/terms { set_term }

with scenarios
with Peers = Bureau()

test "a new worker's first burst stops buying licenses once it knows the delays" {
  set_time_limit(120s)
  with_bureau(() => {
    for check in samples.check_names { set_term("checks.{check}.timeout_seconds", 10) }
    for check in ["passport", "license"] { Peers.set_delay(check, 50ms) }
    riders = List.filled_by(500, n => {
      application(
        "{n}",
        "bicycle",
        if n % 10 == 0 { "{both_papers} passport=bad" } else { both_papers },
      )
    })

    result = run_command(command, input: riders.join(""))
    expect result.stdout.count(`"approved"`) == 500 and result.stdout.count(`"delayed"`) == 0
    expect Peers.asked.count(check => check == "license") <= 150
  })
}

test "a check that's too slow for the promise is bought only when the other has failed" {
  set_time_limit(120s)
  with_bureau(() => {
    set_term("answer_within_seconds", 1)
    Peers.set_delay("passport", 1_500ms)
    Peers.set_delay("license", 50ms)
    for paper in ["passport", "license"] {
      riders = cyclists(paper, 20, "selfie {paper}")
      expect run_command(command, input: riders.join("")).stdout.count(`"approved"`) == 20
    }

    process = start_command(command)
    for n, line in cyclists("rider", 100) {
      process.type_text(line)
      expect becomes_true(2s, () => process.stdout().count(`"approved"`) == n + 1)
    }

    expect Peers.asked[40..] == List<Text>.filled(100, "license")
    expect not process.stdout().contains("delayed")

    process.type_text(application("last", "bicycle", "{both_papers} license=bad", id: "last"))
    scenarios.wait(45ms)
    expect Peers.asked[140..] == ["license"]
    process.close_input()
    expect process.wait_for_exit(5s) == 0 and Peers.asked[140..] == ["license", "passport"]
    expect statuses(process.stdout(), "last") == "received delayed approved"
  })
}

// The simulated calls time out as the worker resumes. In test/pause.py, they bring their answers.
test "a pause of the worker isn't learned as a service's delay" {
  set_time_limit(120s)
  with_bureau(() => {
    worker = start_command(command)
    worker.type_text(cyclists("first", 20).join(""))
    scenarios.wait(5s)
    worker.type_text(cyclists("paused", 16).join(""))
    scenarios.wait(100ms)
    expect Peers.asked.size == 36
    scenarios.main_host().pause(10s)
    worker.close_input()
    expect worker.wait_for_exit(1m) == 0 and worker.stdout().count(`"approved"`) == 36
    expect reported("passport", "delay") == "301ms"

    before = Peers.asked.size
    next = start_command(command)
    for line in cyclists("later", 200) {
      next.type_text(line)
      scenarios.wait(50ms)
    }

    next.close_input()
    expect next.wait_for_exit(5s) == 0
      and Peers.asked[before..] == List<Text>.filled(200, "passport")
  })
}
