// A state folder that an earlier build wrote.
import server/scenarios { CommandResult, Peers, run_command, write_file }
import ./shared/bureau { Bureau }
import ./shared/calendar { on, set_clock }
import ./shared/input { departure }
import ./shared/output { command, digest, expect_applicants, has_left, roster_now }
import ./shared/stage { with_bureau }
import ./shared/terms { set_term, turn_on_renewals }

with scenarios
with Peers = Bureau()

// The last build that kept no approvals wrote this on 1 March. It approved Bob, and refused Cy's
// insurance.
const before_approvals = embed "before_approvals/"

fn with_older_state(scene: fn()) {
  with_bureau(() => {
    for (name, contents) in before_approvals { write_file("state/{name}", contents) }
    scene()
  })
}

test "an older build's approval ends with its passes, which the first run fixes for good" {
  with_older_state(() => {
    set_clock(on("03-10"))
    journal = scenarios.read_file_bytes("state/journal.0")
    expect roster_now() == ["bob 1 scooter 03-31"]
    expect scenarios.read_file_bytes("state/journal.0") == journal

    first = run_command(command)
    expect first.exit_code == 0 and first.stdout == "" and Peers.asked.is_empty()
    set_term("checks.insurance.valid_days", 60)
    expect roster_now() == ["bob 1 scooter 03-31"]
    set_clock(on("04-05"))
    expect roster_now() == []
  })
}

test "an older build's approval that has ended lapses and is renewed in the first run" {
  with_older_state(() => {
    turn_on_renewals()
    set_clock(on("04-05"))
    expect roster_now() == []
    first = run_command(command)
    expect digest(first.stdout) == ["lapsed bob 1", "renewed bob 1 05-05"] and first.exit_code == 0
    expect run_command(command) == CommandResult {} and Peers.asked == ["insurance"]
  })
}

test "a courier whom an older build approved can leave" {
  with_older_state(() => {
    set_clock(on("03-10"))
    expect run_command(command, input: departure("bob")).stdout == has_left("bob")
    expect roster_now() == []
    expect_applicants(1)
  })
}
