// What the report shows, and when there's none.
import server/scenarios { CommandResult, Peers, run_command, write_file }
import ./shared/bureau { Bureau, failed }
import ./shared/input { application, cy_leaves_after_blanks, null_insurance, null_passport }
import ./shared/output { command, report_command, roster_command }
import ./shared/stage {
  with_bureau, with_identity_policy, with_insurance_policy, with_permit_policy,
}
import ./shared/terms { plain_policy }

with scenarios
with Peers = Bureau()

test "the report says which vehicles need no checks" {
  report = """
    check      price  calls  spent  passed  failed  timeouts  errors  canceled  fail-rate  delay
    insurance   1.20      0   0.00       0       0         0       0         0          -      -

    The order for a complete application, for as long as its checks pass:
      bicycle: no checks
      scooter: insurance

    Applicants: 0. Waiting for an answer: 0.

    """
  with_insurance_policy(() => {
    _ = run_command(command, input: null_insurance)
    expect run_command(report_command) == CommandResult { stdout: report }
  })
}

test "the report has one order for any vehicle if the policy names none" {
  report = """
    check     price  calls  spent  passed  failed  timeouts  errors  canceled  fail-rate  delay
    passport   0.40      0   0.00       0       0         0       0         0          -      -
    license    0.90      0   0.00       0       0         0       0         0          -      -

    The order for a complete application, for as long as its checks pass:
      any vehicle: passport

    Applicants: 0. Waiting for an answer: 0.

    """
  with_identity_policy(() => {
    _ = run_command(command, input: null_passport + null_passport)
    expect run_command(report_command) == CommandResult { stdout: report }
  })
}

test "the report prefers a check that meets two requirements, and says who can't qualify" {
  report = """
    check     price  calls  spent  passed  failed  timeouts  errors  canceled  fail-rate  delay
    passport   0.40      0   0.00       0       0         0       0         0          -      -
    bill       0.30      0   0.00       0       0         0       0         0          -      -
    license    0.45      0   0.00       0       0         0       0         0          -      -
    permit    12.05      0   0.00       0       0         0       0         0          -      -

    The order for a complete application, for as long as its checks pass:
      van: can't qualify
      bicycle: license
      scooter: license, permit

    Applicants: 0. Waiting for an answer: 0.

    """
  with_permit_policy(() => {
    _ = run_command(command, input: cy_leaves_after_blanks)
    expect run_command(report_command) == CommandResult { stdout: report }
  })
}

test "the report goes by the policy that it's given, and not the last run's" {
  other = plain_policy(
    [("insurance", 120), ("passport", 5)],
    [
      `{"name": "identity", "any_of": [{"checks": ["passport"]}]}`,
      `{"name": "cover", "any_of": [{"vehicles": ["bicycle"]}, {"checks": ["insurance"]}]}`,
    ],
  )
  report = """
    check      price  calls  spent  passed  failed  timeouts  errors  canceled  fail-rate  delay
    insurance   1.20      0   0.00       0       0         0       0         0          -      -
    passport    0.05      0   0.00       0       0         0       0         0          -      -

    The order for a complete application, for as long as its checks pass:
      bicycle: passport
      any other vehicle: passport, insurance

    Applicants: 0. Waiting for an answer: 0.

    """
  with_permit_policy(() => {
    _ = run_command(command, input: cy_leaves_after_blanks)
    write_file("other.json", other)
    expect run_command("report --policy other.json --state state")
      == CommandResult { stdout: report }
  })
}

test "a report or a roster says so if no worker has run" {
  with_bureau(() => {
    expect run_command(each(report_command, roster_command))
      == CommandResult { exit_code: 2, stderr: "courier-checks: no worker has run in state yet\n" }
  })
}

test "a report names the folder that no worker has run in, though one has run in another" {
  with_permit_policy(() => {
    _ = run_command(command)
    result = run_command("report --policy policy.json --state elsewhere")
    expect result.exit_code == 2 and result.stdout == "" and result.stderr.contains("elsewhere")
  })
}
