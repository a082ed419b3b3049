// Which lines of input are read, and which are refused.
import server/scenarios { CommandResult, Peers, run_command }
import ./shared/bureau { Bureau }
import ./shared/input { application, cy_leaves_after_blanks, null_insurance, null_passport }
import ./shared/output {
  command, digest, expect_applicants, report_command, roster_command, roster_now,
}
import ./shared/stage {
  empty_cover_report, with_bureau, with_cover_policy, with_identity_policy, with_insurance_policy,
  with_permit_policy,
}

with scenarios
with Peers = Bureau()

test "a run with no input prints nothing" {
  with_insurance_policy(() => {
    idle = run_command(command)
    expect idle.exit_code == 0 and idle.stdout == ""
  })
}

test "blank lines are skipped, and the last line needs no newline" {
  with_permit_policy(() => {
    result = run_command(command, input: cy_leaves_after_blanks)
    expect result.exit_code == 0
    expect result.stdout == `{"status":"left","id":"7","applicant":"cy"}` + "\n"
  })
}

test "a null document is refused" {
  with_insurance_policy(() => {
    _ = run_command(command)
    refusal = `{"status":"invalid","line":1,"error":"documents.insurance is null"}`
    expect run_command(command, input: null_insurance)
      == CommandResult { exit_code: 1, stdout: refusal + "\n" }
  })
}

test "an invalid line that's repeated is refused each time" {
  with_identity_policy(() => {
    refused = run_command(command, input: null_passport + null_passport)
    expect refused.exit_code == 1
    expect refused.stdout
      == `{"status":"invalid","line":1,"error":"documents.passport is null"}`
        + "\n"
        + `{"status":"invalid","line":2,"error":"documents.passport is null"}`
        + "\n"
  })
}

test "a refusal says what's wrong with its line, whose number counts the blank ones" {
  input = [
    "",
    `{"id":"1","applicant":"bob","left":"true"}`,
    "",
    `{"id":"2","applicant":"bob","vehicle":"bicycle"}`,
    `{"id":"3","applicant":"bob","vehicle":" ","documents":{}}`,
  ]
  with_permit_policy(() => {
    result = run_command(command, input: input.join("\n") + "\n")
    expect result.exit_code == 1
    expect result.stdout.lines() == [
      `{"status":"invalid","line":2,"error":"left must be true or false"}`,
      `{"status":"invalid","line":4,"error":"documents is needed"}`,
      `{"status":"invalid","line":5,"error":"vehicle can't be blank"}`,
    ]
    expect_applicants(0)
  })
}

test "a departure needs an id and an applicant, and any other line needs a vehicle" {
  input = [
    `{"applicant":"bob","left":true}`,
    `{"id":"9","applicant":" ","left":true}`,
    `{"id":"9","applicant":"bob","left":false}`,
    `{"id":"9","applicant":"bob","left":null}`,
  ]
  with_cover_policy(() => {
    result = run_command(command, input: input.join("\n") + "\n")
    expect result.exit_code == 1
      and result.stdout.lines() == [
        `{"status":"invalid","line":1,"error":"id is needed"}`,
        `{"status":"invalid","line":2,"error":"applicant can't be blank"}`,
        `{"status":"invalid","line":3,"error":"vehicle is needed"}`,
        `{"status":"invalid","line":4,"error":"vehicle is needed"}`,
      ]
  })
}

test "a left that's null or false is an application, and any other but true is refused" {
  with_bureau(() => {
    papers = "passport selfie"
    applied = run_command(
      command,
      input: application("ann", "bicycle", papers, left: each("null", "false")),
    )
    expect digest(applied.stdout) == ["received ann 1", "approved ann 1 02-29"]

    refusal = `{"status":"invalid","line":1,"error":"left must be true or false"}` + "\n"
    for value in [`"true"`, `""`, "1", "0", "[]", `{}`] {
      expect run_command(command, input: application("ann", "bicycle", papers, left: value))
        == CommandResult { exit_code: 1, stdout: refusal }
    }

    expect roster_now().size == 1
  })
}

test "a line that's refused puts nobody on the roster or in the report" {
  with_cover_policy(() => {
    refusal = `{"status":"invalid","line":1,"error":"documents.insurance is null"}`
    first = run_command(command, input: null_insurance)
    expect first.exit_code == 1 and first.stdout == refusal + "\n"
    expect run_command(roster_command) == CommandResult {}
    expect run_command(report_command) == CommandResult { stdout: empty_cover_report }
  })
}
