// Which policies and tokens files a worker starts with.
import server/scenarios { Peers, run_command, write_file }
import /src/main { with_policy }
import ./shared/bureau { Bureau }
import ./shared/input { ann, departure }
import ./shared/output { command }
import ./shared/stage {
  with_bureau, with_cover_policy, with_identity_policy, with_insurance_policy,
}
import ./shared/terms { demo_policy, plain_policy, set_term, tree }

with scenarios
with Peers = Bureau()

test "a policy with a mistake stops the worker before it reads anything" {
  with_bureau(() => {
    (right, wrong, message) = each(
      (`["passport"]}`, `["pasport"]}`, "pasport: a requirement names this check"),
      (`"price_cents": 40`, `"price_cents": -1`, "price_cents"),
      (`"valid_days": 365`, `"valid_day": 365`, "valid_day"),
      (`"answer_within_seconds": 5`, `"answer_within_seconds": 0`, "answer_within_seconds"),
      ("http://", "", "its url isn't"),
    )
    write_file("policy.json", demo_policy().replace(right, wrong))
    result = run_command(command, input: ann)
    expect result.exit_code == 2 and result.stdout == "" and result.stderr.contains(message)
  })
}

test "a policy with a mistake is refused even for a line that needs no check" {
  (any_of, scheme, subject) = each(
    (`[{"checks": ["pasport"]}]`, "http", "pasport"),
    (`[{"checks": ["passport"]}, {}]`, "http", "identity"),
    (`[{"checks": ["passport"]}]`, "ftp", "url"),
  )
  identity = `{"name": "identity", "any_of": ` + any_of + "}"
  with_policy(plain_policy([("passport", 40)], [identity]), () => {
    set_term("checks.passport.url", "{scheme}://127.0.0.1:8741/passport")
    result = run_command(command, input: each(departure("bob"), ""))
    expect result.exit_code == 2 and result.stdout == "" and result.stderr.contains(subject)
  })
}

test "a valid_days of zero is refused" {
  with_insurance_policy(() => {
    _ = run_command(command)
    set_term("checks.insurance.valid_days", 0)
    refused = run_command(command)
    expect refused.exit_code == 2 and refused.stdout == "" and refused.stderr.contains("valid_days")
  })
}

test "renew_before_seconds is at least a millisecond, and shorter than every valid_days" {
  (seconds, exit_code) = each(("2591999", 0), ("0.001", 0), ("2592000", 2), ("0", 2))
  with_cover_policy(() => {
    set_term("renew_before_seconds", tree(seconds))
    result = run_command(command)
    expect result.exit_code == exit_code and result.stdout == ""
    expect result.stderr.contains("renew_before_seconds") == (exit_code == 2)
  })
}

test "a check may read no documents" {
  record = `{"name": "record", "any_of": [{"checks": ["background"]}]}`
  with_policy(plain_policy([("background", 300)], [record]), () => {
    set_term("checks.background.reads", List<Text>())
    idle = run_command(command)
    expect idle.exit_code == 0 and idle.stdout == ""
  })
}

// ## Tokens

test "a misspelled tokens file stops the worker before it reads anything" {
  with_bureau(() => {
    result = run_command("{command} --tokens tokns", input: ann)
    expect result.exit_code == 2 and result.stdout == "" and result.stderr.contains("tokns")
    expect Peers.asked.is_empty()
  })
}

test "a missing tokens file stops even a run with no input" {
  with_identity_policy(() => {
    _ = run_command(command)
    stopped = run_command("{command} --tokens tokens.txt")
    expect stopped.exit_code == 2 and stopped.stdout == "" and stopped.stderr.contains("tokens")
  })
}
