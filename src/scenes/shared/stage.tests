// What the scenes start from: a policy, a date, or a worker that's running.
import server/scenarios { HostProcess, start_command }
import /src/main { with_policy }
import ./calendar { on, set_clock }
import ./input { application, bob }
import ./output { command, digest }
import ./terms { demo_policy, plain_policy, set_term, turn_on_renewals }

pub fn with_bureau(scene: fn()) { with_policy(demo_policy(), scene) }

// It's 8 January 2027, and the promise is a minute.
pub fn with_bureau_in_2027(scene: fn()) {
  with_bureau(() => {
    set_clock(Moment.from_seconds(1_799_366_400))
    set_term("answer_within_seconds", 60)
    scene()
  })
}

// ## Policies for scenes that make no call

// A cyclist needs no checks, and a scooter rider needs insurance.
pub fn with_insurance_policy(scene: fn()) {
  cover = `{"name": "cover", "any_of": [{"vehicles": ["bicycle"]}, `
    + `{"vehicles": ["scooter"], "checks": ["insurance"]}]}`
  with_policy(plain_policy([("insurance", 120)], [cover]), () => {
    set_term("checks.insurance.valid_days", 30)
    scene()
  })
}

// Either paper will do for any vehicle. The promise is shorter than the passport's timeout.
pub fn with_identity_policy(scene: fn()) {
  identity = `{"name": "identity", "any_of": [{"checks": ["passport"]}, {"checks": ["license"]}]}`
  with_policy(plain_policy([("passport", 40), ("license", 90)], [identity]), () => {
    set_term("answer_within_seconds", 1)
    set_term("checks.passport.timeout_seconds", 10)
    set_term("checks.license.timeout_seconds", 0.5)
    scene()
  })
}

// A cyclist needs no checks, and a scooter rider needs two. Approvals are renewed.
pub fn with_cover_policy(scene: fn()) {
  cover = `{"name": "cover", "any_of": [{"vehicles": ["bicycle"]}, `
    + `{"vehicles": ["scooter"], "checks": ["license", "insurance"]}]}`
  with_policy(plain_policy([("license", 90), ("insurance", 120)], [cover]), () => {
    set_term("checks.insurance.valid_days", 30)
    turn_on_renewals()
    scene()
  })
}

pub const empty_cover_report = """
  check      price  calls  spent  passed  failed  timeouts  errors  canceled  fail-rate  delay
  license     0.90      0   0.00       0       0         0       0         0          -      -
  insurance   1.20      0   0.00       0       0         0       0         0          -      -

  The order for a complete application, for as long as its checks pass:
    bicycle: no checks
    scooter: license, insurance

  Applicants: 0. Waiting for an answer: 0.

  """

pub fn with_permit_policy(scene: fn()) {
  policy = plain_policy(
    [("passport", 40), ("bill", 30), ("license", 45), ("permit", 1205)],
    [
      `{"name": "identity", "any_of": [{"checks": ["passport"]}, {"checks": ["license"]}]}`,
      `{"name": "address", "any_of": [{"checks": ["bill"]}, {"checks": ["license"]}, `
        + `{"vehicles": ["van"], "checks": ["permit"]}]}`,
      `{"name": "vehicle", "any_of": [{"vehicles": ["bicycle"]}, `
        + `{"vehicles": ["scooter"], "checks": ["permit"]}]}`,
    ],
  )
  with_policy(policy, scene)
}

// ## Workers

// Returns a worker that read this line on 1 March, and is still running.
pub fn worker_with(line: Str) -> HostProcess {
  turn_on_renewals()
  set_clock(on("03-01"))
  worker = start_command(command)
  worker.type_text(line)
  scenarios.wait(5s)
  worker
}

pub fn approve_bob_and_stop() {
  worker = worker_with(bob("1"))
  worker.close_input()
  expect worker.wait_for_exit(1s) == 0
}

// Kills a worker, and returns the next.
pub fn restarted(worker: HostProcess) -> HostProcess {
  worker.signal(:kill)
  _ = worker.wait_for_exit(1s)
  start_command(command)
}

// Returns what a worker has printed since its first approval.
pub fn since_approval(worker: HostProcess) -> List<Text> { copy digest(worker.stdout())[2..] }
