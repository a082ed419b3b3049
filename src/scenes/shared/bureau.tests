// A fake of the paid services.
import json
import sim
import server/scenarios { FakeResponse, PeerRequest, Peers }

// One peer plays all four services. It fails any document whose reference is "bad", and charges
// once for each idempotency key.
pub shared type Bureau {
  pub readonly asked: List<Text> = [],
  pub readonly keys: List<Text> = [],
  pub readonly charged: Set<Text> = Set(),
  scripts: Map<Text, List<FakeResponse>> = Map(),
  delays_ms: Map<Text, Int> = Map(),
  is_uneven: Bool = false,
  is_replaying: Bool = false,
  result_life: Duration? = none,
  first_responses: Map<Text, FakeResponse> = Map(),
}

pub fn Bureau.new() -> Bureau { Bureau {} }

// Has each key get the same response for ever.
pub fn Bureau.replay_responses(edit self) { @is_replaying = true }

pub fn Bureau.set_delay(edit self, check: Str, delay: Duration) { @delays_ms[check] = delay.ms() }

// Has each result end this long after it's given.
pub fn Bureau.limit_results(edit self, life: Duration) { @result_life = life }

// Has each call take its own time, so that the replies overtake each other.
pub fn Bureau.vary_delays(edit self) { @is_uneven = true }

// Has one check's service give these responses in turn, and then keep to the last.
pub fn Bureau.script(edit self, check: Str, take responses: List<FakeResponse>) {
  @scripts[check] = responses
}

pub Bureau is Peers {
  fn respond(edit self, request: PeerRequest) -> FakeResponse {
    ["POST", check] = request.route else return FakeResponse { status: 404 }
    expect request.text_at("check") == check
    if check != "passport" { expect not request.body.contains("passport") }

    @asked.push(check)
    key = request.header("idempotency-key") else panic("a call has no key")
    @keys.push(key)
    @charged.add(key)
    response = @judge(check, request)
    if not @is_replaying { return response }
    FakeResponse { ..@first_responses.get_or_insert(key, response), delay_ms: response.delay_ms }
  }
}

fn Bureau.judge(edit self, check: Str, request: PeerRequest) -> FakeResponse {
  if edit @scripts.get(check) is some(script) {
    return if script.size > 1 { script.remove(0) } else { script[0] }
  }

  result = if request.body.contains(`"bad"`) { "failed" } else { "passed" }
  reason = "{check} of {request.text_at("applicant")}"
  delay_ms = if @is_uneven { 10 * Sim.below(100) } else { @delays_ms.get(check) else 300 }
  valid_until = @result_life.map(life => Clock.now() + 1ms * delay_ms + life)
  body = json.object()
    .put("result", result)
    .put("reason", reason)
    .put("valid_until", valid_until)
    .finish()
  FakeResponse { body, delay_ms }
}

pub const failed = FakeResponse { body: `{"result":"failed"}` }

pub const cover_ended =
  `{"result":"failed","reason":"the cover has ended","valid_until":"2026-12-01T00:00:00Z"}`

pub fn passed_until(date: Str) -> FakeResponse {
  body = json.object().put("result", "passed").put("valid_until", "{date}T00:00:00Z").finish()
  FakeResponse { body }
}
