const request = Request {
  id: 1,
  applicant: "ann",
  check: "passport",
  inputs: Map.of_pairs([("passport", "p1"), ("selfie", "s1")]),
  replaces: none,
  first_sent: Moment.from_seconds(1_800_000_000),
}

fn reply_to(status: u16, body: Str) -> Reply {
  reply_from(:response(web.Response { status, body: copy body.bytes }))
}

test "a service passes or fails an applicant" {
  expect reply_to(200, `{"result":"passed","valid_until":"1970-01-02T00:00:00Z","score":9}`)
    == :judged(Judgment { has_passed: true, valid_until: Moment.epoch() + 24h })
  expect reply_to(200, `{"result":"failed","reason":"lapsed"}`)
    == :judged(Judgment { has_passed: false, reason: "lapsed" })
}

test "anything else is the service's trouble" {
  expect reply_from(:timed_out) == :timed_out
  expect reply_to(each(400, 401, 404, 429, 500), `{"result":"failed"}`) is :unusable(_)
  expect reply_to(200, each("", "<html>", `{}`, `{"result":"unsure"}`)) is :unusable(_)
}

test "a valid_until that isn't a time makes an answer unusable" {
  date = each(`"last month"`, `""`, `"2026-12-01"`, `"2026-02-30T00:00:00Z"`, "0")
  expect reply_to(200, `{"result":"failed","valid_until":` + date + "}") is :unusable(_)
}

test "a question's key changes only with the question" {
  key = idempotency_key(request)
  reordered = Map.of_pairs([(copy "selfie", copy "s1"), (copy "passport", copy "p1")])
  expect idempotency_key(Request { ..request, id: 2, inputs: reordered }) == key
  expect idempotency_key(Request { ..request, applicant: "bob" }) != key
  expect idempotency_key(Request { ..request, check: "license" }) != key
  expect idempotency_key(Request { ..request, inputs: Map() }) != key
  expect idempotency_key(Request { ..request, replaces: Moment.epoch() }) != key
  expect idempotency_key(Request { ..request, first_sent: request.first_sent + 24h }) != key
}
