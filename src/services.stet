// Calls to the outside services that run the checks.
import codec
import error
import io
import json { Json }
import sha256
import web
import client/credential_file
import ./applications { Documents }
import ./checks { Judgment, Reply }
import ./effects { Request }
import ./policies { Policy }

data Question is Json { applicant: Text, check: Text, documents: Documents }

type Outcome = passed | failed
data Answer is Json { result: Outcome, reason: Text? = none, valid_until: Moment? = none }

pub type Services { clients: Map<Text, web.Client> }

// `tokens` is a file with a line for each origin that wants a bearer token.
pub fn Services.new(policy: Policy, urls: [(Text, Url)], tokens: Path?) -> Services {
  // It's read once for each check, and would seem to have no tokens if it were missing or drained.
  if tokens is some(file) and io.stat(file)?.kind is not some(:file) {
    fail error.other("the tokens have to be in a regular file, and {file.display()} isn't one")
  }

  var clients = Map<Text, web.Client>()
  for (check, url) in urls {
    auth = if tokens is some(file) {
      credential_file.read_by_host(file, url, :bearer)
    } else {
      none
    }

    clients[check] = web.Client { site: web.site(url), auth, timeout: policy.checks[check].timeout }
  }

  Services { clients }
}

// The same question has the same key in every try and every run for a day, so that a service can
// charge for it once. Asking again after an answer is a new question, or it could replay that
// answer.
pub fn idempotency_key(request: Request) -> Text {
  documents = applications.in_order(request.inputs)
  times = (request.replaces, request.first_sent)
  identity = json.encode((request.applicant, request.check, documents, times))
  codec.hex(sha256.sha256(identity))
}

pub fn Services.ask(self, request: Request) -> Reply {
  // The request's own question goes to its own check's service, and the reply is that service's.
  claim before web.Client.send(client, _, sent) {
    @clients.get(request.check) is some(own)
      and identical(client, own)
      and sent.body is :json(body)
      and body == json.encode(Question {
        applicant: request.applicant,
        check: request.check,
        documents: request.inputs,
      })
  }

  claim last web.Client.send returned response and result == reply_from(response)

  question = Question {
    applicant: request.applicant,
    check: request.check,
    documents: request.inputs,
  }

  key = idempotency_key(request)
  call = web.Request {
    method: "POST",
    headers: [("idempotency-key", key)],
    body: :json(json.encode(question)),
  }

  reply_from(@clients[request.check].send("/", call))
}

fn reply_from(sent: web.SendResult) -> Reply {
  // Nothing but a service's own "passed" or "failed", with status 200, judges an applicant.
  claim if result is :judged(judgment) {
    sent is :response(response)
      and response.status == 200
      and response.body.utf8() is some(body)
      and json.try_decode<Answer>(body) is some(answer)
      and judgment.has_passed == (answer.result is :passed)
      and judgment.valid_until == answer.valid_until
  }

  // No such answer is thrown away, to be paid for again.
  claim if sent is :response(response)
      and response.status == 200
      and response.body.utf8() is some(body)
      and json.try_decode<Answer>(body) is some(answer) {
    result is :judged(judgment) and judgment.reason == answer.reason
  }

  // Time can run out before the request has gone, or after some of the answer has come.
  if sent is :not_sent(:timed_out) | :timed_out | :truncated(_, :timed_out | :stalled) {
    return :timed_out
  }

  :response(response) = sent else return :unusable(sent.describe())
  if response.status != 200 { return :unusable("status {response.status}") }

  body = response.body.utf8() else return :unusable("its answer isn't UTF-8")
  Answer { result: outcome, reason, valid_until } =
    json.try_decode<Answer>(body) else return :unusable("its answer isn't in the expected form")
  :judged(Judgment { has_passed: outcome is :passed, reason, valid_until })
}
