# Courier Application Checks

A worker that has courier applications checked by paid outside services, for as little as it can. It learns how often each check fails and how long it takes, runs the cheap, decisive ones first, and runs them side by side only when the promised answer time demands it. Applicants get an approval or a specific fix, and a resubmission pays only for what has changed.

## Try it

    stet build -o tmp/courier-checks
    python3 demo/services.py 60 &    # stand-ins for the paid services, for a minute
    sleep 1
    tmp/courier-checks run --policy demo/policy.json --state data < demo/applications.jsonl
    tmp/courier-checks run --policy demo/policy.json --state data < demo/resubmission.jsonl
    tmp/courier-checks report --policy demo/policy.json --state data

`run` works until its input ends, so it can stay on the end of a pipe. It's safe to kill, and the next run with the same `--state` folder carries on. `report` shows each check's record and the order that follows from it, even while a worker runs.

## Applications and answers
Each line of input is a whole application. A document is a reference that the services can fetch it by, and a new reference means a new document. To resubmit, use the same `applicant` and a new `id`.

    {"id":"1","applicant":"ann","vehicle":"bicycle","documents":{"passport":"p-1","selfie":"s-1"}}

Each line of output is an object with a `status`, and the submission's `id` and `applicant`.

| `status` | Meaning |
|-|-|
| `received` | It's saved, and an answer is promised by `answer_by`. Send again whatever never gets this |
| `delayed` | That time has passed, and it's still `waiting_for` these checks. The work goes on |
| `approved` | Every requirement is met |
| `needs_fix` | Each of `fixes` names a `requirement`, and `any_of` its remedies: a `message`, and the `documents` concerned |
| `replaced` | A resubmission came before the answer did |
| `invalid` | Input `line` isn't an application, because of `error`. This one has no `id` or `applicant` |

`run` exits with 0 if all were answered, 1 if some lines were invalid, 2 if it couldn't start, 3 if some are left waiting for a service, and 4 if it couldn't read, print or save. The highest that applies wins.

## The policy
[demo/policy.json](demo/policy.json) is a whole one. `answer_within_seconds` is the promise. An applicant has to meet all the `requirements`, each by `any_of` its alternatives. An alternative lists `checks` that all have to pass, the `vehicles` that may use it, or both. Each of the `checks` has:

| Field | Meaning |
|-|-|
| `url` | Its service |
| `reads` | The documents that it's sent. It sees no others |
| `price_cents` | What a call costs |
| `fix` | What to tell an applicant who fails it |
| `timeout_seconds` | How long to wait for a call. The default is 10 |
| `valid_days` | How long a result can be reused. The default is no limit |
| `max_calls` | How many calls the service takes at once. The default is 16 |

A service gets a POST of `{"applicant","check","documents"}`, with an `Idempotency-Key` that's the same whenever a question is repeated. It answers 200 with `{"result":"passed"}` or `{"result":"failed"}`, and may add a `reason` and an RFC 3339 `valid_until`. Anything else is no answer, and is tried again, which includes a `valid_until` that isn't a time. For bearer tokens, give `run` the option `--tokens FILE`, with lines such as `https://checks.example TOKEN`.

`valid_until` is when the documents that the check read lapse.
- If it's at or before the moment that the answer arrives, the check has failed, even if the service said `passed`, and the report counts it so. The remedy has the check's `fix`, and then the service's reason after `failed`, or `(expired on 2026-12-01)`, with the date in UTC, after `passed`. That failure is reused until a document that it read is replaced, or the check's `valid_days` run out.
- If it's later, the result is reused until then at most, and is asked for again when it's next needed.

## How the order is chosen
With up to ten checks open, it searches every order for the lowest expected bill, taking the checks' failures to be independent. With more, it uses a rule of thumb until ten are left. It plans again after each result. If the rest no longer fit one after another, it looks for cheap start times that still keep the promise. That search is a local one, and may miss the very cheapest.

## What's proved
- An approval or a request for a fix is the verdict that running every check would give, whichever ones were run. Until there's a verdict, some check is still worth running.
- Nobody could qualify thanks to a check that's dropped as pointless. An application's next step starts only checks that aren't, and cancels a call that's been sent exactly when its check is no longer needed.
- Only a missing document, or a service's own answer with status 200, counts against an applicant, and that answer has to say "failed" or have lapsed when it arrived. A timeout or an error changes neither their results nor the check's failure rate.
- Every answer about the documents on offer settles its check when it arrives. One that has lapsed is a failure, and adds one to the check's failures and none to its passes.
- Nobody is approved on a result that has lapsed by the time of the decision.
- A resubmission drops exactly the results that read a replaced or withdrawn document. A result is used exactly while it's unexpired and about the documents on offer. One that arrived lapsed expires only by `valid_days`.
- A plan starts a check beside another only if the rest, by the estimates that it's given, leave no time to spare one after another. It never puts a check off past its last chance to end in time.
- Each round is saved before its output is printed or its calls are made, and output is marked as delivered only after it's printed.

## What's only tested
- The code that joins those rules: giving each reply to the right applicant with the time that it arrived, feeding the plan its estimates, carrying out its steps, the retries and the lines for busy services. Generated stories of resubmissions, lapsed papers and outages compare the answers with a plain model.
- That lapsed papers are paid for once, and raise the failure rate.
- That the order is the cheapest, against a slow model, and that the estimates follow the services. The promise is kept only as far as a service keeps to its estimate and has room for the calls.
- That no acknowledged application is lost, and no question gets a second key, through simulated kills, power cuts and failing disks, and a real kill during a burst of 5,000.
- The wording of the fixes, the policy file, the report and the exit codes.
