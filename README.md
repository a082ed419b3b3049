# Courier Application Checks

This program is for a delivery platform that has to check each new courier's papers with paid outside services. It reads applications, and answers each with an approval or with a specific fix to make.

It spends as little as it can. It learns how often each check fails and how long it takes, runs the cheap, decisive ones first, and runs them side by side only when the promised answer time demands it. A resubmission pays only for what has changed. An approval ends with the passes that it rests on, and can be renewed before then.

## Try it
From the top of the project, build the program, and start stand-ins for the paid services. They stop by themselves after ten minutes.

    stet build -o tmp/courier-checks
    python3 demo/services.py &
    sleep 1

The main job is `run`. It reads applications from standard input, has them checked by [a policy](demo/policy.json), and keeps what it learns in a state folder, here `data`. Give it [four applications](demo/applications.jsonl):

    tmp/courier-checks run --policy demo/policy.json --state data < demo/applications.jsonl

It prints this in a few seconds. Your dates and delays will differ, here and below.

    journal: journal wasn't in data, so a new empty one was created there
    {"status":"received","id":"1","applicant":"ann","answer_by":"2027-01-09T10:38:40.208398Z"}
    {"status":"received","id":"2","applicant":"bob","answer_by":"2027-01-09T10:38:40.208407Z"}
    {"status":"received","id":"3","applicant":"cy","answer_by":"2027-01-09T10:38:40.208410Z"}
    {"status":"received","id":"4","applicant":"di","answer_by":"2027-01-09T10:38:40.208412Z"}
    {"status":"needs_fix","id":"3","applicant":"cy","fixes":[{"requirement":"vehicle","any_of":[{"documents":["registration","insurance"],"message":"Add what's missing: registration, insurance."}]}]}
    {"status":"approved","id":"1","applicant":"ann","until":"2028-01-09T10:38:35.510554Z"}
    {"status":"needs_fix","id":"2","applicant":"bob","fixes":[{"requirement":"vehicle","any_of":[{"documents":["insurance","registration"],"message":"Send an insurance certificate that covers deliveries on this scooter. (the insurance has expired)"}]}]}
    the passport service timed out on a call about di
    {"status":"approved","id":"4","applicant":"di","until":"2027-07-08T10:38:37.611787Z"}

The two lines that aren't JSON go to standard error. The first only says that the state folder is new.
- Ann rides a bicycle, so her passport is all that has to be checked.
- Bob's insurance fails, as the stand-ins fail any document whose reference begins with `bad`.
- Cy hasn't sent all of a scooter's papers, so he's answered at no cost.
- Di's passport check times out, as the stand-ins never answer about a document whose reference begins with `slow`. That isn't held against her, and she's approved on her license.

Now Bob sends a new insurance certificate, and only that check is paid for again:

    tmp/courier-checks run --policy demo/policy.json --state data < demo/resubmission.jsonl

It prints:

    {"status":"received","id":"5","applicant":"bob","answer_by":"2027-01-09T10:38:42.615795Z"}
    {"status":"approved","id":"5","applicant":"bob","until":"2027-02-08T10:38:38.218043Z"}

`roster` lists the couriers whose approval stands now, sorted by `applicant`. An approval that never ends has no `until`.

    tmp/courier-checks roster --policy demo/policy.json --state data

It prints:

    {"applicant":"ann","id":"1","vehicle":"bicycle","until":"2028-01-09T10:38:35.510554Z"}
    {"applicant":"bob","id":"5","vehicle":"scooter","until":"2027-02-08T10:38:38.218043Z"}
    {"applicant":"di","id":"4","vehicle":"bicycle","until":"2027-07-08T10:38:37.611787Z"}

`report` shows each check's record, and the order that follows from it:

    tmp/courier-checks report --policy demo/policy.json --state data

It prints:

    check         price  calls  spent  passed  failed  timeouts  errors  canceled  fail-rate   delay
    passport       0.40      2   0.80       1       0         1       0         0        33%  1.151s
    license        0.90      2   1.80       2       0         0       0         0        25%   401ms
    registration   0.25      1   0.25       1       0         0       0         0        33%   202ms
    insurance      1.20      2   2.40       1       1         0       0         0        50%   601ms

    The order for a complete application, for as long as its checks pass:
      bicycle: passport
      scooter: registration, insurance, license

    Applicants: 4. Waiting for an answer: 0.

To start the example again, remove `data`.

A running `run` is called the *worker*. It works until its input ends, so it can stay on the end of a pipe. It's safe to kill, and the next run with the same `--state` folder carries on. `report` and `roster` change nothing, and work with or without a worker running.

## Applications and answers
Each line of input is a whole application, unless it says that a courier has [left](#leaving). A document is a reference that the services can fetch it by, and a new reference means a new document. To resubmit, use the same `applicant` and a new `id`.

    {"id":"1","applicant":"ann","vehicle":"bicycle","documents":{"passport":"p-1","selfie":"s-1"}}

Each line of output is an object with a `status`, and the submission's `id` and `applicant`.

| `status` | Meaning |
|-|-|
| `received` | It's saved, and an answer is promised by `answer_by`. Send again whatever gets neither this nor `replaced` |
| `delayed` | That time has passed, and it's still `waiting_for` these checks. The work goes on |
| `approved` | Every requirement is met, `until` the passes on file stop meeting them. That's left out if they never will |
| `needs_fix` | Each of `fixes` names a `requirement`, and `any_of` its remedies: a `message`, and the `documents` concerned |
| `replaced` | A resubmission came before the answer did, or the courier left, or this line is old |
| `renewed` | The approval has a new `until`, if any |
| `renewal_failed` | It can't be renewed without these `fixes`, and stands up to `until` |
| `lapsed` | Its `until` has come. The courier is off the roster until they're renewed or approved again |
| `left` | It's saved that the courier has left. The `id` is that line's own |
| `invalid` | Input `line` can't be used, because of `error`. This one has no `id` or `applicant` |

An application is old if its `id`, `vehicle` and `documents` all equal those of an earlier submission of that applicant, which first came before the one that's on file. It gets `replaced` alone, and changes no result, call, promise or exit code, even after a restart. Ids have no order, so a line that the worker never received counts as new.

`run` exits with 0 if all were answered, 1 if some lines were invalid, 2 if it couldn't start, 3 if some applications or renewals are left waiting for a service, and 4 if it couldn't read, print or save. The highest that applies wins.

## The policy
[demo/policy.json](demo/policy.json) is a whole one. `answer_within_seconds` is the promise, and `renew_before_seconds` turns on [renewals](#renewals). An applicant has to meet all the `requirements`, each by `any_of` its alternatives. An alternative lists `checks` that all have to pass, the `vehicles` that may use it, or both. Each of the `checks` has:

| Field | Meaning |
|-|-|
| `url` | Its service |
| `reads` | The documents that it's sent. It sees no others |
| `price_cents` | What a call costs |
| `fix` | What to tell an applicant who fails it |
| `timeout_seconds` | How long to wait for a call. One that runs out is a timeout, however much of the answer had come. The default is 10 |
| `valid_days` | How long a result can be reused. The default is no limit |
| `max_calls` | How many of this check's calls may be out at once. It's counted for each check, even where checks share a service. The default is 16 |

## The services
A service gets a POST of `{"applicant","check","documents"}`, with an `Idempotency-Key`. It answers 200 with `{"result":"passed"}` or `{"result":"failed"}`, and may add a `reason` and an RFC 3339 `valid_until`. Anything else is no answer, and is tried again, which includes a `valid_until` that isn't a time.

A question that was canceled or got no answer is repeated under the same key, through kills and restarts, and whatever is asked in between, until 24 hours after that key was first sent. Then it gets a new key, even if that means a second charge, as it does once it has been answered.

For bearer tokens, give `run` the option `--tokens FILE`, with lines such as `https://checks.example TOKEN`. That has to be a regular file, and not a pipe. A service with no line in it is called with no token.

`valid_until` is when the documents that the check read lapse.
- If it's at or before the moment that the answer arrives, the check has failed, even if the service said `passed`, and the report counts it so. The remedy has the check's `fix`, and then the service's reason after `failed`, or `(expired on 2026-12-01)`, with the date in UTC, after `passed`. That failure is reused until a document that it read is replaced, or the check's `valid_days` run out.
- If it's later, the result is reused until then at most, and is asked for again when it's next needed.

## When a service has trouble
A call that times out, or brings no usable answer, is a *try* that came to nothing. It never counts against the applicant, and gets a line on standard error that names the check and the applicant. That check then *rests* for that applicant, for a second at first and doubling up to five minutes, while other checks and alternatives go ahead. Once the input has ended and the promised time has passed, a check gets three tries in all, and is then left for the next run.

If a pass or a failure ends while the submission or renewal that bought it is still waiting and needs it, that's such a try too. The report still counts it as what it was, and its ending never fails the applicant.

Calls beyond a check's `max_calls` wait in its *queue*. Its service is *hanging* once `max_calls` of its calls in a row, and at least three, have ended in a timeout or an error. A usable answer ends that. A hanging service still gets the calls that it has room for, unless its check is [too slow](#how-the-order-is-chosen). But nobody waits in its queue who has another check or alternative to go on with, even a dearer one.

## Renewals
A pass ends at its `valid_until` or by its `valid_days`, whichever is sooner. A change of policy alone doesn't move an approval's `until`.

`renew_before_seconds` is from a millisecond to a year, and has to be shorter than every `valid_days`. Without it, couriers still leave the roster, but nothing is renewed, and `renewed`, `renewal_failed` and `lapsed` aren't printed. With it, the approved submission is judged again that long before `until`, or as soon after as a worker runs, by the current policy. Only passes that outlast that `until` count.
- A pass whose `valid_until` doesn't outlast it fails with no call, and its remedy ends with `(valid until 2027-03-20)`, in UTC. That isn't a failure in the report, or for an application.
- Any other pass that falls short is bought again if it's needed. Alternatives are tried, and failures reused, as for an application.
- There's no promise. The checks go one at a time, in the cheapest order, and behind any applications in a queue.
- Each answer replaces that check's result, so it can bring `until` forward, even to now. That goes by the requirements that the approval was given under, so a check that it doesn't need can't shorten it, whatever the policy has become. Timeouts and errors are retried, even past `until`.
- After `renewal_failed`, nothing more is bought for that approval.

A resubmission stops a renewal for good. If it's approved, that approval takes over. Otherwise the earlier one stands up to its `until`, and then lapses.

When its input ends, `run` finishes the renewals that are due by then, with three tries for each check, and waits for no later one. So a nightly run with no input does the job.

Renewals have two limits.
- Failing a check that the policy has added fails the renewal, but the approval stands up to its `until`, since none of the passes that it rests on was replaced.
- An exact repeat of the approved line isn't a resubmission. It's answered again as before, but doesn't stop the renewal, or bring a second `renewal_failed` for the same `until`.

## Leaving
    {"id":"9","applicant":"bob","left":true}

This line needs `id` and `applicant`, and its other fields are ignored. A line whose `left` is missing, null or false is an application, and any other value makes it `invalid`. It gets `left` once it's saved, even if the courier isn't known or has already left. Send it again if it doesn't.

It's old if that applicant sent one with the same `id` before their submission on file first came, even in an earlier run. It then gets `replaced` alone, and changes nothing. So a courier who has come back needs a new `id` to leave again.

Once they've left, through restarts and kills:
- They're off the roster, and get no `renewed`, `renewal_failed` or `lapsed`.
- Their calls are canceled, and nothing more is bought. A submission that's still waiting gets `replaced`, just before `left`. Neither it nor a renewal counts toward exit code 3.
- The report doesn't count them among the applicants, but each check's record keeps their calls.
- What they send is handled as if they had never applied, so even the same documents are checked again, under new keys. The one exception is a line from before they left that would undo a newer submission. It's still old, and gets `replaced`.

## What has no end
- An applicant who is always met with an error, or with results that end too soon, is never given up on, and hears only `delayed`. Nor is a renewal, though its approval lapses. So a service that can't read a document has to say "failed".
- A failure doesn't expire if its check has no `valid_days`, unless the service gave a `valid_until` that was still to come. Give `valid_days` to any check that reads no documents, since nothing that the applicant sends can have it run again.
- An applicant's file is kept until they leave, and the document references of every submission and the `id` of every `left` line for ever, so that an old line can be told. Leaving doesn't wipe the disk.

## How the order is chosen
A check is *open* if some outcome of the others would leave it to decide the answer, and otherwise it's *pointless*. Finding that out is exact, and takes time that can double with each requirement whose alternatives all share checks with the same other one.

With up to ten checks open, it searches every order for the lowest expected bill, taking the checks' failures to be independent. That can take 30 ms, so applicants who are at the same point at the same time share one search. With more, it uses a rule of thumb until ten are left. It plans again after each result. If the rest no longer fit one after another, it looks for cheap start times that still keep the promise. That search is a local one, and may miss the very cheapest.

A call that's queued for a busy service has cost nothing yet. It's sent beside another only if the promise demands that by the delays that are known when its turn comes, and otherwise it waits until it's needed.

A check is *too slow* while its delay in the report is longer than the whole promise, as a hanging service's may be. One with no delay yet never is. Until the promised time passes, a check that's too slow starts only when no other check of that application is running or can go ahead. So the answer is late if the quicker one fails. The report's orders take no account of this.

Two limits follow, and both last only until riders who have just the one paper teach its delay.
- A check that's too slow is never tried just to see if it has recovered. After an outage of a cheap service, applicants with a dearer alternative may go on paying for that.
- A canceled call teaches no delay. If every rider has both papers, and a quick license always passes before a slow passport call ends, the passport is never heard from. It's then bought beside the license whenever its timeout could miss the promise.

No check's delay counts as more than its `timeout_seconds`, even one that's already saved. A call that seems to have taken longer was waiting for the worker, which may have been stopped. Its answer still counts, but teaches no delay, and nor does a timeout that's noticed more than a second late. A shorter pause may pass for a slow service. A call that a pause makes run out of time is still a timeout, in the report and toward hanging.

## State from an earlier build
A state folder that an earlier build wrote still opens, though that build may not be able to read it once this one has run on it. What an earlier build didn't save has these effects.
- **Old lines.** A submission that was superseded under a build that didn't keep old submissions counts as new. So does a `left` line that only a build that didn't keep those saw.
- **Files from before approvals were kept.** Such a file doesn't say what its answer was. Its courier counts as approved if their latest submission was answered, and their passes on file meet the policy of the first run that sees them, leaving expiry aside. Their `until` comes from those passes and that policy, so make that run before you change any check or requirement. A policy that had changed by then can add or miss a courier, and one whose latest submission wasn't approved has no earlier approval. That run saves every file again, and takes two to three times the usual memory.
- **Approvals that don't say which requirements they were given under.** An answer that replaces one of such an approval's passes ends it once that check has no pass, and some requirement of the current policy that names the check isn't met. So until it's renewed, adding a check to one of its alternatives can let another's failure end it.

## What's proved
Each proof is about one step of the work, and holds for every input on which that step finishes. No proof says that the worker takes each step at the right time, with the right input, or gets as far as an answer. [The next section](#whats-only-tested) has all that's only tested, under the same headings.

Below, a courier's *file* has their latest submission, their results and their approval. The worker goes in *rounds*: it takes in some lines and replies, decides what to do, and saves that in its *journal*.

**Who qualifies**
- An approval or a request for a fix is the verdict that running every check would give, whichever ones were run. Until there's a verdict, some check is still worth running.
- An application fails a check only by a missing document, or by the service's own answer with status 200, which has to say "failed" or have lapsed when it arrived. A timeout or an error changes neither the applicant's results nor the check's failure rate.
- Every well-formed answer with status 200 is read as a pass or a failure. If it's about the applicant's current documents, it settles its check when it arrives. If it has lapsed, it counts as a failure, in the check's record too.
- Nobody is approved on a result that, at the time of the decision, has lapsed, is past its `valid_days` or is about other documents than theirs. A result's age counts from when it arrived.
- A resubmission drops exactly the results that read a replaced or withdrawn document. A result is used exactly while it's unexpired and about the applicant's current documents. One that arrived lapsed expires only by `valid_days`.

**How long an approval lasts**
- The `until` that `approved` gives is exactly when the passes on file stop meeting every requirement. That of `renewed` is the same, for the passes that the renewal counts.
- The roster has nobody at or after the `until` that's on file for them, and leaves out nobody whose approval stands.
- Given a time to outlast, a renewal counts every pass that outlasts it, and no other. The only failure that it adds is of a pass whose `valid_until` is too soon.
- A timeout or an error changes no approval, and nor does an answer about somebody else. Taking in a resubmission marks the renewal as stopped, and moves no `until`.
- After an answer, an approval that's still to be renewed stands only while its passes, with the new result in place of the old, meet the requirements that it was given under, or those on file meet the current policy. One that doesn't say what those requirements were lasts no longer than [its own rule](#state-from-an-earlier-build) allows.
- A service's answer, short of a finished renewal, never extends an approval past the `until` that was announced, or brings back one that has ended.
- An answer never ends an approval early while its other passes meet the requirements that it was given under, or the passes on file meet the current policy.
- When the worker looks at an approval, it prints `lapsed` just if the policy has renewals, and the end has come and hasn't been announced.

**Old lines**
- An old line of either kind gets `replaced`, and changes nothing else.
- A line that the worker doesn't remember is never old, and no line is old for a courier who has no file.
- A resubmission has the worker remember the submission before it, and no other. A new `left` line is remembered too, and both are marked to be saved.
- Unless the submission on file is itself one that's remembered, as when a courier has come back with it, an application is old exactly if it's remembered.
- No submission makes an old line new again.

**When a courier leaves**
- If their line isn't old, their file is dropped, and marked to be dropped on disk. Every call that their application or renewal has out is canceled, and each check's calls and spending stay on record.
- They get `left`, after `replaced` just if a submission was waiting.
- Taking in a departure changes nobody else's results or approval.
- No call is started for someone who has no file, and they aren't on the roster.
- A departure that's in the journal drops the file again at a restart, unless the courier has applied since.

**Which calls are made**
- A check with no result is dropped as pointless exactly when no outcome of the others would let it change the verdict.
- An application's plan starts only open checks, and never one that already has a call for that application. It takes a pointless check out of its queue, and cancels a call that's been sent exactly when its check is no longer open.
- Among the checks that are ready to go, a plan starts one beside another only if, by the delays that it's given, running the rest one after another would leave no time to spare. It never puts one of them off past its last chance to end in time.
- Once the input has ended and the promised time has come, a plan starts no check that has three tries counted against it.
- Until the promised time, a plan starts a check that's counted as too slow, or leaves it queued, only as that application's one call.
- An answer that seems to have taken longer than the timeout changes no estimate of the delay, and the delay that's worked out for a check is never more than the timeout.

**Where a reply goes**
- A call has just the documents of its own applicant that its check reads, and an id that no other call in that run gets. It goes to the HTTP client that's kept for that check, and the service's answer comes back under that id.
- When the worker decides on a call, its key's date is under 24 hours old. An unanswered question keeps that date for that long, whatever is asked in between, and is then dated from now.
- A service's answer is filed under the applicant, the check and the documents of the call with its id. It changes no other result, and no other check's record. A second reply, or one to a call that was canceled, changes nothing.
- Each file is under its own applicant's name, even when it's read back from the journal.

**What applicants are told**
- An acknowledgment, a delay and an answer each have the `id` and `applicant` of the submission on file, and `replaced` has those of the one that it replaced, or of the old line.
- `needs_fix` has a fix for each requirement that the results so far rule out, and no other. A fix has a remedy for each alternative that the vehicle may use, which names exactly the documents that are missing from it or that one of its failed checks read.
- A submission that gets `received` is on file, and marked to be saved. It's marked as answered only along with its answer, and gets `replaced` if a resubmission comes first.
- The journal is written before a round's output is printed or its calls are made, and output is marked as delivered only after it's printed.

## What's only tested
The code that joins the proved steps is only tested, and so is the rest of this section. There are three kinds of test.
- In [long drawn stories](src/stories.tests), [a slow model](src/audit.tests) follows every notice, call and cancellation, through resubmissions, old lines, couriers who leave and come back, expiry, outages, restarts and changes of policy, with checks that share documents.
- [Scenes](src/scenes) run the whole program on a simulated machine, some with kills, power cuts and failing disks.
- [Scripts](test) run the built program over real sockets, with real kills and pauses, and crowds of 5,000.

**Who qualifies**
- Every submission gets one answer, and no result is paid for again while it can be reused, even a lapsed one.
- No acknowledged application is lost in a crash, and the work is taken up again after a restart.

**How long an approval lasts**
- An approval is kept on file, and across runs, with the `until` that it was announced with, and with its requirements and passes. Each answer is handed to the rule for that kind of approval.
- A renewal starts when it's due, and has to outlast the approval's `until`. It buys only what it needs, one call at a time and behind the applications.
- Each line about a renewal or a lapse is printed on time and once, and isn't lost in a crash.
- The roster is sorted, and is right after every step.
- The right couriers count as approved in a state from an earlier build, and their approvals last as long as their rule says.

**Old lines**
- The right `left` lines are old, and so are the right applications of a courier who has come back with an earlier one.
- A line is recognized whatever the order of its documents, and is remembered across runs.

**When a courier leaves**
- They have no call out apart from those that are canceled. Everyone else's calls go on, and they keep their places in the queues and their renewal dates.
- The departure is written to the journal, so a courier who is told `left` stays forgotten after a crash.
- A courier who comes back gets new keys, and joins the back of each queue. A key is new by its date, to the microsecond.

**Which calls are made**
- The order is the cheapest, by comparison with a slow model, and a shared search gives the same order.
- The estimates follow the services, and lapsed papers raise the failure rate. Each call is timed, and held to its own check's timeout. It's a timeout wherever its answer stalls, and a real pause of the worker teaches no delay.
- Each plan is given those estimates, and is carried out. A call whose document was replaced is canceled.
- A call goes beside another only if the open checks together could miss the promise, by the delays that are known as it's sent.
- The promise is kept, as far as each service keeps to its estimate and has room for the calls. The proof about a last chance leaves out any wait in a queue, and a check that's resting, hanging or too slow.
- The right checks count as too slow, and they're only a last resort. The queues for busy or hanging services keep to their rules.
- Tries are counted, even for a result that ends while it's needed, and each check rests as long as it should. A run ends once its input has, however soon the results do.

**Where a reply goes**
- Each check's client has that check's URL and token.
- The worker's tasks hand on a reply as it was, with the time that it arrived, even when 24 riders' replies overtake each other.
- A key is made from its date, and is sent again just while it's unanswered and under 24 hours old. No question gets a second key within a day, even after a crash.

**What applicants are told**
- What's written to the journal holds all of the round's changes.
- The fixes of `renewal_failed` are the right ones, and every fix is worded as described.
- Departures are told from applications, and the policy file, the report and the exit codes are as described.

## Finding your way in the code
| Where | What's there |
|-|-|
| `main`, `worker`, `services`, `journal` | All that touches the outside: the command line, the input and output, the calls and the disk |
| `desk` and `desk/` | The worker's state and its round, with parts for submissions, renewals and calls. It answers with `effects` |
| `memory`, `history`, `earlier_builds` | What's saved, the rule for an old line, and what an older state needs |
| `requirements`, `dossiers`, `approvals`, `notices` | Who qualifies, on which results, for how long, and what they're told |
| `cases`, `order`, `pacing`, `timetable`, `learning`, `queues` | Which check to call next, when, and whose turn it is |

Those are in src/. `stet prove` checks the proofs, and `stet test --scripts` runs the tests. [NOTES.md](NOTES.md) has the rules that must always hold, and the finer points that aren't here.
