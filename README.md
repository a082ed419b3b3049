# Courier Application Checks

A worker that has courier applications checked by paid outside services, for as little as it can. It learns how often each check fails and how long it takes, runs the cheap, decisive ones first, and runs them side by side only when the promised answer time demands it. Applicants get an approval or a specific fix, and a resubmission pays only for what has changed. An approval ends with the passes that it rests on, and can be renewed before then.

## Try it

    stet build -o tmp/courier-checks
    python3 demo/services.py 60 &    # stand-ins for the paid services, for a minute
    sleep 1
    tmp/courier-checks run --policy demo/policy.json --state data < demo/applications.jsonl
    tmp/courier-checks run --policy demo/policy.json --state data < demo/resubmission.jsonl
    tmp/courier-checks report --policy demo/policy.json --state data
    tmp/courier-checks roster --policy demo/policy.json --state data

`run` works until its input ends, so it can stay on the end of a pipe. It's safe to kill, and the next run with the same `--state` folder carries on. `report` shows each check's record and the order that follows from it. `roster` prints a line for each courier whose approval stands now, sorted by `applicant`, with their `id`, `vehicle` and any `until`. Those two change nothing, and work with or without a worker running.

## Applications and answers
Each line of input is a whole application, unless it says that a courier has [left](#leaving). A document is a reference that the services can fetch it by, and a new reference means a new document. To resubmit, use the same `applicant` and a new `id`.

    {"id":"1","applicant":"ann","vehicle":"bicycle","documents":{"passport":"p-1","selfie":"s-1"}}

Each line of output is an object with a `status`, and the submission's `id` and `applicant`.

| `status` | Meaning |
|-|-|
| `received` | It's saved, and an answer is promised by `answer_by`. Send again whatever gets neither this nor `replaced` |
| `delayed` | That time has passed, and it's still `waiting_for` these checks. The work goes on |
| `approved` | Every requirement is met, `until` the passes on file stop meeting them. That's left out if they never will |
| `needs_fix` | Each of `fixes` names a `requirement`, and `any_of` its remedies: a `message`, and the `documents` concerned |
| `replaced` | A resubmission came before the answer did, or the courier left, or this line is old |
| `renewed` | The approval has a new `until`, if any |
| `renewal_failed` | It can't be renewed without these `fixes`, and stands up to `until` |
| `lapsed` | Its `until` has come. The courier is off the roster until they're renewed or approved again |
| `left` | It's saved that the courier has left. The `id` is that line's own |
| `invalid` | Input `line` can't be used, because of `error`. This one has no `id` or `applicant` |

An application is old if its `id`, `vehicle` and `documents` all equal those of an earlier submission of that applicant, which first came before the one that's on file. It gets `replaced` alone, and changes no result, call, promise or exit code, even after a restart. Ids have no order, so a line that the worker never received counts as new, and so does one that was superseded under a build that didn't yet keep old submissions.

`run` exits with 0 if all were answered, 1 if some lines were invalid, 2 if it couldn't start, 3 if some applications or renewals are left waiting for a service, and 4 if it couldn't read, print or save. The highest that applies wins.

## The policy
[demo/policy.json](demo/policy.json) is a whole one. `answer_within_seconds` is the promise, and `renew_before_seconds` turns on [renewals](#renewals). An applicant has to meet all the `requirements`, each by `any_of` its alternatives. An alternative lists `checks` that all have to pass, the `vehicles` that may use it, or both. Each of the `checks` has:

| Field | Meaning |
|-|-|
| `url` | Its service |
| `reads` | The documents that it's sent. It sees no others |
| `price_cents` | What a call costs |
| `fix` | What to tell an applicant who fails it |
| `timeout_seconds` | How long to wait for a call. One that runs out is a timeout, however much of the answer had come. The default is 10 |
| `valid_days` | How long a result can be reused. The default is no limit |
| `max_calls` | How many of this check's calls may be out at once. It's counted for each check, even where checks share a service. The default is 16 |

A service gets a POST of `{"applicant","check","documents"}`, with an `Idempotency-Key`. A question that was canceled or got no answer is repeated under the same key, through kills and restarts, until 24 hours after that key was first sent. Then it gets a new key, even if that means a second charge, as it does once it has been answered. The service answers 200 with `{"result":"passed"}` or `{"result":"failed"}`, and may add a `reason` and an RFC 3339 `valid_until`. Anything else is no answer, and is tried again, which includes a `valid_until` that isn't a time. For bearer tokens, give `run` the option `--tokens FILE`, with lines such as `https://checks.example TOKEN`. That has to be a regular file, and not a pipe. A service with no line in it is called with no token.

`valid_until` is when the documents that the check read lapse.
- If it's at or before the moment that the answer arrives, the check has failed, even if the service said `passed`, and the report counts it so. The remedy has the check's `fix`, and then the service's reason after `failed`, or `(expired on 2026-12-01)`, with the date in UTC, after `passed`. That failure is reused until a document that it read is replaced, or the check's `valid_days` run out.
- If it's later, the result is reused until then at most, and is asked for again when it's next needed.

If a pass or a failure ends while the submission or renewal that bought it is still waiting and needs it, that's a try with no answer. The check rests as it would after an error, standard error names it and the applicant, and it's one of the three tries once the input has ended. The report still counts it as what it was, and its ending never fails the applicant.

## Renewals
A pass ends at its `valid_until` or by its `valid_days`, whichever is sooner. A change of policy alone doesn't move an approval's `until`. Couriers who were approved before approvals had an end get theirs from their passes on file, by the policy of the first run that sees them, so make that run before you change any check or requirement. An earlier build can't read the state after it.

`renew_before_seconds` is from a millisecond to a year, and has to be shorter than every `valid_days`. Without it, couriers still leave the roster, but nothing is renewed, and `renewed`, `renewal_failed` and `lapsed` aren't printed. With it, the approved submission is judged again that long before `until`, or as soon after as a worker runs, by the current policy. Only passes that outlast that `until` count.
- A pass whose `valid_until` doesn't outlast it fails with no call, and its remedy ends with `(valid until 2027-03-20)`, in UTC. That isn't a failure in the report, or for an application.
- Any other pass that falls short is bought again if it's needed. Alternatives are tried, and failures reused, as for an application.
- There's no promise. The checks go one at a time, in the cheapest order, and behind any applications in a service's line.
- Each answer replaces that check's result, so it can bring `until` forward, even to now. That goes by the requirements that the approval was given under, so a check that it doesn't need can't shorten it, whatever the policy has become. Timeouts and errors are retried, even past `until`.
- After `renewal_failed`, nothing more is bought for that approval.

A resubmission stops a renewal for good. If it's approved, that approval takes over. Otherwise the earlier one stands up to its `until`, and then lapses.

When its input ends, `run` finishes the renewals that are due by then, with three tries for each check, and waits for no later one. So a nightly run with no input does the job.

Four limits:
- Failing a check that the policy has added fails the renewal, but the approval stands up to its `until`, since none of the passes that it rests on was replaced.
- An approval from an earlier build doesn't say which requirements it was given under. An answer that replaces one of its passes ends it once that check has no pass, and some requirement of the current policy that names the check isn't met. So until it's renewed, adding a check to one of its alternatives can let another's failure end it.
- An exact repeat of the approved line isn't a resubmission. It's answered again as before, but doesn't stop the renewal, or bring a second `renewal_failed` for the same `until`.
- A file from before approvals were kept doesn't say what its answer was. Its courier counts as approved if their latest submission was answered, and their passes on file meet the policy of that first run, leaving expiry aside. So a policy that had changed by then can add or miss a courier, and one whose latest submission wasn't approved has no earlier approval.

## Leaving
    {"id":"9","applicant":"bob","left":true}

This line needs `id` and `applicant`, and its other fields are ignored. A line whose `left` is missing, null or false is an application, and any other value makes it `invalid`. It gets `left` once it's saved, even if the courier isn't known or has already left. Send it again if it doesn't.

It's old if that applicant sent one with the same `id` before their submission on file first came, even in an earlier run. It then gets `replaced` alone, and changes nothing. So a courier who has come back needs a new `id` to leave again. One that only an earlier build saw counts as new.

Once they've left, through restarts and kills:
- They're off the roster, and get no `renewed`, `renewal_failed` or `lapsed`.
- Their calls are canceled, and nothing more is bought. A submission that's still waiting gets `replaced`, just before `left`. Neither it nor a renewal counts toward exit code 3.
- The report doesn't count them among the applicants, but each check's record keeps their calls.
- What they send is handled as if they had never applied, so even the same documents are checked again, under new keys. The one exception is a line from before they left that would undo a newer submission. It's still old, and gets `replaced`.

## What has no end
- An applicant who is always met with an error, or with results that end too soon, is never given up on, and hears only `delayed`. Nor is a renewal, though its approval lapses. So a service that can't read a document has to say "failed". Each timeout or unusable answer gets a line on standard error that names the check and the applicant.
- A failure doesn't expire if its check has no `valid_days`, unless the service gave a `valid_until` that was still to come. Give `valid_days` to any check that reads no documents, since nothing that the applicant sends can have it run again.
- An applicant's file is kept until they leave, and the document references of every submission and the `id` of every `left` line for ever, so that an old line can be told. Leaving doesn't wipe the disk.

## How the order is chosen
A check is open if some outcome of the others would leave it to decide the answer, and otherwise it's pointless. Finding that out is exact, and takes time that can double with each requirement whose alternatives all share checks with the same other one.

With up to ten checks open, it searches every order for the lowest expected bill, taking the checks' failures to be independent. That can take 30 ms, so applicants who are at the same point at the same time share one search. With more, it uses a rule of thumb until ten are left. It plans again after each result. If the rest no longer fit one after another, it looks for cheap start times that still keep the promise. That search is a local one, and may miss the very cheapest.

A call that's in line for a busy service has cost nothing yet. It's sent beside another only if the promise demands that by the delays that are known when its turn comes, and otherwise it waits until it's needed.

A check is too slow while its delay in the report is longer than the whole promise, as a hanging service's may be. One with no delay yet never is. Until the promised time passes, a check that's too slow starts only when no other check of that application is running or can go ahead. So the answer is late if the quicker one fails. The report's orders take no account of this.

Two limits follow, and both last only until riders who have just the one paper teach its delay.
- A check that's too slow is never tried just to see if it has recovered. After an outage of a cheap service, applicants with a dearer alternative may go on paying for that.
- A canceled call teaches no delay. If every rider has both papers, and a quick license always passes before a slow passport call ends, the passport is never heard from. It's then bought beside the license whenever its timeout could miss the promise.

No check's delay counts as more than its `timeout_seconds`, even one that's already saved. A call that seems to have taken longer was waiting for the worker, which may have been stopped. Its answer still counts, but teaches no delay, and nor does a timeout that's noticed more than a second late. A shorter pause may pass for a slow service.

## What's proved
Each proof is about one step of the work, if that step finishes. That the worker takes each step at the right time, with the right input, is [only tested](#whats-only-tested), and no proof says that it gets as far as an answer.

Below, a courier's *file* has their latest submission, their results and their approval. The worker goes in *rounds*: it takes in some lines and replies, decides what to do, and saves that in its *journal*.

**Who qualifies**
- An approval or a request for a fix is the verdict that running every check would give, whichever ones were run. Until there's a verdict, some check is still worth running.
- An application fails a check only by a missing document, or by the service's own answer with status 200, which has to say "failed" or have lapsed when it arrived. A timeout or an error changes neither the applicant's results nor the check's failure rate.
- Every well-formed answer with status 200 is read as a pass or a failure. If it's about the applicant's current documents, it settles its check when it arrives. If it has lapsed, it counts as a failure, in the check's record too.
- Nobody is approved on a result that, at the time of the decision, has lapsed, is past its `valid_days` or is about other documents than theirs. A result's age counts from when it arrived.
- A resubmission drops exactly the results that read a replaced or withdrawn document. A result is used exactly while it's unexpired and about the applicant's current documents. One that arrived lapsed expires only by `valid_days`.

**How long an approval lasts**
- The `until` of `approved` is exactly when the passes on file stop meeting every requirement. That of `renewed` is the same, for the passes that the renewal counts. Keeping it on file as the approval's end is only tested.
- The roster has nobody at or after the `until` that's on file for them, and leaves out nobody whose approval stands. Sorting it, and telling who an older build approved, are only tested.
- A renewal counts every pass that outlasts a given time, and no other. The only failure that it adds is of a pass whose `valid_until` is too soon. That this time is the approval's `until`, and that the renewal starts when it's due, are only tested.
- A timeout or an error changes no approval, and nor does an answer about somebody else. Taking in a resubmission marks the renewal as stopped, and moves no `until`.
- After an answer, an approval that's still to be renewed stands only while its passes, with the new result in place of the old, meet the requirements that it was given under, or those on file meet the current policy. For an earlier build's approval, it's proved that it lasts no longer than [its rule](#renewals) allows. That it lasts that long, and telling which answers replace a pass, are only tested.
- A service's answer, short of a finished renewal, never extends an approval past the `until` that was announced, or brings back one that has ended.
- An answer never ends an approval early while its other passes meet the requirements that it was given under, or the passes on file meet the current policy. Keeping those requirements and passes with the approval, and across runs, is only tested.
- When the worker looks at an approval, it prints `lapsed` just if the policy has renewals, and the end has come and hasn't been announced. That it looks on time is only tested.

**When a courier leaves**
- An old `left` line gets `replaced`, and changes nothing else. One that the worker hasn't seen is never old, and is marked to be saved. No resubmission makes an old one new. Which of those that it has seen are old, and remembering them across runs, are only tested.
- If the line isn't old, their file is dropped, and marked to be dropped on disk, and every call that their application or renewal has out is canceled. They get `left`, after `replaced` just if a submission was waiting. Each check's calls and spending stay on record. That no call is out for them apart from those is only tested.
- Taking in a departure changes nobody else's results or approval. That their calls go on, and that they keep their places in line and their renewal dates, is only tested.
- No call is started for someone who has no file, and they aren't on the roster.
- A departure that's in the journal drops the file again at a restart, unless the courier has applied since. Writing it to the journal is only tested.

**Which calls are made**
- A check with no result is dropped as pointless exactly when no outcome of the others would let it change the verdict.
- An application's next step starts only open checks, and never one that already has a call for that application. It takes a pointless check out of line, and cancels a call that's been sent exactly when its check is no longer open. Carrying out that step is only tested.
- A plan starts a check beside another only if, by the delays that it's given, running the rest one after another would leave no time to spare. It never puts a check off past its last chance to end in time. That leaves out a check that's resting after a call with no answer, whose service hangs or that's too slow, and any wait in line.
- Once the input has ended and the promised time has come, a step starts no check that has had three tries. Counting the tries, and that the run then ends, are only tested.
- Until the promised time, a step starts a check that's too slow, or leaves it in line, only as that application's one call. Which checks are too slow, and that they let a quicker one go first, are only tested.
- An answer that seems to have taken longer than its timeout changes no estimate of the delay, and the delay that's worked out for a check is never more than its timeout. Timing the call, and passing in that check's own timeout, are only tested.

**Where a reply goes**
- A call has just the documents of its own applicant that its check reads, and an id that no other call in that run gets. It goes to the HTTP client that's kept for that check, and the service's answer comes back under that id.
- When the worker decides on a call, its key is under 24 hours old. An unanswered question keeps its key for that long, whatever is asked in between, and then gets one dated from now. Making the key from that date, and keeping it across runs, are only tested.
- A service's answer is filed under the applicant, the check and the documents of the call with its id. It changes no other result, and no other check's record. A second reply, or one to a call that was canceled, changes nothing.
- Each file is under its own applicant's name, even when it's read back from the journal.

**What applicants are told**
- An acknowledgment, a delay and an answer each have the `id` and `applicant` of the submission on file, and `replaced` has those of the one that it replaced, or of the old line.
- A resubmission makes the submission before it old, and no other, and what was old stays old. An old line gets `replaced`, and changes nothing else. No line is old for a courier who has left and not come back. Which of their earlier lines are old once they come back is only tested. So are recognizing a line, whatever the order of its documents, and remembering it across runs.
- `needs_fix` has a fix for each requirement that the results so far rule out, and no other. A fix has a remedy for each alternative that the vehicle may use, which names exactly the documents that are missing from it or that one of its failed checks read. The fixes of `renewal_failed` are only tested.
- A submission that gets `received` is on file, and marked to be saved. It's marked as answered only along with its answer, and gets `replaced` if a resubmission comes first.
- Each round is saved before its output is printed or its calls are made, and output is marked as delivered only after it's printed. That the save holds the round's changes is only tested.

## What's only tested
- The code that joins those rules: feeding the plan its estimates, carrying out its steps, canceling a call whose document was replaced, the retries, the lines for busy or hanging services, and taking up the work after a restart. In [long drawn stories](src/stories.tests), [a slow model](src/audit.tests) follows every notice, call and cancellation, through resubmissions, old lines, couriers who leave and come back, expiry, outages, restarts and changes of policy, with checks that share documents.
- By those stories, that every submission gets one answer, that no result is paid for again while it can be reused, even a lapsed one, and that a call goes beside another only if the open checks together could miss the promise, by the delays that are known as it's sent.
- By those stories too, that a check that's too slow is only a last resort, and that a key is sent again just while it's unanswered and under 24 hours old.
- By those stories too, that a result which ends while it's needed counts as a try, that each check rests as long as it should, and that a run ends however soon the results do.
- By those stories too, that each renewal starts when it's due, buys only what it needs, one call at a time and behind the applications, and prints each line once, and that the roster is right after every step.
- That each check's client has that check's URL and token, and that the queues between the tasks hand on a reply as it was, with the time that it arrived. In one test, 24 riders' replies overtake each other.
- That a call is a timeout wherever its answer stalls, and that a real pause of the worker teaches no delay.
- That lapsed papers raise the failure rate.
- That the order is the cheapest, against a slow model, that a shared search gives the same order, and that the estimates follow the services. The promise is kept only as far as a service keeps to its estimate and has room for the calls.
- That no acknowledged application is lost, and no question gets a second key within a day, through simulated kills, power cuts and failing disks, and a real kill during a burst of 5,000. In the same ways, that a renewal is announced, and paid for under one key, and that a courier who is told `left` stays forgotten.
- That a courier who comes back gets new keys, and joins the back of each line. A key is new by its date, to the microsecond.
- Telling a departure from an application, the wording of the fixes, the policy file, the report and the exit codes.
