# Notes

## Rules that must always hold
1. The order of the checks never changes who qualifies.
2. A service that times out, or gives no usable answer, never counts as the applicant failing. Nor does it fail a renewal or shorten an approval.
3. Replacing a document invalidates exactly the checks that read it. Every other result, even a failure for lapsed papers, is reused until it expires or its courier leaves. A renewal never pays for a pass that's still good enough, or twice for one answer.
4. Checks run side by side only when the promised answer time demands it.
5. A check that can no longer change the answer isn't started, and is canceled if it's running.
6. An application that was acknowledged is never lost. It gets an approval or a specific fix, unless a resubmission replaces it first, or its courier leaves. An answer has its own submission's `id`, and a fix names only documents that are missing or that a failed check read.
7. Nobody is approved on a result that has lapsed, or stays on the roster past the end of the passes that their approval rests on.
8. An approval's `until` is never moved by a change of policy alone, by a resubmission that isn't approved, or by failing a check that the approval doesn't need.
9. A reply counts only for the applicant, the check and the documents that it was asked for.
10. Sending an old line again, even a `left`, never undoes a newer submission.
11. A key is never sent 24 hours or more after it was first sent, or once it has been answered.
12. A courier who has left is off the roster, and costs nothing, until they apply again. Their leaving changes nobody else's results or approval.
13. Once its input has ended, a run ends, whatever the services answer.

## Other rules
**Applications**
- The promise counts from when the worker reads the line. A resubmission gets a new promise, and its calls that are still queued are planned again by it. An identical repeat of an unanswered submission keeps the old one, and is only acknowledged again.
- If an `id` was used twice, the old line's `replaced` has the same `id` as the newer one, which still gets its own answer.
- A document that a resubmission leaves out is withdrawn. Changing only the vehicle invalidates nothing, since services aren't told it.
- A missing document costs no call. It rules out the alternatives that need it, and is asked for if no other is left.
- The work stops at the first requirement that can't be met. So which fix an applicant hears of first can depend on the order, and a resubmission may turn up another.
- If the promised time passes with no answer, the work goes on one check at a time, since running them side by side can no longer keep the promise.

**Calls and queues**
- An application that's in several queues, with no call sent, keeps its place for its best check. A call that gives up its turn goes to the back of the queue when it's needed.
- A check that's too slow also waits for one that's queued for a busy service. It doesn't wait for one that's resting, or whose service hangs and is full. If only checks that are too slow are left, they go one at a time.
- A check whose result ends too soon rests from the moment that it ended, and an answer doesn't start its tries afresh. Tries aren't kept across runs, so a result from an earlier run or submission that ends is just bought again.
- A key's 24 hours count from when the worker decides on its first call, by the worker's clock. If they run out between deciding on a later call and making it, that call isn't made. It counts as an error, and the next try has a new key.
- An answer arrives when its call ends, by the worker's clock, however long the worker then takes to get to it.

**Learning**
- A service that hasn't been heard from is expected to take its whole timeout, so the first applications may run more checks side by side.
- Failure rates follow about the last 200 results, and delays the last 20. A check that's never needed is never tried just to learn about it.
- Results and records belong to a check's name, and outlast a change of its URL or price. Rename a check to start afresh. Unanswered applications are judged by the policy of the run that answers them.
- The report's `spent` counts every call at its full price, even one that was canceled or repeated.

**Renewals**
- A renewal has to outlast the `until` that `approved` or `renewed` gave, even once an answer has brought it forward. A later answer can put it back as far as that, unless it has already come.
- If a renewal's answer ends the approval while another alternative is left, the courier gets `lapsed`, and then `renewed` if that one passes.
- After a change of policy, an approval's passes keep the ends that they had, until an answer replaces them. If the current policy would have it last longer after an answer, it rests on that policy from then on, though never past the `until` that it was given.
- A late renewal buys again a pass that outlasted `until` but has ended since.
- A renewal that's due as soon as its approval is given starts at once, and one that's due as soon as another ends follows it. So passes that end close together each get their own `renewed`.
- A call that's been sent goes on if a resubmission or a renewal that takes over needs it too, even if that leaves a renewal with more than one.
- A renewal that falls due after the input has ended doesn't affect the exit code. `lapsed` is printed for as long as the run lasts.
- If the policy gains `renew_before_seconds`, approvals that ended without it get their `lapsed` and their renewal then.

**Leaving**
- A courier who leaves gives up their places in the queues. If they come back, they join the back of each.
- A run starts on the work that's due before it reads any input. So if a courier's `left` line is still to be read, they may get a `lapsed`, and a call may be paid for and canceled.

**Output and the state folder**
- `answer_by` and `until` always have a fraction of a second.
- After a crash, the last lines of output may be printed again, even a `left`.
- A journal that was cut short, as by an unfinished copy, is used up to the cut, and the rest is lost, perhaps with no warning.
- Every applicant's file, old submissions and `left` lines are kept in memory as well as on disk. 50,000 applicants sent in one burst take about 155 MB.
