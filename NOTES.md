# Notes

## Open questions
None.

## Rules that must always hold
1. The order of the checks never changes who qualifies.
2. A service that times out, or gives no usable answer, never counts as the applicant failing.
3. Replacing a document invalidates exactly the checks that read it. Every other result is reused until it expires.
4. Checks run side by side only when the promised answer time demands it.
5. A check that can no longer change the answer isn't started, and is canceled if it's running.
6. An application that was acknowledged is never lost. It gets an approval or a specific fix, unless a resubmission replaces it first. An answer has its own submission's `id`, and a fix names only documents that are missing or that a failed check read.
7. Nobody is approved on a result that has lapsed.
8. Once a service has answered, lapsed papers aren't paid for again while that failure can be reused.
9. A reply counts only for the applicant, the check and the documents that it was asked for.

## Other rules
- The promise counts from when the worker reads the line. A resubmission gets a new promise, and its calls that are still in line for a busy service are planned again by it. An identical repeat of an unanswered submission keeps the old one, and is only acknowledged again.
- If the promised time passes with no answer, the work goes on one check at a time, since running them side by side can no longer keep the promise.
- A failure is reused like a pass. Sending the same papers again costs nothing and gets the same answer.
- A document that a resubmission leaves out is withdrawn. Changing only the vehicle invalidates nothing, since services aren't told it.
- A missing document costs no call. It rules out the alternatives that need it, and is asked for if no other is left.
- The work stops at the first requirement that can't be met. So which fix an applicant hears of first can depend on the order, and a resubmission may turn up another.
- After a call with no answer, that check rests for a second, doubling up to five minutes, while other checks and alternatives go ahead. There's no last try. So a service that can't read a document has to say "failed", and not send an error.
- A service is hanging once `max_calls` of its calls in a row have timed out, and at least three. It still gets the calls that it has room for, but nobody waits in its line who has another check or alternative to go on with, even a dearer one.
- Once the input has ended, a late application's check gets three tries in all, and is then left for the next run.
- An answer arrives when its call ends, by the worker's clock, however long the worker then takes to get to it.
- A service that hasn't been heard from is expected to take its whole timeout, so the first applications may run more checks side by side.
- Failure rates follow about the last 200 results, and delays the last 20. A check that's never needed is never tried just to learn about it.
- After a crash, the last lines of output may be printed again.
- Results and records belong to a check's name, and outlast a change of its URL or price. Rename a check to start afresh. Unanswered applications are judged by the policy of the run that answers them.
- The report's `spent` counts every call at its full price, even one that was canceled or repeated.
- Every applicant's file is kept, on disk and in memory, where 50,000 sent in one burst take about 120 MB.
