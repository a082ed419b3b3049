# Notes

## Open questions
SPEC.md is a short brief. These are the choices that its owner is likeliest to want changed.
- **What if the promised time passes with no answer?** The applicant is told that the answer is delayed, and the work goes on. Cutting it off would let the order of the checks, or a slow service, decide who is approved.
- **Should a late application hurry?** It doesn't. Running checks side by side can no longer keep the promise, so it goes back to one at a time.
- **Is a failed check reused too?** Yes, until it expires or a document that it read is replaced. Sending the same papers again costs nothing and gets the same answer.

## Rules that must always hold
1. The order of the checks never changes who qualifies.
2. A service that times out, or gives no usable answer, never counts as the applicant failing.
3. Replacing a document invalidates exactly the checks that read it. Every other result is reused until it expires.
4. Checks run side by side only when the promised answer time demands it.
5. A check that can no longer change the answer isn't started, and is canceled if it's running.
6. An application that was acknowledged is never lost. It gets an approval or a specific fix, unless a resubmission replaces it first.
