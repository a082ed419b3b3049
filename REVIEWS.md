# Reviews

## 2027-01-09, of d4a8b94

### What was tried
I read the code, and ran the built program against stand-in services. The clock was the real one, so renewals were brought on by a `renew_before_seconds` just under `valid_days`. The 24 hours of a key, states from older builds and `--tokens` were only read.
- Leaving: during a call or a renewal, twice, coming back, and old lines in several orders.
- Renewals that meet a resubmission, a repeat, a departure, a failing service and a change of policy.
- Odd input lines, policies and service answers, with `valid_until` from the year 0 to 9999. A call that takes 70 seconds, and a service that times out on most calls.
- Signals, a second worker, a full output, the output fed back in, and a state that's linked, moved while in use, cut short or damaged.
- 50,000 applications in a burst, 100,000 approvals that lapse in one run and then leave, and up to 30,000 riders under ten checks.

### Bugs
**1. Once the policy gains a check, failing one alternative takes a courier off the roster, though their pass for the other still stands.**

Input: the demo's policy, with a promise of 60 seconds, and `valid_days` of 30 for `passport` and `license`. Every service passes. Send each line in a run of its own, so that Bob has a pass for both papers:

    {"id":"1","applicant":"bob","vehicle":"bicycle","documents":{"passport":"p","license":"l","selfie":"s","registration":"r","insurance":"i"}}
    {"id":"2","applicant":"bob","vehicle":"scooter","documents":{"passport":"p","license":"l","selfie":"s","registration":"r","insurance":"i"}}
    {"id":"3","applicant":"bob","vehicle":"bicycle","documents":{"passport":"p","license":"l","selfie":"s","registration":"r","insurance":"i"}}

`3` is `approved` for 30 days, to the end of the license's pass, which is the later one. Now add a check `background`, which reads `selfie` and costs 500 cents, a requirement that it alone meets, and a `renew_before_seconds` of 2591999. Wait two seconds, and run with no input. This time `passport` fails, `license` passes and `background` fails.

Right answer: `renewal_failed` with the `until` that `3` was given, no `lapsed`, and Bob on the roster up to then. His approval rests on the license, which never failed. README.md says that when an added check fails, "the approval stands up to its `until`, since none of the passes that it rests on was replaced". With no added check, the same passport failure costs him nothing.

What it did: it printed `lapsed` as soon as the passport failed, and then `renewal_failed` with that moment as its `until`. The roster was empty, 30 days early.
- If `background` answers 503, he gets `lapsed`, and is off the roster for as long as it's down. If it passes, he gets a needless `lapsed` before `renewed`.
- If `background` costs 1 cent, it goes first, and the same answers leave him on the roster with no `lapsed`. So the order of the checks decides whether he may ride.

NOTES.md lets "an answer that replaces a pass" bring `until` forward, and this one does replace a pass. I count it as a bug because the approval didn't need that pass.

### For the owner to decide
README.md or NOTES.md names each of these gaps. I saw each happen, and each could hurt someone.
1. **A stray line puts a leaver back on the roster.** After `1` and `left`, a copy of `1` buys three checks and is `approved`, so Bob's renewals are paid for again. The ticket asks for this, but a center's late retry is enough to cause it.
2. **A stray `left` removes a courier who has come back.** After `left`, an approved `10` and the same `left` line again, the roster is empty (NOTES.md, question 2).
3. **A line from before leaving can be refused.** After `1`, `left` and `10`, the line `1` gets `replaced`, where the ticket has it handled as if Bob had never applied (question 1).
4. **A resubmission that isn't approved ends renewals for good.** Bob is approved, and sends `2` without his selfie. He gets `needs_fix`, and isn't renewed when that's due. Nothing warns him of that before `lapsed`.
5. **A courier who fails an added check stays on the roster** up to their `until`, even if it's a background check.
6. **A short outage can make the dearer check permanent.** With a promise of 1 second, three passport timeouts made that check too slow. After it recovered, 200 riders with both papers cost 180.00 in licenses, where passports would have cost 80.00, and no passport call was tried.
7. **A journal that's cut short can bring back a leaver.** With the cut just before his departure, `roster` listed Bob, with no warning and exit code 0. `run` warned once of a torn end, and went on.
8. **A nightly run can pay for a courier whose `left` is in its input.** The report had Bob's renewal as a call that was paid for and canceled.
9. **A rider whose document always gets status 400 hears only `delayed`.** Every later run calls three more times, and exits with 3.
10. **A mistaken "failed" is kept for ever if its check has no `valid_days`.** The same papers under a new `id` get `needs_fix` with no call.
11. **In a burst that the services have no room for, nobody may be answered for a long time.** 30,000 riders each needed ten checks of half a second. After 200 seconds and 42,000 passes, enough for 4,200 approvals, all had `delayed` and none had an answer.

## 2027-01-09, of 76715b5

The code is the same as in the review above, so its bug and its gaps still stand. The numbers here carry on from those.

### What was tried
I ran the built program against stand-in services, on what that review only read or left out. Only the last two of these found a bug.
- With the worker's clock set ahead: a key's 24 hours, a clock that jumps either way during a run, and 1,000 couriers renewed for two and a half years in one run, which stayed within 10 MB of memory.
- Twelve drawn histories, each of 90 runs over about a year, with resubmissions, old lines, departures, errors and kills. The roster and each `until` were held to the output and to what the services had said.
- States written by five older builds, and those builds on today's state, which they refuse and leave whole.
- Thirteen tokens files, URLs with paths and queries, and misspelled policy fields.
- A save that fails for lack of room, too few file descriptors, closed standard streams, references of 30 MB, and one rider who resubmits 3,000 times.
- Steady streams of up to 100 riders a second, under policies such as "any two of five" and "any three of ten".
- Services that redirect, or send their answer in chunks, slowly, cut short or too large.
- A worker that's paused, or whose output or standard error isn't read for a while.

HTTPS wasn't tried.

### Bugs
Both use the demo's policy as it is, with its promise of 5 seconds and timeouts of 2. Each rider has their own `applicant`, and both papers:

    {"id":"1","applicant":"r1","vehicle":"bicycle","documents":{"passport":"p","license":"l","selfie":"s"}}

**2. A pause of the worker is learned as a service's delay, and later riders all pay for the dearer check.**

Input: every service passes, in 0.3 seconds. Send 20 riders, and let them be approved. Send 16 more at once. While their passport calls are out, stop the worker for 10 seconds with SIGSTOP, continue it, and end its input. In a new run on that state, send 200 more riders, 20 a second.

Right answer: a passport delay of about 0.3 seconds in the report, and 200 passport calls, for 80.00. That's what happens with no pause. The service never took more than 0.31 seconds, and SPEC.md has the worker learn the check's delay and try cheap checks first. A check that times out at 2 seconds can't be too slow for a promise of 5.

What it did: the report gave the passport a delay of `5.786s`, with no timeout, and nothing was said on standard error. The new run made 200 license calls, for 180.00, and no passport call. The delay was still `5.786s` afterwards, and the report still said `bicycle: passport`.
- Five calls and a pause of 40 seconds did the same, with a delay of `9.304s`.
- It doesn't take a signal. With standard error on a pipe that went unread for about 40 seconds while the insurer gave errors, the passport's delay became `3.145s`.

This isn't gap 6, or README.md's limit on a check that's too slow. Those follow an outage of the service, and here it had none.

**3. A service that hangs after sending its headers never counts as timing out, so riders wait in its line while their other check is idle.**

Input: the passport service sends `HTTP/1.1 200 OK` and `Content-Length: 19` at once, and never the body. The license service passes in 0.1 seconds. Send 200 riders at once, on a fresh state.

Right answer: what it does if the passport service sends nothing at all. It then approves all 200 in 5 seconds, with none `delayed`, after 32 passport calls. Either way each call runs to its `timeout_seconds`. NOTES.md says that a service is hanging once `max_calls` of its calls in a row have timed out, and that nobody then waits in its line who has an alternative.

What it did: 152 riders got `delayed`, the run took 23 seconds, and it made 194 passport calls.
- With 1,000 riders and a promise of 60 seconds, 520 got `delayed`, and the last was approved after 122 seconds, in place of 9. There were 978 passport calls, for 391.20, in place of 30, for 12.00.
- That run's report had 0 timeouts, 968 errors and no delay for the passport, though standard error said that "the call's timeout (10 s by default) ran out". The timeout was 2 seconds.

### For the owner to decide
I saw each of these happen. An owner could fairly have wanted each, and README.md or NOTES.md names most of them, but each could hurt someone.

12. **Two unlucky first riders can make the dearer check permanent.** On a fresh state, two riders' passports failed and their licenses passed. The next 1,000 riders had good passports, and cost 900.00 in licenses, where passports would have cost 400.00. No passport call was tried, so its failure rate stayed at 75%.
13. **A courier whose license is found to be revoked on a resubmission stays on the roster.** Bob is approved on his license, and sends it again with a new selfie. The service says "revoked", and he gets `needs_fix`. He's on the roster for the rest of his 180 days (rule 15).
14. **An approval with no `until` is never checked again.** Bob was approved before the checks had `valid_days`. After they and `renew_before_seconds` were added, he still had no `until`, and no renewal. A policy that's made stricter doesn't reach such couriers.
15. **A service that gives slow errors holds riders in its line, as in bug 3.** The passport service answered 504 after 1.9 seconds, as a gateway in front of a dead service would. Of 1,000 riders with both papers, 488 missed a promise of 60 seconds. Only timeouts make a service count as hanging.
16. **A service that recovers well within the promise may not be asked again in time.** The promise was 60 seconds, the input had ended, and the service gave 503 for 32 seconds. The last try was at 31 seconds. At 60 the rider got `delayed`, and the run ended with no further call.
17. **One error makes a renewal buy the dearer alternative.** The passport service gave a single 503, and the license was bought at once, for 0.90 in place of 0.40, with almost 30 days to spare.
18. **`max_calls` is kept for each check, though README.md says it's what the service takes.** With every check at one `url` and a `max_calls` of 2, that service had six calls at once.
19. **The report's `spent` counts calls that never reached a service.** With every connection refused, 100 scooter riders added 705.00 to it.
20. **A tokens file with no line for a service is accepted with no warning.** With an empty file, or `localhost` where the policy has `127.0.0.1`, the documents were sent with no token.
