# Reviews

## 2027-01-09, of d4a8b94

### What was tried
I read the code, and ran the built program against stand-in services. The clock was the real one, so renewals were brought on by a `renew_before_seconds` just under `valid_days`. The 24 hours of a key, states from older builds and `--tokens` were only read.
- Leaving: during a call or a renewal, twice, coming back, and old lines in several orders.
- Renewals that meet a resubmission, a repeat, a departure, a failing service and a change of policy.
- Odd input lines, policies and service answers, with `valid_until` from the year 0 to 9999. A call that takes 70 seconds, and a service that times out on most calls.
- Signals, a second worker, a full output, the output fed back in, and a state that's linked, moved while in use, cut short or damaged.
- 50,000 applications in a burst, 100,000 approvals that lapse in one run and then leave, and up to 30,000 riders under ten checks.

### Bugs
**1. Once the policy gains a check, failing one alternative takes a courier off the roster, though their pass for the other still stands.**

Input: the demo's policy, with a promise of 60 seconds, and `valid_days` of 30 for `passport` and `license`. Every service passes. Send each line in a run of its own, so that Bob has a pass for both papers:

    {"id":"1","applicant":"bob","vehicle":"bicycle","documents":{"passport":"p","license":"l","selfie":"s","registration":"r","insurance":"i"}}
    {"id":"2","applicant":"bob","vehicle":"scooter","documents":{"passport":"p","license":"l","selfie":"s","registration":"r","insurance":"i"}}
    {"id":"3","applicant":"bob","vehicle":"bicycle","documents":{"passport":"p","license":"l","selfie":"s","registration":"r","insurance":"i"}}

`3` is `approved` for 30 days, to the end of the license's pass, which is the later one. Now add a check `background`, which reads `selfie` and costs 500 cents, a requirement that it alone meets, and a `renew_before_seconds` of 2591999. Wait two seconds, and run with no input. This time `passport` fails, `license` passes and `background` fails.

Right answer: `renewal_failed` with the `until` that `3` was given, no `lapsed`, and Bob on the roster up to then. His approval rests on the license, which never failed. README.md says that when an added check fails, "the approval stands up to its `until`, since none of the passes that it rests on was replaced". With no added check, the same passport failure costs him nothing.

What it did: it printed `lapsed` as soon as the passport failed, and then `renewal_failed` with that moment as its `until`. The roster was empty, 30 days early.
- If `background` answers 503, he gets `lapsed`, and is off the roster for as long as it's down. If it passes, he gets a needless `lapsed` before `renewed`.
- If `background` costs 1 cent, it goes first, and the same answers leave him on the roster with no `lapsed`. So the order of the checks decides whether he may ride.

NOTES.md lets "an answer that replaces a pass" bring `until` forward, and this one does replace a pass. I count it as a bug because the approval didn't need that pass.

### For the owner to decide
README.md or NOTES.md names each of these gaps. I saw each happen, and each could hurt someone.
1. **A stray line puts a leaver back on the roster.** After `1` and `left`, a copy of `1` buys three checks and is `approved`, so Bob's renewals are paid for again. The ticket asks for this, but a center's late retry is enough to cause it.
2. **A stray `left` removes a courier who has come back.** After `left`, an approved `10` and the same `left` line again, the roster is empty (NOTES.md, question 2).
3. **A line from before leaving can be refused.** After `1`, `left` and `10`, the line `1` gets `replaced`, where the ticket has it handled as if Bob had never applied (question 1).
4. **A resubmission that isn't approved ends renewals for good.** Bob is approved, and sends `2` without his selfie. He gets `needs_fix`, and isn't renewed when that's due. Nothing warns him of that before `lapsed`.
5. **A courier who fails an added check stays on the roster** up to their `until`, even if it's a background check.
6. **A short outage can make the dearer check permanent.** With a promise of 1 second, three passport timeouts made that check too slow. After it recovered, 200 riders with both papers cost 180.00 in licenses, where passports would have cost 80.00, and no passport call was tried.
7. **A journal that's cut short can bring back a leaver.** With the cut just before his departure, `roster` listed Bob, with no warning and exit code 0. `run` warned once of a torn end, and went on.
8. **A nightly run can pay for a courier whose `left` is in its input.** The report had Bob's renewal as a call that was paid for and canceled.
9. **A rider whose document always gets status 400 hears only `delayed`.** Every later run calls three more times, and exits with 3.
10. **A mistaken "failed" is kept for ever if its check has no `valid_days`.** The same papers under a new `id` get `needs_fix` with no call.
11. **In a burst that the services have no room for, nobody may be answered for a long time.** 30,000 riders each needed ten checks of half a second. After 200 seconds and 42,000 passes, enough for 4,200 approvals, all had `delayed` and none had an answer.
