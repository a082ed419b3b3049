#!/usr/bin/env python3
# Tests the built program, $PROGRAM, against the demo's services over real sockets. It runs in an
# empty folder.
import collections
import datetime
import json
import shlex
import subprocess
import sys
import time

sys.dont_write_bytecode = True
from harness import (
    BOTH_PAPERS, DEMO_DELAYS, SCOOTER_PAPERS, Services, Site, answers, application, check, cyclist, demo,
    demo_judge, demo_policy, departure, names, parsed, scooter, send, statuses, wait_for,
)

CROWD = names(5000)
BEARER = "Bearer placeholder-token"


def site_with_tokens(server):
    site = Site(demo_policy(server.origin, 30))
    (site.folder / "tokens").write_text(f"{server.origin} placeholder-token\n")
    return site


def from_now(**span):
    return (datetime.datetime.now(datetime.timezone.utc) + datetime.timedelta(**span)).isoformat()


def whole_lines(path):
    """Returns what a worker that was killed had printed, apart from any line that it didn't finish."""
    return path.read_text().rpartition("\n")[0]


def test_demo_with_a_token():
    with Services(DEMO_DELAYS) as server:
        site = site_with_tokens(server)
        output = site.run([(demo / "applications.jsonl").read_text()], "--tokens", "tokens")
        assert answers(output) == {"1": "approved", "2": "needs_fix", "3": "needs_fix", "4": "approved"}, output
        assert set(server.sent("Authorization")) == {BEARER}

        server.calls.clear()
        assert answers(site.run([(demo / "resubmission.jsonl").read_text()])) == {"5": "approved"}
        assert server.asked() == ["insurance"]

    assert "Applicants: 4. Waiting for an answer: 0." in site.report(), site.report()


def test_whatever_holds_the_tokens_no_call_goes_without_one():
    for source in ["tokens", "link", "<(cat tokens)", "broken-link", "nowhere", "/dev/null", "."]:
        with Services(DEMO_DELAYS) as server:
            site = site_with_tokens(server)
            (site.folder / "link").symlink_to("tokens")
            (site.folder / "broken-link").symlink_to("nowhere")
            worker = site.attempt(["bash", "-c", f"{shlex.join(site.command('run'))} --tokens {source}"], [scooter("gus")])

        outcome = (worker.returncode, server.sent("Authorization"))
        assert outcome == ((0, [BEARER] * 3) if source in ("tokens", "link") else (2, [])), (source, outcome)


def test_a_pointless_call_is_hung_up_on_while_the_worker_goes_on():
    with Services(DEMO_DELAYS) as server:
        site = Site(demo_policy(server.origin, 4))
        with site.start() as worker:
            send(worker, [scooter("eve", license="slow", insurance="bad")])
            wait_for(lambda: server.abandoned == ["license"])
            assert answers(worker.communicate()[0]) == {"eve": "needs_fix"}

    # It was canceled, and didn't just time out.
    license = site.record("license")
    assert (license["canceled"], license["timeouts"]) == ("1", "0"), license


def test_a_result_that_lapses_while_the_worker_is_held_up_is_asked_for_again():
    # Only the first result has a date, which is a second after it's sent.
    def expiring(_documents):
        server.judge = demo_judge
        return {"result": "passed", "valid_until": from_now(seconds=1)}

    with Services(DEMO_DELAYS, expiring) as server, Site(demo_policy(server.origin, 60)).start() as worker:
        # The acknowledgment is too long for the pipe, even grown to 1 MB, so the worker waits until it's read.
        long_id = "x" * 3_000_000
        send(worker, [scooter("fay", long_id)])
        wait_for(lambda: server.judge is demo_judge)
        time.sleep(1.5)
        assert len(server.calls) == 1, "the worker wasn't held up"
        assert answers(worker.communicate()[0]) == {long_id: "approved"}

    asked = collections.Counter(server.asked())
    assert asked == {"registration": 2, "license": 1, "insurance": 1}, asked


def test_a_burst_survives_a_kill():
    burst = {name: scooter(name, insurance="bad" if int(name) % 2 else "i") for name in CROWD}
    expected = {name: "needs_fix" if int(name) % 2 else "approved" for name in CROWD}
    with Services() as server:
        site = Site(demo_policy(server.origin, 3600))
        source, sink = site.folder / "burst.jsonl", site.folder / "first.jsonl"
        source.write_text("".join(burst.values()))
        with source.open() as stdin, sink.open("w") as stdout, site.start(stdin, stdout) as worker:
            wait_for(lambda: len(server.calls) > len(CROWD) // 5)
            worker.kill()

        # Like a sign-up center, this sends again what was never acknowledged.
        first = whole_lines(sink)
        received = {notice["id"] for notice in parsed(first)}
        second = site.run(line for name, line in burst.items() if name not in received)
        assert {**answers(first), **answers(second)} == expected

        keys = collections.defaultdict(set)
        for question, headers in server.calls:
            keys[question["applicant"], question["check"]].add(headers["Idempotency-Key"])
        assert all(len(each) == 1 for each in keys.values())

        # By now the journal has been compacted, and it still has every result.
        server.calls.clear()
        assert answers(site.run(burst.values())) == expected
        assert not server.calls


def test_a_crowd_of_renewals_survives_a_kill():
    soon = from_now(days=3)
    with Services(judge=lambda documents: {"result": "passed", "valid_until": soon if "passport" in documents else None}) as server:
        policy = demo_policy(server.origin, 3600)
        site = Site(policy)
        site.run(map(cyclist, CROWD))
        assert set(server.asked()) == {"passport"}

        server.calls.clear()
        site.set_policy({**policy, "renew_before_seconds": 7 * 86400})
        sink = site.folder / "renewed.jsonl"
        with sink.open("w") as stdout, site.start(stdout=stdout) as worker:
            wait_for(lambda: len(server.calls) > len(CROWD) // 5)
            worker.kill()

        told = [json.loads(line) for line in {*whole_lines(sink).splitlines(), *site.run().splitlines()}]
        assert sorted((notice["applicant"], notice["status"]) for notice in told) == [(name, "renewed") for name in sorted(CROWD)]
        assert set(server.asked()) == {"license"}
        assert len(set(server.sent("Idempotency-Key"))) == len(CROWD)

        assert [(each["applicant"], each["until"]) for each in site.roster()] == sorted((each["applicant"], each["until"]) for each in told)
        assert site.run() == ""


def test_a_crowd_keeps_its_approvals_through_compaction_and_an_added_check():
    with Services() as server:
        policy = demo_policy(server.origin, 3600)
        for name in ["passport", "license"]:
            policy["checks"][name]["valid_days"] = 30
        site = Site(policy)

        # Each rider has a pass for both papers, and the license's is the later. The long ids fill the journal.
        for n, vehicle in enumerate(["bicycle", "scooter", "bicycle"]):
            site.run(application(name, vehicle, {**BOTH_PAPERS, **SCOOTER_PAPERS}, f"{n:0500}") for name in CROWD)
        roster = site.roster()
        assert len(roster) == len(CROWD)

        # The license is no longer enough by itself, and only it still passes.
        policy["checks"]["background"] = check(server.origin, ["selfie"], 500)
        policy["requirements"][0]["any_of"][1]["checks"].append("background")
        site.set_policy({**policy, "renew_before_seconds": 30 * 86400 - 0.001})
        server.judge = lambda documents: {"result": "passed" if "license" in documents else "failed"}
        assert statuses(site.run()) == ["renewal_failed"] * len(CROWD)
        assert site.roster() == roster


def test_a_crowd_that_leaves_stays_forgotten_through_a_kill_and_compaction():
    leavers = CROWD[::2]
    with Services() as server:
        site = Site(demo_policy(server.origin, 3600))
        site.run(map(scooter, CROWD))
        roster = site.roster()
        assert len(roster) == len(CROWD)

        with site.start() as worker:
            for start in range(0, len(leavers), 100):
                batch = leavers[start : start + 100]
                send(worker, map(departure, batch))
                told = [json.loads(worker.stdout.readline()) for _ in batch]
                assert told == [{"status": "left", "id": "9", "applicant": name} for name in batch]
            worker.kill()

        # These lines fill the journal until it's compacted.
        passing = [application("hal", "bicycle", {}, "x" * 500), departure("hal", "x" * 500)] * 10_000
        staying = [courier for courier in roster if int(courier["applicant"]) % 2]
        for lines in [[], passing]:
            site.run(lines)
            assert site.roster() == staying
            assert f"Applicants: {len(staying)}. " in site.report()

        # When everyone sends their first line again, just those who left are checked, under new keys.
        keys = set(server.sent("Idempotency-Key"))
        server.calls.clear()
        assert answers(site.run(map(scooter, CROWD))) == dict.fromkeys(CROWD, "approved")
        assert collections.Counter(server.asked("applicant")) == dict.fromkeys(leavers, 3)
        assert keys.isdisjoint(server.sent("Idempotency-Key"))

        # A late copy of a departure spares just those who have come back with a newer line.
        newer = leavers[::2]
        site.run(scooter(name, "10") for name in newer)
        assert statuses(site.run(map(departure, leavers))) == ["replaced", "left"] * len(newer)


def test_a_report_works_while_the_journal_is_being_compacted():
    with Services() as server:
        site = Site(demo_policy(server.origin, 60))
        site.run()

        # These riders have no documents, so the journal fills as fast as the worker can answer them.
        source = site.folder / "riders.jsonl"
        source.write_text("".join(application(name, "bicycle", {}, "x" * 500) for name in names(10_000) * 10))
        with source.open() as stdin, site.start(stdin, subprocess.DEVNULL) as worker:
            while worker.poll() is None:
                assert "Applicants: " in site.report()

    assert worker.returncode == 0


def test_a_long_history_outlasts_the_journal_being_compacted():
    ids = [f"{n:0200}" for n in range(100_000)]
    lines = [application("hal", "bicycle", {}, id) for id in ids]
    with Services() as server:
        site = Site(demo_policy(server.origin, 60))
        site.run(lines)
        told = [(notice["status"], notice["id"]) for notice in parsed(site.run(lines))]

    assert told == [("replaced", id) for id in ids[:-1]] + [("received", ids[-1]), ("needs_fix", ids[-1])]


for name, test in list(globals().items()):
    if name.startswith("test_"):
        test()
