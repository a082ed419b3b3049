#!/usr/bin/env python3
# Tests the built program, $PROGRAM, against the demo's services over real sockets. It runs in an
# empty folder.
import collections
import datetime
import json
import os
import pathlib
import shlex
import subprocess
import sys
import tempfile
import time

sys.dont_write_bytecode = True
from harness import answers, command, demo, origin, program, run, scooter, server, services, wait_for


def test_demo_with_a_token():
    pathlib.Path("tokens").write_text(f"{origin} placeholder-token\n")
    output = run(command("demo", 30, "--tokens", "tokens"), (demo / "applications.jsonl").read_text())
    assert answers(output) == {"1": "approved", "2": "needs_fix", "3": "needs_fix", "4": "approved"}, output
    assert all(headers["Authorization"] == "Bearer placeholder-token" for _, headers in server.calls)

    assert answers(run(command("demo", 30), (demo / "resubmission.jsonl").read_text())) == {"5": "approved"}
    assert [question["check"] for question, _ in server.calls] == ["insurance"]

    report = run([program, "report", "--policy", "policy.json", "--state", "demo"], "")
    assert "Applicants: 4. Waiting for an answer: 0." in report, report


def test_whatever_holds_the_tokens_no_call_goes_without_one():
    pathlib.Path("tokens").write_text(f"{origin} placeholder-token\n")
    os.symlink("tokens", "link")
    os.symlink("nowhere", "broken-link")
    for source in ["tokens", "link", "<(cat tokens)", "broken-link", "nowhere", "/dev/null", "."]:
        line = f"{shlex.join(command(tempfile.mkdtemp(dir='.'), 30))} --tokens {source}"
        worker = subprocess.run(["bash", "-c", line], input=scooter("gus"), capture_output=True, text=True, timeout=100)
        sent = [headers["Authorization"] for _, headers in server.calls]
        expected = (0, ["Bearer placeholder-token"] * 3) if source in ("tokens", "link") else (2, [])
        assert (worker.returncode, sent) == expected, (source, worker.returncode, sent)


def test_a_pointless_call_is_hung_up_on_while_the_worker_goes_on():
    server.abandoned.clear()
    with subprocess.Popen(command("tight", 4), stdin=subprocess.PIPE, stdout=subprocess.PIPE, text=True) as worker:
        worker.stdin.write(scooter("eve", license="slow", insurance="bad"))
        worker.stdin.flush()
        wait_for(lambda: server.abandoned == ["license"])
        assert answers(worker.communicate()[0]) == {"eve": "needs_fix"}

    # It was canceled, and didn't just time out.
    report = run([program, "report", "--policy", "policy.json", "--state", "tight"], "").splitlines()
    license = dict(zip(report[0].split(), report[2].split()))
    assert (license["canceled"], license["timeouts"]) == ("1", "0"), report


def test_a_result_that_lapses_while_the_worker_is_held_up_is_asked_for_again():
    # Only the first result has a date, which is a second after it's sent.
    def expiring(_documents):
        server.judge = services.judge
        end = datetime.datetime.now(datetime.timezone.utc) + datetime.timedelta(seconds=1)
        return {"result": "passed", "valid_until": end.isoformat()}

    server.judge = expiring
    with subprocess.Popen(command("held", 60), stdin=subprocess.PIPE, stdout=subprocess.PIPE, text=True) as worker:
        # The acknowledgment is too long for the pipe, even grown to 1 MB, so the worker waits until it's read.
        name = "x" * 3_000_000
        worker.stdin.write(json.dumps({**json.loads(scooter("fay")), "id": name}) + "\n")
        worker.stdin.flush()
        wait_for(lambda: server.judge is services.judge)
        time.sleep(1.5)
        assert len(server.calls) == 1, "the worker wasn't held up"
        assert answers(worker.communicate()[0]) == {name: "approved"}

    asked = collections.Counter(question["check"] for question, _ in server.calls)
    assert asked == {"registration": 2, "license": 1, "insurance": 1}, asked


def test_a_burst_survives_a_kill():
    count = 5000
    server.delays.clear()
    server.handle_error = lambda *_: None  # The kill resets connections.
    burst = "".join(scooter(str(n), insurance="bad" if n % 2 else "i") for n in range(count))
    pathlib.Path("burst.jsonl").write_text(burst)

    arguments = command("burst", 3600)
    with open("burst.jsonl") as source, open("first.jsonl", "w") as sink:
        with subprocess.Popen(arguments, stdin=source, stdout=sink) as worker:
            wait_for(lambda: len(server.calls) > count // 5)
            worker.kill()

    # Like a sign-up center, this sends again what was never acknowledged.
    first = pathlib.Path("first.jsonl").read_text().rpartition("\n")[0]
    received = {json.loads(line)["id"] for line in first.splitlines()}
    second = run(arguments, "".join(line for line in burst.splitlines(True) if json.loads(line)["id"] not in received))
    assert {**answers(first), **answers(second)} == {str(n): "needs_fix" if n % 2 else "approved" for n in range(count)}

    keys = collections.defaultdict(set)
    for question, headers in server.calls:
        keys[question["applicant"], question["check"]].add(headers["Idempotency-Key"])
    assert all(len(each) == 1 for each in keys.values())

    # By now the journal has been compacted, and it still has every result.
    server.calls.clear()
    assert answers(run(arguments, burst)) == {**answers(first), **answers(second)}
    assert not server.calls


def test_a_crowd_of_renewals_survives_a_kill():
    names = [str(n) for n in range(5000)]
    server.delays.clear()
    soon = (datetime.datetime.now(datetime.timezone.utc) + datetime.timedelta(days=3)).isoformat()
    server.judge = lambda documents: {"result": "passed", "valid_until": soon if "passport" in documents else None}

    rider = {"id": "1", "vehicle": "bicycle", "documents": {"passport": "p", "license": "l", "selfie": "s"}}
    run(command("renewals", 3600), "".join(json.dumps({**rider, "applicant": name}) + "\n" for name in names))
    assert {question["check"] for question, _ in server.calls} == {"passport"}

    arguments = command("renewals", 3600, renew_before_seconds=7 * 86400)
    with open("renewed.jsonl", "w") as sink, subprocess.Popen(arguments, stdin=subprocess.PIPE, stdout=sink) as worker:
        wait_for(lambda: len(server.calls) > len(names) // 5)
        worker.kill()

    lines = pathlib.Path("renewed.jsonl").read_text().split("\n")[:-1] + run(arguments, "").splitlines()
    told = [json.loads(line) for line in set(lines)]
    assert sorted((notice["applicant"], notice["status"]) for notice in told) == [(name, "renewed") for name in sorted(names)]
    assert {question["check"] for question, _ in server.calls} == {"license"}
    assert len({headers["Idempotency-Key"] for _, headers in server.calls}) == len(names)

    roster = [json.loads(line) for line in run([program, "roster", *arguments[2:]], "").splitlines()]
    assert [(each["applicant"], each["until"]) for each in roster] == sorted((each["applicant"], each["until"]) for each in told)
    assert run(arguments, "") == ""
    server.judge = services.judge


def test_a_crowd_keeps_its_approvals_through_compaction_and_an_added_check():
    names = [str(n) for n in range(5000)]
    server.delays.clear()
    arguments = command("added", 3600)
    policy = json.loads(pathlib.Path("policy.json").read_text())
    for check in ["passport", "license"]:
        policy["checks"][check]["valid_days"] = 30
    pathlib.Path("policy.json").write_text(json.dumps(policy))

    # Each rider has a pass for both papers, and the license's is the later. The long ids fill the journal.
    documents = {"passport": "p", "license": "l", "selfie": "s", "registration": "r", "insurance": "i"}
    for n, vehicle in enumerate(["bicycle", "scooter", "bicycle"]):
        rider = {"id": f"{n:0500}", "vehicle": vehicle, "documents": documents}
        run(arguments, "".join(json.dumps({**rider, "applicant": name}) + "\n" for name in names))
    roster = run([program, "roster", *arguments[2:]], "")
    assert len(roster.splitlines()) == len(names)

    # The license is no longer enough by itself, and only it still passes.
    policy["checks"]["background"] = {"url": origin, "reads": ["selfie"], "price_cents": 500, "fix": "Ask for a review."}
    policy["requirements"][0]["any_of"][1]["checks"].append("background")
    pathlib.Path("policy.json").write_text(json.dumps({**policy, "renew_before_seconds": 30 * 86400 - 0.001}))
    server.judge = lambda documents: {"result": "passed" if "license" in documents else "failed"}
    assert [json.loads(line)["status"] for line in run(arguments, "").splitlines()] == ["renewal_failed"] * len(names)
    assert run([program, "roster", *arguments[2:]], "") == roster
    server.judge = services.judge


def test_a_crowd_that_leaves_stays_forgotten_through_a_kill_and_compaction():
    names = [str(n) for n in range(5000)]
    leavers = names[::2]
    server.delays.clear()
    arguments = command("leaving", 3600)
    run(arguments, "".join(map(scooter, names)))
    roster = run([program, "roster", *arguments[2:]], "").splitlines()
    assert len(roster) == len(names)

    with subprocess.Popen(arguments, stdin=subprocess.PIPE, stdout=subprocess.PIPE, text=True) as worker:
        for start in range(0, len(leavers), 100):
            batch = [{"id": "9", "applicant": name} for name in leavers[start : start + 100]]
            print(*(json.dumps({**line, "left": True}) for line in batch), sep="\n", file=worker.stdin, flush=True)
            assert [json.loads(worker.stdout.readline()) for _ in batch] == [{"status": "left", **line} for line in batch]
        worker.kill()

    # These lines fill the journal until it's compacted.
    passing = [{"id": "x" * 500, "applicant": "hal", "vehicle": "bicycle", "documents": {}, "left": n % 2 == 1} for n in range(20_000)]
    staying = [line for line in roster if int(json.loads(line)["applicant"]) % 2]
    for lines in [[], passing]:
        run(arguments, "".join(json.dumps(line) + "\n" for line in lines))
        assert run([program, "roster", *arguments[2:]], "").splitlines() == staying
        assert f"Applicants: {len(staying)}. " in run([program, "report", *arguments[2:]], "")

    # When everyone sends their first line again, just those who left are checked, under new keys.
    keys = {headers["Idempotency-Key"] for _, headers in server.calls}
    server.calls.clear()
    assert answers(run(arguments, "".join(map(scooter, names)))) == dict.fromkeys(names, "approved")
    assert collections.Counter(question["applicant"] for question, _ in server.calls) == dict.fromkeys(leavers, 3)
    assert keys.isdisjoint(headers["Idempotency-Key"] for _, headers in server.calls)

    # A late copy of a departure spares just those who have come back with a newer line.
    newer = leavers[::2]
    run(arguments, "".join(json.dumps({**json.loads(scooter(name)), "id": "10"}) + "\n" for name in newer))
    told = run(arguments, "".join(json.dumps({"id": "9", "applicant": name, "left": True}) + "\n" for name in leavers))
    assert [json.loads(line)["status"] for line in told.splitlines()] == ["replaced", "left"] * len(newer)


def test_a_report_works_while_the_journal_is_being_compacted():
    # These riders have no documents, so the journal fills as fast as the worker can answer them.
    riders = [{"id": "x" * 500, "applicant": str(n % 10_000), "vehicle": "bicycle", "documents": {}} for n in range(100_000)]
    pathlib.Path("riders.jsonl").write_text("".join(json.dumps(rider) + "\n" for rider in riders))
    arguments = command("compacted", 60)
    run(arguments, "")
    with open("riders.jsonl") as source, subprocess.Popen(arguments, stdin=source, stdout=subprocess.DEVNULL) as worker:
        while worker.poll() is None:
            assert "Applicants: " in run([program, "report", *arguments[2:]], "")

    assert worker.returncode == 0


def test_a_long_history_outlasts_the_journal_being_compacted():
    ids = [f"{n:0200}" for n in range(100_000)]
    lines = "".join(json.dumps({"id": id, "applicant": "hal", "vehicle": "bicycle", "documents": {}}) + "\n" for id in ids)
    arguments = command("history", 60)
    run(arguments, lines)
    told = [(notice["status"], notice["id"]) for notice in map(json.loads, run(arguments, lines).splitlines())]
    assert told == [("replaced", id) for id in ids[:-1]] + [("received", ids[-1]), ("needs_fix", ids[-1])]


test_demo_with_a_token()
test_whatever_holds_the_tokens_no_call_goes_without_one()
test_a_pointless_call_is_hung_up_on_while_the_worker_goes_on()
test_a_result_that_lapses_while_the_worker_is_held_up_is_asked_for_again()
test_a_burst_survives_a_kill()
test_a_crowd_of_renewals_survives_a_kill()
test_a_crowd_keeps_its_approvals_through_compaction_and_an_added_check()
test_a_crowd_that_leaves_stays_forgotten_through_a_kill_and_compaction()
test_a_report_works_while_the_journal_is_being_compacted()
test_a_long_history_outlasts_the_journal_being_compacted()
