#!/usr/bin/env python3
# Changes the policy under a crowd that the built program has approved.
import json
import pathlib
import sys

sys.dont_write_bytecode = True
from harness import command, origin, program, run, server


def test_a_crowd_keeps_its_approvals_through_compaction_and_an_added_check():
    names = [str(n) for n in range(5000)]
    server.delays.clear()
    arguments = command("added", 3600)
    policy = json.loads(pathlib.Path("policy.json").read_text())
    for check in ["passport", "license"]:
        policy["checks"][check]["valid_days"] = 30
    pathlib.Path("policy.json").write_text(json.dumps(policy))

    # Each rider has a pass for both papers, and the license's is the later. The long ids fill the journal.
    documents = {"passport": "p", "license": "l", "selfie": "s", "registration": "r", "insurance": "i"}
    for n, vehicle in enumerate(["bicycle", "scooter", "bicycle"]):
        rider = {"id": f"{n:0500}", "vehicle": vehicle, "documents": documents}
        run(arguments, "".join(json.dumps({**rider, "applicant": name}) + "\n" for name in names))
    roster = run([program, "roster", *arguments[2:]], "")
    assert len(roster.splitlines()) == len(names)

    # The license is no longer enough by itself, and only it still passes.
    policy["checks"]["background"] = {"url": origin, "reads": ["selfie"], "price_cents": 500, "fix": "Ask for a review."}
    policy["requirements"][0]["any_of"][1]["checks"].append("background")
    pathlib.Path("policy.json").write_text(json.dumps({**policy, "renew_before_seconds": 30 * 86400 - 0.001}))
    server.judge = lambda documents: {"result": "passed" if "license" in documents else "failed"}
    assert [json.loads(line)["status"] for line in run(arguments, "").splitlines()] == ["renewal_failed"] * len(names)
    assert run([program, "roster", *arguments[2:]], "") == roster


test_a_crowd_keeps_its_approvals_through_compaction_and_an_added_check()
