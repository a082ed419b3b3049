#!/usr/bin/env python3
# Times the built program, $PROGRAM, on bursts under policies with as many checks as it will search.
import itertools
import json
import os
import pathlib
import resource
import subprocess
import sys
import tempfile

sys.dont_write_bytecode = True
sys.path.insert(0, str(pathlib.Path(__file__).resolve().parent.parent / "demo"))
import services

CHECKS = "abcdefghij"
RIDERS = 500
MOST_CPU_SECONDS = 6  # It takes about one, and a search for each rider can take fifteen.

server = services.Server(0, {})
server.handle_error = lambda *_: None  # A canceled call resets its connection.


def cpu_seconds():
    return resource.getrusage(resource.RUSAGE_CHILDREN).ru_utime


def expect_a_quick_burst(requirements, promise):
    """Each requirement is a list of alternatives, and each of those has a letter for each check."""
    url = f"http://127.0.0.1:{server.server_port}"
    pathlib.Path("policy.json").write_text(json.dumps({
        "answer_within_seconds": promise,
        "checks": {
            name: {"url": url, "reads": [name], "price_cents": 10 + 7 * n, "fix": "Send another."}
            for n, name in enumerate(CHECKS)
        },
        "requirements": [
            {"name": str(n), "any_of": [{"checks": list(way)} for way in ways]}
            for n, ways in enumerate(requirements)
        ],
    }))
    documents = {name: "good" for name in CHECKS}
    burst = "".join(
        json.dumps({"id": "1", "applicant": str(n), "vehicle": "bicycle", "documents": documents}) + "\n"
        for n in range(RIDERS)
    )

    before = cpu_seconds()
    command = [os.environ["PROGRAM"], "run", "--policy", "policy.json", "--state", tempfile.mkdtemp(dir=".")]
    output = subprocess.run(command, input=burst, stdout=subprocess.PIPE, text=True, check=True, timeout=100).stdout
    spent = cpu_seconds() - before
    assert output.count('"approved"') == RIDERS
    assert spent < MOST_CPU_SECONDS, f"{spent:.0f} s of CPU for {requirements}, promised in {promise} s"


all_of = [[name] for name in CHECKS]
overlapping = [["ab", "cb", "d"], ["ce", "fg", "ah"], ["ei", "gj", "dh"]]
two_of_each_five = [list(itertools.combinations(five, 2)) for five in (CHECKS[:5], CHECKS[5:])]

# Ten timeouts don't fit in a minute, so that promise has each rider's start times searched too.
for requirements, promise in itertools.product([overlapping, two_of_each_five, all_of], [3600, 60]):
    expect_a_quick_burst(requirements, promise)
