# What the scripts share: the built program, $PROGRAM, and the demo's services on a real socket.
import json
import os
import pathlib
import subprocess
import sys
import time

demo = pathlib.Path(__file__).resolve().parent.parent / "demo"
sys.path.insert(0, str(demo))
import services

program = os.environ["PROGRAM"]
server = services.Server(0, services.DELAYS)
origin = f"http://127.0.0.1:{server.server_port}"


def command(state, promise, *options, **terms):
    """Writes the demo's policy with this promise, and returns the command that runs it."""
    policy = json.loads((demo / "policy.json").read_text().replace("http://127.0.0.1:8741", origin))
    policy.update(terms, answer_within_seconds=promise)
    for check in policy["checks"].values():
        check["timeout_seconds"] = 5
    pathlib.Path("policy.json").write_text(json.dumps(policy))
    server.calls.clear()
    return [program, "run", "--policy", "policy.json", "--state", state, *options]


def run(arguments, text):
    return subprocess.run(arguments, input=text, stdout=subprocess.PIPE, text=True, check=True, timeout=100).stdout


def answers(output):
    notices = [json.loads(line) for line in output.splitlines()]
    return {notice["id"]: notice["status"] for notice in notices if notice["status"] in ("approved", "needs_fix")}


def scooter(name, **replaced):
    documents = {"license": "l", "selfie": "s", "registration": "r", "insurance": "i", **replaced}
    return json.dumps({"id": name, "applicant": name, "vehicle": "scooter", "documents": documents}) + "\n"


def wait_for(condition):
    deadline = time.monotonic() + 20
    while not condition():
        assert time.monotonic() < deadline, "waited too long"
        time.sleep(0.01)
