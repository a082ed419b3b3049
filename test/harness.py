# What the scripts share: the built program, $PROGRAM, the demo's services on a real socket, and the
# policies and lines to give it. Each test makes its own Services and Site, so none affects another.
import json
import os
import pathlib
import subprocess
import sys
import tempfile
import time

demo = pathlib.Path(__file__).resolve().parent.parent / "demo"
sys.path.insert(0, str(demo))
import services

DEMO_DELAYS = services.DELAYS
demo_judge = services.judge


class Services(services.Server):
    """The demo's services, for the length of a `with` block. They answer at once, unless they're given delays."""

    def __init__(self, delays=(), judge=demo_judge):
        super().__init__(0, delays)
        self.judge = judge
        self.origin = f"http://127.0.0.1:{self.server_port}"

    def __exit__(self, *_):
        self.shutdown()
        self.server_close()

    def handle_error(self, *arguments):
        # A kill or a canceled call resets its connection.
        if not isinstance(sys.exc_info()[1], ConnectionError):
            super().handle_error(*arguments)

    def asked(self, field="check"):
        return [question[field] for question, _ in self.calls]

    def sent(self, header):
        return [headers[header] for _, headers in self.calls]


class Site:
    """A new folder with this policy, in which the program is run and keeps its state."""

    def __init__(self, policy):
        self.folder = pathlib.Path(tempfile.mkdtemp(dir="."))
        self.set_policy(policy)

    def set_policy(self, policy):
        (self.folder / "policy.json").write_text(json.dumps(policy))

    def command(self, verb, *options):
        return [os.environ["PROGRAM"], verb, "--policy", "policy.json", "--state", "state", *options]

    def attempt(self, command, lines=()):
        """Returns how a command ended, whatever its exit code."""
        return subprocess.run(command, input="".join(lines), cwd=self.folder, capture_output=True, text=True, timeout=100)

    def output(self, command, lines=()):
        ended = self.attempt(command, lines)
        assert ended.returncode == 0, (ended.returncode, ended.stderr[-2000:])
        return ended.stdout

    def run(self, lines=(), *options):
        return self.output(self.command("run", *options), lines)

    def start(self, stdin=subprocess.PIPE, stdout=subprocess.PIPE):
        return subprocess.Popen(self.command("run"), stdin=stdin, stdout=stdout, cwd=self.folder, text=True)

    def report(self):
        return self.output(self.command("report"))

    def record(self, check):
        """Returns a check's row of the report, by its headings."""
        headings, *rows = (row.split() for row in self.report().partition("\n\n")[0].splitlines())
        return {row[0]: dict(zip(headings, row)) for row in rows}[check]

    def roster(self):
        return parsed(self.output(self.command("roster")))


# Policies


def demo_policy(origin, promise):
    policy = json.loads((demo / "policy.json").read_text().replace("http://127.0.0.1:8741", origin))
    for terms in policy["checks"].values():
        terms["timeout_seconds"] = 5
    return {**policy, "answer_within_seconds": promise}


def check(url, reads, price_cents, **terms):
    return {"url": url, "reads": reads, "price_cents": price_cents, "fix": "Send another.", **terms}


def plain_policy(checks, requirements, promise):
    """Each requirement is a list of alternatives, and each of those has the names of its checks."""
    return {
        "answer_within_seconds": promise,
        "checks": checks,
        "requirements": [
            {"name": str(n), "any_of": [{"checks": list(way)} for way in ways]} for n, ways in enumerate(requirements)
        ],
    }


# Lines of input. An application's id is its applicant's name, unless it's given one.

SCOOTER_PAPERS = {"license": "l", "selfie": "s", "registration": "r", "insurance": "i"}
BOTH_PAPERS = {"passport": "p", "license": "l", "selfie": "s"}


def application(name, vehicle, documents, id=None):
    return json.dumps({"id": id or name, "applicant": name, "vehicle": vehicle, "documents": documents}) + "\n"


def scooter(name, id=None, **replaced):
    return application(name, "scooter", {**SCOOTER_PAPERS, **replaced}, id)


def cyclist(name):
    return application(name, "bicycle", BOTH_PAPERS)


def departure(name, id="9"):
    return json.dumps({"id": id, "applicant": name, "left": True}) + "\n"


def names(count):
    return [str(n) for n in range(count)]


# Workers and their output


def send(worker, lines):
    worker.stdin.write("".join(lines))
    worker.stdin.flush()


def parsed(output):
    return [json.loads(line) for line in output.splitlines()]


def statuses(output):
    return [notice["status"] for notice in parsed(output)]


def answers(output):
    return {notice["id"]: notice["status"] for notice in parsed(output) if notice["status"] in ("approved", "needs_fix")}


def wait_for(condition):
    deadline = time.monotonic() + 20
    while not condition():
        assert time.monotonic() < deadline, "waited too long"
        time.sleep(0.01)
