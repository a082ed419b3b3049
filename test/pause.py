#!/usr/bin/env python3
# Stops the built program for longer than its timeouts, while it has calls out.
import json
import signal
import subprocess
import sys
import threading
import time

sys.dont_write_bytecode = True
from harness import answers, command, program, run, server, services, wait_for


def cyclists(names):
    rider = {"vehicle": "bicycle", "documents": {"passport": "p", "license": "l", "selfie": "s"}}
    return "".join(json.dumps({**rider, "id": str(name), "applicant": str(name)}) + "\n" for name in names)


def passport_record():
    return dict(zip(*(row.split() for row in run([program, "report", *arguments[2:]], "").splitlines()[:2])))


arguments = command("paused", 60)
run(arguments, cyclists(range(20)))
delay = passport_record()["delay"]
server.calls.clear()

stopped = threading.Event()
server.judge = lambda documents: stopped.wait(20) and services.judge(documents)
with subprocess.Popen(arguments, stdin=subprocess.PIPE, stdout=subprocess.PIPE, text=True) as worker:
    print(cyclists(range(20, 36)), file=worker.stdin, flush=True)
    wait_for(lambda: len(server.calls) == 16)
    worker.send_signal(signal.SIGSTOP)
    stopped.set()
    time.sleep(10)
    worker.send_signal(signal.SIGCONT)
    assert list(answers(worker.communicate()[0]).values()) == ["approved"] * 16

record = passport_record()
assert (record["passed"], record["delay"]) == ("36", delay), (record, delay)
