#!/usr/bin/env python3
# Stops the built program for longer than its timeouts, while it has calls out.
import signal
import sys
import threading
import time

sys.dont_write_bytecode = True
from harness import DEMO_DELAYS, Services, Site, answers, cyclist, demo_judge, demo_policy, names, send, wait_for

riders = [cyclist(name) for name in names(36)]

with Services(DEMO_DELAYS) as server:
    site = Site(demo_policy(server.origin, 60))
    site.run(riders[:20])
    delay = site.record("passport")["delay"]
    server.calls.clear()

    stopped = threading.Event()
    server.judge = lambda documents: stopped.wait(20) and demo_judge(documents)
    with site.start() as worker:
        send(worker, riders[20:])
        wait_for(lambda: len(server.calls) == 16)
        worker.send_signal(signal.SIGSTOP)
        stopped.set()
        time.sleep(10)
        worker.send_signal(signal.SIGCONT)
        assert list(answers(worker.communicate()[0]).values()) == ["approved"] * 16

record = site.record("passport")
assert (record["passed"], record["delay"]) == ("36", delay), (record, delay)
