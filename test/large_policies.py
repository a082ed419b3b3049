#!/usr/bin/env python3
# Times the built program, $PROGRAM, on bursts under policies with as many checks as it will search.
import itertools
import resource
import sys

sys.dont_write_bytecode = True
from harness import Services, Site, application, check, names, plain_policy

CHECKS = "abcdefghij"
RIDERS = 500
MOST_CPU_SECONDS = 6  # It takes about one, and a search for each rider can take fifteen.


def cpu_seconds():
    return resource.getrusage(resource.RUSAGE_CHILDREN).ru_utime


def expect_a_quick_burst(requirements, promise):
    with Services() as server:
        checks = {name: check(server.origin, [name], 10 + 7 * n) for n, name in enumerate(CHECKS)}
        site = Site(plain_policy(checks, requirements, promise))
        before = cpu_seconds()
        output = site.run(application(name, "bicycle", dict.fromkeys(CHECKS, "good")) for name in names(RIDERS))
        spent = cpu_seconds() - before

    assert output.count('"approved"') == RIDERS
    assert spent < MOST_CPU_SECONDS, f"{spent:.0f} s of CPU for {requirements}, promised in {promise} s"


# An alternative has a letter for each of its checks.
all_of = [[name] for name in CHECKS]
overlapping = [["ab", "cb", "d"], ["ce", "fg", "ah"], ["ei", "gj", "dh"]]
two_of_each_five = [list(itertools.combinations(five, 2)) for five in (CHECKS[:5], CHECKS[5:])]

# Ten timeouts don't fit in a minute, so that promise has each rider's start times searched too.
for requirements, promise in itertools.product([overlapping, two_of_each_five, all_of], [3600, 60]):
    expect_a_quick_burst(requirements, promise)
