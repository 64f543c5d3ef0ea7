#!/usr/bin/env python3
# Checks that in the built program, $PROGRAM, a deep view costs nothing while no order changes.
import os
import resource
import subprocess

LEVELS = 5000
COUNT = 200_000

SNAPSHOT = [
    "snapshot more",
    *(f"add {n} buy {n} 9 more" for n in range(LEVELS + 1)),
    *(f"add {n} sell {n} 9 more" for n in range(LEVELS + 1, 2 * LEVELS + 1)),
    "heartbeat end",
]


def cpu_seconds(depth, options):
    command = [os.environ["PROGRAM"], "feed", "--depth", str(depth), *options.split()]
    before = resource.getrusage(resource.RUSAGE_CHILDREN)
    subprocess.run(command, stdout=subprocess.DEVNULL, check=True, timeout=120)
    after = resource.getrusage(resource.RUSAGE_CHILDREN)
    return after.ru_utime + after.ru_stime - before.ru_utime - before.ru_stime


def expect_same_cost(name, messages, options):
    with open("feed", "w") as feed:
        feed.writelines(f"{n} {n}000 {message}\n" for n, message in enumerate(SNAPSHOT + messages))
    shallow, deep = cpu_seconds(5, options), cpu_seconds(LEVELS, options)
    report = f"{name}, {options}: {shallow:.2f} s at depth 5, and {deep:.2f} s at {LEVELS}"
    print(report)
    assert deep < 3 * shallow + 0.1, report


expect_same_cost("heartbeats", ["heartbeat end"] * COUNT, "--slice 0s")
