#!/usr/bin/env python3
# Checks that in the built program, $PROGRAM, a deep view costs nothing while no order changes.
import os
import resource
import subprocess

LEVELS = 5000
COUNT = 200_000

SNAPSHOT = [
    "snapshot more",
    *(f"add {n} buy {n} 9 more" for n in range(LEVELS + 1)),
    *(f"add {n} sell {n} 9 more" for n in range(LEVELS + 1, 2 * LEVELS + 1)),
    "heartbeat end",
]


def cpu_seconds(depth, options):
    command = [os.environ["PROGRAM"], "feed", "--depth", str(depth), *options.split()]
    before = resource.getrusage(resource.RUSAGE_CHILDREN)
    subprocess.run(command, stdout=subprocess.DEVNULL, check=True, timeout=120)
    after = resource.getrusage(resource.RUSAGE_CHILDREN)
    return after.ru_utime + after.ru_stime - before.ru_utime - before.ru_stime


def expect_same_cost(name, messages, options):
    with open("feed", "w") as feed:
        feed.writelines(f"{n} {n}000 {message}\n" for n, message in enumerate(SNAPSHOT + messages))
    shallow, deep = cpu_seconds(5, options), cpu_seconds(LEVELS, options)
    report = f"{name}, {options}: {shallow:.2f} s at depth 5, and {deep:.2f} s at {LEVELS}"
    print(report)
    assert deep < 3 * shallow + 0.1, report


# Each of these begins a quiet spell. Most leave the view as it was, and so publish nothing.
CHANGES = [
    [],
    ["amend 0 0 8 end"],
    ["amend 7 7 9 end"],
    ["fill 7 7 1 end"],
    ["cancel 8 more", "add 8 buy 8 9 end"],
    ["cancel 99999 end", *SNAPSHOT],
    SNAPSHOT,
]

for name, event in [
    ("heartbeats", ["heartbeat end"]),
    ("trades", ["trade 7 1 end"]),
    ("both in one event", ["trade 7 1 more", "heartbeat end"]),
]:
    spell = event * (COUNT // len(CHANGES))
    messages = [message for change in CHANGES for message in change + spell]
    for options in ["--slice 0s", "--slice 1us", "--prompt-trades", "--slice 0s --wait 1ms"]:
        expect_same_cost(name, messages, options)
