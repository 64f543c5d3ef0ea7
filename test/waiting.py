#!/usr/bin/env python3
# Tries --wait in the built program, $PROGRAM, on large feeds and on an input that fails.
import os
import random
import socket
import subprocess
import time

SIZE = 1_000_000


def line(number):
    body = ["fill {0} {1} 1", "add {0} buy {1} 1"][number % 2] if number else "snapshot"
    order = (number + 1) // 2
    return f"{number} {number * 20_000} {body.format(order, order % 50)} end\n"


LINES = [line(number) for number in range(SIZE + 2)]


def run(name, numbers, *options):
    feed = "".join(LINES[number] for number in numbers)
    started = time.monotonic()
    result = subprocess.run(
        [os.environ["PROGRAM"], *options],
        input=feed, capture_output=True, text=True, check=True, timeout=60,
    )
    print(f"{name}: {time.monotonic() - started:.2f} s")
    return result


def a_million_wait(expected):
    rising = list(range(2, SIZE + 2))
    shuffled = random.Random(1).sample(rising, SIZE)
    for name, early in [("rising", rising), ("falling", rising[::-1]), ("shuffled", shuffled)]:
        result = run(name, [0, *early, 1], "--wait", "1h", "--max-waiting", str(SIZE))
        assert result.stdout == expected, "the order of arrival changed the output"


def merged_lines(expected):
    """B runs 2 ms behind A. Each loses 1 message in 1,000, but never the same one."""
    line_a = [(number, number) for number in range(SIZE + 2) if number % 1000 != 300]
    line_b = [(number + 100, number) for number in range(SIZE + 2) if number % 1000 != 350]
    result = run("A and B", [number for _, number in sorted(line_a + line_b)], "--wait", "5ms")
    assert result.stdout == expected, "merging the lines changed the output"
    assert result.stderr.endswith(f"late messages put back in order: {SIZE // 1000}\n")


def default_limit():
    for count, gaps in [(100_000, 0), (100_001, 1)]:
        result = run(f"{count} early", [0, *range(2, count + 2), 1], "--wait", "1h")
        assert result.stdout.count("gap") == gaps


def failed_input():
    """A socket that's closed with bytes unread makes its peer's last read fail."""
    ours, theirs = socket.socketpair()
    theirs.sendall(b"unread")
    ours.sendall(b"1 0 snapshot end\n4 0 heartbeat end\n3 0 snapshot more\n")
    ours.close()
    result = subprocess.run(
        [os.environ["PROGRAM"], "--wait", "1s"],
        stdin=theirs, capture_output=True, text=True, timeout=60,
    )
    assert result.returncode == 2, result
    assert result.stdout == "live\npublish 1 0\nstale 3 0 gap\nlive\npublish 4 0\n", result
    assert result.stderr.endswith("late messages put back in order: 1\n"), result


in_order = run("in order", range(SIZE + 2)).stdout
assert in_order.count("trade") == SIZE // 2 and "stale" not in in_order
a_million_wait(in_order)
merged_lines(in_order)
default_limit()
failed_input()
