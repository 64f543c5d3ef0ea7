#!/usr/bin/env python3
# Checks that the built program, $PROGRAM, sends a trade down a real pipe while its input is silent.
import os
import signal
import subprocess

signal.alarm(60)  # A trade that's kept back leaves a read below waiting, and this then fails it.

STEPS = [
    ("1 0 snapshot end\n2 0 trade 10 2 end\n", "live\ntrade 2 0 10 2\npublish 2 0\n"),
    # Half of the next line doesn't hold it up.
    ("3 0 trade 10 3 end\r\n4 0 add 1 b", "trade 3 0 10 3\npublish 3 0\n"),
    ("uy 10 5 end\n5 0 fill 1 10 1 end\n", "trade 5 0 10 1\nbid 10 4\npublish 5 0\n"),
]

with subprocess.Popen(
    [os.environ["PROGRAM"], "--prompt-trades"],
    stdin=subprocess.PIPE, stdout=subprocess.PIPE, text=True,
) as tool:
    for lines, expected in STEPS:
        tool.stdin.write(lines)
        tool.stdin.flush()
        assert tool.stdout.read(len(expected)) == expected
    tool.stdin.close()
    assert tool.stdout.read() == "" and tool.wait() == 0
