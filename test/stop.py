#!/usr/bin/env python3
# Stops the built program, $PROGRAM, with real signals, whatever its input and its reader are doing.
import os
import select
import subprocess
import time
from signal import SIGCONT, SIGHUP, SIGINT, SIGPIPE, SIGSTOP, SIGTERM
from subprocess import PIPE

from sources import SOURCES

PROGRAM = os.environ["PROGRAM"]


def trades(count):
    """The snapshot comes with a copy, so that a warning is owed wherever the tool stops."""
    opening = b"0 0 snapshot end\n" * 2
    return [opening] + [b"%d %d trade 10 1 end\n" % (n, n) for n in range(1, count + 1)]


def start(*arguments, stdin=PIPE, stdout=PIPE):
    # A background job ignores SIGINT, and nohup SIGHUP, and the program would inherit that.
    command = ["env", "--default-signal", PROGRAM, *arguments]
    return subprocess.Popen(command, stdin=stdin, stdout=stdout, stderr=PIPE, bufsize=0)


def await_output(tool):
    assert select.select([tool.stdout], [], [], 60)[0], "nothing was output"


def expect_as_if_ended(tool, signal, lines, *arguments):
    """The tool may have stopped after any of the lines. Returns how many it handled."""
    out, err = tool.communicate(timeout=60)
    assert tool.returncode == -signal, (tool.returncode, err)
    count = 1 + out.count(b"trade")
    handled = b"".join(lines[:count])
    ended = subprocess.run([PROGRAM, *arguments], input=handled, capture_output=True)
    assert (out, err) == (ended.stdout, ended.stderr), (out[-60:], err)
    return count


def silent_input():
    """The last line is only half there, though it looks whole, and the last slice is open."""
    lines = trades(1001)
    os.mkfifo("fifo")
    for name in ["-", "/dev/stdin", "fifo"]:
        for does_writer_die in [False, True]:
            tool = start(name, "--slice", "1us")
            writer = open(name, "wb", buffering=0) if name == "fifo" else tool.stdin
            tool.stdin = None  # Otherwise `communicate` would close it.
            with writer:
                writer.write(b"".join(lines)[:-1])
                await_output(tool)
                if does_writer_die:
                    # Ctrl-C stops a whole pipeline, so the input ends just as the signal comes.
                    tool.send_signal(SIGSTOP)
                    tool.send_signal(SIGINT)
                    writer.close()
                    tool.send_signal(SIGCONT)
                else:
                    tool.send_signal(SIGINT)
                assert expect_as_if_ended(tool, SIGINT, lines, "--slice", "1us") == len(lines) - 1


def busy_input():
    lines = trades(1_000_000)
    with open("feed", "wb") as feed:
        feed.writelines(lines)
    for signal in [SIGINT, SIGTERM, SIGHUP]:
        for source in SOURCES:
            with source.stdin() as stdin:
                tool = start(source.argument, "--slice", "10us", stdin=stdin)
                await_output(tool)
                tool.send_signal(signal)
                assert expect_as_if_ended(tool, signal, lines, "--slice", "10us") < len(lines)


def stopped_in_mid_publication(lines, signal):
    tool = start()
    tool.stdin.write(b"".join(lines))
    tool.stdin.close()
    tool.stdin = None
    await_output(tool)
    tool.send_signal(signal)
    return tool


def slow_reader():
    lines = trades(300_000)
    tool = stopped_in_mid_publication(lines, SIGTERM)
    time.sleep(3)
    assert expect_as_if_ended(tool, SIGTERM, lines) == len(lines)

    tool = stopped_in_mid_publication(lines, SIGTERM)
    stopped = time.monotonic()
    assert tool.wait(timeout=8) == -SIGTERM and time.monotonic() - stopped > 4.5

    tool = stopped_in_mid_publication(lines, SIGINT)
    time.sleep(1)
    assert tool.poll() is None
    tool.send_signal(SIGINT)
    assert tool.wait(timeout=3) == -SIGINT


def closed_reader():
    """This isn't a request to stop, and brings no warning."""
    reading, writing = os.pipe()
    os.close(reading)
    for slice_length in ["0s", "1s"]:
        tool = start("--slice", slice_length, stdout=writing)
        _, err = tool.communicate(b"1 0 snapshot end\n2 0 trade 10 1 more\n", timeout=60)
        assert (tool.returncode, err) == (-SIGPIPE, b""), (tool.returncode, err)


silent_input()
busy_input()
slow_reader()
closed_reader()
