#!/usr/bin/env python3
# Checks that the built program, $PROGRAM, writes what's due however much input is ready.
#
# The program is given a full pipe, so it stalls at its first write, and the CPU time that it has
# used by then is the delay. Unlike the time on a clock, that hardly depends on the machine's load.
import contextlib
import os
import subprocess
import time

from sources import SOURCES

LIMIT_MS = 10


class Tool(subprocess.Popen):
    def __init__(self, arguments, stdin):
        self.reading, self.writing = os.pipe()
        command = [os.environ["PROGRAM"], *arguments.split()]
        self.fill_output()
        super().__init__(command, stdin=stdin, stdout=self.writing, bufsize=0)

    def __exit__(self, *failure):
        self.kill()
        super().__exit__(*failure)

    def fill_output(self):
        filler = os.open(f"/proc/self/fd/{self.writing}", os.O_WRONLY | os.O_NONBLOCK)
        with contextlib.suppress(BlockingIOError):
            while True:
                os.write(filler, bytes(4096))
        os.close(filler)

    def fact(self, name, field):
        with open(f"/proc/{self.pid}/{name}") as file:
            return file.read().split()[field]

    def cpu_ms_once_stalled(self):
        for _ in range(1200):
            nanos = self.fact("schedstat", 0)
            time.sleep(0.05)
            if self.fact("stat", 2) == "S" and self.fact("schedstat", 0) == nanos:
                return int(nanos) / 1e6
        raise AssertionError("the program never stalled")


def expect_prompt(name, delay_ms):
    print(f"{name}: {delay_ms:.1f} ms")
    assert delay_ms < LIMIT_MS, f"{name}: the output was {delay_ms:.0f} ms late"


def lines(first, count, body):
    return "".join(f"{n} {n} {body(n)}\n" for n in range(first, first + count))


def churn(number):
    """These never touch the best level."""
    return "cancel 0 end" if number % 2 else "add 0 buy -1 1 end"


def startup_ms():
    with Tool("", subprocess.PIPE) as tool:
        return tool.cpu_ms_once_stalled()


TRADE = "1 0 snapshot more\n2 0 add 1 buy 100 10 end\n3 5 fill 1 100 4 end\n"


def busy_input():
    """What's due is followed by a million lines, or by a single huge one."""
    startup = startup_ms()
    for rest in [lines(4, 1_000_000, churn), "#" * 100_000_000]:
        for kind, opening, options in [
            ("a trade", TRADE, "--prompt-trades"),
            ("a slice", "2 0 snapshot end\n3 1000 heartbeat end\n", "--slice 1us"),
            ("a stale line", "3 0 heartbeat end\n", ""),
        ]:
            with open("feed", "w") as feed:
                feed.write(opening + rest)
            for source in SOURCES:
                arguments = f"{source.argument} --depth 1 {options}"
                with source.stdin() as stdin, Tool(arguments, stdin) as tool:
                    expect_prompt(f"{kind} from {source}", tool.cpu_ms_once_stalled() - startup)


def slow_lines():
    """A burst makes output due, and goes on with lines that take a long time."""
    size = 500_000
    after = size + 2
    orders = "1 1 snapshot more\n" + lines(2, size, lambda n: f"add {n} buy {n % 50_000} 1 more")
    trade = lambda _: "trade 1 1 end"
    for name, options, setup, burst in [
        (
            "a deep view", "--depth 50000 --slice 0s",
            orders + f"{after} 0 heartbeat end\n{after + 1} 0 heartbeat end\n",
            lines(after + 2, 2, trade) + lines(after + 4, 1000, churn),
        ),
        (
            "a huge event", "--slice 1s",
            "0 0 snapshot end\n" + orders,
            f"{after} 1000000000 heartbeat more\n{after + 1} 1000000000 heartbeat end\n",
        ),
        (
            "waiting messages", "--prompt-trades --wait 1h --max-waiting 1000000",
            "1 0 snapshot end\n" + lines(5, size, trade),
            lines(2, 3, trade),
        ),
        (
            "held trades", "--prompt-trades",
            lines(1, size, trade),
            f"{after} 0 heartbeat end\n{after + 2} 0 heartbeat end\n{after + 3} 0 snapshot end\n",
        ),
    ]:
        with Tool(options, subprocess.PIPE) as tool:
            with subprocess.Popen(["cat"], stdin=tool.reading, stdout=subprocess.DEVNULL) as reader:
                try:
                    tool.stdin.write(setup.encode())
                    before = tool.cpu_ms_once_stalled()
                finally:
                    reader.kill()
            tool.fill_output()
            tool.stdin.write(burst.encode())
            expect_prompt(name, tool.cpu_ms_once_stalled() - before)


busy_input()
slow_lines()
