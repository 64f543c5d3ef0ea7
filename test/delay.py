#!/usr/bin/env python3
# Checks that the built program, $PROGRAM, writes what's due however much input is ready.
#
# The program is given a full pipe, so it stalls at its first write, and the CPU time that it has
# used by then is the delay. Unlike the time on a clock, that hardly depends on the machine's load.
import contextlib
import os
import subprocess
import time

LIMIT_MS = 10


class Tool(subprocess.Popen):
    def __init__(self, arguments, stdin):
        self.reading, self.writing = os.pipe()
        command = [os.environ["PROGRAM"], *arguments.split()]
        self.fill_output()
        super().__init__(command, stdin=stdin, stdout=self.writing, bufsize=0)

    def __exit__(self, *failure):
        self.kill()
        super().__exit__(*failure)

    def fill_output(self):
        filler = os.open(f"/proc/self/fd/{self.writing}", os.O_WRONLY | os.O_NONBLOCK)
        with contextlib.suppress(BlockingIOError):
            while True:
                os.write(filler, bytes(4096))
        os.close(filler)

    def fact(self, name, field):
        with open(f"/proc/{self.pid}/{name}") as file:
            return file.read().split()[field]

    def cpu_ms_once_stalled(self):
        for _ in range(1200):
            nanos = self.fact("schedstat", 0)
            time.sleep(0.05)
            if self.fact("stat", 2) == "S" and self.fact("schedstat", 0) == nanos:
                return int(nanos) / 1e6
        raise AssertionError("the program never stalled")


def expect_prompt(name, delay_ms):
    print(f"{name}: {delay_ms:.1f} ms")
    assert delay_ms < LIMIT_MS, f"{name}: the output was {delay_ms:.0f} ms late"


def lines(first, count, body):
    return "".join(f"{n} {n} {body(n)}\n" for n in range(first, first + count))


def churn(number):
    """These never touch the best level."""
    return "cancel 0 end" if number % 2 else "add 0 buy -1 1 end"


def startup_ms():
    with Tool("", subprocess.PIPE) as tool:
        return tool.cpu_ms_once_stalled()


TRADE = "1 0 snapshot more\n2 0 add 1 buy 100 10 end\n3 5 fill 1 100 4 end\n"


def busy_file():
    with open("feed", "w") as feed:
        feed.write(TRADE + lines(4, 1_000_000, churn))
    with Tool("feed --prompt-trades --depth 1", subprocess.DEVNULL) as tool:
        expect_prompt("a trade", tool.cpu_ms_once_stalled() - startup_ms())


busy_file()
