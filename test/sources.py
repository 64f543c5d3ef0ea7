# The four ways in which the scripts give the program the file named feed.
import contextlib
import subprocess
from typing import NamedTuple


class Source(NamedTuple):
    argument: str
    is_piped: bool

    def __str__(self):
        return f"{'a pipe' if self.is_piped else 'a file'} as {self.argument}"

    @contextlib.contextmanager
    def stdin(self):
        if self.is_piped:
            with subprocess.Popen(["cat", "feed"], stdout=subprocess.PIPE) as cat:
                yield cat.stdout
        else:
            with open("feed") as file:
                yield file


SOURCES = [
    Source("feed", is_piped=False),
    Source("-", is_piped=False),
    Source("-", is_piped=True),
    Source("/dev/stdin", is_piped=True),
]
