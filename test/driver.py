"""Runs the built program on a terminal of its own, for the scripts beside this file."""
import contextlib
import fcntl
import os
import pty
import re
import select
import struct
import subprocess
import tempfile
import termios
import time
from pathlib import Path

TOP = os.getcwd()
SMALL_SURVEY = ",a,b\nA,10,20\nB,30,45\n"
ESCAPES = re.compile(rb"\x1b\[[?\d;]*\w")


@contextlib.contextmanager
def review(arguments, seconds_for_a_step=30):
    """Starts the program at 80 by 24. Yields a function that types keys, and then waits for the
    screen to show a text, or to match a compiled pattern."""
    terminal, child_side = pty.openpty()
    fcntl.ioctl(child_side, termios.TIOCSWINSZ, struct.pack("HHHH", 24, 80, 0, 0))
    command = [os.environ["PROGRAM"]] + arguments
    program = subprocess.Popen(command, stdin=child_side, stdout=child_side, stderr=child_side)

    def press(keys, expected):
        # Ctrl-L follows the keys, so that the whole screen is drawn and not just what has changed.
        os.write(terminal, keys.encode() + (b"\x0c" if keys else b""))
        pattern = re.compile(re.escape(expected)) if isinstance(expected, str) else expected
        deadline, output = time.monotonic() + seconds_for_a_step, b""
        while not pattern.search(ESCAPES.sub(b"", output).decode(errors="replace")):
            is_ready = select.select([terminal], [], [], max(deadline - time.monotonic(), 0))[0]
            assert is_ready, f"{arguments}: it didn't show {expected} in time: {output}"
            output += os.read(terminal, 1 << 16)

    try:
        yield press
    finally:
        program.kill()
        program.wait()
        os.close(terminal)
        os.close(child_side)


def shell(command):
    subprocess.run(command, shell=True, check=True, timeout=30)


@contextlib.contextmanager
def small_review(setup="", out="public.csv", private="private", survey="survey.csv"):
    """As `review`, in a new folder that has a survey.csv with no small count, once the shell command
    `setup` has been run there. That file must never change."""
    os.chdir(tempfile.mkdtemp(dir=TOP))
    Path("survey.csv").write_text(SMALL_SURVEY)
    shell(setup)
    try:
        with review([survey, "--out", out, "--private", private]) as press:
            yield press
        assert Path("survey.csv").read_text() == SMALL_SURVEY, "the survey was changed"
    except AssertionError as error:
        raise AssertionError(f"with the setup {setup!r}") from error
