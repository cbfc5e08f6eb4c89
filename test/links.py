#!/usr/bin/env python3
"""Tries symbolic and hard links on the built program, with a real disk and its real limits."""
import contextlib
import fcntl
import os
import pty
import select
import struct
import subprocess
import tempfile
import termios
from pathlib import Path

SURVEY = ",a,b\nA,10,20\nB,30,45\n"
TOP = os.getcwd()


@contextlib.contextmanager
def review(links, out="public.csv"):
    """Starts a review in a new folder, after running the shell command `links` there. Yields a
    function that types keys and waits for some text. The survey must never change."""
    os.chdir(tempfile.mkdtemp(dir=TOP))
    Path("survey.csv").write_text(SURVEY)
    subprocess.run(links, shell=True, check=True)
    terminal, child_side = pty.openpty()
    fcntl.ioctl(child_side, termios.TIOCSWINSZ, struct.pack("HHHH", 24, 80, 0, 0))
    command = [os.environ["PROGRAM"], "survey.csv", "--out", out, "--private", "private"]
    program = subprocess.Popen(command, stdin=child_side, stdout=child_side, stderr=child_side)

    def press(keys, expected):
        # Ctrl-L follows the keys, so that the whole screen is drawn and not just what has changed.
        os.write(terminal, keys.encode() + (b"\x0c" if keys else b""))
        output = b""
        while expected.encode() not in output:
            assert select.select([terminal], [], [], 30)[0], f"{links}: no {expected}: {output}"
            output += os.read(terminal, 1 << 16)

    try:
        yield press
    finally:
        program.kill()
        program.wait()
    assert Path("survey.csv").read_text() == SURVEY, links


FOLDER = "mkdir -m 700 private"
for links, out, message in [
    ("ln -s survey.csv public.csv", "public.csv", "survey's own file"),
    ("ln survey.csv public.csv", "public.csv", "survey's own file"),
    ("ln -s . here", "here/survey.csv", "survey's own file"),
    (f"{FOLDER}; ln survey.csv private/record.txt", "public.csv", "survey's own file"),
    (f"{FOLDER}; ln -s ../survey.csv private/decisions.json", "public.csv", "access is denied"),
    (f"{FOLDER}; ln -s ../public.csv private/record.txt", "public.csv", "access is denied"),
    (f"{FOLDER}; ln -s private/table.csv public.csv", "public.csv", "in the private folder"),
    # These lead nowhere until the program has made the private folder.
    ("ln -s private/record.txt public.csv", "public.csv", "in the private folder"),
    ("ln -s private site", "site/record.txt", "in the private folder"),
]:
    with review(links, out) as press:
        press("", message)

# A link that's made while the review is open.
for links, message in [
    ("ln -s survey.csv public.csv", "write over the survey"),
    ("ln survey.csv public.csv", "write over the survey"),
    ("ln -s private/record.txt public.csv", "in the private folder"),
]:
    with review("") as press:
        press("", "Ready")
        subprocess.run(links, shell=True, check=True)
        press("ey", message)
        assert not os.path.exists("private/record.txt"), links

# A link to anywhere else is followed, even if there's no file there yet.
with review("mkdir site; ln -s site/table.csv public.csv") as press:
    press("", "Ready")
    press("ey", "Exported")
    assert Path("site/table.csv").read_text().endswith("Total,40,65,105\n")
