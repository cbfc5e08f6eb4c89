#!/usr/bin/env python3
"""Tries symbolic and hard links on the built program, with a real disk and its real limits."""
import contextlib
import fcntl
import os
import pty
import select
import struct
import subprocess
import tempfile
import termios
from pathlib import Path

SURVEY = ",a,b\nA,10,20\nB,30,45\n"
TOP = os.getcwd()


@contextlib.contextmanager
def review(links, out="public.csv", private="private", survey="survey.csv"):
    """Starts a review in a new folder, after running the shell command `links` there. Yields a
    function that types keys and waits for some text. The survey must never change."""
    os.chdir(tempfile.mkdtemp(dir=TOP))
    Path("survey.csv").write_text(SURVEY)
    subprocess.run(links, shell=True, check=True)
    terminal, child_side = pty.openpty()
    fcntl.ioctl(child_side, termios.TIOCSWINSZ, struct.pack("HHHH", 24, 80, 0, 0))
    command = [os.environ["PROGRAM"], survey, "--out", out, "--private", private]
    program = subprocess.Popen(command, stdin=child_side, stdout=child_side, stderr=child_side)

    def press(keys, expected):
        # Ctrl-L follows the keys, so that the whole screen is drawn and not just what has changed.
        os.write(terminal, keys.encode() + (b"\x0c" if keys else b""))
        output = b""
        while expected.encode() not in output:
            assert select.select([terminal], [], [], 30)[0], f"{links}: no {expected}: {output}"
            output += os.read(terminal, 1 << 16)

    try:
        yield press
    finally:
        program.kill()
        program.wait()
    assert Path("survey.csv").read_text() == SURVEY, links


FOLDER = "mkdir -m 700 private"
for links, out, message in [
    ("ln -s survey.csv public.csv", "public.csv", "survey's own file"),
    ("ln survey.csv public.csv", "public.csv", "survey's own file"),
    ("ln -s . here", "here/survey.csv", "survey's own file"),
    (f"{FOLDER}; ln survey.csv private/record.txt", "public.csv", "survey's own file"),
    (f"{FOLDER}; ln -s ../survey.csv private/decisions.json", "public.csv", "access is denied"),
    (f"{FOLDER}; ln -s ../public.csv private/record.txt", "public.csv", "access is denied"),
    (f"{FOLDER}; ln -s private/table.csv public.csv", "public.csv", "in the private folder"),
    # These lead nowhere until the program has made the private folder.
    ("ln -s private/record.txt public.csv", "public.csv", "in the private folder"),
    ("ln -s private site", "site/record.txt", "in the private folder"),
]:
    with review(links, out) as press:
        press("", message)

# A link that's made while the review is open.
for links, message in [
    ("ln -s survey.csv public.csv", "write over the survey"),
    ("ln survey.csv public.csv", "write over the survey"),
    ("ln -s private/record.txt public.csv", "in the private folder"),
]:
    with review("") as press:
        press("", "Ready")
        subprocess.run(links, shell=True, check=True)
        press("ey", message)
        assert not os.path.exists("private/record.txt"), links

# A link to anywhere else is followed, even if there's no file there yet.
with review("mkdir site; ln -s site/table.csv public.csv") as press:
    press("", "Ready")
    press("ey", "Exported")
    assert Path("site/table.csv").read_text().endswith("Total,40,65,105\n")

# An --out that can't be a file is refused at the start, and no folder is made for it.
MISSING = "is in a folder that doesn't exist"
for links, out, private, why in [
    ("", "sight/public.csv", "private", MISSING),
    ("", "sight/", "private", MISSING),
    ("", "sight/../public.csv", "private", MISSING),
    ("", "survey.csv/public.csv", "private", MISSING),
    ("", "sight/public.csv", "sight/private", MISSING),
    ("ln -s sight/public.csv public.csv", "public.csv", "private", MISSING),
    ("ln -s sight/public.csv public.csv", "public.csv", "sight/private", MISSING),
    ("ln -s sight/public.csv one; ln -s one two", "two", "private", MISSING),
    ("ln -s sight/ public.csv", "public.csv", "private", MISSING),
    ("ln -s sight site", "site/public.csv", "private", MISSING),
    ("mkdir site", "site", "private", "is a folder"),
    ("mkdir site", "site/", "private", "is a folder"),
    ("mkdir site; ln -s site public.csv", "public.csv", "private", "is a folder"),
]:
    with review(links, out, private) as press:
        press("", f"--out {why}: {out}")
        assert not os.path.exists("sight") and not os.path.exists("private/record.txt"), out

# The private folder is still made, with any that it's in.
with review("", private="reviews/trips") as press:
    press("", "Ready")

# It's checked again at each export, and the review stays open for another try.
for links, out, damage, why, repair in [
    ("mkdir site", "site/public.csv", "rmdir site", MISSING, "mkdir site"),
    ("mkdir site; ln -s site/t.csv public.csv", "public.csv", "rmdir site", MISSING, "mkdir site"),
    ("", "public.csv", "mkdir public.csv", "is a folder", "rmdir public.csv"),
    ("", "public.csv", "ln -s sight/t.csv public.csv", MISSING, "rm public.csv"),
]:
    with review(links, out) as press:
        press("", "Ready")
        subprocess.run(damage, shell=True, check=True)
        press("ey", why)
        assert not os.path.exists("private/record.txt"), damage
        subprocess.run(repair, shell=True, check=True)
        press("y", "Exported")
        assert Path(out).read_text().endswith("Total,40,65,105\n")
        assert Path("private/record.txt").read_text().count("==== PRIVATE") == 1, damage

# A real disk may give a new folder the number of one that was just removed.
for change in [
    "mv private old",
    f"rm -r private; {FOLDER}",
    "mv private old; mkdir other; ln -s other private",
    "mv private old; touch private",
]:
    with review("") as press:
        press("", "Ready")
        subprocess.run(change, shell=True, check=True)
        press("ey", "moved or replaced")
        assert not list(Path().glob("*/*")) and not os.path.exists("public.csv"), change

with review("") as press:
    press("", "Ready")
    subprocess.run("mv private old; ln -s old private", shell=True, check=True)
    press("ey", "Exported")
    assert os.path.exists("old/record.txt")

# The survey is read again at each export, wherever its name leads by then.
for links, change, why in [
    ("cp survey.csv in.csv", "sed -i s/20/2/ in.csv", "survey has changed"),
    ("ln -s survey.csv in.csv", "sed s/20/2/ in.csv > new; ln -sf new in.csv", "survey has changed"),
    ("cp survey.csv in.csv", "rm in.csv; mkfifo in.csv", "survey can't be read"),
]:
    with review(links, survey="in.csv") as press:
        press("", "Ready")
        subprocess.run(change, shell=True, check=True)
        press("ey", why)
        assert not os.listdir("private") and not os.path.exists("public.csv"), change
        subprocess.run("rm in.csv; cp survey.csv in.csv", shell=True, check=True)
        press("y", "Exported")

# A pipe isn't read again, whether or not it's still there.
for afterward in ["true", "rm pipe"]:
    with review("mkfifo pipe", survey="pipe") as press:
        subprocess.run(f"cat survey.csv > pipe; {afterward}", shell=True, check=True, timeout=30)
        press("", "Ready")
        press("ey", "Exported")
