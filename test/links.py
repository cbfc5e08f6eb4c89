#!/usr/bin/env python3
"""Tries symbolic and hard links on the built program, with a real disk and its real limits."""
import os
from pathlib import Path

from driver import shell, small_review

FOLDER = "mkdir -m 700 private"

# A link that's there at the start.
for links, out, message in [
    ("ln -s survey.csv public.csv", "public.csv", "survey's own file"),
    ("ln survey.csv public.csv", "public.csv", "survey's own file"),
    ("ln -s . here", "here/survey.csv", "survey's own file"),
    (f"{FOLDER}; ln survey.csv private/record.txt", "public.csv", "survey's own file"),
    (f"{FOLDER}; ln -s ../survey.csv private/decisions.json", "public.csv", "access is denied"),
    (f"{FOLDER}; ln -s ../public.csv private/record.txt", "public.csv", "access is denied"),
    (f"{FOLDER}; ln -s private/table.csv public.csv", "public.csv", "in the private folder"),
    # These lead nowhere until the program has made the private folder.
    ("ln -s private/record.txt public.csv", "public.csv", "in the private folder"),
    ("ln -s private site", "site/record.txt", "in the private folder"),
]:
    with small_review(links, out) as press:
        press("", message)

# A link that's made while the review is open.
for links, message in [
    ("ln -s survey.csv public.csv", "write over the survey"),
    ("ln survey.csv public.csv", "write over the survey"),
    ("ln -s private/record.txt public.csv", "in the private folder"),
]:
    with small_review() as press:
        press("", "Ready")
        shell(links)
        press("ey", message)
        assert not os.path.exists("private/record.txt"), links

# A link to anywhere else is followed, even if there's no file there yet.
with small_review("mkdir site; ln -s site/table.csv public.csv") as press:
    press("", "Ready")
    press("ey", "Exported")
    assert Path("site/table.csv").read_text().endswith("Total,40,65,105\n")
