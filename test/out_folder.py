#!/usr/bin/env python3
"""Gives the built program an --out that's a folder or is in a missing one, on a real disk."""
import os
from pathlib import Path

from driver import shell, small_review

# An --out that can't be a file is refused at the start, and no folder is made for it.
MISSING = "is in a folder that doesn't exist"
for setup, out, private, why in [
    ("", "sight/public.csv", "private", MISSING),
    ("", "sight/", "private", MISSING),
    ("", "sight/../public.csv", "private", MISSING),
    ("", "survey.csv/public.csv", "private", MISSING),
    ("", "sight/public.csv", "sight/private", MISSING),
    ("ln -s sight/public.csv public.csv", "public.csv", "private", MISSING),
    ("ln -s sight/public.csv public.csv", "public.csv", "sight/private", MISSING),
    ("ln -s sight/public.csv one; ln -s one two", "two", "private", MISSING),
    ("ln -s sight/ public.csv", "public.csv", "private", MISSING),
    ("ln -s sight site", "site/public.csv", "private", MISSING),
    ("mkdir site", "site", "private", "is a folder"),
    ("mkdir site", "site/", "private", "is a folder"),
    ("mkdir site; ln -s site public.csv", "public.csv", "private", "is a folder"),
]:
    with small_review(setup, out, private) as press:
        press("", f"--out {why}: {out}")
        assert not os.path.exists("sight") and not os.path.exists("private/record.txt"), out

# The private folder is still made, with any that it's in.
with small_review(private="reviews/trips") as press:
    press("", "Ready")

# --out is checked again at each export, and the review stays open for another try.
for setup, out, damage, why, repair in [
    ("mkdir site", "site/public.csv", "rmdir site", MISSING, "mkdir site"),
    ("mkdir site; ln -s site/t.csv public.csv", "public.csv", "rmdir site", MISSING, "mkdir site"),
    ("", "public.csv", "mkdir public.csv", "is a folder", "rmdir public.csv"),
    ("", "public.csv", "ln -s sight/t.csv public.csv", MISSING, "rm public.csv"),
]:
    with small_review(setup, out) as press:
        press("", "Ready")
        shell(damage)
        press("ey", why)
        assert not os.path.exists("private/record.txt"), damage
        shell(repair)
        press("y", "Exported")
        assert Path(out).read_text().endswith("Total,40,65,105\n")
        assert Path("private/record.txt").read_text().count("==== PRIVATE") == 1, damage
