#!/usr/bin/env python3
"""Moves or replaces the private folder while the built program is using it, on a real disk."""
import os
from pathlib import Path

from driver import shell, small_review

# A real disk may give a new folder the number of one that was just removed.
for change in [
    "mv private old",
    "rm -r private; mkdir -m 700 private",
    "mv private old; mkdir other; ln -s other private",
    "mv private old; touch private",
]:
    with small_review() as press:
        press("", "Ready")
        shell(change)
        press("ey", "moved or replaced")
        assert not list(Path().glob("*/*")) and not os.path.exists("public.csv"), change

# A link to the run's own folder will do.
with small_review() as press:
    press("", "Ready")
    shell("mv private old; ln -s old private")
    press("ey", "Exported")
    assert os.path.exists("old/record.txt")
