#!/usr/bin/env python3
"""Changes the survey's file during a review in the built program, and reads one from a pipe."""
import os

from driver import shell, small_review

# The survey is read again at each export, wherever its name leads by then.
for setup, change, why in [
    ("cp survey.csv in.csv", "sed -i s/20/2/ in.csv", "survey has changed"),
    ("ln -s survey.csv in.csv", "sed s/20/2/ in.csv > new; ln -sf new in.csv", "survey has changed"),
    ("cp survey.csv in.csv", "rm in.csv; mkfifo in.csv", "survey can't be read"),
]:
    with small_review(setup, survey="in.csv") as press:
        press("", "Ready")
        shell(change)
        press("ey", why)
        assert not os.listdir("private") and not os.path.exists("public.csv"), change
        shell("rm in.csv; cp survey.csv in.csv")
        press("y", "Exported")

# A pipe isn't read again, whether or not it's still there.
for afterward in ["true", "rm pipe"]:
    with small_review("mkfifo pipe", survey="pipe") as press:
        shell(f"cat survey.csv > pipe; {afterward}")
        press("", "Ready")
        press("ey", "Exported")
