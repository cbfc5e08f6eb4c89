#!/usr/bin/env python3
"""Times each step of a review of 500 zones in small districts, in the built program."""
import csv
import re

from driver import review

ZONES = 500

# A step takes about a second. This leaves room for a slow and busy machine.
SECONDS_FOR_A_STEP = 15


def review_by_district(counts, rows_in_district):
    name = f"by-{rows_in_district}"
    with open(f"{name}.csv", "w", newline="") as file:
        writer = csv.writer(file)
        writer.writerow(["D", "N"] + [f"C{column}" for column in range(ZONES)])
        writer.writerows([f"D{i // rows_in_district}", f"Z{i}"] + row for i, row in enumerate(counts))

    options = ["--districts", "--out", f"{name}-public.csv", "--private", name]
    return review([f"{name}.csv"] + options, SECONDS_FOR_A_STEP)


counts = [
    [(7 * i * i + 11 * j * j + 13 * i * j) % 401 // (1 + abs(i - j)) for j in range(ZONES)]
    for i in range(ZONES)
]
with review_by_district(counts, 3) as press:
    press("", re.compile(r"7334 given away.*Z0 / C15 is .*│ +7 .*│ +19 .*│ +29 ", re.DOTALL))
    press("\rIt costs least\r", "7333 given away")
    press("m", "7333 now")

    # The reason dialog can't open until the list has moved.
    press("\x1b[B\r", "Merge the rows Z0 and Z2")

# Every step that works the queue out again, whatever the size of a district.
for rows_in_district in [1, 2, 5, 20, ZONES]:
    with review_by_district(counts, rows_in_district) as press:
        press("", "given away")
        press("m", re.compile(r"\d+ now"))
        press("\x1b[B\rAlike\r", "Saved: Merge")
        press("uy", "Taken back")
        press("\x1b[D", "is protected")
