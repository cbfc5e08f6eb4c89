#!/usr/bin/env python3
"""Reviews a table of trips between 500 zones in the built program, and checks what it saves."""
import csv
import os
import random

from driver import review

ZONES = 500

# Trips thin out with distance, so tens of thousands of the counts are small. The first row has only
# one, which its total gives away.
random.seed(1)
counts = [
    [int(random.expovariate(1) * 200 / (1 + abs(row - column))) for column in range(ZONES)]
    for row in range(ZONES)
]
counts[0] = [2] + [50] * (ZONES - 1)
with open("zones.csv", "w", newline="") as file:
    writer = csv.writer(file)
    writer.writerow(["From"] + [f"Trips that end in zone {zone}" for zone in range(ZONES)])
    writer.writerows([f"Block Group 1 of Census Tract {zone}"] + row for zone, row in enumerate(counts))

arguments = ["zones.csv", "--out", "public.csv", "--private", "private"]
with review(arguments) as press:
    press("", "given away")
    press("e", "refused")
    assert not os.path.exists("public.csv")
    press("\rIt costs least\r", "Ready")
    press("ey", "Exported")

with open("public.csv", newline="") as file:
    header, *lines = csv.reader(file)
assert header[1:-1] == [f"Trips that end in zone {zone}" for zone in range(ZONES)]
assert [row[0] for row in lines[:-1]] == [f"Block Group 1 of Census Tract {z}" for z in range(ZONES)]
published = [row[1:] for row in lines]
assert len(published) == ZONES + 1
assert published[-1] == [str(sum(column)) for column in zip(*counts)] + [str(sum(map(sum, counts)))]
for true_row, row in zip(counts, published):
    assert len(row) == ZONES + 1 and row[-1] == str(sum(true_row))
    assert row.count("x") != 1
    for count, cell in zip(true_row, row):
        assert cell == "x" or (cell == str(count) and not 1 <= count <= 4)

for path in ["private", "private/decisions.json", "private/record.txt"]:
    assert os.stat(path).st_mode & 0o077 == 0, f"others can read {path}"

# The same review again, with the share of one zone. The totals are near 2,000, where some shares
# leave a count in doubt and some don't.
with review(arguments + ["--share", "Trips that end in zone 250"]) as press:
    press("", "Ready")
    press("v", "%")
    press("vey", "Exported")


def share(part, total):
    return "%d.%d" % divmod((2000 * part + total) // (2 * total), 10)


with open("public.csv", newline="") as file:
    _, *with_shares = csv.reader(file)
assert [line[:-1] for line in with_shares] == lines
assert with_shares[-1][-1] == share(sum(row[250] for row in counts), sum(map(sum, counts)))
for true_row, line in zip(counts, with_shares):
    count, total = true_row[250], sum(true_row)
    is_exact = share(count - 1, total) != share(count, total) != share(count + 1, total)
    assert line[-1] == ("x" if 1 <= count <= 4 and is_exact else share(count, total))
