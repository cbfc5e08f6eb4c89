#!/usr/bin/env python3
"""Reviews 3,000 neighborhoods in 100 districts in the built program, and checks what it saves."""
import csv
import random

from driver import review

AREAS, DISTRICTS, MODES = 3000, 100, 8

# The districts take turns, so that none has its rows together. Two thirds of the rows have three
# small counts, which protect each other. The first row has only one, which its total gives away.
random.seed(1)
counts = [[random.randint(5, 400) for _ in range(MODES)] for _ in range(AREAS)]
for row in counts[AREAS // 3 :]:
    row[-3:] = [random.randint(1, 4) for _ in range(3)]
counts[0][0] = 2
with open("areas.csv", "w", newline="") as file:
    writer = csv.writer(file)
    writer.writerow(["District", "Area"] + [f"Mode {mode}" for mode in range(MODES)])
    writer.writerows([f"D{area % DISTRICTS}", f"Area {area}"] + row for area, row in enumerate(counts))

options = ["--districts", "--out", "by-district.csv", "--private", "district-review"]
with review(["areas.csv"] + options) as press:
    press("", "given away")
    press("e", "refused")
    press("m\x1b[C\x1b[C\rOne board\r", "Saved")
    press("\rIt costs least\r", "Ready")
    press("ey", "Exported")


def with_total(row):
    return row + [sum(row)]


def sums(areas):
    return with_total([sum(counts[area][mode] for area in areas) for mode in range(MODES)])


members = {f"D{first}": list(range(first, AREAS, DISTRICTS)) for first in range(DISTRICTS)}
members = {"D0 & D1": members.pop("D0") + members.pop("D1"), **members}
expected = []
for name, areas in members.items():
    expected += [(name, f"Area {area}", with_total(counts[area])) for area in areas]
    expected.append((name, "Total", sums(areas)))
expected.append(("Total", "Total", sums(range(AREAS))))

with open("by-district.csv", newline="") as file:
    _, *lines = csv.reader(file)
assert len(lines) == len(expected)
for (district, area, true_row), line in zip(expected, lines):
    assert line[:2] == [district, area] and len(line) == MODES + 3 and line[-1] == str(true_row[-1])
    assert line.count("x") != 1
    for count, cell in zip(true_row, line[2:]):
        assert cell == "x" or (cell == str(count) and not 1 <= count <= 4)

# No subtotal leaves a lone hidden cell above it.
for name in members:
    for column in zip(*(line[2:] for line in lines if line[0] == name)):
        assert column.count("x") != 1
