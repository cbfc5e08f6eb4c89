#!/usr/bin/env python3
"""Times each step of a review of 500 zones in small districts, in the built program."""
import csv
import fcntl
import os
import pty
import re
import select
import struct
import subprocess
import termios
import time

ZONES = 500

# A step takes about a second. This leaves room for a slow and busy machine.
SECONDS_FOR_A_STEP = 15


class Review:
    def __init__(self, counts, rows_in_district):
        self.name = f"by-{rows_in_district}"
        with open(f"{self.name}.csv", "w", newline="") as file:
            writer = csv.writer(file)
            writer.writerow(["D", "N"] + [f"C{column}" for column in range(ZONES)])
            writer.writerows([f"D{i // rows_in_district}", f"Z{i}"] + row for i, row in enumerate(counts))

        self.terminal, child_side = pty.openpty()
        fcntl.ioctl(child_side, termios.TIOCSWINSZ, struct.pack("HHHH", 24, 80, 0, 0))
        options = ["--districts", "--out", f"{self.name}-public.csv", "--private", self.name]
        command = [os.environ["PROGRAM"], f"{self.name}.csv"] + options
        self.program = subprocess.Popen(command, stdin=child_side, stdout=child_side, stderr=child_side)

    def __enter__(self):
        return self

    def __exit__(self, *_):
        self.program.kill()
        self.program.wait()

    def press(self, keys, expected):
        """Waits for a pattern. Ctrl-L follows the keys, so that the whole screen is drawn."""
        os.write(self.terminal, keys.encode() + (b"\x0c" if keys else b""))
        deadline, output = time.monotonic() + SECONDS_FOR_A_STEP, b""
        while not re.search(expected.encode(), re.sub(rb"\x1b\[[?\d;]*\w", b"", output), re.DOTALL):
            is_ready = select.select([self.terminal], [], [], max(deadline - time.monotonic(), 0))[0]
            assert is_ready, f"{self.name}: it didn't show {expected} in time: {output}"
            output += os.read(self.terminal, 1 << 16)


counts = [
    [(7 * i * i + 11 * j * j + 13 * i * j) % 401 // (1 + abs(i - j)) for j in range(ZONES)]
    for i in range(ZONES)
]
with Review(counts, 3) as review:
    review.press("", r"7334 given away.*Z0 / C15 is .*│ +7 .*│ +19 .*│ +29 ")
    review.press("\rIt costs least\r", "7333 given away")
    review.press("m", "7333 now")

    # The reason dialog can't open until the list has moved.
    review.press("\x1b[B\r", "Merge the rows Z0 and Z2")

# Every step that works the queue out again, whatever the size of a district.
for rows_in_district in [1, 2, 5, 20, ZONES]:
    with Review(counts, rows_in_district) as review:
        review.press("", "given away")
        review.press("m", r"\d+ now")
        review.press("\x1b[B\rAlike\r", "Saved: Merge")
        review.press("uy", "Taken back")
        review.press("\x1b[D", "is protected")
