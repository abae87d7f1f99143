#!/usr/bin/env python3
# Divides a large real folder with the built program, $PROGRAM, and README.md's recipe. Listing and
# checking are measured at an eighth of its size and at its full size. That's the argument, or
# 300,000 names.
import collections
import os
import pathlib
import re
import subprocess
import sys
import time

import readme
from crowds import MAX_GROWTH_KB, fill, measure, number, plain, serial

SIZE = int(sys.argv[1]) if len(sys.argv) > 1 else 300_000


def follow(folder, option, count, exit_code=0, input=None):
    """Runs --moves or --check on this many names, and returns its peak memory."""
    began = time.monotonic()
    command = [os.environ["PROGRAM"], folder, option, "plan.txt"]
    output, memory = measure(*command, exit_code=exit_code, input=input)
    print(f"{folder} {option}: {count:,} names, {time.monotonic() - began:.1f} s, {memory} kB")
    found = number(output, r"Checked ([\d,]+)") if option == "--check" else output.count("\n")
    assert found == count
    return memory


def follow_each_way(count):
    return [
        follow("plain", "--moves", count),
        follow("-", "--moves", count, input="\n".join(map(plain, range(count)))),
        follow("plain", "--check", count, exit_code=1),
    ]


def make_plan():
    """Returns the survey's report."""
    command = '"$PROGRAM" plain --plan > plan.txt'
    return subprocess.run(command, shell=True, check=True, capture_output=True, text=True).stderr


fill("plain", map(plain, range(SIZE // 8)))
make_plan()
small = follow_each_way(SIZE // 8)
fill("plain", map(plain, range(SIZE // 8, SIZE)))
report = make_plan()
for before, after in zip(small, follow_each_way(SIZE)):
    assert after - before < MAX_GROWTH_KB, "memory grew with the number of files"

readme.save_recipe()
began = time.monotonic()
moving = '"$PROGRAM" plain --moves plan.txt > moves.txt && python3 move.py plain moves.txt'
subprocess.run(moving, shell=True, check=True)
print(f"listed and moved in {time.monotonic() - began:.1f} s")
assert follow("plain", "--check", SIZE) - small[2] < MAX_GROWTH_KB, "memory grew in subfolders"

# Each folder has the files that the scheme's title says, and the fullest is as the survey counted.
divisor = number(report, r"Recommended: remainder by (\d+)")
held = {
    int(folder.removeprefix("plain").replace("/", "")): len(names)
    for folder, _, names in os.walk("plain")
    if names
}
assert held == collections.Counter(serial(index) % divisor for index in range(SIZE))
fullest = re.search(r"Now: .* The fullest is (\S+),", report)[1]
assert len(os.listdir(f"plain/{fullest}")) == number(report, r"Now: .* with ([\d,]+) files")

# Nor does a check take more memory for more subfolders, as when each ad has its own.
peaks = []
for start, end in [(0, SIZE // 160), (SIZE // 160, SIZE // 20)]:
    for index in range(start, end):
        os.makedirs(f"albums/{index}")
        pathlib.Path(f"albums/{index}/{plain(index)}").touch()
    peaks.append(follow("albums", "--check", end, exit_code=1))
assert peaks[1] - peaks[0] < MAX_GROWTH_KB, "memory grew with the number of subfolders"
