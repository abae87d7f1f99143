#!/usr/bin/env python3
# Runs the built program, $PROGRAM, on a real folder: first at an eighth of its size, then at its
# full size, and then while files come and go. The size is the argument, or 600,000 names.
import collections
import os
import re
import subprocess
import sys
import threading
import time

SIZE = int(sys.argv[1]) if len(sys.argv) > 1 else 600_000
LIMIT = 10_000


def serial(index):
    return 1_000_000 + index // 3 * 10


def name(index):
    return f"photos/ad{serial(index)}_{index % 3 + 1}.jpg"


def fill(start, end):
    # Links are much quicker to make than files, but a file can only have so many.
    for index in range(start, end):
        if (index - start) % 30_000 == 0:
            source = name(index)
            open(source, "w").close()
        else:
            os.link(source, name(index))


def survey(*options):
    """Returns the report, and the program's peak memory in kilobytes."""
    began = time.monotonic()
    command = [os.environ["PROGRAM"], "photos", *options]
    child = subprocess.Popen(command, stdout=subprocess.PIPE, text=True)
    report = child.stdout.read()
    _, status, usage = os.wait4(child.pid, 0)
    assert status == 0, report
    print(f"{report.splitlines()[0]} {time.monotonic() - began:.1f} s, {usage.ru_maxrss} kB")
    return report, usage.ru_maxrss


def number(report, pattern):
    found = re.search(pattern, report)
    assert found, f"no {pattern} in {report}"
    return int(found[1].replace(",", ""))


def come_and_go(worker, stop):
    index = 0
    while not stop.is_set():
        open(f"photos/ad{serial(SIZE + index)}_{10 + worker}.jpg", "w").close()
        if index >= 300:
            os.remove(f"photos/ad{serial(SIZE + index - 300)}_{10 + worker}.jpg")
        index += 3
    made[worker] = index // 3


os.mkdir("photos")
fill(0, SIZE // 8)
# Schemes with 100,000 folders are only tried for that many names or arrivals. Planning for SIZE
# arrivals makes both surveys try the same ones, so that they differ only in the number of files.
_, small_memory = survey("--arrivals", str(SIZE))

fill(SIZE // 8, SIZE)
report, large_memory = survey()
assert number(report, r"Examined ([\d,]+)") == SIZE
assert large_memory < small_memory * 1.15, "memory grew with the number of files"

# Numbers that rise in tens fill only a prime's remainders evenly.
divisor = number(report, r"Recommended: remainder by (\d+)")
assert divisor % 2 == 1
now = collections.Counter(serial(index) % divisor for index in range(SIZE))
later = collections.Counter(serial(index) % divisor for index in range(2 * SIZE))
assert number(report, r"Now: .* with ([\d,]+) files") == max(now.values())
assert abs(number(report, r"Later: .* with ([\d,]+) files") / max(later.values()) - 1) < 0.01
assert max(later.values()) <= LIMIT

stop = threading.Event()
made = [0, 0]
workers = [threading.Thread(target=come_and_go, args=(worker, stop)) for worker in range(2)]
for worker in workers:
    worker.start()
try:
    report, _ = survey()
finally:
    stop.set()
    for worker in workers:
        worker.join()

# No lasting file is missed, and the counts still agree.
examined = number(report, r"Examined ([\d,]+)")
assert min(made) > 0 and SIZE <= examined <= SIZE + sum(made)
assert number(report, r"([\d,]+)  ad\{ad\}_\{n\}\.jpg") == examined
assert number(report, r"last digit +10 +9 +([\d,]+)") == examined
