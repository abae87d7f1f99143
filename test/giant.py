#!/usr/bin/env python3
# Runs the built program, $PROGRAM, on real folders. Each style of name is surveyed at an eighth of
# its size and at its full size, and the plain one also while files come and go. The size is the
# argument, or 600,000 names. Memory is measured by GNU time.
import collections
import datetime
import itertools
import os
import re
import shutil
import sys
import threading
import time

from crowds import MAX_GROWTH_KB, digest, fill, measure, number, plain, serial
from xxh import xxh64

SIZE = int(sys.argv[1]) if len(sys.argv) > 1 else 600_000
LIMIT = 10_000


def word(index):
    return f"{index:07}".translate(str.maketrans("0123456789", "ghijklmnop"))


def dated(index):
    day = datetime.date(2020, 1, 1) + datetime.timedelta(days=index // 600)
    return f"{day}_{serial(index)}_{index % 3 + 1}.jpg"


def hashed(index):
    return f"{serial(index)}_{digest(index)}.jpg"


def mostly_misfits(index):
    if index % 3 == 0:
        return f"{word(index)}-{serial(index)}.jpg"
    return f"{digest(index)}_{serial(index)}.jpg" if index % 3 == 1 else f"{word(index)}.tmp"


def survey(folder, *options, exit_code=0):
    began = time.monotonic()
    report, memory = measure(os.environ["PROGRAM"], folder, *options, exit_code=exit_code)
    took = time.monotonic() - began
    print(f"{folder}: {report.splitlines()[0]} {took:.1f} s, {memory} kB")
    return report, memory


def schemes_in(report):
    return re.findall(r"^((?:first|digit|last|remainder|date).*?)  ", report, re.MULTILINE)


def come_and_go(worker, stop):
    index = 0
    while not stop.is_set():
        open(f"plain/ad{serial(SIZE + index)}_{10 + worker}.jpg", "w").close()
        if index >= 300:
            os.remove(f"plain/ad{serial(SIZE + index - 300)}_{10 + worker}.jpg")
        index += 3
    made[worker] = index // 3


def choose_eighth(style, shares):
    """Returns the indexes of the small folder's names. Each takes the next of `shares` in turn."""
    # Learning from names of many shapes takes up to 1 MB more for one sample than for another, at
    # any size. The program samples the lowest hashes, so these names give the whole folder's sample.
    return {
        index
        for index, share in zip(range(SIZE), itertools.cycle(shares))
        if xxh64(style(index).encode()) < 2**64 * share
    }


def check_memory(folder, style, shares=(1 / 8,), exit_code=0):
    # The small folder has the large one's range of numbers and dates. With as many arrivals, both
    # surveys try the same schemes, and differ only in the number of files.
    eighth = choose_eighth(style, shares)
    options = ["--arrivals", str(SIZE), "--limit", str(SIZE)]
    fill(folder, map(style, eighth))
    small_report, small = survey(folder, *options, exit_code=exit_code)
    fill(folder, (style(index) for index in range(SIZE) if index not in eighth))
    large_report, large = survey(folder, *options, exit_code=exit_code)

    assert number(large_report, r"Examined ([\d,]+)") == SIZE
    assert schemes_in(small_report) == schemes_in(large_report) != [], "the schemes differ"
    assert measure("true")[1] < small / 2, "the way of measuring could hide growth"
    assert large - small < MAX_GROWTH_KB, "memory grew with the number of files"
    return large_report


# Each folder is removed in turn, since a file system in memory has room for only so many names.
assert "date, by day" in schemes_in(check_memory("dated", dated))
shutil.rmtree("dated")

assert "Every name fits a pattern." in check_memory("hashed", hashed)
shutil.rmtree("hashed")

# The program keeps at most 32,768 ads' numbers, and an even eighth of this style has only 25,000.
# These shares give 35,000, and still more misfits than ads.
report = check_memory("mostly_misfits", mostly_misfits, shares=(0.175, 0.1, 0.1), exit_code=1)
assert number(report, r"([\d,]+) names fit no pattern") > SIZE * 0.6
assert "No scheme is recommended, since most names fit no pattern." in report
shutil.rmtree("mostly_misfits")

check_memory("plain", plain)
report, _ = survey("plain")
assert number(report, r"Examined ([\d,]+)") == SIZE

# Numbers that rise in tens fill only a prime's remainders evenly.
divisor = number(report, r"Recommended: remainder by (\d+)")
assert divisor % 2 == 1
now = collections.Counter(serial(index) % divisor for index in range(SIZE))
later = collections.Counter(serial(index) % divisor for index in range(2 * SIZE))
assert number(report, r"Now: .* with ([\d,]+) files") == max(now.values())
assert abs(number(report, r"Later: .* with ([\d,]+) files") / max(later.values()) - 1) < 0.01
assert max(later.values()) <= LIMIT

# A named scheme is recommended though it's overfull, and the tables stay the same.
named, _ = survey("plain", "--scheme", "last 2 digits")
assert named.split("Recommended: ")[0] == report.split("Recommended: ")[0]
assert "Recommended: last 2 digits\n" in named and "Its verdict: overfull" in named
by_digits = collections.Counter(serial(index) % 100 for index in range(SIZE))
assert number(named, r"Now: .* with ([\d,]+) files") == max(by_digits.values())

stop = threading.Event()
made = [0, 0]
workers = [threading.Thread(target=come_and_go, args=(worker, stop)) for worker in range(2)]
for worker in workers:
    worker.start()
try:
    report, _ = survey("plain")
finally:
    stop.set()
    for worker in workers:
        worker.join()

# No lasting file is missed, and the counts still agree.
examined = number(report, r"Examined ([\d,]+)")
assert min(made) > 0 and SIZE <= examined <= SIZE + sum(made)
assert number(report, r"([\d,]+)  ad\{ad\}_\{n\}\.jpg") == examined
assert number(report, r"last digit +10 +9 +([\d,]+)") == examined
