# Makes crowded folders and measures the program's memory, for the other scripts.
import hashlib
import os
import re
import subprocess

# Two runs on one core differ by up to about 80 kB. This is under half a byte for each name that's
# added, and less still at a larger size.
MAX_GROWTH_KB = 250

# Linux counts a process's pages on each core, and adds them to its total only in batches. So the
# peak of one that moves between cores can read several hundred kB low.
ON_ONE_CORE = ["taskset", "-c", str(max(os.sched_getaffinity(0)))]


def serial(index):
    return 1_000_000 + index // 3 * 10


def plain(index):
    return f"ad{serial(index)}_{index % 3 + 1}.jpg"


def digest(index):
    return hashlib.md5(str(index).encode()).hexdigest()[:12]


def fill(folder, names):
    """Adds empty files with these names, and makes the folder if it's missing."""
    os.makedirs(folder, exist_ok=True)
    # Links are much quicker to make than files, but a file can only have so many.
    for count, name in enumerate(names):
        path = f"{folder}/{name}"
        if count % 30_000 == 0:
            source = path
            open(source, "w").close()
        else:
            os.link(source, path)


def measure(*command, exit_code=0, input=None):
    """Returns what the command prints, and its peak memory in kilobytes."""
    # A child's peak starts at its parent's, so Python is too large to be the parent.
    timed = [*ON_ONE_CORE, "/usr/bin/time", "-qf", "%M", *command]
    ran = subprocess.run(timed, capture_output=True, text=True, input=input)
    assert ran.returncode == exit_code, ran.stdout + ran.stderr
    return ran.stdout, int(ran.stderr)


def number(report, pattern):
    found = re.search(pattern, report)
    assert found, f"no {pattern} in {report}"
    return int(found[1].replace(",", ""))
