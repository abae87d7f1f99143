#!/usr/bin/env python3
# Runs the built program, $PROGRAM, on real folders of up to 90,000 names that have a hash in them.
import os
import re
import subprocess

from crowds import digest, fill

SIZE = 90_000


def survey(folder, form, size=SIZE):
    """Returns the exit code, the report, and how many names fit no pattern."""
    fill(folder, (form.format(hash=digest(i), ad=1_000_000 + i // 3) for i in range(size)))
    ran = subprocess.run([os.environ["PROGRAM"], folder], stdout=subprocess.PIPE, text=True)
    assert ran.stdout.startswith(f"Examined {size:,} names."), ran.stdout
    misfits = re.search(r"([\d,]+) names? fits? no pattern", ran.stdout)
    return ran.returncode, ran.stdout, int(misfits[1].replace(",", "")) if misfits else 0


# About one of these hashes in 45 has a single run of digits, and isn't recognized.
for folder, form in [("before", "{hash}_{ad}.jpg"), ("alone", "{hash}.jpg")]:
    code, report, misfits = survey(folder, form)
    assert code == 1 and "Recommended" not in report and misfits > SIZE * 0.97, report

# Here other/ could hold all of the misfits.
code, report, _ = survey("few", "{hash}_{ad}.jpg", size=9_000)
assert code == 1 and "since most names fit no pattern" in report, report

code, report, misfits = survey("after", "{ad}_{hash}.jpg")
assert code == 0 and misfits == 0 and "rise by 1 from 1029999." in report, report
