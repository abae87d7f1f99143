#!/usr/bin/env python3
# Runs the built program, $PROGRAM, on a real folder that's too large for its sample to hold. The
# ads rise by 10, and there are avatars among the newest.
import os
import subprocess

from crowds import fill

ADS = [f"ad{ad}_{place}.jpg" for ad in range(100_000, 600_000, 10) for place in range(1, 9)]


def survey_with(avatars):
    for path in avatars:
        open(path, "w").close()
    report = subprocess.check_output([os.environ["PROGRAM"], "ads"], text=True)
    for path in avatars:
        os.remove(path)
    return report


fill("ads", ADS)
report = survey_with([f"ads/avatar_{number}.jpg" for number in range(550_003, 600_000, 13)])
assert "Their numbers rise by 10 from 599990." in report, report

# These are in 4.99% of the names. Each style has a sample of its own, where they may be in more.
for style in ["avatar", "face", "logo", "user"]:
    report = survey_with([f"ads/{style}_{number}.jpg" for number in range(390_003, 600_000, 10)])
    assert "Their numbers rise by 10 from 599990." in report, report
