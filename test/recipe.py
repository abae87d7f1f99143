#!/usr/bin/env python3
# Does the whole job as README.md describes it, with the built program, $PROGRAM, and move.py.
import os
import pathlib
import re
import shutil
import subprocess
import threading

import readme

readme.save_recipe()
os.mkdir("bin")
os.symlink(os.environ["PROGRAM"], "bin/foldersplit")
os.environ["PATH"] = os.path.abspath("bin") + ":" + os.environ["PATH"]

SET_UP = "mkdir photos && touch photos/ad{41000..41199}0_{1..3}.jpg photos/Thumbs.db"
SURVEY = "foldersplit photos --limit 100"
PLAN = "foldersplit photos --limit 100 --plan > plan.txt"
ANSWER = r"printf '%s\n' ad411000_1.jpg Thumbs.db | foldersplit - --moves plan.txt"
ROUND = "foldersplit photos --moves plan.txt > moves.txt && python3 move.py photos moves.txt"
CHECK = "foldersplit photos --check plan.txt"
LATECOMERS = "touch photos/ad411010_4.jpg photos/07/ad411000_4.jpg"


def run(command, exit_code=0):
    ran = subprocess.run(["bash", "-c", command], capture_output=True, text=True)
    assert ran.returncode == exit_code, (command, ran)
    return ran


def is_in_readme(text):
    return "\n\n" + "".join(f"    {line}\n" for line in text.splitlines()) + "\n" in readme.TEXT


def add(*names):
    """Each file holds its own name."""
    for name in names:
        with open(b"photos/" + name, "wb") as file:
            file.write(name)


def files():
    found = {}
    for folder, _, names in os.walk(b"photos"):
        for name in names:
            with open(os.path.join(folder, name), "rb") as file:
                found[os.path.relpath(os.path.join(folder, name), b"photos")] = file.read()
    return found


def start_again(scheme, pattern):
    shutil.rmtree("photos")
    os.mkdir("photos")
    pathlib.Path("plan.txt").write_text(f"foldersplit plan 1\nscheme {scheme}\ngiven {pattern}\n")


# The commands and their output are those that README.md shows.
assert all(map(is_in_readme, [SET_UP, SURVEY, PLAN, ANSWER, ROUND, CHECK, LATECOMERS]))
run(SET_UP)
report = run(SURVEY).stdout.splitlines()
excerpt = re.search(r"includes these lines:\n\n(.*?)\n\n\S", readme.TEXT, re.DOTALL)[1]
assert all(line.removeprefix("    ") in report for line in excerpt.splitlines())
run(PLAN)
assert is_in_readme(pathlib.Path("plan.txt").read_text())
assert is_in_readme(run(ANSWER).stdout)
run(ROUND)
assert run(CHECK).stdout == "Checked 601 names.\nEvery name is in place.\n"
assert is_in_readme(run(CHECK).stdout)
run(LATECOMERS)
assert is_in_readme(run(CHECK, 1).stdout)
run(ROUND)
assert run(CHECK, 1).stdout.endswith("out of place:\n  07/ad411000_4.jpg belongs in 02/\n")

# Any name is moved, even one that a folder needs. Running a list again changes nothing.
start_again("last 4 digits", "{ad}*")
endings = [bytes([byte]) for byte in range(1, 256) if byte not in b"/0123456789"]
endings += [b"", b"\\x41", b"\\\\", b"$(x)", b"\n\n", b"\xff" * 250]
expected = {b"10/07/41007" + ending: b"41007" + ending for ending in endings}
expected |= {b"00/10/10": b"10", b"00/00/00": b"00", b"00/07/07": b"07"}
expected |= {b"other/" + name: name for name in [b"other", b"-rf", b" ", b"\n", b"...", b"*"]}
add(*expected.values())
run(ROUND)
assert files() == expected and sorted(os.listdir("photos")) == ["00", "10", "other"]
run("python3 move.py photos moves.txt")
assert files() == expected
run(CHECK)

# A latecomer never replaces a file, and doesn't hold up the others.
pathlib.Path("photos/41007a").write_text("newer")
add(b"41008a")
assert "41007a" in run(ROUND, 1).stderr
assert files() == expected | {b"41007a": b"newer", b"10/08/41008a": b"41008a"}

# Nor does one that had to step aside.
start_again("last digit", "ad{ad}.jpg")
os.mkdir("photos/other")
add(b"other/7", b"7", b"ad17.jpg")
run(ROUND, 1)
assert sorted(files().values()) == [b"7", b"ad17.jpg", b"other/7"]
assert re.search(r"1 name is out of place:\n  aside-\w+/7 belongs in other/", run(CHECK, 1).stdout)

# A link is moved like any other name, and is never used as a folder.
start_again("last digit", "ad{ad}.jpg")
os.mkdir("outside")
add(b"ad17.jpg")
run("foldersplit photos --moves plan.txt > moves.txt")
os.symlink(os.path.abspath("outside"), "photos/7")
run("python3 move.py photos moves.txt", 1)
run(ROUND)
assert os.listdir("outside") == [] and os.path.islink("photos/other/7")
assert files() == {b"7/ad17.jpg": b"ad17.jpg"}

# A list that was cut off moves nothing.
add(b"ad18.jpg", b"ad19.jpg")
run("foldersplit photos --moves plan.txt | head -c -2 > moves.txt")
assert "line 2" in run("python3 move.py photos moves.txt", 1).stderr
assert {b"ad18.jpg", b"ad19.jpg"} < files().keys()

# The site stays live: pictures and subfolders come and go during each round and each check.
start_again("remainder by 31", "{ad}.jpg")
stop, kept = threading.Event(), []


def come_and_go():
    while not stop.wait(0.001):
        kept.append(b"%d.jpg" % len(kept))
        os.makedirs("photos/upload/part")
        add(kept[-1], b"upload/part/a")
        shutil.rmtree("photos/upload")


site = threading.Thread(target=come_and_go)
site.start()
try:
    for _ in range(10):
        run(ROUND)
        run(f"for _ in $(seq 20); do {CHECK}; [ $? -le 1 ] || exit 2; done")
finally:
    stop.set()
    site.join()
run(ROUND)
run(CHECK)
assert kept and files() == {b"%02d/%s" % (ad % 31, name): name for ad, name in enumerate(kept)}
