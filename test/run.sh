#!/bin/sh
# Tests the output and exit codes of the built program, $PROGRAM. It runs in an empty folder.
set -eu

# Runs a command, saves what it prints in the files out and err, and checks its exit code.
expect_exit() {
  expected_code=$1
  shift
  code=0
  "$@" > out 2> err || code=$?
  if [ "$code" != "$expected_code" ]; then
    echo "$*: expected exit code $expected_code, but got $code: $(cat err)"
    exit 1
  fi
}

expect_text() {
  grep -qF -- "$2" "$1" || { echo "expected '$2' in $1, but got: $(cat "$1")"; exit 1; }
}

mkdir photos photos/old
touch photos/ad1001_1.jpg photos/ad1001_2.jpg photos/ad1002_1.jpg "photos/$(printf 'odd\377')"
ls -lR --full-time photos > before
expect_exit 0 "$PROGRAM" photos
expect_text out 'Examined 4 names, and skipped 1 subfolder.'
expect_text out '1 name fits no pattern'
expect_text out 'Recommended: '
ls -lR --full-time photos | diff before -

expect_exit 1 "$PROGRAM" photos --limit 1
expect_text out 'No scheme is recommended'

# The most arrivals that are allowed. With many pictures to an ad, there are few ads to project.
mkdir album
for place in $(seq 100); do touch "album/ad1001_$place.jpg" "album/ad1002_$place.jpg"; done
expect_exit 0 "$PROGRAM" album --arrivals 1000000000 --limit 20000
expect_text out 'after 1,000,000,000 more pictures, for about 10,000,000 ads'

expect_exit 2 "$PROGRAM" missing
expect_text err 'no such file or folder'

expect_exit 3 sh -c '"$PROGRAM" photos > /dev/full'
expect_text err 'output was lost'

expect_exit 3 sh -c '"$PROGRAM" photos --plan > /dev/full'
expect_text err 'output was lost'
expect_exit 3 sh -c '"$PROGRAM" photos --plan 2> /dev/full'
test ! -s out

expect_exit 0 "$PROGRAM" photos --plan
mv out plan
expect_exit 0 "$PROGRAM" photos --moves plan
expect_text out "$(printf 'other/\todd\\xff')"
expect_exit 3 sh -c '"$PROGRAM" photos --moves plan > /dev/full'
expect_exit 1 "$PROGRAM" photos --check plan
expect_text out '4 names are out of place'
expect_exit 3 sh -c '"$PROGRAM" photos --check plan > /dev/full'
ls -lR --full-time photos | diff before -

echo ad1001_1.jpg > names
expect_exit 0 "$PROGRAM" --moves plan - < names
expect_text out ad1001_1.jpg
expect_exit 3 sh -c '"$PROGRAM" - --moves plan < names > /dev/full'

# A link to the folder is followed, but none inside it. The tree is deeper than a path can be long,
# and than the limit on open files.
mkdir deep
ln -s deep link
ln -s ../photos deep/photos
python3 -c '
import os
os.chdir("deep")
for level in range(3000):
    os.mkdir("down")
    if level % 100 == 99:
        for side in ("left", "right"):
            os.mkdir(side)
            open(f"{side}/a", "w").close()
    os.chdir("down")
'
expect_exit 1 sh -c 'ulimit -n 64 && "$PROGRAM" link --check plan'
expect_text out 'Checked 61 names.'
rm -r deep

expect_exit 0 "$PROGRAM" --help
expect_text out usage
expect_text out '--scheme TITLE'
