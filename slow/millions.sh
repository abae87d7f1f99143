#!/bin/sh
# Runs test/giant.py on five million names of each style, and test/dividing.py on as many, in a
# temporary folder. Set PROGRAM to the built program's absolute path. Making, moving and removing
# the names takes several minutes.
set -e
tests=$(cd "$(dirname "$0")/../test" && pwd)
work=$(mktemp -d)
trap 'rm -rf "$work"' EXIT
cd "$work"
python3 "$tests/giant.py" 5000000
rm -r plain
python3 "$tests/dividing.py" 5000000
