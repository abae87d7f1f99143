#!/bin/sh
# Runs test/giant.py on five million names of each style, in a temporary folder. Set PROGRAM to the
# built program's absolute path. Making and removing the names takes several minutes.
set -e
script=$(cd "$(dirname "$0")/../test" && pwd)/giant.py
work=$(mktemp -d)
trap 'rm -rf "$work"' EXIT
cd "$work"
python3 "$script" 5000000
