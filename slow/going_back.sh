#!/bin/sh
# Builds commit c3a9d17, from before exports, and runs slow/going_back.py with it. That takes a
# minute or more, so the gate leaves it out. Run it from the project's top, after `stet build`.
set -e
project=$PWD
folder=$(mktemp -d)
trap 'rm -rf "$folder"' EXIT
git archive c3a9d17 | tar -x -C "$folder"
cd "$folder"
stet build
export EARLIER="$folder/tmp/main" PROGRAM="$project/tmp/main" PYTHONPATH="$project/test"
PORT=${PORT:-7411} python3 "$project/slow/going_back.py"
