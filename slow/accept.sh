#!/bin/sh
# Runs test/accept.py with records of 1,000 sources, and a million declarations to check. It takes
# some minutes, so the gate leaves it out. Run it from the project's top, after `stet build`.
set -e
project=$PWD
folder=$(mktemp -d)
trap 'rm -rf "$folder"' EXIT
cd "$folder"
RECORD_SIZE=1000 PORT=${PORT:-7411} PROGRAM="$project/tmp/main" python3 "$project/test/accept.py"
