#!/bin/sh
# Runs test/exports.py on a million sources, and on a full page of the largest records. It takes
# some minutes, so the gate leaves it out. Run it from the project's top, after `stet build`.
set -e
project=$PWD
folder=$(mktemp -d)
trap 'rm -rf "$folder"' EXIT
cd "$folder"
SOURCES=1000000 RECORDS=100 PORT=${PORT:-7411} PROGRAM="$project/tmp/main" python3 "$project/test/exports.py"
