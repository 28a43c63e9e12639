#!/bin/sh
# Runs test/exports.py on a million sources, and on 100 of the largest records. It takes some
# minutes, so the gate leaves it out.
. slow/setup
SOURCES=1000000 RECORDS=100 python3 "$project/test/exports.py"
