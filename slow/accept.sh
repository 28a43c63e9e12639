#!/bin/sh
# Runs test/accept.py with records of 1,000 sources, and a million declarations to check. It takes
# some minutes, so the gate leaves it out.
. slow/setup
RECORD_SIZE=1000 python3 "$project/test/accept.py"
