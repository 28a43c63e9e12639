#!/bin/sh
# Builds commit c3a9d17, from before exports, and runs slow/going_back.py with it. That takes a
# minute or more, so the gate leaves it out.
. slow/setup
git -C "$project" archive c3a9d17 | tar -x
stet build
EARLIER="$folder/tmp/main" python3 "$project/slow/going_back.py"
