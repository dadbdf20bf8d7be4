#!/bin/sh
# The largest town with days off too, which takes over a minute. Set $PROGRAM to the built program,
# and run this in an empty folder.
exec python3 "$(dirname "$0")/../test/large_town.py" 70 days-off
