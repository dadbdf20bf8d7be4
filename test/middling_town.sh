#!/bin/sh
# The same as large_town.py, for a town of a few thousand sides, and with days off too.
exec python3 "$(dirname "$0")/large_town.py" 32 days-off
