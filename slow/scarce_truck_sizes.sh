#!/bin/sh
# Cities of up to 39,600 sides with one big truck, which take minutes. Set $PROGRAM to the built
# program, and run this in an empty folder.
exec python3 "$(dirname "$0")/../test/scarce_truck.py" all-sizes
