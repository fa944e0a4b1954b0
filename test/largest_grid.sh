#!/bin/sh
# The heaviest load can be tipped, dug, moved, written off and cancelled on the largest grid.
set -eu
. test/c/build.sh

compile test/c/largest_grid.c
"$scratch/largest_grid"
