#!/bin/sh
# Late results revise digs of hundreds of loads. slow/late_results.sh times this plant.
set -eu
. test/c/build.sh

compile test/c/many_loads_per_dig.c
"$scratch/many_loads_per_dig" 8 5
