#!/bin/sh
# Checks that 60 days with late results take less than twice as long as with results on time. It
# takes about a minute and 5 GB. Run it from the package's folder.
set -eu
. test/c/build.sh

compile test/c/many_loads_per_dig.c
for lag in 0 5; do
  env time -o "$scratch/lag_$lag.time" -f '  %e s, %M kB' "$scratch/many_loads_per_dig" 60 $lag
  cat "$scratch/lag_$lag.time"
done

awk '{ seconds[NR] = $1 } END { exit !(seconds[2] < 2 * seconds[1]) }' \
  "$scratch/lag_0.time" "$scratch/lag_5.time" ||
  { echo "late results took at least twice as long"; exit 1; }
