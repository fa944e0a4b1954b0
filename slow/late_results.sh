#!/bin/sh
# Checks that 60 days with late results take less than twice as long as with results on time. It
# takes about a minute and 5 GB. Run test/hosts.sh first, which builds the program.
set -eu

for lag in 0 5; do
  env time -o "dist/lag_$lag.time" -f '  %e s, %M kB' dist/many_loads_per_dig 60 $lag
  cat "dist/lag_$lag.time"
done

awk '{ seconds[NR] = $1 } END { exit !(seconds[2] < 2 * seconds[1]) }' dist/lag_0.time dist/lag_5.time ||
  { echo "late results took at least twice as long"; exit 1; }
