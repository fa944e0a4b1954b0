#!/bin/sh
# Answers that can't be written fail the run, wherever in the output's buffer the last one ends.
set -eu
. test/c/build.sh

compile hosts/c/plant.c
for lines in $(seq 300); do
  status=0
  seq "$lines" | sed 's/.*/feed 0 1/' | "$scratch/plant" > /dev/full 2> /dev/null || status=$?
  test "$status" -eq 1 || { echo "lost $lines answers, and exited with $status"; exit 1; }
done
