#!/bin/sh
# Runs the plants whose time and memory README.md gives. It takes about three minutes.
# Run it from the package's folder.
set -eu
. test/c/build.sh

compile test/c/plant_year.c
for plant in 'standard 365' 'blending 365' 'anywhere 365' 'one-spot 60' 'mistakes 365'; do
  env time -f '  %M kB' "$scratch/plant_year" $plant
done
