#!/bin/sh
# Runs the plants whose time and memory README.md gives. It takes about three minutes.
# Run test/hosts.sh first, which builds the program.
set -eu

for plant in 'standard 365' 'blending 365' 'anywhere 365' 'one-spot 60' 'mistakes 365'; do
  env time -f '  %M kB' dist/plant_year $plant
done
