#!/bin/sh
# A large plant's own books agree with the library, for a standard year and 30 days of other routines.
set -eu
. test/c/build.sh

compile test/c/plant_year.c
"$scratch/plant_year" standard 365
for routine in blending anywhere mistakes; do "$scratch/plant_year" $routine 30; done
