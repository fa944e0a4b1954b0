#!/bin/sh
# A laboratory report's time doesn't grow with the yard.
set -eu
. test/c/build.sh

compile test/c/result_scaling.c
"$scratch/result_scaling"
