#!/bin/sh
# Several threads can read one yard at once.
set -eu
. test/c/build.sh

compile test/c/readers.c
"$scratch/readers"
