#!/bin/sh
# Runs each journal through the sample caller, and compares its answers with those beside it.
set -eu
. test/c/build.sh

compile hosts/c/plant.c
for journal in hosts/c/*.journal; do
  "$scratch/plant" < "$journal" > "$scratch/answers"
  diff -u "${journal%.journal}.expected" "$scratch/answers"
done
