#!/bin/sh
# Runs each journal through the sample caller, and compares its answers with those beside it.
set -eu
. test/c/build.sh

compile hosts/c/plant.c
for journal in hosts/c/*.journal test/journals/*.journal; do
  "$scratch/plant" < "$journal" > "$scratch/answers"
  diff -u "${journal%.journal}.expected" "$scratch/answers"
done

# refusals.journal says that it shows each refusal, so it needs a different message for each problem.
problems=$(grep -c '^  stockpile_Problem_[a-z_]*,$' "$scratch/c/stockpile.h")
shown=$(sed -n 's/.*refused: //p' hosts/c/refusals.expected | tr -d 0-9 | sort -u | wc -l)
test "$shown" -eq "$problems" || { echo "refusals.journal shows $shown of $problems problems"; exit 1; }
