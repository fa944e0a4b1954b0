#!/bin/sh
# A plant may have stored the problems' numbers, so each keeps its own.
set -eu
. test/c/build.sh

number=0
for problem in bad_pile_spec bad_weight bad_reach bad_grade off_the_pile unknown_pile unknown_load \
  unknown_dig duplicate_pile duplicate_load duplicate_dig not_enough_ore outdated_result \
  conflicting_result conflicting_pile conflicting_load conflicting_dig duplicate_move \
  conflicting_move duplicate_write_off conflicting_write_off bad_height duplicate_cancellation \
  conflicting_cancellation ore_already_removed ore_already_moved; do
  echo "_Static_assert(stockpile_Problem_$problem == $number, \"$problem\");"
  number=$((number + 1))
done | cc -fsyntax-only -include "$scratch/c/stockpile.h" -x c -
