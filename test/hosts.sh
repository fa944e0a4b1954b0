#!/bin/sh
# Builds the library for C, and tests it through its callers. It runs in the package's folder.
set -eu

stet build --lib c stockpile.stet -o dist/c

compile() {
  cc -O2 -Wall -Wextra -Werror -iquote dist/c "$@" dist/c/libstockpile.a -pthread -lm
}

# A plant may have stored the problems' numbers, so each keeps its own.
number=0
for problem in bad_pile_spec bad_weight bad_reach bad_grade off_the_pile unknown_pile unknown_load \
  unknown_dig duplicate_pile duplicate_load duplicate_dig not_enough_ore outdated_result \
  conflicting_result conflicting_pile conflicting_load conflicting_dig duplicate_move \
  conflicting_move duplicate_write_off conflicting_write_off bad_height duplicate_cancellation \
  conflicting_cancellation ore_already_removed ore_already_moved; do
  echo "_Static_assert(stockpile_Problem_$problem == $number, \"$problem\");"
  number=$((number + 1))
done | cc -fsyntax-only -include dist/c/stockpile.h -x c -

compile hosts/c/plant.c -o dist/plant
for journal in week blending correction refusals; do
  dist/plant < "hosts/c/$journal.journal" > "dist/$journal.out"
  diff "hosts/c/$journal.expected" "dist/$journal.out"
done

# Runs its input as a journal, and expects that to stop at the line that's given. The answers have to
# be just those that the lines before it get by themselves.
expect_stop_at() {
  cat > dist/bad.journal
  head -n $(($1 - 1)) dist/bad.journal | dist/plant > dist/good.out
  status=0
  dist/plant < dist/bad.journal > dist/bad.out 2> dist/bad.err || status=$?
  diff dist/good.out dist/bad.out
  echo "can't read line $1" | diff - dist/bad.err
  test "$status" -eq 1
}

# Wherever in a line a journal is cut short, even in a comment, that line isn't run. Whichever line is
# damaged, nothing is run from there on.
journal=hosts/c/correction.journal
for number in $(seq $(wc -l < $journal)); do
  line=$(sed -n "${number}p" $journal)
  for size in $(seq ${#line}); do
    { head -n $((number - 1)) $journal; printf "%.${size}s" "$line"; } | expect_stop_at "$number"
  done
  sed "${number}s/^/?/" $journal | expect_stop_at "$number"
done

# A journal ends at a last line with no newline, or at the first line that can't be read.
start='pile 1 1 1 1000 2000 45
pile 2 1 1 1000 2000 45
tip 7 1 500 500 6000
tip 3 1 500 500 4000
result 3 1 5000'
printf "$start\ncancel 1 3" | expect_stop_at 6
test "$(wc -l < dist/bad.out)" -eq 5
printf "$start\ntip 5 1 500 500 2,000\ndig 1 5 1 500 500 0 1000\nblast 1\n" | expect_stop_at 6
test "$(wc -l < dist/bad.out)" -eq 5
printf "$start\ncancel 1 3\n" | dist/plant > dist/good.out
test "$(wc -l < dist/good.out)" -eq 6
dist/plant < /dev/null

# Expects each line of its input to be reported as unreadable, and to make no call.
expect_unreadable() {
  cat > dist/bad.lines
  for number in $(seq $(wc -l < dist/bad.lines)); do
    sed -n "${number}p" dist/bad.lines | expect_stop_at 1
  done
}

printf 'tip 1 1\nfeed 0 1x\nfeed 0 99999999999999999999\nblast 1\n' | expect_unreadable

# A result or a withdrawal needs its time.
printf 'result 1 4200\nwithdraw 1\n' | expect_unreadable

# A move has the most numbers of any line, and takes neither fewer nor more.
printf 'move 1 1 0 0 0 5 1 0\nmove 1 1 0 0 0 5 1 0 0 0\n' | expect_unreadable

# A stray byte spoils a line wherever it is. That's any but white space, #, a sign or a digit.
for code in $(seq 0 255); do
  case $code in 9 | 1[0-3] | 32 | 35 | 43 | 45 | 4[89] | 5[0-7]) continue ;; esac
  byte=$(printf '\\0%o' "$code")
  for line in '%bfeed 0 12' 'fe%bed 0 12' 'feed %b0 12' 'feed 0 1%b2' 'feed 0 12%b' 'feed 0 12 %b'; do
    printf "$line\n" "$byte"
  done
done | expect_unreadable

# A zero byte, such as a power cut can leave in a journal, neither shortens a weight nor hides a tip.
printf 'tip 1 1 0 0 90\000000\n\000tip 2 1 0 0 500\n' | expect_unreadable

# Answers that can't be written fail the run, wherever in the output's buffer the last one ends.
for lines in $(seq 300); do
  status=0
  seq "$lines" | sed 's/.*/feed 0 1/' | dist/plant > /dev/full 2> dist/bad.out || status=$?
  test "$status" -eq 1 || { echo "lost $lines answers, and exited with $status"; exit 1; }
done

compile test/c/readers.c -o dist/readers
dist/readers

compile test/c/plant_year.c -o dist/plant_year
dist/plant_year standard 365
for routine in blending anywhere mistakes; do dist/plant_year $routine 30; done

compile test/c/largest_grid.c -o dist/largest_grid
dist/largest_grid

compile test/c/many_loads_per_dig.c -o dist/many_loads_per_dig
dist/many_loads_per_dig 8 5

compile test/c/result_scaling.c -o dist/result_scaling
dist/result_scaling
