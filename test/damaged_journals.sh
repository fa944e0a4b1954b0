#!/bin/sh
# The sample caller runs a journal up to its first unreadable or unfinished line, and no further.
set -eu
. test/c/build.sh

compile hosts/c/plant.c

# Runs its input as a journal, and expects that to stop at the line that's given. The answers have to
# be just those that the lines before it get by themselves.
expect_stop_at() {
  cat > "$scratch/journal"
  head -n $(($1 - 1)) "$scratch/journal" | "$scratch/plant" > "$scratch/expected"
  status=0
  "$scratch/plant" < "$scratch/journal" > "$scratch/answers" 2> "$scratch/errors" || status=$?
  diff "$scratch/expected" "$scratch/answers"
  echo "can't read line $1" | diff - "$scratch/errors"
  test "$status" -eq 1
}

# Runs its input as a journal, and expects that to reach its end with this many lines of answers.
expect_answer_count() {
  "$scratch/plant" > "$scratch/answers"
  test "$(wc -l < "$scratch/answers")" -eq "$1"
}

# Wherever in a line a journal is cut short, even in a comment, that line isn't run. Whichever line is
# damaged, nothing is run from there on.
journal=hosts/c/correction.journal
for number in $(seq $(wc -l < $journal)); do
  line=$(sed -n "${number}p" $journal)
  for size in $(seq ${#line}); do
    { head -n $((number - 1)) $journal; printf "%.${size}s" "$line"; } | expect_stop_at "$number"
  done
  sed "${number}s/^/?/" $journal | expect_stop_at "$number"
done

# A journal ends at a last line with no newline, or at the first line that can't be read.
start='pile 1 1 1 1000 2000 45
pile 2 1 1 1000 2000 45
tip 7 1 500 500 6000
tip 3 1 500 500 4000
result 3 1 5000'
printf "$start\ncancel 1 3" | expect_stop_at 6
printf "$start\ntip 5 1 500 500 2,000\ndig 1 5 1 500 500 0 1000\nblast 1\n" | expect_stop_at 6

# A sound one runs to its end.
printf "$start\n" | expect_answer_count 5
printf "$start\ncancel 1 3\n" | expect_answer_count 6
expect_answer_count 0 < /dev/null

# Carriage returns, tabs, leading zeros, plus signs and comments aren't damage, but a capital letter is.
untidy='pile 1 1 1 1000 2000 45\r\n\r\n\ttip\t007 1 500 500 +6000 # first truck\r\nbalance 7#ok\r\n'
printf "${untidy}Stock 1\r\nstock 1\r\n" | expect_stop_at 5
printf "$untidy" | "$scratch/plant" > "$scratch/untidy"
diff - "$scratch/untidy" << END
pile 1: ok
tip 7: ok
balance 7: 6000 kg tipped, 6000 kg remaining, 0 kg removed (0 kg milled, 0 kg written off)
END
