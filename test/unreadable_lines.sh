#!/bin/sh
# The sample caller reads a line only if it's a command with just the numbers that it takes.
set -eu
. test/c/build.sh

compile hosts/c/plant.c

# Runs each line of its input as a journal of its own, and expects it to be reported as unreadable,
# and to make no call. The lines stay in a file, since a variable can't hold a zero byte.
expect_unreadable() {
  cat > "$scratch/lines"
  for number in $(seq $(wc -l < "$scratch/lines")); do
    status=0
    sed -n "${number}p" "$scratch/lines" |
      "$scratch/plant" > "$scratch/answers" 2> "$scratch/errors" || status=$?
    diff /dev/null "$scratch/answers"
    echo "can't read line 1" | diff - "$scratch/errors"
    test "$status" -eq 1
  done
}

printf 'tip 1 1\nfeed 0 1x\nfeed 0 99999999999999999999\nblast 1\n' | expect_unreadable

# A result or a withdrawal needs its time.
printf 'result 1 4200\nwithdraw 1\n' | expect_unreadable

# A move has the most numbers of any line, and takes neither fewer nor more.
printf 'move 1 1 0 0 0 5 1 0\nmove 1 1 0 0 0 5 1 0 0 0\n' | expect_unreadable

# A stray byte spoils a line wherever it is. That's any but white space, #, a sign or a digit.
for code in $(seq 0 255); do
  case $code in 9 | 1[0-3] | 32 | 35 | 43 | 45 | 4[89] | 5[0-7]) continue ;; esac
  byte=$(printf '\\0%o' "$code")
  for line in '%bfeed 0 12' 'fe%bed 0 12' 'feed %b0 12' 'feed 0 1%b2' 'feed 0 12%b' 'feed 0 12 %b'; do
    printf "$line\n" "$byte"
  done
done | expect_unreadable

# A zero byte, such as a power cut can leave in a journal, neither shortens a weight nor hides a tip.
printf 'tip 1 1 0 0 90\000000\n\000tip 2 1 0 0 500\n' | expect_unreadable
