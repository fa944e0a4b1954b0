#!/bin/sh
# Builds the library for C, and tests it through its callers. It runs in the package's folder.
set -eu

stet build --lib c stockpile.stet -o dist/c

compile() {
  cc -O2 -Wall -Wextra -Werror -iquote dist/c "$@" dist/c/libstockpile.a -pthread -lm
}

compile hosts/c/plant.c -o dist/plant
for journal in week refusals; do
  dist/plant < "hosts/c/$journal.journal" > "dist/$journal.out"
  diff "hosts/c/$journal.expected" "dist/$journal.out"
done

# A line that can't be read is reported, and makes no call.
status=0
printf 'tip 1 1\nfeed 0 1x\nfeed 0 99999999999999999999\nblast 1\n' | dist/plant > dist/bad.out 2>&1 || status=$?
test "$status" -eq 1
printf "can't read line %s\n" 1 2 3 4 | diff - dist/bad.out

# A zero byte, such as a power cut can leave in a journal, neither shortens a weight nor hides a tip.
status=0
printf 'tip 1 1 0 0 90\000000\n\000tip 2 1 0 0 500\n' | dist/plant > dist/bad.out 2>&1 || status=$?
printf "can't read line %s\n" 1 2 | diff - dist/bad.out
test "$status" -eq 1

compile hosts/c/readers.c -o dist/readers
dist/readers

compile hosts/c/full_size.c -o dist/full_size
dist/full_size
