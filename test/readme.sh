#!/bin/sh
# README.md's first journal and its C program print what it says they do.
set -eu
. test/c/build.sh

# Prints the lines of README.md that lie between those that match two patterns.
between() { sed -n "/$1/,/$2/p" README.md | sed '1d; $d'; }

compile hosts/c/plant.c
between '<< END$' '^END$' | "$scratch/plant" > "$scratch/answers"
test -s "$scratch/answers"
between '^```text$' '^```$' | diff - "$scratch/answers"

between '^```c$' '^```$' > "$scratch/example.c"
compile "$scratch/example.c"
printed=$("$scratch/example")
grep -qxF "\`$printed\`." README.md
