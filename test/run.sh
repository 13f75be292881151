#!/bin/sh
# Runs the built program, $PROGRAM, in an empty folder.
set -eu

printf 'r = red Berry\nrrr\n' > berry.txt
"$PROGRAM" berry.txt berry.svg > counts
grep -q '^Berry  *3  *1 ' counts
grep -q '</svg>' berry.svg
