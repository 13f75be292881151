#!/bin/sh
# Runs the built program, $PROGRAM, in an empty folder.
set -eu

printf 'r = red Berry\nrrr\n' > berry.txt
"$PROGRAM" berry.txt berry.svg > counts
grep -q '^Berry  *3  *1 ' counts
grep -q '</svg>' berry.svg

# Another run gives the same route.
printf 'r = red\nr.r.r\n.r.r.\nr.r.r\n.r.r.\n' > dots.txt
"$PROGRAM" dots.txt first.svg > first
"$PROGRAM" dots.txt second.svg > second
cmp first second
cmp first.svg second.svg

exits_with() {
  expected=$1
  shift
  code=0
  "$PROGRAM" "$@" 2> errors || code=$?
  [ "$code" = "$expected" ] || { echo "$*: exit code $code, expected $expected" >&2; exit 1; }
}

# The chart isn't saved over by way of a link.
cp berry.txt kept.txt
ln -s berry.txt soft.svg
ln berry.txt hard.svg
exits_with 2 berry.txt soft.svg
exits_with 2 berry.txt hard.svg
exits_with 2 soft.svg berry.txt
cmp berry.txt kept.txt

# A thread count that can't be printed isn't taken for a success.
if [ -c /dev/full ]; then exits_with 3 berry.txt berry.svg > /dev/full; fi

# However the SVG is sent to standard output, it and the thread count both arrive whole and apart.
arrived_apart() { cmp berry.svg printed.svg; cmp counts printed; }
ln -s /dev/stdout link.svg
for name in /dev/stdout /dev/fd/1 link.svg; do
  "$PROGRAM" berry.txt $name 2> printed > printed.svg
  arrived_apart
  "$PROGRAM" berry.txt $name 2> printed | cat > printed.svg
  arrived_apart
done
"$PROGRAM" berry.txt printed.svg 2> printed > printed.svg
arrived_apart

# A thread count that standard error loses isn't taken for a success either.
if [ -c /dev/full ] && "$PROGRAM" berry.txt /dev/stdout > printed.svg 2> /dev/full; then exit 1; fi

# Backstitch around every square of a full-coverage picture.
awk 'BEGIN {
  print "k = black"
  for (x = 0; x < 250; x++) row = row "."
  for (y = 0; y < 200; y++) print row
  for (y = 0; y <= 200; y++) print "backstitch k: 0," y " 250," y
  for (x = 0; x <= 250; x++) print "backstitch k: " x ",0 " x ",200"
}' > mesh.txt
"$PROGRAM" mesh.txt mesh.svg > counts
grep -q '^Total  *0  *100450 ' counts
[ "$(grep -c 'class="backstitch"' mesh.svg)" = 100450 ]

# A color with very many starts. Each thread sews four lone crosses.
awk 'BEGIN {
  print "r = red"
  for (x = 0; x < 200; x++) { dots = dots "r...."; blank = blank "....." }
  for (y = 0; y < 1000; y++) print (y % 5 ? blank : dots)
}' > lone.txt
"$PROGRAM" lone.txt lone.svg --reuse 15 > counts
grep -q '^Total  *40000  *10000 ' counts
[ "$(grep -c 'rest of thread [0-9]* of 10000<' lone.svg)" = 30000 ]
