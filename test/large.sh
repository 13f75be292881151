#!/bin/sh
# Runs the built program, $PROGRAM, on the largest charts, in an empty folder.
set -eu

# Backstitch around every square of a full-coverage picture.
awk 'BEGIN {
  print "k = black"
  for (x = 0; x < 250; x++) row = row "."
  for (y = 0; y < 200; y++) print row
  for (y = 0; y <= 200; y++) print "backstitch k: 0," y " 250," y
  for (x = 0; x <= 250; x++) print "backstitch k: " x ",0 " x ",200"
}' > mesh.txt
"$PROGRAM" mesh.txt mesh.svg > counts
grep -q '^Total  *0  *100450 ' counts
[ "$(grep -c 'class="backstitch"' mesh.svg)" = 100450 ]

# The longest line there can be, which threads keep joining in the middle from short lines beside it.
awk 'BEGIN {
  print "k = black"
  for (y = 0; y < 2; y++) { for (x = 0; x < 1000000; x++) printf "."; print "" }
  for (x = 5; x < 1000000; x += 37) print "backstitch k: " x ",0 " x ",1"
  print "backstitch k: 0,2 1000000,2"
}' > comb.txt
"$PROGRAM" comb.txt /dev/null > counts
grep -q '^Total  *0  *1027027 ' counts

# A color with very many starts. Each thread sews four lone crosses.
awk 'BEGIN {
  print "r = red"
  for (x = 0; x < 200; x++) { dots = dots "r...."; blank = blank "....." }
  for (y = 0; y < 1000; y++) print (y % 5 ? blank : dots)
}' > lone.txt
"$PROGRAM" lone.txt lone.svg --reuse 15 > counts
grep -q '^Total  *40000  *10000 ' counts
[ "$(grep -c 'rest of thread [0-9]* of 10000<' lone.svg)" = 30000 ]
