#!/bin/sh
# Runs the built program, $PROGRAM, in an empty folder.
set -eu

printf 'r = red Berry\nrrr\n' > berry.txt
"$PROGRAM" berry.txt berry.svg > counts
grep -q '^Berry  *3  *1 ' counts
grep -q '</svg>' berry.svg

# Another run gives the same route.
printf 'r = red\nr.r.r\n.r.r.\nr.r.r\n.r.r.\n' > dots.txt
"$PROGRAM" dots.txt first.svg > first
"$PROGRAM" dots.txt second.svg > second
cmp first second
cmp first.svg second.svg

exits_with() {
  expected=$1
  shift
  code=0
  "$PROGRAM" "$@" 2> errors || code=$?
  [ "$code" = "$expected" ] || { echo "$*: exit code $code, expected $expected" >&2; exit 1; }
}

# The chart isn't saved over by way of a link.
cp berry.txt kept.txt
ln -s berry.txt soft.svg
ln berry.txt hard.svg
exits_with 2 berry.txt soft.svg
exits_with 2 berry.txt hard.svg
exits_with 2 soft.svg berry.txt
cmp berry.txt kept.txt

# A thread count that can't be printed isn't taken for a success.
if [ -c /dev/full ]; then exits_with 3 berry.txt berry.svg > /dev/full; fi

# However the SVG is sent to standard output, it and the thread count both arrive whole and apart.
arrived_apart() { cmp berry.svg printed.svg; cmp counts printed; }
ln -s /dev/stdout link.svg
for name in /dev/stdout /dev/fd/1 link.svg; do
  "$PROGRAM" berry.txt $name 2> printed > printed.svg
  arrived_apart
  "$PROGRAM" berry.txt $name 2> printed | cat > printed.svg
  arrived_apart
done
"$PROGRAM" berry.txt printed.svg 2> printed > printed.svg
arrived_apart

# A thread count that standard error loses isn't taken for a success either.
if [ -c /dev/full ] && "$PROGRAM" berry.txt /dev/stdout > printed.svg 2> /dev/full; then exit 1; fi

# A file with something in it isn't replaced by way of a link, or of a folder that's named .svg.
mkdir folder.svg
cp kept.txt folder.svg/notes
ln -s folder.svg/notes soft.txt
ln folder.svg/notes hard.txt
ln -s berry.svg to-video.txt
for name in folder.svg/notes soft.txt hard.txt to-video.txt; do
  cp $name before
  exits_with 2 dots.txt $name > printed
  grep -q "$name.*only .svg files are replaced" errors
  cmp before $name
  [ ! -s printed ]
done

# Nor is it replaced when standard output or error is appended to it.
cp kept.txt log
exits_with 2 berry.txt log >> log
cmp kept.txt log
if "$PROGRAM" berry.txt log 2>> log; then exit 1; fi
head -n 2 log | cmp kept.txt

# An SVG that's sent to standard output or error is appended after what the file had.
ln -s /dev/stdout to-output
ln -s /dev/stderr to-error
ln -s log to-log
for name in /dev/stdout /dev/fd/1 to-output to-log; do
  cp kept.txt log
  "$PROGRAM" berry.txt $name >> log 2> printed
  cat kept.txt berry.svg | cmp log
  cmp counts printed
done
for name in /dev/stderr /dev/fd/2 to-error to-log; do
  cp kept.txt log
  "$PROGRAM" berry.txt $name 2>> log > printed
  cat kept.txt berry.svg | cmp log
  cmp counts printed
done

# A link to the file doesn't replace it when that stream can't be written.
cp kept.txt log
exits_with 3 berry.txt to-log 1< log
if "$PROGRAM" berry.txt to-log 2< log; then exit 1; fi
cmp kept.txt log

# A new name, a device and a named pipe don't have to end in .svg.
"$PROGRAM" berry.txt new.txt | cmp counts
cmp berry.svg new.txt
"$PROGRAM" berry.txt /dev/null | cmp counts
mkfifo pipe
"$PROGRAM" berry.txt pipe > printed &
cmp berry.svg pipe
wait $!
cmp counts printed

# Only the name that's given counts, even if it's a link.
ln -s log to-log.svg
"$PROGRAM" berry.txt to-log.svg | cmp counts
cmp berry.svg log

# Backstitch around every square of a full-coverage picture.
awk 'BEGIN {
  print "k = black"
  for (x = 0; x < 250; x++) row = row "."
  for (y = 0; y < 200; y++) print row
  for (y = 0; y <= 200; y++) print "backstitch k: 0," y " 250," y
  for (x = 0; x <= 250; x++) print "backstitch k: " x ",0 " x ",200"
}' > mesh.txt
"$PROGRAM" mesh.txt mesh.svg > counts
grep -q '^Total  *0  *100450 ' counts
[ "$(grep -c 'class="backstitch"' mesh.svg)" = 100450 ]

# The longest line there can be, which threads keep joining in the middle from short lines beside it.
awk 'BEGIN {
  print "k = black"
  for (y = 0; y < 2; y++) { for (x = 0; x < 1000000; x++) printf "."; print "" }
  for (x = 5; x < 1000000; x += 37) print "backstitch k: " x ",0 " x ",1"
  print "backstitch k: 0,2 1000000,2"
}' > comb.txt
"$PROGRAM" comb.txt /dev/null > counts
grep -q '^Total  *0  *1027027 ' counts

# A color with very many starts. Each thread sews four lone crosses.
awk 'BEGIN {
  print "r = red"
  for (x = 0; x < 200; x++) { dots = dots "r...."; blank = blank "....." }
  for (y = 0; y < 1000; y++) print (y % 5 ? blank : dots)
}' > lone.txt
"$PROGRAM" lone.txt lone.svg --reuse 15 > counts
grep -q '^Total  *40000  *10000 ' counts
[ "$(grep -c 'rest of thread [0-9]* of 10000<' lone.svg)" = 30000 ]
