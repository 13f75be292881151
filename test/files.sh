#!/bin/sh
# Tries the rules for files, links, pipes and streams on the built program, $PROGRAM, in an empty
# folder.
set -eu

exits_with() {
  expected=$1
  shift
  code=0
  "$PROGRAM" "$@" 2> errors || code=$?
  [ "$code" = "$expected" ] || { echo "$*: exit code $code, expected $expected" >&2; exit 1; }
}

printf 'r = red Berry\nrrr\n' > berry.txt
"$PROGRAM" berry.txt berry.svg > counts
grep -q '^Berry  *3  *1 ' counts
grep -q '</svg>' berry.svg

# Another run saves and prints the same.
printf 'r = red\nr.r.r\n.r.r.\nr.r.r\n.r.r.\n' > dots.txt
"$PROGRAM" dots.txt first.svg > first
"$PROGRAM" dots.txt second.svg > second
cmp first second
cmp first.svg second.svg

# The chart isn't saved over by way of a link.
cp berry.txt kept.txt
ln -s berry.txt soft.svg
ln berry.txt hard.svg
exits_with 2 berry.txt soft.svg
exits_with 2 berry.txt hard.svg
exits_with 2 soft.svg berry.txt
cmp berry.txt kept.txt

# A thread count that can't be printed isn't taken for a success.
if [ -c /dev/full ]; then exits_with 3 berry.txt berry.svg > /dev/full; fi

# However the SVG is sent to standard output, it and the thread count both arrive whole and apart.
arrived_apart() { cmp berry.svg printed.svg; cmp counts printed; }
ln -s /dev/stdout link.svg
for name in /dev/stdout /dev/fd/1 link.svg; do
  "$PROGRAM" berry.txt $name 2> printed > printed.svg
  arrived_apart
  "$PROGRAM" berry.txt $name 2> printed | cat > printed.svg
  arrived_apart
done
"$PROGRAM" berry.txt printed.svg 2> printed > printed.svg
arrived_apart

# A thread count that standard error loses isn't taken for a success either.
if [ -c /dev/full ] && "$PROGRAM" berry.txt /dev/stdout > printed.svg 2> /dev/full; then exit 1; fi

# A file with something in it isn't replaced by way of a link, or of a folder that's named .svg.
mkdir folder.svg
cp kept.txt folder.svg/notes
ln -s folder.svg/notes soft.txt
ln folder.svg/notes hard.txt
ln -s berry.svg to-video.txt
for name in folder.svg/notes soft.txt hard.txt to-video.txt; do
  cp $name before
  exits_with 2 dots.txt $name > printed
  grep -q "$name.*only .svg files are replaced" errors
  cmp before $name
  [ ! -s printed ]
done

# Nor is it replaced when standard output or error is appended to it.
cp kept.txt log
exits_with 2 berry.txt log >> log
cmp kept.txt log
if "$PROGRAM" berry.txt log 2>> log; then exit 1; fi
head -n 2 log | cmp kept.txt

# An SVG that's sent to standard output or error is appended after what the file had.
ln -s /dev/stdout to-output
ln -s /dev/stderr to-error
ln -s log to-log
for name in /dev/stdout /dev/fd/1 to-output to-log; do
  cp kept.txt log
  "$PROGRAM" berry.txt $name >> log 2> printed
  cat kept.txt berry.svg | cmp log
  cmp counts printed
done
for name in /dev/stderr /dev/fd/2 to-error to-log; do
  cp kept.txt log
  "$PROGRAM" berry.txt $name 2>> log > printed
  cat kept.txt berry.svg | cmp log
  cmp counts printed
done

# A link to the file doesn't replace it when that stream can't be written.
cp kept.txt log
exits_with 3 berry.txt to-log 1< log
if "$PROGRAM" berry.txt to-log 2< log; then exit 1; fi
cmp kept.txt log

# A new name, a device and a named pipe don't have to end in .svg.
"$PROGRAM" berry.txt new.txt | cmp counts
cmp berry.svg new.txt
"$PROGRAM" berry.txt /dev/null | cmp counts
mkfifo pipe
"$PROGRAM" berry.txt pipe > printed &
cmp berry.svg pipe
wait $!
cmp counts printed

# Only the name that's given counts, even if it's a link.
ln -s log to-log.svg
"$PROGRAM" berry.txt to-log.svg | cmp counts
cmp berry.svg log
