#!/bin/sh
# Runs the built program, $PROGRAM, on a real disk. It starts in an empty folder.
set -eu
export TZ=UTC

# put FILE TEXT TIME
put() { printf '%s' "$2" > "$1"; touch -d "$3" "$1"; }

# run EXIT_CODE ARGUMENTS... leaves the report in the file out.
run() {
  expected=$1
  shift
  code=0
  "$PROGRAM" "$@" > out || code=$?
  [ "$code" = "$expected" ] || { echo "$*: exit code $code, not $expected"; cat out; exit 1; }
}

has() { grep -qF -- "$1" out || { echo "expected '$1' in:"; cat out; exit 1; }; }

snapshot() { find stick depot -printf '%p %y %s %i %T@ %C@\n' | sort; }

mkdir stick depot
run 0 stick depot

# Three names, but only two files at the depot.
for day in 1 2; do
  put "stick/$day" "sheet $day" "2026-10-2$day 11:00:00"
  put "depot/$day" "sheet $day" "2026-10-2$day 10:00:01.5"
done
cp -p stick/2 stick/link
ln depot/2 depot/link
run 0 stick depot
has '+1h: not adopted, 2 separate files'

put stick/3 'sheet 3' '2026-10-23 11:00:00'
put depot/3 'sheet 3' '2026-10-23 10:00:00.25'
put stick/lamp crew '2026-10-27 11:10:00'
put depot/lamp shed '2026-10-27 10:20:00'
run 1 stick depot
has '+1h: adopted, 3 separate files'
has "lamp: the depot's edit is later"

# London's clocks went back between the evidence and the edit.
TZ=GMT0BST,M3.5.0/1,M10.5.0
run 1 stick depot
has 'lamp: rival offsets could reverse the order'
TZ=UTC

# A pipe mustn't block the program, nor a link lead it astray, nor a name forge a line.
mkfifo stick/pipe depot/pipe
ln -s .. stick/loop
put "stick/$(printf 'bad\377\nname')" odd '2026-10-27 12:00:00'
put stick/future crew '2400-01-01 00:00:00'
put depot/future shed '1981-01-01 00:00:00'
put stick/past crew '2400-01-01 00:00:00'
put depot/past shed '1960-01-01 00:00:00'
before=$(snapshot)
run 1 stick depot
has "pipe: it isn't a regular file"
has "loop: it isn't a regular file"
has 'bad\xff\x0aname'
has "future: the stick's edit is later"
has "past: the depot's time is unknown"
[ "$before" = "$(snapshot)" ] || { echo 'the folders were changed'; exit 1; }

# A folder may be named through a link, but it still can't be compared with itself.
ln -s stick mounted
run 1 mounted/ depot
has "lamp: the depot's edit is later"
run 2 mounted stick

# A record is kept out of the folders, however it's named, and a pipe doesn't block the program.
refused() {
  run 2 stick depot "$1" "$2" 2> errors
  [ ! -s out ] && [ "$(wc -l < errors)" = 1 ] && grep -qF -- "$2" errors \
    || { echo "$*: wrong output"; cat out errors; exit 1; }
}

ln -s depot/new.rec dangling
mkfifo pipe
mkdir folder
for file in depot/new.rec mounted/new.rec "$PWD/stick/new.rec" dangling gone/crew.rec stick \
    pipe folder /dev/null; do
  refused --remember "$file"
  refused --since "$file"
done

run 1 stick depot --remember crew.rec
has '4 remembered, 6 not in step.'
[ "$before" = "$(snapshot)" ] || { echo 'the folders were changed'; exit 1; }
! grep -q sheet crew.rec || { echo 'the record holds contents'; exit 1; }

ln crew.rec depot/hard.rec
refused --remember crew.rec
refused --since crew.rec
rm depot/hard.rec

# The record keeps an odd name exactly, and still works once the folders have moved.
cp -p stick/bad* depot/
run 1 stick depot --remember crew.rec
rm stick/bad*
put stick/3 'sheet 4' '2026-10-23 11:00:00'
mv stick stick2
run 1 stick2 depot --since crew.rec
has '1 changed only on the stick, 1 removed from the stick, '

# A folder's name can't forge a line either, and a pipe in it isn't passed over.
photos="stick2/$(printf 'new\377\nphotos')"
mkdir -p "$photos/empty"
put "$photos/1" photo '2026-10-27 12:00:00'
ln "$photos/1" "$photos/2"
ln "$photos/1" "$photos/3"
run 1 stick2 depot
has '  new\xff\x0aphotos/ (3 files)'
mkfifo "$photos/pipe"
run 1 stick2 depot
has '  new\xff\x0aphotos/3'
