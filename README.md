# shiftclock

Compares a boat crew's memory stick with the depot's folder, and says which side has the later edit
of each file that differs. Files come back from a stick an hour off, or rounded to even seconds. So
it first finds the files that are identical on both sides, and learns from them the stick's offset
in each season. It only reads.

## Running it

    stet build                  # writes the program to tmp/main
    tmp/main STICK DEPOT

- `--min-files N` sets how many separate files an offset needs. It's 3 by default.
- `--all` lists the identical files too, and both times of each file that's evidence.

It exits with 0 if all files are identical, with 1 if not, and with 2 if something couldn't be read.
Times are shown in the local time zone. Here the stick's copy looks 50 minutes newer, and isn't:

    mkdir -p tmp/stick tmp/depot
    for day in 01 02 03 04; do
      echo "buoy $day" | tee tmp/stick/$day.txt > tmp/depot/$day.txt
    done
    echo "lamp replaced" >> tmp/depot/04.txt
    for day in 01 02 03; do
      touch -d "2026-07-$day 11:00:00 UTC" tmp/stick/$day.txt
      touch -d "2026-07-$day 10:00:01 UTC" tmp/depot/$day.txt
    done
    touch -d "2026-07-04 11:10:00 UTC" tmp/stick/04.txt
    touch -d "2026-07-04 10:20:00 UTC" tmp/depot/04.txt
    TZ=UTC tmp/main tmp/stick tmp/depot

That prints:

    Clock offsets (how far the stick's times are ahead of the depot's)
      +1h: adopted, 3 separate files (3 needed)
        2026-07-01 to 2026-07-03: 01.txt, 02.txt, 03.txt
        3 times rounded down to even seconds on the stick

    Newer at the depot
      04.txt: the depot's edit is later by 9m 56s to 10m 4s
        stick 2026-07-04 11:10:00 UTC, depot 2026-07-04 10:20:00 UTC
        offset +1h (3 files, 2026-07-01 to 2026-07-03)

    1 newer at the depot, 3 identical.

NOTES.md has the rules for seasons, rival offsets, renamed files and copies that lost their times.

## What's proved

- Two files are found identical just when all their bytes are equal, provided that nothing changes
  them meanwhile. Only a pair that was found to differ is judged as an edit.
- An adopted offset has at least the required number of supporting files. Each shows that offset to
  within 4 seconds, and no two of them share a device and inode, as hard links do.
- Given the offsets that may apply to an edit, the side that's called newer really is later under
  every one of them, and under any rounding to 2 s, 1 s, 10 ms, 1 ms, 1 µs or 100 ns, up or down, on
  either side. Choosing those offsets is only tested.
- The program makes no call that changes a file. The system may still update access times.

## What's only tested

- Choosing the offsets for an edit's season, against made-up worlds whose true order is known.
- Walking the folders, pairing files, and reporting what can't be read, also on a failing disk.
- Spotting times that a copy stamped, describing the rounding, and writing the report.
- The built program on a real disk, with links, pipes, odd names and 20,000 files a side. FAT's
  rounding is imitated there: no real stick has been tried.

That a file's size and time didn't change while it was compared is checked at run time.
