# shiftclock

Boat crews carry service sheets on memory sticks, and the files come back looking an hour off, or
rounded to even seconds. Going by those times, a storekeeper could overwrite the later edit with the
earlier one.

shiftclock compares a stick with the depot's folder. From the files that are identical on both sides
it learns the stick's *offset*, which is how far its times are ahead of the depot's, and may differ
by season. For each file that differs, it then says which side has the later edit and why, or that
it can't tell. With a record of what was in step when the stick left, it also says who changed or
removed each file. It runs on Linux, and never writes in either folder.

## Comparing a stick with the depot

Build the program with `stet build`, and run it as `tmp/main STICK DEPOT`. This example makes three
identical sheets, and a fourth whose copy on the stick looks 50 minutes newer but isn't. Run it from
the top of the project:

    stet build
    mkdir -p tmp/stick tmp/depot
    for day in 01 02 03 04; do
      echo "buoy $day" | tee tmp/stick/$day.txt > tmp/depot/$day.txt
    done
    echo "lamp replaced" >> tmp/depot/04.txt
    for day in 01 02 03; do
      touch -d "2026-07-$day 11:00:00 UTC" tmp/stick/$day.txt
      touch -d "2026-07-$day 10:00:01 UTC" tmp/depot/$day.txt
    done
    touch -d "2026-07-04 11:10:00 UTC" tmp/stick/04.txt
    touch -d "2026-07-04 10:20:00 UTC" tmp/depot/04.txt
    TZ=UTC tmp/main tmp/stick tmp/depot

That prints:

    Clock offsets (how far the stick's times are ahead of the depot's)
      +1h: adopted, 3 separate files (3 needed)
        2026-07-01 to 2026-07-03: 01.txt, 02.txt, 03.txt
        3 times rounded down to even seconds on the stick

    Newer at the depot
      04.txt: the depot's edit is later by 9m 56s to 10m 4s
        stick 2026-07-04 11:10:00 UTC, depot 2026-07-04 10:20:00 UTC
        offset +1h (3 files, 2026-07-01 to 2026-07-03)

    1 newer at the depot, 3 identical.

An offset is *adopted* once enough separate files show it. Any other offset that may have applied to
an edit is a *rival*. Times are shown in the local time zone, which should be the depot's.

- `--min-files N` sets how many separate files an offset needs. It's 3 by default.
- `--all` lists every file by name, even the identical ones and those in a folder that would get one
  line. It also gives both times of each file that's evidence.
- `--remember FILE` saves a record, and `--since FILE` uses it, as the next section shows.

The program exits with 0 if all files are identical under the same names, and with 1 if they aren't.
It exits with 2 if something couldn't be read, or a record was refused or couldn't be saved.

## A whole trip

Times only say which edit is later. A record says who made one, and needs no clock. **Keep one
record for each stick,** outside both folders. A record doesn't know which stick it's for, and
another stick's would make this one's stale sheets look like the crew's edits.

Load the stick, and remember what's in step as it leaves:

    mkdir -p tmp/trip/depot && cd tmp/trip
    for sheet in a b c d; do echo "buoy $sheet" > depot/$sheet.txt; done
    cp -rp depot stick
    ../main stick depot --remember crew.rec       # 4 remembered, 0 not in step.

While it's away, both sides work:

    echo "lamp replaced" >> stick/a.txt
    echo "chain worn" >> stick/b.txt
    rm depot/b.txt depot/c.txt

When it's back, `../main stick depot --since crew.rec` prints the clock offsets, and then:

    Changed on both sides
      b.txt: changed on the stick, removed from the depot

    Changed only on the stick
      a.txt

    Removed from the depot
      c.txt

    1 changed on both sides, 1 changed only on the stick, 1 removed from the depot, 1 identical.

Bring the folders into step yourself, and remember again before the next trip:

    cp -p stick/a.txt depot/
    rm stick/c.txt
    ../main stick depot --remember crew.rec       # 2 remembered, 1 not in step.

- A copy is unchanged if it has the recorded contents, whatever its time and size. So under "Changed
  only" and "Removed", the copy that you'd discard holds nothing new.
- Under "Changed on both sides", look at both copies, even if one edit is called later.
- If one side changed but the times call the other newer, neither is, and the entry says that an old
  copy may have been put back.
- A file that isn't in step keeps its old entry, as b.txt does here, until it's gone from both
  sides. Files that were never recorded, and renamed ones, are reported as they are without a
  record.
- The record holds paths and SHA-256 digests, so the folders may be mounted anywhere. Do check that
  the stick is mounted, since in an empty folder every file looks removed.
- A FILE that's inside either folder, isn't a record or is damaged is refused, and is left as it is.
  To start afresh, remove it.

## One line for a whole folder

A folder that's on one side only, and holds at least three files, gets one line under "Only" or
"Removed". The number includes the files in its subfolders, and the summary still counts files:

    Removed from the depot
      2025/ (400 files)

    Only on the stick
      photos/ (120 files)
      rota.txt

    400 removed from the depot, 121 only on the stick.

The heading is true of every file in such a folder, so you can copy or delete it in one go. If the
crew had changed or added a sheet in 2025/, or it held something renamed, not compared or with a
warning, its files would be listed by name. Its other subfolders could still get a line each.

## Warnings

A stick may take two paths for one if they differ only in capitals, or in how an accent is encoded.
Look at both files before you copy either across, since it may overwrite the other:

    Only on the stick
      SHEET.TXT: may be the same file as sheet.txt at the depot

With a record, each side may turn out to have removed a different duplicate. Keep one of them, since
removing all that's listed could leave no copy:

    Removed from the stick
      a.txt: the stick kept these contents as b.txt, which the depot removed

    Removed from the depot
      b.txt: the depot kept these contents as a.txt, which the stick removed
      c.txt: the depot kept these contents as a.txt, which the stick removed

## When a verdict can be wrong

The report doesn't warn of these. If one may apply, look at both copies before you overwrite either.
- **No identical file shows the crew's clock, or only one batch does.** A batch is files that were
  saved within a minute. The clock may have been changed since those files, or for a spell between
  them. If the depot loaded the stick, its untouched files show only the depot's clock.
- **A clock is used again long after another took over.** Even an adopted offset may be left out for
  an edit that's over 45 days from its files, or past a change of the depot's clocks, unless the two
  clocks' seasons overlap.
- **A clock drifts,** so that its files don't agree on one offset. They're then ignored.
- **A clock is set to a wrong date after 1980,** even one in the future.
- **A copy lost its times, and left too little sign of that.** It's missed if it left no identical
  file within a minute, or if its delays are all whole quarter hours. It has to leave three files if
  the offset decides which side got the new times. An empty file doesn't show a copy.
- **Two copies lost their times,** one to each side at the same pace. They can look like a clock.
- **A copy was slow, and you gave `--min-files 1`.** Its files that land on a quarter hour count as
  one, and then that's enough to adopt an offset.

## Other limits

- A file that's on one side only isn't opened, unless `--since` has it recorded or it may have been
  renamed. So it can be listed, or counted in a folder's line, although it couldn't be read.
- A name that's listed and then said not to exist is taken as deleted, so a damaged stick may hide a
  file.
- Nothing should change the files during a run. The program checks that a file's size and time stay
  the same while it's compared or read for `--since`, and can't see any other change.
- Reading a file may update its access time.
- A record needs a disk with a journal to survive a power cut, so don't keep one on FAT.
- No real stick has been tried, and nor has a second mount of a folder. The tests imitate FAT's
  rounding.

## What's proved

You can rely on the following for every input, provided that nothing changes the files during the
run. The proofs cover what the program concludes from its listings of the two folders. That those
listings are complete, and that the conclusions are printed faithfully, is only tested.

- **An identical file is never called edited.** Two files are called identical just when all of
  their bytes are equal, whatever their times say.
- **An offset is adopted only when enough separate, identical files agree on it.** It takes at least
  `--min-files` of them, and hard links count once. Toward a time zone's offset other than +0s, so
  do the files of a copy that lost its times. They're known by being stamped within a minute of an
  identical file that no clock explains.
- **A side that's called newer really is later,** by the lead that's given, which is at least 6
  seconds. That allows for either time being rounded up or down to 2 s, 1 s, 10 ms, 1 ms, 1 µs or
  100 ns. It holds **provided that the crew's real offset is among those considered.** That can
  fail in the ways listed under "When a verdict can be wrong".
- **A clock that may still be in use is considered.** That covers an offset that was seen both
  before and after the edit, at most 90 days apart, and one that no adopted offset has taken over
  from. It also covers an adopted offset that was seen within 45 days of the edit, unless the
  depot's clocks changed in between. If two adopted offsets were in use at once, each is considered
  wherever the other's season hasn't been taken over. One file or batch doesn't show a clock, unless
  its offset is a time zone's.
- **A verdict never rests on an offset with too little support alone.** If no offset is adopted, it
  has to hold under every shift of up to 26 hours.
- **A time that says nothing of an edit gives no verdict.** That's a time before 1981, which
  supports no offset either. It's also a time within a minute of a copy that lost its times, if an
  identical file shows for certain that the copy went to that side.
- **A verdict isn't withheld without a reason.** A side is called newer whenever it leads by 6
  seconds under every offset that's considered, unless a time is before 1981 or is taken for a
  copy's.
- **Every listed file is accounted for.** A file is called identical or edited only if both copies
  were compared without a failure. It's called missing from a side only if no link or unreadable
  folder could hide it there. A pair is called renamed only if its bytes are equal.
- **Under "Changed only" and "Removed", the copy that you'd discard holds nothing new.** It was read
  to its end, and has the recorded SHA-256. A record only gains contents that both sides held at
  once, and it reads back as it was written.
- **A folder's line is true of everything that was found in it.** Its count is right, and nothing in
  it was found to be unreadable, renamed or changed, or has a warning. No file in a removed folder
  is new.
- **No warning is left out.** A file under "Only" gets one if the other side has a file with a
  matching path, though which paths match is only tested. A removed file that isn't empty gets one
  if the same contents are under the other "Removed" heading.
- **Nothing in either folder is written, renamed or removed.** The only file that's ever saved is
  the FILE of `--remember`, and only once its path, and that of any link's target, were found to be
  outside both folders.

## What's only tested

- The offsets that are considered include the real one, and not many more. The tests use made-up
  worlds whose true order is known, with seasons, two clocks at once, hard links, touched files and
  copies that lost their times. They also check that 6 seconds are enough for a clock that rounding
  makes look like a time zone's.
- Files that agree are gathered under one offset, and empty ones are left out. A time zone's offset
  is told from any other, and the others need their full extra support.
- Evidence stops at a change of the depot's clocks, however short the season. A season that may be
  back is a rival, and so is the offset of files that aren't counted because they may be a copy's.
- A copy is spotted even if it's uncertain which side it went to, and rounding is described rightly.
- The listings have every file and every unreadable folder, and renamed files are found, even on a
  failing disk.
- The report prints what was found. Its sections, warnings and folder lines are compared with a
  plain version of the rules, for generated folders and trips.
- The record in FILE is the one that's used and renewed. A FILE is refused if it's damaged, or is in
  either folder by a hard link or as a link that leads out.
- A kill, a power cut or a failing disk leaves the old record or the new one, and two runs at once
  lose nothing.
- The built program works on a real disk, with links, pipes, odd names and 20,000 files a side.

## Working on it

NOTES.md has the rules that must always hold, and the finer ones for seasons, rivals and copies. To
check a change, run `stet prove --thorough` and then `stet test --thorough --scripts`.
`stet prove --list-claims` gives the exact wording of all that's proved.

Start at `run` in src/main.stet. The modules in src/ do these jobs:

| Job | Modules |
|-|-|
| Listing the folders, and pairing their files | survey, contents, renames |
| Finding the offsets | offsets, links, copies |
| Placing them in time | clock_model, seasons, local_clocks |
| Judging each edit | comparison, rivals, order, stamps |
| Keeping and using a record | records, record_file, fates |
| Writing the report | report, sections, warnings, rounding, wording |

A spec function or a test's plain version may look just like the code that it checks. Keep the two
separate, so that one slip can't change both. The tests that run the whole program are in
src/main.tests and src/end_to_end/, and the scripts in test/ run the built one.
