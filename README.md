# shiftclock

Compares a boat crew's memory stick with the depot's folder, and says which side has the later edit
of each file that differs. Files come back from a stick an hour off, or rounded to even seconds. So
it first finds the files that are identical on both sides, and learns from them the stick's offset
in each season. With a record of what was in step when the stick left, it also says who changed or
removed each file. It never writes in either folder.

## Running it

    stet build                  # writes the program to tmp/main
    tmp/main STICK DEPOT

- `--min-files N` sets how many separate files an offset needs. It's 3 by default.
- `--all` lists every file by name, even the identical ones and those in a folder that would get one
  line. It also gives both times of each file that's evidence.
- `--remember FILE` and `--since FILE` keep and use a record, as in "A whole trip" below.

It exits with 0 if all files are identical, with 1 if not, and with 2 if something couldn't be read,
or a record was refused or couldn't be saved. Times are shown in the local time zone. Here the
stick's copy looks 50 minutes newer, and isn't:

    mkdir -p tmp/stick tmp/depot
    for day in 01 02 03 04; do
      echo "buoy $day" | tee tmp/stick/$day.txt > tmp/depot/$day.txt
    done
    echo "lamp replaced" >> tmp/depot/04.txt
    for day in 01 02 03; do
      touch -d "2026-07-$day 11:00:00 UTC" tmp/stick/$day.txt
      touch -d "2026-07-$day 10:00:01 UTC" tmp/depot/$day.txt
    done
    touch -d "2026-07-04 11:10:00 UTC" tmp/stick/04.txt
    touch -d "2026-07-04 10:20:00 UTC" tmp/depot/04.txt
    TZ=UTC tmp/main tmp/stick tmp/depot

That prints:

    Clock offsets (how far the stick's times are ahead of the depot's)
      +1h: adopted, 3 separate files (3 needed)
        2026-07-01 to 2026-07-03: 01.txt, 02.txt, 03.txt
        3 times rounded down to even seconds on the stick

    Newer at the depot
      04.txt: the depot's edit is later by 9m 56s to 10m 4s
        stick 2026-07-04 11:10:00 UTC, depot 2026-07-04 10:20:00 UTC
        offset +1h (3 files, 2026-07-01 to 2026-07-03)

    1 newer at the depot, 3 identical.

NOTES.md has the rules for seasons, rival offsets, renamed files and copies that lost their times.

## One line for a whole folder

A folder that's on one side only, and holds at least three files, gets one line under "Only" or
"Removed". The number includes the files in its subfolders, and the summary still counts files:

    Removed from the depot
      2025/ (400 files)

    Only on the stick
      photos/ (120 files)
      rota.txt

    400 removed from the depot, 121 only on the stick.

The heading is true of every file in such a folder, so you can copy or delete it in one go. If the
crew had changed or added a sheet in 2025/, or it held something renamed, not compared or with a
warning, its files would be listed by name. Its other subfolders could still get a line each.

## Warnings

A stick may take two paths for one if they differ only in capitals, or in how an accent is encoded.
Look at both files before you copy either across, since it may overwrite the other:

    Only on the stick
      SHEET.TXT: may be the same file as sheet.txt at the depot

With a record, each side may turn out to have removed a different duplicate. Keep one of them, since
removing all that's listed could leave no copy:

    Removed from the stick
      a.txt: the stick kept these contents as b.txt, which the depot removed

    Removed from the depot
      b.txt: the depot kept these contents as a.txt, which the stick removed
      c.txt: the depot kept these contents as a.txt, which the stick removed

## A whole trip

Times only say which edit is later. A record says who made one, and needs no clock. **Keep one
record for each stick,** outside both folders. A record doesn't know which stick it's for, and
another stick's would make this one's stale sheets look like the crew's edits.

Load the stick, and remember what's in step as it leaves:

    mkdir -p tmp/trip/depot && cd tmp/trip
    for sheet in a b c d; do echo "buoy $sheet" > depot/$sheet.txt; done
    cp -rp depot stick
    ../main stick depot --remember crew.rec       # 4 remembered, 0 not in step.

While it's away, both sides work:

    echo "lamp replaced" >> stick/a.txt
    echo "chain worn" >> stick/b.txt
    rm depot/b.txt depot/c.txt

When it's back, `../main stick depot --since crew.rec` prints the clock offsets, and then:

    Changed on both sides
      b.txt: changed on the stick, removed from the depot

    Changed only on the stick
      a.txt

    Removed from the depot
      c.txt

    1 changed on both sides, 1 changed only on the stick, 1 removed from the depot, 1 identical.

Bring the folders into step yourself, and remember again before the next trip:

    cp -p stick/a.txt depot/
    rm stick/c.txt
    ../main stick depot --remember crew.rec       # 2 remembered, 1 not in step.

- A copy is unchanged if it has the recorded contents, whatever its time and size. So under "Changed
  only" and "Removed", the copy that you'd discard holds nothing new.
- Under "Changed on both sides", look at both copies, even if one edit is called later.
- If one side changed but the times call the other newer, neither is, and the entry says that an old
  copy may have been put back.
- A file that isn't in step keeps its old entry, as b.txt does here, until it's gone from both
  sides. Files that were never recorded, and renamed ones, are reported as they are without a
  record.
- The record holds paths and SHA-256 digests, so the folders may be mounted anywhere. Do check that
  the stick is mounted, since in an empty folder every file looks removed.
- A FILE that's inside either folder, isn't a record or is damaged is refused, and is left as it is.
  To start afresh, remove it.

## When a verdict can be wrong

The report doesn't warn of these. If one may apply, look at both copies before you overwrite either.
- **A crew's clock that no identical file shows, or only one batch.** That includes a clock that
  was changed since those files or for a spell between them, and a stick that the depot loaded,
  whose untouched files show only the depot's clock.
- **A clock that's used again long after another took over.** Even an adopted offset may be left out
  for an edit that's over 45 days from its files, or past a change of the depot's clocks, unless
  the two clocks' seasons overlap.
- **A clock that drifts,** so that its files don't agree on one offset. They're ignored.
- **A copy that lost its times, and left no identical file within a minute,** or whose delays are
  all whole quarter hours. It has to leave three if the offset decides which side got the new times.
  An empty file doesn't show a copy.
- **Two copies that lost their times,** one to each side at the same pace. They can look like a
  clock.
- **A slow copy under `--min-files 1`.** Its files that land on a quarter hour count as one, and
  then that's enough to adopt an offset.
- **A clock that's set to a wrong date after 1980.** An earlier time is unknown, and gets no verdict.

A name that's listed and then said not to exist is taken as deleted, so a damaged stick may hide a
file.

## What's proved

The proofs are about what the program finds. That it's printed as found is only tested.

A file's *shift* is how far its time on the stick is ahead of its time at the depot. An offset is
*irregular* if it isn't a time zone's. Its files are one *batch* if they were saved within a minute.
A *season* is a run of an offset's files with no gap of over 90 days.

**Identical or edited**
- Two files are found identical just when all their bytes are equal, provided that nothing changes
  them meanwhile. Each side's time and inode are those of its own file.
- Each pair that was found to differ is judged once, by its own two times, and no other pair is.

**Offsets**
- Their support comes from identical files alone. Each identical file is under some offset, unless
  it's empty, has a time before 1981 or is one file that's linked into both folders. A file with a
  time before 1981 is under none.
- An adopted offset has at least as many supporting files as `--min-files` asks for. A time zone's
  offset with that many is always adopted. That files with the same shift are gathered under one
  offset is only tested.
- No two supporting files are hard links to one another, directly or by way of the offset's other
  files.
- A file *may be a copy's* if its later time is within a minute of the later time of an identical
  file that no clock explains, on the same side. At most one such file supports each time zone's
  offset other than +0s.
- A file only goes uncounted as such a link, as part of an irregular offset's batch, or as one that
  may be a copy's, under such an offset that has another which is at least as old at the depot.
- An offset needs no more than `--min-files`, or else a twentieth of the separate identical files,
  rounded up, however many hard links they have.
- All of an offset's files show one shift, to within 4 seconds. A time zone's offset is exactly that
  shift, and an irregular one is a range within 8 seconds of it.

**Which side is newer**
- A time is found to be unknown just when it's before 1981, and then neither side is called newer.
- A side that's called newer is later by the lead that's given, which is at least 6 seconds,
  **provided that the real offset is one of those below.** That allows for rounding to 2 s, 1 s,
  10 ms, 1 ms, 1 µs or 100 ns, up or down, on either side.
  - Any offset that was seen before and after the edit, in supporting files at most 90 days apart.
  - Any season's offset, adopted or not, until a season with enough files of its own takes over. If
    the two overlap, that can be 45 days past the first one's files. The same goes backward in time.
    One file with an irregular shift never takes over.
  - Any adopted offset with a supporting file within 45 days of the edit, unless the depot's clocks
    change in between. Also any with a season that overlaps another adopted offset's, where that
    one hasn't been taken over or has such a file. Neither holds of one file's irregular shift.
  - An adopted offset with a season within 45 days of the edit, or else the whole *fallback range*.
    That has every adopted offset, and an hour either side of each that has no adopted neighbor an
    hour away. With none adopted, it's every shift up to 26 hours. So an offset with too little
    support is never all that a verdict rests on.
- Neither side is called newer if the file's time on one side is within a minute of a known copy to
  that side. A copy is known by an identical file that no clock explains, whose time on that side is
  the later one both under zero and across the fallback range. No side is said for certain to have
  got new times without such a file.
- A side is called newer whenever it leads by 6 seconds under every offset that's considered, unless
  one of its file's times is before 1981 or is taken for a copy's.
- This leaves out an irregular offset that isn't adopted and has only one file or batch, and all
  that's under "When a verdict can be wrong".

**Files that can't be read, and renamed ones**

A file that's on one side only isn't opened, unless `--since` has it recorded or it may have been
renamed. So it can be listed, or counted in a folder's line, although it couldn't be read.
- A file is only found identical or edited if both copies were opened, and compared with no failure.
- It's only found to be on one side if the other's listing has nothing by that name, and has no link
  or unreadable folder on the way to it. Every file in either listing is accounted for.
- Pairing renamed files loses no name and lists none twice. It only joins a file that's on the stick
  alone with one that's at the depot alone, and never two that were found to differ.
- What couldn't be compared is assigned to "Not compared". Unless the run stops with an error, the
  exit code that's worked out is 2 just when something was found unreadable, and 0 just when all
  files are identical under the same names.

**Records**

Here contents count as the same if their SHA-256 is, and nothing may change a file as it's read.
- A file is only found to be changed on one side, or removed, if the copy that you'd discard was
  read to its end and has the recorded contents. A copy that's found changed was read, and has
  others.
- Each recorded file that differs or is on one side only gets such a finding, or else is marked as
  unreadable. No other file gets one, and nothing else about any file is altered.
- A file that changed on one side is assigned to that side's section just when the times don't call
  the other newer. No file with such a finding is assigned to "Newer" or "Only".
- A record only gains the contents of a path whose two copies were found identical, taken from the
  very bytes that were compared. It gains every such path.
- Every other path keeps its entry, unless both listings show that no file is there.
- A record's bytes read back as that record.

**One line for a folder**
- A folder is found to be on one side only just when it could be read, and the other's listing has
  nothing by that name, and has no link or unreadable folder on the way to it.
- It's picked for a line just when it holds at least three files, and all that was found below it is
  assigned to the same "Only" or "Removed" section, with no warning. Its number is the count of
  those files. Of several such folders above a file, the outermost is chosen.
- So nothing in it was found to be unreadable, renamed or changed since it was recorded, and no file
  in a removed folder is new.

**Warnings**
- A file that's assigned to "Only" gets a warning just when the other side's listing has a regular
  file with a matching path. Which paths match is only tested.
- A file that's found to be removed from one side gets one just when a file with the same recorded
  contents, not empty, is found to be removed from the other.
- Each warning names the first such file.

**Writes**
- Without `--remember`, the program makes no call that changes a file. The system may still update
  access times.
- With it, the only such call saves FILE, and only once the paths of FILE and of any link's target
  were found to be outside both folders.

## What's only tested

- That the offsets which are considered include the real one, and not many more. That's tried in
  made-up worlds whose true order is known, with seasons, irregular offsets, two clocks at once,
  hard links, touched files and copies that lost their times.
- That files which aren't counted, as they may be a copy's, can still withhold a verdict.
- That evidence stops at a change of the local clocks, however short the season, and that a season
  which may be back is a rival.
- Which files are empty, which shifts count as a time zone's, and that an irregular offset needs its
  full twentieth.
- That 6 seconds are enough for a clock that rounding makes look like a time zone's.
- Spotting a copy by files whose side is uncertain, and describing the rounding. Of that, it's only
  proved that nothing is found to be rounded to nanoseconds.
- That the listings have every file and every unreadable folder, and that renamed files are found,
  also on a failing disk.
- The report's text. Where each file is listed, and its warning, are compared with a plain version's
  answer, for generated folders.
- That a folder's line is printed once, in place of its files and where the first would have been,
  and not under `--all`. That's compared with a plain version too, for generated trees.
- That FILE's record is the one that's used and renewed, over generated trips that are compared with
  a plain version. Refusing a FILE that's damaged, or is in a folder by a hard link or as a link
  that leads out. A second mount of a folder is looked for in the same way, but hasn't been tried.
- That a kill, a power cut or a failing disk leaves the old record or the new one, and that two runs
  at once lose nothing. That needs a disk with a journal, so don't keep records on FAT.
- The built program on a real disk, with links, pipes, odd names and 20,000 files a side. FAT's
  rounding is imitated there: no real stick has been tried.

That a file's size and time didn't change while it was compared or read for `--since` is checked at
run time.
