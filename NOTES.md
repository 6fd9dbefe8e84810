# Notes

## Rules that must always hold
1. A file with the same contents on both sides is never reported as edited, whatever its times say.
2. An offset is adopted only when enough separate files support it. Hard links count once, both in
   an offset's support and in the support that it needs. Files that one copy may have stamped count
   once toward a time zone's offset other than +0s.
3. Neither side is called newer if rounding or a rival offset could reverse the order, or leave a
   lead of under 6 seconds. An adopted offset that's still in use is always a rival.
4. A time before 1981 never makes a side newer, and never supports an offset.
5. A file that couldn't be read is never called identical, edited, missing, changed, unchanged or
   removed, even by a folder's line.
6. A file is called changed on one side only, or removed, only if the copy that the storekeeper
   would discard has just the recorded contents. A folder's line calls all of its files removed.
7. No warning on a file under "Only" or "Removed" is left out, or hidden by a folder's line.
8. Nothing on the stick or at the depot is written, renamed or removed.
9. A record only gains contents that both sides held at once.
10. A save that fails or is killed leaves the old record or the new one, whole.

## Other rules

### Pairing files
- Two folders that are the same, or one inside the other, are refused.
- Files are paired by their exact paths. Of the rest, two with the same contents are paired as
  renamed, if they aren't empty and neither side has another such unpaired copy.
- Symbolic links, pipes and devices are not compared. Nor is a file that faces one of those or a
  folder, even if it's recorded. Empty folders aren't mentioned.

### Times and rounding
- A time before 1981-01-01 00:00:00 UTC is unknown. A differing file's entry then says which time is
  unknown, in place of any other reason.
- Any time may have been rounded, either way, by the coarsest step that it falls on. So two times on
  even seconds have to be at least 10 seconds apart, after the offset, for one to be newer.
- Where only the 6 seconds withhold a verdict, the entry says that the edits are too close to call.
  So does each "with offset" line, for its own offset.
- Under an irregular offset, a time is said to be rounded just when it falls on a coarser step than
  its other copy's. Nothing is said to be rounded to nanoseconds.

### Offsets and their support
- A file is no evidence, of an offset or of a copy, if it's empty, has an unknown time, or is hard
  linked into both folders.
- The depot's clock is the reference. An offset is a time zone's if it's a whole number of quarter
  hours, up to 26 hours. Any other is irregular.
- All of an offset's files show one shift, to within 4 seconds. A time zone's offset is exactly that
  shift, and an irregular one is a range within 8 seconds of it.
- Names count as one file if they share an inode on either side, or a chain of such names joins them.
  For an offset's support, the chain has to be among that offset's own files.
- For an irregular offset, files saved within a minute of each other are one batch, and count once.
  Its support also has to be a twentieth of all the separate files with irregular shifts.
- A lone file or batch with an irregular shift was most likely touched or copied, so it's no rival.
  `--min-files 1` may adopt its offset, but that explains no new time, ends no season, reaches no
  edit and is never still in use. It's allowed for as in an unseen season, which makes the side of
  its own file's new time uncertain.

### Seasons and rivals
A season is a run of an offset's files with no gap of over 90 days. An offset's support is counted
over all its seasons. An adopted offset reaches 45 days past its files, unless the depot's clocks
change first. An offset with too little support can withhold a verdict, but never gives one.

These are the rivals for an edit:
- **A season that hasn't been taken over** by one with enough files of its own. So between two
  seasons both are rivals. If the two overlap, the first lasts for 45 days past its own files.
- **An unseen season,** where no adopted offset reaches. That allows for every adopted offset, and
  for an hour either side of each, unless an offset an hour from it is adopted too. If none is
  adopted, it allows for every shift up to 26 hours, and zero isn't assumed.
- **A season that may be back.** If the depot's clocks don't change in the year after the edit, as
  under UTC, a season may be over at any time beyond its own files. So an offset that was seen an
  hour from it is a rival there, unless another year's files show the season lasting through that
  date and 8 days either side.
- **An adopted offset that's still in use,** although it was taken over. It is within 45 days of any
  of its supporting files, unless the depot's clocks change between that file and the edit. Here a
  change to just the zone's name doesn't count.
- **An adopted offset that was used alongside another,** so that their seasons overlap. It's still
  in use wherever the other's season hasn't been taken over, or has such a file within 45 days. That
  isn't passed on to a third offset that only overlaps the first.
- **Files that aren't counted, as they may be a copy's.** Their offset is a rival wherever the season
  that they'd be in hasn't been taken over, even months from the file that counts. They never give a
  verdict or end a season.

### Copies that lost their times
A copy is shown by an identical file that no clock explains. Its new time is the later of its two.
- **For support,** no offset is applied. A file may be a copy's if the later of its two times is
  within a minute of such a new time, on the same side. Under each time zone's offset but +0s, all
  those files count as one, the oldest at the depot.
- **For a verdict,** a differing file's time is taken for a copy's if it's within a minute of one
  such new time, on the same side. Then neither side is called newer.
- There the side of the new time is uncertain if the offset decides which is later, where it may be
  zero or any that an unseen season allows for. Either time may then be the copy's, but it takes
  three such files (or `--min-files`, if that's fewer), and each hard link counts. If only they
  withhold a verdict, the entry says that they got new times on one side or the other. So with no
  offset adopted, later edits of a batch that was copied the same day get no verdict.

### Records
- A record holds no times, sizes or names of the two folders. An empty file, a folder, a pipe or a
  device isn't a record.
- A renamed pair isn't in step, so `--remember` doesn't record it, and both names keep their
  entries.
- A path is known to be gone from a side if nothing is there, or just a readable folder, and no link
  or unreadable folder is on the way. Only `--remember` drops an entry, and it saves even if some
  files couldn't be read.
- `--since` reads all of each recorded file that differs or is on one side only. So one that can't
  be read is not compared, and makes the exit code 2, even if it's only on one side.
- FILE is inside a folder if it's there or leads there, even by a link whose target doesn't exist
  yet. So is a FILE that's a hard link to a file there, or is itself a link there that leads out.
  Any other link is followed, and stays a link.
- Runs of `--remember` on one FILE take turns to save, and each builds on what the last one saved.

### Folder lines
- A folder gets one line only if the other side has nothing at its path, not even an empty folder or
  a file, and all that's listed below it is in one section. A renamed file is below the folders of
  both its names.
- Of several such folders above a file, the outermost gets the line, which stands where its first
  file would have. It counts names, so each hard link counts.

### Warnings
- A file under "Only" is matched by its whole path with the regular files on the other side, in any
  section. Capitals are Unicode's, so SS matches ß. An accented letter doesn't match a plain one.
- If the same contents, not empty, are under both "Removed" headings, each such line has a warning,
  even if another copy is safe elsewhere. A pair that's found to be renamed is under neither.
- If several files match, a warning names the first in the order of paths.
