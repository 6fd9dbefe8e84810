# Notes

## Open questions about the spec
- Should a file that isn't counted, as it may be a copy's, still make its offset a rival months from
  the one that counts? Today it does, as it may show a real clock, and rule 3 comes first.

## Rules that must always hold
1. A file with the same contents on both sides is never reported as edited, whatever its times say.
2. An offset is adopted only when enough separate files support it. Hard links count once, both in
   an offset's support and in the support that it needs.
3. If rounding or a rival offset could reverse the order, neither side is called newer.
4. A file that couldn't be read is never passed off as identical, edited or missing. Nor is it
   called changed, unchanged or removed. That goes for a folder's line too.
5. Nothing on the stick or at the depot is written, renamed or removed.
6. A time before 1981 never makes a side newer, and never supports an offset.
7. No side is called newer on a lead that may be under 6 seconds.
8. A file is called changed on one side only, or removed, only if the copy that the storekeeper
   would discard has just the recorded contents. A folder's line calls all of its files removed.
9. A record only gains contents that both sides held at once.
10. A save that fails or is killed leaves the old record or the new one, whole.
11. Files that one copy may have stamped count once toward a time zone's offset other than +0s.
12. No side is called newer if an adopted offset that's still in use could reverse the order.
13. No warning on a file under "Only" or "Removed" is left out, or hidden by a folder's line.

## Other rules
- Files are paired by their exact paths. Of the rest, two with the same contents are paired as
  renamed, if they aren't empty and neither side has another such unpaired copy.
- A file under "Only" may be the same as a regular file on the other side, in any section, whose
  whole path differs only in capitals or in how accents are encoded. Capitals are Unicode's, so SS
  matches ß. An accented letter doesn't match a plain one, and a folder or a link matches nothing.
- If the same contents, not empty, are under both "Removed" headings, each such line has a warning,
  even if another copy is safe elsewhere. A pair that's found to be renamed is under neither.
- If several files match, a warning names the first in the order of paths.
- Symbolic links, pipes and devices are listed as not compared. Empty folders aren't mentioned.
- A folder gets one line only if the other side has nothing at its path, not even an empty folder or
  a file, and all that's listed below it is in one section, with no warning. A renamed file is below
  the folders of both its names. If a folder gets no line, its subfolders still may.
- A folder's line counts names, as the summary does, so each hard link counts.
- Two folders that are the same, or one inside the other, are refused.
- Names count as one file if they share an inode on either side, or a chain of such names joins them.
  For an offset's support, the chain has to be among that offset's own files.
- A time before 1981-01-01 00:00:00 UTC is unknown. A differing file's entry then says which time is
  unknown, in place of any other reason.
- A file is no evidence, of an offset or of a copy, if it's empty, has an unknown time, or is hard
  linked into both folders.
- The depot's clock is the reference. An offset is a time zone's if it's a whole number of quarter
  hours, up to 26 hours. Any other is irregular.
- An offset needs three files, unless `--min-files` says otherwise.
- For an irregular offset, files saved within a minute of each other count once, and the support has
  to be at least a twentieth of all the separate files with irregular shifts.
- A file may be a copy's if the later of its two times is within a minute of the later time of an
  identical file that no clock explains, on the same side. No offset is applied for that. Under each
  time zone's offset but +0s, all such files count as one, the oldest at the depot.
- The others never give a verdict or end a season. But their offset is still a rival wherever the
  season that they'd be in, if they counted, hasn't been taken over.
- If no offset is adopted, zero isn't assumed. Every shift up to 26 hours is allowed for.
- An offset with too little support can withhold a verdict, but never gives one. A lone file or batch
  with an irregular shift is no rival, as it was most likely touched or copied without its time.
- An offset is trusted for 45 days past its files, unless the depot's own clocks change first.
- A season is a run of an offset's files with no gap of over 90 days. An offset's support is counted
  over all its seasons.
- A season's offset stays a rival until a season with enough files of its own takes over. So between
  two seasons both are rivals. If the two overlap, it stays one for 45 days past its own files.
- Even after that, an adopted offset is *still in use*, and so a rival, within 45 days of any of its
  supporting files, unless the depot's clocks change between that file and the edit. A change to
  just the zone's name doesn't count.
- If seasons of two adopted offsets overlap, each offset is still in use wherever the other's season
  is considered. That's until it's taken over, and also within those 45 days of its files. It isn't
  passed on to a third offset that only overlaps the first.
- If the depot's clocks don't change in the year after an edit, as under UTC, a season may be over at
  any time beyond its own files. So an offset that was seen an hour from it is a rival there, unless
  another year's files show the season lasting through that date and 8 days either side.
- Where no adopted offset reaches, every adopted offset is allowed for. So is an hour either side of
  each, unless an offset an hour from it is adopted too.
- Any time may have been rounded, either way, by the coarsest step that it falls on. So two times on
  even seconds have to be at least 10 seconds apart, after the offset, for one to be newer.
- Under an irregular offset, a time is said to be rounded just when it falls on a coarser step than
  its other copy's. Nothing is said to be rounded to nanoseconds.
- Where only the 6 seconds withhold a verdict, the entry says that the edits are too close to call.
  So does each "with offset" line, for its own offset.
- If one identical file got a new time that no clock explains, within a minute of a differing file's
  time on the same side, that time is taken for a copy's, and neither side is called newer. A file's
  new time is the later of its two.
- That side is uncertain if the offset decides which is later, where it may be zero or any that an
  unseen season allows for, or with none adopted up to 26 hours. Both times are then suspect, but it
  takes three such files (or `--min-files`, if that's fewer) to show a copy. If only they withhold
  a verdict, the entry says that they got new times on one side or the other. So with no offset
  adopted, later edits of a batch that was copied the same day without its times get no verdict.
- Among those three files each name counts, so three hard links to one touched file can withhold
  a verdict. They can't give one.
- `--min-files 1` may adopt an irregular offset with one file. But that explains no new time, ends no
  season, reaches no edit and is never still in use, so it's allowed for as in an unseen season.
  That makes the side of its own file's new time uncertain.
- A record knows contents by their SHA-256, and holds no times, sizes or names of the two folders.
- A renamed pair isn't in step, so `--remember` doesn't record it, and both names keep their
  entries.
- A path is known to be gone from a side if nothing is there, or just a readable folder, and no link
  or unreadable folder is on the way. Only `--remember` drops an entry, and it saves even if some
  files couldn't be read.
- `--since` reads all of each recorded file that differs or is on one side only. So one that can't
  be read is not compared, and makes the exit code 2, even if it's only on one side.
- A recorded file that faces a folder, a link or a pipe is not compared, and isn't called removed.
- FILE is inside a folder if it's there or leads there, even by a link whose target doesn't exist
  yet. So is a FILE that's a hard link to a file there, or is itself a link there that leads out.
  Any other link is followed, and stays a link.
- An empty file, a folder, a pipe or a device isn't a record.
- Runs of `--remember` on one FILE take turns to save, and each builds on what the last one saved.
