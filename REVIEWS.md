# Reviews

## 2027-01-07, at a88bc84

**No bug was found.** The cases under "For the owner to decide" could hurt a user, but each is either
a known gap or something that the spec leaves open.

### What was tried, on the built program
- 2,500 made-up sticks in 8 real time zones, around clock changes, with FAT's rounding either way
  and clocks that are seconds or minutes out. None of the 13,111 verdicts was wrong.
- 1,500 made-up trips with `--remember` and `--since`. Every "Only" and "Removed" line, a folder's
  or a file's, was true of the disk, and the summary matched that of `--all`.
- Odd names, times from the least to the greatest that a disk can hold, many forms of TZ, options in
  any order, a report that's written into a folder, and a file that's written while it's compared.
- A record that's cut short, doubled, a pipe, or behind a chain of links, 20 saves at once, and a
  kill at each step of a save. An I/O error at each call that lists or reads, by strace.
- 100,000 files a side that lost their times, 60,000 folders a side, and 50,000 links to one file.
  No run took over 3 seconds.
- Not tried: a real FAT stick, or a second mount of a folder.

### For the owner to decide, worst first
Times are in UTC, in 2026. In 1 to 3, the stick's stale copy is listed under "Newer on the stick"
with no warning. A record prevents that, for the files that it holds.

1. **An adopted offset stops being a rival while its clock is still in use.** One identical file a
   month, January to August, shows +0. Three on 2 to 4 February and three on 2 to 4 August show +1h.
   The crew saves x on 4 May at 10:10, stamped 11:10, and the depot saves it at 10:20. The report
   adopts both offsets, yet says "the stick's edit is later by 49m 56s to 50m 4s". Under
   TZ=Europe/London, days are enough: +1h on 1 to 3 July, +0 on 4 to 6 July, and that edit on 7
   July. NOTES.md's rules for seasons allow both, but SPEC.md says that no side is newer if a rival
   offset could reverse the order. Should every adopted offset always be a rival?
2. **A clock that drifts is ignored.** Six identical files, on 1 to 6 July, are 7m 10s to 7m 50s
   ahead on the stick, 8 seconds more each day. Three others show +0. On 4 July, x is stamped
   10:07:30 on the stick, which was about 10:00, and 10:03 at the depot. The six are "ignored, as
   probably touched", and the stick is later by "4m 26s to 4m 34s". Should they withhold a verdict?
3. **The gaps under README.md's "When a verdict can be wrong" are easy to meet.**
   - The depot loads the stick, so three untouched files show +0, and the crew's clock is an hour
     ahead. An edit at 10:10 beats the depot's at 10:20. That may be the usual trip.
   - A stale sheet is copied to the stick without its time, 90 seconds after the only identical file
     in that copy. It beats the depot's edit of the day before.
   - A sheet that's dated 2099 is "later by 26475d". Should a time in the future be unknown?
4. **Another stick's record, or an unmounted stick, gives no warning.** With the first, a stale
   sheet was "Changed only on the stick", and a depot file that this stick never had was "Removed
   from the stick". With the second, every file was. README.md warns of both.
5. **A file that's on one side only usually isn't opened, so a bad one isn't noticed.** With every
   read of photos/2 failing, the report says "photos/ (3 files)", and exits with 1. Add an unrelated
   file of the same size at the depot, and it's "Not compared", with exit code 2. Is NOTES.md's rule
   4 meant to cover files that nothing tried to read?
6. **A name that's listed, but is then said not to exist, is left out silently.** The depot removed
   2025/, with three recorded files, and the crew added 2025/new.txt. With strace failing the lookup
   of that name as missing, the report says "Removed from the depot", "2025/ (3 files)", and never
   mentions it. That's right for a file that was just deleted. But a damaged stick, or one mounted
   with the wrong character set, may answer so too, which is worth trying on a real one.
7. **Very deep folders are slow.** One file takes 0.02 s if it's 500 folders down, 2 s at 1,000 and
   35 s at 2,000. Only a runaway copy would make such a tree.
