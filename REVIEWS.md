# Reviews

## 2027-01-07, at 87c3014

**Two bugs were found.** The first gives a wrong verdict, and the second only a wrong line of
evidence. Times are in UTC, in 2026.

### Bug 1: a slow copy that lost its times invents a time zone, and the earlier edit wins
Every clock is right. The depot unpacks 240 sheets at once, and five hours later copies them to a
FAT stick without their times, one a second. Next day the depot edits x at 10:00, and the crew at
12:00.

    mkdir -p tmp/slow/stick tmp/slow/depot && cd tmp/slow && export TZ=UTC
    put() { echo "$2" > "$1"; touch -d "$3" "$1"; }
    for n in $(seq 0 239); do
      put depot/$n "sheet $n" "2026-07-06 09:00:20.3 UTC"
      put stick/$n "sheet $n" "2026-07-06 13:58:00 UTC + $((n / 2 * 2)) seconds"
    done
    put depot/x shed "2026-07-07 10:00:00 UTC"
    put stick/x crew "2026-07-07 12:00:00 UTC"
    ../main stick depot

**It prints** this, with no warning on x, so the storekeeper overwrites the crew's later edit:

      +5h: adopted, 4 separate files (3 needed)
        2026-07-06: 140, 141, 142, 143
        4 times rounded to even seconds on the stick
      ignored, as probably touched or copied without their times: 0, 1, 2, 3 and 232 more

    Newer at the depot
      x: the depot's edit is later by 2h 59m 56s to 3h 4s

**The right answer** is that neither side is newer, as it says if the copy starts at 14:03. The four
files are from the middle of a copy that the report itself has spotted, and agree only by chance.
README.md excuses a copy "whose delays are whole quarter hours", but 236 of these 240 aren't. The
gap that the owner settled was for delays that are *all* so (NOTES.md before b476a5c).
- Good evidence doesn't help. Add one identical file a day at +0, from 6 June to 5 July. Those 30
  are adopted, but aren't a rival, and the verdict is the same, under TZ=Europe/London too. It
  should be the stick or neither, by SPEC.md's rule on rival offsets.
- It isn't rare. With those 30 files, 78 of 300 random starts of the copy gave the wrong verdict.
- It also happened with a real `cp` of 120 files over 30 seconds, rounded afterward as FAT does.
- A slow copy from the stick to the depot adopts -5h, and the stick's earlier edit wins.

### Bug 2: the rounding under an irregular offset is misreported
The stick is 7m 13s ahead. Four identical files, on 1 to 4 July, are at 10:00:00.123456789 at the
depot. On the stick, three were rounded to 10:07:12, as by a zip file, and the fourth is exact, at
10:07:13.123456789.

**It prints** "1 time rounded to nanoseconds on the stick". **The right answer** is "3 times rounded
to even seconds on the stick", since the fourth is the only one that wasn't rounded. If the depot's
times have different fractions, it prints "4 times rounded to nanoseconds".

### For the owner to decide, worst first
1. **Two copies at the same pace look like a clock.** 40 files are copied to the depot without their
   times, 6 seconds apart, from 6 July 09:00:20. They go to the stick in the same way, from 9 July
   14:03:10. "About +3d 5h 2m 50s" is adopted, and the depot's edit of 10 July beats the crew's of
   11 July. The times may not reveal that. Should README.md warn of it?
2. **Following "Removed" can delete every copy.** a, b and c have the same contents, and are
   remembered. The crew tidies up by removing a, and the depot by removing b and c. Then a is
   "Removed from the stick", and b and c are "Removed from the depot". Each line is true, but both
   sides meant to keep a copy.
3. **Names that differ only in capitals or in how an accent is encoded aren't related.** With other
   contents, SHEET.TXT is "Only on the stick" and sheet.txt "Only at the depot". On FAT, copying the
   depot's across would overwrite the crew's. The two encodings of å give two lines that look alike.
4. **A copy whose only identical file is empty isn't spotted,** and its stale sheet is called newer.
   NOTES.md says so, but README.md's warning only covers a copy that "left no identical file".

### What else was tried, on the built program
- Folders and records that can't be read, entered or written, with real modes. A record kept its
  entries for an unreadable folder.
- Paths with `.`, `..`, links and bytes that aren't UTF-8, and a record with a 255-byte name.
- Names with every byte and every Unicode character, through the report, `--remember` and `--since`.
- Paths of 20,000 bytes with only 8 file descriptors, a leased file, a locked record, a full
  standard output, and a 5 GiB file that differs only past 4 GiB.
- A record of 500,000 files took 11 s, and 100,000 renamed files 3 s. The slowest was 20,000 edits
  among 100,000 files that lost their times, at 27 s.
- Still not tried: a real FAT stick, or a second mount of a folder.

## 2027-01-07, at a88bc84

**No bug was found.** The cases under "For the owner to decide" could hurt a user, but each is either
a known gap or something that the spec leaves open.

### What was tried, on the built program
- 2,500 made-up sticks in 8 real time zones, around clock changes, with FAT's rounding either way
  and clocks that are seconds or minutes out. None of the 13,111 verdicts was wrong.
- 1,500 made-up trips with `--remember` and `--since`. Every "Only" and "Removed" line, a folder's
  or a file's, was true of the disk, and the summary matched that of `--all`.
- Odd names, times from the least to the greatest that a disk can hold, many forms of TZ, options in
  any order, a report that's written into a folder, and a file that's written while it's compared.
- A record that's cut short, doubled, a pipe, or behind a chain of links, 20 saves at once, and a
  kill at each step of a save. An I/O error at each call that lists or reads, by strace.
- 100,000 files a side that lost their times, 60,000 folders a side, and 50,000 links to one file.
  No run took over 3 seconds.
- Not tried: a real FAT stick, or a second mount of a folder.

### For the owner to decide, worst first
Times are in UTC, in 2026. In 1 to 3, the stick's stale copy is listed under "Newer on the stick"
with no warning. A record prevents that, for the files that it holds.

1. **An adopted offset stops being a rival while its clock is still in use.** One identical file a
   month, January to August, shows +0. Three on 2 to 4 February and three on 2 to 4 August show +1h.
   The crew saves x on 4 May at 10:10, stamped 11:10, and the depot saves it at 10:20. The report
   adopts both offsets, yet says "the stick's edit is later by 49m 56s to 50m 4s". Under
   TZ=Europe/London, days are enough: +1h on 1 to 3 July, +0 on 4 to 6 July, and that edit on 7
   July. NOTES.md's rules for seasons allow both, but SPEC.md says that no side is newer if a rival
   offset could reverse the order. Should every adopted offset always be a rival?
2. **A clock that drifts is ignored.** Six identical files, on 1 to 6 July, are 7m 10s to 7m 50s
   ahead on the stick, 8 seconds more each day. Three others show +0. On 4 July, x is stamped
   10:07:30 on the stick, which was about 10:00, and 10:03 at the depot. The six are "ignored, as
   probably touched", and the stick is later by "4m 26s to 4m 34s". Should they withhold a verdict?
3. **The gaps under README.md's "When a verdict can be wrong" are easy to meet.**
   - The depot loads the stick, so three untouched files show +0, and the crew's clock is an hour
     ahead. An edit at 10:10 beats the depot's at 10:20. That may be the usual trip.
   - A stale sheet is copied to the stick without its time, 90 seconds after the only identical file
     in that copy. It beats the depot's edit of the day before.
   - A sheet that's dated 2099 is "later by 26475d". Should a time in the future be unknown?
4. **Another stick's record, or an unmounted stick, gives no warning.** With the first, a stale
   sheet was "Changed only on the stick", and a depot file that this stick never had was "Removed
   from the stick". With the second, every file was. README.md warns of both.
5. **A file that's on one side only usually isn't opened, so a bad one isn't noticed.** With every
   read of photos/2 failing, the report says "photos/ (3 files)", and exits with 1. Add an unrelated
   file of the same size at the depot, and it's "Not compared", with exit code 2. Is NOTES.md's rule
   4 meant to cover files that nothing tried to read?
6. **A name that's listed, but is then said not to exist, is left out silently.** The depot removed
   2025/, with three recorded files, and the crew added 2025/new.txt. With strace failing the lookup
   of that name as missing, the report says "Removed from the depot", "2025/ (3 files)", and never
   mentions it. That's right for a file that was just deleted. But a damaged stick, or one mounted
   with the wrong character set, may answer so too, which is worth trying on a real one.
7. **Very deep folders are slow.** One file takes 0.02 s if it's 500 folders down, 2 s at 1,000 and
   35 s at 2,000. Only a runaway copy would make such a tree.
