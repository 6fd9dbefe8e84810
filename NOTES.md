# Notes

## Open questions about the spec
- **How many files are "enough"?** Three, unless `--min-files` says otherwise.
- **What if no offset has enough support?** Zero isn't assumed. A side is then newer only if it
  leads by more than any two time zones differ, which is 26 hours.
- **Is an offset with too little support still a rival?** Yes. It can withhold a verdict, but it
  never gives one. The exception is a lone file whose shift no time zone could cause, which was
  most likely touched or copied without its time.

## Rules that must always hold
1. A file with the same contents on both sides is never reported as edited, whatever its times say.
2. An offset is adopted only when enough separate files support it. Hard links count once.
3. If rounding or a rival offset could reverse the order, neither side is called newer.
4. A file that couldn't be read is never passed off as identical, edited or missing.
5. Nothing on the stick or at the depot is written, renamed or removed.
