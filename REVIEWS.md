# Reviews

## 2027-01-07, of ae7f03f
Tried on the built program:
- About 42,000 rebuilds of small random counties, a quarter with `--only`, against a separate brute
  force. The layouts, refusals, exit codes and logged moves were right, as were the other agencies'
  bytes and times.
- About 44,000 more with crowded fixed positions, checking only for needless moves and refusals.
  There was one, from a search that gave up.
- Odd names, encodings, file names and arguments, layouts saved again by a spreadsheet, folders
  that overlap, and templates of nearly 1,000,000 bytes.
- The watcher, with folders removed, replaced and reached through links, and with 1,500 `--once`
  runs beside it during constant saves. Eighty kills at random moments never mixed the layouts.

### Bugs, worst first
**1. Rebuilding one agency can lock staff out of the other agencies' layouts.** As root, as
README.md advises, with umask 022:

    mkdir in
    printf 'zone Interop\nshared IOP 1\n' | tee in/fire.txt > in/sheriff.txt
    zone-keeper --once in out
    chown -R 1234:1234 out; chmod 640 out/layouts/*
    echo 'channel Rehab' >> in/fire.txt
    zone-keeper --once --only fire in out

sheriff.csv should still be 1234:1234 with mode 640, since `--only` is to "change no other layout",
and rule 3 leaves it "as it was". It became root:root with mode 600, so its owner can't read it. The
exit code was 0, with no warning, and fire.csv, which did change, kept its owner and mode. A rebuild
without `--only` does the same. With no change of owner, a mode of 664 becomes 644.

**2. A layout that's put in layouts/ during a rebuild is deleted.** Watch 100 agencies of 960
channels, add a channel to one, and 0.33 s later save this as out/layouts/parks.csv, as when
restoring an agency's layout:

    zone,position,channel,shared
    I,7,Parks 1,yes

It should stay, as a layout with no template, as it does if it's saved just before or after. It was
gone from the output folder, and neither the log nor the report mentioned it. With `--once`, it was
lost at each of six moments from 0.02 to 0.25 s into the run, which exited with 0.

**3. One typo in a zone's new name can take three to five times as long as README.md says.** Make
a000.txt to a099.txt. Agency i has `zone Mutual Aid` with `shared MA i` and `shared MA i+1`, and 59
zones of 16 own channels. Rebuild, which takes 0.2 s. Rename the zone to "Neighbors" in every
template, but to "Neighbours" in the last, and rebuild. README.md gives "about ten" seconds for a
county of this size when most templates conflict. It took 29 s, or 54 s if the 59 zones' channels
are shared, and 98 s with 150 agencies. The answer was right. If they all share one talkgroup in
that zone, it takes about 1 s, and test/large.py's slowest case took 8 s on the same machine.

### For the owner to decide
- **Should a search that gives up say so when it only moves talkgroups?** Nothing does now. And a
  rebuild with no edit can then give another answer: with 40 agencies, each with 12 of 100 shared
  talkgroups in each of five zones, a second run let in one more template and logged 635 moves of
  shared talkgroups. It's rare in small counties. One of those 44,000 rebuilds, with seven agencies
  and sixteen talkgroups, refused a template that could have fitted.
- **Should more combinations of edits be tried?** In 36 of the 42,000 rebuilds, some refused edits
  would have fitted together. In those that I read, a third refused edit conflicted with them, and
  the report blamed each of the pair on the other's old layout.
- **Should a layout that has lost whole rows be noticed?** Take IOP 2's row out of sheriff.csv, and
  `--only fire` will move IOP 2 and exit with 0, though the sheriff's radios still carry it.
- **Should the report show that a rebuild was cut short?** After 13 of the 80 kills it gave a
  talkgroup's old position while the layouts had the new one. The next rebuild mends it.
- **Should a reason show characters that can't be seen?** A zero-width space in a zone's name gives
  `"A" is shared in zone "I" here, but shared in zone "I" for …`. A pasted left-to-right mark in a
  channel's name gives "the name is missing or has a control character", though NOTES.md says that
  invisible marks are ignored.
- **Should a name have a longest length?** One shared name of 999,000 letters, beside 320 ordinary
  ones, made a report of 320 MB.
