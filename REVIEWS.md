# Reviews
Bugs 1, 2, 4 and 5 have since been mended, and so has the last question. README.md gives the other
points as limits.

## 2027-01-07, of ae7f03f
Tried on the built program:
- About 42,000 rebuilds of small random counties, a quarter with `--only`, against a separate brute
  force. The layouts, refusals, exit codes and logged moves were right, as were the other agencies'
  bytes and times.
- About 44,000 more with crowded fixed positions, checking only for needless moves and refusals.
  There was one, from a search that gave up.
- Odd names, encodings, file names and arguments, layouts saved again by a spreadsheet, folders
  that overlap, and templates of nearly 1,000,000 bytes.
- The watcher, with folders removed, replaced and reached through links, and with 1,500 `--once`
  runs beside it during constant saves. Eighty kills at random moments never mixed the layouts.

### Bugs, worst first
**1. Rebuilding one agency can lock staff out of the other agencies' layouts.** As root, as
README.md advises, with umask 022:

    mkdir in
    printf 'zone Interop\nshared IOP 1\n' | tee in/fire.txt > in/sheriff.txt
    zone-keeper --once in out
    chown -R 1234:1234 out; chmod 640 out/layouts/*
    echo 'channel Rehab' >> in/fire.txt
    zone-keeper --once --only fire in out

sheriff.csv should still be 1234:1234 with mode 640, since `--only` is to "change no other layout",
and rule 3 leaves it "as it was". It became root:root with mode 600, so its owner can't read it. The
exit code was 0, with no warning, and fire.csv, which did change, kept its owner and mode. A rebuild
without `--only` does the same. With no change of owner, a mode of 664 becomes 644.

**2. A layout that's put in layouts/ during a rebuild is deleted.** Watch 100 agencies of 960
channels, add a channel to one, and 0.33 s later save this as out/layouts/parks.csv, as when
restoring an agency's layout:

    zone,position,channel,shared
    I,7,Parks 1,yes

It should stay, as a layout with no template, as it does if it's saved just before or after. It was
gone from the output folder, and neither the log nor the report mentioned it. With `--once`, it was
lost at each of six moments from 0.02 to 0.25 s into the run, which exited with 0.

**3. One typo in a zone's new name can take three to five times as long as README.md says.** Make
a000.txt to a099.txt. Agency i has `zone Mutual Aid` with `shared MA i` and `shared MA i+1`, and 59
zones of 16 own channels. Rebuild, which takes 0.2 s. Rename the zone to "Neighbors" in every
template, but to "Neighbours" in the last, and rebuild. README.md gives "about ten" seconds for a
county of this size when most templates conflict. It took 29 s, or 54 s if the 59 zones' channels
are shared, and 98 s with 150 agencies. The answer was right. If they all share one talkgroup in
that zone, it takes about 1 s, and test/large.py's slowest case took 8 s on the same machine.

### For the owner to decide
- **Should a search that gives up say so when it only moves talkgroups?** Nothing does now. And a
  rebuild with no edit can then give another answer: with 40 agencies, each with 12 of 100 shared
  talkgroups in each of five zones, a second run let in one more template and logged 635 moves of
  shared talkgroups. It's rare in small counties. One of those 44,000 rebuilds, with seven agencies
  and sixteen talkgroups, refused a template that could have fitted.
- **Should more combinations of edits be tried?** In 36 of the 42,000 rebuilds, some refused edits
  would have fitted together. In those that I read, a third refused edit conflicted with them, and
  the report blamed each of the pair on the other's old layout.
- **Should a layout that has lost whole rows be noticed?** Take IOP 2's row out of sheriff.csv, and
  `--only fire` will move IOP 2 and exit with 0, though the sheriff's radios still carry it.
- **Should the report show that a rebuild was cut short?** After 13 of the 80 kills it gave a
  talkgroup's old position while the layouts had the new one. The next rebuild mends it.
- **Should a reason show characters that can't be seen?** A zero-width space in a zone's name gives
  `"A" is shared in zone "I" here, but shared in zone "I" for …`. A pasted left-to-right mark in a
  channel's name gives "the name is missing or has a control character", though NOTES.md says that
  invisible marks are ignored.
- **Should a name have a longest length?** One shared name of 999,000 letters, beside 320 ordinary
  ones, made a report of 320 MB.

## 2027-01-07, second review, of 2f7c4a0
The code is as it was for the review above, so its bugs stand. Tried on the built program:
- The report's text, over about 115,000 rebuilds of small random counties, a fifth with `--only`.
  The table of talkgroups was right, as were the agencies, zones and positions that reasons named,
  and every direct clash was given. Half were run again with no edit, and no layout changed.
- Four kinds of error, and a kill, injected by strace at each file operation of a rebuild, on a disk
  that can swap folders and one made to refuse. That's about 5,000 runs. The layouts were never
  mixed, and the next rebuild always gave the right ones.
- A log that's slow to be read, full, closed or in the watched folder. Links and a pipe in the
  output folder, and that folder replaced or removed under the watcher.
- 400 saves under one watcher, with no growth in memory or open files, and 8,500 `--once` runs while
  another program kept opening a template for writing.
- Crowded zones in counties of 10 to 100 agencies, which took 13 s at most. With 1,000 agencies and
  one talkgroup added to all of them, I stopped it after 170 s.

### Bugs, worst first
**4. With two mistaken templates, one agency's typo can beat all the agencies that agree.**

    mkdir in
    printf 'zone Interop\nshared IOP 1\nshared IOP 2\nshared IOP 3\nshared IOP 4\n' |
      tee in/ems.txt in/fire.txt > in/sheriff.txt
    sed s/Interop/Inter-op/ in/fire.txt > in/works.txt
    printf 'zone Intreop\nshared IOP 1\n' > in/parks.txt
    zone-keeper --once in out

NOTES.md says that those that "conflict with the fewest others" win. Ems, fire and sheriff each
conflict with two others, and parks and works with four, so those three should fit. The program
fitted only parks, with IOP 1 in "Intreop", and reported the other four as unfittable. Mending
works.txt still left all four unfittable. If works.txt lists only IOP 1 from the start, the same
agencies conflict, and the answer is right. It also goes wrong when all five already have layouts
and add this zone, and when the two mistakes are in `at` positions.

**5. If its log is in the watched folder, as nohup can put it, the watcher rebuilds for ever.** With
any template in in/, from a terminal:

    cd in; nohup zone-keeper . ../out &

It should rebuild once and wait, since SPEC.md asks for a rebuild when a template changes, and the
report itself lists such a file as ignored. With no edit at all, it rebuilt 99 times in 20 s, and
wrote the report each time. At that rate nohup.out grows by about 46 MB a day. With the log sent
elsewhere, it rebuilt once. `zone-keeper in out 2>> in/keeper.log` does the same.

### For the owner to decide
- **Should moves be logged after a rebuild that was stopped?** A SIGTERM just as layouts/ was
  swapped left a shared talkgroup moved in 90 layouts. Neither that run nor the next logged a move,
  and the next said `"changed":0`, so the log never says that those radios need reprogramming.
- **Should an empty layouts/ be trusted after a crash on NFS?** I made the swap fail, as it does
  there, and killed the program while layouts/ was missing. Left alone, it recovers. But after a
  `mkdir -p out/layouts`, as a start script might have, it deleted both hidden sets of layouts. IOP 1
  went from 7 to 1 with no move logged, a layout with no template was lost, and it exited with 0.
- **Should `--only` say what's in the way when nothing is fixed?** Ems has IOP 1 to IOP 16, so the
  sheriff's LAW is at 1 too. Add LAW to fire, which has IOP 1, and `--only fire` says just that the
  zone's talkgroups "can't all have positions common to every agency". It names no talkgroup or
  layout, and a rebuild without `--only` fits them all.
