# Notes

## Open questions
None.

## Rules that must always hold
1. A firefighter and a deputy find a shared talkgroup in the same zone at the same knob position,
   even if their agencies type its name in different ways that match, or one of them has an older
   layout that was left in place.
2. No zone has more than sixteen channels, and each has a position of its own from 1 to 16.
3. Every channel in my template is in my layout exactly once, at its position if the template fixes
   it. Otherwise the report says that my template is unfittable or wasn't rebuilt this time, and my
   previous layout is left as it was.
4. Another agency's mistake never makes my unchanged template unfittable.
5. A shared talkgroup stays where people have learned to find it, unless it has to move to make a
   template fit.
6. A crash, a power cut or a full disk never leaves a mix of old and new layouts.
7. A template that I save is picked up without a restart.
8. Once my template has fitted, no other agency's edit moves a channel that it fixes.
9. When only another agency is rebuilt, my layout's file keeps its bytes and its modification time,
   and if I have no layout I get none.
10. In a conflict, an opposing agency counts once, however many talkgroups it's about.
11. Run as root, a rebuild never changes my layout's owner, group or permissions. Run as another
    user, it keeps as much of them as that user may set.
12. A rebuild never deletes a layout that I add while it runs.

## Other rules
Names
- A name alone doesn't make a talkgroup shared, so two agencies may each have their own "Dispatch".
- When channel names are matched, invisible marks are ignored, unless they're refused as control
  characters. A dash is any that Unicode calls one, including a minus sign, and a digit can be in
  any script.
- A shared talkgroup's zone has to have exactly the same characters in every template, apart from
  the width of its spaces. Within a template, a zone that differs from another only in case or
  invisible marks is a repeat.
- A template is unfittable if it lists a channel or a zone twice, has no channels, or has a line
  that can't be read. A zone with no channels is left out of the layout.
- Invisible marks don't hide a comment after a name, or make one of "#2". In an old layout such a
  comment is part of the name, so taking it out of the template renames that channel or zone.
- Any of Unicode's line breaks ends a line of a template, even a bare carriage return.

Positions
- The program never moves a channel to another zone to make a template fit.
- A new shared talkgroup goes where the first template by name lists it, unless another shared
  talkgroup has that position, or a fixed position rules it out. Fixed lines count in that list.
  Reordering a template doesn't move it afterward, and nor does taking its `at` off. Its position is
  forgotten once no layout has it.
- An agency's own channels that aren't fixed take the lowest positions left over, in the template's
  order, so an edit can shift them. Fixed or not, they may use the position of a shared talkgroup
  that the agency doesn't carry.
- Two shared talkgroups may be fixed at one position if no agency carries both.
- If shared talkgroups have to move, those that most agencies carry are the first to be kept in
  place, and those that come from another zone are the last. One that's in a layout that was left in
  place never moves, even for a template that fixes it elsewhere.

Conflicts
- Unchanged templates win, then agencies that have a layout, then those that conflict with the
  fewest others, and then the first by name. What counts there is listing a talkgroup in different
  zones, sharing it or not, or fixing it at different positions.
- A template is unchanged if it lists its layout's channels, and each one that it fixes is already
  at that position.
- To move a shared talkgroup to another zone, or to start or stop sharing one, edit every template
  that has it. As when a fixed one is moved, the edited ones are unfittable until the last is saved,
  and then all change at once.
- If a fixed position clashes directly with another, or with a layout left in place, that's the
  reason that the report gives, whatever else stops the template from fitting. It gives one clash.
  One with the layout of an agency that lost a conflict too comes last, since the two may only be
  waiting for each other.
- Failing that, if other agencies' layouts that were left in place hold two of the template's
  talkgroups at one position, the reason names that pair and those layouts, whatever else is wrong.
  Here too, the layouts of agencies that lost a conflict come last.
- Edits that only fit together are let in together, and aren't held up by a conflict that they're no
  part of.

One agency, with `--only`
- The other templates aren't read, and every other layout counts as one that was left in place. So a
  reason names those layouts, and not what their templates fix.
- An editor's file counts as no such template, and so does one that's removed while the rebuild
  waits for another to end. A link or a folder named AGENCY.txt is unfittable.
- The report lists all the layouts that have no template, and the files that were ignored. The log's
  count of layouts is the county's.

Files
- When a template is removed, its layout stays and still holds its shared talkgroups in place, since
  radios may still carry it. Removing the layout too retires the agency.
- Names that start with `.` or `~`, or end with `#` or `~`, are an editor's and are passed over. Other
  names that don't end in .txt are listed in the report. Subfolders aren't read, and a template
  that's a symbolic link is unfittable.
- Writing to a file that isn't a template, or saving over it, neither starts a rebuild nor delays
  one. Adding, renaming or removing such a file or a subfolder starts one, to update the report.
- A rebuild waits for 200 ms without changes, or 10 s while a template that was written to is still
  open, and for about 30 s at most. A template that's still open then is unfittable for now.
- Linux doesn't report an edit that's made by another machine on a network mount, or through a hard
  link. It's found within 2 s of the file's size or time changing, and then waits the same 10 s.
- A rebuild that fails, even by a bug in the program, says so in the report and is tried again every
  30 s. If the disk is too full even for that, the report is removed.
- A folder of templates that goes away or is replaced is watched again within a few seconds of
  coming back. Meanwhile, only the log says so.
- A damaged layout stops even a rebuild of another agency with `--only`. If layouts disagree, the
  report and the log name each side. The output folder isn't watched, so after mending one, touch a
  template to rebuild at once.
- layouts/ is replaced as a whole, so don't make it a link, and set permissions on the output folder
  and not on it. On a disk that can't swap two folders, such as NFS, it's missing for a moment, or
  after a crash until the next rebuild.
- Unchanged layouts keep their modification times, and files among them that aren't CSV are kept. A
  crash can hide those until the next rebuild, and one whose name is taken by then gets .old added.
- A layout that's saved during a rebuild counts from the next one, which stops if it disagrees with
  the others. It gets .old added if this rebuild used that agency's template, or if it replaced a
  layout on a disk that can't swap files. The log gives the name that it got, and a crash can hide
  it until the next rebuild. One with just the bytes that the rebuild read or wrote for that agency
  isn't kept as well.
- A chown or chmod of a layout during a rebuild lasts, unless that rebuild then crashes or fails.
- Under a user other than root, a rebuild that changes any layout makes them all that user's. Each
  keeps its mode, even if it gets that user's group because the user isn't in its own.
- Neither of the two folders may be inside the other.
