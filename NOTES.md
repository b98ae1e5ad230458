# Notes

## Open questions
- **How does a template say that a talkgroup is shared?** SPEC.md gives no format. Here each
  template marks it with `shared`. A name alone doesn't make it so, since two agencies may each have
  their own "Dispatch".
- **May the program move a channel to another zone?** Here it never does, and only chooses
  positions. So a zone with 17 channels is unfittable, and so is a template that puts a shared
  talkgroup in another zone than the other agencies do.
- **What happens when a template is removed?** Here its layout stays and still holds its shared
  talkgroups in place, since radios may still carry it. Removing the layout too retires the agency.

## Rules that must always hold
1. A firefighter and a deputy find a shared talkgroup in the same zone at the same knob position,
   even if one of them has an older layout that was left in place.
2. No zone has more than sixteen channels, and each has a position of its own from 1 to 16.
3. Every channel in my template is in my layout exactly once. Otherwise the report says that my
   template is unfittable, and my previous layout is left as it was.
4. Another agency's mistake never makes my unchanged template unfittable.
5. A shared talkgroup stays where people have learned to find it, unless it has to move to make a
   template fit.
6. A crash, a power cut or a full disk never leaves a mix of old and new layouts.
7. A template that I save is picked up without a restart.
