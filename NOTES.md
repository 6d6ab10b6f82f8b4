# Notes

## Open questions
- **Which band plan?** SPEC.md names none, and plans differ by region. This one is modeled on the
  usual US plan, and is fixed in src/band_plan.stet. If a later plan disagrees with stored entries,
  the same release has to correct them or mark them split.
- **May a split have an output that no segment holds?** Yes, since SPEC.md exempts a split from the
  plan. That also lets a mistyped frequency in, if the entry is marked split.
- **Is a lost email better than a second copy?** SPEC.md says "at most once", so yes. If it can't be
  known whether the relay took an email, it isn't sent again.

## What must always hold
1. An entry's input frequency is its output frequency plus its offset.
2. An entry's offset is the standard one for the segment that holds its output, unless it's marked
   split.
3. I'm alerted of a change only if the entry matched one of my saved searches before or after it.
4. I'm alerted of a change at most once, however many of my searches match.
5. If a saved change matches one of my searches, I'm alerted, even if the server restarts or the
   mail relay is down for a while. Rule 4 comes first where the two conflict.
6. A search that names a field the directory lacks is refused when I save it.
7. No other member can see or delete my searches, or see my alerts or my address.
