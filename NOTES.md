# Notes

## Open questions
- **What shows in the last 99 ms under a minute?** The spec wants tenths below one minute, and never a tenth below the time left. Together those make 59.901 to 59.999 s read `60.0`, between `1:00` and `59.9`. With 100 ms ticks and whole tenths it never appears.
- **Should the shot clock have its own stop switch?** The spec gives the operator only the game clock's, so the two clocks always run together.
- **Should a correction to 0.0 sound the horn?** The spec doesn't say. It's silent, even while the clock runs, so that a slip at the console can't signal a violation or the end of a period.

## Rules that must always hold
1. A clock shows 0.0 only when it has truly expired.
2. A clock never shows less time than it holds.
3. The shot clock is blank exactly when the game clock holds less time than it does.
4. A horn sounds once, on the tick in which its clock runs out, and the horn of a blank shot clock never sounds.
5. A late tick gives the same clocks, display and horns as the same ticks one at a time.
6. No time is lost or gained: a stopped clock stands still, and a running one loses just the time that passed.
7. A tick or a display update never allocates or frees memory.
