# Notes

## Open questions
None.

## Rules that must always hold
1. A clock never shows less time than it holds, so it shows 0.0 only when it has truly expired. It never reads `60.0`, and a time has just one spelling.
2. The shot clock is blank exactly when the game clock holds less time than it does. Passing time blanks it only while it's held, and never brings it back.
3. No time is lost or gained: a stopped or held clock stands still, and a running one loses just the time that passed. A hold never affects the game clock.
4. Apart from a warning, a horn sounds once, on the tick in which its clock runs out, and the demo reports every one. A blank or held shot clock never sounds its horn, even for a warning.
5. A correction or a recall that leaves 0.0 is silent. The officials have made that call already, and a slip at the console must not sound a horn.
6. A warning is never early, and never comes twice unless time has been put back on the shot clock. The warning time changes no time, no digit and neither of the other horns.
7. No reset puts more than the full value on the shot clock.
8. A recall neither gives nor costs a team time: the shot clock holds just what it would if it had run on, untouched, from before the changeover. Holds and resets that follow one another within half a second of the shot clock's running are one changeover.
9. A late tick takes constant time, and gives the same clocks, display, horns, warning and time to recall as the same ticks one at a time.
10. No command, tick or display update allocates or frees memory. That includes `Clocks.new` and a refused correction or recall, though putting a refusal into words may allocate.
11. Only a command or a tick changes the clocks, and an argument outside its range never gets in.

## Other rules
- Blanking compares milliseconds, so the shot clock can be blank when both clocks would show the same digits. If the clocks are equal, it shows, and both horns sound together.
- Resets, corrections, holds and releases work on running or stopped clocks, and on a blank or expired shot clock.
- Time that's put back on an expired game clock waits for a start. Time that's put back on an expired shot clock runs at once if the game clock is running, unless it's held.
- Periods can be set in any order, and the next one never begins by itself.
- A reset can begin a changeover even if it leaves the shot clock's time as it was, or the shot clock is already held. Its recall still takes off all the time played since the reset.
- A recall works even after the period has ended. It can't be undone, since the officials see its time first, and can correct it.
- No tick makes up for a warning that came due while the shot clock was blank, even if it's brought back later.
- The warning time can be as long as the shot values or longer. A shot clock that begins at or below it doesn't warn.
