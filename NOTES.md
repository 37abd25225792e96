# Notes

## Open questions
None.

## Rules that must always hold
1. A clock shows 0.0 only when it has truly expired.
2. A clock never shows less time than it holds.
3. The shot clock is blank exactly when the game clock holds less time than it does.
4. Apart from a warning, a horn sounds once, on the tick in which its clock runs out. The horn of a blank shot clock never sounds, even for a warning.
5. A late tick gives the same clocks, display, horns, warning and time to recall as the same ticks one at a time.
6. No time is lost or gained: a stopped or held clock stands still, and a running one loses just the time that passed.
7. No command, tick or display update allocates or frees memory. That includes `Clocks.new` and a refused correction or recall, though putting a refusal into words may allocate. A late tick takes constant time.
8. Only a command or a tick changes the clocks, and an argument outside its range never gets in.
9. No clock ever reads `60.0`, and a time on the board has just one spelling.
10. The demo reports every horn that came due, and both if they came due together.
11. A correction to 0.0 is silent, on both clocks. The officials have made that call already, and a slip at the console must not sound a horn. A recall that leaves 0.0 is silent too.
12. Passing time takes nothing from a held shot clock and never sounds its horn or a warning, and a hold never affects the game clock.
13. A recall neither gives nor costs a team time: the shot clock holds just what it would if it had run on, untouched, from before the changeover.
14. Passing time blanks the shot clock only when the game clock runs down below a held one, and never brings it back.
15. A warning is never early, and never comes twice unless time has been put back on the shot clock.
16. The warning time changes no time, no digit and neither of the other horns.
17. Holds and resets that follow one another within half a second of the shot clock's running are taken back as one.
18. No reset puts more than the full value on the shot clock.

## Other rules
- The clocks stop by themselves when the game clock expires, and the shot clock keeps what it had left.
- An expired shot clock doesn't stop the game clock. It shows 0.0 until the operator resets, corrects or recalls it.
- If the clocks are equal, the shot clock shows, and both horns sound together.
- Blanking compares milliseconds, so the shot clock can be blank when both clocks would show the same digits.
- The spec's "one minute" means the time as shown. Every time from 59.901 s to 60.000 s shows as `1:00`, and tenths begin at 59.900 s.
- The shot clock uses the same format as the game clock, so it shows tenths all the way from `24.0`.
- Resets and corrections work while the clocks run, and on a blank shot clock. The shot clock can be corrected to more than its full value.
- Settings whose short value is longer than the full one are accepted, and read back as given.
- A correction keeps the milliseconds within the tenth, except that taking the last shown tenth off leaves exactly zero.
- Time that's put back on an expired game clock waits for a start. Time that's put back on an expired shot clock runs at once if the game clock is running.
- Periods can be set in any order, and the next one never begins by itself.
- Hold and release work on running or stopped clocks, and on a blank or expired shot clock. Holding a held clock, or releasing one that isn't held, does nothing at all, so it begins no changeover.
- A hold lasts through starts, stops, resets, corrections and the game clock's expiry. Only a release, a recall or setting a period ends it.
- A changeover begins with a hold or a reset, even a reset to the time that the shot clock already holds. Further holds and resets belong to it until the shot clock has run for 500 ms since the latest of them, and at exactly 500 ms it's closed. The next hold or reset after that begins a new changeover, which replaces the old one.
- Stoppages, releases and corrections to the game clock neither add to that half second nor begin it again. Ticks past the end of the period add nothing either. The half second is fixed, and is no setting.
- A recall gives the shot clock its time from just before the changeover, less what ticks have taken off the game clock since, and never less than zero. It ends any hold, and works even after the period has ended. It can't be undone, since the officials see its time first, and can correct it.
- A recall, setting a period and any accepted correction to the shot clock, even one of no tenths, forget the changeover. With none to take back, a recall is refused and changes nothing.
- A hold outlasts a correction, so a reset can begin a changeover on a clock that's already held. Its recall still takes off all the time played since the reset.
- A warning is reported when passing time takes a shot clock that isn't blank from above the warning time to that time or less, in milliseconds. If it goes all the way to zero, the shot horn is reported too. With no warning time there are no warnings.
- Commands never warn, and nor does the time that a recall would give. No tick makes up for a warning that a command skipped, or that came due while the shot clock was blank, even if it's brought back later. Once the shot clock is above the warning time again, it can warn again.
- The warning time is a length like the others, and can be as long as the shot values or longer. A shot clock that begins at or below it doesn't warn.
