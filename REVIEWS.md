# Reviews

## 2027-01-07, at b11a279
I found no wrong time, digit or horn. There's one small bug, in upgrading an old console.

### What I tried
All of it went through callers that add the package, and that aren't committed.
- 960,000 random commands in 8,000 games, against a model of my own that follows NOTES.md and passes ticks one at a time. They had many ties between the clocks and the warning time, lengths from 1 ms to 99:59, and the largest corrections and late ticks. Nothing differed.
- Both clocks' digits at every millisecond from 99:59 to 0.0.
- The time of `advance` for 1 tick up to 2^63 - 1, which doesn't grow.
- Warning times out of range, directly, in a copy of the settings and from JSON, and changing a field of `Clocks` by `edit`, `take` and `replace`. All were refused.
- Consoles from before warnings, on the package at 522ae3c and on today's. The old demo prints the same lines, and settings that were saved as bytes or JSON still load.

### Bugs
1. **An old console that never sets a warning time can stop releasing.** The ticket says that a console written for the old package "works unchanged", and README.md says that it needs no change unless it has a pattern that lists every field. This one has no such pattern:

   ```stet
   import court/tenths { Clocks, Horns, Settings }

   fn on_timer(edit clocks: Clocks) -> Horns {
     claim if clocks.game_ms > 0 and clocks.shot_ms > 0 { result == Horns {} }

     clocks.tick()
   }

   fn main() {
     var clocks = Clocks.new(Settings { tick_ms: 10 }, 600_000)
     Console.print("{on_timer(edit clocks).shot}")
   }
   ```

   It should release, as it does with the package at 522ae3c. With today's, `stet release` ends with "FAILED: the claim at src/main.stet:4 is false". An old test that takes a generated `settings: Settings` and compares whole `Horns` fails too. The failure is loud, and `stet build` still works.

### For the owner to decide
These are documented, and each could hurt a user. Ticks are 10 ms, and the warning time is 5,000 ms.
1. **A reset with play running can be lost to a second press.** Start, pass 1,600 ticks, reset to full, pass 5, reset again, pass 100, and recall. The shot clock holds 22,950, where it would hold 6,950 after one press. A hold that comes one tick after the reset does the same. That's the rule as it was asked for, but the team gains 16 s, and the time from before the mistake is gone.
2. **A blank shot clock doesn't warn,** though the ticket makes no exception for it. With a period of 20,000, start and pass 1,900 ticks: the shot clock goes to 5,000 in silence. That seems right. But pass 50 more and correct the game clock by +100, and the shot clock comes back at `4.5`, and its horn sounds with no warning before it.
3. **A bad warning time can turn warnings off in silence.** `Settings { tick_ms: 10, warning_ms: tenths.Length.of(ms) }` compiles, and with an `ms` of 0 it gives clocks that never warn. Any other length makes the console deal with the none.
4. **An old console with `Horns { game, shot } = clocks.tick()` no longer compiles,** against the ticket's "works unchanged".
