# Reviews

## 2027-01-07, at b11a279
I found no wrong time, digit or horn. There's one small bug, in upgrading an old console.

### What I tried
All of it went through callers that add the package, and that aren't committed.
- 960,000 random commands in 8,000 games, against a model of my own that follows NOTES.md and passes ticks one at a time. They had many ties between the clocks and the warning time, lengths from 1 ms to 99:59, and the largest corrections and late ticks. Nothing differed.
- Both clocks' digits at every millisecond from 99:59 to 0.0.
- The time of `advance` for 1 tick up to 2^63 - 1, which doesn't grow.
- Warning times out of range, directly, in a copy of the settings and from JSON, and changing a field of `Clocks` by `edit`, `take` and `replace`. All were refused.
- Consoles from before warnings, on the package at 522ae3c and on today's. The old demo prints the same lines, and settings that were saved as bytes or JSON still load.

### Bugs
1. **An old console that never sets a warning time can stop releasing.** The ticket says that a console written for the old package "works unchanged", and README.md says that it needs no change unless it has a pattern that lists every field. This one has no such pattern:

   ```stet
   import court/tenths { Clocks, Horns, Settings }

   fn on_timer(edit clocks: Clocks) -> Horns {
     claim if clocks.game_ms > 0 and clocks.shot_ms > 0 { result == Horns {} }

     clocks.tick()
   }

   fn main() {
     var clocks = Clocks.new(Settings { tick_ms: 10 }, 600_000)
     Console.print("{on_timer(edit clocks).shot}")
   }
   ```

   It should release, as it does with the package at 522ae3c. With today's, `stet release` ends with "FAILED: the claim at src/main.stet:4 is false". An old test that takes a generated `settings: Settings` and compares whole `Horns` fails too. The failure is loud, and `stet build` still works.

### For the owner to decide
These are documented, and each could hurt a user. Ticks are 10 ms, and the warning time is 5,000 ms.
1. **A reset with play running can be lost to a second press.** Start, pass 1,600 ticks, reset to full, pass 5, reset again, pass 100, and recall. The shot clock holds 22,950, where it would hold 6,950 after one press. A hold that comes one tick after the reset does the same. That's the rule as it was asked for, but the team gains 16 s, and the time from before the mistake is gone.
2. **A blank shot clock doesn't warn,** though the ticket makes no exception for it. With a period of 20,000, start and pass 1,900 ticks: the shot clock goes to 5,000 in silence. That seems right. But pass 50 more and correct the game clock by +100, and the shot clock comes back at `4.5`, and its horn sounds with no warning before it.
3. **A bad warning time can turn warnings off in silence.** `Settings { tick_ms: 10, warning_ms: tenths.Length.of(ms) }` compiles, and with an `ms` of 0 it gives clocks that never warn. Any other length makes the console deal with the none.
4. **An old console with `Horns { game, shot } = clocks.tick()` no longer compiles,** against the ticket's "works unchanged".

## 2027-01-07, second review, at 0b0eecd
I found no wrong time, digit or horn either. There's one more small bug in upgrading an old console.

### What I tried
I looked where the first review didn't, again through callers that aren't committed.
- Each kind of build: development, plain, release, JavaScript and Wasm. All five played the same million random commands, with ticks and corrections up to the ends of an Int, and their checksum of every time, digit, horn and refusal matched a model in Python. The heap profiler saw nothing in that run, though it only samples from 64 KB up.
- README.md's advice for a timer that isn't whole milliseconds, on a real one that slept 3.333 ms at a time, and again with the process frozen for 3 s. The clocks didn't drift, and the warning and each horn came once, in the call that covered them.
- Publishing the package, adding that release to a new program, proving its claims there and releasing the README's example.
- What an old console prints and sends once it's rebuilt, and who can still read that.
- A controller that restarts in the middle of a game, and an operator's slips around a recall.

### Bugs
1. **An old console that's rebuilt sends horns that its old board can't read.** The ticket says that an old console "works unchanged", and README.md says that it needs no change unless it has a pattern that lists every field. This one has no such pattern, and sets no warning time:

   ```stet
   import bytes
   import codec
   import court/tenths { Clocks, Horns, Settings }

   data Frame is bytes.Bytes { horns: Horns }

   fn main() {
     var clocks = Clocks.new(Settings { tick_ms: 10 }, 600_000)
     clocks.start()
     Console.print(codec.hex(bytes.encode(Frame { horns: clocks.advance(2400) })))
   }
   ```

   A second program, released with the package at 522ae3c, reads those bytes by `bytes.try_decode<Frame>`. It should get the shot horn, as it does when the console has that package too. When the console has today's, it gets none, so the horn is lost. `json.decode_strict` refuses the same horns as JSON, though `json.try_decode` reads them. The text of `"{horns}"` and `"{clocks.settings}"` has changed too.

   It isn't silent: the console doesn't release until `stet accept` is run, which says that an earlier release refuses such data. A rebuilt board reads both consoles.

### For the owner to decide
None of these breaks a rule, and each could hurt a user. Ticks are 10 ms, and the period is 600,000 ms.
1. **A recall that's pressed by mistake can't be taken back, however old the changeover is.** Start, pass 2,000 ticks, reset to full, pass 1,000, and recall. The team's 14,000 becomes 0, and a second recall is refused. Play then runs on at `0.0` with no horn, until the operator notices.
2. **Taking back a wrong reset in a stoppage takes back the right one before it.** Start, pass 2,400 ticks to a violation, stop, reset to full, reset to short by mistake, and recall. The shot clock holds 0 and not 24,000, so if play starts like that, the new possession has no horn.
3. **A game can't be saved and loaded after a power cut,** and README.md doesn't say so. `Clocks` can't be written as JSON or bytes. Building it again by `Clocks.new` and a correction turned a shot clock of 13,370 into 13,400, and brings back no time to recall. Between periods the saved `game_ms` is 0, and passing that to `Clocks.new` panics.
4. **The short value can be longer than the full one.** With `Settings { tick_ms: 10, full_shot_ms: 12_000 }`, as for three-a-side games, a reset to short gives 14,000.
