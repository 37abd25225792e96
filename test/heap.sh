#!/bin/sh
# A controller passes its late ticks just before a command, so a caller's routine that does both has
# to be able to stay off the heap. This is a script because stet doesn't check a claim about the heap
# in a .tests file.
set -eu
. test/support/caller.sh

cat > src/main.stet <<'STET'
import court/tenths { Clocks, Millis, NothingToRecall, OutOfRange, Settings }

// Wording a refusal allocates, so the routine hands its refusals back.
type Outcome {
  offered_ms: Millis? = none,
  recalled_ms: Millis = 0,
  second_recall: NothingToRecall? = none,
  game_correction: OutOfRange? = none,
  shot_correction: OutOfRange? = none,
}

// Makes every call in README.md's table.
fn call_everything(correction: Int) -> Outcome {
  claim never allocates
  claim never frees

  var clocks = Clocks.new(Settings { tick_ms: 10 }, 600_000), outcome = Outcome {}
  clocks.set_period(2, 300_000)
  clocks.start()

  // 1,010 ms pass during the hold, so the recall gives 22,990, and leaves nothing for a second one.
  clocks.hold_shot()
  _ = clocks.advance(100)
  _ = clocks.tick()
  outcome.offered_ms = clocks.recall_ms
  clocks.release_shot()
  clocks.recall_shot()
  outcome.recalled_ms = clocks.shot_ms
  clocks.recall_shot() catch reason { outcome.second_recall = reason }

  clocks.reset_shot(:full)
  clocks.reset_shot(:short)
  clocks.stop()
  _ = clocks.display()
  clocks.correct_game(correction) catch reason { outcome.game_correction = reason }
  clocks.correct_shot(correction) catch reason { outcome.shot_correction = reason }
  outcome
}

fn verdict(refusal: OutOfRange?) -> Str {
  if refusal is some(reason) { reason.name } else { "accepted" }
}

fn main() {
  outcome = call_everything(0)
  offered = if outcome.offered_ms is some(ms) { "{ms} ms" } else { "nothing" }
  Console.print("first recall: offered {offered}, gave {outcome.recalled_ms} ms")
  if outcome.second_recall is not none { Console.print("second recall: refused") }

  for correction in [-3, -141, 60_000] {
    Outcome { game_correction: game, shot_correction: shot, .. } = call_everything(correction)
    Console.print("{correction} tenths: game {verdict(game)}, shot {verdict(shot)}")
  }
}
STET

stet prove

expect_printed 'first recall: offered 22990 ms, gave 22990 ms
second recall: refused
-3 tenths: game accepted, shot accepted
-141 tenths: game accepted, shot below_zero
60000 tenths: game above_max, shot above_max'
