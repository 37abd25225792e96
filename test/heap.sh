#!/bin/sh
# A controller passes its late ticks just before a command, so a caller's routine that does both has
# to be able to stay off the heap. This is a script because stet doesn't check a claim about the heap
# in a .tests file.
set -eu

package=$PWD
program=$(mktemp -d)
trap 'rm -rf "$program"' EXIT
cd "$program"

stet new . tool empty > /dev/null
stet add "$package" court/tenths
cat > src/main.stet <<'STET'
import court/tenths { Clocks, NothingToRecall, OutOfRange, Settings }

fn call_everything(correction: Int) -> OutOfRange? {
  claim never allocates
  claim never frees

  var clocks = Clocks.new(Settings { tick_ms: 10 }, 600_000)
  clocks.set_period(2, 300_000)
  clocks.start()
  _ = clocks.advance(100)
  clocks.reset_shot(:full)
  _ = clocks.tick()
  clocks.reset_shot(:short)
  clocks.stop()
  _ = clocks.display()
  clocks.correct_game(correction) catch reason { return reason }
  clocks.correct_shot(correction) catch reason { return reason }
  none
}

fn recall_twice(edit clocks: Clocks, edit offered_ms: tenths.Millis?) -> NothingToRecall? {
  claim never allocates
  claim never frees

  clocks.hold_shot()
  _ = clocks.advance(100)
  _ = clocks.tick()
  offered_ms = clocks.recall_ms
  clocks.release_shot()
  clocks.recall_shot() catch reason { return reason }
  clocks.recall_shot() catch reason { return reason }
  none
}

fn main() {
  // Both clocks take the first, the shot clock refuses the second, and the game clock the third.
  for correction in [-3, -141, 60_000] {
    refusal = call_everything(correction)
    Console.print(if refusal is some(reason) { reason.name } else { "corrected" })
  }

  var clocks = Clocks.new(Settings { tick_ms: 10 }, 600_000)
  var offered_ms: tenths.Millis? = none
  clocks.start()
  is_refused = recall_twice(edit clocks, edit offered_ms) is not none
  Console.print("{offered_ms == 22_990} {clocks.shot_ms} {is_refused}")
}
STET

stet prove

printed=$(stet run)
if [ "$printed" != "$(printf 'corrected\nbelow_zero\nabove_max\ntrue 22990 true')" ]; then
  echo "The caller printed: $printed" >&2
  exit 1
fi
