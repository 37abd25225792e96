#!/bin/sh
# A caller can read each field of a Clocks, but can only change one through a command.
set -eu

mkdir -p tmp
dir=$(mktemp -d tmp/readonly.XXXXXX)
trap 'rm -rf "$dir"' EXIT

# Compiles a user's program that has the given line.
check() {
  cat > "$dir/main.stet" <<END
import tenths { Clocks, Settings }

fn main() {
  var clocks = Clocks.new(Settings { tick_ms: 10 }, 600_000)
  clocks.start()
  $1
  Console.print("{clocks.display().period}")
}
END
  stet check "$dir/main.stet" > "$dir/report" 2>&1
}

fail() {
  echo "$1" >&2
  cat "$dir/report" >&2
  exit 1
}

accepts() {
  check "$1" || fail "A caller can't write: $1"
}

# The error has to be the one about privacy, so that a typing slip here can't pass for a refusal.
refuses() {
  if check "$1"; then fail "A caller can write: $1"; fi
  grep -q 'error: private-field' "$dir/report" || fail "Refused for another reason: $1"
}

for field in game_ms shot_ms period is_running is_shot_held is_changeover_open \
  changeover_left_ms settings settings.tick_ms; do
  accepts "Console.print(\"{clocks.$field}\")"
done
accepts 'Console.print("{clocks.recall_ms is none}")'

refuses 'clocks.game_ms = 5'
refuses 'clocks.shot_ms = 5'
refuses 'clocks.period = 5'
refuses 'clocks.is_running = false'
refuses 'clocks.is_shot_held = true'
refuses 'clocks.recall_ms = none'
refuses 'clocks.is_changeover_open = false'
refuses 'clocks.changeover_left_ms = 5'
refuses 'clocks.settings = Settings { tick_ms: 5 }'
refuses 'clocks.settings.tick_ms = 5'
refuses 'clocks = Clocks { ..clocks, shot_ms: 5 }'
