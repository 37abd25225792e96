#!/bin/sh
# `advance` does the same work for any number of ticks, whatever the clocks hold. The work is
# counted and not timed, so a busy machine can't change the answer.
set -eu

max_ms=5999000

calls=$(
  # Every small number of ticks, and then each power of two that an Int holds. The shortest tick and
  # the longest period leave the most ticks to be played.
  for ticks in $(seq 1 31; for power in $(seq 5 62); do echo $((1 << power)); done); do
    for changeover in 'false, none, 0' 'false, 24000, 500' 'true, 24000, 500'; do
      for warning_ms in none 5000; do
        echo "late(true, $max_ms, 24000, $changeover, 1, $warning_ms, $ticks)"
      done
    done
  done

  # Running and stopped clocks, with a shot clock that's expired, showing or blank, held or not,
  # and with no changeover, an open one or one that's over, with and without a warning time.
  for is_started in true false; do
    for game_ms in 0 1000 $max_ms; do
      for shot_ms in 0 1000 $max_ms; do
        for tick_ms in 1 $max_ms; do
          for ticks in 0 100 $((1 << 62)); do
            for is_held in true false; do
              for recall in 'none, 0' '1000, 500' '1000, 0'; do
                state="$is_started, $game_ms, $shot_ms, $is_held, $recall"
                for warning_ms in none 1000; do
                  echo "late($state, $tick_ms, $warning_ms, $ticks)"
                done
              done
            done
          done
        done
      done
    done
  done
)

report=$(
  stet eval tenths.stet --cost <<STET
fn late(is_started: Bool, game_ms: Millis, shot_ms: Millis, is_shot_held: Bool, \
  recall_ms: Millis?, changeover_left_ms: Millis, tick_ms: Length, warning_ms: Length?, \
  ticks: Ticks) { \
  is_running = is_started and game_ms > 0; \
  is_changeover_open = changeover_left_ms > 0; \
  var clocks = Clocks { settings: Settings { tick_ms, warning_ms }, period: 1, game_ms, shot_ms, \
    is_running, is_shot_held, recall_ms, is_changeover_open, changeover_left_ms }; \
  _ = clocks.advance(ticks) }
$calls
STET
)
work=$(echo "$report" | grep -o '[0-9]* units of work')

fail() {
  printf '%s\n%s\n' "$1" "$report" >&2
  exit 1
}

[ "$(echo "$work" | wc -l)" -eq "$(echo "$calls" | wc -l)" ] || fail "A call wasn't counted:"
[ "$(echo "$work" | sort -u | wc -l)" -eq 1 ] || fail "The work isn't the same for every call:"
