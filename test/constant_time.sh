#!/bin/sh
# `advance` does the same work for any number of ticks. The work is counted and not timed, so a busy
# machine can't change the answer.
set -eu

# Every small number, and then each power of two that an Int holds.
counts=$(seq 1 31; for power in $(seq 5 62); do echo $((1 << power)); done)

# The shortest tick and the longest period leave the most ticks to be played.
report=$(
  {
    echo 'fn late(ticks: Ticks) { var clocks = Clocks.new(Settings { tick_ms: 1 }, max_ms);' \
      'clocks.start(); _ = clocks.advance(ticks) }'
    for ticks in $counts; do echo "late($ticks)"; done
  } | stet eval tenths.stet --cost
)
work=$(echo "$report" | grep -o '[0-9]* units of work')

fail() {
  printf '%s\n%s\n' "$1" "$report" >&2
  exit 1
}

[ "$(echo "$work" | wc -l)" -eq "$(echo "$counts" | wc -l)" ] || fail "A call wasn't counted:"
[ "$(echo "$work" | sort -u | wc -l)" -eq 1 ] || fail "The work depends on the number of ticks:"
