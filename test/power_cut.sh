#!/bin/sh
# Puts games back with the function in README.md, in a new program, as a user would.
set -eu
. test/support/caller.sh

cat > src/main.stet <<'STET'
import court/tenths { Clocks, Digits, Horns, Millis, Period, Settings }

fn text_of(digits: Digits) -> Text {
  cells = digits.places.map(place => if place is some(n) { "{n}" } else { "" })
  separator = if digits.separator is :colon { ":" } else { "." }
  "{cells[0]}{cells[1]}{separator}{cells[2]}{cells[3]}"
}

pub fn any_game_is_put_back_to_the_tenth(
  settings: Settings,
  period: Period,
  game_ms: Millis,
  shot_ms: Millis,
  is_held: Bool,
) -> Clocks {
  claim never panics
  claim succeeds
    and (result.settings == settings and result.period == period)
    and (result.game_ms % 100 == 0 and game_ms <= result.game_ms < game_ms + 100)
    and (result.shot_ms % 100 == 0 and shot_ms <= result.shot_ms < shot_ms + 100)
    and (not result.is_running and result.is_shot_held == is_held and result.recall_ms is none)

  put_back(settings, period, game_ms, shot_ms, is_held)
}

fn board(clocks: Clocks) -> Text {
  display = clocks.display()
  shot = if display.shot is some(shown) { text_of(shown) } else { "blank" }
  "P{display.period} {text_of(display.game)} {shot}"
}

fn is_recall_refused(edit clocks: Clocks) -> Bool {
  clocks.recall_shot() catch _ { return true }
  false
}

fn main() {
  settings = Settings { tick_ms: 10 }
  for (period, game_ms, shot_ms) in [(3, 589_370, 13_370), (2, 0, 3200)] {
    var clocks = put_back(settings, period, game_ms, shot_ms, is_held: false)
    is_still = not clocks.is_running and clocks.advance(100_000) == Horns {}
    Console.print("{board(clocks)}, stands still: {is_still}")
  }

  // This shot clock was blank by less than a tenth, so it shows again until the next tick.
  var held = put_back(settings, 4, 20_010, 20_050, is_held: true)
  Console.print("{board(held)}, {held.game_ms} and {held.shot_ms} ms, held: {held.is_shot_held}")
  Console.print("recall refused: {is_recall_refused(edit held)}")
  held.start()
  _ = held.tick()
  Console.print("{board(held)}, {held.game_ms} and {held.shot_ms} ms, held: {held.is_shot_held}")
}

STET
sed -n '/^fn put_back(/,/^}$/p' "$package/README.md" >> src/main.stet

stet prove

expect_printed 'P3 9:50 13.4, stands still: true
P2 0.0 blank, stands still: true
P4 20.1 20.1, 20100 and 20100 ms, held: true
recall refused: true
P4 20.1 blank, 20090 and 20100 ms, held: true'
