import ./digits { Digits }
import ./tenths { Clocks, Horns, Length, Settings }

// A tick is 10 ms in every test that doesn't give settings of its own.
pub const usual = Settings { tick_ms: 10 }

pub fn stopped(settings: Settings = usual, period_ms: Length = 600_000) -> Clocks {
  Clocks.new(settings, period_ms)
}

pub fn running(settings: Settings = usual, period_ms: Length = 600_000) -> Clocks {
  var clocks = stopped(settings, period_ms)
  clocks.start()
  clocks
}

// Passes ticks one at a time, and expects `horns` on the last, or on the `on_tick`th if that's
// given. Every other tick has to be silent. One late tick has to give the same clocks and horns.
pub fn pass(edit clocks: Clocks, ticks: Int, horns: Horns = Horns {}, on_tick: Int? = none) {
  var late = copy clocks
  due = on_tick else ticks
  expect due <= ticks
  for tick in 1..=ticks {
    expect clocks.tick() == if tick == due { horns } else { Horns {} }
  }

  expect late.advance(ticks) == horns and late == clocks
}

// Writes digits as the board shows them, with a space for each dark place.
pub fn text_of(digits: Digits) -> Text {
  cells = digits.places.map(place => if place is some(n) { "{n}" } else { " " })
  separator = if digits.separator is :colon { ":" } else { "." }
  "{cells[0]}{cells[1]}{separator}{cells[2]}{cells[3]}"
}

pub fn shot_text(clocks: Clocks) -> Text {
  if clocks.display().shot is some(shown) { text_of(shown) } else { "blank" }
}
