// Turns the time on a clock into the digits that a scoreboard shows for it.

must not panic

// 99:59, the most that four digits can show.
pub const max_ms = (99 * 60 + 59) * 1000

const minute_ms = 60_000

// The time on a clock, in milliseconds.
pub type Millis = Int where 0 <= it <= max_ms

pub type Digit = u8 where it <= 9

// A colon follows minutes, and a point follows seconds.
pub type Separator = colon | point

// Four places from left to right, with the separator in the middle. A place that's none is dark, as
// in "12:00", " 9:59", "59.9 " and " 0.0 ".
pub data Digits { places: [Digit?; 4], separator: Separator }

// Rounds up, so that a player never has less on the board than on the clock.
pub fn digits_for(ms: Millis) -> Digits {
  claim never allocates
  claim never frees
  claim result.is_well_formed()

  // These and `shown_ms` write out their numbers on purpose, so that a slip in minute_ms is caught.
  claim (result.separator is :point) == (result.shown_ms() < 60_000)
  claim (result.shown_ms() == 0) == (ms == 0)
  claim ms <= result.shown_ms() < ms + if ms < 60_000 { 100 } else { 1000 }

  // The format goes by the rounded time, or one that rounds up to a minute would read 60.0.
  tenths = ms.ceil_div(100)
  if tenths * 100 < minute_ms {
    return Digits {
      places: [leading(tenths / 100), u8(tenths / 10 % 10), u8(tenths % 10), none],
      separator: :point,
    }
  }

  total_seconds = ms.ceil_div(1000)
  (minutes, seconds) = (total_seconds / 60, total_seconds % 60)
  Digits {
    places: [leading(minutes / 10), u8(minutes % 10), u8(seconds / 10), u8(seconds % 10)],
    separator: :colon,
  }
}

fn leading(digit: Int) -> Digit? {
  require 0 <= digit <= 9

  if digit == 0 { none } else { u8(digit) }
}

// The time that a spectator reads from the digits.
pub spec fn Digits.shown_ms(self) -> Int {
  left = 10 * value_of(@places[0]) + value_of(@places[1])
  match @separator {
    :colon => left * 60_000 + value_of(@places[2]) * 10_000 + value_of(@places[3]) * 1000
    :point => left * 1000 + value_of(@places[2]) * 100
  }
}

// There's no leading zero, no gap and no time such as 1:60, so a time has at most one spelling for
// each separator.
pub spec fn Digits.is_well_formed(self) -> Bool {
  @places[0] != 0 and @places[1] is not none and @places[2] is not none and match @separator {
    :colon => value_of(@places[2]) <= 5 and @places[3] is not none
    :point => @places[3] is none
  }
}

spec fn value_of(place: Digit?) -> Int { place else 0 }
