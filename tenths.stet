// The game clock and shot clock of a basketball scoreboard.
//
// The operator's console calls the commands of a Clocks, the timer advances it, and the display
// code asks it for digits. Nothing here reads a real clock or touches the heap.

pub module

must be proved
must not panic

import ./digits { digits_for }

// 99:59, the most that four digits can show.
pub const max_ms = digits.max_ms

// The time on a clock, in milliseconds from 0 to max_ms.
pub type Millis = digits.Millis

// A length of time that isn't zero, in milliseconds.
pub type Length = Millis where it > 0

pub type Period = Int where it >= 1

pub type Digits = digits.Digits
pub type Digit = digits.Digit
pub type Separator = digits.Separator

pub data Settings { tick_ms: Length }

// The horns that should begin to sound now.
pub data Horns { game: Bool = false }

// What the board should show.
pub data Display { period: Period, game: Digits }

pub type Clocks {
  pub readonly settings: Settings,
  pub readonly period: Period,
  pub readonly game_ms: Millis,
  pub readonly is_running: Bool,
}
  claim if @is_running { @game_ms > 0 }

// Returns stopped clocks at the start of the first period.
pub fn Clocks.new(settings: Settings, period_ms: Length) -> Clocks {
  claim result.settings == settings and result.period == 1 and not result.is_running
  claim result.game_ms == period_ms

  Clocks { settings, period: 1, game_ms: period_ms, is_running: false }
}

// Stops the clocks, and sets them to the start of a period. Overtime is just a shorter period.
pub fn Clocks.set_period(edit self, period: Period, period_ms: Length) {
  claim @settings == old @settings and @period == period and not @is_running
  claim @game_ms == period_ms

  self = Clocks { ..Clocks.new(@settings, period_ms), period }
}

// Starts the clocks, unless the game clock has expired.
pub fn Clocks.start(edit self) {
  claim self == Clocks { ..old self, is_running: old @game_ms > 0 }

  @is_running = @game_ms > 0
}

pub fn Clocks.stop(edit self) {
  claim self == Clocks { ..old self, is_running: false }

  @is_running = false
}

// Advances the clocks by one tick. They stop when the game clock expires.
pub fn Clocks.tick(edit self) -> Horns {
  claim never allocates
  claim never frees
  claim has_passed(old self, @settings.tick_ms, self, result)

  if not @is_running { return Horns {} }
  @game_ms -= min(@settings.tick_ms, @game_ms)
  @is_running = @game_ms > 0
  Horns { game: not @is_running }
}

pub fn Clocks.display(self) -> Display {
  claim never allocates
  claim never frees
  claim result.period == @period and result.game == digits_for(@game_ms)

  Display { period: @period, game: digits_for(@game_ms) }
}

// Whether `after` and `horns` are what should come of `before` once `ms` of real time has passed.
pub spec fn has_passed(before: Clocks, ms: Int, after: Clocks, horns: Horns) -> Bool {
  played = if before.is_running { min(ms, before.game_ms) } else { 0 }
  after.settings == before.settings
    and after.period == before.period
    and after.game_ms == before.game_ms - played
    and after.is_running == (before.is_running and after.game_ms > 0)
    and horns.game == (before.game_ms > 0 and after.game_ms == 0)
}
