// Passes each argument a plain number at or beyond the end of its range, as a console might.
import sim
import tasks
import tenths { Clocks, Settings }
import ../helpers { stopped }

type LengthArgument = tick | full_shot | short_shot | warning | first_period | later_period

fn pass_length(argument: LengthArgument, ms: Int) {
  var clocks = stopped()
  match argument {
    :tick => _ = Settings { tick_ms: ms }
    :full_shot => _ = Settings { tick_ms: 10, full_shot_ms: ms }
    :short_shot => _ = Settings { tick_ms: 10, short_shot_ms: ms }
    :warning => _ = Settings { tick_ms: 10, warning_ms: ms }
    :first_period => _ = Clocks.new(clocks.settings, ms)
    :later_period => clocks.set_period(2, ms)
  }
}

fn pass_period(period: Int) {
  var clocks = stopped()
  clocks.set_period(period, 600_000)
}

fn pass_ticks(ticks: Int) {
  var clocks = stopped()
  _ = clocks.advance(ticks)
}

fn panics(call: concurrent fn()) -> Bool {
  sim.allow_panics(1)
  tasks.isolated(() => call()) catch stop { return stop.reason is :panic }
  false
}

test "a caller can look up the longest time" { expect tenths.max_ms == 5_999_000 }

test "a length is from 1 ms to 99:59, and any other panics" {
  argument = each(LengthArgument.all)
  for ms in [1, 5_999_000] { pass_length(argument, ms) }
  ms = each(Int.min_value(), -1, 0, 5_999_001, Int.max_value())
  expect panics(() => pass_length(argument, ms))
}

test "a period is at least 1, and any other panics" {
  for period in [1, 7, Int.max_value()] { pass_period(period) }
  period = each(Int.min_value(), -1, 0)
  expect panics(() => pass_period(period))
}

test "negative ticks panic, even while the clocks are stopped" {
  expect not panics(() => pass_ticks(0))
  ticks = each(Int.min_value(), -1)
  expect panics(() => pass_ticks(ticks))
}
