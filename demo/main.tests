import system { FakeLog, FakeStdout }

test "the demo draws the end of a game" {
  var stdout = FakeStdout.new()
  code = with Console = edit stdout, Log = FakeLog.new() { main() }
  expect code == 0
  expect stdout.out.utf8_lossy().lines() == [
    "P4 [ 1:02] [24.0 ] the last period",
    "P4 [59.9 ] [21.9 ] under a minute",
    "P4 [43.0 ] [ 5.0 ] a slow possession *WARNING*",
    "P4 [37.7 ] [ 0.0 ] no shot in time *SHOT HORN*",
    "P4 [38.0 ] [24.0 ] the referee puts 0.3 back",
    "P4 [35.0 ] [21.0 ] a basket",
    "P4 [31.0 ] [24.0 ] the shot clock waits for the throw-in",
    "P4 [26.0 ] [19.0 ] a shot",
    "P4 [24.0 ] [12.0 ] a reset, but the shot missed the rim",
    "P4 [24.0 ] [17.0 ] the officials recall the shot clock",
    "P4 [18.0 ] [11.0 ] a miss",
    "P4 [18.0 ] [14.0 ] an offensive rebound",
    "P4 [13.0 ] [ 9.0 ] a steal",
    "P4 [13.0 ] [     ] the shot clock is off",
    "P4 [ 0.1 ] [     ] 10 ms left",
    "P4 [ 0.0 ] [     ] a late tick *GAME HORN*",
  ]
}

// Starts a period, plays some ticks at once, and returns what was printed.
fn printed_after(
  period_ms: tenths.Length,
  ticks: tenths.Ticks,
  warning_ms: tenths.Length? = none,
) -> Text {
  var clocks = Clocks.new(Settings { tick_ms: 10, warning_ms }, period_ms), panel = Panel {}
  var stdout = FakeStdout.new()
  clocks.start()
  with Console = edit stdout { play(edit clocks, edit panel, ticks, "play") }
  stdout.out.utf8_lossy()
}

test "the line names both horns when the clocks expire together" {
  expect printed_after(24_000, 2400) == "P1 [ 0.0 ] [ 0.0 ] play *SHOT HORN* *GAME HORN*\n"
}

// The game clock is behind, level with or ahead of the shot clock, and the ticks stop short of
// either, reach it or pass it. That gives neither horn, each one alone, and both.
test "the line names just the horns that came due" {
  period_ms = each(23_990, 24_000, 24_010)
  ticks = each(2398..=2402)
  line = printed_after(period_ms, ticks)
  expect line.count("*GAME HORN*") == if period_ms <= 10 * ticks { 1 } else { 0 }
  expect line.count("*SHOT HORN*") == if 24_000 <= min(period_ms, 10 * ticks) { 1 } else { 0 }
}

test "the line names a warning that came due, before any horns that came with it" {
  (period_ms, ticks, ending) = each(
    (600_000, 1899, "play\n"),
    (600_000, 1900, "play *WARNING*\n"),
    (600_000, 2400, "play *WARNING* *SHOT HORN*\n"),
    (24_000, 2400, "play *WARNING* *SHOT HORN* *GAME HORN*\n"),
    (23_990, 2400, "play *GAME HORN*\n"),
  )

  expect printed_after(period_ms, ticks, warning_ms: 5000).ends_with(ending)
}
