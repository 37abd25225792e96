import ./helpers { shot_text, text_of }

const settings = Settings { tick_ms: 100 }

fn running(period_ms: Length) -> Clocks {
  var clocks = Clocks.new(settings, period_ms)
  clocks.start()
  clocks
}

// Makes some ticks, and returns the horns of the last one. The others have to be silent.
fn last_horns(edit clocks: Clocks, ticks: Int) -> Horns {
  for _ in 1..ticks { expect clocks.tick() == Horns {} }
  clocks.tick()
}

test "the game clock runs only between a start and a stop" {
  var clocks = Clocks.new(settings, 60_000)
  _ = clocks.tick()
  expect text_of(clocks.display().game) == " 1:00"
  clocks.start()
  _ = clocks.tick()
  clocks.stop()
  _ = clocks.tick()
  expect text_of(clocks.display().game) == "59.9 "
}

test "the game clock goes from 1:01 to 1:00 to 59.9" {
  var clocks = Clocks.new(Settings { tick_ms: 10 }, 61_000)
  clocks.start()
  expect last_horns(edit clocks, 99) == Horns {} and text_of(clocks.display().game) == " 1:01"
  for _ in 100..=109 {
    expect clocks.tick() == Horns {} and text_of(clocks.display().game) == " 1:00"
  }

  expect clocks.tick() == Horns {} and text_of(clocks.display().game) == "59.9 "
}

test "a new period reads 1:00 from 59.901 s to 60.000 s" {
  periods = [60_001, 60_000, 59_999, 59_901, 59_900]
  expect periods.map(ms => text_of(Clocks.new(Settings { tick_ms: 10 }, ms).display().game))
    == [" 1:01", " 1:00", " 1:00", " 1:00", "59.9 "]
}

test "a shot clock of one minute goes from 1:00 to 59.9" {
  var clocks = Clocks.new(Settings { tick_ms: 10, full_shot_ms: 60_000 }, 600_000)
  clocks.start()
  for _ in 1..=9 {
    expect clocks.tick() == Horns {} and shot_text(clocks) == " 1:00"
  }

  expect clocks.tick() == Horns {} and shot_text(clocks) == "59.9 "
}

test "a shot clock of one minute is blank beside a game clock that only rounds up to 1:00" {
  clocks = Clocks.new(Settings { tick_ms: 10, full_shot_ms: 60_000 }, 59_950)
  expect text_of(clocks.display().game) == " 1:00" and shot_text(clocks) == "blank"
}

test "the game horn sounds once, and an expired clock can't be started" {
  var clocks = running(130)
  expect clocks.tick() == Horns {}
  expect text_of(clocks.display().game) == " 0.1 "
  expect clocks.tick() == Horns { game: true }
  expect text_of(clocks.display().game) == " 0.0 "
  clocks.start()
  expect not clocks.is_running and clocks.tick() == Horns {}
}

test "a new period waits for the operator to start it" {
  var clocks = running(600_000)
  clocks.reset_shot(:short)
  clocks.set_period(5, 300_000)
  _ = clocks.tick()
  expect clocks.display().period == 5 and text_of(clocks.display().game) == " 5:00"
  expect shot_text(clocks) == "24.0 "
}

test "an expired shot clock sounds once and waits, while the game clock runs on" {
  var clocks = running(600_000)
  expect last_horns(edit clocks, 240) == Horns { shot: true }
  expect last_horns(edit clocks, 10) == Horns {}
  expect shot_text(clocks) == " 0.0 " and clocks.game_ms == 575_000
  clocks.reset_shot(:short)
  expect last_horns(edit clocks, 140) == Horns { shot: true }
}

test "the shot clock's values are exactly 24 s and 14 s by default" {
  expect settings.full_shot_ms == 24_000 and settings.short_shot_ms == 14_000
}

test "with a full value of 12 s, a reset to short gives 12 s" {
  var clocks = Clocks.new(Settings { tick_ms: 10, full_shot_ms: 12_000 }, 600_000)
  clocks.start()
  _ = last_horns(edit clocks, 500)
  clocks.reset_shot(:short)
  expect clocks.shot_ms == 12_000 and clocks.recall_ms == 7000
  expect clocks.settings.short_shot_ms == 14_000
  expect last_horns(edit clocks, 1200) == Horns { shot: true }
}

test "a reset to short gives the short value or the full one, whichever is less" {
  (short_shot_ms, given_ms) = each((8000, 8000), (12_000, 12_000), (12_001, 12_000))
  var clocks = Clocks.new(Settings { tick_ms: 10, full_shot_ms: 12_000, short_shot_ms }, 600_000)
  clocks.reset_shot(:short)
  expect clocks.shot_ms == given_ms
}

test "a reset can blank the shot clock, and a short one can bring it back" {
  var clocks = running(30_000)
  _ = last_horns(edit clocks, 100)
  expect shot_text(clocks) == "14.0 "
  clocks.reset_shot(:full)
  expect shot_text(clocks) == "blank"
  clocks.reset_shot(:short)
  expect shot_text(clocks) == "14.0 "
}

test "with equal times the shot clock shows, and both horns sound" {
  var clocks = running(24_000)
  expect shot_text(clocks) == "24.0 "
  expect last_horns(edit clocks, 240) == Horns { game: true, shot: true }
  expect shot_text(clocks) == " 0.0 "
}

test "a shot clock with one millisecond more stays blank and silent to the end" {
  var clocks = running(23_999)
  expect text_of(clocks.display().game) == "24.0 " and shot_text(clocks) == "blank"
  expect last_horns(edit clocks, 240) == Horns { game: true }
  expect shot_text(clocks) == "blank"
}

test "a correction moves one clock by whole tenths, and keeps its milliseconds" {
  var clocks = running(30_050)
  clocks.correct_game(-3)
  expect clocks.game_ms == 29_750 and clocks.shot_ms == 24_000
  clocks.correct_shot(5)
  expect clocks.game_ms == 29_750 and clocks.shot_ms == 24_500 and clocks.is_running
}

test "a correction goes by the milliseconds behind 1:00" {
  var clocks = Clocks.new(Settings { tick_ms: 10 }, 59_950)
  expect text_of(clocks.display().game) == " 1:00"
  clocks.correct_game(-1)
  expect clocks.game_ms == 59_850 and text_of(clocks.display().game) == "59.9 "
  clocks.correct_game(1)
  expect clocks.game_ms == 59_950 and text_of(clocks.display().game) == " 1:00"
  clocks.correct_game(1)
  expect clocks.game_ms == 60_050 and text_of(clocks.display().game) == " 1:01"
}

test "time that's put back after the horn is played, and the horn sounds again" {
  var clocks = running(100)
  expect clocks.tick() == Horns { game: true }
  clocks.correct_game(3)
  expect not clocks.is_running
  clocks.start()
  expect last_horns(edit clocks, 3) == Horns { game: true }
}

test "a correction to 0.0 is silent, even from less than a whole tenth" {
  var clocks = running(130)
  clocks.correct_shot(-240)
  expect clocks.tick() == Horns {}
  clocks.correct_game(-1)
  expect clocks.game_ms == 0 and not clocks.is_running and clocks.tick() == Horns {}
}

test "a running game clock that's corrected to 0.0 stops, with no horn" {
  var clocks = Clocks.new(Settings { tick_ms: 10 }, 300)
  clocks.start()
  clocks.correct_game(-3)
  expect text_of(clocks.display().game) == " 0.0 " and not clocks.is_running
  expect clocks.tick() == Horns {}
}

test "a running shot clock that's corrected to 0.0 is silent, and the game clock runs on" {
  var clocks = Clocks.new(Settings { tick_ms: 10 }, 600_000)
  clocks.start()
  clocks.correct_shot(-240)
  expect shot_text(clocks) == " 0.0 "
  expect clocks.tick() == Horns {} and clocks.game_ms == 599_990
}

test "a correction past 0.0 or 99:59 is refused, and changes nothing" {
  var clocks = running(30)
  expect clocks.correct_game(each(-2, Int.min_value())) fails :below_zero
  expect clocks.correct_game(each(59_990, Int.max_value())) fails :above_max
  expect clocks.correct_shot(-241) fails :below_zero
  expect clocks.correct_shot(59_751) fails :above_max
  expect clocks == running(30)
  clocks.correct_game(59_989)
  expect text_of(clocks.display().game) == "99:59"
}

test "a refusal tells the operator which end was passed" {
  expect "{OutOfRange.below_zero}" == "a clock can't be corrected to less than 0.0"
  expect "{OutOfRange.above_max}" == "a clock can't be corrected to more than 99:59"
}

test "a late tick reports both horns if it covers both" {
  var clocks = running(30_000)
  expect clocks.advance(0) == Horns {} and clocks == running(30_000)
  expect clocks.advance(300) == Horns { game: true, shot: true }
  expect clocks.advance(300) == Horns {}
}

test "a late tick past the end of the period doesn't run out a blank shot clock" {
  var clocks = running(5000)
  expect clocks.advance(1000) == Horns { game: true }
  expect clocks.shot_ms == 19_000 and shot_text(clocks) == "blank"
}

test "late ticks report a violation only if they're passed before the reset" {
  var caught_up = running(600_000), behind = running(600_000)
  expect caught_up.advance(245) == Horns { shot: true }
  caught_up.reset_shot(:full)
  expect shot_text(caught_up) == "24.0 "

  expect behind.advance(239) == Horns {}
  behind.reset_shot(:full)
  expect behind.advance(6) == Horns {} and shot_text(behind) == "23.4 "
}

test "the most ticks of the shortest or longest step end the longest period" {
  var clocks = Clocks.new(Settings { tick_ms: each(1, max_ms) }, max_ms)
  clocks.start()
  expect clocks.advance(Int.max_value()) == Horns { game: true, shot: true }
  expect clocks.game_ms == 0 and clocks.shot_ms == 0
}
