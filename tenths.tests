import ./helpers { pass, running, shot_text, stopped, text_of, usual }

test "the game clock runs only between a start and a stop" {
  var clocks = stopped(period_ms: 60_000)
  pass(edit clocks, 10)
  expect text_of(clocks.display().game) == " 1:00"
  clocks.start()
  pass(edit clocks, 10)
  clocks.stop()
  pass(edit clocks, 10)
  expect text_of(clocks.display().game) == "59.9 "
}

test "the game clock goes from 1:01 to 1:00 to 59.9" {
  var clocks = running(period_ms: 61_000)
  pass(edit clocks, 99)
  expect text_of(clocks.display().game) == " 1:01"
  for _ in 100..=109 {
    expect clocks.tick() == Horns {} and text_of(clocks.display().game) == " 1:00"
  }

  expect clocks.tick() == Horns {} and text_of(clocks.display().game) == "59.9 "
}

test "a new period reads 1:00 from 59.901 s to 60.000 s" {
  periods = [60_001, 60_000, 59_999, 59_901, 59_900]
  expect periods.map(ms => text_of(stopped(period_ms: ms).display().game))
    == [" 1:01", " 1:00", " 1:00", " 1:00", "59.9 "]
}

test "a shot clock of one minute goes from 1:00 to 59.9" {
  var clocks = running(Settings { ..usual, full_shot_ms: 60_000 })
  for _ in 1..=9 {
    expect clocks.tick() == Horns {} and shot_text(clocks) == " 1:00"
  }

  expect clocks.tick() == Horns {} and shot_text(clocks) == "59.9 "
}

test "a shot clock of one minute is blank beside a game clock that only rounds up to 1:00" {
  clocks = stopped(Settings { ..usual, full_shot_ms: 60_000 }, period_ms: 59_950)
  expect text_of(clocks.display().game) == " 1:00" and shot_text(clocks) == "blank"
}

test "the game horn sounds once, and an expired clock can't be started" {
  var clocks = running(Settings { tick_ms: 100 }, period_ms: 130)
  expect clocks.tick() == Horns {}
  expect text_of(clocks.display().game) == " 0.1 "
  expect clocks.tick() == Horns { game: true }
  expect text_of(clocks.display().game) == " 0.0 "
  clocks.start()
  expect not clocks.is_running and clocks.tick() == Horns {}
}

test "a new period waits for the operator to start it" {
  var clocks = running()
  clocks.reset_shot(:short)
  clocks.set_period(5, 300_000)
  pass(edit clocks, 10)
  expect clocks.display().period == 5 and text_of(clocks.display().game) == " 5:00"
  expect shot_text(clocks) == "24.0 "
}

test "an expired shot clock sounds once and waits, while the game clock runs on" {
  var clocks = running()
  pass(edit clocks, 2400, Horns { shot: true })
  pass(edit clocks, 100)
  expect shot_text(clocks) == " 0.0 " and clocks.game_ms == 575_000
  clocks.reset_shot(:short)
  pass(edit clocks, 1400, Horns { shot: true })
}

test "the shot clock's values are exactly 24 s and 14 s by default" {
  expect usual.full_shot_ms == 24_000 and usual.short_shot_ms == 14_000
}

test "with a full value of 12 s, a reset to short gives 12 s" {
  var clocks = running(Settings { ..usual, full_shot_ms: 12_000 })
  pass(edit clocks, 500)
  clocks.reset_shot(:short)
  expect clocks.shot_ms == 12_000 and clocks.recall_ms == 7000
  expect clocks.settings.short_shot_ms == 14_000
  pass(edit clocks, 1200, Horns { shot: true })
}

test "a reset to short gives the short value or the full one, whichever is less" {
  (short_shot_ms, given_ms) = each((8000, 8000), (12_000, 12_000), (12_001, 12_000))
  var clocks = stopped(Settings { ..usual, full_shot_ms: 12_000, short_shot_ms })
  clocks.reset_shot(:short)
  expect clocks.shot_ms == given_ms
}

test "a reset can blank the shot clock, and a short one can bring it back" {
  var clocks = running(period_ms: 30_000)
  pass(edit clocks, 1000)
  expect shot_text(clocks) == "14.0 "
  clocks.reset_shot(:full)
  expect shot_text(clocks) == "blank"
  clocks.reset_shot(:short)
  expect shot_text(clocks) == "14.0 "
}

test "a correction to the game clock can blank the shot clock, and bring it back" {
  var clocks = stopped(period_ms: 30_000)
  clocks.correct_game(-60)
  expect text_of(clocks.display().game) == "24.0 " and shot_text(clocks) == "24.0 "
  clocks.correct_game(-1)
  expect text_of(clocks.display().game) == "23.9 " and shot_text(clocks) == "blank"
  clocks.correct_game(1)
  expect text_of(clocks.display().game) == "24.0 " and shot_text(clocks) == "24.0 "
}

test "with equal times the shot clock shows, and both horns sound" {
  var clocks = running(period_ms: 24_000)
  expect shot_text(clocks) == "24.0 "
  pass(edit clocks, 2400, Horns { game: true, shot: true })
  expect shot_text(clocks) == " 0.0 "
}

test "a shot clock with one millisecond more stays blank and silent to the end" {
  var clocks = running(period_ms: 23_999)
  expect text_of(clocks.display().game) == "24.0 " and shot_text(clocks) == "blank"
  pass(edit clocks, 2400, Horns { game: true })
  expect shot_text(clocks) == "blank"
}

test "a correction moves one clock by whole tenths, and keeps its milliseconds" {
  var clocks = running(period_ms: 30_050)
  clocks.correct_game(-3)
  expect clocks.game_ms == 29_750 and clocks.shot_ms == 24_000
  clocks.correct_shot(5)
  expect clocks.game_ms == 29_750 and clocks.shot_ms == 24_500 and clocks.is_running
}

test "a correction goes by the milliseconds behind 1:00" {
  var clocks = stopped(period_ms: 59_950)
  expect text_of(clocks.display().game) == " 1:00"
  clocks.correct_game(-1)
  expect clocks.game_ms == 59_850 and text_of(clocks.display().game) == "59.9 "
  clocks.correct_game(1)
  expect clocks.game_ms == 59_950 and text_of(clocks.display().game) == " 1:00"
  clocks.correct_game(1)
  expect clocks.game_ms == 60_050 and text_of(clocks.display().game) == " 1:01"
}

test "time that's put back after the horn is played, and the horn sounds again" {
  var clocks = running(period_ms: 100)
  pass(edit clocks, 10, Horns { game: true })
  clocks.correct_game(3)
  expect not clocks.is_running
  clocks.start()
  pass(edit clocks, 30, Horns { game: true })
}

test "a correction to 0.0 is silent, even from less than a whole tenth" {
  var clocks = running(period_ms: 130)
  clocks.correct_shot(-240)
  pass(edit clocks, 10)
  clocks.correct_game(-1)
  expect clocks.game_ms == 0 and not clocks.is_running and clocks.tick() == Horns {}
}

test "a running game clock that's corrected to 0.0 stops, with no horn" {
  var clocks = running(period_ms: 300)
  clocks.correct_game(-3)
  expect text_of(clocks.display().game) == " 0.0 " and not clocks.is_running
  expect clocks.tick() == Horns {}
}

test "a running shot clock that's corrected to 0.0 is silent, and the game clock runs on" {
  var clocks = running()
  clocks.correct_shot(-240)
  expect shot_text(clocks) == " 0.0 "
  expect clocks.tick() == Horns {} and clocks.game_ms == 599_990
}

test "a correction past 0.0 or 99:59 is refused, and changes nothing" {
  var clocks = running(period_ms: 30)
  expect clocks.correct_game(each(-2, Int.min_value())) fails :below_zero
  expect clocks.correct_game(each(59_990, Int.max_value())) fails :above_max
  expect clocks.correct_shot(-241) fails :below_zero
  expect clocks.correct_shot(59_751) fails :above_max
  expect clocks == running(period_ms: 30)
  clocks.correct_game(59_989)
  expect text_of(clocks.display().game) == "99:59"
}

test "an earlier period can be set, and both clocks run down from 99:59" {
  var clocks = stopped()
  clocks.set_period(4, 600_000)
  clocks.set_period(2, 5_999_000)
  clocks.correct_shot(59_750)
  expect clocks.display().period == 2
  expect text_of(clocks.display().game) == "99:59" and shot_text(clocks) == "99:59"
  expect clocks.correct_game(1) fails :above_max
  expect clocks.correct_shot(1) fails :above_max
  clocks.start()
  pass(edit clocks, 99)
  expect text_of(clocks.display().game) == "99:59" and shot_text(clocks) == "99:59"
  pass(edit clocks, 1)
  expect text_of(clocks.display().game) == "99:58" and shot_text(clocks) == "99:58"
}

test "a refusal tells the operator which end was passed" {
  expect "{OutOfRange.below_zero}" == "a clock can't be corrected to less than 0.0"
  expect "{OutOfRange.above_max}" == "a clock can't be corrected to more than 99:59"
}

test "a late tick reports both horns if it covers both" {
  var clocks = running(period_ms: 30_000)
  expect clocks.advance(0) == Horns {} and clocks == running(period_ms: 30_000)
  expect clocks.advance(3000) == Horns { game: true, shot: true }
  expect clocks.advance(3000) == Horns {}
}

test "a late tick past the end of the period doesn't run out a blank shot clock" {
  var clocks = running(period_ms: 5000)
  expect clocks.advance(10_000) == Horns { game: true }
  expect clocks.shot_ms == 19_000 and shot_text(clocks) == "blank"
}

test "late ticks report a violation only if they're passed before the reset" {
  var caught_up = running(), behind = running()
  expect caught_up.advance(2450) == Horns { shot: true }
  caught_up.reset_shot(:full)
  expect shot_text(caught_up) == "24.0 "

  expect behind.advance(2390) == Horns {}
  behind.reset_shot(:full)
  expect behind.advance(60) == Horns {} and shot_text(behind) == "23.4 "
}

test "the most ticks of the shortest or longest step end the longest period" {
  var clocks = running(Settings { tick_ms: each(1, max_ms) }, period_ms: max_ms)
  expect clocks.advance(Int.max_value()) == Horns { game: true, shot: true }
  expect clocks.game_ms == 0 and clocks.shot_ms == 0
}
