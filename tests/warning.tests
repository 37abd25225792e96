// Listens for the shot clock's warning, as a console would.
import tenths { Horns, Settings }
import ../helpers { pass, running, shot_text, stopped, usual }

const warned = Settings { ..usual, warning_ms: 5000 }
const warning = Horns { warning: true }

test "a slow possession is warned at 5.0, and then runs out" {
  var clocks = running(warned)
  pass(edit clocks, 1899)
  expect shot_text(clocks) == " 5.1 "
  expect clocks.tick() == warning
  expect shot_text(clocks) == " 5.0 " and clocks.game_ms == 581_000
  pass(edit clocks, 499)
  expect clocks.tick() == Horns { shot: true }
}

test "with no warning time, only the shot horn sounds" {
  var clocks = running()
  pass(edit clocks, 2399)
  expect clocks.tick() == Horns { shot: true }
}

test "a warning time between two ticks warns on the second" {
  var clocks = running(Settings { ..warned, tick_ms: 7 })
  pass(edit clocks, 2714)
  expect clocks.shot_ms == 5002
  expect clocks.tick() == warning and clocks.shot_ms == 4995
}

test "a correction skips the warning, and one that puts time back brings it again" {
  var clocks = running(warned)
  pass(edit clocks, 1000)
  clocks.correct_shot(-100)
  pass(edit clocks, 100)
  expect clocks.shot_ms == 3000
  clocks.correct_shot(30)
  pass(edit clocks, 99)
  expect clocks.tick() == warning
  clocks.correct_shot(1)
  pass(edit clocks, 9)
  expect clocks.tick() == warning
}

test "a held shot clock doesn't warn until it's released, and nor does its time to recall" {
  var clocks = running(warned)
  pass(edit clocks, 1899)
  clocks.hold_shot()
  pass(edit clocks, 1000)
  expect clocks.shot_ms == 5010 and clocks.recall_ms == 0
  clocks.release_shot()
  expect clocks.tick() == warning
}

test "a stopped shot clock doesn't warn until it's started" {
  var clocks = running(warned)
  pass(edit clocks, 1899)
  clocks.stop()
  pass(edit clocks, 1000)
  clocks.start()
  expect clocks.tick() == warning
}

test "a recall to less than the warning time is never warned" {
  var clocks = running(warned)
  pass(edit clocks, 1800)
  clocks.reset_shot(:full)
  pass(edit clocks, 200)
  clocks.recall_shot()
  expect clocks.shot_ms == 4000
  pass(edit clocks, 399)
  expect clocks.tick() == Horns { shot: true }
}

test "a recall to more than the warning time brings the warning again" {
  var clocks = running(warned)
  pass(edit clocks, 100)
  clocks.reset_shot(:short)
  pass(edit clocks, 900, warning)
  clocks.recall_shot()
  expect clocks.shot_ms == 14_000
  pass(edit clocks, 900, warning)
}

test "a recall to exactly the warning time is never warned" {
  var clocks = running(warned)
  pass(edit clocks, 500)
  clocks.reset_shot(:short)
  expect clocks.advance(1400) == Horns { shot: true, warning: true }
  clocks.recall_shot()
  expect clocks.shot_ms == 5000
  pass(edit clocks, 500, Horns { shot: true })
}

test "a long tick reports the warning and the shot horn together" {
  var clocks = running(Settings { tick_ms: 1000, warning_ms: 500 })
  pass(edit clocks, 23)
  expect clocks.tick() == Horns { shot: true, warning: true }
}

test "a warning time as long as the short value warns only after a full reset" {
  var clocks = stopped(Settings { ..usual, warning_ms: 14_000 })
  clocks.reset_shot(:short)
  clocks.start()
  pass(edit clocks, 1399)
  expect clocks.tick() == Horns { shot: true }
  clocks.reset_shot(:full)
  pass(edit clocks, 999)
  expect clocks.tick() == warning
}

test "a late tick reports a warning that it covers, with any horns" {
  (ticks, horns) = each(
    (1900, warning),
    (2399, warning),
    (2400, Horns { shot: true, warning: true }),
    (Int.max_value(), Horns { game: true, shot: true, warning: true }),
  )

  var clocks = running(warned)
  expect clocks.advance(ticks) == horns
}

test "a shot clock that's level with the game clock warns, and a blank one doesn't" {
  var level = running(warned, period_ms: 24_000), blank = running(warned, period_ms: 23_999)
  pass(edit level, 1899)
  expect level.tick() == warning
  pass(edit blank, 2399)
  expect shot_text(blank) == "blank" and blank.tick() == Horns { game: true }
}

test "a blank shot clock that's brought back warns only if it's still above the warning time" {
  (ticks, horns) = each((1899, warning), (1900, Horns {}))
  var clocks = running(warned, period_ms: 20_000)
  pass(edit clocks, ticks)
  clocks.correct_game(100)
  expect shot_text(clocks) != "blank" and clocks.advance(400) == horns
}

test "the shortest and longest warning times warn on the longest shot clock, if it's above them" {
  (warning_ms, is_warned) = each((1, true), (tenths.max_ms - 1, true), (tenths.max_ms, false))
  settings = Settings { tick_ms: each(1, tenths.max_ms), full_shot_ms: tenths.max_ms, warning_ms }
  var clocks = running(settings, period_ms: tenths.max_ms)
  expect clocks.advance(Int.max_value()) == Horns { game: true, shot: true, warning: is_warned }
}
