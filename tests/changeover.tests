// Holds, releases and recalls the shot clock, as a console would.
import tenths { Clocks, Horns, NothingToRecall, Settings }
import ../helpers { pass, running, shot_text, stopped, text_of, usual }

fn expect_no_recall(edit clocks: Clocks) {
  before = clocks
  expect clocks.recall_ms is none
  expect clocks.recall_shot() fails NothingToRecall {}
  expect clocks == before
}

test "after a basket, the shot clock waits for the throw-in" {
  var clocks = running()
  pass(edit clocks, 2200)
  clocks.hold_shot()
  clocks.reset_shot(:full)
  pass(edit clocks, 400)
  expect clocks.game_ms == 574_000 and clocks.is_shot_held and shot_text(clocks) == "24.0 "
  clocks.release_shot()
  pass(edit clocks, 2399)
  expect shot_text(clocks) == " 0.1 "
  expect clocks.tick() == Horns { shot: true } and clocks.game_ms == 550_000
}

test "a hold neither starts nor stops the game clock, and a second hold or release does nothing" {
  before = each(stopped(), running())
  var clocks = copy before
  clocks.release_shot()
  expect clocks == before and not clocks.is_shot_held
  clocks.hold_shot()
  pass(edit clocks, 5)
  held = clocks
  clocks.hold_shot()
  expect clocks == held and clocks.is_shot_held and clocks.is_running == before.is_running
  clocks.release_shot()
  expect not clocks.is_shot_held and clocks.is_running == before.is_running
}

test "a shot clock that's held at one millisecond is silent until it's released" {
  var clocks = running(Settings { ..usual, full_shot_ms: 11 })
  pass(edit clocks, 1)
  clocks.hold_shot()
  pass(edit clocks, 500)
  expect clocks.shot_ms == 1 and shot_text(clocks) == " 0.1 "
  clocks.release_shot()
  expect clocks.tick() == Horns { shot: true }
}

test "an expired shot clock can be held, and time that's put back on it waits for the release" {
  var clocks = running()
  pass(edit clocks, 2400, Horns { shot: true })
  clocks.hold_shot()
  clocks.correct_shot(3)
  pass(edit clocks, 100)
  expect clocks.shot_ms == 300
  clocks.release_shot()
  pass(edit clocks, 30, Horns { shot: true })
}

test "a held shot clock goes blank when the game clock runs down below it" {
  var clocks = stopped(period_ms: 25_000)
  clocks.hold_shot()
  clocks.start()
  pass(edit clocks, 100)
  expect text_of(clocks.display().game) == "24.0 " and shot_text(clocks) == "24.0 "
  pass(edit clocks, 1)
  expect shot_text(clocks) == "blank" and clocks.shot_ms == 24_000
  clocks.release_shot()
  pass(edit clocks, 5000, Horns { game: true }, on_tick: 2399)
  expect shot_text(clocks) == "blank" and clocks.shot_ms == 10
  clocks.recall_shot()
  expect shot_text(clocks) == " 0.0 "
}

test "a hold outlasts the game horn, but not a new period" {
  var clocks = running(period_ms: 1000)
  clocks.hold_shot()
  pass(edit clocks, 100, Horns { game: true })
  clocks.correct_game(3)
  expect clocks.is_shot_held and clocks.shot_ms == 24_000
  clocks.set_period(2, 600_000)
  expect not clocks.is_shot_held
}

test "a shot that missed the rim after all is recalled to a silent 0.0" {
  var clocks = running()
  pass(edit clocks, 2300)
  clocks.hold_shot()
  pass(edit clocks, 150)
  expect clocks.game_ms == 575_500 and shot_text(clocks) == " 1.0 "
  clocks.reset_shot(:short)
  clocks.release_shot()
  pass(edit clocks, 200)
  expect clocks.shot_ms == 12_000 and clocks.recall_ms == 0
  clocks.recall_shot()
  expect shot_text(clocks) == " 0.0 "
  expect clocks.tick() == Horns {} and clocks.game_ms == 573_490
}

test "a hold lasts through a correction, which forgets its changeover" {
  var clocks = stopped()
  expect_no_recall(edit clocks)
  clocks.hold_shot()
  clocks.start()
  pass(edit clocks, 150)
  clocks.stop()
  clocks.correct_shot(-10)
  clocks.start()
  clocks.hold_shot()
  pass(edit clocks, 100)
  expect clocks.game_ms == 597_500 and clocks.is_shot_held and clocks.shot_ms == 23_000
  expect_no_recall(edit clocks)
  clocks.reset_shot(:short)
  clocks.set_period(2, 600_000)
  expect clocks.shot_ms == 24_000 and not clocks.is_shot_held
  expect_no_recall(edit clocks)
}

test "one changeover is taken back whole" {
  var clocks = running()
  pass(edit clocks, 1000)
  clocks.reset_shot(:full)
  clocks.hold_shot()
  pass(edit clocks, 100)
  clocks.reset_shot(:short)
  clocks.release_shot()
  pass(edit clocks, 200)
  clocks.stop()
  pass(edit clocks, 500)
  clocks.correct_game(20)
  expect clocks.correct_shot(-500) fails :below_zero
  expect clocks.shot_ms == 12_000
  clocks.recall_shot()
  expect clocks.shot_ms == 11_000 and not clocks.is_running and clocks.game_ms == 589_000
  expect_no_recall(edit clocks)
  clocks.start()
  pass(edit clocks, 1099)
  expect clocks.tick() == Horns { shot: true }
}

test "resets that are 3 s apart are two changeovers in play, but one in a stoppage" {
  (has_stoppage, recalled_ms) = each((false, 20_000), (true, 18_000))
  var clocks = running()
  pass(edit clocks, 500)
  clocks.reset_shot(:full)
  if has_stoppage { clocks.stop() }
  pass(edit clocks, 300)
  if has_stoppage { clocks.start() }
  clocks.reset_shot(:short)
  pass(edit clocks, 100)
  expect clocks.recall_ms == recalled_ms
  clocks.recall_shot()
  expect clocks.shot_ms == recalled_ms
}

test "a late tick at the period's end takes only the time played from a recall" {
  var clocks = stopped(Settings { tick_ms: 7 }, period_ms: 20_000)
  clocks.reset_shot(:short)
  clocks.hold_shot()
  clocks.start()
  pass(edit clocks, 1_000_000, Horns { game: true }, on_tick: 2858)
  expect shot_text(clocks) == "blank" and clocks.is_shot_held and clocks.shot_ms == 14_000
  clocks.recall_shot()
  expect clocks.shot_ms == 4000 and shot_text(clocks) == "blank" and not clocks.is_shot_held
}

test "a changeover outlasts a release and a late tick of under half a second" {
  (ticks, recalled_ms) = each((0, 19_000), (1, 18_990), (49, 18_510), (50, 13_500))
  var clocks = running()
  pass(edit clocks, 500)
  clocks.hold_shot()
  clocks.reset_shot(:short)
  clocks.release_shot()
  expect clocks.advance(ticks) == Horns {}
  clocks.hold_shot()
  expect clocks.recall_ms == recalled_ms
}

test "half a second closes a changeover even while the shot clock waits at 0.0" {
  var clocks = running()
  pass(edit clocks, 2400, Horns { shot: true })
  clocks.hold_shot()
  clocks.release_shot()
  pass(edit clocks, 49)
  expect clocks.is_changeover_open and clocks.changeover_left_ms == 10
  pass(edit clocks, 1)
  expect not clocks.is_changeover_open and clocks.recall_ms == 0
}

test "a double press is recalled as one press" {
  var clocks = running()
  pass(edit clocks, 1600)
  clocks.reset_shot(:full)
  pass(edit clocks, 5)
  clocks.reset_shot(:full)
  pass(edit clocks, 100)
  clocks.recall_shot()
  expect clocks.shot_ms == 6950
  pass(edit clocks, 694)
  expect clocks.tick() == Horns { shot: true }
}

test "a hold that comes a tick after a reset is recalled with it" {
  var clocks = running()
  pass(edit clocks, 1600)
  clocks.reset_shot(:full)
  pass(edit clocks, 1)
  clocks.hold_shot()
  pass(edit clocks, 100)
  clocks.recall_shot()
  expect clocks.shot_ms == 6990
}

test "a changeover closes at exactly half a second" {
  (ticks, recalled_ms) = each((49, 6510), (50, 22_500))
  var clocks = running()
  pass(edit clocks, 1600)
  clocks.reset_shot(:full)
  pass(edit clocks, ticks)
  clocks.reset_shot(:short)
  pass(edit clocks, 100)
  clocks.recall_shot()
  expect clocks.shot_ms == recalled_ms
}

test "if half a second falls between two ticks, the second closes the changeover" {
  (ticks, recalled_ms) = each((71, 16_503), (72, 23_496))
  var clocks = running(Settings { tick_ms: 7 })
  pass(edit clocks, 1000)
  clocks.reset_shot(:full)
  pass(edit clocks, ticks)
  clocks.reset_shot(:short)
  clocks.recall_shot()
  expect clocks.shot_ms == recalled_ms
}

test "a button that repeats keeps one changeover open" {
  var clocks = running()
  pass(edit clocks, 1600)
  for _ in 0..5 {
    clocks.reset_shot(:full)
    pass(edit clocks, 40)
  }

  expect clocks.recall_ms == 6000
  pass(edit clocks, 10)
  clocks.reset_shot(:full)
  expect clocks.recall_ms == 23_500
}

test "a hold begins the half second again" {
  var clocks = running()
  pass(edit clocks, 1600)
  clocks.reset_shot(:full)
  pass(edit clocks, 30)
  clocks.hold_shot()
  pass(edit clocks, 200)
  clocks.release_shot()
  pass(edit clocks, 30)
  clocks.reset_shot(:short)
  clocks.recall_shot()
  expect clocks.shot_ms == 5400
}

test "a stoppage and a game correction neither add to the half second nor begin it again" {
  (ticks, recalled_ms) = each((19, 7510), (20, 23_500))
  var clocks = running()
  pass(edit clocks, 1600)
  clocks.reset_shot(:full)
  pass(edit clocks, 30)
  clocks.stop()
  pass(edit clocks, 500)
  clocks.correct_game(-10)
  clocks.start()
  pass(edit clocks, ticks)
  clocks.reset_shot(:short)
  clocks.recall_shot()
  expect clocks.shot_ms == recalled_ms
}

test "a release and a refused correction leave the half second alone" {
  (ticks, recalled_ms) = each((19, 7510), (20, 23_500))
  var clocks = running()
  pass(edit clocks, 1600)
  clocks.reset_shot(:full)
  pass(edit clocks, 30)
  clocks.release_shot()
  expect clocks.correct_shot(-500) fails :below_zero
  pass(edit clocks, ticks)
  clocks.reset_shot(:short)
  clocks.recall_shot()
  expect clocks.shot_ms == recalled_ms
}

test "the half second goes on after the shot clock runs out" {
  (ticks, recalled_ms) = each((49, 18_510), (50, 0))
  var clocks = running(Settings { ..usual, short_shot_ms: 100 })
  pass(edit clocks, 500)
  clocks.reset_shot(:short)
  pass(edit clocks, ticks, Horns { shot: true }, on_tick: 10)
  clocks.reset_shot(:full)
  clocks.recall_shot()
  expect clocks.shot_ms == recalled_ms
}

test "the half second goes on while the shot clock is blank" {
  (ticks, recalled_ms) = each((49, 13_510), (50, 23_500))
  var clocks = running(period_ms: 30_000)
  pass(edit clocks, 1000)
  clocks.reset_shot(:full)
  pass(edit clocks, ticks)
  expect shot_text(clocks) == "blank"
  clocks.reset_shot(:short)
  expect clocks.recall_ms == recalled_ms
}

test "ticks past the period's end don't count toward the half second" {
  (period_ms, recalled_ms) = each((499, 23_501), (500, 13_500))
  var clocks = running(usual, period_ms)
  clocks.reset_shot(:short)
  pass(edit clocks, 1000, Horns { game: true }, on_tick: 50)
  clocks.reset_shot(:full)
  expect clocks.recall_ms == recalled_ms
}

test "a correction of no tenths forgets the changeover" {
  var clocks = stopped()
  clocks.reset_shot(:short)
  clocks.correct_shot(0)
  expect_no_recall(edit clocks)
}

test "a reset can begin a changeover on a clock that's already held" {
  var clocks = running()
  clocks.hold_shot()
  clocks.correct_shot(-40)
  pass(edit clocks, 100)
  clocks.reset_shot(:short)
  pass(edit clocks, 300)
  clocks.recall_shot()
  expect clocks.shot_ms == 17_000 and not clocks.is_shot_held
}

test "a recall after the horn can give time back, and the horn sounds again" {
  var clocks = running()
  clocks.reset_shot(:short)
  pass(edit clocks, 1500, Horns { shot: true }, on_tick: 1400)
  clocks.recall_shot()
  pass(edit clocks, 899)
  expect clocks.tick() == Horns { shot: true }
}

test "a recall gives back a time that was corrected to more than the full value" {
  var clocks = stopped()
  clocks.correct_shot(60)
  clocks.start()
  clocks.reset_shot(:full)
  pass(edit clocks, 100)
  clocks.recall_shot()
  expect clocks.shot_ms == 29_000
  pass(edit clocks, 2900, Horns { shot: true })
}

test "a recall works after a correction has ended the period" {
  var clocks = running()
  pass(edit clocks, 500)
  clocks.hold_shot()
  clocks.reset_shot(:full)
  pass(edit clocks, 100)
  clocks.correct_game(-5940)
  expect not clocks.is_running and clocks.is_shot_held
  pass(edit clocks, 1)
  clocks.recall_shot()
  expect clocks.shot_ms == 18_000 and not clocks.is_shot_held and shot_text(clocks) == "blank"
  clocks.correct_game(200)
  expect text_of(clocks.display().game) == "20.0 " and shot_text(clocks) == "18.0 "
  clocks.start()
  pass(edit clocks, 1800, Horns { shot: true })
}

test "the most ticks leave the longest held shot clock whole, and nothing of its recall" {
  settings = Settings { tick_ms: each(1, tenths.max_ms), full_shot_ms: tenths.max_ms }
  var clocks = stopped(settings, period_ms: tenths.max_ms)
  clocks.hold_shot()
  clocks.start()
  expect clocks.advance(Int.max_value()) == Horns { game: true } and clocks.shot_ms == tenths.max_ms
  clocks.recall_shot()
  expect clocks.shot_ms == 0
}

test "a refused recall tells the operator why" {
  expect "{NothingToRecall {}}" == "there's no hold or reset of the shot clock to take back"
}
