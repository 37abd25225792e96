// Holds, releases and recalls the shot clock, as a console would.
import tenths { Clocks, Horns, Length, Settings }
import ../helpers { shot_text, text_of }

fn stopped(period_ms: Length = 600_000) -> Clocks {
  Clocks.new(Settings { tick_ms: 10 }, period_ms)
}

fn running(period_ms: Length = 600_000) -> Clocks {
  var clocks = stopped(period_ms)
  clocks.start()
  clocks
}

// Passes ticks one at a time, and expects just these horns. One late tick has to do the same.
fn pass(edit clocks: Clocks, ticks: Int, horns: Horns = Horns {}) {
  var late = copy clocks, heard = List<Horns>()
  for _ in 0..ticks { heard.push(clocks.tick()) }
  expect heard.count(due => due.game) == if horns.game { 1 } else { 0 }
  expect heard.count(due => due.shot) == if horns.shot { 1 } else { 0 }
  expect late.advance(ticks) == horns and late == clocks
}

test "after a basket, the shot clock waits for the throw-in" {
  var clocks = running()
  pass(edit clocks, 2200)
  clocks.hold_shot()
  clocks.reset_shot(:full)
  pass(edit clocks, 400)
  expect clocks.game_ms == 574_000 and clocks.is_shot_held and shot_text(clocks) == "24.0 "
  clocks.release_shot()
  pass(edit clocks, 2399)
  expect shot_text(clocks) == " 0.1 "
  expect clocks.tick() == Horns { shot: true } and clocks.game_ms == 550_000
}

test "a hold neither starts nor stops the game clock, and a second hold or release does nothing" {
  before = each(stopped(), running())
  var clocks = copy before
  clocks.release_shot()
  expect clocks == before and not clocks.is_shot_held
  clocks.hold_shot()
  pass(edit clocks, 5)
  held = clocks
  clocks.hold_shot()
  expect clocks == held and clocks.is_shot_held and clocks.is_running == before.is_running
  clocks.release_shot()
  expect not clocks.is_shot_held and clocks.is_running == before.is_running
}

test "a shot clock that's held at one millisecond is silent until it's released" {
  var clocks = Clocks.new(Settings { tick_ms: 10, full_shot_ms: 11 }, 600_000)
  clocks.start()
  pass(edit clocks, 1)
  clocks.hold_shot()
  pass(edit clocks, 500)
  expect clocks.shot_ms == 1 and shot_text(clocks) == " 0.1 "
  clocks.release_shot()
  expect clocks.tick() == Horns { shot: true }
}

test "an expired shot clock can be held, and time that's put back on it waits for the release" {
  var clocks = running()
  pass(edit clocks, 2400, Horns { shot: true })
  clocks.hold_shot()
  clocks.correct_shot(3)
  pass(edit clocks, 100)
  expect clocks.shot_ms == 300
  clocks.release_shot()
  pass(edit clocks, 30, Horns { shot: true })
}

test "a held shot clock goes blank when the game clock runs down below it" {
  var clocks = stopped(25_000)
  clocks.hold_shot()
  clocks.start()
  pass(edit clocks, 100)
  expect text_of(clocks.display().game) == "24.0 " and shot_text(clocks) == "24.0 "
  pass(edit clocks, 1)
  expect shot_text(clocks) == "blank" and clocks.shot_ms == 24_000
  clocks.release_shot()
  pass(edit clocks, 5000, Horns { game: true })
  expect shot_text(clocks) == "blank" and clocks.shot_ms == 10
}

test "a hold outlasts the game horn, but not a new period" {
  var clocks = running(1000)
  clocks.hold_shot()
  pass(edit clocks, 100, Horns { game: true })
  clocks.correct_game(3)
  expect clocks.is_shot_held and clocks.shot_ms == 24_000
  clocks.set_period(2, 600_000)
  expect not clocks.is_shot_held
}
