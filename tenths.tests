import ./helpers { text_of }

const settings = Settings { tick_ms: 100 }

fn running(period_ms: Length) -> Clocks {
  var clocks = Clocks.new(settings, period_ms)
  clocks.start()
  clocks
}

test "the game clock runs only between a start and a stop" {
  var clocks = Clocks.new(settings, 60_000)
  _ = clocks.tick()
  expect text_of(clocks.display().game) == " 1:00"
  clocks.start()
  _ = clocks.tick()
  clocks.stop()
  _ = clocks.tick()
  expect text_of(clocks.display().game) == "59.9 "
}

test "the game horn sounds once, and an expired clock can't be started" {
  var clocks = running(130)
  expect clocks.tick() == Horns {}
  expect text_of(clocks.display().game) == " 0.1 "
  expect clocks.tick() == Horns { game: true }
  expect text_of(clocks.display().game) == " 0.0 "
  clocks.start()
  expect not clocks.is_running and clocks.tick() == Horns {}
}

test "a new period waits for the operator to start it" {
  var clocks = running(600_000)
  clocks.set_period(5, 300_000)
  _ = clocks.tick()
  expect clocks.display().period == 5 and text_of(clocks.display().game) == " 5:00"
}
