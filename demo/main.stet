// Plays the end of a game on a controller with a 10 ms timer, and prints the board as it goes.

must be proved

import tenths { Clocks, Digits, Horns, Settings }

// The controller's own display memory: five characters for each clock.
type Panel { game: [u8; 5] = [' '; 5], shot: [u8; 5] = [' '; 5] }

// What a controller does each time its timer fires. `ticks` is more than 1 if the timer was late.
fn on_timer(edit clocks: Clocks, edit panel: Panel, ticks: tenths.Ticks) -> Horns {
  claim never allocates
  claim never frees
  claim never panics
  claim terminates
  claim tenths.has_passed(old clocks, ticks * clocks.settings.tick_ms, clocks, result)
  claim result.warning == tenths.has_reached_warning(old clocks, clocks)
  claim spells(panel.game, clocks.display().game)
  claim if clocks.display().shot is some(shot) {
    spells(panel.shot, shot)
  } else {
    every cell in panel.shot { cell == ' ' }
  }

  horns = clocks.advance(ticks)
  display = clocks.display()
  draw(edit panel.game, display.game)
  if display.shot is some(shot) { draw(edit panel.shot, shot) } else { panel.shot.fill(' ') }
  horns
}

fn draw(edit cells: [u8; 5], digits: Digits) {
  cells[2] = if digits.separator is :colon { ':' } else { '.' }
  for at, place in digits.places {
    cells[if at < 2 { at } else { at + 1 }] = if place is some(digit) { '0' + digit } else { ' ' }
  }
}

// Whether the cells are those digits, with nothing left over from an earlier time.
spec fn spells(cells: [u8; 5], digits: Digits) -> Bool {
  shows(cells[0], digits.places[0])
    and shows(cells[1], digits.places[1])
    and cells[2] == (if digits.separator is :colon { ':' } else { '.' })
    and shows(cells[3], digits.places[2])
    and shows(cells[4], digits.places[3])
}

spec fn shows(cell: u8, place: tenths.Digit?) -> Bool {
  if place is some(digit) { cell - '0' == digit } else { cell == ' ' }
}

fn play(edit clocks: Clocks, edit panel: Panel, ticks: tenths.Ticks, event: Str) {
  horns = on_timer(edit clocks, edit panel, ticks)
  var line = "P{clocks.period} [{panel.game.utf8_lossy()}] [{panel.shot.utf8_lossy()}] {event}"
  if horns.warning { line.add(" *WARNING*") }
  if horns.shot { line.add(" *SHOT HORN*") }
  if horns.game { line.add(" *GAME HORN*") }
  Console.print(line)
}

fn main() {
  var clocks = Clocks.new(Settings { tick_ms: 10, warning_ms: 5000 }, 600_000), panel = Panel {}
  clocks.set_period(4, 62_000)
  play(edit clocks, edit panel, 0, "the last period")
  clocks.start()
  play(edit clocks, edit panel, 210, "under a minute")
  play(edit clocks, edit panel, 1690, "a slow possession")
  play(edit clocks, edit panel, 530, "no shot in time")

  clocks.stop()
  clocks.correct_game(3)
  clocks.reset_shot(:full)
  play(edit clocks, edit panel, 0, "the referee puts 0.3 back")

  clocks.start()
  play(edit clocks, edit panel, 300, "a basket")
  clocks.hold_shot()
  clocks.reset_shot(:full)
  play(edit clocks, edit panel, 400, "the shot clock waits for the throw-in")
  clocks.release_shot()

  play(edit clocks, edit panel, 500, "a shot")
  clocks.reset_shot(:short)
  play(edit clocks, edit panel, 200, "a reset, but the shot missed the rim")
  clocks.recall_shot()
  play(edit clocks, edit panel, 0, "the officials recall the shot clock")

  play(edit clocks, edit panel, 600, "a miss")
  clocks.reset_shot(:short)
  play(edit clocks, edit panel, 0, "an offensive rebound")
  play(edit clocks, edit panel, 500, "a steal")
  clocks.reset_shot(:full)
  play(edit clocks, edit panel, 0, "the shot clock is off")
  play(edit clocks, edit panel, 1299, "10 ms left")
  play(edit clocks, edit panel, 5, "a late tick")
}
