// When the game horn and the shot horn sound, and that a stoppage moves neither.

part of proved

pub fn a_horn_sounds_just_as_its_digits_reach_zero(edit clocks: Clocks, ticks: Ticks) -> Horns {
  spec before = (old clocks).display()

  claim result.game == (before.game.shown_ms() > 0 and clocks.display().game.shown_ms() == 0)
  claim if before.shot is some(was) {
    if clocks.display().shot is some(now) {
      result.shot == (was.shown_ms() > 0 and now.shown_ms() == 0)
    } else {
      old clocks.is_shot_held and not result.shot
    }
  }

  clocks.advance(ticks)
}

pub fn no_horn_sounds_twice(edit clocks: Clocks, first: Ticks, second: Ticks) -> Bool {
  claim result

  early = clocks.advance(first)
  clocks.start()
  late = clocks.advance(second)
  not (early.game and late.game) and not (early.shot and late.shot)
}

// The next two hold the clocks to real time without using `has_passed`, which follows the code so
// closely that one mistake could be made in both.
pub fn no_horn_is_early_or_late(edit clocks: Clocks, ticks: Ticks) -> Horns {
  spec before = old clocks
  spec passed_ms = ticks * before.settings.tick_ms
  spec shot_runs = before.is_running and not before.is_shot_held

  claim result.game == (before.is_running and before.game_ms <= passed_ms)
  claim result.shot
    == (shot_runs and before.display().shot is not none and 0 < before.shot_ms <= passed_ms)

  clocks.advance(ticks)
}

pub fn a_timeout_neither_costs_nor_gives_time(
  clocks: Clocks,
  first: Ticks,
  timeout: Ticks,
  second: Ticks,
) -> Bool {
  require clocks.is_running, first <= Int.max_value() - second
  claim result

  var unbroken = clocks, paused = clocks
  horns = unbroken.advance(first + second)

  early = paused.advance(first)
  paused.stop()
  during = paused.advance(timeout)
  paused.start()
  late = paused.advance(second)

  paused == unbroken
    and during == Horns {}
    and horns == Horns {
      game: early.game or late.game,
      shot: early.shot or late.shot,
      warning: early.warning or late.warning,
    }
}
