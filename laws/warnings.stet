// When the shot clock warns, and that a warning time changes nothing else.

part of proved

// This goes by real time and the display, and not by `has_reached_warning`.
pub fn no_warning_is_early_or_late(edit clocks: Clocks, ticks: Ticks) -> Horns {
  spec before = old clocks
  spec passed_ms = ticks * before.settings.tick_ms
  spec shot_runs = before.is_running and not before.is_shot_held

  claim if before.settings.warning_ms is some(ms) {
    result.warning
      == (shot_runs and before.display().shot is not none and 0 < before.shot_ms - ms <= passed_ms)
  } else {
    not result.warning
  }

  // A player who hears it really is short of time, and can't just play out the period.
  claim if result.warning {
    clocks.settings.warning_ms is some(ms) and clocks.shot_ms <= min(ms, clocks.game_ms)
  }

  clocks.advance(ticks)
}

// No second warning comes until the shot clock has been put back above the warning time.
pub fn no_warning_comes_twice(edit clocks: Clocks, steps: [AnyStep]) -> Bool {
  claim result

  var has_warned = false
  for step in steps {
    invariant if has_warned {
      clocks.settings.warning_ms is some(ms) and clocks.shot_ms <= ms
    }

    was_ms = clocks.shot_ms
    if step.apply(edit clocks).warning {
      if has_warned { return false }
      has_warned = true
    }

    is_put_back =
      clocks.shot_ms > was_ms and clocks.settings.warning_ms is some(ms) and clocks.shot_ms > ms
    if is_put_back { has_warned = false }
  }

  true
}

// Runs a second set of clocks, which has no warning time, from the start of the game.
pub fn the_warning_time_changes_nothing_else(
  settings: Settings,
  period_ms: Length,
  steps: [AnyStep],
) -> Bool {
  claim result

  var clocks = Clocks.new(settings, period_ms)
  var unwarned = Clocks.new(Settings { ..settings, warning_ms: none }, period_ms)
  for step in steps {
    invariant unwarned.settings == Settings { ..clocks.settings, warning_ms: none }
    invariant has_same_state(clocks, unwarned)

    horns = step.apply(edit clocks)
    expected = step.apply(edit unwarned)
    if expected != (Horns { ..horns, warning: false }) { return false }
  }

  has_same_state(clocks, unwarned) and clocks.display() == unwarned.display()
}

// Compares every field but the settings, since `==` would see that the warning times differ.
fn has_same_state(a: Clocks, b: Clocks) -> Bool {
  (a.period, a.game_ms, a.shot_ms, a.recall_ms) == (b.period, b.game_ms, b.shot_ms, b.recall_ms)
    and a.is_running == b.is_running
    and a.is_shot_held == b.is_shot_held
    and a.is_changeover_open == b.is_changeover_open
    and a.changeover_left_ms == b.changeover_left_ms
}
