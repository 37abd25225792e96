// What holds, resets and recalls give a team, and what they leave alone.

part of proved

pub fn a_held_shot_clock_loses_nothing_and_is_silent(edit clocks: Clocks, ticks: Ticks) -> Horns {
  claim clocks.shot_ms == old clocks.shot_ms and clocks.is_shot_held
  claim not result.shot and not result.warning

  clocks.hold_shot()
  clocks.advance(ticks)
}

pub fn a_hold_never_affects_the_game_clock(edit clocks: Clocks, steps: [StepBeforeRecall]) -> Bool {
  claim result

  var never_held = copy clocks
  never_held.release_shot()
  for step in steps {
    invariant has_same_game_clock(clocks, never_held)

    horns = step.apply(edit clocks)
    expected = if step is :hold { Horns {} } else { step.apply(edit never_held) }
    if horns.game != expected.game { return false }
  }

  has_same_game_clock(clocks, never_held)
}

// Whatever the settings, only a correction by the officials gives a team more than a whole
// possession, on the shot clock or in a recall.
pub fn no_team_gets_more_than_the_full_value(
  settings: Settings,
  period_ms: Length,
  steps: [AnyStep],
) -> Clocks {
  claim is_within_full_value(result, settings)

  var clocks = Clocks.new(settings, period_ms)
  for step in steps {
    if step is :correct_shot(tenths) and tenths > 0 { continue }
    _ = step.apply(edit clocks)
  }

  clocks
}

spec fn is_within_full_value(clocks: Clocks, settings: Settings) -> Bool {
  clocks.shot_ms <= settings.full_shot_ms and (clocks.recall_ms else 0) <= settings.full_shot_ms
}

// Runs a second set of clocks from just before each changeover, whose shot clock nobody holds or
// resets. It works out for itself where a changeover begins, without asking the clocks.
pub fn a_recall_neither_gives_nor_costs_time(
  edit clocks: Clocks,
  steps: [StepBeforeRecall],
) -> Bool {
  require clocks.recall_ms is none
  claim result

  var untouched = copy clocks, has_changeover = false, shot_run_ms = 0
  for step in steps {
    // The clocks count down the half second that this law counts up.
    invariant if has_changeover { clocks.changeover_left_ms == 500 - shot_run_ms }

    // There's a time to recall from the first changeover on, and it's the untouched shot clock's.
    invariant (clocks.recall_ms is not none) == has_changeover
    invariant if clocks.recall_ms is some(ms) {
      ms == untouched.shot_ms
        and not untouched.is_shot_held
        and has_same_game_clock(clocks, untouched)
    }

    is_change = step is :reset(_) or (step is :hold and not clocks.is_shot_held)
    if is_change {
      if not has_changeover or shot_run_ms == 500 {
        untouched = copy clocks
        untouched.release_shot()
      }

      (has_changeover, shot_run_ms) = (true, 0)
    }

    was_game_ms = clocks.game_ms
    _ = step.apply(edit clocks)
    if step is not :hold | :reset(_) { _ = step.apply(edit untouched) }
    if step is :wait(_) and not clocks.is_shot_held {
      shot_run_ms = min(shot_run_ms + was_game_ms - clocks.game_ms, 500)
    }
  }

  clocks.recall_shot() catch _ { return not has_changeover }
  has_changeover and clocks.shot_ms == untouched.shot_ms
}

// A finger that bounces mustn't change what the officials can get back. This goes by real time, and
// not by where a changeover begins or ends.
pub fn a_second_press_never_spoils_a_recall(
  edit clocks: Clocks,
  first: StepBeforeRecall,
  gap: Ticks,
  second: StepBeforeRecall,
  later: Ticks,
) -> Bool {
  require first is :reset(_) or (first is :hold and not clocks.is_shot_held)
  require second is :hold | :reset(_)
  require gap < 500, gap * clocks.settings.tick_ms < 500
  claim succeeds and result

  _ = first.apply(edit clocks)
  _ = clocks.advance(gap)
  var pressed_once = copy clocks
  _ = second.apply(edit clocks)

  _ = clocks.advance(later)
  _ = pressed_once.advance(later)
  clocks.recall_shot()
  pressed_once.recall_shot()
  clocks == pressed_once
}

pub fn a_recall_to_zero_is_silent(edit clocks: Clocks, ticks: Ticks) -> Horns {
  require clocks.recall_ms == 0
  claim succeeds and not result.shot and not result.warning

  clocks.recall_shot()
  clocks.start()
  clocks.advance(ticks)
}

// Leaves out the shot clock, which these laws hold or reset on one side only. The settings have to
// match, or the same ticks could take different times off the two game clocks.
fn has_same_game_clock(a: Clocks, b: Clocks) -> Bool {
  a.settings == b.settings and a.game_ms == b.game_ms and a.is_running == b.is_running
}
