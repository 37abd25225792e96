// Laws about what players, spectators and callers rely on. This file is only here for its proofs,
// and the package's users can't import it.

// The `must` lines of tenths.stet don't reach this file.
must be proved
must not panic
must terminate

import ./digits { digits_for }
import ./tenths { Clocks, Digit, Horns, Length, Millis, Period, Settings, ShotReset, Ticks }

pub proof fn the_board_never_cheats_a_player(clocks: Clocks) {
  claim clocks.display().game.shown_ms() >= clocks.game_ms
  claim (clocks.display().game.shown_ms() == 0) == (clocks.game_ms == 0)
  claim if clocks.display().shot is some(shot) {
    shot.shown_ms() >= clocks.shot_ms and (shot.shown_ms() == 0) == (clocks.shot_ms == 0)
  }
}

pub proof fn the_shot_clock_never_shows_more_than_the_game_clock(clocks: Clocks) {
  claim if clocks.display().shot is some(shot) {
    shot.shown_ms() <= clocks.display().game.shown_ms()
  }
}

pub proof fn no_clock_counts_a_minute_in_tenths(clocks: Clocks) {
  claim if clocks.display().game.separator is :point { clocks.display().game.shown_ms() <= 59_900 }
  claim if clocks.display().shot is some(shot) and shot.separator is :point {
    shot.shown_ms() <= 59_900
  }
}

// Digits that change while the time they read stays the same look like a flicker. `display` claims
// that both clocks get theirs from `digits_for`.
pub proof fn a_time_has_one_spelling(a: Millis, b: Millis) {
  claim if digits_for(a).shown_ms() == digits_for(b).shown_ms() { digits_for(a) == digits_for(b) }
}

// Time blanks a shot clock only if it's held, and only the operator can bring it back. A blank one
// calls no violation, and warns of none.
pub fn a_blank_shot_clock_stays_blank_and_silent(edit clocks: Clocks, ticks: Ticks) -> Horns {
  spec was_blank = (old clocks).display().shot is none

  claim (clocks.display().shot is none)
    == (was_blank or (old clocks.is_shot_held and clocks.game_ms < old clocks.shot_ms))
  claim if was_blank { not result.shot and not result.warning }

  clocks.advance(ticks)
}

pub fn a_horn_sounds_just_as_its_digits_reach_zero(edit clocks: Clocks, ticks: Ticks) -> Horns {
  spec before = (old clocks).display()

  claim result.game == (before.game.shown_ms() > 0 and clocks.display().game.shown_ms() == 0)
  claim if before.shot is some(was) {
    if clocks.display().shot is some(now) {
      result.shot == (was.shown_ms() > 0 and now.shown_ms() == 0)
    } else {
      old clocks.is_shot_held and not result.shot
    }
  }

  clocks.advance(ticks)
}

pub fn no_horn_sounds_twice(edit clocks: Clocks, first: Ticks, second: Ticks) -> Bool {
  claim result

  early = clocks.advance(first)
  clocks.start()
  late = clocks.advance(second)
  not (early.game and late.game) and not (early.shot and late.shot)
}

// The next two hold the clocks to real time without using `has_passed`, which follows the code so
// closely that one mistake could be made in both.
pub fn no_horn_is_early_or_late(edit clocks: Clocks, ticks: Ticks) -> Horns {
  spec before = old clocks
  spec passed_ms = ticks * before.settings.tick_ms
  spec shot_runs = before.is_running and not before.is_shot_held

  claim result.game == (before.is_running and before.game_ms <= passed_ms)
  claim result.shot
    == (shot_runs and before.display().shot is not none and 0 < before.shot_ms <= passed_ms)

  clocks.advance(ticks)
}

pub fn a_timeout_neither_costs_nor_gives_time(
  clocks: Clocks,
  first: Ticks,
  timeout: Ticks,
  second: Ticks,
) -> Bool {
  require clocks.is_running, first <= Int.max_value() - second
  claim result

  var unbroken = clocks, paused = clocks
  horns = unbroken.advance(first + second)

  early = paused.advance(first)
  paused.stop()
  during = paused.advance(timeout)
  paused.start()
  late = paused.advance(second)

  paused == unbroken
    and during == Horns {}
    and horns == Horns {
      game: early.game or late.game,
      shot: early.shot or late.shot,
      warning: early.warning or late.warning,
    }
}

pub fn a_held_shot_clock_loses_nothing_and_is_silent(edit clocks: Clocks, ticks: Ticks) -> Horns {
  claim clocks.shot_ms == old clocks.shot_ms and clocks.is_shot_held
  claim not result.shot and not result.warning

  clocks.hold_shot()
  clocks.advance(ticks)
}

// All that can happen between a changeover and its recall. The other commands forget the
// changeover.
pub type Play = hold | release | reset(ShotReset) | start | stop | correct_game(Int) | wait(Ticks)

fn perform(edit clocks: Clocks, play: Play) -> Horns {
  match play {
    :hold => clocks.hold_shot()
    :release => clocks.release_shot()
    :reset(to) => clocks.reset_shot(to)
    :start => clocks.start()
    :stop => clocks.stop()
    :correct_game(tenths) => clocks.correct_game(tenths) catch _ {}
    :wait(ticks) => return clocks.advance(ticks)
  }

  Horns {}
}

spec fn has_same_game_clock(a: Clocks, b: Clocks) -> Bool {
  a.settings == b.settings and a.game_ms == b.game_ms and a.is_running == b.is_running
}

pub fn a_hold_never_affects_the_game_clock(edit clocks: Clocks, plays: [Play]) -> Bool {
  claim result

  var never_held = copy clocks
  never_held.release_shot()
  for play in plays {
    invariant has_same_game_clock(clocks, never_held)

    horns = perform(edit clocks, play)
    expected = if play is :hold { Horns {} } else { perform(edit never_held, play) }
    if horns.game != expected.game { return false }
  }

  clocks.game_ms == never_held.game_ms and clocks.is_running == never_held.is_running
}

// Runs a second set of clocks from just before each changeover, whose shot clock nobody holds or
// resets. It works out for itself where a changeover begins, without asking the clocks.
pub fn a_recall_neither_gives_nor_costs_time(edit clocks: Clocks, plays: [Play]) -> Bool {
  require clocks.recall_ms is none
  claim result

  var untouched = copy clocks, has_changeover = false, shot_run_ms = 0
  for play in plays {
    // The clocks count down the half second that this law counts up.
    invariant if has_changeover { clocks.changeover_left_ms == 500 - shot_run_ms }

    // There's a time to recall from the first changeover on, and it's the untouched shot clock's.
    invariant (clocks.recall_ms is not none) == has_changeover
    invariant if clocks.recall_ms is some(ms) {
      ms == untouched.shot_ms
        and not untouched.is_shot_held
        and has_same_game_clock(clocks, untouched)
    }

    is_change = play is :reset(_) or (play is :hold and not clocks.is_shot_held)
    if is_change {
      if not has_changeover or shot_run_ms == 500 {
        untouched = copy clocks
        untouched.release_shot()
      }

      (has_changeover, shot_run_ms) = (true, 0)
    }

    was_game_ms = clocks.game_ms
    _ = perform(edit clocks, play)
    if play is not :hold | :reset(_) { _ = perform(edit untouched, play) }
    if play is :wait(_) and not clocks.is_shot_held {
      shot_run_ms = min(shot_run_ms + was_game_ms - clocks.game_ms, 500)
    }
  }

  clocks.recall_shot() catch _ { return not has_changeover }
  has_changeover and clocks.shot_ms == untouched.shot_ms
}

// A finger that bounces mustn't change what the officials can get back. This goes by real time, and
// not by where a changeover begins or ends.
pub fn a_second_press_never_spoils_a_recall(
  edit clocks: Clocks,
  first: Play,
  gap: Ticks,
  second: Play,
  later: Ticks,
) -> Bool {
  require first is :reset(_) or (first is :hold and not clocks.is_shot_held)
  require second is :hold | :reset(_)
  require gap < 500, gap * clocks.settings.tick_ms < 500
  claim succeeds and result

  _ = perform(edit clocks, first)
  _ = clocks.advance(gap)
  var pressed_once = copy clocks
  _ = perform(edit clocks, second)

  _ = clocks.advance(later)
  _ = pressed_once.advance(later)
  clocks.recall_shot()
  pressed_once.recall_shot()
  clocks == pressed_once
}

pub fn a_recall_to_zero_is_silent(edit clocks: Clocks, ticks: Ticks) -> Horns {
  require clocks.recall_ms == 0
  claim succeeds and not result.shot and not result.warning

  clocks.recall_shot()
  clocks.start()
  clocks.advance(ticks)
}

// This goes by real time and the display, and not by `has_reached_warning`.
pub fn no_warning_is_early_or_late(edit clocks: Clocks, ticks: Ticks) -> Horns {
  spec before = old clocks
  spec passed_ms = ticks * before.settings.tick_ms
  spec shot_runs = before.is_running and not before.is_shot_held

  claim if before.settings.warning_ms is some(ms) {
    result.warning
      == (shot_runs and before.display().shot is not none and 0 < before.shot_ms - ms <= passed_ms)
  } else {
    not result.warning
  }

  // A player who hears it really is short of time, and can't just play out the period.
  claim if result.warning {
    clocks.settings.warning_ms is some(ms) and clocks.shot_ms <= min(ms, clocks.game_ms)
  }

  clocks.advance(ticks)
}

// All that a console can do to the clocks.
pub type Action = play(Play) | recall | correct_shot(Int) | set_period(Period, Length) | tick

fn act(edit clocks: Clocks, action: Action) -> Horns {
  match action {
    :play(play) => return perform(edit clocks, play)
    :recall => clocks.recall_shot() catch _ {}
    :correct_shot(tenths) => clocks.correct_shot(tenths) catch _ {}
    :set_period(period, period_ms) => clocks.set_period(period, period_ms)
    :tick => return clocks.tick()
  }

  Horns {}
}

// Whatever the settings, only a correction by the officials gives a team more than a whole
// possession, on the shot clock or in a recall.
pub fn no_team_gets_more_than_the_full_value(
  settings: Settings,
  period_ms: Length,
  actions: [Action],
) -> Clocks {
  claim is_within_full_value(result, settings)

  var clocks = Clocks.new(settings, period_ms)
  for action in actions {
    if action is :correct_shot(tenths) and tenths > 0 { continue }
    _ = act(edit clocks, action)
  }

  clocks
}

spec fn is_within_full_value(clocks: Clocks, settings: Settings) -> Bool {
  clocks.shot_ms <= settings.full_shot_ms and (clocks.recall_ms else 0) <= settings.full_shot_ms
}

// No second warning comes until the shot clock has been put back above the warning time.
pub fn no_warning_comes_twice(edit clocks: Clocks, actions: [Action]) -> Bool {
  claim result

  var has_warned = false
  for action in actions {
    invariant if has_warned {
      clocks.settings.warning_ms is some(ms) and clocks.shot_ms <= ms
    }

    was_ms = clocks.shot_ms
    if act(edit clocks, action).warning {
      if has_warned { return false }
      has_warned = true
    }

    is_put_back =
      clocks.shot_ms > was_ms and clocks.settings.warning_ms is some(ms) and clocks.shot_ms > ms
    if is_put_back { has_warned = false }
  }

  true
}

// Runs a second set of clocks, which has no warning time, from the start of the game.
pub fn the_warning_time_changes_nothing_else(
  settings: Settings,
  period_ms: Length,
  actions: [Action],
) -> Bool {
  claim result

  var clocks = Clocks.new(settings, period_ms)
  var unwarned = Clocks.new(Settings { ..settings, warning_ms: none }, period_ms)
  for action in actions {
    invariant unwarned.settings == Settings { ..clocks.settings, warning_ms: none }
    invariant has_same_state(clocks, unwarned)

    horns = act(edit clocks, action)
    expected = act(edit unwarned, action)
    if expected != (Horns { ..horns, warning: false }) { return false }
  }

  has_same_state(clocks, unwarned) and clocks.display() == unwarned.display()
}

// Compares every field but the settings.
fn has_same_state(a: Clocks, b: Clocks) -> Bool {
  (a.period, a.game_ms, a.shot_ms, a.recall_ms) == (b.period, b.game_ms, b.shot_ms, b.recall_ms)
    and a.is_running == b.is_running
    and a.is_shot_held == b.is_shot_held
    and a.is_changeover_open == b.is_changeover_open
    and a.changeover_left_ms == b.changeover_left_ms
}

// The operator corrects what the board shows, whatever milliseconds lie behind it.
pub fn a_correction_moves_the_digits_by_its_tenths(edit clocks: Clocks, tenths: Int) {
  spec wanted_ms = (old clocks).display().game.shown_ms() + 100 * tenths

  claim if old clocks.game_ms < 60_000 and wanted_ms < 60_000 {
    if wanted_ms < 0 { fails } else { succeeds and clocks.display().game.shown_ms() == wanted_ms }
  }

  clocks.correct_game(tenths)
}

// The numbers are written out, so that a slip in a type or in max_ms can't move them too.
pub proof fn the_ranges_are_as_documented(n: Int, byte: u8) {
  claim (Length.of(n) is not none) == (1 <= n <= 5_999_000)
  claim (Millis.of(n) is not none) == (0 <= n <= 5_999_000)
  claim (Period.of(n) is not none) == (1 <= n <= Int.max_value())
  claim (Ticks.of(n) is not none) == (0 <= n <= Int.max_value())
  claim (Digit.of(byte) is not none) == (byte <= 9)
}

pub type Call =
  | new
  | set_period
  | start
  | stop
  | reset_shot(ShotReset)
  | hold_shot
  | release_shot
  | recall_shot
  | correct_game(Int)
  | correct_shot(Int)
  | tick
  | advance
  | display

// `must not panic` takes a function's own types and `require`s for granted, so it wouldn't notice
// one that began to ask for more. This makes each call with plain numbers, from any state.
pub fn every_call_accepts_its_whole_range(
  edit clocks: Clocks,
  call: Call,
  lengths: [Int; 4],
  warning_ms: Int?,
  period: Int,
  ticks: Int,
) {
  require every ms in lengths { 1 <= ms <= 5_999_000 }
  require if warning_ms is some(ms) { 1 <= ms <= 5_999_000 }
  require period >= 1, ticks >= 0
  claim never panics

  [tick_ms, full_shot_ms, short_shot_ms, period_ms] = lengths
  settings = Settings { tick_ms, full_shot_ms, short_shot_ms, warning_ms }
  match call {
    :new => clocks = Clocks.new(settings, period_ms)
    :set_period => clocks.set_period(period, period_ms)
    :start => clocks.start()
    :stop => clocks.stop()
    :reset_shot(to) => clocks.reset_shot(to)
    :hold_shot => clocks.hold_shot()
    :release_shot => clocks.release_shot()
    :recall_shot => clocks.recall_shot()
    :correct_game(tenths) => clocks.correct_game(tenths)
    :correct_shot(tenths) => clocks.correct_shot(tenths)
    :tick => _ = clocks.tick()
    :advance => _ = clocks.advance(ticks)
    :display => _ = clocks.display()
  }
}
