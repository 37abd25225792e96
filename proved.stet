// Laws about what players and spectators see and hear. This file is only here for its proofs, and
// the package's users can't import it.

// The `must` lines of tenths.stet don't reach this file.
must be proved
must not panic
must terminate

import ./tenths { Clocks, Horns, Ticks }

pub proof fn the_board_never_cheats_a_player(clocks: Clocks) {
  claim clocks.display().game.shown_ms() >= clocks.game_ms
  claim (clocks.display().game.shown_ms() == 0) == (clocks.game_ms == 0)
  claim if clocks.display().shot is some(shot) {
    shot.shown_ms() >= clocks.shot_ms and (shot.shown_ms() == 0) == (clocks.shot_ms == 0)
  }
}

pub proof fn the_shot_clock_never_shows_more_than_the_game_clock(clocks: Clocks) {
  claim if clocks.display().shot is some(shot) {
    shot.shown_ms() <= clocks.display().game.shown_ms()
  }
}

// Only the operator can blank the shot clock or bring it back, and a blank one calls no violation.
pub fn a_blank_shot_clock_stays_blank_and_silent(edit clocks: Clocks, ticks: Ticks) -> Horns {
  claim (clocks.display().shot is none) == ((old clocks).display().shot is none)
  claim if (old clocks).display().shot is none { not result.shot }

  clocks.advance(ticks)
}

pub fn a_horn_sounds_just_as_its_digits_reach_zero(edit clocks: Clocks, ticks: Ticks) -> Horns {
  spec before = (old clocks).display()

  claim result.game == (before.game.shown_ms() > 0 and clocks.display().game.shown_ms() == 0)
  claim if before.shot is some(was) {
    clocks.display().shot is some(now)
      and result.shot == (was.shown_ms() > 0 and now.shown_ms() == 0)
  }

  clocks.advance(ticks)
}

pub fn no_horn_sounds_twice(edit clocks: Clocks, first: Ticks, second: Ticks) -> Bool {
  claim result

  early = clocks.advance(first)
  clocks.start()
  late = clocks.advance(second)
  not (early.game and late.game) and not (early.shot and late.shot)
}
