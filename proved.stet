// Laws about what players, spectators and callers rely on. Each subject has a part in laws/, and
// this file has the steps that several of them take. They're only here for their proofs, and the
// package's users can't import them.

part laws/display, laws/horns, laws/changeovers, laws/warnings, laws/ranges

// The `must` lines of tenths.stet don't reach this module.
must be proved
must not panic
must terminate

import ./digits { digits_for }
import ./tenths { Clocks, Digit, Horns, Length, Millis, Period, Settings, ShotReset, Ticks }

// All that can happen between a changeover and its recall. The other commands forget the
// changeover.
pub type Play = hold | release | reset(ShotReset) | start | stop | correct_game(Int) | wait(Ticks)

fn perform(edit clocks: Clocks, play: Play) -> Horns {
  match play {
    :hold => clocks.hold_shot()
    :release => clocks.release_shot()
    :reset(to) => clocks.reset_shot(to)
    :start => clocks.start()
    :stop => clocks.stop()
    :correct_game(tenths) => clocks.correct_game(tenths) catch _ {}
    :wait(ticks) => return clocks.advance(ticks)
  }

  Horns {}
}

// All that a console can do to the clocks.
pub type Action = play(Play) | recall | correct_shot(Int) | set_period(Period, Length) | tick

fn act(edit clocks: Clocks, action: Action) -> Horns {
  match action {
    :play(play) => return perform(edit clocks, play)
    :recall => clocks.recall_shot() catch _ {}
    :correct_shot(tenths) => clocks.correct_shot(tenths) catch _ {}
    :set_period(period, period_ms) => clocks.set_period(period, period_ms)
    :tick => return clocks.tick()
  }

  Horns {}
}
