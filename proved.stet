// Laws about what players, spectators and callers rely on. Each subject has a part in laws/, and
// this file has the steps that several of them take. They're only here for their proofs, and the
// package's users can't import them.

part laws/display, laws/horns, laws/changeovers, laws/warnings, laws/ranges

// The `must` lines of tenths.stet don't reach this module.
must be proved
must not panic
must terminate

import ./digits { digits_for }
import ./tenths { Clocks, Digit, Horns, Length, Millis, Period, Settings, ShotReset, Ticks }

// The steps that can come between a changeover and its recall, since none of them forgets it.
pub type StepBeforeRecall =
  | hold
  | release
  | reset(ShotReset)
  | start
  | stop
  | correct_game(Int)
  | wait(Ticks)

fn StepBeforeRecall.apply(self, edit clocks: Clocks) -> Horns {
  match self {
    :hold => clocks.hold_shot()
    :release => clocks.release_shot()
    :reset(to) => clocks.reset_shot(to)
    :start => clocks.start()
    :stop => clocks.stop()
    :correct_game(tenths) => clocks.correct_game(tenths) catch _ {}
    :wait(ticks) => return clocks.advance(ticks)
  }

  Horns {}
}

// All that a console can do to the clocks: those steps, the three commands that forget a
// changeover, and a single tick.
pub type AnyStep =
  | before_recall(StepBeforeRecall)
  | recall
  | correct_shot(Int)
  | set_period(Period, Length)
  | tick

fn AnyStep.apply(self, edit clocks: Clocks) -> Horns {
  match self {
    :before_recall(step) => return step.apply(edit clocks)
    :recall => clocks.recall_shot() catch _ {}
    :correct_shot(tenths) => clocks.correct_shot(tenths) catch _ {}
    :set_period(period, period_ms) => clocks.set_period(period, period_ms)
    :tick => return clocks.tick()
  }

  Horns {}
}
