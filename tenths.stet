// The game clock and shot clock of a basketball scoreboard.
//
// The operator's console calls the commands of a Clocks, the timer advances it, and the display
// code asks it for digits. Nothing here reads a real clock, and no command, tick or display
// touches the heap.

pub module

must be proved
must not panic
must terminate

import ./digits { digits_for }

// 99:59, the most that four digits can show.
pub const max_ms = digits.max_ms

// A changeover stays open until the shot clock has run this long since its latest hold or reset.
const changeover_ms = 500

// The time on a clock, in milliseconds from 0 to max_ms.
pub type Millis = digits.Millis

// A length of time that isn't zero, in milliseconds.
pub type Length = Millis where it > 0

pub type Period = Int where it >= 1

pub type Ticks = Int where it >= 0

pub type Digits = digits.Digits
pub type Digit = digits.Digit
pub type Separator = digits.Separator

// The timer's step, the two values that the shot clock can be reset to, and the time left on it at
// which the players are warned. With no warning time, there are no warnings.
pub data Settings {
  tick_ms: Length,
  full_shot_ms: Length = 24_000,
  short_shot_ms: Length = 14_000,
  warning_ms: Length? = none,
}

pub type ShotReset = full | short

// The horns that should begin to sound now. A warning is a short blast of the shot horn.
pub data Horns { game: Bool = false, shot: Bool = false, warning: Bool = false }

// What the board should show. `shot` is none while the shot clock is blank.
pub data Display { period: Period, game: Digits, shot: Digits? }

// Why a correction was refused.
pub type OutOfRange = below_zero | above_max

OutOfRange is Shown {
  fn text(self) -> Text {
    match self {
      :below_zero => "a clock can't be corrected to less than 0.0"
      :above_max => "a clock can't be corrected to more than 99:59"
    }
  }
}

// Why a recall was refused.
pub data NothingToRecall {}

NothingToRecall is Shown {
  fn text(self) -> Text { "there's no hold or reset of the shot clock to take back" }
}

pub type Clocks {
  pub readonly settings: Settings,
  pub readonly period: Period,
  pub readonly game_ms: Millis,
  pub readonly shot_ms: Millis,
  pub readonly is_running: Bool,
  pub readonly is_shot_held: Bool,

  // The time that a recall would give, or none if there's no changeover to take back. It's the shot
  // clock from just before the changeover, which runs on unseen and silent.
  pub readonly recall_ms: Millis?,

  // Whether a hold or a reset would belong to the last changeover, and not begin a new one. It
  // only says that `changeover_left_ms` is above zero, but callers read both, so both stay fields.
  pub readonly is_changeover_open: Bool,

  // How much longer the shot clock has to run for the changeover to close, or 0 if none is open.
  pub readonly changeover_left_ms: Millis,
}
  claim if @is_running { @game_ms > 0 }
  claim if @is_changeover_open { @recall_ms is not none }
  claim @is_changeover_open == (@changeover_left_ms > 0)

// Returns stopped clocks at the start of the first period, with a full shot clock.
pub fn Clocks.new(settings: Settings, period_ms: Length) -> Clocks {
  claim never allocates
  claim never frees
  claim result.settings == settings and result.period == 1 and not result.is_running
  claim result.game_ms == period_ms and result.shot_ms == settings.full_shot_ms
  claim not result.is_shot_held and result.recall_ms is none

  Clocks {
    settings,
    period: 1,
    game_ms: period_ms,
    shot_ms: settings.full_shot_ms,
    is_running: false,
    is_shot_held: false,
    recall_ms: none,
    is_changeover_open: false,
    changeover_left_ms: 0,
  }
}

// Stops the clocks, and sets them to the start of a period, with a full shot clock that isn't held.
// The last changeover is forgotten.
pub fn Clocks.set_period(edit self, period: Period, period_ms: Length) {
  claim never allocates
  claim never frees
  claim @settings == old @settings and @period == period and not @is_running
  claim @game_ms == period_ms and @shot_ms == @settings.full_shot_ms
  claim not @is_shot_held and @recall_ms is none

  self = Clocks { ..Clocks.new(@settings, period_ms), period }
}

// Starts the clocks, unless the game clock has expired. A held shot clock waits for its release.
pub fn Clocks.start(edit self) {
  claim never allocates
  claim never frees
  claim self == Clocks { ..old self, is_running: old @game_ms > 0 }

  @is_running = @game_ms > 0
}

pub fn Clocks.stop(edit self) {
  claim never allocates
  claim never frees
  claim self == Clocks { ..old self, is_running: false }

  @is_running = false
}

// Sets the shot clock, whatever it held, and never to more than the full value. The clocks stay
// running or stopped, and a hold lasts.
pub fn Clocks.reset_shot(edit self, to: ShotReset) {
  claim never allocates
  claim never frees
  claim self == Clocks { ..in_changeover(old self), shot_ms: @shot_ms }
  claim if to is :full { @shot_ms == @settings.full_shot_ms }
  claim if to is :short {
    @shot_ms == min(@settings.short_shot_ms, @settings.full_shot_ms)
  }

  claim @shot_ms <= @settings.full_shot_ms

  @open_changeover()
  @shot_ms = match to {
    :full => @settings.full_shot_ms
    :short => min(@settings.short_shot_ms, @settings.full_shot_ms)
  }
}

// Keeps the shot clock at its time, while the game clock goes on as usual.
pub fn Clocks.hold_shot(edit self) {
  claim never allocates
  claim never frees
  claim if old @is_shot_held {
    self == old self
  } else {
    self == Clocks { ..in_changeover(old self), is_shot_held: true }
  }

  // A second hold does nothing at all, even if a correction has forgotten the first's changeover.
  if @is_shot_held { return }
  @open_changeover()
  @is_shot_held = true
}

// Lets the shot clock run with the game clock again.
pub fn Clocks.release_shot(edit self) {
  claim never allocates
  claim never frees
  claim self == Clocks { ..old self, is_shot_held: false }

  @is_shot_held = false
}

// Takes back the last changeover, and ends any hold. A recall that leaves zero sounds no horn.
pub fn Clocks.recall_shot(edit self) fails NothingToRecall {
  claim never allocates
  claim never frees
  claim fails == (old @recall_ms is none)
  claim if fails { self == old self }
  claim if old @recall_ms is some(ms) {
    self == Clocks { ..without_changeover(old self), shot_ms: ms, is_shot_held: false }
  }

  @shot_ms = @recall_ms else fail NothingToRecall {}
  @is_shot_held = false
  @forget_changeover()
}

// Begins a changeover, unless one is still open, and gives it a new half second either way. It has
// to be called before the shot clock changes.
fn Clocks.open_changeover(edit self) {
  if not @is_changeover_open { @recall_ms = @shot_ms }
  @set_changeover_left(changeover_ms)
}

fn Clocks.forget_changeover(edit self) {
  @set_changeover_left(0)
  @recall_ms = none
}

// Nothing else assigns to these two fields, so they can't disagree.
inline fn Clocks.set_changeover_left(edit self, ms: Millis) {
  proved require ms == 0 or @recall_ms is not none

  @changeover_left_ms = ms
  @is_changeover_open = ms > 0
}

// Adds tenths of a second to the game clock, or takes them off if `tenths` is negative. A
// correction to zero stops the clocks, with no horn.
pub fn Clocks.correct_game(edit self, tenths: Int) fails OutOfRange {
  claim never allocates
  claim never frees
  claim succeeds == can_correct(old @game_ms, tenths)
  claim if fails { self == old self }
  claim if fails {
    if tenths < 0 { fails :below_zero } else { fails :above_max }
  }

  claim if succeeds { @game_ms == max(old @game_ms + 100 * tenths, 0) }
  claim self
    == Clocks { ..old self, game_ms: @game_ms, is_running: old @is_running and @game_ms > 0 }

  @game_ms = corrected(@game_ms, tenths)
  if @game_ms == 0 { @is_running = false }
}

// The same for the shot clock, even while it's blank. The clocks stay running or stopped, and a
// correction to zero sounds no horn. A hold lasts, but the last changeover is forgotten.
pub fn Clocks.correct_shot(edit self, tenths: Int) fails OutOfRange {
  claim never allocates
  claim never frees
  claim succeeds == can_correct(old @shot_ms, tenths)
  claim if fails { self == old self }
  claim if fails {
    if tenths < 0 { fails :below_zero } else { fails :above_max }
  }

  claim if succeeds { @shot_ms == max(old @shot_ms + 100 * tenths, 0) }
  claim if succeeds {
    self == Clocks { ..without_changeover(old self), shot_ms: @shot_ms }
  }

  @shot_ms = corrected(@shot_ms, tenths)
  @forget_changeover()
}

// The operator goes by the digits, so a clock that shows 0.1 can lose a tenth even if it holds
// less.
fn corrected(ms: Millis, tenths: Int) -> Millis fails OutOfRange {
  shown_tenths = ms.ceil_div(100)
  if tenths < -shown_tenths { fail :below_zero }
  if tenths > max_ms / 100 - shown_tenths { fail :above_max }
  max(ms + 100 * tenths, 0)
}

// Advances the clocks by one tick. Both stop when the game clock expires. When the shot clock
// expires it waits at zero for a reset, and the game clock runs on.
pub fn Clocks.tick(edit self) -> Horns {
  claim never allocates
  claim never frees
  claim has_passed(old self, @settings.tick_ms, self, result)
  claim result.warning == has_reached_warning(old self, self)

  @pass_time(@settings.tick_ms)
}

// Advances the clocks by any number of ticks, in constant time. Returns every horn that came due.
pub fn Clocks.advance(edit self, ticks: Ticks) -> Horns {
  claim never allocates
  claim never frees
  claim Clocks.tick never called
  claim same as Clocks.advance_one_by_one
  claim has_passed(old self, ticks * @settings.tick_ms, self, result)
  claim result.warning == has_reached_warning(old self, self)

  // Each pass of the plain loop brings it to where the formula below would.
  prove every i in 0..ticks + 1 {
    has_passed(
      self,
      i * @settings.tick_ms,
      Clocks.advance_one_by_one.after(i).self,
      Clocks.advance_one_by_one.after(i).horns,
    )
      and Clocks.advance_one_by_one.after(i).horns.warning
        == has_reached_warning(self, Clocks.advance_one_by_one.after(i).self)
  }

  // A tick is at least 1 ms, so max_ms of them end any period, and more could overflow.
  @pass_time(min(ticks, max_ms) * @settings.tick_ms)
}

// All that passing time does to the clocks, whether it's one tick's or a late tick's.
inline fn Clocks.pass_time(edit self, passed_ms: Int) -> Horns {
  require passed_ms >= 0

  if not @is_running { return Horns {} }

  // The shot clock loses only the time that was played. If it lost a whole tick as the period
  // ended, a blank shot clock could reach zero, light up and sound its horn.
  played = min(passed_ms, @game_ms)
  shot_played = if @is_shot_held { 0 } else { played }
  shot_expires = 0 < @shot_ms <= shot_played
  warning = @warns_within(shot_played)
  @shot_ms = max(@shot_ms - shot_played, 0)
  if @recall_ms is some(ms) { @recall_ms = max(ms - played, 0) }
  @set_changeover_left(max(@changeover_left_ms - shot_played, 0))
  @game_ms -= played
  @is_running = @game_ms > 0
  Horns { game: not @is_running, shot: shot_expires, warning }
}

// Whether the shot clock should warn as it loses its next `ms`. A blank one can't run out before
// the period does, so it has nothing to warn of.
inline fn Clocks.warns_within(self, ms: Millis) -> Bool {
  warning_ms = @settings.warning_ms else return false
  @shot_ms - ms <= warning_ms < @shot_ms and not @is_shot_blank()
}

// What `advance` is proved equal to. Nothing else calls it.
fn Clocks.advance_one_by_one(edit self, ticks: Ticks) -> Horns {
  claim terminates

  var horns = Horns {}
  for _ in 0..ticks {
    due = @tick()
    horns = Horns {
      game: horns.game or due.game,
      shot: horns.shot or due.shot,
      warning: horns.warning or due.warning,
    }
  }

  horns
}

pub fn Clocks.display(self) -> Display {
  claim never allocates
  claim never frees
  claim result.period == @period and result.game == digits_for(@game_ms)
  claim (result.shot is none) == (@game_ms < @shot_ms)
  claim if result.shot is some(shown) { shown == digits_for(@shot_ms) }

  shot = if @is_shot_blank() { none } else { some(digits_for(@shot_ms)) }
  Display { period: @period, game: digits_for(@game_ms), shot }
}

// The claims write this rule out for themselves, so that they would catch a slip here.
inline fn Clocks.is_shot_blank(self) -> Bool { @game_ms < @shot_ms }

// The spec functions below say the rules again, for the claims. They share no helper or constant
// with the code on purpose, since one slip would then change both, and the claims would still hold.

// Whether a correction leaves a time that rounds up to something from 0.0 to 99:59. The limit is
// written out, so that a slip in max_ms is caught.
pub spec fn can_correct(ms: Int, tenths: Int) -> Bool { -100 < ms + 100 * tenths <= 5_999_000 }

// The clocks with a changeover open for another half second: the one that already was, or else one
// that begins now. The 500 is written out, so that a slip in changeover_ms is caught.
pub spec fn in_changeover(clocks: Clocks) -> Clocks {
  recall_ms = if clocks.is_changeover_open { clocks.recall_ms } else { some(clocks.shot_ms) }
  Clocks { ..clocks, recall_ms, is_changeover_open: true, changeover_left_ms: 500 }
}

pub spec fn without_changeover(clocks: Clocks) -> Clocks {
  Clocks { ..clocks, recall_ms: none, is_changeover_open: false, changeover_left_ms: 0 }
}

// Whether `after` and `horns` are what should come of `before` once `ms` of real time has passed.
// The warning is left to `has_reached_warning`, so a console that drops it can still claim this.
pub spec fn has_passed(before: Clocks, ms: Int, after: Clocks, horns: Horns) -> Bool {
  played = if before.is_running { min(ms, before.game_ms) } else { 0 }
  shot_played = if before.is_shot_held { 0 } else { played }
  after.settings == before.settings
    and after.period == before.period
    and after.game_ms == before.game_ms - played
    and after.shot_ms == max(before.shot_ms - shot_played, 0)
    and after.is_shot_held == before.is_shot_held
    and match before.recall_ms {
      some(was) => after.recall_ms is some(now) and now == max(was - played, 0)
      none => after.recall_ms is none
    }
    and after.is_changeover_open == (shot_played < before.changeover_left_ms)
    and after.changeover_left_ms == max(before.changeover_left_ms - shot_played, 0)
    and after.is_running == (before.is_running and after.game_ms > 0)
    and horns.game == (before.game_ms > 0 and after.game_ms == 0)
    and horns.shot == (before.shot_ms > 0 and after.shot_ms == 0)
}

// Whether the time that passed between `before` and `after` calls for a warning.
pub spec fn has_reached_warning(before: Clocks, after: Clocks) -> Bool {
  before.settings.warning_ms is some(warning_ms)
    and before.shot_ms > warning_ms
    and after.shot_ms <= warning_ms
    and before.game_ms >= before.shot_ms
}
