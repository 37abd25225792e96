// Compares the package with a model that counts down one millisecond at a time.
import tenths { Clocks, Horns, NothingToRecall, Settings }
import ../helpers { text_of }

// Short times, so that a few steps reach an expiry, a tie or a blank shot clock.
type Brief = Int where 1 <= it <= 400
type Nudge = Int where -4 <= it <= 4
type Few = Int where 0 <= it <= 12
type Number = Int where 1 <= it <= 6

type Step =
  | start
  | stop
  | period(Number, Brief)
  | period_near_a_minute(Brief)
  | reset_full
  | reset_short
  | hold
  | release
  | recall
  | correct_game(Nudge)
  | correct_shot(Nudge)
  | tick
  | late(Few)

// The shot clock's time just before a changeover, the time played since, and how long the shot
// clock has run since the latest hold or reset.
type Changeover { shot: Int, played: Int = 0, shot_run: Int = 0 }

type Model {
  period: Int,
  game: Int,
  shot: Int,
  is_running: Bool = false,
  is_held: Bool = false,
  changeover: Changeover? = none,
}

fn Model.is_changeover_open(self) -> Bool { @changeover is some(last) and last.shot_run < 500 }

fn Model.note_hold_or_reset(edit self) {
  if not @is_changeover_open() { @changeover = Changeover { shot: @shot } }
  if edit @changeover is some(last) { last.shot_run = 0 }
}

fn Model.time_to_recall(self) -> Int? { @changeover.map(last => max(last.shot - last.played, 0)) }

fn Model.is_blank(self) -> Bool { @game < @shot }

fn Model.wait(edit self, ms: Int, warning_ms: Int?) -> Horns {
  var horns = Horns {}
  for _ in 0..ms {
    if not @is_running { break }
    if not @is_held {
      if @shot == 1 { horns.shot = true }
      if @shot - 1 == warning_ms and not @is_blank() { horns.warning = true }
      if @shot > 0 { @shot -= 1 }
    }

    if edit @changeover is some(last) {
      last.played += 1
      if not @is_held { last.shot_run += 1 }
    }

    @game -= 1
    if @game == 0 { (horns.game, @is_running) = (true, false) }
  }

  horns
}

// Presses the button once for each tenth. Returns none if a press would go below 0.0.
fn nudged(ms: Int, presses: Int) -> Int? {
  var left = ms
  for _ in 0..presses.abs() {
    if presses < 0 and left == 0 { return none }
    left = if presses < 0 { max(left - 100, 0) } else { left + 100 }
  }

  left
}

fn model_text(ms: Int) -> Text {
  var shown = ms
  while shown % (if shown < 60_000 { 100 } else { 1000 }) != 0 { shown += 1 }
  if shown < 60_000 { return "{shown / 1000}.{shown % 1000 / 100} ".pad_start(5) }
  "{shown / 60_000}:{(shown % 60_000 / 1000).zero_pad(2)}".pad_start(5)
}

fn take_step(edit clocks: Clocks, edit model: Model, settings: Settings, step: Step) {
  match step {
    :start => {
      clocks.start()
      model.is_running = model.game > 0
    }
    :stop => {
      clocks.stop()
      model.is_running = false
    }
    :period(period, ms) => {
      clocks.set_period(period, ms)
      model = Model { period, game: ms, shot: settings.full_shot_ms }
    }
    :period_near_a_minute(ms) => {
      clocks.set_period(4, 59_800 + ms)
      model = Model { period: 4, game: 59_800 + ms, shot: settings.full_shot_ms }
    }
    :reset_full => {
      clocks.reset_shot(:full)
      model.note_hold_or_reset()
      model.shot = settings.full_shot_ms
    }
    :reset_short => {
      clocks.reset_shot(:short)
      model.note_hold_or_reset()
      model.shot = min(settings.short_shot_ms, settings.full_shot_ms)
    }
    :hold => {
      clocks.hold_shot()
      if not model.is_held { model.note_hold_or_reset() }
      model.is_held = true
    }
    :release => {
      clocks.release_shot()
      model.is_held = false
    }
    :recall => if model.time_to_recall() is some(ms) {
      clocks.recall_shot()
      (model.shot, model.is_held, model.changeover) = (ms, false, none)
    } else {
      expect clocks.recall_shot() fails NothingToRecall {}
    }
    :correct_game(presses) => if nudged(model.game, presses) is some(ms) {
      clocks.correct_game(presses)
      (model.game, model.is_running) = (ms, model.is_running and ms > 0)
    } else {
      expect clocks.correct_game(presses) fails :below_zero
    }
    :correct_shot(presses) => if nudged(model.shot, presses) is some(ms) {
      clocks.correct_shot(presses)
      (model.shot, model.changeover) = (ms, none)
    } else {
      expect clocks.correct_shot(presses) fails :below_zero
    }
    :tick => expect clocks.tick() == model.wait(settings.tick_ms, settings.warning_ms)
    :late(ticks) =>
      expect clocks.advance(ticks) == model.wait(ticks * settings.tick_ms, settings.warning_ms)
  }
}

fn compare_with_model(settings: Settings, period_ms: Int, steps: [Step]) {
  var clocks = Clocks.new(settings, period_ms)
  var model = Model { period: 1, game: period_ms, shot: settings.full_shot_ms }
  take_step(edit clocks, edit model, settings, :start)
  for step in steps {
    take_step(edit clocks, edit model, settings, step)
    expect clocks.game_ms == model.game and clocks.shot_ms == model.shot
    expect clocks.is_running == model.is_running and clocks.is_shot_held == model.is_held
    expect clocks.recall_ms == model.time_to_recall()
    expect clocks.is_changeover_open == model.is_changeover_open()

    display = clocks.display()
    expect display.period == model.period and text_of(display.game) == model_text(model.game)
    expect (display.shot is none) == model.is_blank()
    if display.shot is some(shot) { expect text_of(shot) == model_text(model.shot) }
  }
}

test "any run of commands and ticks agrees with the model" (
  tick_ms: Brief,
  full_shot_ms: Brief,
  short_shot_ms: Brief,
  warning_ms: Brief?,
  period_ms: Brief,
  steps: List<Step>,
) {
  settings = Settings { tick_ms, full_shot_ms, short_shot_ms, warning_ms }
  compare_with_model(settings, period_ms, steps)
}

// A brief period ends before a changeover can close. Here five ticks come to just under half a
// second, exactly that, or just over.
test "commands that come about half a second apart agree with the model" (
  steps: List<(Step, Few)>,
) {
  settings = Settings { tick_ms: each(99, 100, 101) }
  compare_with_model(settings, 600_000, steps.flat_map(((step, gap)) => [step, :late(gap)]))
}
