// Which arguments the calls accept.

part of proved

// The numbers are written out, so that a slip in a type or in max_ms can't move them too.
pub proof fn the_ranges_are_as_documented(n: Int, byte: u8) {
  claim (Length.of(n) is not none) == (1 <= n <= 5_999_000)
  claim (Millis.of(n) is not none) == (0 <= n <= 5_999_000)
  claim (Period.of(n) is not none) == (1 <= n <= Int.max_value())
  claim (Ticks.of(n) is not none) == (0 <= n <= Int.max_value())
  claim (Digit.of(byte) is not none) == (byte <= 9)
}

// A call that gets its period, lengths and ticks as plain numbers. An AnyStep holds those in the
// package's own types, so a law that took one wouldn't notice if a type were narrowed.
pub type PlainNumberCall =
  | new
  | set_period
  | start
  | stop
  | reset_shot(ShotReset)
  | hold_shot
  | release_shot
  | recall_shot
  | correct_game(Int)
  | correct_shot(Int)
  | tick
  | advance
  | display

// `must not panic` takes a function's own types and `require`s for granted, so it wouldn't notice
// one that began to ask for more. This makes each call with plain numbers, from any state.
pub fn every_call_accepts_its_whole_range(
  edit clocks: Clocks,
  call: PlainNumberCall,
  lengths: [Int; 4],
  warning_ms: Int?,
  period: Int,
  ticks: Int,
) {
  require every ms in lengths { 1 <= ms <= 5_999_000 }
  require if warning_ms is some(ms) { 1 <= ms <= 5_999_000 }
  require period >= 1, ticks >= 0
  claim never panics

  [tick_ms, full_shot_ms, short_shot_ms, period_ms] = lengths
  settings = Settings { tick_ms, full_shot_ms, short_shot_ms, warning_ms }
  match call {
    :new => clocks = Clocks.new(settings, period_ms)
    :set_period => clocks.set_period(period, period_ms)
    :start => clocks.start()
    :stop => clocks.stop()
    :reset_shot(to) => clocks.reset_shot(to)
    :hold_shot => clocks.hold_shot()
    :release_shot => clocks.release_shot()
    :recall_shot => clocks.recall_shot()
    :correct_game(tenths) => clocks.correct_game(tenths)
    :correct_shot(tenths) => clocks.correct_shot(tenths)
    :tick => _ = clocks.tick()
    :advance => _ = clocks.advance(ticks)
    :display => _ = clocks.display()
  }
}
