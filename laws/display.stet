// What the board shows.

part of proved

pub proof fn the_board_never_cheats_a_player(clocks: Clocks) {
  claim clocks.display().game.shown_ms() >= clocks.game_ms
  claim (clocks.display().game.shown_ms() == 0) == (clocks.game_ms == 0)
  claim if clocks.display().shot is some(shot) {
    shot.shown_ms() >= clocks.shot_ms and (shot.shown_ms() == 0) == (clocks.shot_ms == 0)
  }
}

pub proof fn the_shot_clock_never_shows_more_than_the_game_clock(clocks: Clocks) {
  claim if clocks.display().shot is some(shot) {
    shot.shown_ms() <= clocks.display().game.shown_ms()
  }
}

pub proof fn no_clock_counts_a_minute_in_tenths(clocks: Clocks) {
  claim if clocks.display().game.separator is :point { clocks.display().game.shown_ms() <= 59_900 }
  claim if clocks.display().shot is some(shot) and shot.separator is :point {
    shot.shown_ms() <= 59_900
  }
}

// Digits that change while the time they read stays the same look like a flicker. `display` claims
// that both clocks get theirs from `digits_for`.
pub proof fn a_time_has_one_spelling(a: Millis, b: Millis) {
  claim if digits_for(a).shown_ms() == digits_for(b).shown_ms() { digits_for(a) == digits_for(b) }
}

// Time blanks a shot clock only if it's held, and only the operator can bring it back. A blank one
// calls no violation, and warns of none.
pub fn a_blank_shot_clock_stays_blank_and_silent(edit clocks: Clocks, ticks: Ticks) -> Horns {
  spec was_blank = (old clocks).display().shot is none

  claim (clocks.display().shot is none)
    == (was_blank or (old clocks.is_shot_held and clocks.game_ms < old clocks.shot_ms))
  claim if was_blank { not result.shot and not result.warning }

  clocks.advance(ticks)
}

// The operator corrects what the board shows, whatever milliseconds lie behind it.
pub fn a_correction_moves_the_digits_by_its_tenths(edit clocks: Clocks, tenths: Int) {
  spec wanted_ms = (old clocks).display().game.shown_ms() + 100 * tenths

  claim if old clocks.game_ms < 60_000 and wanted_ms < 60_000 {
    if wanted_ms < 0 { fails } else { succeeds and clocks.display().game.shown_ms() == wanted_ms }
  }

  clocks.correct_game(tenths)
}
