// The game clock and shot clock of a basketball scoreboard.

pub module
