import system { FakeLog, FakeStdout }

test "the demo draws the end of a game" {
  var stdout = FakeStdout.new()
  code = with Console = edit stdout, Log = FakeLog.new() { main() }
  expect code == 0
  expect stdout.out.utf8_lossy().lines() == [
    "P4 [ 1:02] [24.0 ] the last period",
    "P4 [59.9 ] [21.9 ] under a minute",
    "P4 [37.7 ] [ 0.0 ] no shot in time *SHOT HORN*",
    "P4 [38.0 ] [24.0 ] the referee puts 0.3 back",
    "P4 [18.0 ] [ 4.0 ] a miss",
    "P4 [18.0 ] [14.0 ] an offensive rebound",
    "P4 [13.0 ] [ 9.0 ] a steal",
    "P4 [13.0 ] [     ] the shot clock is off",
    "P4 [ 0.1 ] [     ] 10 ms left",
    "P4 [ 0.0 ] [     ] a late tick *GAME HORN*",
  ]
}
