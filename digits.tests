import ./helpers { text_of }

fn shown(ms: Millis) -> Text { text_of(digits_for(ms)) }

test "a minute or more shows as minutes and seconds, rounded up" {
  expect shown(max_ms) == "99:59"
  expect shown(720_000) == "12:00"
  expect shown(599_001) == "10:00"
  expect shown(599_000) == " 9:59"
  expect shown(60_001) == " 1:01"
  expect shown(60_000) == " 1:00"
}

test "a time that rounds up to a minute shows as 1:00" {
  expect shown(59_999) == " 1:00"
  expect shown(59_901) == " 1:00"
}

test "a shorter time shows as seconds and tenths, rounded up" {
  expect shown(59_900) == "59.9 "
  expect shown(9901) == "10.0 "
  expect shown(9900) == " 9.9 "
  expect shown(101) == " 0.2 "
}

test "0.0 waits for the last millisecond" {
  expect shown(100) == " 0.1 "
  expect shown(1) == " 0.1 "
  expect shown(0) == " 0.0 "
}
