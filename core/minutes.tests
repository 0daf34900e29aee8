test "a moment is rounded up to its minute" {
  expect minute_of(Moment.from_seconds(120)) == 2
  expect minute_of(Moment.from_seconds(120) + 1ms) == 3
  expect minute_of(Moment.from_seconds(179)) == 3
}

test "a moment outside the range has no minute" {
  expect minute_of(Moment.from_seconds(-60)) is none
  expect minute_of(moment_of(last_minute) + 1s) is none
}

test "a minute survives the trip through a moment" (minute: Minute) {
  expect minute_of(moment_of(minute)) == minute
}
