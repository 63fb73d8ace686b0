test "a dropout time may be zero, but not negative" {
  expect DropoutTime(each(0s, 10m)) succeeds
  expect DropoutTime(each(-1us, -1m)) fails :negative_dropout_time
}
