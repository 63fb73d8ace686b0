test "a watch needs a jump and a stuck time above zero" {
  expect ProbeWatch(each(0, -0.01), 0.02, 60m, 15m) fails :jump_not_positive
  expect ProbeWatch(1, 0.02, each(0s, -1us), 15m) fails :stuck_time_not_positive
  expect ProbeWatch(0.01, 0.02, 1us, 15m) succeeds
}

test "a watch's band and grace time may be zero, but not negative" {
  expect ProbeWatch(1, 0, 60m, 0s) succeeds
  expect ProbeWatch(1, -0.01, 60m, 15m) fails :negative_band
  expect ProbeWatch(1, 0.02, 60m, -1us) fails :negative_grace
}
