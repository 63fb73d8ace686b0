const thresholds = Thresholds { critical: 2, low: 4, high: 7 }

test "aerators are added at even steps as oxygen falls" {
  readings: List<Oxygen> = [9, 4, 3.99, 3.01, 3, 2.01, 2, 0]
  expect readings.map(oxygen => thresholds.aerators_for(oxygen, 3)) == [0, 0, 1, 1, 2, 2, 3, 3]
}

test "a pond's only aerator is called for as soon as oxygen is low" {
  expect thresholds.aerators_for(4, 1) == 0
  expect thresholds.aerators_for(each(3.99, 2, 0), 1) == 1
}

test "thresholds that tie or cross are out of order" {
  expect thresholds.are_in_order()
  expect not Thresholds { ..thresholds, low: each(1, 2, 7, 8) }.are_in_order()
}

test "a number that no water could give isn't a reading" {
  expect Oxygen.of(MgPerLiter.units(each(-1, 10_001, 65_535))) is none
}

test "anything from no oxygen to 100 mg/L is a reading" {
  reading = MgPerLiter.units(each(0, 1, 2_000, 10_000))
  expect Oxygen.of(reading) == reading
}
