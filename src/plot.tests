test "meters are rounded to the nearest centimeter" {
  expect read_meters("12") == Meters.units(1200)
  expect read_meters("0.29") == Meters.units(29)
  expect read_meters("1.004") == Meters.units(100)
  expect read_meters("1.005") == Meters.units(101)
  expect read_meters("12.300000000000001") == Meters.units(1230)
  expect read_meters("1e2") == Meters.units(10_000)
  expect read_meters(each("", "NA", "nan", "inf", "1,5", "3 m", "1e300")) is none
}

test "a length reads back as it was written" (length: Centimeters) {
  expect read_meters(in_meters(length)) == Meters.units(length)
}

expect [0, 5, 150, 10_000].map(length => in_meters(length)) == ["0", "0.05", "1.5", "100"]
