test "meters are rounded to the nearest centimeter" {
  expect read_meters("12") == Meters.units(1200)
  expect read_meters("0.29") == Meters.units(29)
  expect read_meters("1.004") == Meters.units(100)
  expect read_meters("1.005") == Meters.units(101)
  expect read_meters("12.300000000000001") == Meters.units(1230)
  expect read_meters("1e2") == Meters.units(10_000)
  expect read_meters(each("", "NA", "nan", "inf", "1,5", "3 m", "1e300")) is none
}

test "the shortcut for whole centimeters changes no number" (whole: u32, decimals: u8) {
  text = each("", "0", "-", "{whole}", "{whole % 1000}")
    + each("", ".", ".{decimals}", ".0{decimals}", ".e1", ".-1")
  expect read_meters(text) == read_any_meters(text)
}

test "a length reads back as it was written" (length: Centimeters) {
  expect read_meters(in_meters(length)) == Meters.units(length)
}

expect [0, 5, 150, 10_000].map(length => in_meters(length)) == ["0", "0.05", "1.5", "100"]

test "a circle may touch an edge, but not cross it" {
  plot = Plot { width: 1000, height: 600 }
  radii: Radii = [100, 200, 300]
  for (x, y) in [(200, 300), (800, 300), (500, 200), (500, 400)] {
    expect plot.reach(Point { x, y }, radii) == 2
  }

  for (x, y) in [(199, 300), (801, 300), (500, 199), (500, 401)] {
    expect plot.reach(Point { x, y }, radii) == 1
  }

  expect plot.reach(Point { x: 0, y: 300 }, radii) == 0
  expect plot.reach(Point { x: 500, y: 300 }, radii) == 3
}
