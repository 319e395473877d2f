import ./cells { read_hundredths }

test "a length reads back as it was written" (length: Centimeters) {
  expect read_hundredths(in_meters(length)) == length
}

expect [0, 5, 150, 10_000].map(length => in_meters(length)) == ["0", "0.05", "1.5", "100"]

test "a circle may touch an edge, but not cross it" {
  plot = Plot { width: 1000, height: 600 }
  radii: Radii = [100, 200, 300]
  for (x, y) in [(200, 300), (800, 300), (500, 200), (500, 400)] {
    expect plot.reach(Point { x, y }, radii) == 2
  }

  for (x, y) in [(199, 300), (801, 300), (500, 199), (500, 401)] {
    expect plot.reach(Point { x, y }, radii) == 1
  }

  expect plot.reach(Point { x: 0, y: 300 }, radii) == 0
  expect plot.reach(Point { x: 500, y: 300 }, radii) == 3
}
