const reach = 2500

// Returns a stem every 10 m along the diagonal of a 400 m square.
fn patch_at(x: Int, y: Int) -> List<Point> {
  List.filled_by(41, n => Point { x: x + 1000 * n, y: y + 1000 * n })
}

test "ground with no gap stays as it is" {
  square = Plot { width: 40_000, height: 40_000 }
  ground = Ground.new(square, patch_at(0, 0), reach)
  expect ground.closed_plot == square
  expect patch_at(0, 0).all(point => ground.close(point) == point)
}

test "distant patches keep their shapes, and end up just out of reach" {
  points = patch_at(73_100_000, 0) + patch_at(0, 471_300_000)
  ground = Ground.new(Plot { width: 73_140_000, height: 471_340_000 }, points, reach)
  expect points.map(point => ground.close(point)) == patch_at(42_501, 0) + patch_at(0, 42_501)
  expect ground.closed_plot == Plot { width: 82_501, height: 82_501 }
}

test "with few stems, the bins are wide, and a gap inside one stays open" {
  points = patch_at(73_100_000, 0) + patch_at(0, 471_300_000)
  ground = Ground.new(Plot { width: 1_000_000_000, height: 1_000_000_000 }, points, reach)
  expect points.map(point => ground.close(point)) == patch_at(73_100_000, 0) + patch_at(0, 42_501)
}
