const tiny = Plot { width: 3, height: 2 }
const corner = Point { x: 0, y: 0 }

test "forest 0 is the real one" (seed: Int) {
  real: Stems = [Point { x: 3, y: 2 }, Point { x: 0, y: 1 }]
  expect scatter(tiny, real, seed, 0) == real
  expect real.map(stem => slid(tiny, stem, shift(tiny, seed, 0))) == real
}

// Each of the 12 places is expected 1,000 times, give or take 30.
fn expect_even(points: [Point]) {
  expect points.size == 12_000
  for x in 0..=3 {
    for y in 0..=2 {
      expect 880 <= points.count(point => point == Point { x, y }) <= 1120
    }
  }
}

test "a scatter's stems are as likely to be at any place, including the edges" {
  expect_even(scatter(tiny, List.filled(12_000, corner), 1, 1))
  expect_even(List.filled_by(12_000, at => scatter(tiny, [corner], 1, at + 1)[0]))
}

test "a shift is as likely to take a stem to any place" {
  stem = each(corner, Point { x: 3, y: 1 })
  expect_even(List.filled_by(12_000, at => slid(tiny, stem, shift(tiny, 1, at + 1))))
}

test "a stem that leaves by one edge comes back at the opposite one" {
  expect slid(tiny, Point { x: 2, y: 1 }, Shift { x: 1, y: 1 }) == Point { x: 3, y: 2 }
  expect slid(tiny, Point { x: 3, y: 2 }, Shift { x: 1, y: 0 }) == Point { x: 0, y: 2 }
  expect slid(tiny, Point { x: 3, y: 2 }, Shift { x: 3, y: 2 }) == Point { x: 2, y: 1 }
}

test "another seed gives other scatters and shifts" {
  square = Plot { width: 10_000, height: 10_000 }
  expect scatter(square, [corner], 1, 1) != scatter(square, [corner], 2, 1)
  expect shift(square, 1, 1) != shift(square, 2, 1)
}
