const hectare = Plot { width: 10_000, height: 10_000 }

fn steps(step: Int, count: Int) -> List<Centimeters> {
  List.filled_by(count, k => Centimeters(step + k * step))
}

test "by default, distances go to 25 m or a quarter of the shorter side, in round steps" {
  expect choose(Plot { width: 70_000, height: 50_000 }, none, none) == steps(100, 25)
  expect choose(Plot { width: 70_000, height: 4000 }, none, none) == steps(50, 20)
  expect choose(hectare, 5000, none) == steps(200, 25)
}

test "distances stop at the last whole step" {
  expect choose(hectare, 1000, 300) == [300, 600, 900]
  expect choose(hectare, 1000, 1000) == [1000]
}

test "distances that can't be measured are refused" {
  expect choose(hectare, 5001, none) fails Problem.too_far(5001)
  expect choose(hectare, none, 2501) fails Problem.step_too_long(2500)
}

test "the default suits any plot that a circle fits in" (plot: Plot) {
  if min(plot.width, plot.height) < 2 {
    expect choose(plot, none, none) fails Problem.too_far(1)
  } else {
    expect choose(plot, none, none).size <= 25
  }
}
