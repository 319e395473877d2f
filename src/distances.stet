// Chooses the distances to count neighbors within.
import ./plot { Centimeters, Plot, Radii, in_meters }

// Trees seldom affect each other beyond 25 m, and the work grows with the square of the distance.
const usual_up_to = 2500
const usual_count = 25

pub type Problem = too_far(up_to: Centimeters) | step_too_long(up_to: Centimeters)

pub fn Problem.message(self) -> Text {
  match self {
    :too_far(up_to) =>
      "no circle of radius {in_meters(up_to)} m fits in the plot. Give a smaller --up-to"
    :step_too_long(up_to) => "--step is more than --up-to, which is {in_meters(up_to)} m"
  }
}

// Returns each multiple of the step, up to the largest distance. Either may be left to the program.
pub fn choose(plot: Plot, wanted_up_to: Centimeters?, wanted_step: Centimeters?) -> Radii {
  require wanted_step != 0

  shorter_side = min(plot.width, plot.height)
  up_to = wanted_up_to else (shorter_side / 4).clamp(1, usual_up_to)
  if 2 * up_to > shorter_side { fail Problem.too_far(up_to) }

  step = wanted_step else round_step(up_to)
  if step > up_to { fail Problem.step_too_long(up_to) }
  List.filled_by(up_to / step, k => Centimeters((k + 1) * step))
}

// Returns the first of 1, 2, 5, 10, 20, 50 and so on that gives at most the usual count of steps.
fn round_step(up_to: Centimeters) -> Int {
  var power = 1
  loop {
    for digit in [1, 2, 5] {
      if up_to / (digit * power) <= usual_count { return digit * power }
    }

    power *= 10
  }
}
