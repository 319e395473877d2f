// Makes the maps that chance alone might have given a species: scatters and shifts.
//
// Forest 0 is the real one. Each of the others has its own generator, which goes only by the seed
// and the forest's number, so no species' maps depend on its name or on the rest of the census.
import random
import ./plot { Centimeters, Plot, Point }

// Where one species' stems are.
pub type Stems = List<Point>

// How far a map slides along x and along y.
pub data Shift { x: Centimeters, y: Centimeters }

// Puts as many stems independently at random.
pub fn scatter(plot: Plot, real: Stems, seed: Int, forest: Size) -> Stems {
  proved require plot.holds_all(real)
  claim result.size == real.size, plot.holds_all(result)
  claim if forest == 0 { result == real }

  if forest == 0 { return real }

  var rng = random.stream(seed, forest)
  List.filled_by(real.size, _ => anywhere(plot, edit rng))
}

pub fn shift(plot: Plot, seed: Int, forest: Size) -> Shift {
  claim result.x <= plot.width, result.y <= plot.height
  claim if forest == 0 { result == Shift { x: 0, y: 0 } }

  if forest == 0 { return Shift { x: 0, y: 0 } }

  var rng = random.stream(seed, forest)
  corner = anywhere(plot, edit rng)
  Shift { x: corner.x, y: corner.y }
}

fn anywhere(plot: Plot, edit rng: random.Rng) -> Point {
  claim plot.holds(result)

  Point { x: rng.between(0, plot.width), y: rng.between(0, plot.height) }
}

// A stem that leaves by one edge comes back at the opposite one. Both edges are part of the plot,
// so a side has one more place than its length. With any fewer, stems on opposite edges would
// merge.
pub fn slid(plot: Plot, stem: Point, shift: Shift) -> Point {
  Point { x: (stem.x + shift.x) % (plot.width + 1), y: (stem.y + shift.y) % (plot.height + 1) }
}

// A shift keeps each stem inside the plot, and never puts two at one place unless they shared one.
pub proof fn no_stem_is_lost(plot: Plot, stem: Point, other: Point, shift: Shift) {
  require plot.holds(stem), plot.holds(other), shift.x <= plot.width, shift.y <= plot.height
  claim plot.holds(slid(plot, stem, shift))
  claim (slid(plot, stem, shift) == slid(plot, other, shift)) == (stem == other)
}

// One shift after another is a shift too. So a map has the same shifts wherever it lies, and the
// real one is like any other.
pub proof fn shifts_add_up(plot: Plot, stem: Point, first: Shift, second: Shift) {
  require plot.holds(stem),
    max(first.x, second.x) <= plot.width,
    max(first.y, second.y) <= plot.height

  spec both = slid(plot, Point { x: first.x, y: first.y }, second)
  claim slid(plot, slid(plot, stem, first), second)
    == slid(plot, stem, Shift { x: both.x, y: both.y })
}
