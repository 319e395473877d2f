import random
import ./plain
import ./plot { Centimeters }

const square = Plot { width: 1000, height: 1000 }

fn count_one(points: [Point], labels: List<Label>, radii: Radii) -> Counts {
  count(Layout.new(square, points, radii), labels, 2)
}

test "a stem never counts itself, but counts another at the same place" {
  // This stem is inner at 500, and on the rim at 100.
  place = Point { x: each(100, 500), y: 500 }
  expect count_one([place], [0], [100, 200]).pairs(0, 0, 0) == 0
  expect count_one([place, place], [0, 0], [100, 200]).pairs(0, 0, 0) == 2
}

test "a stem near an edge is a neighbor at distances where it's no center" {
  counts = count_one([Point { x: 150, y: 500 }, Point { x: 250, y: 500 }], [0, 1], [99, 100, 200])
  expect [0, 1, 2].map(k => counts.centers(0, k)) == [1, 1, 0]
  expect [0, 1, 2].map(k => counts.pairs(0, 1, k)) == [0, 1, 0]
  expect [0, 1, 2].map(k => counts.pairs(1, 0, k)) == [0, 1, 1]
}

fn expect_plain_counts(layout: Layout, forests: [List<Label>], species: Size, capacity: u32) {
  for labels in forests {
    counts = count(layout, labels, species, capacity)
    for k, radius in layout.radii {
      for a in 0..species {
        centers = plain.centers(layout.plot, layout.points, labels, a, radius)
        expect counts.centers(a, k) == centers.size
        for b in 0..species {
          expect counts.pairs(a, b, k) == plain.pairs(layout.points, labels, centers, b, radius)
        }
      }
    }
  }
}

// Small whole numbers put many stems exactly on a circle, on an edge or on one another.
type Side = Int where 1 <= it <= 40
type Radius = Int where 1 <= it <= 13
type Few = Int where 1 <= it <= 3
type Stems = Int where 1 <= it <= 100

table Scale | factor: Int {
  tiny      | 1
  ordinary  | 250
  large     | 1200
  largest   | 25_000_000
}

test "the counts are the plain version's" (
  sides: (Side, Side),
  sizes: [Radius; 3],
  is_even: Bool,
  scale: Scale,
  stems: Stems,
  species: Few,
  fills_tallies: Bool,
  seed: u32,
) {
  var rng = random.new(seed)
  plot = Plot { width: sides.0 * scale.factor, height: sides.1 * scale.factor }
  points = List.filled_by(stems, _ => Point {
    x: max(rng.between(0, sides.0) * scale.factor - rng.below(2), 0),
    y: rng.between(0, sides.1) * scale.factor,
  })

  step = sizes[0].ceil_div(3)
  spaced = if is_even { [step, 2 * step, 3 * step] } else { [Int(sizes[0]), sizes[1], sizes[2]] }
  radii = spaced.map(size => Centimeters(size * scale.factor)).sorted()
  forests = List.filled_by(2, _ => List.filled_by(stems, _ => Label(rng.below(species))))
  capacity = if fills_tallies { u32(stems) } else { u32.max_value() }
  expect_plain_counts(Layout.new(plot, points, radii), forests, species, capacity)
}

test "a dense stand, with many tiles in a strip, has the plain version's counts" {
  var rng = random.new(1)
  points = List.filled_by(600, stem => {
    spread = if stem % 3 == 0 { 500 } else { 120 }
    Point { x: 500 + rng.between(-spread, spread), y: 500 + rng.between(-spread, spread) }
  })

  labels = List.filled_by(points.size, _ => Label(rng.below(2)))
  layout = Layout.new(square, points, each([5, 50, 200, 400], [100, 200, 300, 400]))
  expect_plain_counts(layout, [labels], 2, each(u32(600), u32.max_value()))
}
