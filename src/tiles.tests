import random

const stride = 1000

// Each stem's tag is its position in `points`.
fn select_all(grid: Grid, strips: Strips) -> Selection {
  positions = List.filled_by(strips.stems.size, at => u32(at))
  Selection.new(grid, strips, positions, strips.stems.map(stem => u16(stem)))
}

fn all_of(grid: Grid, points: [Point]) -> Strips {
  Strips.new(grid, points, List.filled_by(points.size, stem => u32(stem)))
}

// Returns each stem that the tiles put inside a circle around the first, with its ring.
fn found(grid: Grid, points: [Point], is_forward: Bool = false) -> List<(Int, Int)> {
  strips = all_of(grid, points)
  all = select_all(grid, strips)
  center = strips.stems.find(0) else panic("every stem is there")
  var finds = Finds.new(stride)
  finds.search(Search { from: all, among: all, circle: grid.radii.size - 1, is_forward }, [
    u32(center),
  ])
  finds.cells()
    .map(cell => (Int(cell % stride), Int(cell / stride)))
    .filter(((_, ring)) => ring < grid.radii.size)
    .sorted()
}

test "a stem on a circle is inside it, and one a centimeter further isn't" {
  points = [(0, 0), (300, 400), (301, 400), (601, 800)].map(((x, y)) => Point { x, y })
  grid = Grid.new(Plot { width: 1000, height: 1000 }, points, [500, each(999, 1000)], points.size)
  expect found(grid, points) == [(0, 0), (1, 0), (2, 1)]
}

test "the largest plot is measured to the centimeter" {
  side = 1_000_000_000
  points = [
    Point { x: 0, y: 0 },
    Point { x: 600_000_000, y: 800_000_000 },
    Point { x: 600_000_001, y: 800_000_000 },
    Point { x: side, y: side },
  ]

  grid = Grid.new(Plot { width: side, height: side }, points, [side - 1, side], points.size)
  expect found(grid, points) == [(0, 0), (1, 1)]
}

test "coordinates that share their low 16 bits aren't taken for each other" {
  points = [65_530, 65_540, 65_530 + 65_536].map(x => Point { x, y: 32_767 + x % 3 })
  grid = Grid.new(Plot { width: 200_000, height: 40_000 }, points, [20], each(1, 50, 1000))
  expect found(grid, points) == [(0, 0), (1, 0)]
}

type NearStep = Int where 1 <= it <= near_limit

test "the square root never puts a stem on the wrong side of a threshold" (
  step: NearStep,
  seed: u32,
) {
  var rng = random.new(seed)
  circles = near_limit / step
  var squares = List.filled_by(tile_size, _ => {
    i32(max((rng.between(0, circles) * step).pow(2) + rng.between(-1, 1), 0))
  })

  squares[0] = 2 * near_limit * near_limit
  var cells = [u32(0); tile_size]
  compare(squares, [u16(0); tile_size], u32(step), u32(circles), 1, edit cells)
  for lane, ring in cells {
    expect ring == 0 or squares[lane] > (Int(ring) * step).pow(2)
    expect ring == circles or squares[lane] <= ((Int(ring) + 1) * step).pow(2)
  }
}

type Side = Int where 1 <= it <= 60

test "tiles hold each stem in a circle once, in its ring" (
  width: Side,
  height: Side,
  sizes: [Side; 3],
  is_even: Bool,
  count: u8,
  is_forward: Bool,
  seed: u32,
) {
  var rng = random.new(seed)
  points = List.filled_by(Int(count) + 1, _ => Point {
    x: rng.between(0, width),
    y: rng.between(0, height),
  })

  step = sizes[0].ceil_div(3)
  radii =
    List.filled_by(3, k => Centimeters(if is_even { (k + 1) * step } else { sizes[k] })).sorted()
  grid = Grid.new(Plot { width, height }, points, radii, rng.below(10 * points.size))
  center = points[0]

  var expected = List<(Int, Int)>()
  for stem in all_of(grid, points).stems {
    square = (points[stem].x - center.x).pow(2) + (points[stem].y - center.y).pow(2)
    if radii.find_where(r => square <= r * r) is some(ring) { expected.push((stem, ring)) }
    if is_forward and stem == 0 { expected.clear() }
  }

  expect found(grid, points, is_forward) == expected.sorted()
}
