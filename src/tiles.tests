import random

// Returns each slot that the tiles put inside a circle, with its ring.
fn found(strips: Strips, center: Point, radii: [Centimeters], skipped: Slots) -> List<(Int, Int)> {
  var tiles = List<Tile>(), inside = List<(Int, Int)>()
  strips.find_tiles(center, radii, skipped, edit tiles)
  for tile in tiles {
    for lane in 0..tile.size {
      if tile.rings[lane] < radii.size { inside.push((tile.slot + lane, Int(tile.rings[lane]))) }
    }
  }

  inside.sorted()
}

fn all_of(plot: Plot, points: [Point]) -> Strips {
  Strips.new(plot, points, List.filled_by(points.size, stem => Size(stem)))
}

test "a stem on a circle is inside it, and one a centimeter further isn't" {
  points = [Point { x: 300, y: 400 }, Point { x: 301, y: 400 }, Point { x: 601, y: 800 }]
  strips = all_of(Plot { width: 1000, height: 1000 }, points)
  expect found(strips, Point { x: 0, y: 0 }, [500, 1000], Slots {}) == [(0, 0), (1, 1)]
}

test "the largest plot is measured to the centimeter" {
  side = 1_000_000_000
  points = [
    Point { x: 600_000_000, y: 800_000_000 },
    Point { x: 600_000_001, y: 800_000_000 },
    Point { x: side, y: side },
  ]

  strips = all_of(Plot { width: side, height: side }, points)
  expect found(strips, Point { x: 0, y: 0 }, [side - 1, side], Slots {}) == [(0, 1)]
}

type Side = Int where 1 <= it <= 60

test "tiles hold each stem in a circle once, in its ring" (
  width: Side,
  height: Side,
  sizes: [Side; 3],
  count: u8,
  skip: (u8, u8),
  seed: u32,
) {
  var rng = random.new(seed)
  points = List.filled_by(Int(count) + 1, _ => Point {
    x: rng.between(0, width),
    y: rng.between(0, height),
  })

  strips = all_of(Plot { width, height }, points)
  radii = sizes.map(size => Centimeters(size)).sorted()
  skipped = Slots { start: min(skip.0, skip.1), end: max(skip.0, skip.1) }
  center = points[0]

  var expected = List<(Int, Int)>()
  for slot, stem in strips.stems {
    if skipped.start <= slot < skipped.end { continue }
    square = (points[stem].x - center.x).pow(2) + (points[stem].y - center.y).pow(2)
    if radii.find_where(r => square <= r * r) is some(ring) { expected.push((slot, ring)) }
  }

  expect found(strips, center, radii, skipped) == expected
}
