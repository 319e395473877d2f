// Finds the stems around a center, and compares them with the distance thresholds a tile at a time.
//
// The plot is cut into strips along x, and each strip's stems are sorted by x. So the stems that a
// circle may hold are one run in each strip that it crosses, and a run loads straight into vectors.
import ./plot { Centimeters, Plot, Point }

pub const tile_size = 16

// A strip is as high as a square that holds this many stems. Thinner strips follow a circle more
// closely, but there are more of them to search.
const stems_per_square = 5

// Some of a plot's stems. A slot is a stem's position in this order.
pub type Strips {
  pub readonly stems: List<Size>,  // For each slot, the stem's position in the census.
  xs: List<i32>,                   // Both end with a spare tile, so that any slot can start one.
  ys: List<i32>,
  height: Int where it > 0,
  starts: List<Size>,  // Each strip's first slot, and then the number of slots.
}

// Up to `tile_size` stems in consecutive slots. A stem's ring is the number of circles that it's
// outside of, so it's 0 within the smallest. Lanes from `size` on mean nothing.
pub data Tile { slot: Size, size: Size, rings: [u32; tile_size] }

// The slots from `start` up to, but not including, `end`.
pub data Slots { start: Size = 0, end: Size = 0 }

pub fn Strips.new(plot: Plot, points: [Point], take stems: List<Size>) -> Strips {
  require not points.is_empty()

  square_side = (plot.width * plot.height / points.size * stems_per_square).isqrt()
  height = max(square_side, plot.height / points.size) + 1
  stems.sort_by(stem => (points[stem].y / height, points[stem].x))

  spare = [i32(0); tile_size]
  Strips {
    xs: stems.map(stem => i32(points[stem].x)) + spare,
    ys: stems.map(stem => i32(points[stem].y)) + spare,
    starts: List.filled_by(
      plot.height / height + 2,
      strip => stems.partition_point(stem => points[stem].y / height < strip),
    ),
    height,
    stems,
  }
}

// Adds tiles that hold each stem in the largest circle once, apart from those in
// `skipped`. They also hold a few stems from just outside it, whose ring is `radii.size`.
pub fn Strips.find_tiles(
  self,
  center: Point,
  radii: [Centimeters],
  skipped: Slots,
  edit tiles: List<Tile>,
) {
  first_tile = tiles.size
  radius = radii.last() else return
  first_strip = max(center.y - radius, 0) / @height
  last_strip = min((center.y + radius) / @height, @starts.size - 2)
  for strip in first_strip..=last_strip {
    (start, end) = (@starts[strip], @starts[strip + 1])
    if start == end or (skipped.start <= start and end <= skipped.end) { continue }

    run = @run_in_circle(strip, center, radius)
    add_tiles(run.start, min(run.end, skipped.start), edit tiles)
    add_tiles(max(run.start, skipped.end), run.end, edit tiles)
  }

  compare_tiles(@xs, @ys, center, radii, edit tiles[first_tile..])
}

// Returns the slots that lie along the circle's longest chord in this strip.
fn Strips.run_in_circle(self, strip: Size, center: Point, radius: Centimeters) -> Slots {
  bottom = strip * @height
  gap = center.y.clamp(bottom, bottom + @height - 1) - center.y
  half_chord = (radius * radius - gap * gap).isqrt()
  first = @starts[strip]
  xs = @xs[first..@starts[strip + 1]]
  Slots {
    start: first + xs.partition_point(x => x < center.x - half_chord),
    end: first + xs.partition_point(x => x <= center.x + half_chord),
  }
}

fn add_tiles(start: Size, end: Size, edit tiles: List<Tile>) {
  for slot in start..end by tile_size {
    tiles.push(Tile { slot, size: min(end - slot, tile_size), rings: [0; tile_size] })
  }
}

// Sets the rings of every tile. Nothing wraps, since coordinates are at most a billion, but the
// wrapping operators keep overflow checks out of the vector code.
simd fn compare_tiles(
  xs: [i32],
  ys: [i32],
  center: Point,
  radii: [Centimeters],
  edit tiles: [Tile],
) {
  for edit tile in tiles {
    tile_xs = xs[tile.slot..tile.slot + tile_size]
    tile_ys = ys[tile.slot..tile.slot + tile_size]
    var squares = [0; tile_size], rings = [0; tile_size]
    for lane in 0..tile_size {
      dx = Int(tile_xs[lane] -% i32(center.x))
      dy = Int(tile_ys[lane] -% i32(center.y))
      squares[lane] = dx *% dx +% dy *% dy
    }

    for radius in radii {
      threshold = radius * radius
      for lane in 0..tile_size { rings[lane] +%= Int(squares[lane] > threshold) }
    }

    for lane in 0..tile_size { tile.rings[lane] = u32.wrap(rings[lane]) }
  }
}
