// The plot, and lengths within it. People write meters, and all the geometry is in whole
// centimeters, so that no count depends on rounding.

// 10,000 km. Up to here, the square of any distance in a plot fits in an Int.
const max_centimeters = 1_000_000_000

pub type Centimeters = Int where 0 <= it <= max_centimeters
pub type Meters = Decimal(2)

// A place, measured from the plot's corner.
pub data Point { x: Centimeters, y: Centimeters }

pub data Plot { width: Centimeters, height: Centimeters }

// Writes a length in meters, with no more decimals than it needs.
pub fn in_meters(length: Centimeters) -> Text {
  Meters.units(length).text().without_trailing_zeros()
}

pub spec fn Plot.holds(self, point: Point) -> Bool { point.x <= @width and point.y <= @height }

pub spec fn Plot.holds_all(self, points: [Point]) -> Bool {
  every point in points { @holds(point) }
}

// Returns the point at these coordinates, or none if it's outside. The edge is part of the plot.
pub fn Plot.point_at(self, x: Int, y: Int) -> Point? {
  claim (result is not none) == (0 <= x <= @width and 0 <= y <= @height)
  claim if result is some(point) { point.x == x and point.y == y }

  if 0 <= x <= @width and 0 <= y <= @height { Point { x, y } } else { none }
}

pub fn Plot.square_meters(self) -> F64 { F64(@width * @height) / 10_000.0 }

// Returns the distance from a point to the nearest edge.
pub fn Plot.margin(self, point: Point) -> Int {
  min(min(point.x, @width - point.x), min(point.y, @height - point.y))
}

pub spec fn holds_circle(plot: Plot, center: Point, radius: Int) -> Bool {
  0 <= center.x - radius
    and center.x + radius <= plot.width
    and 0 <= center.y - radius
    and center.y + radius <= plot.height
}

// The distances to count neighbors within, smallest first.
pub type Radii = List<Centimeters> where it.size > 0 and it.is_sorted()

// Whether a stem serves as a center for just this many of the circles.
pub spec fn is_reach(plot: Plot, center: Point, radii: [Centimeters], reach: Int) -> Bool {
  0 <= reach <= radii.size
    and every k, radius in radii { (k < reach) == holds_circle(plot, center, radius) }
}

// Returns how many of the circles a stem at `center` serves for. They're the smallest ones.
pub fn Plot.reach(self, center: Point, radii: Radii) -> Size {
  claim is_reach(self, center, radii, result)

  // No circle that's counted covers ground that nobody mapped.
  claim every k in 0..result {
    every dx: Int, dy: Int {
      if dx * dx + dy * dy <= radii[k] * radii[k] {
        0 <= center.x + dx <= @width and 0 <= center.y + dy <= @height
      }
    }
  }

  margin = @margin(center)
  radii.partition_point(radius => radius <= margin)
}
