// The plot, and lengths within it. People write meters, and all the geometry is in whole
// centimeters, so that no count depends on rounding.

// 10,000 km. Up to here, the square of any distance in a plot fits in an Int.
const max_centimeters = 1_000_000_000

pub type Centimeters = Int where 0 <= it <= max_centimeters
pub type Meters = Decimal(2)

// A place, measured from the plot's corner.
pub data Point { x: Centimeters, y: Centimeters }

pub data Plot { width: Centimeters, height: Centimeters }

// Reads a number of meters, and rounds it to the nearest centimeter.
pub fn read_meters(text: Str) -> Meters? { Meters.from_float(try text.to_float(), :half_up) }

// Writes a length in meters, with no more decimals than it needs.
pub fn in_meters(length: Centimeters) -> Text {
  Meters.units(length).text().without_trailing_zeros()
}

// Returns the point at these coordinates, or none if it's outside. The edge is part of the plot.
pub fn Plot.point_at(self, x: Int, y: Int) -> Point? {
  claim (result is not none) == (0 <= x <= @width and 0 <= y <= @height)
  claim if result is some(point) { point.x == x and point.y == y }

  if 0 <= x <= @width and 0 <= y <= @height { Point { x, y } } else { none }
}

pub fn Plot.square_meters(self) -> F64 { F64(@width * @height) / 10_000.0 }
