// Notices what may mislead in the census or the plot's size. Any of it could be real, so none is
// refused.
import ./census { Census, Label }
import ./plot { Centimeters, Point, in_meters }
import ./study { Against }

pub type Dimension = width | height

pub type Warning =
  | shared_places(stems: Size)
  | unmapped(dimension: Dimension, span: Centimeters, length: Centimeters)
  | coarse(grain: Centimeters)

pub fn Warning.message(self) -> Text {
  match self {
    :shared_places(stems) =>
      "{stems.with_commas()} stems share a place with another of their species, "
        + "and look like clumps."
    :unmapped(dimension, span, length) =>
      "the stems span only {in_meters(span)} m of the {in_meters(length)} m {dimension.name}. "
        + "Unmapped ground inflates K."
    :coarse(grain) =>
      "every x and y is a multiple of {in_meters(grain)} m. Coarse mapping can look like a pattern."
  }
}

// Returns the warnings, in the report's order.
pub fn find(census: Census, against: Against, step: Centimeters) -> List<Warning> {
  sharing = stems_sharing(census)
  possible: List<Warning?> = [
    if sharing > 0 { :shared_places(sharing) } else { none },
    unmapped(:width, census.points.map(point => point.x), census.plot.width),
    unmapped(:height, census.points.map(point => point.y), census.plot.height),
    // Shuffles keep the census's places, but scatters and shifts use every centimeter.
    if against is :independence { coarse(census.points, step) } else { none },
  ]

  possible.filter_map(warning => warning)
}

// Counts the stems that have the same species and place as at least one other.
fn stems_sharing(census: Census) -> Size {
  claim result == range_list(0, census.points.size).count(stem => has_twin(census, stem))

  stems = List.filled_by(census.points.size, stem => (census.labels[stem], census.points[stem]))
  var copies = Map<(Label, Point), Int>()
  for at, stem in stems {
    invariant every key: (Label, Point) {
      (copies.get(key) else 0) == stems[..at].count(each => each == key)
    }

    copies.increment(stem)
  }

  // A stem is one of its own copies, and any other copy comes before or after it.
  prove every at, stem in stems { (copies.get(stem) != 1) == has_twin(census, at) } by {
    prove stems.count(each => each == stem)
      == stems[..at].count(each => each == stem) + 1 + stems[at + 1..].count(each => each == stem)
    prove has_twin(census, at) == (stems[..at].has(stem) or stems[at + 1..].has(stem))
  }

  stems.count(stem => copies.get(stem) != 1)
}

spec fn has_twin(census: Census, stem: Int) -> Bool {
  any other, point in census.points {
    other != stem
      and census.points.get(stem) == point
      and census.labels.get(stem) == census.labels[other]
  }
}

// Warns if the coordinates span under three quarters of the plot's length along them.
fn unmapped(dimension: Dimension, coordinates: [Centimeters], length: Centimeters) -> Warning? {
  claim (result is none) == any a in coordinates {
    any b in coordinates { 4 * (a - b) >= 3 * length }
  }

  span = span_of(coordinates)
  if 4 * span < 3 * length { :unmapped(dimension, span, length) } else { none }
}

fn span_of(coordinates: [Centimeters]) -> Centimeters {
  // It's how far apart the two farthest are.
  claim coordinates.all(a => coordinates.all(b => a - b <= result))
  claim coordinates.any(a => coordinates.any(b => a - b == result))

  (some(low), some(high)) = (coordinates.min(), coordinates.max()) else panic("a census has stems")
  high - low
}

fn coarse(points: [Point], step: Centimeters) -> Warning? {
  grain = grain_of(points.map(point => point.x) + points.map(point => point.y))
  if grain > 1 and 4 * grain >= step { :coarse(grain) } else { none }
}

// Returns the greatest length that divides every coordinate, or 0 if they're all 0.
fn grain_of(coordinates: [Centimeters]) -> Centimeters {
  claim every coordinate in coordinates { divides(result, coordinate) }
  claim every length: Int {
    if length > 0 and coordinates.all(each => divides(length, each)) { divides(length, result) }
  }

  var grain: Centimeters = 0
  for coordinate in coordinates { grain = grain.gcd(coordinate) }
  grain
}

spec fn divides(length: Int, other: Int) -> Bool {
  other == 0 or (length > 0 and other % length == 0)
}
