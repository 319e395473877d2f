// Closes up the empty ground around and between the stems, so that a grid needn't cover it. Most of
// a plot is empty if its sides were given in centimeters, or its stems in map coordinates.
//
// Along each axis, a gap is narrowed until it's just wider than the largest radius. So every circle
// holds the same stems as before.
import ./model { is_near }
import ./plot { Centimeters, Plot, Point }

// Gaps are found between bins, which is quicker than sorting. One inside a bin stays open.
const stems_per_bin = 8

// A side is well filled if a sample of the stems lands in at least half of its parts.
const sample_size = 64
const parts_per_side = 16

// The least and greatest of the coordinates in a bin.
data Span { low: Centimeters, high: Centimeters } where low <= high

type Axis {
  reach: Centimeters,
  length: Centimeters,  // Once it's closed up.
  bin_width: Int where it > 0,
  spans: List<Span?>,
  removed: List<Centimeters>,  // How much ground is taken out before each bin's stems.
}
  claim @removed.size == @spans.size, are_closed_up(@spans, @removed, @reach, @length)

// Any two bins either move together, or stay out of each other's reach.
spec fn are_closed_up(spans: [Span?], removed: [Centimeters], reach: Int, length: Int) -> Bool {
  removed.size <= spans.size and every bin, own in removed {
    if spans[bin] is some(span) {
      own <= span.low and span.high - own <= length and every earlier in 0..bin {
        if spans[earlier] is some(other) and removed[earlier] != own {
          removed[earlier] < own and other.high - removed[earlier] + reach < span.low - own
        }
      }
    }
  }
}

spec fn is_binned(spans: [Span?], bin_width: Int, coordinate: Int) -> Bool {
  bin_width > 0
    and spans.get(coordinate / bin_width) is some(some(span))
    and span.low <= coordinate <= span.high
}

fn spans_of(coordinates: [Centimeters], bin_width: Int, bins: Size) -> List<Span?> {
  proved require bin_width > 0
  claim every coordinate in coordinates { is_binned(result, bin_width, coordinate) }
  claim every bin, each in result {
    if each is some(span) { span.low / bin_width == bin and span.high / bin_width == bin }
  }

  var spans: List<Span?> = List.filled(bins, none)
  for coordinate in coordinates {
    edit span = spans[coordinate / bin_width]
    so_far = span else Span { low: coordinate, high: coordinate }
    span = Span { low: min(so_far.low, coordinate), high: max(so_far.high, coordinate) }
  }

  spans
}

fn Axis.new(side: Centimeters, coordinates: [Centimeters], reach: Centimeters) -> Axis {
  claim result.reach == reach, every coordinate in coordinates { result.has(coordinate) }

  bins = coordinates.size / stems_per_bin + 1
  bin_width = side / bins + 1
  spans = spans_of(coordinates, bin_width, bins)
  var removed = List<Centimeters>(), total: Centimeters = 0, edge: Centimeters = 0
  for bin, each in spans {
    invariant removed.size == bin, total <= edge, edge <= bin * bin_width
    invariant every earlier, own in removed {
      if spans[earlier] is some(other) {
        own <= total
          and other.high <= edge
          and (own == total or other.high - own + reach < edge - total)
      }
    }

    if each is some(span) {
      total += max(span.low - edge - reach - 1, 0)
      edge = span.high
    }

    removed.push(total)
  }

  Axis { reach, length: edge - total, bin_width, spans, removed }
}

spec fn Axis.has(self, coordinate: Int) -> Bool { is_binned(@spans, @bin_width, coordinate) }

// What `close` returns, if it does.
spec fn Axis.closed(self, coordinate: Centimeters) -> Centimeters {
  max(coordinate - (@removed.get(coordinate / @bin_width) else 0), 0)
}

fn Axis.close(self, coordinate: Centimeters) -> Centimeters {
  coordinate - @removed[coordinate / @bin_width]
}

proof fn a_gap_is_kept_or_out_of_reach(axis: Axis, a: Centimeters, b: Centimeters) {
  spec (before, after) = (b - a, axis.closed(b) - axis.closed(a))

  require axis.has(a), axis.has(b)

  claim after == before or (before.abs() > axis.reach and after.abs() > axis.reach)
}

// A plot whose gaps are closed up, for circles whose radius is at most `reach`.
pub type Ground {
  pub readonly closed_plot: Plot,  // This holds the stems once `close` has moved them.
  pub readonly reach: Centimeters,
  axes: (Axis, Axis)?,  // This is none if the plot is left as it is.
}
  claim if @axes is some((x, y)) {
    @closed_plot.width == x.length
      and @closed_plot.height == y.length
      and x.reach == @reach
      and y.reach == @reach
  }

pub fn Ground.new(plot: Plot, points: [Point], reach: Centimeters) -> Ground {
  proved require plot.holds_all(points)
  claim result.reach == reach, every point in points { result.has(point) }

  // This is made for every scatter and shift, so an ordinary plot shouldn't pay to look for gaps.
  if is_well_filled(plot, points) { return Ground { closed_plot: plot, reach, axes: none } }

  x = Axis.new(plot.width, points.map(point => point.x), reach)
  y = Axis.new(plot.height, points.map(point => point.y), reach)
  Ground { closed_plot: Plot { width: x.length, height: y.length }, reach, axes: (x, y) }
}

fn is_well_filled(plot: Plot, points: [Point]) -> Bool {
  var across = [false; parts_per_side], along = [false; parts_per_side]
  size = min(points.size, sample_size)
  for at in 0..size {
    Point { x, y } = points[at * points.size / size]
    across[x * parts_per_side / (plot.width + 1)] = true
    along[y * parts_per_side / (plot.height + 1)] = true
  }

  [across, along].all(parts => 2 * parts.count(has_stem => has_stem) >= parts_per_side)
}

pub spec fn Ground.has(self, point: Point) -> Bool {
  opaque
  (x, y) = @axes else return @closed_plot.holds(point)
  x.has(point.x) and y.has(point.y)
}

pub spec fn Ground.closed(self, point: Point) -> Point {
  opaque
  (x, y) = @axes else return point
  Point { x: x.closed(point.x), y: y.closed(point.y) }
}

// Returns where one of its stems is once the gaps are closed.
pub inline fn Ground.close(self, point: Point) -> Point {
  claim result == @closed(point)

  (x, y) = @axes else return point
  Point { x: x.close(point.x), y: y.close(point.y) }
}

pub proof fn circles_keep_their_stems(ground: Ground, center: Point, other: Point, radius: Int) {
  spec (from, to) = (ground.closed(center), ground.closed(other))

  require ground.has(center), ground.has(other), 0 <= radius <= ground.reach

  claim ground.closed_plot.holds(from), ground.closed_plot.holds(to)
  claim is_near(from, to, radius) == is_near(center, other, radius)

  if ground.axes is some((x, y)) {
    a_gap_is_kept_or_out_of_reach(x, center.x, other.x)
    a_gap_is_kept_or_out_of_reach(y, center.y, other.y)
  }

  // A gap that's out of reach along either axis keeps two stems apart, both before and after.
  near_along_each_axis(center, other, radius)
  near_along_each_axis(from, to, radius)
}

proof fn near_along_each_axis(a: Point, b: Point, radius: Int) {
  require radius >= 0
  claim if is_near(a, b, radius) { (b.x - a.x).abs() <= radius and (b.y - a.y).abs() <= radius }
}
