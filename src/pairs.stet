// Counts one forest's pairs of stems by species and distance. A forest is one labeling of the
// stems: the real one, or a shuffle.
//
// Centers are taken a species at a time, so that the tally of their neighbors stays in the cache.
import hint
import ./census { Label }
import ./plot { Plot, Point, Radii }
import ./tiles { Finds, Grid, Search, Selection, Strips }

// This many centers' neighbors are found before any is tallied.
const centers_at_once = 16

const lanes = 16

// Where the stems are, which all forests share.
pub type Layout {
  plot: Plot,
  points: List<Point>,
  pub readonly radii: Radii,
  grid: Grid,
  inner: Strips,            // These stems serve as centers for every circle.
  rim: Strips,              // These are too near an edge for that.
  rim_reaches: List<Size>,  // For each stem of the rim, how many circles it's a center for.
}

pub fn Layout.new(plot: Plot, points: [Point], radii: Radii) -> Layout {
  var inner = List<u32>(), outer = List<u32>()
  for stem, point in points {
    if plot.reach(point, radii) == radii.size {
      inner.push(u32(stem))
    } else {
      outer.push(u32(stem))
    }
  }

  grid = Grid.new(plot, radii, points.size)
  rim = Strips.new(grid, points, outer)
  rim_reaches = rim.stems.map(stem => plot.reach(points[stem], radii))
  Layout { plot, points, radii, inner: Strips.new(grid, points, inner), grid, rim, rim_reaches }
}

// One forest's counts. `k` is always a position in the radii.
pub type Counts {
  species: Size,
  distances: Size,
  all_centers: List<Int>,  // By species, and then by distance.
  all_pairs: List<Int>,    // By the center's species, the neighbor's species and the distance.
}

// Returns how many stems of a species have their circle wholly inside the plot.
pub fn Counts.centers(self, species: Size, k: Size) -> Int {
  @all_centers[species * @distances + k]
}

// Returns how many stems of `neighbor` are in those circles, over all the centers of `center`.
pub fn Counts.pairs(self, center: Size, neighbor: Size, k: Size) -> Int {
  @all_pairs[(center * @species + neighbor) * @distances + k]
}

// A forest has a label below `species` for each of the layout's stems. `capacity` is how many pairs
// a 32-bit tally may take, which only tests lower.
pub fn count(
  layout: Layout,
  labels: [Label],
  species: Size,
  capacity: u32 = u32.max_value(),
) -> Counts {
  require labels.size == layout.points.size, labels.all(label => label < species)

  distances = layout.radii.size
  var all_pairs = List.filled(species * species * distances, 0)
  var counter = Counter.new(layout, labels, species, capacity)
  for a in 0..species {
    counter.count_around(a)
    for b in 0..species {
      for k in 0..distances {
        all_pairs[(a * species + b) * distances + k] += counter.tally.outward[k
            * counter.tally.stride
          + b]
        all_pairs[(b * species + a) * distances + k] += counter.tally.inward[k
            * counter.tally.stride
          + b]
      }
    }
  }

  Counts { species, distances, all_centers: count_centers(layout, labels, species), all_pairs }
}

fn count_centers(layout: Layout, labels: [Label], species: Size) -> List<Int> {
  distances = layout.radii.size
  var centers = List.filled(species * distances, 0)
  for stem in layout.inner.stems { centers[labels[stem] * distances + distances - 1] += 1 }
  for slot, stem in layout.rim.stems {
    reach = layout.rim_reaches[slot]
    if reach > 0 { centers[labels[stem] * distances + reach - 1] += 1 }
  }

  for first in 0..centers.size by distances {
    for at in reverse first..first + distances - 1 { centers[at] += centers[at + 1] }
  }

  centers
}

// Which stem of a pair is its center: the one that looked, the one that it found, or each in turn.
type Direction = outward | inward | mutual

type Counter {
  inner: Selection,
  rim: Selection,
  inner_centers: Groups,  // By species.
  rim_centers: Groups,    // By species, and then by reach.
  tally: Tally,
}

fn Counter.new(layout: Layout, labels: [Label], species: Size, capacity: u32) -> Counter {
  (inner, rim) =
    (select(layout.grid, layout.inner, labels), select(layout.grid, layout.rim, labels))
  distances = layout.radii.size
  inner_centers = Groups.new(inner.tags().size, species, slot => inner.tags()[slot])
  rim_centers = Groups.new(rim.tags().size, species * distances, slot => {
    rim.tags()[slot] * distances + layout.rim_reaches[rim.positions[slot]]
  })

  Counter { inner, rim, inner_centers, rim_centers, tally: Tally.new(species, distances, capacity) }
}

fn select(grid: Grid, strips: Strips, labels: [Label]) -> Selection {
  tags = strips.stems.map(stem => u16(labels[stem]))
  Selection.new(grid, strips, List.filled_by(tags.size, at => u32(at)), tags)
}

// Slots, in the order of their keys.
type Groups { slots: List<u32>, starts: List<u32> }

inline fn Groups.new(size: Size, keys: Size, key_of: fn(Size) -> Int) -> Groups {
  var slots = List.filled(size, u32(0)), starts = List.filled(keys + 1, u32(0))
  for slot in 0..size { starts[key_of(slot)] += 1 }
  for key in 1..=keys { starts[key] += starts[key - 1] }
  for slot in reverse 0..size {
    edit start = starts[key_of(slot)]
    start -= 1
    slots[start] = u32(slot)
  }

  Groups { slots, starts }
}

fn Groups.get(self, first: Size, keys: Size = 1) -> [u32] {
  @slots[@starts[first]..@starts[first + keys]]
}

fn Counter.count_around(edit self, species: Size) {
  edit tally = @tally
  distances = tally.distances
  tally.outward.fill(0)
  tally.inward.fill(0)

  // Two inner stems count each other at the same distances, so only the earlier one looks.
  forward = Search { from: @inner, among: @inner, circle: distances - 1, is_forward: true }
  tally.add(forward, @inner_centers.get(species), :mutual)
  tally.settle(distances, :mutual)

  from_rim = Search { from: @rim, among: @inner, circle: distances - 1 }
  tally.add(from_rim, @rim_centers.get(species * distances, distances), :inward)
  tally.settle(distances, :inward)

  // The centers of a circle are those of the next larger one and a few more, so the tally is kept.
  for circle in reverse 0..distances - 1 {
    first = species * distances + circle + 1
    tally.add(Search { from: @rim, among: @inner, circle }, @rim_centers.get(first), :outward)
    tally.add(Search { from: @rim, among: @rim, circle }, @rim_centers.get(first), :outward)
    add_circles(tally.rings, tally.stride, circle, circle + 1, edit tally.outward)

    // Each of them has found itself.
    tally.outward[circle * tally.stride + species] -= @rim_centers.get(
      first,
      distances - circle - 1,
    ).size
  }

  tally.settle(0, :outward)
}

// What the centers of one species have found. Each list is by distance and the neighbor's species.
type Tally {
  distances: Size,
  stride: Size,
  finds: Finds,
  rings: List<u32>,  // Pairs go here first, which takes just one addition for each.
  unsettled: Size = 0,
  capacity: Size,
  outward: List<Int>,
  inward: List<Int>,
}

fn Tally.new(species: Size, distances: Size, capacity: u32) -> Tally {
  stride = species.round_up(lanes)
  Tally {
    distances,
    stride,
    finds: Finds.new(u32(stride)),
    rings: List.filled((distances + 1) * stride, u32(0)),
    capacity,
    outward: List.filled(distances * stride, 0),
    inward: List.filled(distances * stride, 0),
  }
}

fn Tally.add(edit self, search: Search, centers: [u32], direction: Direction) {
  for some_centers in centers.chunks(centers_at_once) {
    @finds.search(search, some_centers)
    found = @finds.cells().size
    for first in 0..found by @capacity {
      size = min(found - first, @capacity)
      if @unsettled + size > @capacity { @settle(search.circle + 1, direction) }
      add_cells(@finds.cells()[first..first + size], edit @rings)
      @unsettled += size
    }
  }
}

// Nothing wraps, since the counter settles a tally before it can fill.
fn add_cells(cells: [u32], edit tally: [u32]) {
  hint.no_inline()
  whole = cells.size - cells.size % 8
  for first in 0..whole by 8 {
    eight = cells[first..first + 8]
    for lane in 0..8 { tally[eight[lane]] +%= 1 }
  }

  for cell in cells[whole..] { tally[cell] +%= 1 }
}

// Empties the tally into the counts of the first `reach` circles.
fn Tally.settle(edit self, reach: Size, direction: Direction) {
  if direction != :inward { add_circles(@rings, @stride, 0, reach, edit @outward) }
  if direction != :outward { add_circles(@rings, @stride, 0, reach, edit @inward) }
  @rings.fill(0)
  @unsettled = 0
}

// Adds to the circles from `first` up to `end`. Each holds its own ring and all the smaller ones.
simd fn add_circles(tally: [u32], stride: Size, first: Size, end: Size, edit circles: [Int]) {
  for column in 0..stride by lanes {
    var within = [u32(0); lanes]
    for k in 0..end {
      at = k * stride + column
      ring = tally[at..at + lanes]
      for lane in 0..lanes { within[lane] +%= ring[lane] }
      if k < first { continue }

      edit circle = circles[at..at + lanes]
      for lane in 0..lanes { circle[lane] += within[lane] }
    }
  }
}
