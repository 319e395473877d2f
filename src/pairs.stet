// Counts one forest's pairs of stems by species and distance. A forest is one labeling of the
// stems: the real one, or a shuffle.
//
// Centers are taken a species at a time, so that the tally of their neighbors stays in the cache.
import parallel
import ./census { AnyLabel, Label }
import ./packed { Totals }
import ./plot { Plot, Point, Radii }
import ./tiles { Finds, Grid, Search, Selection, Strips }

// This many centers' neighbors are found before any is tallied.
const centers_at_once = 16

const lanes = 16

// Where the stems are, which all forests share.
pub type Layout {
  pub readonly plot: Plot,
  pub readonly points: List<Point>,
  pub readonly radii: Radii,
  pub readonly grid: Grid,
  inner: Strips,            // These stems serve as centers for every circle.
  rim: Strips,              // These are too near an edge for that.
  rim_reaches: List<Size>,  // For each stem of the rim, how many circles it's a center for.
}

pub fn Layout.new(plot: Plot, points: [Point], radii: Radii) -> Layout {
  var inner = List<u32>(), outer = List<u32>()
  for stem, point in points {
    if plot.reach(point, radii) == radii.size {
      inner.push(u32(stem))
    } else {
      outer.push(u32(stem))
    }
  }

  // Most searches leave out the common species.
  grid = Grid.new(plot, radii, points.size / 3)
  rim = Strips.new(grid, points, outer)
  rim_reaches = rim.stems.map(stem => plot.reach(points[stem], radii))
  Layout { plot, points, radii, inner: Strips.new(grid, points, inner), grid, rim, rim_reaches }
}

// One forest's counts. `k` is always a position in the radii.
pub type Counts {
  distances: Size,
  all_centers: List<Int>,  // By species, and then by distance.
  found: List<Found>,      // By species.
}

// The pairs that one species' stems found, by distance and the other stem's species. A pair is
// outward if the stem that looked is its center, and inward if the other one is.
data Found { stride: Size, outward: List<Int>, inward: List<Int> }

// Returns how many stems of a species have their circle wholly inside the plot.
pub fn Counts.centers(self, species: Size, k: Size) -> Int {
  @all_centers[species * @distances + k]
}

// Returns how many stems of `neighbor` are in those circles, over all the centers of `center`.
pub fn Counts.pairs(self, center: Size, neighbor: Size, k: Size) -> Int {
  row = k * @found[center].stride
  @found[center].outward[row + neighbor] + @found[neighbor].inward[row + center]
}

// A forest has a label below `species` for each of the layout's stems. `capacity` is how many pairs
// a 32-bit tally may take, which only tests lower.
pub fn count(
  layout: Layout,
  labels: [Label],
  species: Size,
  capacity: u32 = u32.max_value(),
) -> Counts {
  require labels.size == layout.points.size, labels.all(label => label < species)

  (counter, distances) = (Counter.new(layout, labels, 0, species), layout.radii.size)
  found = parallel.filled_by(species, center => {
    var tally = Tally.new(species, distances, capacity)
    counter.count_around(center, edit tally)
    take tally.found
  })

  Counts { distances, all_centers: count_centers(layout, labels, stems_of(labels, species)), found }
}

// Returns how many stems each of the first species has.
pub fn stems_of(labels: [Label], species: Size) -> List<Int> {
  var stems = List.filled(species, 0)
  for label in labels {
    if label < species { stems[label] += 1 }
  }

  stems
}

// Returns the centers of each species that `stems` lists, and then of each distance.
pub fn count_centers<L: AnyLabel + Plain>(layout: Layout, labels: [L], stems: [Int]) -> List<Int> {
  distances = layout.radii.size
  var centers = List.filled(stems.size * distances, 0)
  for at, stem in layout.rim.stems {
    label = Int(labels[stem].number())
    if label < stems.size { centers[label * distances + layout.rim_reaches[at]] -= 1 }
  }

  for species, all in stems {
    edit own = centers.chunk(species, distances)
    own[0] += all
    for k in 1..distances { own[k] += own[k - 1] }
  }

  centers
}

// Numbers the pairs of species, either way around, by their later species and then their earlier.
pub fn pair_number(a: Size, b: Size) -> Size { pairs_among(max(a, b)) + min(a, b) }

pub fn pairs_among(species: Size) -> Size { species * (species + 1) / 2 }

// Counts only what K needs, for `species` of the species from `first` on, which it numbers from 0.
// Two species' centers are pooled. The cells are by the pair's number and then by distance, and
// each has how many more pairs there are than at the distance before.
pub fn count_pooled<L: AnyLabel + Plain>(
  layout: Layout,
  labels: [L],
  first: Size,
  species: Size,
) -> Totals {
  (counter, distances) = (Counter.new(layout, labels, first, species), layout.radii.size)
  var tally = Tally.new(species, distances, u32.max_value())
  var totals = Totals.new(pairs_among(species) * distances)
  for a in 0..species {
    counter.count_around(a, edit tally)
    Found { stride, outward, inward } = tally.found
    for b in 0..species {
      cell = pair_number(a, b) * distances
      var before = 0
      for k in 0..distances {
        pooled = outward[k * stride + b] + inward[k * stride + b]
        totals.add(cell + k, pooled - replace(edit before, pooled))
      }
    }
  }

  totals
}

// Which stem of a pair is its center: the one that looked, the one that it found, or each in turn.
type Direction = outward | inward | mutual

// The stems of one forest that are to be counted.
type Counter {
  inner: Selection,
  rim: Selection,
  inner_centers: Groups,  // By species.
  rim_centers: Groups,    // By species, and then by reach.
}

fn Counter.new<L: AnyLabel + Plain>(
  layout: Layout,
  labels: [L],
  first: Size,
  species: Size,
) -> Counter {
  inner = select(layout.grid, layout.inner, labels, first, species)
  rim = select(layout.grid, layout.rim, labels, first, species)
  distances = layout.radii.size
  inner_centers = Groups.new(inner.tags().size, species, slot => inner.tags()[slot])
  rim_centers = Groups.new(rim.tags().size, species * distances, slot => {
    rim.tags()[slot] * distances + layout.rim_reaches[rim.positions[slot]]
  })

  Counter { inner, rim, inner_centers, rim_centers }
}

// Selects `species` of the species from `first` on, and tags them from 0.
fn select<L: AnyLabel + Plain>(
  grid: Grid,
  strips: Strips,
  labels: [L],
  first: Size,
  species: Size,
) -> Selection {
  require species <= u16.max_value()

  var positions = List<u32>(), tags = List<u16>()
  var kept_positions = [u32(0); 256], kept_tags = [u16(0); 256]
  for start in 0..strips.stems.size by 255 {
    // A stem that's left out is overwritten by the next, since a branch would be hard to predict.
    var kept: u8 = 0
    for at, stem in strips.stems[start..].first_items(255) {
      tag = Int(labels[stem].number()) - first
      (kept_positions[kept], kept_tags[kept]) = (u32(start + at), u16.wrap(tag))
      kept += u8((tag >= 0) & (tag < species))
    }

    positions.extend(kept_positions[..kept])
    tags.extend(kept_tags[..kept])
  }

  Selection.new(grid, strips, positions, tags)
}

// Slots, in the order of their keys.
type Groups { slots: List<u32>, starts: List<u32> }

inline fn Groups.new(size: Size, keys: Size, key_of: fn(Size) -> Int) -> Groups {
  var slots = List.filled(size, u32(0)), starts = List.filled(keys + 1, u32(0))
  for slot in 0..size { starts[key_of(slot)] += 1 }
  for key in 1..=keys { starts[key] += starts[key - 1] }
  for slot in reverse 0..size {
    edit start = starts[key_of(slot)]
    start -= 1
    slots[start] = u32(slot)
  }

  Groups { slots, starts }
}

fn Groups.get(self, first: Size, keys: Size = 1) -> [u32] {
  @slots[@starts[first]..@starts[first + keys]]
}

fn Counter.count_around(self, species: Size, edit tally: Tally) {
  distances = tally.distances
  tally.found.outward.fill(0)
  tally.found.inward.fill(0)

  // Two inner stems count each other at the same distances, so only the earlier one looks.
  forward = Search { from: @inner, among: @inner, circle: distances - 1, is_forward: true }
  tally.add(forward, @inner_centers.get(species), :mutual)
  tally.settle(distances, :mutual)

  from_rim = Search { from: @rim, among: @inner, circle: distances - 1 }
  tally.add(from_rim, @rim_centers.get(species * distances, distances), :inward)
  tally.settle(distances, :inward)

  // The centers of a circle are those of the next larger one and maybe a few more. So the tally is
  // kept, and is added to a run of circles each time that it's about to change.
  var end = distances - 1
  for circle in reverse 0..distances - 1 {
    first = species * distances + circle + 1

    // Each center will find itself.
    selves = @rim_centers.get(first, distances - circle - 1).size
    tally.found.outward[circle * tally.found.stride + species] -= selves

    more = @rim_centers.get(first)
    if more.is_empty() { continue }

    add_circles(tally.rings, tally.found.stride, circle + 1, end, edit tally.found.outward)
    end = circle + 1
    tally.add(Search { from: @rim, among: @inner, circle }, more, :outward)
    tally.add(Search { from: @rim, among: @rim, circle }, more, :outward)
  }

  tally.settle(end, :outward)
}

// One species' pairs in the making.
type Tally {
  distances: Size,
  finds: Finds,
  rings: List<u32>,  // Pairs go here first, which takes just one addition for each.
  unsettled: Size = 0,
  capacity: Size,
  found: Found,
}

fn Tally.new(species: Size, distances: Size, capacity: u32) -> Tally {
  stride = species.round_up(lanes)
  zeros = List.filled(distances * stride, 0)
  Tally {
    distances,
    finds: Finds.new(u32(stride)),
    rings: List.filled((distances + 1) * stride, u32(0)),
    capacity,
    found: Found { stride, outward: zeros, inward: zeros },
  }
}

fn Tally.add(edit self, search: Search, centers: [u32], direction: Direction) {
  for some_centers in centers.chunks(centers_at_once) {
    @finds.search(search, some_centers)
    found = @finds.cells().size
    for first in 0..found by @capacity {
      size = min(found - first, @capacity)
      if @unsettled + size > @capacity { @settle(search.circle + 1, direction) }
      add_cells(@finds.cells()[first..first + size], edit @rings)
      @unsettled += size
    }
  }
}

// Nothing wraps, since the counter settles a tally before it can fill.
simd fn add_cells(cells: [u32], edit tally: [u32]) {
  whole = cells.size - cells.size % 8
  for first in 0..whole by 8 {
    eight = cells[first..first + 8]
    for lane in 0..8 { tally[eight[lane]] +%= 1 }
  }

  for cell in cells[whole..] { tally[cell] +%= 1 }
}

// Empties the tally into the counts of the first `reach` circles.
fn Tally.settle(edit self, reach: Size, direction: Direction) {
  if direction != :inward {
    add_circles(@rings, @found.stride, 0, reach, edit @found.outward)
  }

  if direction != :outward {
    add_circles(@rings, @found.stride, 0, reach, edit @found.inward)
  }

  @rings.fill(0)
  @unsettled = 0
}

// Adds to the circles from `first` up to `end`. Each holds its own ring and all the smaller ones.
simd fn add_circles(tally: [u32], stride: Size, first: Size, end: Size, edit circles: [Int]) {
  for column in 0..stride by lanes {
    var within = [u32(0); lanes]
    for k in 0..end {
      at = k * stride + column
      ring = tally[at..at + lanes]
      for lane in 0..lanes { within[lane] +%= ring[lane] }
      if k < first { continue }

      edit circle = circles[at..at + lanes]
      for lane in 0..lanes { circle[lane] += within[lane] }
    }
  }
}
