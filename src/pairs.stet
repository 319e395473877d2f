// Counts one forest's pairs of stems by species and distance. A forest is one labeling of the
// stems: the real one, or a shuffle.
//
// Centers are taken a species at a time, so that the tally of their neighbors stays in the cache.
part proofs/tally

import parallel
import ./census { AnyLabel, Label }
import ./packed { Totals }
import ./plot { Plot, Point, Radii }
import ./tiles { Finds, Grid, Search, Selection, Strips, cells_within }

// This many centers' neighbors are found before any is tallied.
const centers_at_once = 16

const lanes = 16

// Where the stems are, which all forests share.
pub type Layout {
  pub readonly plot: Plot,
  pub readonly points: List<Point>,
  pub readonly radii: Radii,
  pub readonly grid: Grid,
  inner: Strips,            // These stems serve as centers for every circle.
  rim: Strips,              // These are too near an edge for that.
  rim_reaches: List<Size>,  // For each stem of the rim, how many circles it's a center for.
}

pub fn Layout.new(plot: Plot, points: [Point], radii: Radii) -> Layout {
  var inner = List<u32>(), outer = List<u32>()
  for stem, point in points {
    if plot.reach(point, radii) == radii.size {
      inner.push(u32(stem))
    } else {
      outer.push(u32(stem))
    }
  }

  // Most searches leave out the common species.
  grid = Grid.new(plot, radii, points.size / 3)
  rim = Strips.new(grid, points, outer)
  rim_reaches = rim.stems.map(stem => plot.reach(points[stem], radii))
  Layout { plot, points, radii, inner: Strips.new(grid, points, inner), grid, rim, rim_reaches }
}

// One forest's counts. `k` is always a position in the radii.
pub type Counts {
  distances: Size,
  all_centers: List<Int>,  // By species, and then by distance.
  found: List<Found>,      // By species.
}

// The pairs that one species' stems found, by distance and the other stem's species. A pair is
// outward if the stem that looked is its center, and inward if the other one is.
data Found { stride: Size, outward: List<Int>, inward: List<Int> }

// Returns how many stems of a species have their circle wholly inside the plot.
pub fn Counts.centers(self, species: Size, k: Size) -> Int {
  @all_centers[species * @distances + k]
}

// Returns how many stems of `neighbor` are in those circles, over all the centers of `center`.
pub fn Counts.pairs(self, center: Size, neighbor: Size, k: Size) -> Int {
  row = k * @found[center].stride
  @found[center].outward[row + neighbor] + @found[neighbor].inward[row + center]
}

// A forest has a label below `species` for each of the layout's stems. `capacity` is how many pairs
// a 32-bit tally may take, which only tests lower.
pub fn count(
  layout: Layout,
  labels: [Label],
  species: Size,
  capacity: u32 = u32.max_value(),
) -> Counts {
  require labels.size == layout.points.size, labels.all(label => label < species)

  (counter, distances) = (Counter.new(layout, labels, 0, species), layout.radii.size)
  found = parallel.filled_by(species, center => {
    var tally = Tally.new(species, distances, capacity)
    counter.count_around(center, edit tally)
    take tally.found
  })

  Counts { distances, all_centers: count_centers(layout, labels, stems_of(labels, species)), found }
}

// Returns how many stems each of the first species has.
pub fn stems_of(labels: [Label], species: Size) -> List<Int> {
  var stems = List.filled(species, 0)
  for label in labels {
    if label < species { stems[label] += 1 }
  }

  stems
}

// Returns the centers of each species that `stems` lists, and then of each distance.
pub fn count_centers<L: AnyLabel + Plain>(layout: Layout, labels: [L], stems: [Int]) -> List<Int> {
  distances = layout.radii.size
  var centers = List.filled(stems.size * distances, 0)
  for at, stem in layout.rim.stems {
    label = Int(labels[stem].number())
    if label < stems.size { centers[label * distances + layout.rim_reaches[at]] -= 1 }
  }

  for species, all in stems {
    edit own = centers.chunk(species, distances)
    own[0] += all
    for k in 1..distances { own[k] += own[k - 1] }
  }

  centers
}

// Numbers the pairs of species, either way around, by their later species and then their earlier.
pub fn pair_number(a: Size, b: Size) -> Size { pairs_among(max(a, b)) + min(a, b) }

pub fn pairs_among(species: Size) -> Size { species * (species + 1) / 2 }

// Counts only what K needs, for `species` of the species from `first` on, which it numbers from 0.
// Two species' centers are pooled. The cells are by the pair's number and then by distance, and
// each has how many more pairs there are than at the distance before.
pub fn count_pooled<L: AnyLabel + Plain>(
  layout: Layout,
  labels: [L],
  first: Size,
  species: Size,
) -> Totals {
  (counter, distances) = (Counter.new(layout, labels, first, species), layout.radii.size)
  var tally = Tally.new(species, distances, u32.max_value())
  var totals = Totals.new(pairs_among(species) * distances)
  for a in 0..species {
    counter.count_around(a, edit tally)
    Found { stride, outward, inward } = tally.found
    for b in 0..species {
      cell = pair_number(a, b) * distances
      var before = 0
      for k in 0..distances {
        pooled = outward[k * stride + b] + inward[k * stride + b]
        totals.add(cell + k, pooled - replace(edit before, pooled))
      }
    }
  }

  totals
}

// Which stem of a pair is its center: the one that looked, the one that it found, or each in turn.
type Direction = outward | inward | mutual

// The stems of one forest that are to be counted.
type Counter {
  inner: Selection,
  rim: Selection,
  inner_centers: Groups,  // By species.
  rim_centers: Groups,    // By species, and then by reach.
}

fn Counter.new<L: AnyLabel + Plain>(
  layout: Layout,
  labels: [L],
  first: Size,
  species: Size,
) -> Counter {
  inner = select(layout.grid, layout.inner, labels, first, species)
  rim = select(layout.grid, layout.rim, labels, first, species)
  distances = layout.radii.size
  inner_centers = Groups.new(inner.tags().map(tag => Int(tag)), species)
  rim_keys = List.filled_by(rim.tags().size, slot => {
    Int(rim.tags()[slot]) * distances + layout.rim_reaches[rim.positions[slot]]
  })

  rim_centers = Groups.new(rim_keys, species * distances)
  Counter { inner, rim, inner_centers, rim_centers }
}

// Selects `species` of the species from `first` on, and tags them from 0.
fn select<L: AnyLabel + Plain>(
  grid: Grid,
  strips: Strips,
  labels: [L],
  first: Size,
  species: Size,
) -> Selection {
  require species <= u16.max_value()

  var positions = List<u32>(), tags = List<u16>()
  var kept_positions = [u32(0); 256], kept_tags = [u16(0); 256]
  for start in 0..strips.stems.size by 255 {
    // A stem that's left out is overwritten by the next, since a branch would be hard to predict.
    var kept: u8 = 0
    for at, stem in strips.stems[start..].first_items(255) {
      tag = Int(labels[stem].number()) - first
      (kept_positions[kept], kept_tags[kept]) = (u32(start + at), u16.wrap(tag))
      kept += u8((tag >= 0) & (tag < species))
    }

    positions.extend(kept_positions[..kept])
    tags.extend(kept_tags[..kept])
  }

  Selection.new(grid, strips, positions, tags)
}

// Slots, in the order of their keys.
type Groups { slots: List<u32>, starts: List<u32>, keys: ProofOnly<List<Int>> }
  claim @slots.size == @keys.size
  claim every key, start in @starts { start == keys_below(@keys, key) }
  claim every slot in 0..@keys.size {
    @slots.get(place_of(@keys, slot)) is some(held) and held == slot
  }

// Each key is below `limit`.
fn Groups.new(keys: [Int], limit: Size) -> Groups {
  claim result.keys == keys

  var slots = List.filled(keys.size, u32(0)), starts = List.filled(limit + 1, u32(0))
  for slot, key in keys {
    invariant starts.size == limit + 1 and every each in keys[..slot] { 0 <= each <= limit }
    invariant every each, count in starts { count == keys[..slot].count(other => other == each) }

    starts[key] += 1
  }

  proof one_more_key(keys, 0)
  prove keys_below(keys, 0) == 0
  for key in 1..limit + 1 {
    invariant starts.size == limit + 1
    invariant every each in 0..key { starts[each] == keys_below(keys, each + 1) }
    invariant every each in key..limit + 1 { starts[each] == keys.count(other => other == each) }

    proof one_more_key(keys, key)
    starts[key] += starts[key - 1]
  }

  prove every key in 0..limit + 1 {
    starts[key] == keys_below(keys, key) + keys.count(other => other == key)
  } by {
    one_more_key(keys, key)
  }

  for slot in reverse 0..keys.size {
    invariant slots.size == keys.size
    invariant every key, start in starts {
      start == keys_below(keys, key) + keys[..slot].count(other => other == key)
    }

    invariant every later in slot..keys.size {
      slots.get(place_of(keys, later)) is some(held) and held == later
    }

    edit start = starts[keys[slot]]
    start -= 1
    prove start == place_of(keys, slot) by { unfold place_of(keys, slot) }
    prove every later in slot + 1..keys.size { place_of(keys, later) != place_of(keys, slot) } by {
      places_differ(keys, slot, later)
    }

    slots[start] = u32(slot)
  }

  Groups { slots, starts, keys: proof_only(keys) }
}

fn Groups.get(self, first: Size, keys: Size = 1) -> [u32] {
  claim result.map(slot => Int(slot)) == slots_with(@keys, first, first + keys)

  proof groups_are_runs(self, first, first + keys)
  @slots[@starts[first]..@starts[first + keys]]
}

fn Counter.count_around(self, species: Size, edit tally: Tally) {
  distances = tally.distances
  tally.clear()

  // Two inner stems count each other at the same distances, so only the earlier one looks.
  forward = Search { from: @inner, among: @inner, circle: distances - 1, is_forward: true }
  tally.add(forward, @inner_centers.get(species), :mutual)
  tally.settle(distances, :mutual)

  from_rim = Search { from: @rim, among: @inner, circle: distances - 1 }
  tally.add(from_rim, @rim_centers.get(species * distances, distances), :inward)
  tally.settle(distances, :inward)

  // The centers of a circle are those of the next larger one and maybe a few more. So the tally is
  // kept, and is added to a run of circles each time that it's about to change.
  var end = distances - 1
  for circle in reverse 0..distances - 1 {
    first = species * distances + circle + 1

    // Each center will find itself.
    selves = @rim_centers.get(first, distances - circle - 1).size
    tally.take_away(circle, species, selves)

    more = @rim_centers.get(first)
    if more.is_empty() { continue }

    tally.copy_outward(circle + 1, end)
    end = circle + 1
    tally.add(Search { from: @rim, among: @inner, circle }, more, :outward)
    tally.add(Search { from: @rim, among: @rim, circle }, more, :outward)
  }

  tally.settle(end, :outward)
}

// One species' pairs in the making.
type Tally {
  distances: Size,
  finds: Finds,
  rings: List<u32>,  // Pairs go here first, which takes just one addition for each.
  held: ProofOnly<List<u32>> = proof_only([]),  // The cell of each pair that's in the rings.
  unsettled: Size = 0,
  capacity: u32,
  found: Found,
}
  claim @finds.stride == @found.stride, @found.stride % lanes == 0
  claim @found.outward.size == @distances * @found.stride, @found.inward.size == @found.outward.size
  // No ring wraps.
  claim @held.size == @unsettled, @unsettled <= @capacity, are_tallied(@held, @rings)

fn Tally.new(species: Size, distances: Size, capacity: u32) -> Tally {
  claim result.distances == distances, result.found.stride >= species, result.unsettled == 0

  stride = species.round_up(lanes)
  zeros = List.filled(distances * stride, 0)
  Tally {
    distances,
    finds: Finds.new(u32(stride)),
    rings: List.filled((distances + 1) * stride, u32(0)),
    capacity,
    found: Found { stride, outward: zeros, inward: zeros },
  }
}

fn Tally.clear(edit self) {
  claim @is_like(old self), @held == old @held
  claim every at in 0..@size() { @found.outward[at] == 0 and @found.inward[at] == 0 }

  @found.outward.fill(0)
  @found.inward.fill(0)
}

fn Tally.take_away(edit self, k: Size, species: Size, pairs: Size) {
  proved require species < @found.stride
  claim @is_like(old self), @held == old @held, @found.inward == old @found.inward
  claim every at in 0..@size() {
    @found.outward[at]
      == (old @found.outward)[at] - if @circle(at) == k and @tag(at) == species { pairs } else { 0 }
  }

  prove every at in 0..@size() {
    (at == k * @found.stride + species) == (@circle(at) == k and @tag(at) == species)
  } by {
    tiles.cell_has_parts(k, species, @found.stride)
  }

  @found.outward[k * @found.stride + species] -= pairs
}

fn Tally.add(edit self, search: Search, centers: [u32], direction: Direction) {
  proved require search.suits(@found.stride)
  claim @is_like(old self)
  claim every at in 0..@size() {
    @has_gained(
      old self,
      at,
      search.circle,
      direction,
      centers.sum(center => search.neighbors(center, @circle(at), @tag(at))),
    )
  }

  var first: Size = 0
  while first < centers.size {
    invariant first <= centers.size and @is_like(old self)
    invariant every at in 0..@size() {
      @has_gained(
        old self,
        at,
        search.circle,
        direction,
        centers[..first].sum(center => search.neighbors(center, @circle(at), @tag(at))),
      )
    }

    end = min(first + centers_at_once, centers.size)
    spec before = self
    @finds.search(search, centers[first..end])
    prove every at in 0..@size() {
      if @circle(at) <= search.circle {
        cells_within(@finds.cells(), @found.stride, @circle(at), @tag(at))
          == centers[first..end].sum(center => search.neighbors(center, @circle(at), @tag(at)))
      }
    }

    @add_finds(search.circle, direction)
    prove every at in 0..@size() {
      centers[..end].sum(center => search.neighbors(center, @circle(at), @tag(at)))
        == centers[..first].sum(center => search.neighbors(center, @circle(at), @tag(at)))
          + centers[first..end].sum(center => search.neighbors(center, @circle(at), @tag(at)))
    }

    first = end
  }
}

// Adds what the last search found, and settles the tally whenever it would overflow.
fn Tally.add_finds(edit self, circle: Size, direction: Direction) {
  spec cells = (old @finds).cells()
  claim @is_like(old self)
  claim every at in 0..@size() {
    @has_gained(
      old self,
      at,
      circle,
      direction,
      cells_within(cells, @found.stride, @circle(at), @tag(at)),
    )
  }

  found = @finds.cells().size
  var first: Size = 0
  while first < found {
    invariant first <= found and @is_like(old self) and identical(@finds, old @finds)
    invariant every at in 0..@size() {
      @has_gained(
        old self,
        at,
        circle,
        direction,
        cells_within(cells[..first], @found.stride, @circle(at), @tag(at)),
      )
    }

    size = min(found - first, Int(@capacity))
    if @unsettled + size > @capacity { @settle(circle + 1, direction) }
    add_cells(@finds.cells()[first..first + size], @held, edit @rings)
    @held = proof_only(@held + cells[first..first + size])
    @unsettled += size
    prove cells[..first + size] == cells[..first] + cells[first..first + size]
    first += size
  }
}

simd fn add_cells(cells: [u32], held: ProofOnly<List<u32>>, edit tally: [u32]) {
  proved require are_tallied(held, tally), held.size + cells.size <= u32.max_value()
  claim are_tallied(held + cells, tally)

  for group in 0..cells.size / 8 {
    invariant are_tallied(held + cells[..8 * group], tally)

    eight = cells[8 * group..8 * group + 8]
    for lane in 0..8 {
      invariant are_tallied(held + cells[..8 * group + lane], tally)

      proof cell_is_tallied(held, cells, 8 * group + lane, tally)
      tally[eight[lane]] +%= 1
    }
  }

  for at in cells.size / 8 * 8..cells.size {
    invariant are_tallied(held + cells[..at], tally)

    proof cell_is_tallied(held, cells, at, tally)
    tally[cells[at]] +%= 1
  }
}

// Adds the tally to the outward counts of the circles from `first` up to `end`, and keeps it.
fn Tally.copy_outward(edit self, first: Size, end: Size) {
  claim @is_like(old self), @held == old @held, @found.inward == old @found.inward
  claim every at in 0..@size() {
    @found.outward[at]
      == (old @found.outward)[at] + if first <= @circle(at) < end { @pending(at) } else { 0 }
  }

  add_circles(@rings, @held, @found.stride, first, end, edit @found.outward)
}

// Empties the tally into the counts of the first `reach` circles.
fn Tally.settle(edit self, reach: Size, direction: Direction) {
  claim @is_like(old self), @unsettled == 0, identical(@finds, old @finds)
  claim every at in 0..@size() {
    @pending(at) == 0 and @has_gained(old self, at, reach - 1, direction, 0)
  }

  if direction != :inward {
    add_circles(@rings, @held, @found.stride, 0, reach, edit @found.outward)
  }

  if direction != :outward {
    add_circles(@rings, @held, @found.stride, 0, reach, edit @found.inward)
  }

  @rings.fill(0)
  @held = proof_only([])
  @unsettled = 0
}

// Adds to the circles from `first` up to `end`. Each holds its own ring and all the smaller ones.
simd fn add_circles(
  tally: [u32],
  held: ProofOnly<List<u32>>,
  stride: Size,
  first: Size,
  end: Size,
  edit circles: [Int],
) {
  proved require are_tallied(held, tally), held.size <= u32.max_value(), stride % lanes == 0
  claim every at, count in circles {
    stride == 0
      or count
        == (old circles)[at]
          + if first <= at / stride < end {
            cells_within(held, stride, at / stride, at % stride)
          } else {
            0
          }
  }

  for group in 0..stride / lanes {
    invariant are_added(old circles, circles, held, stride, first, end, group * lanes, 0)

    column = group * lanes
    var within = [u32(0); lanes]
    for k in 0..end {
      invariant every lane in 0..lanes {
        within[lane] == cells_within(held, stride, k - 1, column + lane)
      }

      invariant are_added(old circles, circles, held, stride, first, end, column, k)

      at = k * stride + column
      ring = tally[at..at + lanes]
      spec (smaller, before) = (within, circles)
      for lane in 0..lanes { within[lane] +%= ring[lane] }
      prove every lane in 0..lanes {
        within[lane] == cells_within(held, stride, k, column + lane)
      } by {
        circle_holds_its_ring(held, tally, stride, k, column + lane)
      }

      if k >= first {
        edit circle = circles[at..at + lanes]
        for lane in 0..lanes { circle[lane] += within[lane] }
      }

      proof row_is_added(old circles, before, circles, held, stride, first, end, column, k, within)
    }
  }
}
