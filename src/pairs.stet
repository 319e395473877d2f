// Counts one forest's pairs of stems by species and distance. A forest is a layout of stems and a
// label for each. Shuffles share the real layout, and each scatter or shift has its own.
//
// Centers are taken a species at a time, so that the tally of their neighbors stays in the cache.
part proofs/pairs, proofs/tally

import parallel
import ./census { Label }
import ./model { Forest, Tree, in_circle, is_near }
import ./packed { Totals }
import ./plot { Plot, Point, Radii, holds_circle, is_reach }
import ./tiles { Finds, Grid, Search, Selection, Strips, cells_within }

// This many centers' neighbors are found before any is tallied.
const centers_at_once = 16

const lanes = 16

// `select` counts the stems that it keeps in a u8, so it looks at only this many at a time. Its
// buffers have one more slot, so that any u8 can index them without a bounds check.
const stems_at_once = 255
const buffer_size = stems_at_once + 1

// A label of any width. The shuffles' labels take much of the memory, so they're kept narrow.
pub trait AnyLabel { number(self) -> u32 }

u8 is AnyLabel {
  fn number(self) -> u32 { self }
}

u16 is AnyLabel {
  fn number(self) -> u32 { self }
}

u32 is AnyLabel {
  fn number(self) -> u32 { self }
}

// Where the stems are, whatever their labels.
pub type Layout {
  pub readonly plot: Plot,
  pub readonly points: List<Point>,
  pub readonly radii: Radii,
  pub readonly grid: Grid,
  inner: Strips,            // These stems serve as centers for every circle.
  rim: Strips,              // These are too near an edge for that.
  rim_reaches: List<Size>,  // For each stem of the rim, how many circles it's a center for.
}
  claim @grid.plot == @plot, @grid.radii == @radii, @grid.covers(@points)
  claim every point in @points { @plot.holds(point) }
  claim @inner.are_cut_by(@grid),
    @inner.are_from(@points),
    @rim.are_cut_by(@grid),
    @rim.are_from(@points)
  claim is_permutation(
    (@inner.stems + @rim.stems).map(stem => Int(stem)),
    range_list(0, @points.size),
  )
  claim every point in @inner.points { is_reach(@plot, point, @radii, @radii.size) }
  claim @rim_reaches.size == @rim.points.size
  claim every at, reach in @rim_reaches {
    reach < @radii.size and is_reach(@plot, @rim.points[at], @radii, reach)
  }

pub fn Layout.new(plot: Plot, points: [Point], radii: Radii) -> Layout {
  proved require every point in points { plot.holds(point) }
  claim result.plot == plot, result.points == points, result.radii == radii

  var inside = List<u32>(), outer = List<u32>()
  for stem, point in points {
    invariant every each in inside {
      each < points.size and is_reach(plot, points[each], radii, radii.size)
    }

    invariant every each in outer {
      each < points.size and not holds_circle(plot, points[each], radii[radii.size - 1])
    }

    proof stem_joins_one(inside, outer, stem)
    if plot.reach(point, radii) == radii.size {
      inside.push(u32(stem))
    } else {
      outer.push(u32(stem))
    }
  }

  // The grid's size affects only the speed. A third of the stems suits the shuffles, whose searches
  // mostly leave out the common species. Scatters and shifts search all of their stems, but get a
  // grid of that size too.
  grid = Grid.new(plot, points, radii, points.size / 3)
  (inner, rim) = (Strips.new(grid, points, inside), Strips.new(grid, points, outer))
  rim_reaches = rim.points.map(point => plot.reach(point, radii))
  proof parts_may_be_sorted(inside, outer, inner.stems, rim.stems, points.size)
  prove every stem in rim.stems { not holds_circle(plot, points[stem], radii[radii.size - 1]) }
  Layout { plot, points, radii, inner, grid, rim, rim_reaches }
}

// The forest that has these labels on the layout's stems.
pub spec fn Layout.forest(self, labels: [Int]) -> Forest {
  Forest { plot: @plot, trees: range_list(0, @points.size).map(stem => @tree(labels, stem)) }
}

pub spec fn Layout.tree(self, labels: [Int], stem: Int) -> Tree {
  Tree { point: @points.get(stem) else Point { x: 0, y: 0 }, label: labels.get(stem) else -1 }
}

pub spec fn numbers<L: AnyLabel + Plain>(labels: [L]) -> List<Int> {
  labels.map(label => Int(label.number()))
}

// One forest's counts. `k` is always a position in the radii.
pub type Counts {
  distances: Size,
  all_centers: List<Int>,  // By species, and then by distance.
  found: List<Found>,      // By species.
}

// The pairs that one species' stems found, by distance and the other stem's species. A pair is
// outward if the stem that looked is its center, and inward if the other one is.
data Found { stride: Size, outward: List<Int>, inward: List<Int> }

// Returns how many stems of a species have their circle wholly inside the plot.
pub fn Counts.centers(self, species: Size, k: Size) -> Int {
  claim result == @centers_at(species, k)

  @all_centers[species * @distances + k]
}

// Returns how many stems of `neighbor` are in those circles, over all the centers of `center`.
pub fn Counts.pairs(self, center: Size, neighbor: Size, k: Size) -> Int {
  claim result == @pairs_at(center, neighbor, k)

  row = k * @found[center].stride
  @found[center].outward[row + neighbor] + @found[neighbor].inward[row + center]
}

// What those two return, or none where they would panic.
pub spec fn Counts.centers_at(self, species: Int, k: Int) -> Int? {
  @all_centers.get(species * @distances + k)
}

pub spec fn Counts.pairs_at(self, center: Int, neighbor: Int, k: Int) -> Int? {
  (own, other) = (try @found.get(center), try @found.get(neighbor))
  (outward, inward) =
    (try own.outward.get(k * own.stride + neighbor), try other.inward.get(k * own.stride + center))
  outward + inward
}

// A forest has a label below `species` for each of the layout's stems. `capacity` is how many pairs
// a 32-bit tally may take, which only tests lower.
pub fn count(
  layout: Layout,
  labels: [Label],
  species: Size,
  capacity: u32 = u32.max_value(),
) -> Counts {
  require labels.size == layout.points.size, labels.all(label => label < species)

  // The counts are exactly what measuring every pair of trees would give.
  spec forest = layout.forest(numbers(labels))
  claim every k, radius in layout.radii {
    every a in 0..species {
      result.centers_at(a, k) == forest.centers(a, radius)
        and every b in 0..species { result.pairs_at(a, b, k) == forest.pairs(a, b, radius) }
    }
  }

  (counter, distances) = (Counter.new(layout, labels, 0, species), layout.radii.size)
  found = parallel.filled_by(
    species,
    center => counter.found_around(center, species, distances, capacity),
  )
  prove every k, radius in layout.radii {
    every a in 0..species {
      every b in 0..species {
        counter.outward(a, b, k) + counter.inward(b, a, k) == forest.pairs(a, b, radius)
      }
    }
  } by {
    counter_finds_the_pairs(counter, layout, numbers(labels), 0, species, a, b, k)
  }

  Counts { distances, all_centers: count_centers(layout, labels, stems_of(labels, species)), found }
}

// Returns how many stems each of the first species has.
pub fn stems_of(labels: [Label], species: Size) -> List<Int> {
  claim result.size == species, are_stems(result, numbers(labels))

  var stems = List.filled(species, 0)
  for label in labels {
    if label < species { stems[label] += 1 }
  }

  stems
}

pub spec fn are_stems(stems: [Int], labels: [Int]) -> Bool {
  every species, count in stems { count == labels.count(label => label == species) }
}

// Returns the centers of each species that `stems` lists, and then of each distance.
pub fn count_centers<L: AnyLabel + Plain>(layout: Layout, labels: [L], stems: [Int]) -> List<Int> {
  proved require labels.size == layout.points.size, are_stems(stems, numbers(labels))
  claim result.size == stems.size * layout.radii.size
  claim every species in 0..stems.size {
    every k, radius in layout.radii {
      result.get(species * layout.radii.size + k)
        == layout.forest(numbers(labels)).centers(species, radius)
    }
  }

  distances = layout.radii.size
  spec all = numbers(labels)
  var centers = List.filled(stems.size * distances, 0)
  for at, stem in layout.rim.stems {
    invariant every cell, count in centers {
      count == -layout.rim_stems(all, at, cell / distances, cell % distances, cell % distances)
    }

    label = Int(labels[stem].number())

    if label < stems.size { centers[label * distances + layout.rim_reaches[at]] -= 1 }
  }

  spec rim = layout.rim.stems.size
  for cell in 0..centers.size {
    invariant every each in cell..centers.size {
      centers[each]
        == -layout.rim_stems(all, rim, each / distances, each % distances, each % distances)
    }

    invariant every each in 0..cell {
      centers[each]
        == (stems.get(each / distances) else 0)
          - layout.rim_stems(all, rim, each / distances, 0, each % distances)
    }

    proof if cell % distances > 0 {
      tiles.cell_has_parts(cell / distances, cell % distances - 1, distances)
    }

    centers[cell] += if cell % distances == 0 { stems[cell / distances] } else { centers[cell - 1] }
  }

  prove every species in 0..stems.size {
    every k, radius in layout.radii {
      centers.get(species * distances + k) == layout.forest(all).centers(species, radius)
    }
  } by {
    tiles.cell_has_parts(species, k, distances)
    only_the_rim_loses_centers(layout, all, species, k)
  }

  centers
}

// Numbers the pairs of species, either way around, by their later species and then their earlier.
pub fn pair_number(a: Size, b: Size) -> Size { pairs_among(max(a, b)) + min(a, b) }

pub fn pairs_among(species: Size) -> Size { species * (species + 1) / 2 }

// Counts only what K needs, for `species` of the species from `first` on, which it numbers from 0.
// Two species' centers are pooled. The cells are by the pair's number and then by distance, and
// each has how many more pairs there are than at the distance before.
pub fn count_pooled<L: AnyLabel + Plain>(
  layout: Layout,
  labels: [L],
  first: Size,
  species: Size,
) -> Totals {
  require labels.size == layout.points.size
  spec size = layout.radii.size
  claim result.size() == pairs_among(species) * size
  claim every b in 0..species {
    every a in 0..b + 1 {
      every k in 0..size {
        result.at(pair_cell(a, b, size, k))
          == layout.growth(numbers(labels), first + a, first + b, k)
      }
    }
  }

  (counter, distances) = (Counter.new(layout, labels, first, species), layout.radii.size)
  var tally = Tally.new(species, distances, u32.max_value())
  var totals = Totals.new(pairs_among(species) * distances)
  prove every b in 0..species {
    every a in 0..b + 1 {
      every k in 0..size { totals.at(pair_cell(a, b, size, k)) == 0 }
    }
  } by {
    pair_cell_is_listed(a, b, species, size, k)
  }

  for a in 0..species {
    counter.count_around(a, edit tally)
    pool(tally.found, proof_only(counter), a, species, distances, edit totals)
  }

  prove every b in 0..species {
    every a in 0..b + 1 {
      every k in 0..size {
        totals.at(pair_cell(a, b, size, k))
          == layout.growth(numbers(labels), first + a, first + b, k)
      }
    }
  } by {
    turns_make_the_growth(counter, layout, numbers(labels), first, species, totals, a, b, k)
  }

  totals
}

// How many more pairs K has at a distance than at the one before.
pub spec fn Layout.growth(self, labels: [Int], a: Int, b: Int, k: Int) -> Int {
  @pooled(labels, a, b, k) - @pooled(labels, a, b, k - 1)
}

pub spec fn Layout.pooled(self, labels: [Int], a: Int, b: Int, k: Int) -> Int {
  if @radii.get(k) is some(radius) { @forest(labels).pooled(a, b, radius) } else { 0 }
}

pub spec fn pair_cell(a: Int, b: Int, distances: Int, k: Int) -> Int {
  opaque
  (max(a, b) * (max(a, b) + 1) / 2 + min(a, b)) * distances + k
}

// Adds what species `a` found to its pairs' totals.
fn pool(
  found: Found,
  counter: ProofOnly<Counter>,
  a: Size,
  species: Size,
  distances: Size,
  edit totals: Totals,
) {
  proved require a < species, found.is_of(counter, a, species, distances)
  proved require totals.size() == pairs_among(species) * distances,
    counter.has_pooled(totals, species, distances, a, 0, 0)
  claim totals.size() == (old totals).size(),
    counter.has_pooled(totals, species, distances, a + 1, 0, 0)

  Found { stride, outward, inward } = found
  for b in 0..species {
    invariant totals.size() == (old totals).size()
      and counter.has_pooled(totals, species, distances, a, b, 0)

    cell = pair_number(a, b) * distances
    var before = 0
    for k in 0..distances {
      invariant totals.size() == (old totals).size()
        and counter.has_pooled(totals, species, distances, a, b, k)
      invariant before == counter.turn(a, b, k - 1)

      pooled = outward[k * stride + b] + inward[k * stride + b]
      spec earlier = totals
      totals.add(cell + k, pooled - replace(edit before, pooled))
      proof turn_is_pooled(counter, earlier, totals, species, distances, a, b, k)
    }
  }
}

// Which stem of a pair is its center: the one that looked, the one that it found, or each in turn.
type Direction = outward | inward | mutual

// The stems of one forest that are to be counted.
type Counter {
  inner: Selection,
  rim: Selection,
  inner_centers: Groups,          // By species.
  rim_centers: Groups,            // By species, and then by reach.
  reaches: ProofOnly<List<Int>>,  // Those of the rim's slots.
}
  claim identical(@inner.grid, @rim.grid)
  claim @inner_centers.keys == @inner.trees.map(tree => tree.label)
  claim @reaches.size == @rim.trees.size, @rim_centers.keys.size == @reaches.size
  claim every slot, reach in @reaches {
    reach < @distances()
      and is_reach(@rim.grid.plot, @rim.trees[slot].point, @rim.grid.radii, reach)
      and @rim_centers.keys[slot] == @rim.trees[slot].label * @distances() + reach
  }

fn Counter.new<L: AnyLabel + Plain>(
  layout: Layout,
  labels: [L],
  first: Size,
  species: Size,
) -> Counter {
  claim result.is_of(layout, numbers(labels), first, species),
    result.suits(species, layout.radii.size)

  inner = select(layout.grid, layout.inner, labels, first, species)
  rim = select(layout.grid, layout.rim, labels, first, species)
  distances = layout.radii.size
  inner_centers = Groups.new(inner.tags().map(tag => Int(tag)), species)
  rim_keys = List.filled_by(rim.tags().size, slot => {
    Int(rim.tags()[slot]) * distances + layout.rim_reaches[rim.positions[slot]]
  })

  rim_centers = Groups.new(rim_keys, species * distances)
  spec reaches = rim.positions.map(at => Int(layout.rim_reaches.get(at) else 0))
  Counter { inner, rim, inner_centers, rim_centers, reaches: proof_only(reaches) }
}

// Selects `species` of the species from `first` on, and tags them from 0.
fn select<L: AnyLabel + Plain>(
  grid: Grid,
  strips: Strips,
  labels: [L],
  first: Size,
  species: Size,
) -> Selection {
  require species <= u16.max_value()
  proved require strips.are_cut_by(grid), strips.points.size == strips.stems.size
  spec all = trees_in(strips, numbers(labels))
  claim identical(result.grid, grid), result.trees == chosen(all, first, species)
  claim every slot, tree in result.trees {
    0 <= tree.label < species and strips.points.get(result.positions[slot]) == tree.point
  }

  var positions = List<u32>(), tags = List<u16>()
  var kept_positions = [u32(0); buffer_size], kept_tags = [u16(0); buffer_size], start: Size = 0
  while start < strips.stems.size {
    invariant start <= all.size and are_chosen(all, first, species, start, positions, tags)

    // A stem that's left out is overwritten by the next, since a branch would be hard to predict.
    var kept: u8 = 0
    part = strips.stems[start..].first_items(stems_at_once)
    for at, stem in part {
      invariant are_chosen(
        all,
        first,
        species,
        start + at,
        positions + kept_positions[..kept],
        tags + kept_tags[..kept],
      )

      tag = Int(labels[stem].number()) - first
      spec (so_far, tags_so_far) = (positions + kept_positions[..kept], tags + kept_tags[..kept])
      (kept_positions[kept], kept_tags[kept]) = (u32(start + at), u16.wrap(tag))
      kept += u8((tag >= 0) & (tag < species))
      proof one_more_is_chosen(all, first, species, start + at, so_far, tags_so_far)
    }

    positions.extend(kept_positions[..kept])
    tags.extend(kept_tags[..kept])
    start += part.size
  }

  spec (all_positions, all_tags) = (positions, tags)
  selection = Selection.new(grid, strips, positions, tags)
  proof all_are_chosen(all, first, species, all_positions, all_tags, selection.trees)
  selection
}

// Slots, in the order of their keys.
type Groups { slots: List<u32>, starts: List<u32>, keys: ProofOnly<List<Int>> }
  claim @slots.size == @keys.size
  claim every key, start in @starts { start == keys_below(@keys, key) }
  claim every slot in 0..@keys.size {
    @slots.get(place_of(@keys, slot)) is some(held) and held == slot
  }

// Each key is below `limit`.
fn Groups.new(keys: [Int], limit: Size) -> Groups {
  claim result.keys == keys

  var slots = List.filled(keys.size, u32(0)), starts = List.filled(limit + 1, u32(0))
  for slot, key in keys {
    invariant starts.size == limit + 1 and every each in keys[..slot] { 0 <= each <= limit }
    invariant every each, count in starts { count == keys[..slot].count(other => other == each) }

    starts[key] += 1
  }

  for key in 1..limit + 1 {
    invariant every each in 0..key { starts[each] == keys_below(keys, each + 1) }
    invariant every each in key..limit + 1 { starts[each] == keys.count(other => other == each) }

    starts[key] += starts[key - 1]
  }

  for slot in reverse 0..keys.size {
    invariant every key, start in starts {
      start == keys_below(keys, key) + keys[..slot].count(other => other == key)
    }

    invariant every later in slot..keys.size {
      slots.get(place_of(keys, later)) is some(held) and held == later
    }

    edit start = starts[keys[slot]]
    start -= 1
    prove start == place_of(keys, slot)
    prove every later in slot + 1..keys.size { place_of(keys, later) != place_of(keys, slot) } by {
      places_differ(keys, slot, later)
    }

    slots[start] = u32(slot)
  }

  Groups { slots, starts, keys: proof_only(keys) }
}

fn Groups.get(self, first: Size, keys: Size = 1) -> [u32] {
  claim result.map(slot => Int(slot)) == slots_with(@keys, first, first + keys)

  proof groups_are_runs(self, first, first + keys)
  @slots[@starts[first]..@starts[first + keys]]
}

fn Counter.found_around(
  self,
  center: Size,
  species: Size,
  distances: Size,
  capacity: u32,
) -> Found {
  proved require @suits(species, distances), center < species
  claim result.is_of(self, center, species, distances), result.stride == species.round_up(lanes)

  var tally = Tally.new(species, distances, capacity)
  @count_around(center, edit tally)
  take tally.found
}

fn Counter.count_around(self, species: Size, edit tally: Tally) {
  spec stride = (old tally).found.stride
  spec size = (old tally).distances
  proved require @suits(stride, size), species < stride, tally.unsettled == 0
  claim tally.is_like(old tally), tally.unsettled == 0
  claim tally.found.is_of(self, species, stride, size)

  tally.clear()
  @count_inner(species, edit tally)
  @count_rim(species, edit tally)
}

// Counts the pairs whose center is an inner stem.
fn Counter.count_inner(self, species: Size, edit tally: Tally) {
  proved require @suits(tally.found.stride, tally.distances), tally.unsettled == 0
  claim tally.is_like(old tally), tally.unsettled == 0
  claim every at in 0..tally.size() {
    (b, k) = (tally.tag(at), tally.circle(at))
    tally.found.outward[at] == (old tally).found.outward[at] + @forward(species, b, k)
      and tally.found.inward[at] == (old tally).found.inward[at] + @inward(species, b, k)
  }

  distances = tally.distances
  prove every at in 0..tally.size() { 0 <= tally.circle(at) < distances and tally.pending(at) == 0 }

  // Two inner stems count each other at the same distances, so only the earlier one looks.
  forward = Search { from: @inner, among: @inner, circle: distances - 1, is_forward: true }
  inner_centers = @inner_centers.get(species)
  tally.add(forward, inner_centers, :mutual)
  tally.settle(distances, :mutual)
  prove every at in 0..tally.size() {
    (b, k) = (tally.tag(at), tally.circle(at))
    tally.found.outward[at] == (old tally).found.outward[at] + @forward(species, b, k)
      and tally.found.inward[at] == (old tally).found.inward[at] + @forward(species, b, k)
  } by {
    forward_search_adds_up(self, forward, inner_centers, species, tally.tag(at), tally.circle(at))
  }

  from_rim = Search { from: @rim, among: @inner, circle: distances - 1 }
  rim_centers = @rim_centers.get(species * distances, distances)
  prove every at in 0..tally.size() {
    rim_centers.sum(center => from_rim.neighbors(center, tally.circle(at), tally.tag(at)))
      == @from_rim(@inner.trees, species, tally.tag(at), tally.circle(at), 0, distances)
  } by {
    rim_search_adds_up(
      self,
      from_rim,
      rim_centers,
      species,
      tally.tag(at),
      tally.circle(at),
      0,
      distances,
    )
  }

  tally.add(from_rim, rim_centers, :inward)
  tally.settle(distances, :inward)
}

// Counts the pairs whose center is on the rim. The centers of a circle are those of the next larger
// one and maybe a few more. So the tally is kept, and is added to a run of circles each time that
// it's about to change.
fn Counter.count_rim(self, species: Size, edit tally: Tally) {
  proved require @suits(tally.found.stride, tally.distances),
    species < tally.found.stride,
    tally.unsettled == 0
  claim tally.is_like(old tally), tally.unsettled == 0
  claim every at in 0..tally.size() {
    (b, k) = (tally.tag(at), tally.circle(at))
    tally.found.outward[at]
        == (old tally).found.outward[at]
          + @around_rim(species, b, k, k + 1)
          - @selves(species, b, k)
      and tally.found.inward[at] == (old tally).found.inward[at]
  }

  distances = tally.distances
  var end = distances - 1
  prove every at in 0..tally.size() {
    @around_rim(species, tally.tag(at), tally.circle(at), distances) == 0
      and @selves(species, tally.tag(at), distances - 1) == 0
  }

  for circle in reverse 0..distances - 1 {
    invariant circle <= end < distances and tally.is_like(old tally)
    invariant every at in 0..tally.size() {
      @is_rim_counted(old tally, tally, species, at, circle, circle, end)
    }

    // Each center will find itself.
    first = species * distances + circle + 1
    selves = @rim_centers.get(first, distances - circle - 1)
    proof selves_add_up(self, selves, species, circle)
    tally.take_away(circle, species, selves.size)
    prove every at in 0..tally.size() {
      @is_rim_counted(old tally, tally, species, at, circle + 1, circle, end)
    }

    more = @rim_centers.get(first)
    to_inner = Search { from: @rim, among: @inner, circle }
    to_rim = Search { from: @rim, among: @rim, circle }
    prove every at in 0..tally.size() {
      (b, k) = (tally.tag(at), tally.circle(at))
      @around_rim(species, b, k, circle + 1)
        == @around_rim(species, b, k, circle + 2)
          + more.sum(center => to_inner.neighbors(center, k, b))
          + more.sum(center => to_rim.neighbors(center, k, b))
    } by {
      one_more_circle(
        self,
        to_inner,
        to_rim,
        more,
        species,
        tally.tag(at),
        tally.circle(at),
        circle + 1,
      )
    }

    if more.is_empty() { continue }

    tally.copy_outward(circle + 1, end)
    end = circle + 1
    prove every at in 0..tally.size() {
      @is_rim_counted(old tally, tally, species, at, circle + 1, circle, end)
    }

    tally.add(to_inner, more, :outward)
    tally.add(to_rim, more, :outward)
  }

  tally.settle(end, :outward)
}

// One species' pairs in the making.
type Tally {
  distances: Size,
  finds: Finds,
  rings: List<u32>,  // Pairs go here first, which takes just one addition for each.
  held: ProofOnly<List<u32>> = proof_only([]),  // The cell of each pair that's in the rings.
  unsettled: Size = 0,
  capacity: u32,
  found: Found,
}
  claim @finds.stride == @found.stride, @found.stride % lanes == 0
  claim @found.outward.size == @distances * @found.stride, @found.inward.size == @found.outward.size
  // No ring wraps.
  claim @held.size == @unsettled, @unsettled <= @capacity, are_tallied(@held, @rings)

fn Tally.new(species: Size, distances: Size, capacity: u32) -> Tally {
  claim result.distances == distances,
    result.found.stride == species.round_up(lanes),
    result.unsettled == 0

  stride = species.round_up(lanes)
  zeros = List.filled(distances * stride, 0)
  Tally {
    distances,
    finds: Finds.new(u32(stride)),
    rings: List.filled((distances + 1) * stride, u32(0)),
    capacity,
    found: Found { stride, outward: zeros, inward: zeros },
  }
}

fn Tally.clear(edit self) {
  claim @is_like(old self), @held == old @held
  claim every at in 0..@size() { @found.outward[at] == 0 and @found.inward[at] == 0 }

  @found.outward.fill(0)
  @found.inward.fill(0)
}

fn Tally.take_away(edit self, k: Size, species: Size, pairs: Size) {
  proved require species < @found.stride
  claim @is_like(old self), @held == old @held, @found.inward == old @found.inward
  claim every at in 0..@size() {
    @found.outward[at]
      == (old @found.outward)[at] - if @circle(at) == k and @tag(at) == species { pairs } else { 0 }
  }

  @found.outward[k * @found.stride + species] -= pairs
}

fn Tally.add(edit self, search: Search, centers: [u32], direction: Direction) {
  proved require search.suits(@found.stride)
  claim @is_like(old self)
  claim every at in 0..@size() {
    @has_gained(
      old self,
      at,
      search.circle,
      direction,
      centers.sum(center => search.neighbors(center, @circle(at), @tag(at))),
    )
  }

  var first: Size = 0
  while first < centers.size {
    invariant first <= centers.size and @is_like(old self)
    invariant every at in 0..@size() {
      @has_gained(
        old self,
        at,
        search.circle,
        direction,
        centers[..first].sum(center => search.neighbors(center, @circle(at), @tag(at))),
      )
    }

    end = min(first + centers_at_once, centers.size)
    spec before = self
    @finds.search(search, centers[first..end])
    prove every at in 0..@size() {
      if @circle(at) <= search.circle {
        cells_within(@finds.cells(), @found.stride, @circle(at), @tag(at))
          == centers[first..end].sum(center => search.neighbors(center, @circle(at), @tag(at)))
      }
    }

    @add_finds(search.circle, direction)
    prove every at in 0..@size() {
      centers[..end].sum(center => search.neighbors(center, @circle(at), @tag(at)))
        == centers[..first].sum(center => search.neighbors(center, @circle(at), @tag(at)))
          + centers[first..end].sum(center => search.neighbors(center, @circle(at), @tag(at)))
    }

    first = end
  }
}

// Adds what the last search found, and settles the tally whenever it would overflow.
fn Tally.add_finds(edit self, circle: Size, direction: Direction) {
  spec cells = (old @finds).cells()
  claim @is_like(old self)
  claim every at in 0..@size() {
    @has_gained(
      old self,
      at,
      circle,
      direction,
      cells_within(cells, @found.stride, @circle(at), @tag(at)),
    )
  }

  found = @finds.cells().size
  var first: Size = 0
  while first < found {
    invariant every at in 0..@size() {
      @has_gained(
        old self,
        at,
        circle,
        direction,
        cells_within(cells[..first], @found.stride, @circle(at), @tag(at)),
      )
    }

    size = min(found - first, Int(@capacity))
    if @unsettled + size > @capacity { @settle(circle + 1, direction) }
    add_cells(@finds.cells()[first..first + size], @held, edit @rings)
    @held = proof_only(@held + cells[first..first + size])
    @unsettled += size
    first += size
  }
}

simd fn add_cells(cells: [u32], held: ProofOnly<List<u32>>, edit tally: [u32]) {
  proved require are_tallied(held, tally), held.size + cells.size <= u32.max_value()
  claim are_tallied(held + cells, tally)

  for group in 0..cells.size / 8 {
    eight = cells[8 * group..8 * group + 8]
    for lane in 0..8 {
      proof cell_is_tallied(held, cells, 8 * group + lane, tally)
      tally[eight[lane]] +%= 1
    }
  }

  for at in cells.size / 8 * 8..cells.size {
    invariant are_tallied(held + cells[..at], tally)

    tally[cells[at]] +%= 1
  }
}

// Adds the tally to the outward counts of the circles from `first` up to `end`, and keeps it.
fn Tally.copy_outward(edit self, first: Size, end: Size) {
  claim @is_like(old self), @held == old @held, @found.inward == old @found.inward
  claim every at in 0..@size() {
    @found.outward[at]
      == (old @found.outward)[at] + if first <= @circle(at) < end { @pending(at) } else { 0 }
  }

  add_circles(@rings, @held, @found.stride, first, end, edit @found.outward)
}

// Empties the tally into the counts of the first `reach` circles.
fn Tally.settle(edit self, reach: Size, direction: Direction) {
  claim @is_like(old self), @unsettled == 0, identical(@finds, old @finds)
  claim every at in 0..@size() {
    @pending(at) == 0 and @has_gained(old self, at, reach - 1, direction, 0)
  }

  if direction != :inward {
    add_circles(@rings, @held, @found.stride, 0, reach, edit @found.outward)
  }

  if direction != :outward {
    add_circles(@rings, @held, @found.stride, 0, reach, edit @found.inward)
  }

  @rings.fill(0)
  @held = proof_only([])
  @unsettled = 0
}

// Adds to the circles from `first` up to `end`. Each holds its own ring and all the smaller ones.
simd fn add_circles(
  tally: [u32],
  held: ProofOnly<List<u32>>,
  stride: Size,
  first: Size,
  end: Size,
  edit circles: [Int],
) {
  proved require are_tallied(held, tally), held.size <= u32.max_value(), stride % lanes == 0
  claim every at, count in circles {
    stride == 0
      or count
        == (old circles)[at]
          + if first <= at / stride < end {
            cells_within(held, stride, at / stride, at % stride)
          } else {
            0
          }
  }

  for group in 0..stride / lanes {
    column = group * lanes
    var within = [u32(0); lanes]
    for k in 0..end {
      invariant every lane in 0..lanes {
        within[lane] == cells_within(held, stride, k - 1, column + lane)
      }

      invariant are_added(old circles, circles, held, stride, first, end, column, k)

      at = k * stride + column
      ring = tally[at..at + lanes]
      for lane in 0..lanes { within[lane] +%= ring[lane] }
      prove every lane in 0..lanes {
        within[lane] == cells_within(held, stride, k, column + lane)
      } by {
        circle_holds_its_ring(held, tally, stride, k, column + lane)
      }

      if k >= first {
        edit circle = circles[at..at + lanes]
        for lane in 0..lanes { circle[lane] += within[lane] }
      }
    }
  }
}
