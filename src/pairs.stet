// Counts pairs of stems by species and distance, for several labelings of the same stems at once.
//
// A forest is one labeling: the real one, or a shuffle. Shuffling moves no stem, so a center's
// tiles are compared with the thresholds once, and then tallied for each forest.
import ./census { Label }
import ./plot { Plot, Point, Radii }
import ./tiles { Slots, Strips, Tile, tile_size }

// Each forest takes about this many tiles at a time, so that its tally stays in the cache from one
// center to the next.
const tiles_per_block = 4096

// Inner stems serve as centers for every circle. Those on the rim are too near an edge for that.
type Zone = inner | rim

// Where the stems are, which all forests share.
pub type Layout {
  plot: Plot,
  points: List<Point>,
  pub readonly radii: Radii,
  reaches: List<Size>,  // For each stem, how many circles it's a center for.
  zones: [Strips; 2],
}

pub fn Layout.new(plot: Plot, points: [Point], radii: Radii) -> Layout {
  reaches = points.map(point => plot.reach(point, radii))
  var inner = List<Size>(), rim = List<Size>()
  for stem, reach in reaches {
    if reach == radii.size { inner.push(stem) } else { rim.push(stem) }
  }

  zones = [Strips.new(plot, points, inner), Strips.new(plot, points, rim)]
  Layout { plot, points, radii, reaches, zones }
}

fn Layout.stems(self, zone: Zone) -> [Size] { @zones[Int(zone)].stems }

// One forest's counts. `k` is always a position in the radii.
pub type Counts {
  species: Size,
  distances: Size,
  all_centers: List<Int>,  // By species, and then by distance.
  all_pairs: List<Int>,    // By the center's species, the distance and the neighbor's species.
}

// Returns how many stems of a species have their circle wholly inside the plot.
pub fn Counts.centers(self, species: Size, k: Size) -> Int {
  @all_centers[species * @distances + k]
}

// Returns how many stems of `neighbor` are in those circles, over all the centers of `center`.
pub fn Counts.pairs(self, center: Size, neighbor: Size, k: Size) -> Int {
  @all_pairs[(center * @distances + k) * @species + neighbor]
}

// Returns each forest's counts. A forest has a label below `species` for each of the layout's
// stems. `capacity` is how many pairs a 32-bit tally may take, which only tests lower.
pub fn count(
  layout: Layout,
  forests: [List<Label>],
  species: Size,
  capacity: u32 = u32.max_value(),
) -> List<Counts> {
  require layout.points.size <= capacity

  tallies = forests.map(labels => Tally.new(layout, labels, species))
  var counter = Counter { layout, tallies, capacity }
  counter.count_inner_pairs()
  counter.count_inner_to_rim()
  counter.count_from_rim()

  var counts = List<Counts>()
  for tally in take counter.tallies { counts.push(take tally.counts) }
  counts
}

// Centers that are counted together. They all serve for the first `reach` circles, and if the
// stage is mutual, each pair that's found also counts with its two stems swapped.
data Stage { reach: Size, is_mutual: Bool = false }

// A center, and which of the counter's tiles hold its neighbors.
data Visit { zone: Zone, slot: Size, among: Zone, first_tile: Size, end_tile: Size }

type Counter {
  layout: read Layout,
  tallies: List<Tally>,
  capacity: Int,
  unsettled: Int = 0,        // How many pairs each tally has taken since it was last settled.
  visits: List<Visit> = [],  // The centers that wait to be tallied.
  tiles: List<Tile> = [],
  cells: List<u32> = [],
}

// Two inner stems count each other at the same distances, so only the earlier one looks.
fn Counter.count_inner_pairs(edit self) {
  stage = Stage { reach: @layout.radii.size, is_mutual: true }
  for slot in 0..@layout.stems(:inner).size {
    @count_around(stage, :inner, slot, among: :inner, skipped: Slots { end: slot + 1 })
  }

  @settle(stage)
}

fn Counter.count_inner_to_rim(edit self) {
  layout = @layout
  stage = Stage { reach: layout.radii.size }
  largest = layout.radii[stage.reach - 1]
  for slot, stem in layout.stems(:inner) {
    is_near_rim = layout.plot.margin(layout.points[stem]) < 2 * largest
    if is_near_rim { @count_around(stage, :inner, slot, among: :rim) }
  }

  @settle(stage)
}

fn Counter.count_from_rim(edit self) {
  var by_reach = List.filled(@layout.radii.size, List<Size>())
  for slot, stem in @layout.stems(:rim) { by_reach[@layout.reaches[stem]].push(slot) }

  for reach in 1..by_reach.size {
    stage = Stage { reach }
    for slot in by_reach[reach] {
      @count_around(stage, :rim, slot, among: :inner)
      @count_around(stage, :rim, slot, among: :rim, skipped: Slots { start: slot, end: slot + 1 })
    }

    @settle(stage)
  }
}

// Queues one center's neighbors in the zone `among`, to be tallied for every forest.
fn Counter.count_around(
  edit self,
  stage: Stage,
  zone: Zone,
  slot: Size,
  among: Zone,
  skipped: Slots = Slots {},
) {
  if @unsettled + @layout.points.size > @capacity { @settle(stage) }

  center = @layout.points[@layout.stems(zone)[slot]]
  first_tile = @tiles.size
  @layout.zones[Int(among)].find_tiles(center, @layout.radii[..stage.reach], skipped, edit @tiles)
  found = @tiles[first_tile..].sum(tile => tile.size)
  if found == 0 { return }

  @unsettled += found
  @cells.grow_to(found + tile_size, 0)
  @visits.push(Visit { zone, slot, among, first_tile, end_tile: @tiles.size })
  if @tiles.size >= tiles_per_block { @tally_visits() }
}

fn Counter.tally_visits(edit self) {
  for edit tally in @tallies {
    for visit in @visits { tally.add(visit, @tiles, edit @cells) }
  }

  @visits.clear()
  @tiles.clear()
}

fn Counter.settle(edit self, stage: Stage) {
  @tally_visits()
  for edit tally in @tallies { tally.settle(stage) }
  @unsettled = 0
}

// One forest's counts in the making. Pairs go into `recent` first, which is small enough to stay in
// the cache and needs just one addition for each pair.
type Tally {
  labels: [List<Label>; 2],  // By zone and slot, with a spare tile at the end.
  recent: List<List<u32>>,   // By the center's species, the ring and the neighbor's species.
  is_used: List<Bool>,       // Which of those lists may hold anything.
  counts: Counts,
}

fn Tally.new(layout: Layout, labels: [Label], species: Size) -> Tally {
  require labels.size == layout.points.size, labels.all(label => label < species)

  distances = layout.radii.size
  Tally {
    labels: [by_slot(labels, layout.stems(:inner)), by_slot(labels, layout.stems(:rim))],
    recent: List.filled(species, List.filled((distances + 1) * species, u32(0))),
    is_used: List.filled(species, false),
    counts: Counts {
      species,
      distances,
      all_centers: count_centers(layout, labels, species),
      all_pairs: List.filled(species * distances * species, 0),
    },
  }
}

fn by_slot(labels: [Label], stems: [Size]) -> List<Label> {
  stems.map(stem => labels[stem]) + [Label(0); tile_size]
}

fn count_centers(layout: Layout, labels: [Label], species: Size) -> List<Int> {
  distances = layout.radii.size
  var centers = List.filled(species * distances, 0)
  for stem, reach in layout.reaches {
    if reach > 0 { centers[labels[stem] * distances + reach - 1] += 1 }
  }

  for first in 0..centers.size by distances {
    for at in reverse first..first + distances - 1 { centers[at] += centers[at + 1] }
  }

  centers
}

fn Tally.add(edit self, visit: Visit, tiles: [Tile], edit cells: [u32]) {
  label = @labels[Int(visit.zone)][visit.slot]
  @is_used[label] = true
  add_neighbors(
    tiles[visit.first_tile..visit.end_tile],
    @labels[Int(visit.among)],
    u32(@counts.species),
    edit cells,
    edit @recent[label],
  )
}

// Adds 1 to `rings` for each stem in the tiles. Vectors work out the cells, and each tile's are
// stored over the unused lanes of the one before. Nothing wraps: a cell is a position in `rings`,
// and the counter settles a tally before it can fill.
simd fn add_neighbors(
  tiles: [Tile],
  labels: [Label],
  species: u32,
  edit cells: [u32],
  edit rings: [u32],
) {
  require rings.size <= u32.max_value()

  var size: Size = 0
  for tile in tiles {
    tile_labels = labels[tile.slot..tile.slot + tile_size]
    var tile_cells = [u32(0); tile_size]
    for lane in 0..tile_size {
      tile_cells[lane] = tile.rings[lane] *% species +% tile_labels[lane]
    }

    cells[size..size + tile_size].copy_from(tile_cells)
    size += tile.size
  }

  // Taking eight at a time saves about 7% of a whole run.
  whole = size - size % 8
  for first in 0..whole by 8 {
    eight = cells[first..first + 8]
    for lane in 0..8 { rings[eight[lane]] +%= 1 }
  }

  for cell in cells[whole..size] { rings[cell] +%= 1 }
}

// Moves `recent` into the counts. A circle holds its own ring and all the smaller ones, and the
// ring after the stage's last has the stems that were outside every circle.
fn Tally.settle(edit self, stage: Stage) {
  (species, distances) = (@counts.species, @counts.distances)
  var within = List.filled(species, 0)
  for center in 0..species {
    if not replace(edit @is_used[center], false) { continue }

    within.fill(0)
    for k in 0..stage.reach {
      first = (center * distances + k) * species
      ring = @recent[center][k * species..(k + 1) * species]
      add_ring(ring, edit within, edit @counts.all_pairs[first..first + species])
      if stage.is_mutual {
        for neighbor, found in within {
          @counts.all_pairs[(neighbor * distances + k) * species + center] += found
        }
      }
    }

    @recent[center][..(stage.reach + 1) * species].fill(0)
  }
}

simd fn add_ring(ring: [u32], edit within: [Int], edit pairs: [Int]) {
  require within.size == ring.size, pairs.size == ring.size

  for neighbor, found in ring {
    within[neighbor] += found
    pairs[neighbor] += within[neighbor]
  }
}
