// Finds the stems around a center, and compares them with the distance thresholds a tile at a time.
//
// The plot's gaps are closed up, and then it's cut into strips along x, and each strip into narrow
// columns. Stems are kept in that order, so those that a circle may hold are one run in each strip
// that it crosses, and a run loads straight into vectors.
part proofs/grid, proofs/lanes, proofs/search

import ./ground { Ground, circles_keep_their_stems }
import ./model { Tree, in_circle, is_near }
import ./plot { Centimeters, Plot, Point, Radii }

// Most runs fit in one tile, which saves a branch that would be hard to predict.
const tile_size = 64

// Where each lane meets every threshold, the unused ones cost more than that branch.
const far_tile_size = 16

// Thinner strips follow a circle more closely, but there are more of them to search. A strip is
// about as high as a square that holds this many stems, unless that's tiny beside the circle.
const stems_per_square = 7
const most_strips_per_radius = 12

// Which columns a circle covers depends on its center's height in the strip, to this many levels.
const levels = 8

// Stems that are this near along each axis can be measured by the low 16 bits of their coordinates.
const near_limit = 32_767

// The columns that a circle covers in one strip, counted from its center's column.
data Chord { start: i32, end: i32 }

// How a plot is cut up. Columns are numbered through all the strips.
data Cuts {
  strip_height: Int where it > 0,
  column_width: Int where it > 0,
  columns_per_strip: Size,
}

// A plot's columns, and the circles to look in. There's an empty border that's wide enough for any
// circle.
pub type Grid {
  pub readonly plot: Plot,  // The real plot. The columns are cut from the ground's `closed_plot`.
  pub readonly radii: Radii,
  near_step: u32?,  // The radii's step, if they're evenly spaced and all that they cover is near.
  ground: Ground,
  cuts: Cuts,
  columns: Size,
  corner_column: Size,
  chords: List<List<Chord>>,          // By circle, and then by level.
  forward_chords: List<List<Chord>>,  // The same, from the center's strip on.
}
  claim @chords.size == @radii.size * levels, @forward_chords.size == @chords.size
  claim every at, all in @chords {
    @cuts.are_chords(all, @radii[at / levels], at % levels)
      and @forward_chords[at] == all.filter(chord => chord.end > 0)
  }
  claim every radius in @radii {
    radius <= @ground.reach and @cuts.has_border(@ground.closed_plot, radius)
  }
  claim if @near_step is some(step) {
    step > 0 and every k, radius in @radii { radius == (k + 1) * step and @cuts.stays_near(radius) }
  }

pub spec fn Grid.covers(self, points: [Point]) -> Bool {
  opaque
  every point in points { @ground.has(point) }
}

// The grid suits about `stems` of the points, and works for any number of them.
pub fn Grid.new(plot: Plot, points: [Point], radii: Radii, stems: Size) -> Grid {
  proved require plot.holds_all(points)
  claim result.plot == plot, result.radii == radii, result.covers(points)

  (step, largest) = (radii[0], radii[radii.size - 1])
  ground = Ground.new(plot, points, largest)
  (width, height) =
    (ground.closed_plot.width + 2 * largest, ground.closed_plot.height + 2 * largest)

  // Any finer, and a spot might not fit in 32 bits.
  parts = stems.clamp(1, 1 << 24)
  area_each = width * height / parts
  ideal = max(area_each.isqrt() * (100 * stems_per_square).isqrt() / 10, height / parts) + 1
  per_radius = min((largest + ideal / 2) / ideal, most_strips_per_radius)
  strip_height = if per_radius == 0 { ideal } else { largest.ceil_div(per_radius) }
  column_width = max(area_each / strip_height, width / parts) + 1

  (border_strips, border_columns) = (largest / strip_height + 1, largest / column_width + 1)
  columns_per_strip = ground.closed_plot.width / column_width + 1 + 2 * border_columns
  fits_16_bits = largest + 2 * max(strip_height, column_width) <= near_limit
  is_even = step > 0 and radii == List.filled_by(radii.size, k => (k + 1) * step)
  cuts = Cuts { strip_height, column_width, columns_per_strip }
  chords =
    List.filled_by(radii.size * levels, at => cuts.chords_of(radii[at / levels], at % levels))
  prove every radius in radii { radius <= largest }
  Grid {
    plot,
    radii,
    near_step: if fits_16_bits and is_even { u32(step) } else { none },
    ground,
    cuts,
    columns: (ground.closed_plot.height / strip_height + 1 + 2 * border_strips) * columns_per_strip,
    corner_column: border_strips * columns_per_strip + border_columns,
    forward_chords: chords.map(all => all.filter(chord => chord.end > 0)),
    chords,
  }
}

// Covers a circle wherever its center is in a column, at this level.
fn Cuts.chords_of(self, radius: Centimeters, level: Size) -> List<Chord> {
  claim @are_chords(result, radius, level)

  height = @strip_height
  (lowest, highest) = (level * height / levels, ((level + 1) * height - 1) / levels)
  var chords = List<Chord>()
  for strip in (lowest - radius).floor_div(height)..(highest + radius) / height + 1 {
    gap = max(max(strip * height - highest, lowest - (strip + 1) * height + 1), 0)
    half = (radius * radius - gap * gap).isqrt()
    each_way = half.ceil_div(@column_width)
    middle = strip * @columns_per_strip
    chord = Chord { start: i32(middle - each_way), end: i32(middle + each_way + 1) }
    proof chord_from_root(self, chord, radius, level, strip, half, each_way)
    chords.push(chord)
  }

  chords
}

// A point's column times `levels`, plus its level.
type Spot = u32

fn Grid.spot(self, point: Point) -> Spot {
  claim result / levels == @column_of(point), result % levels == @level_of(point)

  Point { x, y } = @ground.close(point)
  Cuts { strip_height, column_width, columns_per_strip } = @cuts
  column = @corner_column + y / strip_height * columns_per_strip + x / column_width
  Spot(column * levels + y % strip_height * levels / strip_height)
}

// Returns how many of the spots come before each column, and then how many there are.
fn Grid.column_starts(self, spots: [Spot]) -> List<u32> {
  claim every column, start in result { start == spots_before(spots, column) }

  var starts = List.filled(@columns + 1, u32(0)), total: u32 = 0
  for at, spot in spots {
    invariant every column, count in starts {
      count == spots[..at].count(each => each / levels == column)
    }

    starts[spot / levels] += 1
  }

  for column, edit start in starts {
    invariant total == spots_before(spots, column)

    total += replace(edit start, total)
  }

  starts
}

// Some of a plot's stems, in the order of their columns.
pub type Strips {
  pub readonly stems: List<u32>,  // Each one's position in the census.
  pub readonly points: List<Point>,
  spots: List<Spot>,
  places: List<[i16; 2]>,  // The low bits of x and y, with the gaps closed.
}

pub spec fn Strips.are_cut_by(self, grid: Grid) -> Bool {
  opaque
  @spots.size == @points.size
    and @places.size == @points.size
    and is_in_order(@spots)
    and every at, point in @points {
      grid.has_at(point, @spots[at], @places[at][0], @places[at][1])
    }
}

// Whether these are some of the census's points.
pub spec fn Strips.are_from(self, points: [Point]) -> Bool {
  @points.size == @stems.size
    and every at, stem in @stems { stem < points.size and @points[at] == points[stem] }
}

pub fn Strips.new(grid: Grid, points: [Point], chosen: [u32]) -> Strips {
  proved require grid.covers(points), every point in points { grid.plot.holds(point) }
  claim result.are_cut_by(grid), result.are_from(points), is_permutation(result.stems, chosen)

  prove every point in points { grid.ground.has(point) } by { unfold grid.covers(points) }
  var stems = copy chosen
  stems.sort_by_int(stem => grid.spot(points[stem]) / levels)
  sorted = stems.map(stem => points[stem])
  spots = sorted.map(point => grid.spot(point))
  places = sorted.map(point => {
    Point { x, y } = grid.ground.close(point)
    [i16.wrap(x), i16.wrap(y)]
  })

  prove is_in_order(spots)
  Strips { stems, points: sorted, spots, places }
}

// Stems that can be searched, each with a number of the caller's, which is its tag. A slot is a
// stem's position among them.
pub type Selection {
  pub readonly grid: read Grid,
  strips: read Strips,
  pub readonly positions: List<u32>,          // Where each is in the strips.
  pub readonly trees: ProofOnly<List<Tree>>,  // Each one's point and tag.
  spots: List<Spot>,
  starts: List<u32>,  // Each column's first slot.
  places: List<i16>,  // These two end with a spare tile, so that any slot can start one.
  padded_tags: List<u16>,
}
  claim @trees.size == @positions.size, @spots.size == @trees.size
  claim @padded_tags.size >= @trees.size, @places.size >= 2 * @trees.size
  claim is_in_order(@spots)
  claim every column, start in @starts { start == spots_before(@spots, column) }
  claim every slot, tree in @trees {
    @positions[slot] < @strips.points.size
      and tree.point == @strips.points[@positions[slot]]
      and tree.label == @padded_tags[slot]
      and @grid.has_at(tree.point, @spots[slot], @places[2 * slot], @places[2 * slot + 1])
  }

// Selects the stems at these positions in the strips.
pub fn Selection.new(
  grid: Grid,
  strips: Strips,
  take positions: List<u32>,
  take tags: List<u16>,
) -> Selection {
  require positions.is_sorted(), tags.size == positions.size
  proved require strips.are_cut_by(grid)
  claim identical(result.grid, grid), result.positions == old positions
  claim every slot, tree in result.trees {
    strips.points.get(result.positions[slot]) == tree.point and tree.label == (old tags)[slot]
  }

  var places = List.filled(2 * (positions.size + tile_size), i16(0))
  for slot, at in positions {
    invariant every each in 0..slot {
      positions[each] < strips.places.size
        and places[2 * each] == strips.places[positions[each]][0]
        and places[2 * each + 1] == strips.places[positions[each]][1]
    }

    places.chunk(slot, 2).copy_from(strips.places[at])
  }

  spec trees = range_list(0, positions.size)
    .map(slot => Tree { point: strips.points[positions[slot]], label: tags[slot] })
  tags.grow_by(tile_size, 0)
  spots = positions.map(at => strips.spots[at])
  starts = grid.column_starts(spots)
  Selection {
    grid,
    strips,
    positions,
    trees: proof_only(trees),
    spots,
    starts,
    places,
    padded_tags: tags,
  }
}

pub fn Selection.tags(self) -> [u16] {
  claim result.size == @trees.size and every slot, tag in result { tag == @trees[slot].label }

  @padded_tags[..@positions.size]
}

// Where to look around each center.
pub data Search {
  from: read Selection,  // The centers are slots of this.
  among: read Selection,
  circle: Size,
  is_forward: Bool = false,  // Whether to look only at the slots after the center's.
}

// Whether the selections go together, and have tags below the stride.
pub spec fn Search.suits(self, stride: Int) -> Bool {
  identical(@from.grid, @among.grid)
    and @circle < @among.grid.radii.size
    and (not @is_forward or identical(@from.trees, @among.trees))
    and every tree in @among.trees { tree.label < stride }
}

// How many of the stems that a center looks at have this tag, and are in circle `k`.
pub spec fn Search.neighbors(self, center: Int, k: Int, tag: Int) -> Int {
  tree = @from.trees.get(center) else return 0
  radius = @among.grid.radii.get(k) else return 0
  first = if @is_forward { min(center + 1, @among.trees.size) } else { 0 }
  in_circle(@among.trees[first..], tag, tree.point, radius)
}

// How many of the cells have this tag, and are in circle `k`.
pub spec fn cells_within(cells: [u32], stride: Int, k: Int, tag: Int) -> Int {
  cells.count(cell => is_within(cell, stride, k, tag))
}

pub spec fn is_within(cell: Int, stride: Int, k: Int, tag: Int) -> Bool {
  stride > 0 and cell % stride == tag and cell / stride <= k
}

// Consecutive slots that lie along a chord of one center's circle.
data Run { center: u32 = 0, start: u32 = 0, end: u32 = 0, origin: [i16; 2] = [0, 0] }

// The stems that a search found. Its lists are used again by the next search.
pub type Finds {
  pub readonly stride: u32,
  size: Size = 0,
  runs: List<Run> = [],
  squares: List<i32> = [],  // These three may be longer than `size`.
  tags: List<u16> = [],
  padded_cells: List<u32> = [],
}
  claim @size <= @padded_cells.size

pub fn Finds.new(stride: u32) -> Finds {
  claim result.stride == stride

  Finds { stride }
}

// A stem's cell is its ring times the stride, plus its tag. Its ring is the number of circles that
// it's outside of, so that's 0 within the smallest.
pub fn Finds.cells(self) -> [u32] { @padded_cells[..@size] }

// Finds each stem in the circle around each center, and a few from just outside it.
pub fn Finds.search(edit self, search: Search, centers: [u32]) {
  require (search.among.grid.radii.size + 1) * @stride <= u32.max_value()
  proved require search.suits(@stride)
  claim @stride == old @stride

  // Each circle up to the search's has just the stems that measuring every one would find.
  claim every k in 0..search.circle + 1 {
    every tag in 0..Int(@stride) {
      cells_within(@cells(), @stride, k, tag)
        == centers.sum(center => search.neighbors(center, k, tag))
    }
  }

  (among, grid) = (search.among, search.among.grid)
  @runs.grow_to(centers.size * (2 * most_strips_per_radius + 2), Run {})
  (count, found) = list_runs(search, centers, edit @runs)
  spec all = search.visits(centers)
  proof visits_are_sound(search, centers, @stride)
  size = found.round_up(tile_size)
  @padded_cells.grow_to(size, 0)
  if grid.near_step is some(step) {
    @squares.grow_to(size + tile_size, 0)
    @tags.grow_to(size + tile_size, 0)
    measure(@runs[..count], among.places, among.padded_tags, edit @squares, edit @tags)
    circles = u32(grid.radii.size)
    prove step <= near_limit by { prove grid.radii[0] == step }
    compare(@squares[..size], @tags[..size], step, circles, @stride, edit @padded_cells[..size])
    prove every at, visit in all { search.is_cell(visit, @stride, @padded_cells[at]) } by {
      near_cell_is_right(search, visit, @stride, step, @padded_cells[at])
    }
  } else {
    compare_far(search, @runs[..count], @stride, edit @padded_cells)
  }

  @size = found
  prove every k in 0..search.circle + 1 {
    every tag in 0..Int(@stride) {
      cells_within(@padded_cells[..found], @stride, k, tag)
        == centers.sum(center => search.neighbors(center, k, tag))
    }
  } by {
    cells_are_neighbors(search, centers, @padded_cells[..found], @stride, k, tag)
  }
}

// Returns how many runs there are that aren't empty, and how many stems they hold.
simd fn list_runs(search: Search, centers: [u32], edit runs: [Run]) -> (Size, Size) {
  proved require search.suits(1 << 16)
  claim result.0 <= runs.size and every run in runs[..result.0] { run.start < run.end }
  claim identical(visits(runs[..result.0]), search.visits(centers))
  claim result.1 == search.visits(centers).size

  (spots, places, starts) = (search.from.spots[..], search.from.places[..], search.among.starts[..])
  (grid, is_forward) = (search.among.grid, search.is_forward)
  all_chords = if is_forward { grid.forward_chords[..] } else { grid.chords[..] }
  chords = all_chords.chunk(search.circle, levels)
  var count: Size = 0, stems = 0
  for at, center in centers {
    invariant identical(visits(runs[..count]), search.visits(centers[..at]))
    invariant stems == search.visits(centers[..at]).size

    spot = spots[center]
    origin = [places[2 * Int(center)], places[2 * Int(center) + 1]]
    (column, least) = (Int(spot / levels), if is_forward { center + 1 } else { 0 })
    spec (done, own) = (search.visits(centers[..at]), search.chords_around(center))
    prove chords[spot % levels] == own
    for passed, chord in chords[spot % levels] {
      invariant identical(visits(runs[..count]), done + search.visits_along(center, own[..passed]))
      invariant stems == done.size + search.visits_along(center, own[..passed]).size

      (start, end) = (max(starts[column + chord.start], least), starts[column + chord.end])
      spec earlier = runs[..count]
      runs[count] = Run { center, start, end, origin }
      proof run_follows_chord(search, center, passed, runs[count])
      proof run_is_added(earlier, runs[count])
      count += Int(start < end)
      stems += Int(end) - start
    }
  }

  (count, stems)
}

// Lists each stem's tag and squared distance. Each tile is stored over the unused lanes of the one
// before, and only those lanes can overflow.
simd fn measure(
  runs: [Run],
  all_places: [i16],
  all_tags: [u16],
  edit all_squares: [i32],
  edit tags: [u16],
) {
  require all_places.size == 2 * all_tags.size, tags.size == all_squares.size
  proved require every run in runs { run.start < run.end }
  claim are_measured(visits(runs), all_places, all_tags, all_squares, tags)

  var size: Size = 0
  for at, run in runs {
    invariant size == visits(runs[..at]).size

    spec (done, first) = (visits(runs[..at]), size)
    var origin = [i16(0); 32], slot = Int(run.start)
    for lane in 0..32 { origin[lane] = run.origin[lane % 2] }
    loop {
      invariant run.start <= slot < run.end and size == first + slot - run.start
      invariant are_measured(
        done + run.visits_before(slot),
        all_places,
        all_tags,
        all_squares,
        tags,
      )

      tags[size..size + tile_size].copy_from(all_tags[slot..slot + tile_size])
      measure_tile(
        all_places[2 * slot..2 * slot + 2 * tile_size],
        origin,
        edit all_squares[size..size + tile_size],
      )

      size += min(run.end - slot, tile_size)
      slot += tile_size
      if slot >= run.end { break }
    }
  }
}

inline fn measure_tile(places: [i16], origin: [i16; 32], edit squares: [i32]) {
  proved require places.size == 2 * tile_size, squares.size == tile_size
  proved require every lane in 0..32 { origin[lane] == origin[lane % 2] }
  claim every lane in 0..tile_size {
    squares[lane] == wrapped_square(places, lane, [origin[0], origin[1]])
  }

  for part in 0..tile_size / 16 {
    var gaps = [i16(0); 32], row = [i32(0); 16]
    for lane in 0..32 { gaps[lane] = places[32 * part + lane] -% origin[lane] }
    for lane in 0..16 {
      (dx, dy) = (i32(gaps[2 * lane]), i32(gaps[2 * lane + 1]))
      row[lane] = dx * dx +% dy * dy
    }

    prove every lane in 0..16 {
      row[lane] == wrapped_square(places, 16 * part + lane, [origin[0], origin[1]])
    }

    for lane in 0..16 { squares[16 * part + lane] = row[lane] }
  }
}

// A square root picks the circle whose edge is nearest to each stem, give or take far less than a
// step. Comparing with that circle's threshold, in whole numbers, then gives the exact ring.
simd fn compare(
  squares: [i32],
  tags: [u16],
  step: u32,
  circles: u32,
  stride: u32,
  edit cells: [u32],
) {
  require tags.size == squares.size, cells.size == squares.size
  proved require 0 < step <= near_limit, (circles + 1) * stride <= u32.max_value()
  proved require squares.size % tile_size == 0
  claim every at, cell in cells {
    is_compared(squares[at], tags[at], step, circles, stride, cell)
  }

  per_step = 1.0 / F32(step)
  for tile in 0..squares.size / tile_size {
    first = tile * tile_size
    var nearest = [u32(0); tile_size], found = [u32(0); tile_size]
    for lane in 0..tile_size {
      nearest[lane] = nearest_circle(squares[first + lane], proof_only(step), per_step)
    }

    for lane in 0..tile_size {
      found[lane] =
        cell_of(squares[first + lane], tags[first + lane], nearest[lane], step, circles, stride)
    }

    for lane in 0..tile_size { cells[first + lane] = found[lane] }
  }
}

inline fn nearest_circle(square: i32, step: ProofOnly<u32>, per_step: F32) -> u32 {
  proved require 0 < step <= near_limit, identical(per_step, 1.0 / F32(step))
  claim is_nearest(square, step, result)

  steps = F32(square).sqrt().mul_add(per_step, -0.5)
  nearest = steps.to_int_clamped(0, 1 << 16)
  proof if square >= 0 { root_is_near_enough(square, step, nearest) }
  u32(nearest)
}

inline fn cell_of(
  square: i32,
  tag: u16,
  nearest: u32,
  step: u32,
  circles: u32,
  stride: u32,
) -> u32 {
  proved require 0 < step <= near_limit, (circles + 1) * stride <= u32.max_value()
  proved require is_nearest(square, step, nearest)
  claim is_compared(square, tag, step, circles, stride, result)

  radius = nearest *% step +% step

  // The radius fits in 16 bits, so neither it nor its square wraps.
  prove if square >= 0 { radius == (nearest + 1) * step and radius < 1 << 16 }
  is_outside = u32.wrap(square) > radius *% radius
  ring = min(if is_outside { nearest +% 1 } else { nearest }, circles)
  proof if square >= 0 and tag < stride {
    ring_is_exact(square, tag, nearest, ring, step, circles, stride)
  }

  ring *% stride +% u32(tag)
}

// Compares each tile with every threshold, which works for any radii. Nothing wraps, since
// coordinates are at most a billion, but the operators keep overflow checks out of the vector code.
simd fn compare_far(search: Search, runs: [Run], stride: u32, edit cells: [u32]) {
  proved require search.suits(stride)
  proved require every run in runs { run.start < run.end }
  claim search.are_cells(visits(runs), stride, cells)

  among = search.among
  var size: Size = 0
  for at, run in runs {
    invariant size == visits(runs[..at]).size
      and search.are_cells(visits(runs[..at]), stride, cells)

    spec done = visits(runs[..at])
    origin = search.from.point(run.center)
    var slot = Int(run.start)
    while slot < run.end {
      invariant run.start <= slot <= run.end and size == done.size + slot - run.start
      invariant search.are_cells(done + run.visits_before(slot), stride, cells)

      stems = min(run.end - slot, far_tile_size)
      compare_far_tile(among, origin, slot, stride, edit cells[size..size + stems])
      prove every lane in 0..stems {
        search.is_cell(
          Visit { center: run.center, origin: run.origin, slot: slot + lane },
          stride,
          cells[size + lane],
        )
      } by {
        far_cell_is_right(
          search,
          Visit { center: run.center, origin: run.origin, slot: slot + lane },
          stride,
          cells[size + lane],
        )
      }

      size += stems
      slot += stems
    }
  }
}

inline fn compare_far_tile(
  among: Selection,
  origin: Point,
  first: Size,
  stride: u32,
  edit cells: [u32],
) {
  require cells.size <= far_tile_size
  claim every lane, cell in cells {
    among.trees.get(first + lane) is some(tree)
      and cell == ring_of(among.grid.radii, origin, tree.point) * stride + tree.label
  }

  var squares = [0; far_tile_size], rings = [0; far_tile_size]
  for lane in 0..cells.size {
    invariant every at in 0..lane {
      among.trees.get(first + at) is some(tree)
        and squares[at] == square_between(origin, tree.point)
    }

    point = among.point(first + lane)
    (dx, dy) = (point.x - origin.x, point.y - origin.y)
    squares[lane] = dx * dx + dy * dy
  }

  for k, radius in among.grid.radii {
    invariant every lane in 0..far_tile_size {
      rings[lane] == among.grid.radii[..k].count(each => squares[lane] > each * each)
    }

    threshold = radius * radius
    for lane in 0..far_tile_size { rings[lane] +%= Int(squares[lane] > threshold) }
  }

  for lane in 0..cells.size {
    cells[lane] = u32(rings[lane] * stride + among.padded_tags[first + lane])
  }
}

fn Selection.point(self, slot: Size) -> Point {
  claim slot < @trees.size and result == @trees[slot].point

  @strips.points[@positions[slot]]
}
