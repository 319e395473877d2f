// Finds the stems around a center, and compares them with the distance thresholds a tile at a time.
//
// The plot is cut into strips along x, and each strip into narrow columns. Stems are kept in that
// order, so those that a circle may hold are one run in each strip that it crosses, and a run loads
// straight into vectors.
part proofs/grid, proofs/lanes

import ./model { is_near }
import ./plot { Centimeters, Plot, Point, Radii }

// Most runs fit in one tile, which saves a branch that would be hard to predict.
const tile_size = 64

// Where each lane meets every threshold, the unused ones cost more than that branch.
const far_tile_size = 16

// Thinner strips follow a circle more closely, but there are more of them to search. A strip is
// about as high as a square that holds this many stems, unless that's tiny beside the circle.
const stems_per_square = 7
const most_strips_per_radius = 12

// Which columns a circle covers depends on its center's height in the strip, to this many levels.
const levels = 8

// Stems that are this near along each axis can be measured by the low 16 bits of their coordinates.
const near_limit = 32_767

// The columns that a circle covers in one strip, counted from its center's column.
data Chord { start: i32, end: i32 }

// How a plot is cut up. Columns are numbered through all the strips.
data Cuts {
  strip_height: Int where it > 0,
  column_width: Int where it > 0,
  columns_per_strip: Size,
}

// A plot's columns, and the circles to look in. There's an empty border that's wide enough for any
// circle.
pub type Grid {
  pub readonly plot: Plot,
  pub readonly radii: Radii,
  near_step: u32?,  // The radii's step, if they're evenly spaced and all that they cover is near.
  cuts: Cuts,
  columns: Size,
  corner_column: Size,
  chords: List<List<Chord>>,          // By circle, and then by level.
  forward_chords: List<List<Chord>>,  // The same, from the center's strip on.
}
  claim @chords.size == @radii.size * levels, @forward_chords.size == @chords.size
  claim every at, all in @chords {
    @cuts.are_chords(all, @radii[at / levels], at % levels)
      and @forward_chords[at] == all.filter(chord => chord.end > 0)
  }
  claim every radius in @radii { @cuts.has_border(@plot, radius) }
  claim if @near_step is some(step) {
    step > 0 and every k, radius in @radii { radius == (k + 1) * step and @cuts.stays_near(radius) }
  }

// The grid suits about this many stems, and works for any number.
pub fn Grid.new(plot: Plot, radii: Radii, stems: Size) -> Grid {
  claim result.plot == plot, result.radii == radii

  (step, largest) = (radii[0], radii[radii.size - 1])
  (width, height) = (plot.width + 2 * largest, plot.height + 2 * largest)

  // Any finer, and a spot might not fit in 32 bits.
  parts = stems.clamp(1, 1 << 24)
  area_each = width * height / parts
  ideal = max(area_each.isqrt() * (100 * stems_per_square).isqrt() / 10, height / parts) + 1
  per_radius = min((largest + ideal / 2) / ideal, most_strips_per_radius)
  strip_height = if per_radius == 0 { ideal } else { largest.ceil_div(per_radius) }
  column_width = max(area_each / strip_height, width / parts) + 1

  (border_strips, border_columns) = (largest / strip_height + 1, largest / column_width + 1)
  columns_per_strip = plot.width / column_width + 1 + 2 * border_columns
  fits_16_bits = largest + 2 * max(strip_height, column_width) <= near_limit
  is_even = step > 0 and radii == List.filled_by(radii.size, k => (k + 1) * step)
  cuts = Cuts { strip_height, column_width, columns_per_strip }
  chords =
    List.filled_by(radii.size * levels, at => cuts.chords_of(radii[at / levels], at % levels))
  prove every radius in radii { radius <= largest }
  prove every radius in radii { cuts.has_border(plot, radius) }
  Grid {
    plot,
    radii,
    near_step: if fits_16_bits and is_even { u32(step) } else { none },
    cuts,
    columns: (plot.height / strip_height + 1 + 2 * border_strips) * columns_per_strip,
    corner_column: border_strips * columns_per_strip + border_columns,
    forward_chords: chords.map(all => all.filter(chord => chord.end > 0)),
    chords,
  }
}

// Covers a circle wherever its center is in a column, at this level.
fn Cuts.chords_of(self, radius: Centimeters, level: Size) -> List<Chord> {
  claim @are_chords(result, radius, level)

  height = @strip_height
  (lowest, highest) = (level * height / levels, ((level + 1) * height - 1) / levels)
  var chords = List<Chord>()
  for strip in (lowest - radius).floor_div(height)..(highest + radius) / height + 1 {
    invariant chords.size == strip - @first_strip(radius, level)
    invariant every at, chord in chords {
      @is_chord(chord, radius, level, @first_strip(radius, level) + at)
    }

    gap = max(max(strip * height - highest, lowest - (strip + 1) * height + 1), 0)
    half = (radius * radius - gap * gap).isqrt()
    each_way = half.ceil_div(@column_width)
    middle = strip * @columns_per_strip
    chord = Chord { start: i32(middle - each_way), end: i32(middle + each_way + 1) }
    proof chord_from_root(self, chord, radius, level, strip, half, each_way)
    chords.push(chord)
  }

  chords
}

// A point's column times `levels`, plus its level.
type Spot = u32

fn Grid.spot(self, point: Point) -> Spot {
  claim result / levels == @column_of(point), result % levels == @cuts.level_of(point)

  Cuts { strip_height, column_width, columns_per_strip } = @cuts
  column = @corner_column + point.y / strip_height * columns_per_strip + point.x / column_width
  Spot(column * levels + point.y % strip_height * levels / strip_height)
}

// Returns how many of the spots come before each column, and then how many there are.
fn Grid.column_starts(self, spots: [Spot]) -> List<u32> {
  var starts = List.filled(@columns + 1, u32(0)), total: u32 = 0
  for spot in spots { starts[spot / levels] += 1 }
  for edit start in starts { total += replace(edit start, total) }
  starts
}

// Some of a plot's stems, in the order of their columns.
pub type Strips {
  pub readonly stems: List<u32>,  // Each one's position in the census.
  points: List<Point>,
  spots: List<Spot>,
  places: List<[i16; 2]>,  // The low bits of x and y.
}

pub fn Strips.new(grid: Grid, points: [Point], chosen: [u32]) -> Strips {
  unsorted = chosen.map(stem => grid.spot(points[stem]))
  var next = grid.column_starts(unsorted), stems = copy chosen, spots = copy unsorted
  for at, spot in unsorted {
    edit position = next[spot / levels]
    (stems[position], spots[position]) = (chosen[at], spot)
    position += 1
  }

  sorted = stems.map(stem => points[stem])
  places = sorted.map(point => [i16.wrap(point.x), i16.wrap(point.y)])
  Strips { stems, points: sorted, spots, places }
}

// Stems that can be searched, each with a number of the caller's, which is its tag. A slot is a
// stem's position among them.
pub type Selection {
  grid: read Grid,
  strips: read Strips,
  pub readonly positions: List<u32>,  // Where each is in the strips.
  spots: List<Spot>,
  starts: List<u32>,  // Each column's first slot.
  places: List<i16>,  // These two end with a spare tile, so that any slot can start one.
  padded_tags: List<u16>,
}

// Selects the stems at these positions in the strips.
pub fn Selection.new(
  grid: Grid,
  strips: Strips,
  take positions: List<u32>,
  take tags: List<u16>,
) -> Selection {
  require positions.is_sorted(), tags.size == positions.size

  var places = List.filled(2 * (positions.size + tile_size), i16(0))
  for slot, at in positions { places.chunk(slot, 2).copy_from(strips.places[at]) }
  tags.grow_by(tile_size, 0)
  spots = positions.map(at => strips.spots[at])
  starts = grid.column_starts(spots)
  Selection { grid, strips, positions, spots, starts, places, padded_tags: tags }
}

pub fn Selection.tags(self) -> [u16] { @padded_tags[..@positions.size] }

// Where to look around each center.
pub data Search {
  from: read Selection,  // The centers are slots of this.
  among: read Selection,
  circle: Size,
  is_forward: Bool = false,  // Whether to look only at the slots after the center's.
}

// Consecutive slots that lie along a chord of one center's circle.
data Run { center: u32 = 0, start: u32 = 0, end: u32 = 0, origin: [i16; 2] = [0, 0] }

// The stems that a search found. Its lists are used again by the next search.
pub type Finds {
  stride: u32,
  size: Size = 0,
  runs: List<Run> = [],
  squares: List<i32> = [],  // These three may be longer than `size`.
  tags: List<u16> = [],
  padded_cells: List<u32> = [],
}

pub fn Finds.new(stride: u32) -> Finds { Finds { stride } }

// A stem's cell is its ring times the stride, plus its tag. Its ring is the number of circles that
// it's outside of, so that's 0 within the smallest.
pub fn Finds.cells(self) -> [u32] { @padded_cells[..@size] }

// Finds each stem in the circle around each center, and a few from just outside it.
pub fn Finds.search(edit self, search: Search, centers: [u32]) {
  require (search.among.grid.radii.size + 1) * @stride <= u32.max_value()

  (from, among, grid) = (search.from, search.among, search.among.grid)
  all_chords = if search.is_forward { grid.forward_chords[..] } else { grid.chords[..] }
  chords = all_chords.chunk(search.circle, levels)
  @runs.grow_to(centers.size * (2 * most_strips_per_radius + 2), Run {})
  (count, found) =
    list_runs(centers, from.spots, from.places, chords, among.starts, search.is_forward, edit @runs)
  @size = found
  size = found.round_up(tile_size)
  @padded_cells.grow_to(size, 0)
  step = grid.near_step else return compare_far(search, @runs[..count], @stride, edit @padded_cells)

  @squares.grow_to(size + tile_size, 0)
  @tags.grow_to(size + tile_size, 0)
  measure(@runs[..count], among.places, among.padded_tags, edit @squares, edit @tags)
  circles = u32(grid.radii.size)
  compare(@squares[..size], @tags[..size], step, circles, @stride, edit @padded_cells[..size])
}

// Returns how many runs there are that aren't empty, and how many stems they hold.
simd fn list_runs(
  centers: [u32],
  spots: [Spot],
  places: [i16],
  chords: [List<Chord>],
  starts: [u32],
  is_forward: Bool,
  edit runs: [Run],
) -> (Size, Size) {
  require chords.size == levels

  var count: Size = 0, stems = 0
  for center in centers {
    spot = spots[center]
    origin = [places[2 * Int(center)], places[2 * Int(center) + 1]]
    (column, least) = (Int(spot / levels), if is_forward { center + 1 } else { 0 })
    for chord in chords[spot % levels] {
      (start, end) = (max(starts[column + chord.start], least), starts[column + chord.end])
      runs[count] = Run { center, start, end, origin }
      count += Int(start < end)
      stems += Int(end) - start
    }
  }

  (count, stems)
}

// Lists each stem's tag and squared distance. Each tile is stored over the unused lanes of the one
// before, and only those lanes can overflow.
simd fn measure(
  runs: [Run],
  all_places: [i16],
  all_tags: [u16],
  edit all_squares: [i32],
  edit tags: [u16],
) {
  require all_places.size == 2 * all_tags.size, tags.size == all_squares.size
  proved require every run in runs { run.start < run.end }
  claim are_measured(visits(runs), all_places, all_tags, all_squares, tags)

  var size: Size = 0
  for at, run in runs {
    invariant size == visits(runs[..at]).size
    invariant are_measured(visits(runs[..at]), all_places, all_tags, all_squares, tags)

    spec (done, first) = (visits(runs[..at]), size)
    var origin = [i16(0); 32], slot = Int(run.start)
    for lane in 0..32 { origin[lane] = run.origin[lane % 2] }
    loop {
      invariant run.start <= slot < run.end and size == first + slot - run.start
      invariant are_measured(
        done + run.visits_before(slot),
        all_places,
        all_tags,
        all_squares,
        tags,
      )

      spec (squares_were, tags_were) = (all_squares, tags)
      tags[size..size + tile_size].copy_from(all_tags[slot..slot + tile_size])
      measure_tile(
        all_places[2 * slot..2 * slot + 2 * tile_size],
        origin,
        edit all_squares[size..size + tile_size],
      )
      prove every lane in 0..tile_size {
        all_squares[size + lane] == wrapped_square(all_places, slot + lane, run.origin)
      }

      proof tile_extends(
        done, run, slot, all_places, all_tags, squares_were, tags_were, all_squares, tags,
      )
      size += min(run.end - slot, tile_size)
      slot += tile_size
      if slot >= run.end { break }
    }

    prove visits(runs[..at + 1]) == done + run.visits_before(run.end)
  }
}

inline fn measure_tile(places: [i16], origin: [i16; 32], edit squares: [i32]) {
  proved require places.size == 2 * tile_size, squares.size == tile_size
  proved require every lane in 0..32 { origin[lane] == origin[lane % 2] }
  claim every lane in 0..tile_size {
    squares[lane] == wrapped_square(places, lane, [origin[0], origin[1]])
  }

  for part in 0..tile_size / 16 {
    invariant every lane in 0..16 * part {
      squares[lane] == wrapped_square(places, lane, [origin[0], origin[1]])
    }

    var gaps = [i16(0); 32], row = [i32(0); 16]
    for lane in 0..32 { gaps[lane] = places[32 * part + lane] -% origin[lane] }
    for lane in 0..16 {
      (dx, dy) = (i32(gaps[2 * lane]), i32(gaps[2 * lane + 1]))
      row[lane] = dx * dx +% dy * dy
    }

    prove every lane in 0..16 {
      row[lane] == wrapped_square(places, 16 * part + lane, [origin[0], origin[1]])
    }

    for lane in 0..16 { squares[16 * part + lane] = row[lane] }
  }
}

// A square root picks the circle whose edge is nearest to each stem, give or take far less than a
// step. Comparing with that circle's threshold, in whole numbers, then gives the exact ring.
simd fn compare(
  squares: [i32],
  tags: [u16],
  step: u32,
  circles: u32,
  stride: u32,
  edit cells: [u32],
) {
  require tags.size == squares.size, cells.size == squares.size
  proved require 0 < step <= near_limit, (circles + 1) * stride <= u32.max_value()
  proved require squares.size % tile_size == 0
  claim every at, cell in cells {
    is_compared(squares[at], tags[at], step, circles, stride, cell)
  }

  per_step = 1.0 / F32(step)
  for tile in 0..squares.size / tile_size {
    invariant every at in 0..tile * tile_size {
      is_compared(squares[at], tags[at], step, circles, stride, cells[at])
    }

    first = tile * tile_size
    var nearest = [u32(0); tile_size], found = [u32(0); tile_size]
    for lane in 0..tile_size {
      invariant every at in 0..lane { is_nearest(squares[first + at], step, nearest[at]) }

      nearest[lane] = nearest_circle(squares[first + lane], proof_only(step), per_step)
    }

    for lane in 0..tile_size {
      invariant every at in 0..lane {
        is_compared(squares[first + at], tags[first + at], step, circles, stride, found[at])
      }

      found[lane] =
        cell_of(squares[first + lane], tags[first + lane], nearest[lane], step, circles, stride)
    }

    for lane in 0..tile_size { cells[first + lane] = found[lane] }
    prove every at in first..first + tile_size { cells[at] == found[at - first] }
  }
}

inline fn nearest_circle(square: i32, step: ProofOnly<u32>, per_step: F32) -> u32 {
  proved require 0 < step <= near_limit, identical(per_step, 1.0 / F32(step))
  claim is_nearest(square, step, result)

  steps = F32(square).sqrt().mul_add(per_step, -0.5)
  nearest = steps.to_int_clamped(0, 1 << 16)
  proof if square >= 0 { root_is_near_enough(square, step, nearest) }
  u32(nearest)
}

inline fn cell_of(
  square: i32,
  tag: u16,
  nearest: u32,
  step: u32,
  circles: u32,
  stride: u32,
) -> u32 {
  proved require 0 < step <= near_limit, (circles + 1) * stride <= u32.max_value()
  proved require is_nearest(square, step, nearest)
  claim is_compared(square, tag, step, circles, stride, result)

  radius = nearest *% step +% step
  prove if square >= 0 { radius == (nearest + 1) * step and radius < 1 << 16 }
  prove if square >= 0 { radius *% radius == radius * radius }
  is_outside = u32.wrap(square) > radius *% radius
  ring = min(if is_outside { nearest +% 1 } else { nearest }, circles)
  proof scaling_keeps_order(ring, circles, stride)
  prove if tag < stride { ring *% stride +% u32(tag) == ring * stride + tag }
  proof if square >= 0 and tag < stride {
    ring_is_exact(square, tag, nearest, ring, step, circles, stride)
  }

  ring *% stride +% u32(tag)
}

// Compares each tile with every threshold, which works for any radii. Nothing wraps, since
// coordinates are at most a billion, but the operators keep overflow checks out of the vector code.
simd fn compare_far(search: Search, runs: [Run], stride: u32, edit cells: [u32]) {
  among = search.among
  var size: Size = 0
  for run in runs {
    origin = search.from.point(run.center)
    for slot in run.start..run.end by far_tile_size {
      stems = min(Int(run.end) - slot, far_tile_size)
      var squares = [0; far_tile_size], rings = [0; far_tile_size]
      for lane in 0..stems {
        point = among.point(slot + lane)
        squares[lane] = (point.x - origin.x).pow(2) + (point.y - origin.y).pow(2)
      }

      for radius in among.grid.radii {
        threshold = radius * radius
        for lane in 0..far_tile_size { rings[lane] +%= Int(squares[lane] > threshold) }
      }

      for lane in 0..stems {
        cells[size + lane] = u32(rings[lane] * stride + among.padded_tags[slot + lane])
      }

      size += stems
    }
  }
}

fn Selection.point(self, slot: Size) -> Point { @strips.points[@positions[slot]] }
