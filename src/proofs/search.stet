// Why a search finds each stem in a circle once, in its ring.
part of tiles

// Whether the spot and the low bits are this point's.
spec fn Grid.has_at(self, point: Point, spot: Int, x: i16, y: i16) -> Bool {
  @plot.holds(point)
    and @ground.has(point)
    and spot / levels == @column_of(point)
    and spot % levels == @level_of(point)
    and x == i16.wrap(@ground.closed(point).x)
    and y == i16.wrap(@ground.closed(point).y)
}

spec fn is_in_order(spots: [Spot]) -> Bool { spots.sorted((a, b) => a / levels < b / levels) }

spec fn spots_before(spots: [Spot], column: Int) -> Int {
  spots.count(spot => spot / levels < column)
}

proof fn earlier_columns_come_first(spots: [Spot], column: Int) {
  require is_in_order(spots)
  claim every slot, spot in spots {
    (spot / levels < column) == (slot < spots_before(spots, column))
  }

  if spots.size > 0 { earlier_columns_come_first(spots[..spots.size - 1], column) }
}

spec fn Search.chords_around(self, center: Int) -> List<Chord> {
  tree = @from.trees.get(center) else return []
  @among.grid.chords_around(tree.point, @circle, @is_forward)
}

spec fn Search.visit(self, center: Int, slot: Int) -> Visit {
  origin: [i16; 2] = [@from.places.get(2 * center) else 0, @from.places.get(2 * center + 1) else 0]
  Visit { center, origin, slot }
}

spec fn Search.first_slot(self, center: Int) -> Int {
  if @is_forward { center + 1 } else { 0 }
}

// The first slot that's at least this many columns after a center's.
spec fn Search.slot_at(self, center: Int, offset: Int) -> Int {
  claim 0 <= result <= @among.spots.size

  spots_before(@among.spots, (@from.spots.get(center) else 0) / levels + offset)
}

spec fn Search.visits_on(self, center: Int, chord: Chord) -> List<Visit> {
  range_list(max(@slot_at(center, chord.start), @first_slot(center)), @slot_at(center, chord.end))
    .map(slot => @visit(center, slot))
}

spec fn Search.visits_along(self, center: Int, chords: [Chord]) -> List<Visit> {
  chords.flat_map(chord => @visits_on(center, chord))
}

spec fn Search.visits(self, centers: [u32]) -> List<Visit> {
  centers.flat_map(center => @visits_along(center, @chords_around(center)))
}

proof fn chords_are_proper(grid: Grid, center: Point, circle: Int, is_forward: Bool) {
  claim every chord in grid.chords_around(center, circle, is_forward) {
    chord.start < chord.end and (chord.end > 0 or not is_forward)
  }

  at = circle * levels + grid.level_of(center)
  if 0 <= at < grid.chords.size {
    (radius, level) = (grid.radii[at / levels], at % levels)
    unfold grid.cuts.are_chords(grid.chords[at], radius, level)
    prove every strip, chord in grid.chords[at] { chord.start < chord.end }
  }
}

proof fn run_follows_chord(search: Search, center: Int, passed: Int, run: Run) {
  spec chords = search.chords_around(center)

  require search.suits(1 << 16), 0 <= center < search.from.trees.size, 0 <= passed < chords.size
  require run.center == center, run.origin == search.visit(center, 0).origin
  require run.start == max(search.slot_at(center, chords[passed].start), search.first_slot(center))
  require run.end == search.slot_at(center, chords[passed].end)

  claim run.start <= run.end
  claim identical(
    search.visits_along(center, chords[..passed + 1]),
    search.visits_along(center, chords[..passed]) + run.visits_before(run.end),
  )

  (chord, column) = (chords[passed], search.from.spots[center] / levels)
  chords_are_proper(
    search.among.grid,
    search.from.trees[center].point,
    search.circle,
    search.is_forward,
  )
  earlier_columns_come_first(search.among.spots, column + chord.end)
  prove identical(run.visits_before(run.end), search.visits_on(center, chord))
}

proof fn run_is_added(runs: [Run], run: Run) {
  claim identical(visits(runs + [run]), visits(runs) + run.visits_before(run.end))
}

// Whether a center looks at a slot along this chord.
spec fn Search.is_on(self, center: Int, chord: Chord, slot: Int) -> Bool {
  max(@slot_at(center, chord.start), @first_slot(center)) <= slot < @slot_at(center, chord.end)
}

proof fn slot_is_covered(search: Search, center: Int, slot: Int) {
  spec hits = search.chords_around(center).count(chord => search.is_on(center, chord, slot))

  require search.suits(1 << 16), 0 <= center < search.from.trees.size
  require search.first_slot(center) <= slot < search.among.trees.size

  claim if is_near(
    search.from.trees[center].point,
    search.among.trees[slot].point,
    search.among.grid.radii[search.circle],
  ) {
    hits == 1
  }

  claim if hits > 0 and search.among.grid.near_step is not none {
    search.among.grid.is_close(search.from.trees[center].point, search.among.trees[slot].point)
  }

  (grid, from, to) =
    (search.among.grid, search.from.trees[center].point, search.among.trees[slot].point)
  offset = grid.column_of(to) - grid.column_of(from)
  prove every chord in search.chords_around(center) {
    search.is_on(center, chord, slot) == chord.has(offset)
  } by {
    earlier_columns_come_first(search.among.spots, grid.column_of(from) + chord.start)
    earlier_columns_come_first(search.among.spots, grid.column_of(from) + chord.end)
  }

  grid_covers_the_circle(grid, from, to, search.circle, search.is_forward)
}

spec fn Search.is_sound(self, visit: Visit) -> Bool {
  opaque
  center = @from.trees.get(visit.center) else return false
  other = @among.trees.get(visit.slot) else return false
  visit.origin == @visit(visit.center, 0).origin
    and (@among.grid.near_step is none or @among.grid.is_close(center.point, other.point))
}

proof fn chord_is_sound(search: Search, center: Int, chord: Chord) {
  require search.suits(1 << 16), search.chords_around(center).has(chord)
  claim every visit in search.visits_on(center, chord) { search.is_sound(visit) }

  prove every visit in search.visits_on(center, chord) { search.is_sound(visit) } by {
    slot_is_covered(search, center, visit.slot)
    count_range(search.chords_around(center), each => search.is_on(center, each, visit.slot))
    unfold search.is_sound(visit)
  }
}

proof fn visits_are_sound(search: Search, centers: [u32], stride: Int) {
  require search.suits(stride)
  claim every visit in search.visits(centers) { search.is_sound(visit) }

  prove every center in centers {
    every visit in search.visits_along(center, search.chords_around(center)) {
      search.is_sound(visit)
    }
  } by {
    prove every chord in search.chords_around(center) {
      every each in search.visits_on(center, chord) { search.is_sound(each) }
    } by {
      chord_is_sound(search, center, chord)
    }
  }
}

// Whether the stem that's visited has this tag, and is in circle `k`.
spec fn Search.is_match(self, center: Int, slot: Int, k: Int, tag: Int) -> Bool {
  from = @from.trees.get(center) else return false
  other = @among.trees.get(slot) else return false
  radius = @among.grid.radii.get(k) else return false
  other.label == tag and is_near(from.point, other.point, radius)
}

spec fn Search.is_cell(self, visit: Visit, stride: Int, cell: Int) -> Bool {
  opaque
  every k in 0..@among.grid.radii.size {
    every tag in 0..stride {
      is_within(cell, stride, k, tag) == @is_match(visit.center, visit.slot, k, tag)
    }
  }
}

spec fn Search.are_cells(self, all: [Visit], stride: Int, cells: [u32]) -> Bool {
  all.size <= cells.size and every at, visit in all { @is_cell(visit, stride, cells[at]) }
}

spec fn square_between(a: Point, b: Point) -> Int {
  (b.x - a.x) * (b.x - a.x) + (b.y - a.y) * (b.y - a.y)
}

proof fn low_bits_give_the_gap(a: Centimeters, b: Centimeters) {
  require (b - a).abs() <= near_limit
  claim i16.wrap(b) -% i16.wrap(a) == b - a
}

proof fn square_is_exact(dx: i16, dy: i16) {
  require dx >= -near_limit, dy >= -near_limit
  claim square_of(dx, dy) == dx * dx + dy * dy, square_of(dx, dy) >= 0
}

proof fn near_cell_is_right(search: Search, visit: Visit, stride: Int, step: Int, cell: Int) {
  spec among = search.among

  require search.suits(stride),
    search.is_sound(visit),
    among.grid.near_step is some(own) and own == step
  require 0 <= visit.slot < among.padded_tags.size
  require is_compared(
    wrapped_square(among.places, visit.slot, visit.origin),
    among.padded_tags[visit.slot],
    step,
    among.grid.radii.size,
    stride,
    cell,
  )

  claim search.is_cell(visit, stride, cell)

  unfold search.is_sound(visit)
  (center, other) = (search.from.trees[visit.center].point, among.trees[visit.slot].point)
  (from, to) = (among.grid.ground.closed(center), among.grid.ground.closed(other))
  square = wrapped_square(among.places, visit.slot, visit.origin)
  low_bits_give_the_gap(from.x, to.x)
  low_bits_give_the_gap(from.y, to.y)
  square_is_exact(i16(to.x - from.x), i16(to.y - from.y))
  prove square == square_between(from, to)
  unfold is_compared(
    square,
    among.padded_tags[visit.slot],
    step,
    among.grid.radii.size,
    stride,
    cell,
  )
  prove every k, radius in among.grid.radii {
    (cell / stride <= k) == is_near(center, other, radius)
  } by {
    circles_keep_their_stems(among.grid.ground, center, other, radius)
    prove radius == (k + 1) * step
    unfold is_near(from, to, radius)
  }

  unfold search.is_cell(visit, stride, cell)
}

pub spec fn ring_of(radii: [Centimeters], center: Point, other: Point) -> Int {
  radii.count(radius => square_between(center, other) > radius * radius)
}

pub proof fn smaller_circles_come_first(radii: [Centimeters], center: Point, other: Point) {
  require radii.sorted((a, b) => a < b)
  claim every k, radius in radii {
    (ring_of(radii, center, other) <= k) == is_near(center, other, radius)
  }

  if radii.last() is some(largest) {
    smaller_circles_come_first(radii[..radii.size - 1], center, other)
  }
}

proof fn far_cell_is_right(search: Search, visit: Visit, stride: Int, cell: Int) {
  require search.suits(stride),
    0 <= visit.center < search.from.trees.size,
    0 <= visit.slot < search.among.trees.size
  require cell
    == ring_of(
      search.among.grid.radii,
      search.from.trees[visit.center].point,
      search.among.trees[visit.slot].point,
    ) * stride + search.among.trees[visit.slot].label
  claim search.is_cell(visit, stride, cell)

  (from, to) = (search.from.trees[visit.center].point, search.among.trees[visit.slot])
  smaller_circles_come_first(search.among.grid.radii, from, to.point)
}

spec fn Search.matches(self, all: [Visit], k: Int, tag: Int) -> Int {
  all.count(visit => @is_match(visit.center, visit.slot, k, tag))
}

proof fn part_of_a_range(size: Int, from: Int, to: Int, passes: fn(Int) -> Bool) {
  require 0 <= from, 0 <= to <= size
  claim range_list(from, to).count(passes)
    == range_list(0, size).count(at => from <= at < to and passes(at))
}

// Each slot that matches is visited once for each chord that it's on.
proof fn visits_by_slot(search: Search, center: Int, chords: [Chord], k: Int, tag: Int) {
  spec slots = range_list(0, search.among.spots.size)

  require center >= 0

  claim search.matches(search.visits_along(center, chords), k, tag) == slots.sum(slot => {
    if search.is_match(center, slot, k, tag) {
      chords.count(chord => search.is_on(center, chord, slot))
    } else {
      0
    }
  })

  if chords.last() is some(last) {
    others = chords[..chords.size - 1]
    visits_by_slot(search, center, others, k, tag)
    start = max(search.slot_at(center, last.start), search.first_slot(center))
    part_of_a_range(
      slots.size,
      start,
      search.slot_at(center, last.end),
      slot => search.is_match(center, slot, k, tag),
    )
    prove search.matches(search.visits_on(center, last), k, tag) == slots.count(
      slot => search.is_on(center, last, slot) and search.is_match(center, slot, k, tag)
    )
    prove identical(
      search.visits_along(center, chords),
      search.visits_along(center, others) + search.visits_on(center, last),
    )
    prove every slot in slots {
      chords.count(chord => search.is_on(center, chord, slot))
        == others.count(chord => search.is_on(center, chord, slot))
          + Int(search.is_on(center, last, slot))
    }
  }
}

proof fn visits_are_neighbors(search: Search, center: Int, k: Int, tag: Int) {
  spec chords = search.chords_around(center)

  require search.suits(1 << 16), center >= 0, 0 <= k <= search.circle

  claim search.matches(search.visits_along(center, chords), k, tag)
    == search.neighbors(center, k, tag)

  if center < search.from.trees.size {
    (trees, radii, first) = (search.among.trees, search.among.grid.radii, search.first_slot(center))
    visits_by_slot(search, center, chords, k, tag)
    prove every slot in 0..trees.size {
      if search.is_match(center, slot, k, tag) {
        chords.count(chord => search.is_on(center, chord, slot)) == Int(slot >= first)
      }
    } by {
      model.larger_circles_hold_more(
        search.from.trees[center].point,
        trees[slot].point,
        radii[k],
        radii[search.circle],
      )
      if slot >= first { slot_is_covered(search, center, slot) }
    }

    prove search.matches(search.visits_along(center, chords), k, tag)
      == range_list(0, trees.size)
        .count(slot => first <= slot < trees.size and search.is_match(center, slot, k, tag))
    part_of_a_range(trees.size, first, trees.size, slot => search.is_match(center, slot, k, tag))
    prove identical(trees[first..], range_list(first, trees.size).map(slot => trees[slot]))
  }
}

proof fn cells_are_neighbors(
  search: Search,
  centers: [u32],
  cells: [u32],
  stride: Int,
  k: Int,
  tag: Int,
) {
  spec all = search.visits(centers)

  require search.suits(stride), 0 <= k <= search.circle, 0 <= tag < stride
  require cells.size == all.size, search.are_cells(all, stride, cells)

  claim cells_within(cells, stride, k, tag)
    == centers.sum(center => search.neighbors(center, k, tag))

  prove every at, visit in all {
    is_within(cells[at], stride, k, tag) == search.is_match(visit.center, visit.slot, k, tag)
  }

  all_visits_are_neighbors(search, centers, k, tag)
}

proof fn all_visits_are_neighbors(search: Search, centers: [u32], k: Int, tag: Int) {
  require search.suits(1 << 16), 0 <= k <= search.circle
  claim search.matches(search.visits(centers), k, tag)
    == centers.sum(center => search.neighbors(center, k, tag))

  if centers.last() is some(last) {
    others = centers[..centers.size - 1]
    all_visits_are_neighbors(search, others, k, tag)
    visits_are_neighbors(search, last, k, tag)
  }
}
