// Why a circle's chords cover each stem in it once, and only stems that 16 bits can measure.
part of tiles

spec fn Cuts.level_of(self, point: Point) -> Int {
  claim 0 <= result < levels

  point.y % @strip_height * levels / @strip_height
}

spec fn Grid.column_of(self, point: Point) -> Int {
  Point { x, y } = @ground.closed(point)
  @corner_column + y / @cuts.strip_height * @cuts.columns_per_strip + x / @cuts.column_width
}

spec fn Grid.level_of(self, point: Point) -> Int { @cuts.level_of(@ground.closed(point)) }

// The least and greatest heights in a strip that have this level.
spec fn Cuts.lowest(self, level: Int) -> Int { level * @strip_height / levels }
spec fn Cuts.highest(self, level: Int) -> Int { ((level + 1) * @strip_height - 1) / levels }

// Strips are counted from the center's.
spec fn Cuts.first_strip(self, radius: Int, level: Int) -> Int {
  (@lowest(level) - radius).floor_div(@strip_height)
}

spec fn Cuts.last_strip(self, radius: Int, level: Int) -> Int {
  (@highest(level) + radius) / @strip_height
}

spec fn Cuts.gap(self, level: Int, strip: Int) -> Int {
  max(
    max(strip * @strip_height - @highest(level), @lowest(level) - (strip + 1) * @strip_height + 1),
    0,
  )
}

// The chord goes as far each way as the circle does in its strip, and less than a column past the
// radius.
spec fn Cuts.is_chord(self, chord: Chord, radius: Int, level: Int, strip: Int) -> Bool {
  opaque
  each_way = chord.end - 1 - strip * @columns_per_strip
  (beyond, gap) = (each_way * @column_width + 1, @gap(level, strip))
  each_way >= 0
    and chord.start == strip * @columns_per_strip - each_way
    and beyond <= radius + @column_width
    and beyond * beyond + gap * gap > radius * radius
}

spec fn Cuts.are_chords(self, chords: [Chord], radius: Int, level: Int) -> Bool {
  opaque
  first = @first_strip(radius, level)
  chords.size == max(@last_strip(radius, level) + 1 - first, 0)
    and every at, chord in chords { @is_chord(chord, radius, level, first + at) }
}

spec fn Cuts.has_border(self, plot: Plot, radius: Int) -> Bool {
  @columns_per_strip > plot.width / @column_width + radius / @column_width + 1
}

spec fn Cuts.stays_near(self, radius: Int) -> Bool {
  radius + 2 * max(@strip_height, @column_width) <= near_limit
}

proof fn squares_keep_order(a: Int, b: Int) {
  require 0 <= a <= b.abs()
  claim a * a <= b * b
}

proof fn chord_from_root(
  cuts: Cuts,
  chord: Chord,
  radius: Int,
  level: Int,
  strip: Int,
  half: Int,
  each_way: Int,
) {
  spec gap = cuts.gap(level, strip)

  require radius >= 0,
    half >= 0,
    half * half <= radius * radius - gap * gap < (half + 1) * (half + 1)
  require half <= each_way * cuts.column_width < half + cuts.column_width
  require chord.start == strip * cuts.columns_per_strip - each_way
  require chord.end == strip * cuts.columns_per_strip + each_way + 1

  claim cuts.is_chord(chord, radius, level, strip)

  prove half <= radius
  squares_keep_order(half + 1, each_way * cuts.column_width + 1)
}

spec fn Chord.has(self, offset: Int) -> Bool { @start <= offset < @end }

spec fn is_close(a: Point, b: Point) -> Bool {
  (b.x - a.x).abs() <= near_limit and (b.y - a.y).abs() <= near_limit
}

spec fn Grid.is_close(self, a: Point, b: Point) -> Bool {
  is_close(@ground.closed(a), @ground.closed(b))
}

spec fn Cuts.strips_apart(self, center: Point, other: Point) -> Int {
  other.y / @strip_height - center.y / @strip_height
}

spec fn Cuts.columns_apart(self, center: Point, other: Point) -> Int {
  other.x / @column_width - center.x / @column_width
}

spec fn Cuts.offset(self, center: Point, other: Point) -> Int {
  @strips_apart(center, other) * @columns_per_strip + @columns_apart(center, other)
}

proof fn strips_cover_the_circle(cuts: Cuts, center: Point, other: Point, radius: Int) {
  spec (level, strip) = (cuts.level_of(center), cuts.strips_apart(center, other))
  spec is_covered = cuts.first_strip(radius, level) <= strip <= cuts.last_strip(radius, level)

  require radius >= 0

  claim cuts.gap(level, strip) <= (other.y - center.y).abs()
  claim if is_near(center, other, radius) { is_covered }
  claim if is_covered { (other.y - center.y).abs() <= radius + 2 * cuts.strip_height }

  (height, first, last) =
    (cuts.strip_height, cuts.first_strip(radius, level), cuts.last_strip(radius, level))
  prove first * height <= cuts.lowest(level) - radius < first * height + height
  prove if is_near(center, other, radius) { (other.y - center.y).abs() <= radius }
}

proof fn chord_covers_its_strip(
  cuts: Cuts,
  plot: Plot,
  chord: Chord,
  radius: Int,
  strip: Int,
  center: Point,
  other: Point,
) {
  spec (level, own_strip) = (cuts.level_of(center), cuts.strips_apart(center, other))
  spec is_hit = chord.has(cuts.offset(center, other))

  require radius >= 0, plot.holds(center), plot.holds(other), cuts.has_border(plot, radius)
  require cuts.is_chord(chord, radius, level, strip)

  claim if is_hit { strip == own_strip }
  claim if is_hit { (other.x - center.x).abs() <= radius + 2 * cuts.column_width }
  claim if strip == own_strip and is_near(center, other, radius) { is_hit }

  (width, apart) = (cuts.column_width, cuts.columns_apart(center, other))
  each_way = chord.end - 1 - strip * cuts.columns_per_strip
  prove 0 <= each_way <= radius / width + 1
  prove center.x / width <= plot.width / width
  prove is_hit == (strip == own_strip and -each_way <= apart <= each_way)

  scaling_keeps_order(apart, each_way, width)
  if strip == own_strip and not is_hit {
    strips_cover_the_circle(cuts, center, other, radius)
    squares_keep_order(cuts.gap(level, strip), other.y - center.y)
    squares_keep_order(each_way * width + 1, other.x - center.x)
  }
}

proof fn chords_cover_the_circle(
  cuts: Cuts,
  plot: Plot,
  chords: [Chord],
  radius: Int,
  center: Point,
  other: Point,
) {
  spec hits = chords.count(chord => chord.has(cuts.offset(center, other)))

  require radius >= 0, plot.holds(center), plot.holds(other), cuts.has_border(plot, radius)
  require cuts.are_chords(chords, radius, cuts.level_of(center))

  claim if is_near(center, other, radius) { hits == 1 }
  claim if hits > 0 and cuts.stays_near(radius) { is_close(center, other) }

  (first, offset) = (cuts.first_strip(radius, cuts.level_of(center)), cuts.offset(center, other))
  own = cuts.strips_apart(center, other) - first
  strips_cover_the_circle(cuts, center, other, radius)
  prove every at, chord in chords { at == own or not chord.has(offset) } by {
    chord_covers_its_strip(cuts, plot, chord, radius, first + at, center, other)
  }

  if 0 <= own < chords.size {
    chord_covers_its_strip(cuts, plot, chords[own], radius, first + own, center, other)
  }
}

// The chords that a search follows around a center.
spec fn Grid.chords_around(self, center: Point, circle: Int, is_forward: Bool) -> List<Chord> {
  at = circle * levels + @level_of(center)
  if not (0 <= at < @chords.size) {
    []
  } else if is_forward {
    @forward_chords[at]
  } else {
    @chords[at]
  }
}

proof fn grid_covers_the_circle(
  grid: Grid,
  center: Point,
  other: Point,
  circle: Int,
  is_forward: Bool,
) {
  spec (from, to) = (grid.ground.closed(center), grid.ground.closed(other))
  spec offset = grid.column_of(other) - grid.column_of(center)
  spec hits = grid.chords_around(center, circle, is_forward).count(chord => chord.has(offset))

  require 0 <= circle < grid.radii.size, grid.ground.has(center), grid.ground.has(other)
  require offset >= 0 or not is_forward

  claim if is_near(center, other, grid.radii[circle]) { hits == 1 }
  claim if hits > 0 and grid.near_step is not none { is_close(from, to) }

  at = circle * levels + grid.level_of(center)
  circles_keep_their_stems(grid.ground, center, other, grid.radii[circle])
  prove offset == grid.cuts.offset(from, to)
  chords_cover_the_circle(
    grid.cuts,
    grid.ground.closed_plot,
    grid.chords[at],
    grid.radii[circle],
    from,
    to,
  )
  prove hits == grid.chords[at].count(chord => chord.has(grid.cuts.offset(from, to)))
}
