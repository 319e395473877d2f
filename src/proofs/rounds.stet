// Why a round's batches hold each forest's plain counts, whichever counter they came from.
part of shuffles

spec fn lane_labels(forests: [List<Int>], lane: Int) -> List<Int> {
  forests.get(if lane < forests.size { lane } else { 0 }) else []
}

spec fn labels_of<L: AnyLabel + Plain>(forests: [List<L>]) -> List<List<Int>> {
  forests.map(labels => numbers(labels))
}

spec fn Trial.distances(self) -> Int { @layout.radii.size }

// Whether these are the labels of the batch that starts at forest `first`.
spec fn Trial.are_shuffles(self, forests: [List<Int>], first: Int) -> Bool {
  opaque
  forests.size == min(@size - first, batch_size)
    and forests.size > 0
    and (first != 0 or forests[0] == @real)
    and every labels in forests { is_permutation(labels, @real) }
}

spec fn Round.suits(self, forests: [List<Int>]) -> Bool {
  every labels in forests {
    labels.size == @layout.points.size and are_stems(@stems, labels)
  }
}

proof fn shuffles_keep_the_stems(round: Round, forests: [List<Int>], first: Int) {
  require round.trial.are_shuffles(forests, first)
  claim round.suits(forests)

  prove every labels in forests {
    every species, size in round.stems { size == labels.count(label => label == species) }
  } by {
    permutation_filter(labels, round.trial.real, label => label == species)
  }
}

// Whether each forest's totals have the pairs of these blocks.
spec fn Trial.are_totals(self, totals: [Totals], forests: [List<Int>], blocks: [Block]) -> Bool {
  opaque
  totals.size == forests.size and every forest, each in totals {
    each.size() == common.cells_for(@species, @distances()) and every at in 0..each.size() {
      query = query_of(forests[forest], @species, at)
      not (0 <= query.k < @distances()) or each.at(at) == growth_of(blocks, @layout, query)
    }
  }
}

spec fn Trial.are_blocks(self, blocks: [Block]) -> Bool {
  opaque
  every query: Query {
    query.labels.size != @layout.points.size
      or growth_of(blocks, @layout, query) == neighbors.plain_growth(@layout, query)
  }
}

spec fn Round.are_lists(self, listed: Lists?, at: Int) -> Bool {
  opaque
  block = @blocks.get(at) else return true
  listed is some(lists)
    and is_permutation(lists.block.centers, block.centers)
    and every query: Query {
      not (0 <= query.k < @layout.radii.size) or lists.growth(query) == block.growth(@layout, query)
    }
}

proof fn centers_are_stems(
  layout: Layout,
  block: Block,
  ordered: Block,
  labels: [Int],
  species: Int,
) {
  require block.has_no_repeats(layout),
    is_permutation(ordered.centers, block.centers),
    labels.size == layout.points.size
  claim ordered.centers_with(labels, species) <= labels.count(label => label == species)

  query = Query { labels, center: species, neighbor: 0, k: 0 }
  a_query_has_no_repeats(layout, block, query)
  permutation_filter(ordered.centers, block.centers, stem => labels.get(stem) == species)
}

proof fn a_query_has_no_repeats(layout: Layout, block: Block, query: Query) {
  require block.has_no_repeats(layout), query.labels.size == layout.points.size
  claim block.centers_with(query.labels, query.center)
    <= query.labels.count(label => label == query.center)
}

spec fn triangle(species: Int) -> Int { species * (species + 1) / 2 }

// The first series of a species and a common one.
spec fn common_start(b: Int) -> Int {
  opaque
  triangle(b) - triangle(max(b - common.species_limit, 0))
}

proof fn one_more_species(b: Int) {
  require b >= 0
  claim common_start(b + 1) == common_start(b) + min(b + 1, common.species_limit)
}

spec fn common_place(a: Int, b: Int, distances: Int, k: Int) -> Int {
  opaque
  (common_start(b) + a) * distances + k
}

// Whether the cells are listed as far as species `b`, common species `a` and distance `k`.
spec fn are_cells(cells: [u32], species: Int, distances: Int, b: Int, a: Int, k: Int) -> Bool {
  cells.size == common_place(a, b, distances, k) and every high in 0..species {
    every low in 0..min(high + 1, common.species_limit) {
      every at in 0..distances {
        is_done = high < b or (high == b and (low < a or (low == a and at < k)))
        not is_done
          or (cells.get(common_place(low, high, distances, at)) is some(cell)
            and cell == common.cell_of(species, low, high, at))
      }
    }
  }
}

spec fn twice_if(is_doubled: Bool, count: Int) -> Int {
  if is_doubled { 2 * count } else { count }
}

// Whether a series has how much a pair's count grows at each distance.
spec fn Trial.is_series(
  self,
  packed: Packed,
  series: Int,
  forests: [List<Int>],
  a: Int,
  b: Int,
  is_doubled: Bool,
) -> Bool {
  opaque
  packed.series.get(series) is some(rows) and rows.size == @distances() and every k, row in rows {
    every lane in 0..batch_size {
      row[lane] == twice_if(is_doubled, @layout.growth(lane_labels(forests, lane), a, b, k))
    }
  }
}

spec fn Trial.is_common(self, packed: Packed, forests: [List<Int>]) -> Bool {
  opaque
  every b in 0..@species {
    every a in 0..min(b + 1, common.species_limit) {
      @is_series(packed, common_start(b) + a, forests, a, b, a == b)
    }
  }
}

spec fn Trial.is_rare(self, packed: Packed, forests: [List<Int>]) -> Bool {
  opaque
  first = common.species_limit
  every b in first..@species {
    every a in first..b + 1 {
      @is_series(packed, triangle(b - first) + a - first, forests, a, b, false)
    }
  }
}

spec fn Trial.are_centers(self, centers: [Centers], forests: [List<Int>], lanes: Int) -> Bool {
  opaque
  every species in 0..@species {
    every k, radius in @layout.radii {
      every lane in 0..min(lanes, batch_size) {
        centers.get(species * @distances() + k) is some(row)
          and row[lane] == @layout.forest(lane_labels(forests, lane)).centers(species, radius)
      }
    }
  }
}

spec fn is_packed(packed: Packed, totals: [Totals], cells: [u32], length: Int) -> Bool {
  length > 0 and packed.series.size == cells.size / length and every at, rows in packed.series {
    at * length + length <= cells.size
      and are_counts(rows, totals, cells[at * length..at * length + length])
  }
}

proof fn a_row_has_its_cell(
  packed: Packed,
  totals: [Totals],
  cells: [u32],
  length: Int,
  series: Int,
  k: Int,
  lane: Int,
) {
  require is_packed(packed, totals, cells, length), cells.size % length == 0
  require 0 <= k < length, 0 <= series * length + k < cells.size, 0 <= lane < batch_size
  claim 0 <= series < packed.series.size
    and packed.series[series].size == length
    and totals.size > 0
    and packed.series[series][k][lane]
      == totals[if lane < totals.size { lane } else { 0 }].at(cells[series * length + k])
}

proof fn a_common_row_is_plain(
  round: Round,
  packed: Packed,
  totals: [Totals],
  cells: [u32],
  forests: [List<Int>],
  blocks: [Block],
  a: Int,
  b: Int,
  k: Int,
  lane: Int,
) {
  spec (trial, distances, series) = (round.trial, round.trial.distances(), common_start(b) + a)

  require round.suits(forests), trial.are_totals(totals, forests, blocks), trial.are_blocks(blocks)
  require is_packed(packed, totals, cells, distances), cells.size % distances == 0
  require are_cells(cells, trial.species, distances, trial.species, 0, 0)
  require 0 <= a <= b < trial.species,
    a < common.species_limit,
    0 <= k < distances,
    0 <= lane < batch_size

  claim packed.series.get(series) is some(rows)
    and rows.size == distances
    and rows[k][lane] == twice_if(a == b, trial.layout.growth(lane_labels(forests, lane), a, b, k))

  (cell, forest) =
    (common.cell_of(trial.species, a, b, k), if lane < forests.size { lane } else { 0 })
  unfold common_place(a, b, distances, k)
  a_row_has_its_cell(packed, totals, cells, distances, series, k, lane)
  unfold trial.are_blocks(blocks)
  common.a_cell_has_its_query(forests[forest], trial.species, distances, a, b, k)
  query = query_of(forests[forest], trial.species, cell)
  prove totals[forest].at(cell) == growth_of(blocks, trial.layout, query)
}

spec fn Trial.is_pooled(self, totals: Totals, labels: [Int]) -> Bool {
  opaque
  first = common.species_limit
  every b in 0..@species - first {
    every a in 0..b + 1 {
      every k in 0..@distances() {
        totals.at(pairs.pair_cell(a, b, @distances(), k))
          == @layout.growth(labels, first + a, first + b, k)
      }
    }
  }
}

proof fn a_rare_row_is_plain(
  trial: Trial,
  packed: Packed,
  totals: [Totals],
  cells: [u32],
  forests: [List<Int>],
  a: Int,
  b: Int,
  k: Int,
  lane: Int,
) {
  spec (first, distances) = (common.species_limit, trial.distances())
  spec series = triangle(b - first) + a - first

  require totals.size == forests.size,
    every forest, each in totals { trial.is_pooled(each, forests[forest]) }
  require is_packed(packed, totals, cells, distances), cells.size % distances == 0
  require cells.size == triangle(trial.species - first) * distances,
    every at, cell in cells { cell == at }
  require first <= a <= b < trial.species, 0 <= k < distances, 0 <= lane < batch_size

  claim packed.series.get(series) is some(rows)
    and rows.size == distances
    and rows[k][lane] == trial.layout.growth(lane_labels(forests, lane), a, b, k)

  forest = if lane < forests.size { lane } else { 0 }
  pairs.pair_cell_is_listed(a - first, b - first, trial.species - first, distances, k)
  a_row_has_its_cell(packed, totals, cells, distances, series, k, lane)
  unfold trial.is_pooled(totals[forest], forests[forest])
}

proof fn common_series_are_plain(
  round: Round,
  packed: Packed,
  totals: [Totals],
  cells: [u32],
  forests: [List<Int>],
  batch: Int,
) {
  spec (trial, distances) = (round.trial, round.trial.distances())

  require trial.are_shuffles(forests, round.first + batch * batch_size),
    trial.are_totals(totals, forests, round.blocks[..round.blocks.size])
  require is_packed(packed, totals, cells, distances), cells.size % distances == 0
  require are_cells(cells, trial.species, distances, trial.species, 0, 0)

  claim trial.is_common(packed, forests)

  shuffles_keep_the_stems(round, forests, round.first + batch * batch_size)
  prove every b in 0..trial.species {
    every a in 0..min(b + 1, common.species_limit) {
      trial.is_series(packed, common_start(b) + a, forests, a, b, a == b)
    }
  } by {
    a_common_row_is_plain(round, packed, totals, cells, forests, round.blocks, a, b, 0, 0)
    prove every k, row in packed.series[common_start(b) + a] {
      every lane in 0..batch_size {
        row[lane] == twice_if(a == b, trial.layout.growth(lane_labels(forests, lane), a, b, k))
      }
    } by {
      a_common_row_is_plain(round, packed, totals, cells, forests, round.blocks, a, b, k, lane)
    }
  }
}

proof fn rare_series_are_plain(
  trial: Trial,
  packed: Packed,
  totals: [Totals],
  cells: [u32],
  forests: [List<Int>],
) {
  spec (first, distances) = (common.species_limit, trial.distances())

  require totals.size == forests.size,
    every forest, each in totals { trial.is_pooled(each, forests[forest]) }
  require is_packed(packed, totals, cells, distances), cells.size % distances == 0
  require cells.size == triangle(max(trial.species - first, 0)) * distances,
    every at, cell in cells { cell == at }

  claim trial.is_rare(packed, forests)

  prove every b in first..trial.species {
    every a in first..b + 1 {
      trial.is_series(packed, triangle(b - first) + a - first, forests, a, b, false)
    }
  } by {
    prove every k, row in packed.series[triangle(b - first) + a - first] {
      every lane in 0..batch_size {
        row[lane] == trial.layout.growth(lane_labels(forests, lane), a, b, k)
      }
    } by {
      a_rare_row_is_plain(trial, packed, totals, cells, forests, a, b, k, lane)
    }
  }
}

spec fn Round.is_draft<L: AnyLabel + Plain>(
  self,
  draft: Draft<L>,
  batch: Int,
  blocks: Int,
) -> Bool {
  0 <= blocks <= @blocks.size
    and @trial.are_shuffles(labels_of(draft.forests), @first + batch * batch_size)
    and @trial.are_totals(draft.totals, labels_of(draft.forests), @blocks[..blocks])
}

proof fn draft_can_be_counted<L: AnyLabel + Plain>(
  round: Round,
  draft: Draft<L>,
  batch: Int,
  lists: Lists,
  block: Int,
) {
  require round.is_draft(draft, batch, block),
    block < round.blocks.size,
    round.are_lists(lists, block)
  claim every forest, labels in draft.forests {
    every species, size in round.stems {
      lists.block.centers_with(numbers(labels), species) <= size
    }
  } by {
    shuffles_keep_the_stems(round, labels_of(draft.forests), round.first + batch * batch_size)
    centers_are_stems(
      round.layout,
      round.blocks[block],
      lists.block,
      labels_of(draft.forests)[forest],
      species,
    )
  }
}

proof fn one_more_block<L: AnyLabel + Plain>(
  round: Round,
  before: Draft<L>,
  draft: Draft<L>,
  batch: Int,
  lists: Lists,
  block: Int,
) {
  require round.is_draft(before, batch, block),
    block < round.blocks.size,
    round.are_lists(lists, block)
  require identical(draft.forests, before.forests),
    draft.totals.size == before.totals.size,
    draft.totals.size == draft.forests.size
  require every forest, each in draft.totals {
    each.size() == before.totals[forest].size() and every at in 0..each.size() {
      each.at(at)
        == before.totals[forest].at(at)
          + lists.growth(query_of(numbers(draft.forests[forest]), round.stems.size, at))
    }
  }

  claim round.is_draft(draft, batch, block + 1)

  (blocks, forests) = (round.blocks, labels_of(draft.forests))
  prove every query: Query {
    growth_of(blocks[..block + 1], round.layout, query)
      == growth_of(blocks[..block], round.layout, query) + blocks[block].growth(round.layout, query)
  }
}

spec fn Trial.is_rest(self, rest: Rest) -> Bool {
  @are_centers(rest.centers, rest.labels, batch_size) and @is_rare(rest.rare, rest.labels)
}

// Whether these are the batches of `size` forests, from `first` on.
spec fn Trial.are_batches(self, commons: [Packed], rests: [Rest], first: Int, size: Int) -> Bool {
  rests.size == (size + batch_size - 1) / batch_size
    and commons.size == rests.size
    and every at, rest in rests {
      @are_shuffles(rest.labels, first + at * batch_size)
        and @is_common(commons[at], rest.labels)
        and @is_rest(rest)
    }
}
