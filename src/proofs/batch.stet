// Why a batch's tallies add up its lists, and are settled before a wanted count can wrap.
part of common

// A block's stems, and the labels of each forest.
spec data Batch { block: Block, forests: List<List<Int>> }

spec fn Batch.labels(self, forest: Int) -> List<Int> { @forests.get(forest) else [] }

// What some jobs add to one count of a tally.
spec fn Batch.found(self, shares: [Share], species: Int, forest: Int, lane: Int) -> Int {
  @block.found(shares, @labels(forest), species, lane % species_limit, lane / species_limit)
}

spec fn is_row<L: AnyLabel + Plain>(row: [L; batch_size], forests: [List<Int>], stem: Int) -> Bool {
  forests.size <= batch_size
    and every forest, labels in forests { labels.get(stem) == Int(row[forest].number()) }
}

spec fn Batch.are_centers<L: AnyLabel + Plain>(self, rows: [[L; batch_size]]) -> Bool {
  rows.size == @block.centers.size
    and every at, row in rows { is_row(row, @forests, @block.centers[at]) }
}

spec fn Batch.is_vector(self, vector: Vector, neighbor: Int) -> Bool {
  opaque
  every forest in 0..min(@forests.size, batch_size) {
    every species in 0..species_limit {
      bit_of(vector[forest / lane_bits * species_limit + species], forest % lane_bits)
        == Int(label_at(@block.neighbors, @forests[forest], neighbor - 1) == species)
    }
  }
}

spec fn Batch.are_bits(self, bits: [Vector]) -> Bool {
  bits.size == most_neighbors + 1
    and every neighbor, vector in bits { @is_vector(vector, neighbor) }
}

proof fn bits_say_the_labels(
  batch: Batch,
  bits: [Vector],
  list: [Neighbor],
  forest: Int,
  species: Int,
) {
  require batch.are_bits(bits),
    0 <= forest < batch.forests.size <= batch_size,
    0 <= species < species_limit

  spec (lane, bit) = (forest / lane_bits * species_limit + species, forest % lane_bits)
  claim having(list, bits, lane, bit) == batch.block.with_label(list, batch.labels(forest), species)
}

// Whether some jobs have been added to a tally, in 16 bits.
spec fn Batch.has_added(
  self,
  shares: [Share],
  before: [[Vector; batch_size]],
  tally: [[Vector; batch_size]],
) -> Bool {
  tally.size == before.size and every species in 0..tally.size {
    every forest in 0..min(@forests.size, batch_size) {
      every lane in 0..lanes {
        tally[species][forest][lane]
          == (before[species][forest][lane] + @found(shares, species, forest, lane)) % 65_536
      }
    }
  }
}

spec fn is_clear(tally: [[Vector; batch_size]], species: Int) -> Bool {
  species <= tally.size and every each in 0..species {
    every forest in 0..batch_size {
      every lane in 0..lanes { tally[each][forest][lane] == 0 }
    }
  }
}

// The count that a cell has in the first rows of a tally.
spec fn tallied(tally: [[Vector; batch_size]], rows: Int, forest: Int, offset: Int) -> Int {
  if 0 <= offset < min(rows, tally.size) * lanes and 0 <= forest < batch_size {
    tally[offset / lanes][forest][offset % lanes]
  } else {
    0
  }
}

spec fn Batch.listed(self, shares: [Share], rows: Int, forest: Int, offset: Int) -> Int {
  if 0 <= offset < rows * lanes {
    @found(shares, offset / lanes, forest, offset % lanes)
  } else {
    0
  }
}

spec fn first_cell(pass: Pass, species: Int) -> Int { pass.distance_pair * species * lanes }

spec fn have_sizes_of(totals: [Totals], before: [Totals]) -> Bool {
  totals.size == before.size
    and every forest, each in totals { each.size() == before[forest].size() }
}

spec fn is_at_risk(pass: Pass, stems: Int) -> Bool { stems * pass.longest > u16.max_value() }

// Whether no wanted count has more than it was given, nor those at risk more than is unsettled.
spec fn Batch.bounds(
  self,
  tally: [[Vector; batch_size]],
  shares: [Share],
  pass: Pass,
  stems: [Int],
  unsettled: Int,
) -> Bool {
  stems.size <= tally.size and every species in 0..stems.size {
    every forest in 0..min(@forests.size, batch_size) {
      every lane in 0..lanes {
        tally[species][forest][lane] <= @found(shares, species, forest, lane)
          and (tally[species][forest][lane] <= unsettled or not is_at_risk(pass, stems[species]))
      }
    }
  }
}

spec fn Batch.is_within(self, stems: [Int]) -> Bool {
  @forests.size <= batch_size and @block.centers.size <= 1 << 16 and every labels in @forests {
    every species, size in stems { @block.centers_with(labels, species) <= size }
  }
}

proof fn one_more_page(batch: Batch, pages: [Page], at: Int, species: Int, forest: Int, lane: Int) {
  require 0 <= at < pages.size
  claim batch.found(shares_of(pages[..at]), species, forest, lane)
      + batch.found(pages[at].shares, species, forest, lane)
    == batch.found(shares_of(pages[..at + 1]), species, forest, lane)
  claim batch.found(shares_of(pages[..at + 1]), species, forest, lane)
    <= batch.found(shares_of(pages), species, forest, lane)

  prove identical(pages, pages[..at + 1] + pages[at + 1..])
}

proof fn no_wanted_count_wraps(
  batch: Batch,
  pass: Pass,
  at: Int,
  stems: [Int],
  unsettled: Int,
  before: [[Vector; batch_size]],
  tally: [[Vector; batch_size]],
  species: Int,
  forest: Int,
  lane: Int,
) {
  require 0 <= at < pass.pages.size, pass.is_bounded(), batch.is_within(stems)
  require batch.bounds(before, shares_of(pass.pages[..at]), pass, stems, unsettled)
  require unsettled + pass.pages[at].size <= u16.max_value(),
    batch.has_added(pass.pages[at].shares, before, tally)
  require 0 <= species < stems.size, 0 <= forest < batch.forests.size, 0 <= lane < lanes

  spec gain = tally[species][forest][lane] - before[species][forest][lane]
  claim gain
    == batch.found(shares_of(pass.pages[..at + 1]), species, forest, lane)
      - batch.found(shares_of(pass.pages[..at]), species, forest, lane)
  claim gain <= pass.pages[at].size

  (labels, common, half) = (batch.labels(forest), lane % species_limit, lane / species_limit)
  one_more_page(batch, pass.pages, at, species, forest, lane)
  neighbors.a_page_finds_at_most_its_size(
    batch.block,
    pass.pages[at],
    labels,
    species,
    common,
    half,
  )
  neighbors.each_center_finds_at_most_the_longest(batch.block, pass, labels, species, common, half)
}

proof fn a_pass_fills_its_cells(batch: Batch, pass: Pass, species: Int, forest: Int, cell: Int) {
  require species > 0, cell >= 0
  claim pass.change.times(
    batch.listed(shares_of(pass.pages), species, forest, cell - first_cell(pass, species))
  ) == pass.growth(batch.block, query_of(batch.labels(forest), species, cell))

  scaling_keeps_order(cell / lanes / species, pass.distance_pair, species)
}

// Whether the first members have their bits, and the numbers that no member has are clear.
spec fn Batch.has_bits(self, bits: [Vector], members: [Member], done: Int) -> Bool {
  bits.size == most_neighbors + 1
    and done <= members.size
    and (every at in 0..done {
      bits.get(members[at].number) is some(vector) and @is_vector(vector, members[at].number)
    })
    and every number, vector in bits { 1 <= number <= members.size or vector == zero }
}

spec fn sum_for(nearer: Digits, further: Digits, forest: Int, lane: Int) -> Int {
  (source, bit) = (forest / lane_bits * species_limit + lane % species_limit, forest % lane_bits)
  if lane < species_limit { sum_at(nearer, source, bit) } else { sum_at(further, source, bit) }
}

spec fn are_sums(digits: Digits, list: [Neighbor], bits: [Vector]) -> Bool {
  every lane in 0..lanes {
    every bit in 0..lane_bits { sum_at(digits, lane, bit) == having(list, bits, lane, bit) }
  }
}

proof fn sums_are_found(
  batch: Batch,
  bits: [Vector],
  share: Share,
  nearer: Digits,
  further: Digits,
  species: Int,
  forest: Int,
  lane: Int,
) {
  require batch.are_bits(bits),
    are_sums(nearer, share.nearer, bits),
    are_sums(further, share.further, bits)
  require 0 <= forest < batch.forests.size <= batch_size, 0 <= lane < lanes
  claim batch.found([share], species, forest, lane)
    == if label_at(batch.block.centers, batch.labels(forest), share.center) == species {
      sum_for(nearer, further, forest, lane)
    } else {
      0
    }

  bits_say_the_labels(batch, bits, share.list(lane / species_limit), forest, lane % species_limit)
}

proof fn one_more_job(
  batch: Batch,
  shares: [Share],
  at: Int,
  start: [[Vector; batch_size]],
  before: [[Vector; batch_size]],
  tally: [[Vector; batch_size]],
) {
  require 0 <= at < shares.size,
    batch.has_added(shares[..at], start, before),
    batch.has_added([shares[at]], before, tally)
  claim batch.has_added(shares[..at + 1], start, tally)
}

// Whether a forest's totals have gained the first rows of the tally.
spec fn has_settled(
  pass: Pass,
  species: Int,
  tally: [[Vector; batch_size]],
  rows: Int,
  forest: Int,
  before: Totals,
  totals: Totals,
) -> Bool {
  every cell in 0..totals.size() {
    totals.at(cell)
      == before.at(cell)
        + pass.change.times(tallied(tally, rows, forest, cell - first_cell(pass, species)))
  }
}

// Whether each pair of some jobs is in the totals, or else still in the tally.
spec fn Batch.has_counted(
  self,
  shares: [Share],
  pass: Pass,
  species: Int,
  tally: [[Vector; batch_size]],
  start: [Totals],
  totals: [Totals],
) -> Bool {
  totals.size == start.size and every forest, each in totals {
    every cell in 0..each.size() {
      offset = cell - first_cell(pass, species)
      each.at(cell)
        == start[forest].at(cell) + pass.change.times(
          @listed(shares, species, forest, offset) - tallied(tally, species, forest, offset)
        )
    }
  }
}

proof fn page_is_counted(
  batch: Batch,
  pass: Pass,
  at: Int,
  stems: [Int],
  unsettled: Int,
  before: [[Vector; batch_size]],
  tally: [[Vector; batch_size]],
  start: [Totals],
  totals: [Totals],
) {
  require 0 <= at < pass.pages.size,
    pass.is_bounded(),
    batch.is_within(stems),
    totals.size == batch.forests.size

  spec (earlier, shares) = (shares_of(pass.pages[..at]), shares_of(pass.pages[..at + 1]))

  require batch.bounds(before, earlier, pass, stems, unsettled)
  require batch.has_counted(earlier, pass, stems.size, before, start, totals)
  require unsettled + pass.pages[at].size <= u16.max_value(),
    batch.has_added(pass.pages[at].shares, before, tally)

  claim batch.bounds(tally, shares, pass, stems, unsettled + pass.pages[at].size)
  claim batch.has_counted(shares, pass, stems.size, tally, start, totals)

  prove every species in 0..stems.size {
    every forest in 0..batch.forests.size {
      every lane in 0..lanes {
        gain = tally[species][forest][lane] - before[species][forest][lane]
        gain
            == batch.found(shares, species, forest, lane)
              - batch.found(earlier, species, forest, lane)
          and gain <= pass.pages[at].size
      }
    }
  } by {
    no_wanted_count_wraps(batch, pass, at, stems, unsettled, before, tally, species, forest, lane)
  }
}

pub proof fn a_cell_has_its_query(
  labels: [Int],
  species: Int,
  distances: Int,
  common: Int,
  other: Int,
  k: Int,
) {
  spec at = cell_of(species, common, other, k)

  require 0 <= common < species_limit, 0 <= other < species, 0 <= k < distances

  claim 0 <= at < cells_for(species, distances)
  claim query_of(labels, species, at) == Query { labels, center: other, neighbor: common, k }
}
