// Compares each species and pair with shuffles of the species' labels among the stems.
part proofs/curves, proofs/rounds

import parallel
import random
import ./census { Census }
import ./common { query_of }
import ./finding { Finding }
import ./model { Forest, is_share }
import ./neighbors { Block, Lists, Query, growth_of }
import ./packed { Packed, Row, Totals, are_counts, batch_size }
import ./pairs { AnyLabel, Layout, are_stems, numbers }
import ./plot { Centimeters }
import ./ripley { K, Pair, possible_neighbors, share_of, stems_in }

// This many forests share the making of the neighbor lists, and have their labels kept meanwhile.
const forests_per_round = 32 * batch_size

// Returns a finding for each of the judged, in order.
pub fn run(
  census: Census,
  layout: Layout,
  judged: [Pair],
  shuffles: Size,
  seed: Int,
) -> List<Finding> {
  proved require judged.size > 0, layout.plot == census.plot, layout.points == census.points
  claim every finding in result { judged.has(finding.pair) }
  claim every pair in judged {
    any finding in result { finding.pair == pair }
  }

  spec real = layout.forest(numbers(census.labels))
  claim every finding in result { finding.has_ks_of(real, layout.radii) }

  forests = measure(census, layout, judged, shuffles, seed)
  parallel.filled_by(judged.size, at => judge(census, judged[at], forests, layout.radii))
}

fn judge(census: Census, pair: Pair, forests: Forests, radii: [Centimeters]) -> Finding {
  proved require forests.size > 0,
    forests.trial.is_of(census),
    max(pair.a, pair.b) < forests.trial.species,
    radii == forests.trial.layout.radii
  spec real = forests.trial.layout.forest(numbers(census.labels))
  claim result.pair == pair
  claim every k, reading in result.readings {
    radii.get(k) == reading.distance and real.has_k(pair.a, pair.b, reading.distance, reading.real)
  }

  // It's ranked among the shuffles, at each distance where they all have a K.
  claim if forests.columns(census, pair) returns all { result.ranks_the_first(all, forests.size) }

  columns = forests.columns(census, pair)
  prove every k, column in columns { real.has_k(pair.a, pair.b, radii[k], column[0]) } by {
    the_real_forest_comes_first(forests, census, pair, radii[k], column[0])
  }

  Finding.new(pair, columns, forests.size, radii)
}

// What's counted: `size` forests, for the first `species` species. The other species share the
// next label.
pub spec data Trial { layout: Layout, real: List<Int>, species: Int, size: Int }

pub spec fn Trial.is_of(self, census: Census) -> Bool {
  @layout.plot == census.plot
    and @layout.points == census.points
    and @real == numbers(census.labels).map(label => min(label, @species))
}

// The counts of the real forest, and then of each shuffle. Each list has an item for each batch,
// and a packed series has how much a pair's count grows at each distance.
pub type Forests {
  pub readonly size: Size,
  pub readonly trial: ProofOnly<Trial>,
  distances: Size,
  common: List<Packed>,  // By a species, and then by a common one that's no later.
  rests: List<Rest>,
}
  claim @size == @trial.size,
    @distances == @trial.distances(),
    @trial.are_batches(@common, @rests, 0, @size)

pub spec fn Forests.labels(self, at: Int) -> List<Int> {
  rest = @rests.get(at / batch_size) else return []
  lane_labels(rest.labels, at % batch_size)
}

pub spec fn Forests.forest(self, at: Int) -> Forest {
  opaque
  @trial.layout.forest(@labels(at))
}

pub spec fn Forests.radius(self, k: Int) -> Int { @trial.layout.radii.get(k) else 0 }

// A shuffle changes only which stem has which label.
pub proof fn each_forest_is_a_shuffle(forests: Forests, at: Int) {
  require 0 <= at < forests.size
  claim is_permutation(forests.labels(at), forests.trial.real)
}

// The first forest has the census's own K, though its rarer species share a label.
pub proof fn the_real_forest_comes_first(
  forests: Forests,
  census: Census,
  pair: Pair,
  radius: Int,
  value: F32,
) {
  spec (layout, labels) = (forests.trial.layout, numbers(census.labels))

  require forests.size > 0, forests.trial.is_of(census), max(pair.a, pair.b) < forests.trial.species

  claim forests.forest(0).has_k(pair.a, pair.b, radius, value)
    == layout.forest(labels).has_k(pair.a, pair.b, radius, value)

  each_lane_is_a_shuffle(forests, 0)
  unfold forests.forest(0)
  lumping_keeps_the_pairs(layout, labels, forests.trial.species, pair.a, pair.b, radius)
  lumping_keeps_the_pairs(layout, labels, forests.trial.species, pair.b, pair.a, radius)
  unfold forests.forest(0).possible(pair.a, pair.b, radius)
  unfold layout.forest(labels).possible(pair.a, pair.b, radius)
  unfold layout.forest(labels).has_k(pair.a, pair.b, radius, value)
}

// A batch's other counts.
data Rest {
  centers: List<Centers>,  // By species, and then by distance.
  rare: Packed,            // The pairs of the other species, by their number among those.
  labels: ProofOnly<List<List<Int>>>,
}

// Each forest's count of one species' centers, at one distance.
type Centers = [u32; batch_size]

fn measure(census: Census, layout: Layout, wanted: [Pair], shuffles: Size, seed: Int) -> Forests {
  proved require wanted.size > 0, layout.plot == census.plot, layout.points == census.points
  claim result.size == shuffles + 1,
    result.trial.is_of(census),
    identical(result.trial.layout, layout)
  claim every pair in wanted { max(pair.a, pair.b) < result.trial.species }

  // The rarer species that no pair names are shuffled too, but aren't counted.
  species = wanted.map(pair => max(pair.a, pair.b) + 1).max() else 0
  stems = pairs.stems_of(census.labels, species)
  labels = census.labels.map(label => u16(min(Int(label), species)))

  size = shuffles + 1
  spec trial = Trial { layout, real: numbers(labels), species, size }
  prove are_stems(stems, trial.real)
  blocks = neighbors.blocks(layout)
  var commons = List<Packed>(), rests = List<Rest>(), first: Size = 0
  while first < size {
    invariant first % batch_size == 0 and trial.are_batches(commons, rests, 0, min(first, size))

    round = Round {
      layout,
      blocks,
      stems,
      seed,
      first,
      size: min(size - first, forests_per_round),
      trial: proof_only(trial),
    }

    (more_commons, more_rests) = if species <= u8.max_value() {
      round.count(labels.map(label => u8(label)))
    } else {
      round.count(labels)
    }

    commons.append(more_commons)
    rests.append(more_rests)
    first += forests_per_round
  }

  Forests { size, trial: proof_only(trial), distances: layout.radii.size, common: commons, rests }
}

// Forests that are counted together. `stems` has the size of each species that's wanted.
type Round {
  layout: read Layout,
  blocks: [Block],
  stems: [Int],
  seed: Int,
  first: Size,
  size: Size,
  trial: ProofOnly<Trial>,
}
  claim identical(@trial.layout, @layout), @trial.real.size == @layout.points.size
  claim @trial.are_blocks(@blocks), every block in @blocks { block.has_no_repeats(@layout) }
  claim @trial.species == @stems.size, @stems.size > 0, are_stems(@stems, @trial.real)
  claim @size == min(@trial.size - @first, forests_per_round)

// A batch whose common species are being counted.
data Draft<L> { forests: List<List<L>>, totals: List<Totals> }

fn Round.count<L: AnyLabel + Plain + Equal>(self, real: [L]) -> (List<Packed>, List<Rest>) {
  proved require numbers(real) == @trial.real
  claim @trial.are_batches(result.0, result.1, @first, @size)

  var drafts = parallel.filled_by(@size.ceil_div(batch_size), batch => @draft(real, batch))
  @count_common(edit drafts)

  // The totals and then the labels are freed as they're finished with, to make room for the rest.
  spec counted = drafts
  cells = common_cells(@stems.size, @layout.radii.size)
  bounds = List.filled_by(drafts.size + 1, at => at)
  commons = parallel.map_parts(edit drafts, bounds, (batch, edit one) => {
    @pack_common(batch, cells, edit one[0])
  })

  prove every at, draft in drafts {
    identical(draft.forests, counted[at].forests)
      and @trial.is_common(commons[at], labels_of(draft.forests))
  }

  rests = parallel.map_parts(edit drafts, bounds, (batch, edit one) => {
    @count_rest(batch, replace(edit one[0].forests, []))
  })

  (commons, rests)
}

fn Round.draft<L: AnyLabel + Plain + Equal>(self, real: [L], batch: Size) -> Draft<L> {
  proved require numbers(real) == @trial.real, batch * batch_size < @size
  claim @is_draft(result, batch, 0)

  first = batch * batch_size
  size = min(@size - first, batch_size)
  forests = List.filled_by(size, at => forest_labels(real, @seed, @first + first + at))
  prove every labels in forests { is_permutation(numbers(labels), numbers(real)) } by {
    permutation_map(labels, real, label => Int(label.number()))
  }

  Draft {
    forests,
    totals: List.filled_by(size, _ => common.new_totals(@stems.size, @layout.radii.size)),
  }
}

fn Round.count_common<L: AnyLabel + Plain>(self, edit drafts: [Draft<L>]) {
  proved require every batch, draft in drafts { @is_draft(draft, batch, 0) }
  claim every batch, draft in drafts { @is_draft(draft, batch, @blocks.size) }

  // Each block is listed while the one before is counted, so that no core waits between the two.
  var next = @list(0)
  for block in 0..@blocks.size {
    lists = next.take() else panic("each block has been listed")
    (_, next) =
      parallel.both_complete(() => @count_block(lists, block, edit drafts), () => @list(block + 1))
  }
}

fn Round.list(self, block: Size) -> Lists? {
  claim @are_lists(result, block)

  Lists.new(@layout, try @blocks.get(block))
}

fn Round.count_block<L: AnyLabel + Plain>(
  self,
  lists: Lists,
  block: Size,
  edit drafts: [Draft<L>],
) {
  proved require block < @blocks.size, @are_lists(lists, block)
  proved require every batch, draft in drafts { @is_draft(draft, batch, block) }
  claim every batch, draft in drafts { @is_draft(draft, batch, block + 1) }

  drafts.parallel_each((batch, edit draft) => {
    invariant every at, each in drafts {
      @is_draft(each, at, if at < batch { block + 1 } else { block })
    }

    spec before = draft
    proof draft_can_be_counted(self, draft, batch, lists, block)
    common.count(lists, draft.forests, @stems, edit draft.totals)
    proof one_more_block(self, before, draft, batch, lists, block)
  })
}

fn common_cells(species: Size, distances: Size) -> List<u32> {
  claim are_cells(result, species, distances, species, 0, 0)

  var cells = List<u32>()
  for b in 0..species {
    for a in 0..min(b + 1, common.species_limit) {
      for k in 0..distances {
        invariant are_cells(cells, species, distances, b, a, k)

        cells.push(u32(common.cell(species, a, b, k)))
      }

      prove common_place(a + 1, b, distances, 0) == common_place(a, b, distances, distances)
    }

    prove common_place(0, b + 1, distances, 0)
        == common_place(min(b + 1, common.species_limit), b, distances, 0) by {
      one_more_species(b)
    }
  }

  cells
}

fn Round.pack_common<L: AnyLabel + Plain>(
  self,
  batch: Size,
  cells: [u32],
  edit draft: Draft<L>,
) -> Packed {
  claim identical(draft.forests, old draft.forests)
  claim if @is_draft(old draft, batch, @blocks.size)
      and are_cells(cells, @stems.size, @layout.radii.size, @stems.size, 0, 0) {
    @trial.is_common(result, labels_of(draft.forests))
  } by {
    common_series_are_plain(
      self,
      result,
      (old draft).totals,
      cells,
      labels_of(draft.forests),
      batch,
    )
  }

  Packed.new(replace(edit draft.totals, []), cells, @layout.radii.size)
}

fn Round.count_rest<L: AnyLabel + Plain>(self, batch: Size, forests: [List<L>]) -> Rest {
  spec labels = labels_of(forests)
  proved require @trial.are_shuffles(labels, @first + batch * batch_size)
  claim result.labels == labels, @trial.is_rest(result)

  proof shuffles_keep_the_stems(self, labels, @first + batch * batch_size)
  Rest { centers: @count_centers(forests), rare: @count_rare(forests), labels: proof_only(labels) }
}

fn Round.count_centers<L: AnyLabel + Plain>(self, forests: [List<L>]) -> List<Centers> {
  proved require @suits(labels_of(forests))
  claim @trial.are_centers(result, labels_of(forests), batch_size)

  var centers = List.filled(@stems.size * @layout.radii.size, [u32(0); batch_size])
  for lane in 0..batch_size {
    invariant centers.size == @stems.size * @layout.radii.size
      and @trial.are_centers(centers, labels_of(forests), lane)

    labels = forests[packed.lane_forest(lane, forests.size)]
    prove numbers(labels) == lane_labels(labels_of(forests), lane)
    set_lane(lane, pairs.count_centers(@layout, labels, @stems), edit centers)
  }

  centers
}

fn set_lane(lane: Size, counts: [Int], edit centers: [Centers]) {
  proved require counts.size == centers.size
  claim every cell, row in centers {
    every each in 0..batch_size {
      row[each] == if each == lane { counts[cell] } else { Int((old centers)[cell][each]) }
    }
  }

  for cell, count in counts { centers[cell][lane] = u32(count) }
}

fn Round.count_rare<L: AnyLabel + Plain>(self, forests: [List<L>]) -> Packed {
  proved require @suits(labels_of(forests))
  claim @trial.is_rare(result, labels_of(forests))

  (first, distances) = (common.species_limit, @layout.radii.size)
  species = max(@stems.size - first, 0)
  spec labelings = labels_of(forests)
  totals = parallel.map(forests, labels => pairs.count_pooled(@layout, labels, first, species))

  cells = List.filled_by(pairs.pairs_among(species) * distances, cell => u32(cell))
  all = Packed.new(totals, cells, distances)
  proof rare_series_are_plain(@trial, all, totals, cells, labelings)
  all
}

// Sets `found` to a pair's pooled counts at each distance.
fn Forests.read_pair(self, batch: Size, pair: Pair, edit found: [Row]) {
  proved require batch < @rests.size, max(pair.a, pair.b) < @trial.species
  spec labels = @rests[batch].labels
  claim @trial.are_pooled(found, labels, pair.a, pair.b, false)

  (a, b, limit) = (min(pair.a, pair.b), max(pair.a, pair.b), common.species_limit)
  if a >= limit {
    // Both species are rare, and those are numbered from 0 among themselves.
    series = pairs.pair_number(a - limit, b - limit)
    @rests[batch].rare.running_sums(series, edit found)
    proof sums_are_pooled(@trial, @rests[batch].rare, series, labels, a, b, false, found)
  } else {
    // These series are in the order of `pair_number`, but skip the pairs of two rare species.
    earlier_rare_pairs = pairs.pairs_among(max(b - limit, 0))
    series = pairs.pair_number(a, b) - earlier_rare_pairs
    @common[batch].running_sums(series, edit found)
    prove series == common_start(b) + a
    proof sums_are_pooled(@trial, @common[batch], series, labels, a, b, a == b, found)

    // src/common.stet gives both species a turn as the centers, even if they're the same one. But a
    // species' own K has only one turn.
    if a == b { halve(edit found) }
  }
}

fn halve(edit rows: [Row]) {
  claim every k, row in rows {
    every lane in 0..batch_size { row[lane] == (old rows)[k][lane] / 2 }
  }

  for edit row in rows {
    for edit count in row { count /= 2 }
  }
}

// Whether a column has the K of each of the first forests.
pub spec fn Forests.are_ks(self, column: [K], pair: Pair, k: Int) -> Bool {
  every at, value in column { @forest(at).has_k(pair.a, pair.b, @radius(k), value) }
}

pub spec fn Forests.lack_a_k(self, pair: Pair, k: Int) -> Bool {
  any at in 0..@size { @forest(at).possible(pair.a, pair.b, @radius(k)) == 0 }
}

// Returns every forest's K at each distance, up to the first where some forest has none.
fn Forests.columns(self, census: Census, pair: Pair) -> List<List<K>> {
  proved require @trial.is_of(census), max(pair.a, pair.b) < @trial.species
  claim every k, column in result { column.size == @size and @are_ks(column, pair, k) }
  claim result.size == @trial.layout.radii.size
    or (result.size < @trial.layout.radii.size and @lack_a_k(pair, result.size))

  var found = List.filled(@distances, [0; batch_size])
  var columns = List.filled(@distances, List<K>())
  for edit column in columns { column.reserve(@rests.size * batch_size) }

  for batch in 0..@rests.size {
    invariant columns.size == @distances
      or (columns.size < @distances and @lack_a_k(pair, columns.size))
    invariant every at, column in columns {
      column.size == batch * batch_size and @are_ks(column, pair, at)
    }

    @read_pair(batch, pair, edit found)
    spec size = columns.size
    for k in 0..columns.size {
      invariant columns.size == size and every at, column in columns {
        column.size == (batch + Int(at < k)) * batch_size and @are_ks(column, pair, at)
      }

      if not @add_batch(census, pair, batch, k, found[k], edit columns[k]) {
        columns.truncate(k)
        break
      }
    }
  }

  spec whole = columns
  for k, edit column in columns {
    invariant columns.size == whole.size and every at, each in columns {
      identical(each, if at < k { whole[at][..@size] } else { whole[at] })
    }

    column.truncate(@size)
  }

  columns
}

inline fn Forests.add_batch(
  self,
  census: Census,
  pair: Pair,
  batch: Size,
  k: Size,
  found: Row,
  edit column: List<K>,
) -> Bool {
  proved require @trial.is_of(census),
    max(pair.a, pair.b) < @trial.species,
    batch < @rests.size,
    k < @distances
  proved require column.size == batch * batch_size, @are_ks(column, pair, k)
  proved require every lane in 0..batch_size {
    found[lane] == @trial.layout.pooled(lane_labels(@rests[batch].labels, lane), pair.a, pair.b, k)
  }

  claim if result {
    column.size == (batch + 1) * batch_size and @are_ks(column, pair, k)
  } else {
    @lack_a_k(pair, k)
  }

  (per_a, per_b) = possible_neighbors(stems_in(census, pair), pair)
  centers_a = @rests[batch].centers[pair.a * @distances + k]
  centers_b = @rests[batch].centers[pair.b * @distances + k]
  spec first = batch * batch_size
  prove every lane in 0..batch_size {
    @forest(first + lane).possible(pair.a, pair.b, @radius(k))
      == possible_in(centers_a, per_a, centers_b, per_b, lane)
  } by {
    a_lane_has_its_counts(self, census, pair, batch, lane, k)
    unfold @forest(first + lane).possible(pair.a, pair.b, @radius(k))
    unfold possible_in(centers_a, per_a, centers_b, per_b, lane)
  }

  prove every lane in 0..batch_size {
    possible_in(centers_a, per_a, centers_b, per_b, lane) != 0 or @lack_a_k(pair, k)
  } by {
    each_lane_is_a_shuffle(self, first + lane)
  }

  has_ks =
    add_ks(found, centers_a, per_a, centers_b, per_b, census.plot.square_meters(), edit column)
  prove every at in first..first + batch_size {
    not has_ks or @forest(at).has_k(pair.a, pair.b, @radius(k), column[at])
  } by {
    a_lane_has_its_counts(self, census, pair, batch, at - first, k)
  }

  has_ks
}

// Returns false, and adds nothing, if some forest has no K.
simd fn add_ks(
  found: Row,
  centers_a: Centers,
  per_a: u32,
  centers_b: Centers,
  per_b: u32,
  area: F64,
  edit column: List<K>,
) -> Bool {
  spec first = old column.size
  claim result
    or any lane in 0..batch_size { possible_in(centers_a, per_a, centers_b, per_b, lane) == 0 }
  claim if result {
    column.size == first + batch_size
      and identical(column[..first], old column)
      and every lane in 0..batch_size {
        is_share(
          area,
          found[lane],
          possible_in(centers_a, per_a, centers_b, per_b, lane),
          column[first + lane],
        )
      }
  }

  var possible = [0; batch_size], ks: [K; batch_size] = [0.0; batch_size], least = 1
  for lane in 0..batch_size {
    invariant every each in 0..lane {
      possible[each] == possible_in(centers_a, per_a, centers_b, per_b, each)
        and possible[each] >= least
    }

    invariant least == 1 or (least == 0 and any each in 0..lane { possible[each] == 0 })

    possible[lane] = Int(centers_a[lane]) * per_a + Int(centers_b[lane]) * per_b
    least = min(least, possible[lane])
  }

  if least == 0 { return false }
  for lane in 0..batch_size { ks[lane] = share_of(area, found[lane], possible[lane]) }

  column.extend(ks)
  true
}

// Forest 0 is the real one. Each of the others has its own generator, so the answer doesn't depend
// on how the work is shared among cores.
fn forest_labels<L: Plain + Equal>(real: [L], seed: Int, forest: Size) -> List<L> {
  claim is_permutation(result, real)
  claim if forest == 0 { result == real }

  var labels = copy real, rng = random.stream(seed, forest)
  if forest > 0 { rng.shuffle(edit labels) }
  labels
}
