// Why a block's passes list each of its pairs as often as it counts.
part of neighbors

spec fn pairs_of(distances: Int) -> Int { (distances + 1) / 2 }

spec fn are_in_order(passes: [Pass], distances: Int) -> Bool {
  pairs = pairs_of(distances)
  passes.size == 2 * pairs and every at, pass in passes {
    (pass.change == :arrive) == (at < pairs)
      and pass.distance_pair == if at < pairs { at } else { at - pairs }
  }
}

spec fn Pass.is_like(self, other: Pass) -> Bool {
  @change == other.change and @distance_pair == other.distance_pair
}

spec fn Pass.list(self, center: Int, half: Int) -> List<Neighbor> {
  list_of(shares_of(@pages), center, half)
}

spec fn Block.is_list(
  self,
  layout: Layout,
  center: Int,
  list: [Neighbor],
  change: Change,
  k: Int,
) -> Bool {
  opaque
  @around(layout, center).is_list(list, change, k)
}

// Whether a pass has the lists of just the centers from `first` up to `end`.
spec fn Pass.has(self, layout: Layout, block: Block, first: Int, end: Int) -> Bool {
  opaque
  @is_bounded() and every center: u16 {
    every half in 0..2 {
      if first <= center < end {
        block.is_list(layout, center, @list(center, half), @change, 2 * @distance_pair + half)
      } else {
        @list(center, half).size == 0
      }
    }
  }
}

spec fn Block.are_passes(self, layout: Layout, passes: [Pass], first: Int, end: Int) -> Bool {
  are_in_order(passes, layout.radii.size)
    and every pass in passes { pass.has(layout, self, first, end) }
}

spec fn Block.is_part(self, layout: Layout, passes: [Pass], first: Int) -> Bool {
  opaque
  @are_passes(layout, passes, first, min(first + centers_per_part, @centers.size))
}

proof fn an_empty_pass_has_none(layout: Layout, block: Block, pass: Pass, first: Int) {
  require pass.pages.size == 0
  claim pass.has(layout, block, first, first)
}

proof fn a_list_has_no_padding(around: Around, list: [Neighbor], change: Change, k: Int) {
  require around.is_list(list, change, k)
  claim unpadded(list) == list

  prove times_in(list, Neighbor(0)) == 0
}

spec fn Pass.has_added(
  self,
  before: Pass,
  center: Int,
  nearer: [Neighbor],
  further: [Neighbor],
) -> Bool {
  @is_like(before)
    and @longest == max(before.longest, max(nearer.size, further.size))
    and have_grown(shares_of(before.pages), shares_of(@pages), center, nearer, further)
}

spec fn Pass.pick(
  self,
  arrivals: [List<Neighbor>],
  drops: [List<Neighbor>],
  half: Int,
) -> List<Neighbor> {
  (if @change == :arrive { arrivals } else { drops }).get(2 * @distance_pair + half) else []
}

spec fn Pass.has_taken(
  self,
  before: Pass,
  center: Int,
  arrivals: [List<Neighbor>],
  drops: [List<Neighbor>],
) -> Bool {
  @has_added(before, center, @pick(arrivals, drops, 0), @pick(arrivals, drops, 1))
}

spec fn are_cleared(before: [List<Neighbor>], lists: [List<Neighbor>], end: Int) -> Bool {
  lists.size == before.size and every k, list in lists {
    if k < end { list.size == 0 } else { list == before[k] }
  }
}

proof fn one_more_center(
  layout: Layout,
  block: Block,
  before: Pass,
  pass: Pass,
  first: Int,
  center: Int,
  nearer: [Neighbor],
  further: [Neighbor],
) {
  spec (around, k) = (block.around(layout, center), 2 * pass.distance_pair)

  require first <= center,
    before.has(layout, block, first, center),
    pass.has_added(before, center, nearer, further)
  require around.is_list(nearer, pass.change, k), around.is_list(further, pass.change, k + 1)

  claim pass.has(layout, block, first, center + 1)

  a_list_has_no_padding(around, nearer, pass.change, k)
  a_list_has_no_padding(around, further, pass.change, k + 1)
  prove block.is_list(layout, center, nearer, pass.change, k)
}

spec fn Pass.joins(self, earlier: Pass, later: Pass) -> Bool {
  @is_like(earlier)
    and @longest == max(earlier.longest, later.longest)
    and identical(@pages, earlier.pages + later.pages)
}

proof fn passes_join(
  layout: Layout,
  block: Block,
  earlier: Pass,
  later: Pass,
  pass: Pass,
  middle: Int,
  end: Int,
) {
  require 0 <= middle <= end,
    earlier.has(layout, block, 0, middle),
    later.has(layout, block, middle, end)
  require pass.joins(earlier, later), pass.is_like(later)
  claim pass.has(layout, block, 0, end)

  lists_join(shares_of(earlier.pages), shares_of(later.pages))
}

proof fn changes_add_up(layout: Layout, block: Block, center: Int, at: Int, k: Int) {
  require 0 <= center < block.centers.size,
    0 <= at < block.neighbors.size,
    0 <= k < layout.radii.size

  spec (around, stem, other) =
    (block.around(layout, center), block.centers[center], block.neighbors[at])
  claim 2 * around.times(:arrive, k, at + 1) - around.times(:drop, k, at + 1)
    == turns(layout, stem, other, k) - turns(layout, stem, other, k - 1)

  reach_is_known(layout, stem)
  ring_is_known(layout, stem, other, k)
  if k > 0 { ring_is_known(layout, stem, other, k - 1) }
}

spec fn Block.labeled(self, at: Int, list: [Neighbor], labels: [Int], label: Int) -> Int {
  if label_at(@neighbors, labels, at) == label { times_in(list, at + 1) } else { 0 }
}

proof fn a_list_adds_up_by_neighbor(block: Block, list: [Neighbor], labels: [Int], label: Int) {
  spec all = range_list(0, block.neighbors.size)
  claim block.with_label(list, labels, label)
    == all.sum(at => block.labeled(at, list, labels, label))

  if list.last() is some(last) {
    others = list[..list.size - 1]
    a_list_adds_up_by_neighbor(block, others, labels, label)
    prove every at in 0..all.size {
      times_in(list, at + 1) == times_in(others, at + 1) + Int(last == at + 1)
    }

    if 1 <= last <= all.size {
      sum_differs_at(
        all,
        last - 1,
        at => block.labeled(at, list, labels, label),
        at => block.labeled(at, others, labels, label),
      )
    }
  }
}

proof fn a_center_has_its_growth(
  layout: Layout,
  block: Block,
  center: Int,
  arrivals: [Neighbor],
  drops: [Neighbor],
  query: Query,
) {
  spec (labels, neighbor, k) = (query.labels, query.neighbor, query.k)

  require 0 <= center < block.centers.size,
    0 <= k < layout.radii.size,
    block.neighbors.size <= most_neighbors
  require block.is_list(layout, center, arrivals, :arrive, k),
    block.is_list(layout, center, drops, :drop, k)

  claim 2 * block.with_label(arrivals, labels, neighbor) - block.with_label(drops, labels, neighbor)
    == growth_around(layout, block.centers[center], block.neighbors, query)

  (all, around, stem) =
    (range_list(0, block.neighbors.size), block.around(layout, center), block.centers[center])
  a_list_adds_up_by_neighbor(block, arrivals, labels, neighbor)
  a_list_adds_up_by_neighbor(block, drops, labels, neighbor)
  prove every at in all {
    2 * block.labeled(at, arrivals, labels, neighbor) - block.labeled(at, drops, labels, neighbor)
      == pair_growth(layout, stem, block.neighbors[at], query)
  } by {
    changes_add_up(layout, block, center, at, k)
  }
}

proof fn two_passes_have_the_growth(
  layout: Layout,
  block: Block,
  arrivals: Pass,
  drops: Pass,
  query: Query,
) {
  spec (labels, center, neighbor, k) = (query.labels, query.center, query.neighbor, query.k)

  require 0 <= k < layout.radii.size,
    block.neighbors.size <= most_neighbors,
    block.centers.size <= 1 << 16
  require arrivals.change == :arrive,
    arrivals.distance_pair == k / 2,
    arrivals.has(layout, block, 0, block.centers.size)
  require drops.change == :drop,
    drops.distance_pair == k / 2,
    drops.has(layout, block, 0, block.centers.size)

  claim arrivals.growth(block, query) + drops.growth(block, query) == block.growth(layout, query)

  (all, arrived, dropped) =
    (range_list(0, block.centers.size), shares_of(arrivals.pages), shares_of(drops.pages))
  jobs_add_up_by_center(block, arrived, labels, center, neighbor, k % 2)
  jobs_add_up_by_center(block, dropped, labels, center, neighbor, k % 2)
  prove every at in all {
    2 * block.found_around(at, arrived, labels, center, neighbor, k % 2)
        - block.found_around(at, dropped, labels, center, neighbor, k % 2)
      == center_growth(layout, block.centers[at], block.neighbors, query)
  } by {
    a_center_has_its_growth(
      layout,
      block,
      at,
      arrivals.list(u16(at), k % 2),
      drops.list(u16(at), k % 2),
      query,
    )
  }
}

proof fn passes_have_the_growth(layout: Layout, block: Block, passes: [Pass], query: Query) {
  require 0 <= query.k < layout.radii.size,
    block.neighbors.size <= most_neighbors,
    block.centers.size <= 1 << 16
  require block.are_passes(layout, passes, 0, block.centers.size)
  claim passes.filter(pass => pass.longest > 0).sum(pass => pass.growth(block, query))
    == block.growth(layout, query)

  (pairs, at) = (pairs_of(layout.radii.size), query.k / 2)
  two_passes_have_the_growth(layout, block, passes[at], passes[pairs + at], query)
  sum_differs_at(passes[..pairs], at, pass => pass.growth(block, query), _ => 0)
  sum_differs_at(passes[pairs..], at, pass => pass.growth(block, query), _ => 0)
  prove every pass in passes { pass.longest > 0 or pass.growth(block, query) == 0 } by {
    each_center_finds_at_most_the_longest(
      block,
      pass,
      query.labels,
      query.center,
      query.neighbor,
      query.k % 2,
    )
  }
}

proof fn order_keeps_the_growth(layout: Layout, block: Block, ordered: Block, query: Query) {
  require is_permutation(ordered.centers, block.centers),
    is_permutation(ordered.neighbors, block.neighbors)
  claim ordered.growth(layout, query) == block.growth(layout, query)

  prove every stem in ordered.centers {
    growth_around(layout, stem, ordered.neighbors, query)
      == growth_around(layout, stem, block.neighbors, query)
  }
}
