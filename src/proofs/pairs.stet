// Why the searches from the inner stems and from the rim add up to the plain counts.
part of pairs

proof fn stem_joins_one(inside: [u32], outer: [u32], stem: Int) {
  require stem >= 0, is_permutation((inside + outer).map(each => Int(each)), range_list(0, stem))
  claim if stem <= u32.max_value() {
    is_permutation((inside + [u32(stem)] + outer).map(each => Int(each)), range_list(0, stem + 1))
      and is_permutation(
        (inside + (outer + [u32(stem)])).map(each => Int(each)),
        range_list(0, stem + 1),
      )
  }

  if stem <= u32.max_value() {
    (left, right) = (inside.map(each => Int(each)), outer.map(each => Int(each)))
    prove (inside + outer).map(each => Int(each)) == left + right
    prove (inside + [u32(stem)] + outer).map(each => Int(each)) == left + [stem] + right
    prove (inside + (outer + [u32(stem)])).map(each => Int(each)) == left + right + [stem]
  }
}

proof fn parts_may_be_sorted(inside: [u32], outer: [u32], inner: [u32], rim: [u32], size: Int) {
  require is_permutation((inside + outer).map(each => Int(each)), range_list(0, size))
  require is_permutation(inner, inside), is_permutation(rim, outer)
  claim is_permutation((inner + rim).map(each => Int(each)), range_list(0, size))

  permutation_map(inner + rim, inside + outer, each => Int(each))
}

spec fn trees_in(strips: Strips, labels: [Int]) -> List<Tree> {
  range_list(0, min(strips.stems.size, strips.points.size)).map(at => {
    Tree { point: strips.points[at], label: labels.get(strips.stems[at]) else -1 }
  })
}

proof fn parts_make_the_forest(layout: Layout, labels: [Int]) {
  claim is_permutation(
    trees_in(layout.inner, labels) + trees_in(layout.rim, labels),
    layout.forest(labels).trees,
  )

  stems = (layout.inner.stems + layout.rim.stems).map(stem => Int(stem))
  permutation_map(stems, range_list(0, layout.points.size), stem => layout.tree(labels, stem))
  prove trees_in(layout.inner, labels) + trees_in(layout.rim, labels)
    == stems.map(stem => layout.tree(labels, stem))
}

// How many of the rim's first stems have a label, and a reach from `least` to `most`.
spec fn Layout.rim_stems(
  self,
  labels: [Int],
  first: Int,
  species: Int,
  least: Int,
  most: Int,
) -> Int {
  range_list(0, first).count(at => {
    @rim.stems.get(at) is some(stem)
      and labels.get(stem) == species
      and @rim_reaches.get(at) is some(reach)
      and least <= reach <= most
  })
}

proof fn only_the_rim_loses_centers(layout: Layout, labels: [Int], species: Int, k: Int) {
  require labels.size == layout.points.size, species >= 0, 0 <= k < layout.radii.size
  claim layout.forest(labels).centers(species, layout.radii[k])
    == labels.count(label => label == species)
      - layout.rim_stems(labels, layout.rim.stems.size, species, 0, k)

  (inner, rim, all) =
    (trees_in(layout.inner, labels), trees_in(layout.rim, labels), layout.forest(labels).trees)
  radius = layout.radii[k]
  parts_make_the_forest(layout, labels)
  prove labels.count(label => label == species)
    == layout.forest(labels).centers(species, radius)
      + all.count(tree => is_cut_off(layout.plot, tree, species, radius))
  permutation_filter(inner + rim, all, tree => is_cut_off(layout.plot, tree, species, radius))
  prove (inner + rim).count(tree => is_cut_off(layout.plot, tree, species, radius))
    == all.count(tree => is_cut_off(layout.plot, tree, species, radius))
  prove every tree in inner { not is_cut_off(layout.plot, tree, species, radius) }
  rim_stems_are_cut_off(layout, labels, species, k, rim.size)
}

spec fn is_cut_off(plot: Plot, tree: Tree, species: Int, radius: Int) -> Bool {
  tree.label == species and not holds_circle(plot, tree.point, radius)
}

proof fn rim_stems_are_cut_off(layout: Layout, labels: [Int], species: Int, k: Int, first: Int) {
  spec rim = trees_in(layout.rim, labels)

  require species >= 0, 0 <= k < layout.radii.size, 0 <= first <= rim.size

  claim rim[..first].count(tree => is_cut_off(layout.plot, tree, species, layout.radii[k]))
    == layout.rim_stems(labels, first, species, 0, k)

  if first > 0 {
    rim_stems_are_cut_off(layout, labels, species, k, first - 1)
    prove holds_circle(layout.plot, rim[first - 1].point, layout.radii[k])
      == (k < layout.rim_reaches[first - 1])
  }
}

// The trees of some species, which are numbered from 0.
spec fn chosen(trees: [Tree], first: Int, species: Int) -> List<Tree> {
  trees
    .filter(tree => first <= tree.label < first + species)
    .map(tree => Tree { point: tree.point, label: tree.label - first })
}

// Whether these are the positions and tags of the chosen trees before `end`.
spec fn are_chosen(
  all: [Tree],
  first: Int,
  species: Int,
  end: Int,
  positions: [u32],
  tags: [u16],
) -> Bool {
  opaque
  if not (0 <= end <= all.size) { return false }
  trees = chosen(all[..end], first, species)
  positions.size == trees.size and tags.size == trees.size and every slot, tree in trees {
    positions[slot] < all.size
      and tree.point == all[positions[slot]].point
      and tree.label == tags[slot]
      and tags[slot] < species
  }
}

proof fn one_more_is_chosen(
  all: [Tree],
  first: Int,
  species: Int,
  at: Int,
  positions: [u32],
  tags: [u16],
) {
  require 0 <= at < all.size,
    at <= u32.max_value(),
    species <= u16.max_value(),
    are_chosen(all, first, species, at, positions, tags)
  claim if first <= all[at].label < first + species {
    are_chosen(
      all,
      first,
      species,
      at + 1,
      positions + [u32(at)],
      tags + [u16(all[at].label - first)],
    )
  } else {
    are_chosen(all, first, species, at + 1, positions, tags)
  }
}

proof fn all_are_chosen(
  all: [Tree],
  first: Int,
  species: Int,
  positions: [u32],
  tags: [u16],
  trees: [Tree],
) {
  require are_chosen(all, first, species, all.size, positions, tags), trees.size == positions.size
  require every slot, tree in trees {
    all.get(positions[slot])?.point == tree.point
      and tags.get(slot) is some(tag)
      and tag == tree.label
  }

  claim trees == chosen(all, first, species), every tree in trees { 0 <= tree.label < species }
}

spec fn Counter.distances(self) -> Int { @rim.grid.radii.size }

spec fn Counter.radius(self, k: Int) -> Int { @rim.grid.radii.get(k) else 0 }

spec fn Counter.suits(self, species: Int, distances: Int) -> Bool {
  distances == @distances()
    and (every tree in @inner.trees { tree.label < species })
    and every tree in @rim.trees { tree.label < species }
}

spec fn Counter.is_of(self, layout: Layout, labels: [Int], first: Int, species: Int) -> Bool {
  @rim.grid.radii == layout.radii
    and @rim.grid.plot == layout.plot
    and @inner.trees == chosen(trees_in(layout.inner, labels), first, species)
    and @rim.trees == chosen(trees_in(layout.rim, labels), first, species)
}

// The pairs of an `a` and a later `b`.
spec fn later_pairs(trees: [Tree], a: Int, b: Int, radius: Int) -> Int {
  range_list(0, trees.size).sum(slot => {
    if trees[slot].label == a {
      in_circle(trees[slot + 1..], b, trees[slot].point, radius)
    } else {
      0
    }
  })
}

spec fn Counter.forward(self, a: Int, b: Int, k: Int) -> Int {
  opaque
  later_pairs(@inner.trees, a, b, @radius(k))
}

// The `b`s among some trees that are around the rim's `a`s, for reaches from `least` up to `end`.
spec fn Counter.from_rim(self, among: [Tree], a: Int, b: Int, k: Int, least: Int, end: Int) -> Int {
  opaque
  range_list(0, @reaches.size).sum(slot => {
    if @rim.trees.get(slot) is some(tree) and tree.label == a and least <= @reaches[slot] < end {
      in_circle(among, b, tree.point, @radius(k))
    } else {
      0
    }
  })
}

spec fn Counter.around_rim(self, a: Int, b: Int, k: Int, least: Int) -> Int {
  @from_rim(@inner.trees, a, b, k, least, @distances())
    + @from_rim(@rim.trees, a, b, k, least, @distances())
}

// How often a center on the rim finds itself.
spec fn Counter.selves(self, a: Int, b: Int, k: Int) -> Int {
  opaque
  if a != b { return 0 }
  range_list(0, @reaches.size)
    .count(slot => @rim.trees.get(slot)?.label == a and @reaches[slot] > k)
}

spec fn Counter.outward(self, a: Int, b: Int, k: Int) -> Int {
  @forward(a, b, k) + @around_rim(a, b, k, k + 1) - @selves(a, b, k)
}

spec fn Counter.inward(self, a: Int, b: Int, k: Int) -> Int {
  @forward(a, b, k) + @from_rim(@inner.trees, a, b, k, 0, @distances())
}

spec fn Found.is_of(self, counter: Counter, a: Int, species: Int, distances: Int) -> Bool {
  every k in 0..distances {
    every b in 0..species {
      @outward.get(k * @stride + b) == counter.outward(a, b, k)
        and @inward.get(k * @stride + b) == counter.inward(a, b, k)
    }
  }
}

// Whether a count has the rim's centers that reach past `circle`, and has lost the selves of the
// circles from `selfless` on. The rings are still owed to the circles before `end`.
spec fn Counter.is_rim_counted(
  self,
  start: Tally,
  tally: Tally,
  a: Int,
  at: Int,
  circle: Int,
  selfless: Int,
  end: Int,
) -> Bool {
  (b, k) = (tally.tag(at), tally.circle(at))
  0 <= at < tally.size()
    and tally.is_like(start)
    and tally.found.inward[at] == start.found.inward[at]
    and tally.found.outward[at] + (if k < end { tally.pending(at) } else { 0 })
      == start.found.outward[at]
        + @around_rim(a, b, k, max(k, circle) + 1)
        - (if k >= selfless { @selves(a, b, k) } else { 0 })
}

proof fn groups_add_up(keys: [Int], first: Int, end: Int, amount: fn(Int) -> Int) {
  decreases end - first
  claim slots_with(keys, first, end).sum(amount)
    == range_list(0, keys.size)
      .sum(slot => if first <= keys[slot] < end { amount(slot) } else { 0 })

  if first < end {
    groups_add_up(keys, first, end - 1, amount)
    filter_sum(range_list(0, keys.size), slot => keys[slot] == end - 1, amount)
    last_group_adds_on(keys, first, end, amount)
  }
}

// As part of `groups_add_up`, the search for this fact only just succeeds.
proof fn last_group_adds_on(keys: [Int], first: Int, end: Int, amount: fn(Int) -> Int) {
  spec slots = range_list(0, keys.size)

  require first < end

  claim slots.sum(slot => if first <= keys[slot] < end { amount(slot) } else { 0 })
    == slots.sum(slot => if first <= keys[slot] < end - 1 { amount(slot) } else { 0 })
      + slots.sum(slot => if keys[slot] == end - 1 { amount(slot) } else { 0 })
}

proof fn forward_search_adds_up(
  counter: Counter,
  search: Search,
  centers: [u32],
  a: Int,
  b: Int,
  k: Int,
) {
  require identical(search.from, counter.inner),
    identical(search.among, counter.inner),
    search.is_forward
  require 0 <= k < counter.distances(),
    centers.map(slot => Int(slot)) == slots_with(counter.inner_centers.keys, a, a + 1)
  claim centers.sum(center => search.neighbors(center, k, b)) == counter.forward(a, b, k)

  groups_add_up(counter.inner_centers.keys, a, a + 1, center => search.neighbors(center, k, b))
  prove centers.sum(center => search.neighbors(center, k, b))
    == centers.map(slot => Int(slot)).sum(center => search.neighbors(center, k, b))
  unfold counter.forward(a, b, k)
}

proof fn keys_say_the_reach(counter: Counter, a: Int, least: Int, end: Int) {
  spec first = a * counter.distances()

  require 0 <= least, end <= counter.distances()

  claim every slot, key in counter.rim_centers.keys {
    (first + least <= key < first + end)
      == (counter.rim.trees[slot].label == a and least <= counter.reaches[slot] < end)
  }
}

proof fn rim_search_adds_up(
  counter: Counter,
  search: Search,
  centers: [u32],
  a: Int,
  b: Int,
  k: Int,
  least: Int,
  end: Int,
) {
  spec first = a * counter.distances()

  require identical(search.from, counter.rim),
    identical(search.among.grid, counter.rim.grid),
    not search.is_forward
  require 0 <= k < counter.distances(), 0 <= least, end <= counter.distances()
  require centers.map(slot => Int(slot))
    == slots_with(counter.rim_centers.keys, first + least, first + end)

  claim centers.sum(center => search.neighbors(center, k, b))
    == counter.from_rim(search.among.trees, a, b, k, least, end)

  keys_say_the_reach(counter, a, least, end)
  groups_add_up(
    counter.rim_centers.keys,
    first + least,
    first + end,
    center => search.neighbors(center, k, b),
  )
  prove centers.sum(center => search.neighbors(center, k, b))
    == centers.map(slot => Int(slot)).sum(center => search.neighbors(center, k, b))
  unfold counter.from_rim(search.among.trees, a, b, k, least, end)
}

proof fn selves_add_up(counter: Counter, centers: [u32], a: Int, k: Int) {
  spec (first, distances) = (a * counter.distances(), counter.distances())

  require k >= 0,
    centers.map(slot => Int(slot))
      == slots_with(counter.rim_centers.keys, first + k + 1, first + distances)

  claim centers.size == counter.selves(a, a, k)

  keys_say_the_reach(counter, a, k + 1, distances)
  groups_add_up(counter.rim_centers.keys, first + k + 1, first + distances, _ => 1)
}

proof fn one_more_circle(
  counter: Counter,
  to_inner: Search,
  to_rim: Search,
  centers: [u32],
  a: Int,
  b: Int,
  k: Int,
  reach: Int,
) {
  spec key = a * counter.distances() + reach

  require identical(to_inner.from, counter.rim),
    identical(to_inner.among, counter.inner),
    not to_inner.is_forward
  require identical(to_rim.from, counter.rim),
    identical(to_rim.among, counter.rim),
    not to_rim.is_forward
  require 0 <= k < counter.distances(), 0 <= reach < counter.distances()
  require centers.map(slot => Int(slot)) == slots_with(counter.rim_centers.keys, key, key + 1)

  claim counter.around_rim(a, b, k, reach)
    == counter.around_rim(a, b, k, reach + 1)
      + centers.sum(center => to_inner.neighbors(center, k, b))
      + centers.sum(center => to_rim.neighbors(center, k, b))

  rim_search_adds_up(counter, to_inner, centers, a, b, k, reach, reach + 1)
  rim_search_adds_up(counter, to_rim, centers, a, b, k, reach, reach + 1)
}

// The pairs of an `a` among some trees and a `b` among others, even if that's the same tree.
spec fn links(from: [Tree], among: [Tree], a: Int, b: Int, radius: Int) -> Int {
  from.sum(tree => if tree.label == a { in_circle(among, b, tree.point, radius) } else { 0 })
}

proof fn links_to_one(trees: [Tree], one: Tree, a: Int, b: Int, radius: Int) {
  claim links(trees, [one], a, b, radius) == links([one], trees, b, a, radius)
}

proof fn links_join(from: [Tree], left: [Tree], right: [Tree], a: Int, b: Int, radius: Int) {
  claim links(from, left + right, a, b, radius)
    == links(from, left, a, b, radius) + links(from, right, a, b, radius)
}

proof fn links_are_mutual(from: [Tree], among: [Tree], a: Int, b: Int, radius: Int) {
  claim links(from, among, a, b, radius) == links(among, from, b, a, radius)

  if from.last() is some(last) {
    others = from[..from.size - 1]
    links_are_mutual(others, among, a, b, radius)
    links_to_one(among, last, b, a, radius)
    links_join(among, others, [last], b, a, radius)
  }
}

proof fn first_tree_looks(trees: [Tree], a: Int, b: Int, radius: Int) {
  require trees.size > 0
  claim later_pairs(trees, a, b, radius)
    == links([trees[0]], trees[1..], a, b, radius) + later_pairs(trees[1..], a, b, radius)

  rest = trees[1..]
  prove range_list(0, trees.size) == [0] + range_list(0, rest.size).map(slot => slot + 1)
}

proof fn earlier_trees_look(trees: [Tree], a: Int, b: Int, radius: Int) {
  claim links(trees, trees, a, b, radius)
    == later_pairs(trees, a, b, radius)
      + later_pairs(trees, b, a, radius)
      + trees.count(tree => tree.label == a and a == b)

  if trees.first() is some(first) {
    rest = trees[1..]
    earlier_trees_look(rest, a, b, radius)
    first_tree_looks(trees, b, a, radius)
    links_join(trees, [first], rest, a, b, radius)
    links_to_one(rest, first, a, b, radius)
    model.nearness_is_mutual(first.point, first.point, radius)
  }
}

// What one tree adds to the plain count, if it looks among all the trees and then leaves itself
// out.
spec fn share(plot: Plot, tree: Tree, among: [Tree], a: Int, b: Int, radius: Int) -> Int {
  if tree.label == a and holds_circle(plot, tree.point, radius) {
    in_circle(among, b, tree.point, radius) - Int(a == b)
  } else {
    0
  }
}

proof fn a_tree_finds_itself_once(trees: [Tree], center: Int, b: Int, radius: Int) {
  require 0 <= center < trees.size
  claim range_list(0, trees.size).count(
    other => other != center
      and trees[other].label == b
      and is_near(trees[center].point, trees[other].point, radius)
  ) == in_circle(trees, b, trees[center].point, radius) - Int(trees[center].label == b)

  point = trees[center].point
  count_differs_at(
    range_list(0, trees.size),
    center,
    other => other != center
      and trees[other].label == b
      and is_near(point, trees[other].point, radius),
    other => trees[other].label == b and is_near(point, trees[other].point, radius),
  )
}

proof fn pairs_are_shares(forest: Forest, a: Int, b: Int, radius: Int) {
  spec trees = forest.trees
  claim forest.pairs(a, b, radius)
    == trees.sum(tree => share(forest.plot, tree, trees, a, b, radius))

  prove every center in 0..trees.size {
    range_list(0, trees.size).count(
      other => other != center
        and trees[other].label == b
        and is_near(trees[center].point, trees[other].point, radius)
    ) == in_circle(trees, b, trees[center].point, radius) - Int(trees[center].label == b)
  } by {
    a_tree_finds_itself_once(trees, center, b, radius)
  }

  prove forest.pairs(a, b, radius) == range_list(0, trees.size)
    .sum(center => share(forest.plot, trees[center], trees, a, b, radius))
}

proof fn chosen_are_in_circle(
  trees: [Tree],
  first: Int,
  species: Int,
  b: Int,
  point: Point,
  radius: Int,
) {
  require 0 <= b < species
  claim in_circle(chosen(trees, first, species), b, point, radius)
    == in_circle(trees, first + b, point, radius)
}

// Neither the order of the trees nor the other species change a pair's count.
proof fn chosen_have_the_shares(
  plot: Plot,
  all: [Tree],
  parts: [Tree],
  first: Int,
  species: Int,
  a: Int,
  b: Int,
  radius: Int,
) {
  spec kept = chosen(parts, first, species)

  require is_permutation(parts, all), 0 <= a < species, 0 <= b < species

  claim all.sum(tree => share(plot, tree, all, first + a, first + b, radius))
    == kept.sum(tree => share(plot, tree, kept, a, b, radius))

  prove every tree in parts {
    in_circle(kept, b, tree.point, radius) == in_circle(all, first + b, tree.point, radius)
  } by {
    chosen_are_in_circle(parts, first, species, b, tree.point, radius)
    prove in_circle(parts, first + b, tree.point, radius)
      == in_circle(all, first + b, tree.point, radius)
  }

  permutation_sum(parts, all, tree => share(plot, tree, all, first + a, first + b, radius))
  filter_sum(
    parts,
    tree => first <= tree.label < first + species,
    tree => share(plot, Tree { point: tree.point, label: tree.label - first }, kept, a, b, radius),
  )
}

proof fn inner_shares(counter: Counter, a: Int, b: Int, k: Int) {
  spec (plot, inner, rim, radius) =
    (counter.rim.grid.plot, counter.inner.trees, counter.rim.trees, counter.radius(k))

  require every tree in inner { holds_circle(plot, tree.point, radius) }

  claim inner.sum(tree => share(plot, tree, inner + rim, a, b, radius))
    == counter.forward(a, b, k) + counter.inward(b, a, k)

  prove inner.sum(tree => share(plot, tree, inner + rim, a, b, radius))
    == links(inner, inner + rim, a, b, radius) - inner.count(tree => tree.label == a and a == b)
  links_join(inner, inner, rim, a, b, radius)
  earlier_trees_look(inner, a, b, radius)
  links_are_mutual(inner, rim, a, b, radius)
  unfold counter.from_rim(inner, b, a, k, 0, counter.distances())
  prove counter.from_rim(inner, b, a, k, 0, counter.distances())
    == range_list(0, rim.size).sum(slot => if rim[slot].label == b {
      in_circle(inner, a, rim[slot].point, radius)
    } else {
      0
    })
}

proof fn rim_shares(counter: Counter, a: Int, b: Int, k: Int) {
  spec (plot, inner, rim, radius) =
    (counter.rim.grid.plot, counter.inner.trees, counter.rim.trees, counter.radius(k))

  require 0 <= k < counter.distances()

  claim rim.sum(tree => share(plot, tree, inner + rim, a, b, radius))
    == counter.around_rim(a, b, k, k + 1) - counter.selves(a, b, k)

  prove every slot, tree in rim {
    holds_circle(plot, tree.point, radius) == (k + 1 <= counter.reaches[slot] < counter.distances())
  }

  prove every tree in rim {
    in_circle(inner + rim, b, tree.point, radius)
      == in_circle(inner, b, tree.point, radius) + in_circle(rim, b, tree.point, radius)
  }

  prove range_list(0, rim.size).sum(slot => share(plot, rim[slot], inner + rim, a, b, radius))
    == counter.around_rim(a, b, k, k + 1) - counter.selves(a, b, k)
}

proof fn counter_finds_the_pairs(
  counter: Counter,
  layout: Layout,
  labels: [Int],
  first: Int,
  species: Int,
  a: Int,
  b: Int,
  k: Int,
) {
  require counter.is_of(layout, labels, first, species),
    0 <= a < species,
    0 <= b < species,
    0 <= k < layout.radii.size
  claim counter.outward(a, b, k) + counter.inward(b, a, k)
    == layout.forest(labels).pairs(first + a, first + b, layout.radii[k])

  (inner, rim, radius) =
    (trees_in(layout.inner, labels), trees_in(layout.rim, labels), layout.radii[k])
  parts_make_the_forest(layout, labels)
  pairs_are_shares(layout.forest(labels), first + a, first + b, radius)
  chosen_have_the_shares(
    layout.plot,
    layout.forest(labels).trees,
    inner + rim,
    first,
    species,
    a,
    b,
    radius,
  )
  prove chosen(inner + rim, first, species) == counter.inner.trees + counter.rim.trees
  prove every tree in inner { holds_circle(layout.plot, tree.point, radius) }
  inner_shares(counter, a, b, k)
  rim_shares(counter, a, b, k)
}

// What species `a` adds to its pair with `b`.
spec fn Counter.turn(self, a: Int, b: Int, k: Int) -> Int {
  if k < 0 { 0 } else { @outward(a, b, k) + @inward(a, b, k) }
}

// The growth that a turn has added, when species `a` has got as far as species `b` and distance
// `k`.
spec fn Counter.turn_so_far(self, from: Int, to: Int, at: Int, a: Int, b: Int, k: Int) -> Int {
  is_done = from < a or (from == a and (to < b or (to == b and at < k)))
  if is_done { @turn(from, to, at) - @turn(from, to, at - 1) } else { 0 }
}

spec fn Counter.has_pooled(
  self,
  totals: Totals,
  species: Int,
  distances: Int,
  a: Int,
  b: Int,
  k: Int,
) -> Bool {
  every high in 0..species {
    every low in 0..high + 1 {
      every at in 0..distances {
        totals.at(pair_cell(low, high, distances, at))
          == @turn_so_far(low, high, at, a, b, k)
            + if low == high { 0 } else { @turn_so_far(high, low, at, a, b, k) }
      }
    }
  }
}

proof fn pairs_come_in_order(earlier: Int, later: Int) {
  require 0 <= earlier < later
  claim earlier * (earlier + 1) / 2 + earlier < later * (later + 1) / 2
}

pub proof fn pair_cell_is_listed(low: Int, high: Int, species: Int, distances: Int, k: Int) {
  require 0 <= low <= high < species, 0 <= k < distances
  claim 0 <= pair_cell(low, high, distances, k) < species * (species + 1) / 2 * distances
}

proof fn pair_cells_differ(low: Int, high: Int, at: Int, a: Int, b: Int, k: Int, distances: Int) {
  require 0 <= low <= high, 0 <= a, 0 <= b, 0 <= at < distances, 0 <= k < distances
  claim (pair_cell(low, high, distances, at) == pair_cell(a, b, distances, k))
    == (low == min(a, b) and high == max(a, b) and at == k)

  if high < max(a, b) { pairs_come_in_order(high, max(a, b)) }
  if high > max(a, b) { pairs_come_in_order(max(a, b), high) }
}

proof fn turn_is_pooled(
  counter: Counter,
  earlier: Totals,
  totals: Totals,
  species: Int,
  distances: Int,
  a: Int,
  b: Int,
  k: Int,
) {
  require 0 <= a < species,
    0 <= b < species,
    0 <= k < distances,
    totals.size() == species * (species + 1) / 2 * distances
  require counter.has_pooled(earlier, species, distances, a, b, k)
  require every cell in 0..totals.size() {
    totals.at(cell)
      == earlier.at(cell)
        + if cell == pair_cell(a, b, distances, k) {
          counter.turn(a, b, k) - counter.turn(a, b, k - 1)
        } else {
          0
        }
  }

  claim counter.has_pooled(totals, species, distances, a, b, k + 1)

  prove every high in 0..species {
    every low in 0..high + 1 {
      every at in 0..distances {
        totals.at(pair_cell(low, high, distances, at))
          == counter.turn_so_far(low, high, at, a, b, k + 1)
            + if low == high { 0 } else { counter.turn_so_far(high, low, at, a, b, k + 1) }
      }
    }
  } by {
    pair_cell_is_listed(low, high, species, distances, at)
    pair_cells_differ(low, high, at, a, b, k, distances)
  }
}

proof fn turns_make_the_growth(
  counter: Counter,
  layout: Layout,
  labels: [Int],
  first: Int,
  species: Int,
  totals: Totals,
  a: Int,
  b: Int,
  k: Int,
) {
  require counter.is_of(layout, labels, first, species),
    0 <= a <= b < species,
    0 <= k < layout.radii.size
  require counter.has_pooled(totals, species, layout.radii.size, species, 0, 0)
  claim totals.at(pair_cell(a, b, layout.radii.size, k))
    == layout.growth(labels, first + a, first + b, k)

  counter_finds_the_pairs(counter, layout, labels, first, species, a, b, k)
  counter_finds_the_pairs(counter, layout, labels, first, species, b, a, k)
  if k > 0 {
    counter_finds_the_pairs(counter, layout, labels, first, species, a, b, k - 1)
    counter_finds_the_pairs(counter, layout, labels, first, species, b, a, k - 1)
  }
}
