// Why cutting the plot into blocks neither loses a pair nor repeats one.
part of neighbors

spec fn Bounds.holds(self, point: Point) -> Bool {
  @low.x <= point.x <= @high.x and @low.y <= point.y <= @high.y
}

spec fn Bounds.reaches(self, radius: Int, point: Point) -> Bool {
  opaque
  dx = point.x - min(max(point.x, @low.x), @high.x)
  dy = point.y - min(max(point.y, @low.y), @high.y)
  dx * dx + dy * dy <= radius * radius
}

proof fn the_nearest_edge_is_nearer(low: Int, high: Int, center: Int, other: Int) {
  spec gap = other - min(max(other, low), high)

  require low <= center <= high

  claim gap * gap <= (other - center) * (other - center)
}

spec fn Bounds.keeps(self, layout: Layout, stem: Int) -> Bool {
  @reaches(layout.radii[layout.radii.size - 1], point_of(layout, stem))
}

proof fn far_stems_never_count(layout: Layout, bounds: Bounds, stem: Int, other: Int, k: Int) {
  require bounds.holds(point_of(layout, stem))
  claim bounds.keeps(layout, other) or turns(layout, stem, other, k) == 0

  (from, to, largest) =
    (point_of(layout, stem), point_of(layout, other), layout.radii[layout.radii.size - 1])
  the_nearest_edge_is_nearer(bounds.low.x, bounds.high.x, from.x, to.x)
  if layout.radii.get(k) is some(radius) {
    model.larger_circles_hold_more(from, to, radius, largest)
  }
}

proof fn far_stems_add_nothing(
  layout: Layout,
  bounds: Bounds,
  block: Block,
  all: [u32],
  query: Query,
) {
  require every stem in block.centers { bounds.holds(point_of(layout, stem)) }
  require block.neighbors == all.filter(other => bounds.keeps(layout, other))
  claim block.growth(layout, query)
    == block.centers.sum(stem => center_growth(layout, stem, all, query))

  prove every stem in block.centers {
    growth_around(layout, stem, block.neighbors, query) == growth_around(layout, stem, all, query)
  } by {
    prove every other in all {
      bounds.keeps(layout, other) or pair_growth(layout, stem, other, query) == 0
    } by {
      far_stems_never_count(layout, bounds, stem, other, query.k)
      far_stems_never_count(layout, bounds, stem, other, query.k - 1)
    }
  }
}

proof fn halves_have_no_repeats(layout: Layout, block: Block, first: Block, second: Block) {
  require block.has_no_repeats(layout),
    is_permutation(first.centers + second.centers, block.centers)
  claim first.has_no_repeats(layout), second.has_no_repeats(layout)
}

spec fn Block.growth_before(self, end: Int, layout: Layout, query: Query) -> Int {
  opaque
  @centers.sum(
    stem => center_growth(layout, stem, @neighbors[..min(max(end, 0), @neighbors.size)], query)
  )
}

proof fn one_more_part(
  layout: Layout,
  block: Block,
  part: Block,
  first: Int,
  end: Int,
  query: Query,
) {
  require 0 <= first <= end <= block.neighbors.size,
    part.centers == block.centers,
    part.neighbors == block.neighbors[first..end]
  claim block.growth_before(end, layout, query)
    == block.growth_before(first, layout, query) + part.growth(layout, query)

  prove block.neighbors[..end] == block.neighbors[..first] + part.neighbors
}

// Whether `other` is a `b` in the circle of `stem`, which is a center of species `a`.
spec fn is_pair(forest: Forest, a: Int, b: Int, radius: Int, stem: Int, other: Int) -> Bool {
  center = forest.trees.get(stem) else return false
  tree = forest.trees.get(other) else return false
  stem != other
    and center.label == a
    and tree.label == b
    and holds_circle(forest.plot, center.point, radius)
    and is_near(center.point, tree.point, radius)
}

pub spec fn pairs_from(forest: Forest, a: Int, b: Int, radius: Int, stem: Int) -> Int {
  range_list(0, forest.trees.size).sum(other => Int(is_pair(forest, a, b, radius, stem, other)))
}

spec fn pairs_to(forest: Forest, a: Int, b: Int, radius: Int, other: Int) -> Int {
  range_list(0, forest.trees.size).sum(stem => Int(is_pair(forest, a, b, radius, stem, other)))
}

pub proof fn either_stem_can_count_a_pair(forest: Forest, a: Int, b: Int, radius: Int) {
  spec stems = range_list(0, forest.trees.size)
  claim forest.pairs(a, b, radius) == stems.sum(stem => pairs_from(forest, a, b, radius, stem))
  claim forest.pairs(a, b, radius) == stems.sum(other => pairs_to(forest, a, b, radius, other))

  prove every stem, tree in forest.trees {
    pairs_from(forest, a, b, radius, stem)
      == if tree.label == a and holds_circle(forest.plot, tree.point, radius) {
        stems.count(
          other => other != stem
            and forest.trees[other].label == b
            and is_near(tree.point, forest.trees[other].point, radius)
        )
      } else {
        0
      }
  }

  sum_by_rows_or_columns(
    stems,
    stems,
    (stem, other) => Int(is_pair(forest, a, b, radius, stem, other)),
    stem => pairs_from(forest, a, b, radius, stem),
    other => pairs_to(forest, a, b, radius, other),
  )
}

spec fn turns_around(layout: Layout, query: Query, k: Int, stem: Int) -> Int {
  opaque
  if query.labels.get(stem) != query.center { return 0 }
  range_list(0, layout.points.size).sum(other => if query.labels.get(other) == query.neighbor {
    turns(layout, stem, other, k)
  } else {
    0
  })
}

proof fn a_stem_takes_both_turns(layout: Layout, query: Query, k: Int, stem: Int) {
  spec (forest, a, b) = (layout.forest(query.labels), query.center, query.neighbor)

  require query.labels.size == layout.points.size,
    0 <= stem < layout.points.size,
    0 <= k < layout.radii.size

  claim turns_around(layout, query, k, stem)
    == pairs_from(forest, a, b, layout.radii[k], stem)
      + pairs_to(forest, b, a, layout.radii[k], stem)

  prove every other in 0..layout.points.size {
    Int(is_pair(forest, a, b, layout.radii[k], stem, other))
        + Int(is_pair(forest, b, a, layout.radii[k], other, stem))
      == if query.labels[stem] == a and query.labels[other] == b {
        turns(layout, stem, other, k)
      } else {
        0
      }
  }
}

proof fn turns_are_the_pairs(layout: Layout, query: Query, k: Int) {
  require query.labels.size == layout.points.size
  claim range_list(0, layout.points.size).sum(stem => turns_around(layout, query, k, stem))
    == both_ways(layout, query, k)

  (forest, a, b) = (layout.forest(query.labels), query.center, query.neighbor)
  if layout.radii.get(k) is some(radius) {
    either_stem_can_count_a_pair(forest, a, b, radius)
    either_stem_can_count_a_pair(forest, b, a, radius)
    prove every stem in 0..layout.points.size {
      turns_around(layout, query, k, stem)
        == pairs_from(forest, a, b, radius, stem) + pairs_to(forest, b, a, radius, stem)
    } by {
      a_stem_takes_both_turns(layout, query, k, stem)
    }
  } else {
    prove every stem in 0..layout.points.size { turns_around(layout, query, k, stem) == 0 } by {
      prove every other in 0..layout.points.size { turns(layout, stem, other, k) == 0 }
      unfold turns_around(layout, query, k, stem)
    }
  }
}

proof fn one_block_has_every_pair(layout: Layout, whole: Block, query: Query) {
  spec stems = range_list(0, layout.points.size)

  require whole.centers.map(stem => Int(stem)) == stems,
    whole.neighbors == whole.centers,
    query.labels.size == stems.size

  claim whole.growth(layout, query) == plain_growth(layout, query)
  claim whole.centers_with(query.labels, query.center)
    == query.labels.count(label => label == query.center)

  turns_are_the_pairs(layout, query, query.k)
  turns_are_the_pairs(layout, query, query.k - 1)
  prove every stem in stems {
    center_growth(layout, stem, whole.neighbors, query)
      == turns_around(layout, query, query.k, stem) - turns_around(layout, query, query.k - 1, stem)
  } by {
    unfold growth_around(layout, stem, whole.neighbors, query)
    unfold turns_around(layout, query, query.k, stem)
    unfold turns_around(layout, query, query.k - 1, stem)
    prove growth_around(layout, stem, whole.neighbors, query)
      == stems.sum(other => pair_growth(layout, stem, other, query))
  }

  unfold whole.growth(layout, query)
  prove whole.growth(layout, query)
    == stems.sum(stem => center_growth(layout, stem, whole.neighbors, query))
}
