// What the counts mean, in the spec's words. The counters claim to give these answers, and none of
// this is ever run.
part proofs/maps

import ./plot { Plot, Point, holds_circle }

pub spec data Tree { point: Point, label: Int }

// A plot's labeled stems: the real ones, or those of a shuffle, a scatter or a shift.
pub spec data Forest { plot: Plot, trees: List<Tree> }

// A neighbor exactly on the circle is inside it.
pub spec fn is_near(center: Point, other: Point, radius: Int) -> Bool {
  opaque
  (dx, dy) = (other.x - center.x, other.y - center.y)
  dx * dx + dy * dy <= radius * radius
}

// A tree is a center only for circles that lie wholly inside the plot.
pub spec fn Forest.centers(self, species: Int, radius: Int) -> Int {
  @trees.count(tree => tree.label == species and holds_circle(@plot, tree.point, radius))
}

// Measures every pair of trees, from each center of species `a` to each other tree of species `b`.
pub spec fn Forest.pairs(self, a: Int, b: Int, radius: Int) -> Int {
  opaque
  stems = range_list(0, @trees.size)
  stems.sum(center => {
    Tree { point, label } = @trees[center]
    if label == a and holds_circle(@plot, point, radius) {
      stems.count(other => {
        other != center and @trees[other].label == b and is_near(point, @trees[other].point, radius)
      })
    } else {
      0
    }
  })
}

// The pairs that K is made from. Two species each take a turn as the centers.
pub spec fn Forest.pooled(self, a: Int, b: Int, radius: Int) -> Int {
  @pairs(a, b, radius) + if a == b { 0 } else { @pairs(b, a, radius) }
}

pub spec fn Forest.stems(self, species: Int) -> Int { @trees.count(tree => tree.label == species) }

// How many pairs those centers would have, if each circle held the whole plot.
pub spec fn Forest.possible(self, a: Int, b: Int, radius: Int) -> Int {
  opaque
  if a == b { return @centers(a, radius) * (@stems(a) - 1) }
  @centers(a, radius) * @stems(b) + @centers(b, radius) * @stems(a)
}

// K is the share of those that are found, times the plot's area in square meters.
pub spec fn Forest.has_k(self, a: Int, b: Int, radius: Int, value: F32) -> Bool {
  opaque
  is_share(
    F64(@plot.width * @plot.height) / 10_000.0,
    @pooled(a, b, radius),
    @possible(a, b, radius),
    value,
  )
}

pub spec fn is_share(area: F64, found: Int, possible: Int, value: F32) -> Bool {
  opaque
  Int.min_value() <= found <= Int.max_value()
    and 0 < possible <= Int.max_value()
    and identical(value, F32(F64(found) / F64(possible) * area))
}

// A tree never counts itself, so the only one of its species has no neighbor of that species.
pub proof fn a_lone_tree_has_no_pair(forest: Forest, species: Int, radius: Int) {
  require forest.stems(species) <= 1
  claim forest.pairs(species, species, radius) == 0
}

// How many of some trees have a label, and are in a circle.
pub spec fn in_circle(trees: [Tree], label: Int, center: Point, radius: Int) -> Int {
  trees.count(tree => tree.label == label and is_near(center, tree.point, radius))
}

pub proof fn larger_circles_hold_more(center: Point, other: Point, smaller: Int, larger: Int) {
  require 0 <= smaller <= larger
  claim if is_near(center, other, smaller) { is_near(center, other, larger) }
}

pub proof fn nearness_is_mutual(a: Point, b: Point, radius: Int) {
  claim is_near(a, b, radius) == is_near(b, a, radius), is_near(a, a, radius)
}

// The map of one species, or the maps of a pair, with nothing else on the plot.
pub spec data Maps { plot: Plot, a: List<Point>, b: List<Point>, is_one_species: Bool }

pub spec fn map_of(trees: [Tree], species: Int) -> List<Point> {
  trees.filter(tree => tree.label == species).map(tree => tree.point)
}

pub spec fn Forest.maps(self, a: Int, b: Int) -> Maps {
  Maps { plot: @plot, a: map_of(@trees, a), b: map_of(@trees, b), is_one_species: a == b }
}

spec fn centers_in(plot: Plot, stems: [Point], radius: Int) -> Int {
  stems.count(stem => holds_circle(plot, stem, radius))
}

spec fn pairs_between(plot: Plot, stems: [Point], others: [Point], radius: Int) -> Int {
  stems.sum(stem => {
    if holds_circle(plot, stem, radius) {
      others.count(other => is_near(stem, other, radius))
    } else {
      0
    }
  })
}

spec fn Maps.pooled(self, radius: Int) -> Int {
  around_a = pairs_between(@plot, @a, @b, radius)
  if @is_one_species { return around_a - centers_in(@plot, @a, radius) }
  around_a + pairs_between(@plot, @b, @a, radius)
}

pub spec fn Maps.possible(self, radius: Int) -> Int {
  opaque
  if @is_one_species { return centers_in(@plot, @a, radius) * (@a.size - 1) }
  centers_in(@plot, @a, radius) * @b.size + centers_in(@plot, @b, radius) * @a.size
}

pub spec fn Maps.has_k(self, radius: Int, value: F32) -> Bool {
  opaque
  is_share(F64(@plot.width * @plot.height) / 10_000.0, @pooled(radius), @possible(radius), value)
}

// K in a forest is K of the two maps alone, so no other species can change it.
pub proof fn other_species_play_no_part(forest: Forest, a: Int, b: Int, radius: Int, value: F32) {
  claim forest.has_k(a, b, radius, value) == forest.maps(a, b).has_k(radius, value)

  maps_have_the_counts(forest, a, b, radius)
}
