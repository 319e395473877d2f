// Why a forest's counts can be taken from its species' maps.
part of model

pub proof fn maps_have_the_counts(forest: Forest, a: Int, b: Int, radius: Int) {
  claim forest.pooled(a, b, radius) == forest.maps(a, b).pooled(radius)
  claim forest.possible(a, b, radius) == forest.maps(a, b).possible(radius)
  claim forest.stems(a) == map_of(forest.trees, a).size,
    forest.stems(b) == map_of(forest.trees, b).size

  maps_have_the_pairs(forest, a, b, radius)
  maps_have_the_pairs(forest, b, a, radius)
}

proof fn maps_have_the_pairs(forest: Forest, a: Int, b: Int, radius: Int) {
  spec (plot, trees) = (forest.plot, forest.trees)
  claim forest.centers(a, radius) == centers_in(plot, map_of(trees, a), radius)
  claim forest.pairs(a, b, radius) + (if a == b { forest.centers(a, radius) } else { 0 })
    == pairs_between(plot, map_of(trees, a), map_of(trees, b), radius)

  stems = range_list(0, trees.size)
  prove every center, tree in trees {
    stems.count(other => {
      other != center
        and trees[other].label == b
        and is_near(tree.point, trees[other].point, radius)
    }) + Int(tree.label == b) == map_of(trees, b).count(other => is_near(tree.point, other, radius))
  } by {
    a_center_finds_itself(trees, center, b, radius)
  }

  unfold forest.pairs(a, b, radius)
}

proof fn a_center_finds_itself(trees: [Tree], center: Int, b: Int, radius: Int) {
  require 0 <= center < trees.size

  spec point = trees[center].point
  claim range_list(0, trees.size).count(other => {
    other != center and trees[other].label == b and is_near(point, trees[other].point, radius)
  }) + Int(trees[center].label == b)
    == map_of(trees, b).count(other => is_near(point, other, radius))

  nearness_is_mutual(point, point, radius)
}
