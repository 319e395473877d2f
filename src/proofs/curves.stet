// Why the batches' running sums give each forest's K.
part of shuffles

spec fn Trial.are_pooled(
  self,
  found: [Row],
  forests: [List<Int>],
  a: Int,
  b: Int,
  is_doubled: Bool,
) -> Bool {
  every k, row in found {
    every lane in 0..batch_size {
      row[lane] == twice_if(is_doubled, @layout.pooled(lane_labels(forests, lane), a, b, k))
    }
  }
}

proof fn sums_are_pooled(
  trial: Trial,
  packed: Packed,
  series: Int,
  forests: [List<Int>],
  a: Int,
  b: Int,
  is_doubled: Bool,
  found: [Row],
) {
  require trial.is_series(packed, series, forests, a, b, is_doubled)
  require 0 <= series < packed.series.size, found.size == packed.series[series].size
  require every k, sum in found {
    every lane in 0..batch_size {
      sum[lane] == packed.series[series][..k + 1].sum(row => row[lane])
    }
  }

  claim trial.are_pooled(found, forests, a, b, is_doubled)

  unfold trial.is_series(packed, series, forests, a, b, is_doubled)
  prove every k, row in found {
    every lane in 0..batch_size {
      row[lane] == twice_if(is_doubled, trial.layout.pooled(lane_labels(forests, lane), a, b, k))
    }
  }
}

// The lanes after the last forest repeat the first of its batch.
proof fn each_lane_is_a_shuffle(forests: Forests, at: Int) {
  require 0 <= at < forests.rests.size * batch_size
  claim is_permutation(forests.labels(at), forests.trial.real)
  claim at > 0 or forests.labels(at) == forests.trial.real
  claim at < forests.size or forests.labels(at) == forests.labels(at / batch_size * batch_size)
}

proof fn each_forest_has_the_stems(forests: Forests, census: Census, at: Int, species: Int) {
  require forests.trial.is_of(census), 0 <= at < forests.rests.size * batch_size
  require 0 <= species < min(forests.trial.species, census.species.size)
  claim forests.forest(at).stems(species) == census.species[species].stems

  each_lane_is_a_shuffle(forests, at)
  unfold forests.forest(at)
  ripley.trees_have_their_labels(forests.trial.layout, forests.labels(at), species)
  permutation_filter(forests.labels(at), forests.trial.real, label => label == species)
  prove forests.trial.real.count(label => label == species)
    == census.labels.count(label => label == species)
}

proof fn a_lane_has_its_counts(
  forests: Forests,
  census: Census,
  pair: Pair,
  batch: Int,
  lane: Int,
  k: Int,
) {
  require forests.trial.is_of(census),
    0 <= batch < forests.rests.size,
    0 <= lane < batch_size,
    0 <= k < forests.distances
  require max(pair.a, pair.b) < min(forests.trial.species, census.species.size)

  spec (forest, rest, radius) =
    (forests.forest(batch * batch_size + lane), forests.rests[batch], forests.radius(k))
  claim forest.stems(pair.a) == census.species[pair.a].stems,
    forest.stems(pair.b) == census.species[pair.b].stems
  claim rest.centers.get(pair.a * forests.distances + k) is some(row)
    and row[lane] == forest.centers(pair.a, radius)
  claim rest.centers.get(pair.b * forests.distances + k) is some(row)
    and row[lane] == forest.centers(pair.b, radius)
  claim forest.plot == census.plot
  claim forest.pooled(pair.a, pair.b, radius)
    == forests.trial.layout.pooled(lane_labels(rest.labels, lane), pair.a, pair.b, k)

  each_forest_has_the_stems(forests, census, batch * batch_size + lane, pair.a)
  each_forest_has_the_stems(forests, census, batch * batch_size + lane, pair.b)
  unfold forests.forest(batch * batch_size + lane)
  unfold forests.trial.are_centers(rest.centers, rest.labels, batch_size)
}

spec fn possible_in(
  centers_a: Centers,
  per_a: Int,
  centers_b: Centers,
  per_b: Int,
  lane: Int,
) -> Int {
  opaque
  if 0 <= lane < batch_size { centers_a[lane] * per_a + centers_b[lane] * per_b } else { 0 }
}

proof fn lumping_keeps_the_pairs(
  layout: Layout,
  labels: [Int],
  limit: Int,
  a: Int,
  b: Int,
  radius: Int,
) {
  spec (lumped, forest) =
    (layout.forest(labels.map(label => min(label, limit))), layout.forest(labels))

  require a < limit, b < limit, labels.size == layout.points.size

  claim lumped.pairs(a, b, radius) == forest.pairs(a, b, radius)
  claim lumped.centers(a, radius) == forest.centers(a, radius), lumped.stems(a) == forest.stems(a)

  neighbors.either_stem_can_count_a_pair(lumped, a, b, radius)
  neighbors.either_stem_can_count_a_pair(forest, a, b, radius)
  prove every stem in 0..labels.size {
    neighbors.pairs_from(lumped, a, b, radius, stem)
      == neighbors.pairs_from(forest, a, b, radius, stem)
  }
}
