// Why the ranking's short cuts give the ranks of the definition.
part of band

spec fn is_sorted_copy(sorted: Sorted, column: [K]) -> Bool {
  is_permutation(sorted.bits, column.map(value => value.abs().bits()))
    and sorted.bits.sorted((a, b) => a < b)
}

proof fn counts_by_bits(sorted: Sorted, column: [K], value: K) {
  require is_sorted_copy(sorted, column)

  spec own = value.abs().bits()
  claim sorted.bits.size == column.size
  claim column.count(other => other <= value) == sorted.bits.count(bits => bits <= own)
  claim column.count(other => other >= value) == sorted.bits.count(bits => bits >= own)

  prove every other in column {
    (other <= value) == (other.abs().bits() <= own)
      and (other >= value) == (other.abs().bits() >= own)
  }
}

// The items that pass the test are the first ones.
proof fn count_is_boundary<T: Exact>(items: [T], passes: fn(T) -> Bool) {
  require items.is_partitioned(passes)
  claim every at, item in items { passes(item) == (at < items.count(passes)) }

  if items.size > 0 { count_is_boundary(items[..items.size - 1], passes) }
}

proof fn sorted_depth_is_plain(sorted: Sorted, column: [K], value: K) {
  require is_sorted_copy(sorted, column)
  claim sorted.depth(value) == plain_depth(column, value)

  own = value.abs().bits()
  counts_by_bits(sorted, column, value)
  count_is_boundary(sorted.bits, bits => bits <= own)
  count_is_boundary(sorted.bits, bits => bits < own)
}

proof fn item_compares(sorted: Sorted, column: [K], at: Int, value: K) {
  require is_sorted_copy(sorted, column), 0 <= at < sorted.bits.size
  claim (value < F32.from_bits(sorted.bits[at])) == (value.abs().bits() < sorted.bits[at])
  claim (value > F32.from_bits(sorted.bits[at])) == (value.abs().bits() > sorted.bits[at])
}

proof fn ends_are_shallow(sorted: Sorted, column: [K], depth: Size, value: K) {
  require is_sorted_copy(sorted, column), depth < sorted.bits.size
  claim (plain_depth(column, value) <= depth)
    == (value < F32.from_bits(sorted.bits[depth])
      or value > F32.from_bits(sorted.bits[sorted.bits.size - 1 - depth]))

  own = value.abs().bits()
  counts_by_bits(sorted, column, value)
  item_compares(sorted, column, depth, value)
  count_is_boundary(sorted.bits, bits => bits <= own)
  count_is_boundary(sorted.bits, bits => bits < own)
}

spec fn least_depth(columns: [Column], forests: Int, forest: Int) -> Int {
  plain_profile(columns, forest).first() else forests
}

// How many forests have a least depth of at most this.
spec fn reached(columns: [Column], forests: Int, depth: Int) -> Int {
  range_list(0, forests).count(forest => least_depth(columns, forests, forest) <= depth)
}

// Whether a forest's depth is at most this in one of the first columns.
spec fn is_shallow(columns: [Column], first: Int, forest: Int, depth: Int) -> Bool {
  any k in 0..min(first, columns.size) {
    0 <= forest < columns[k].size and plain_depth(columns[k], columns[k][forest]) <= depth
  }
}

proof fn least_depth_is_least(columns: [Column], forests: Int, forest: Int, depth: Int) {
  require is_table(columns, forests), 0 <= forest < forests
  claim 0 < least_depth(columns, forests, forest) <= forests
  claim if depth < forests {
    (least_depth(columns, forests, forest) <= depth)
      == is_shallow(columns, columns.size, forest, depth)
  }

  depths = plain_depths(columns, forest)
  prove every k, column in columns {
    depths[k] == plain_depth(column, column[forest]) and depths[k] > 0
  }
}

proof fn rank_follows_least_depth(columns: [Column], forests: Int, forest: Int, depth: Int) {
  spec rank = plain_rank(columns, forests, forest)
  claim if least_depth(columns, forests, forest) <= depth {
    rank <= reached(columns, forests, depth)
  }

  claim if least_depth(columns, forests, forest) > depth {
    rank >= reached(columns, forests, depth)
  }

  prove every other in 0..forests {
    if least_depth(columns, forests, other) != least_depth(columns, forests, forest) {
      (plain_profile(columns, other) <= plain_profile(columns, forest))
        == (least_depth(columns, forests, other) < least_depth(columns, forests, forest))
    }
  }
}

proof fn rank_among_contenders(columns: [Column], forests: Int, forest: Int, depth: Int) {
  require least_depth(columns, forests, forest) == depth
  claim plain_rank(columns, forests, forest)
    == reached(columns, forests, depth - 1)
      + range_list(0, forests)
        .filter(other => least_depth(columns, forests, other) == depth)
        .count(other => plain_profile(columns, other) <= plain_profile(columns, forest))

  prove every other in 0..forests {
    if least_depth(columns, forests, other) != depth {
      (plain_profile(columns, other) <= plain_profile(columns, forest))
        == (least_depth(columns, forests, other) < depth)
    }
  }
}

spec fn least_extreme(columns: [Column], forests: [Int]) -> Int {
  require forests.size > 0
  claim forests.has(result)
  claim every forest in forests {
    plain_profile(columns, forest) <= plain_profile(columns, result)
  }

  if forests.size == 1 { return forests[0] }
  (best, last) = (least_extreme(columns, forests[..forests.size - 1]), forests[forests.size - 1])
  if plain_profile(columns, best) <= plain_profile(columns, last) { last } else { best }
}

proof fn swapping_keeps_ranks(columns: [Column], forests: Size, forest: Size) {
  require is_table(columns, forests), forest < forests

  spec swapped = columns.map(column => column.swapped(0, forest))
  claim plain_rank(swapped, forests, 0) == plain_rank(columns, forests, forest)

  places = range_list(0, forests).swapped(0, forest)
  prove every other in 0..forests {
    plain_profile(swapped, other) == plain_profile(columns, places[other])
  } by {
    prove plain_depths(swapped, other) == plain_depths(columns, places[other])
  }

  prove plain_rank(swapped, forests, 0)
    == places.count(other => plain_profile(columns, other) <= plain_profile(columns, forest))
}

proof fn no_later_come_first(sorted: [List<Int>], own: [Int]) {
  require sorted.sorted((a, b) => a < b)
  claim sorted.is_partitioned(other => other <= own)
}

proof fn profiles_can_be_sorted(profiles: [List<Int>]) {
  claim is_strict_weak_order(profiles, (a, b) => a < b)
}
