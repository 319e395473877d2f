// Why one center's arrivals and drops are those of its pairs.
part of neighbors

// One center's reach, and each of its neighbors' ring and reach. Its own ring is past the last.
spec data Around { distances: Int, reach: Int, rings: List<Int>, reaches: List<Int> }

spec fn point_of(layout: Layout, stem: Int) -> Point {
  layout.points.get(stem) else Point { x: 0, y: 0 }
}

spec fn reach_of(layout: Layout, stem: Int) -> Int {
  opaque

  claim 0 <= result <= layout.radii.size

  layout.radii.count(radius => holds_circle(layout.plot, point_of(layout, stem), radius))
}

spec fn ring_of(layout: Layout, center: Int, other: Int) -> Int {
  opaque

  claim 0 <= result <= layout.radii.size

  if center == other { return layout.radii.size }
  tiles.ring_of(layout.radii, point_of(layout, center), point_of(layout, other))
}

spec fn Block.around(self, layout: Layout, center: Int) -> Around {
  stem = @centers.get(center) else 0
  Around {
    distances: layout.radii.size,
    reach: reach_of(layout, stem),
    rings: @neighbors.map(other => ring_of(layout, stem, other)),
    reaches: @neighbors.map(other => reach_of(layout, other)),
  }
}

spec fn Around.ring(self, neighbor: Int) -> Int { @rings.get(neighbor - 1) else @distances }
spec fn Around.reach_of(self, neighbor: Int) -> Int { @reaches.get(neighbor - 1) else 0 }

// How often a neighbor is in a list.
spec fn Around.times(self, change: Change, k: Int, neighbor: Int) -> Int {
  (ring, other) = (@ring(neighbor), @reach_of(neighbor))
  if not (0 <= ring < min(max(@reach, other), @distances)) { return 0 }
  if change == :arrive {
    Int(ring == k)
  } else {
    Int(max(ring, @reach) == k) + Int(max(ring, other) == k)
  }
}

spec fn times_in(list: [Neighbor], neighbor: Int) -> Int { list.count(each => each == neighbor) }

spec fn Around.is_list(self, list: [Neighbor], change: Change, k: Int) -> Bool {
  if k >= @distances { return list.size == 0 }
  every neighbor: Neighbor { times_in(list, neighbor) == @times(change, k, neighbor) }
}

spec fn Around.are_lists(self, lists: [List<Neighbor>], change: Change) -> Bool {
  lists.size == @distances + 1 and every k, list in lists { @is_list(list, change, k) }
}

spec fn Around.is_ring(self, list: [Neighbor], k: Int) -> Bool {
  (k < @distances or list.size == 0) and every neighbor: Neighbor {
    times_in(list, neighbor) == Int(k < @distances and @ring(neighbor) == k)
  }
}

spec fn Around.are_rings(self, lists: [List<Neighbor>]) -> Bool {
  lists.size == @distances + 1 and every k, list in lists { @is_ring(list, k) }
}

spec fn are_empty(lists: [List<Neighbor>], distances: Int) -> Bool {
  lists.size == distances + 1 and every list in lists { list.size == 0 }
}

spec fn is_numbered(selection: Selection, layout: Layout, stems: [u32]) -> Bool {
  identical(selection.grid, layout.grid)
    and selection.trees.size == stems.size
    and every at, tree in selection.trees {
      tree.point == point_of(layout, stems[at]) and tree.label == at + 1
    }
}

spec fn Block.is_searched_by(self, search: Search, layout: Layout) -> Bool {
  is_numbered(search.from, layout, @centers)
    and is_numbered(search.among, layout, @neighbors)
    and search.circle == layout.radii.size - 1
    and not search.is_forward
}

proof fn smaller_circles_fit_first(radii: [Centimeters], plot: Plot, point: Point) {
  require radii.sorted((a, b) => a < b)
  claim is_reach(plot, point, radii, radii.count(radius => holds_circle(plot, point, radius)))

  if radii.size > 0 {
    smaller_circles_fit_first(radii[..radii.size - 1], plot, point)
  }
}

proof fn reach_is_known(layout: Layout, stem: Int) {
  claim is_reach(layout.plot, point_of(layout, stem), layout.radii, reach_of(layout, stem))

  smaller_circles_fit_first(layout.radii, layout.plot, point_of(layout, stem))
}

proof fn a_stem_has_one_reach(layout: Layout, stem: Int, reach: Int) {
  require is_reach(layout.plot, point_of(layout, stem), layout.radii, reach)
  claim reach == reach_of(layout, stem)

  reach_is_known(layout, stem)
}

proof fn ring_is_known(layout: Layout, center: Int, other: Int, k: Int) {
  require 0 <= k < layout.radii.size
  claim (ring_of(layout, center, other) <= k)
    == (center != other
      and is_near(point_of(layout, center), point_of(layout, other), layout.radii[k]))

  tiles.smaller_circles_come_first(layout.radii, point_of(layout, center), point_of(layout, other))
}

proof fn bits_split_a_cell(cell: u32, tag_bits: Int, stride: u32) {
  require 0 <= tag_bits <= 16, stride == 1 << tag_bits
  claim cell >> tag_bits == cell / stride and cell & (stride - 1) == cell % stride
}

spec fn in_ring(cells: [u32], stride: Int, k: Int, tag: Int) -> Int {
  cells.count(cell => stride > 0 and cell / stride == k and cell % stride == tag)
}

spec fn are_found(cells: [u32], stride: Int, search: Search, center: Int) -> Bool {
  every k in 0..search.circle + 1 {
    every tag in 0..stride {
      cells_within(cells, stride, k, tag) == search.neighbors(center, k, tag)
    }
  }
}

// Whether a neighbor is the center itself.
spec fn Block.is_self(self, center: Int, neighbor: Int) -> Bool {
  @neighbors.get(neighbor - 1) is some(stem) and @centers.get(center) == stem
}

proof fn a_tag_is_one_stem(
  layout: Layout,
  block: Block,
  search: Search,
  center: Int,
  k: Int,
  tag: Int,
) {
  require block.is_searched_by(search, layout),
    0 <= center < block.centers.size,
    0 <= k < layout.radii.size
  claim search.neighbors(center, k, tag)
    == Int(block.is_self(center, tag) or block.around(layout, center).ring(tag) <= k)
  claim if block.is_self(center, tag) { block.around(layout, center).ring(tag) > k }

  (trees, point, radius) = (search.among.trees, search.from.trees[center].point, layout.radii[k])
  if 1 <= tag <= trees.size {
    count_differs_at(
      trees,
      tag - 1,
      tree => tree.label == tag and is_near(point, tree.point, radius),
      _ => false,
    )
    ring_is_known(layout, block.centers[center], block.neighbors[tag - 1], k)
  }
}

proof fn cells_are_rings(
  layout: Layout,
  block: Block,
  search: Search,
  center: Int,
  cells: [u32],
  stride: Int,
  k: Int,
  tag: Int,
) {
  require block.is_searched_by(search, layout),
    0 <= center < block.centers.size,
    0 <= k < layout.radii.size
  require block.neighbors.size < stride, tag >= 0, are_found(cells, stride, search, center)
  claim (if k == 0 and block.is_self(center, tag) { 0 } else { in_ring(cells, stride, k, tag) })
    == Int(block.around(layout, center).ring(tag) == k)

  if tag < stride {
    prove in_ring(cells, stride, k, tag)
      == cells_within(cells, stride, k, tag) - cells_within(cells, stride, k - 1, tag)
    a_tag_is_one_stem(layout, block, search, center, k, tag)
    if k > 0 { a_tag_is_one_stem(layout, block, search, center, k - 1, tag) }
  }
}

proof fn neighbors_are_inner_too(layout: Layout, center: Int, other: Int) {
  spec (distances, point) = (layout.radii.size, point_of(layout, center))

  require holds_circle(layout.plot, point, 2 * layout.radii[distances - 1])

  claim reach_of(layout, center) == distances
  claim if ring_of(layout, center, other) < distances { reach_of(layout, other) == distances }

  (largest, near) = (layout.radii[distances - 1], point_of(layout, other))
  reach_is_known(layout, center)
  ring_is_known(layout, center, other, distances - 1)
  prove if is_near(point, near, largest) {
    (near.x - point.x).abs() <= largest and (near.y - point.y).abs() <= largest
  } by {
    unfold is_near(point, near, largest)
  }
}

proof fn nothing_drops_far_from_the_edge(
  layout: Layout,
  block: Block,
  center: Int,
  arrivals: [List<Neighbor>],
  drops: [List<Neighbor>],
) {
  spec (around, distances) = (block.around(layout, center), layout.radii.size)

  require 0 <= center < block.centers.size, around.are_rings(arrivals), are_empty(drops, distances)
  require holds_circle(
    layout.plot,
    point_of(layout, block.centers[center]),
    2 * layout.radii[distances - 1],
  )

  claim around.are_lists(arrivals, :arrive), around.are_lists(drops, :drop)

  prove every neighbor: Neighbor {
    around.ring(neighbor) == distances
      or (around.reach == distances and around.reach_of(neighbor) == distances)
  } by {
    if block.neighbors.get(neighbor - 1) is some(other) {
      neighbors_are_inner_too(layout, block.centers[center], other)
    }
  }
}
