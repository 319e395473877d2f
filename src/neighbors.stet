// Lists each stem's neighbors by distance. Shuffling moves no stem, so all forests share the lists.
// They'd take too much memory for a whole plot, so they're made for one block of it at a time.
//
// K pools two species' centers, so a pair of stems counts once for each that's a center. That's 2
// at the first distance that holds the pair, and 1 less whenever a stem's circle has left the plot.
// So each distance has a list of the neighbors that arrive there, and one of those that drop by 1.
part proofs/blocks, proofs/pages, proofs/passes, proofs/rings

import parallel
import ./model { Forest, is_near }
import ./pairs { Layout }
import ./plot { Centimeters, Plot, Point, holds_circle, is_reach }
import ./tiles { Finds, Search, Selection, Strips, cells_within }

// A block has at most this many neighbors, so that what's known about them stays in the cache.
pub const most_neighbors = 16_383

// A neighbor's position in its block, counting from 1. Lists are padded to whole groups with 0.
pub type Neighbor = u16 where it <= most_neighbors

pub const group_size = 8

// A longer list is shared among several jobs, so that a job's counts fit in 7 bits.
const most_per_job = 120

// So few jobs can't overflow a count of 16 bits.
const jobs_per_page = 512

const centers_per_part = 256

// A block is halved if a sample of its centers suggests that it has more pairs than this.
const pairs_per_block = 10_000_000
const sample_size = 16

// Some stems, and some or all of those that are near them. Both are positions in the census.
pub data Block { centers: List<u32>, neighbors: List<u32> }

// Whether no species has more centers here than it has stems, however the stems are labeled.
pub spec fn Block.has_no_repeats(self, layout: Layout) -> Bool {
  opaque
  every query: Query {
    query.labels.size != layout.points.size
      or @centers_with(query.labels, query.center)
        <= query.labels.count(label => label == query.center)
  }
}

// Asks how many more pairs a forest has at distance `k` than at the one before, between the centers
// and the neighbors that have these labels.
pub spec data Query { labels: List<Int>, center: Int, neighbor: Int, k: Int }

// The plain version's answer, for the whole plot.
pub spec fn plain_growth(layout: Layout, query: Query) -> Int {
  both_ways(layout, query, query.k) - both_ways(layout, query, query.k - 1)
}

pub spec fn both_ways(layout: Layout, query: Query, k: Int) -> Int {
  radius = layout.radii.get(k) else return 0
  forest = layout.forest(query.labels)
  forest.pairs(query.center, query.neighbor, radius)
    + forest.pairs(query.neighbor, query.center, radius)
}

pub spec fn growth_of(blocks: [Block], layout: Layout, query: Query) -> Int {
  blocks.sum(block => block.growth(layout, query))
}

// Returns blocks that have each center with each of its neighbors once. Only tests lower the
// limits.
pub fn blocks(
  layout: Layout,
  neighbor_limit: Size = most_neighbors,
  pair_limit: Size = pairs_per_block,
) -> List<Block> {
  require 8 <= neighbor_limit <= most_neighbors, pair_limit >= neighbor_limit
  claim every block in result { block.has_no_repeats(layout) }
  claim every query: Query {
    if query.labels.size == layout.points.size {
      growth_of(result, layout, query) == plain_growth(layout, query)
    }
  }

  // A ring and a neighbor's number have to share 32 bits.
  limit = min(neighbor_limit, (1 << 31) / (layout.radii.size + 2))
  stems = List.filled_by(layout.points.size, stem => u32(stem))
  whole = Block { centers: stems, neighbors: stems }
  prove every query: Query {
    if query.labels.size == layout.points.size {
      whole.growth(layout, query) == plain_growth(layout, query)
        and whole.centers_with(query.labels, query.center)
          == query.labels.count(label => label == query.center)
    }
  } by {
    one_block_has_every_pair(layout, whole, query)
  }

  spec all = whole

  var waiting: List<Block> = [whole], done = List<Block>()
  while waiting.pop() is some(block) {
    invariant every each in waiting { each.has_no_repeats(layout) }
    invariant every each in done { each.has_no_repeats(layout) }
    invariant every query: Query {
      growth_of(waiting, layout, query) + growth_of(done, layout, query)
        == all.growth(layout, query)
    }

    parts = block.neighbors.size.ceil_div(limit)

    // A small block's neighbors are mostly outside it, so halving it would hardly lose any.
    is_wide = parts > 1 and block.centers.size > limit.ceil_div(8)
    if is_wide or block.estimate_pairs(layout) > parts * pair_limit {
      waiting.append(block.halves(layout))
    } else {
      done.append(block.parts(proof_only(layout), block.neighbors.size.ceil_div(parts)))
    }
  }

  done
}

fn Block.estimate_pairs(self, layout: Layout) -> Int {
  (points, largest) = (layout.points[..], layout.radii[layout.radii.size - 1])
  var found = 0
  for at in 0..sample_size {
    center = Bounds.new(points, [@centers[at * @centers.size / sample_size]])
    found += @neighbors.count(stem => center.is_within(largest, points[stem]))
  }

  found * @centers.size / sample_size
}

// The least rectangle around some stems.
data Bounds { low: Point, high: Point }

fn Bounds.new(points: [Point], stems: [u32]) -> Bounds {
  claim every stem in stems { points.get(stem) is some(point) and result.holds(point) }

  var low = points[stems[0]], high = points[stems[0]]
  for stem in stems {
    Point { x, y } = points[stem]
    low = Point { x: min(low.x, x), y: min(low.y, y) }
    high = Point { x: max(high.x, x), y: max(high.y, y) }
  }

  Bounds { low, high }
}

fn Bounds.is_within(self, radius: Int, point: Point) -> Bool {
  claim result == @reaches(radius, point)

  dx = point.x - point.x.clamp(@low.x, @high.x)
  dy = point.y - point.y.clamp(@low.y, @high.y)
  dx * dx + dy * dy <= radius * radius
}

// Cuts a block across its longer side.
fn Block.halves(self, layout: Layout) -> List<Block> {
  proved require @has_no_repeats(layout)
  claim every half in result { half.has_no_repeats(layout) }
  claim every query: Query { growth_of(result, layout, query) == @growth(layout, query) }

  points = layout.points[..]
  Bounds { low, high } = Bounds.new(points, @centers)
  is_wide = high.x - low.x >= high.y - low.y
  var sorted = copy @centers
  sorted.sort_by_int(stem => if is_wide { points[stem].x } else { points[stem].y })
  middle = sorted.size.ceil_div(2)
  (first, second) = (@narrowed(layout, sorted[..middle]), @narrowed(layout, sorted[middle..]))

  proof halves_have_no_repeats(layout, self, first, second)
  [first, second]
}

// Keeps some of the centers, and the neighbors that may be near them.
fn Block.narrowed(self, layout: Layout, centers: [u32]) -> Block {
  claim result.centers == centers
  claim every query: Query {
    result.growth(layout, query)
      == centers.sum(stem => center_growth(layout, stem, @neighbors, query))
  }

  (points, largest) = (layout.points[..], layout.radii[layout.radii.size - 1])
  bounds = Bounds.new(points, centers)
  block = Block {
    centers,
    neighbors: @neighbors.filter(stem => bounds.is_within(largest, points[stem])),
  }

  prove every query: Query {
    block.growth(layout, query)
      == centers.sum(stem => center_growth(layout, stem, @neighbors, query))
  } by {
    far_stems_add_nothing(layout, bounds, block, @neighbors, query)
  }

  block
}

// Shares the neighbors among blocks that have at most this many.
fn Block.parts(self, layout: ProofOnly<Layout>, size: Size) -> List<Block> {
  proved require @has_no_repeats(layout)
  claim every part in result { part.has_no_repeats(layout) }
  claim every query: Query { growth_of(result, layout, query) == @growth(layout, query) }

  var parts = List<Block>(), first: Size = 0
  while first < @neighbors.size {
    invariant every query: Query {
      growth_of(parts, layout, query) == @growth_before(first, layout, query)
    }

    end = min(first + size, @neighbors.size)
    part = Block { centers: @centers, neighbors: @neighbors[first..end] }
    prove every query: Query {
      @growth_before(end, layout, query)
        == @growth_before(first, layout, query) + part.growth(layout, query)
    } by {
      one_more_part(layout, self, part, first, end, query)
    }

    parts.push(part)
    first = end
  }

  parts
}

// A stem's position in the census, and the number that a block's jobs or lists know it by.
pub data Member { stem: u32, number: u16 }

// A block's lists. Its members are in the census's order, so that their labels are quick to read.
pub type Lists {
  pub readonly centers: List<Member>,
  pub readonly neighbors: List<Member>,
  pub readonly passes: List<Pass>,
  pub readonly block: ProofOnly<Block>,  // Its stems, in the order of their numbers.
}
  claim are_members(@centers, @block.centers, 0), are_members(@neighbors, @block.neighbors, 1)
  claim @centers.size <= 1 << 16, every pass in @passes { pass.is_bounded() }

pub spec fn are_members(members: [Member], stems: [u32], first: Int) -> Bool {
  members.size == stems.size
    and (every member in members { stems.get(member.number - first) == member.stem })
    and every number in first..first + stems.size { has_number(members, number) }
}

pub spec fn has_number(members: [Member], number: Int) -> Bool {
  any member in members { member.number == number }
}

// A pair counts once for each of its stems whose circle is in the plot and holds the other.
spec fn turns(layout: Layout, stem: Int, other: Int, k: Int) -> Int {
  opaque
  radius = layout.radii.get(k) else return 0
  (from, to) = (point_of(layout, stem), point_of(layout, other))
  if stem == other or not is_near(from, to, radius) { return 0 }
  Int(holds_circle(layout.plot, from, radius)) + Int(holds_circle(layout.plot, to, radius))
}

spec fn pair_growth(layout: Layout, stem: Int, other: Int, query: Query) -> Int {
  if query.labels.get(other) != query.neighbor { return 0 }
  turns(layout, stem, other, query.k) - turns(layout, stem, other, query.k - 1)
}

spec fn growth_around(layout: Layout, stem: Int, others: [u32], query: Query) -> Int {
  opaque
  others.sum(other => pair_growth(layout, stem, other, query))
}

spec fn center_growth(layout: Layout, stem: Int, others: [u32], query: Query) -> Int {
  if query.labels.get(stem) == query.center {
    growth_around(layout, stem, others, query)
  } else {
    0
  }
}

// The answer that measuring each of a block's pairs gives.
pub spec fn Block.growth(self, layout: Layout, query: Query) -> Int {
  opaque
  @centers.sum(stem => center_growth(layout, stem, @neighbors, query))
}

// The answer that the lists give.
pub spec fn Lists.growth(self, query: Query) -> Int {
  @passes.sum(pass => pass.growth(@block, query))
}

pub table Change | amount: i16 {
  arrive         | 2
  drop           | -1
}

pub spec fn Change.times(self, pairs: Int) -> Int {
  claim result == pairs * @amount

  if self == :arrive { 2 * pairs } else { -pairs }
}

// The lists of one kind for two distances in a row, which are counted together. The pairs of
// distances are numbered from 0.
pub data Pass {
  change: Change,
  distance_pair: Size,
  longest: Size = 0,  // No center has more neighbors than this at either distance.
  pages: List<Page> = [],
}

// Jobs, and their lists one after another. Neither distance has more than `size` neighbors in all.
pub type Page {
  pub readonly jobs: List<Job> = [],
  pub readonly neighbors: List<Neighbor> = [],
  pub readonly size: u16 = 0,
  pub readonly shares: ProofOnly<List<Share>> = proof_only([]),
}
  claim @shares.size == @jobs.size, @neighbors == laid_out(@shares)
  claim every at, share in @shares { share.is_of(@jobs[at]) }
  claim size_of(@shares, 0) <= @size, size_of(@shares, 1) <= @size

// A center, and how many groups of neighbors it has at each of the two distances.
pub data Job { center: u16, groups: [u8; 2] }

// A job's share of its center's two lists, with their padding.
pub spec data Share { center: Int, nearer: List<Neighbor>, further: List<Neighbor> }

pub spec fn Share.list(self, half: Int) -> List<Neighbor> {
  if half == 0 { @nearer } else { @further }
}

pub spec fn Share.is_of(self, job: Job) -> Bool {
  @center == job.center
    and @nearer.size == job.groups[0] * group_size
    and @further.size == job.groups[1] * group_size
    and max(@nearer.size, @further.size) <= most_per_job
}

pub spec fn shares_of(pages: [Page]) -> List<Share> { pages.flat_map(page => page.shares) }

// A center's whole list, at the nearer distance or the further.
pub spec fn list_of(shares: [Share], center: Int, half: Int) -> List<Neighbor> {
  opaque
  shares.flat_map(share => if share.center == center { unpadded(share.list(half)) } else { [] })
}

pub fn Lists.new(layout: Layout, block: Block) -> Lists {
  require block.neighbors.size <= most_neighbors
  claim is_permutation(result.block.centers, block.centers)
  claim every query: Query {
    if 0 <= query.k < layout.radii.size { result.growth(query) == block.growth(layout, query) }
  }

  centers = Strips.new(layout.grid, layout.points, block.centers)
  around = Strips.new(layout.grid, layout.points, block.neighbors)
  (from, among) = (numbered(layout, centers), numbered(layout, around))
  search = Search { from, among, circle: layout.radii.size - 1 }
  ordered = Block { centers: centers.stems, neighbors: around.stems }
  var passes = list_passes(layout, ordered, search)
  spec all = passes
  prove every pass in all { pass.is_bounded() }

  passes.retain(pass => pass.longest > 0)
  lists = Lists {
    centers: members(ordered.centers, 0),
    neighbors: members(ordered.neighbors, 1),
    passes,
    block: proof_only(ordered),
  }

  prove every query: Query {
    if 0 <= query.k < layout.radii.size { lists.growth(query) == block.growth(layout, query) }
  } by {
    passes_have_the_growth(layout, ordered, all, query)
    order_keeps_the_growth(layout, block, ordered, query)
  }

  lists
}

fn list_passes(layout: Layout, block: Block, search: Search) -> List<Pass> {
  proved require block.is_searched_by(search, layout)
  claim block.are_passes(layout, result, 0, block.centers.size)

  (size, reaches) = (block.centers.size, block.neighbors.map(stem => reach(layout, stem)))
  prove reaches.map(each => Int(each)) == block.neighbors.map(stem => reach_of(layout, stem))
  parts = parallel.filled_by(size.ceil_div(centers_per_part), part => {
    list_part(layout, block, search, reaches, part * centers_per_part)
  })

  prove every at, part in parts { block.is_part(layout, part, at * centers_per_part) }
  var passes = empty_passes(layout.radii.size)
  prove every pass in passes { pass.has(layout, block, 0, 0) } by {
    an_empty_pass_has_none(layout, block, pass, 0)
  }

  for done, part in take parts {
    invariant block.are_passes(layout, passes, 0, min(done * centers_per_part, size))

    spec (earlier, later, first) = (passes, part, done * centers_per_part)
    spec end = min(first + centers_per_part, size)
    proof unfold block.is_part(layout, later, first)
    join(edit passes, part)
    prove every at, pass in passes { pass.has(layout, block, 0, end) } by {
      passes_join(layout, block, earlier[at], later[at], pass, first, end)
    }
  }

  passes
}

fn join(edit passes: [Pass], take later: List<Pass>) {
  proved require later.size == passes.size
  claim every at, pass in passes { pass.joins((old passes)[at], (old later)[at]) }

  for at, pass in take later {
    passes[at].longest = max(passes[at].longest, pass.longest)
    passes[at].pages.append(take pass.pages)
  }
}

fn reach(layout: Layout, stem: u32) -> Size {
  claim result == reach_of(layout, stem) by { a_stem_has_one_reach(layout, stem, result) }

  layout.plot.reach(layout.points[stem], layout.radii)
}

fn members(stems: [u32], first_number: Size) -> List<Member> {
  claim are_members(result, stems, first_number), stems.size <= 1 << 16

  var all =
    List.filled_by(stems.size, at => Member { stem: stems[at], number: u16(first_number + at) })
  spec unsorted = all
  all.sort_by_int(member => member.stem)
  prove every number in first_number..first_number + stems.size { has_number(all, number) } by {
    prove unsorted[number - first_number].number == number
  }

  all
}

fn numbered(layout: Layout, strips: Strips) -> Selection {
  proved require strips.are_cut_by(layout.grid), strips.are_from(layout.points)
  claim is_numbered(result, layout, strips.stems)

  positions = List.filled_by(strips.stems.size, at => u32(at))
  Selection.new(layout.grid, strips, positions, positions.map(at => u16(at + 1)))
}

fn empty_passes(distances: Size) -> List<Pass> {
  claim are_in_order(result, distances), every pass in result { pass.pages.size == 0 }

  pairs = distances.ceil_div(2)
  List.filled_by(pairs, distance_pair => Pass { change: :arrive, distance_pair })
    + List.filled_by(pairs, distance_pair => Pass { change: :drop, distance_pair })
}

fn list_part(
  layout: Layout,
  block: Block,
  search: Search,
  reaches: [Size],
  first: Size,
) -> List<Pass> {
  proved require block.is_searched_by(search, layout), first <= block.centers.size
  proved require reaches.map(each => Int(each))
    == block.neighbors.map(stem => reach_of(layout, stem))
  claim block.is_part(layout, result, first)

  (distances, end) = (layout.radii.size, min(first + centers_per_part, block.centers.size))
  tag_bits = u16(block.neighbors.size).bit_width()
  var passes = empty_passes(distances), finds = Finds.new(u32(1) << tag_bits)
  var arrivals = List.filled(distances + 1, List<Neighbor>()), drops = copy arrivals
  prove every pass in passes { pass.has(layout, block, first, first) } by {
    an_empty_pass_has_none(layout, block, pass, first)
  }

  for center in first..end {
    invariant finds.stride == 1 << tag_bits
      and are_empty(arrivals, distances)
      and are_empty(drops, distances)
    invariant block.are_passes(layout, passes, first, center)

    list_rings(proof_only(layout), block, search, center, tag_bits, edit finds, edit arrivals)
    list_changes(layout, block, center, reaches, edit arrivals, edit drops)
    spec (before, arrived, dropped) = (passes, arrivals, drops)
    add_lists(u16(center), edit arrivals, edit drops, edit passes)
    prove every at, pass in passes { pass.has(layout, block, first, center + 1) } by {
      one_more_center(
        layout,
        block,
        before[at],
        pass,
        first,
        center,
        pass.pick(arrived, dropped, 0),
        pass.pick(arrived, dropped, 1),
      )
    }
  }

  shrink(edit passes)
  passes
}

// Moves a center's lists into the passes.
inline fn add_lists(
  center: u16,
  edit arrivals: [List<Neighbor>],
  edit drops: [List<Neighbor>],
  edit passes: [Pass],
) {
  spec distances = old arrivals.size - 1
  proved require distances >= 0, are_in_order(passes, distances), drops.size == arrivals.size
  proved require arrivals[distances].size == 0, drops[distances].size == 0
  claim are_empty(arrivals, distances), are_empty(drops, distances), are_in_order(passes, distances)
  claim every at, pass in passes {
    pass.has_taken((old passes)[at], center, old arrivals, old drops)
  }

  for at, edit pass in passes {
    invariant are_cleared(old arrivals, arrivals, 2 * at)
    invariant are_cleared(old drops, drops, 2 * (at - pairs_of(distances)))

    edit lists = if pass.change == :arrive { arrivals } else { drops }
    k = 2 * pass.distance_pair
    if lists[k].is_empty() and lists[k + 1].is_empty() { continue }

    pass.add(center, lists[k], lists[k + 1])
    lists[k].clear()
    lists[k + 1].clear()
  }
}

fn shrink(edit passes: [Pass]) {
  claim identical(passes, old passes)

  for edit pass in passes {
    for edit page in pass.pages { page.neighbors.shrink_to_fit() }
  }
}

// Lists a center's neighbors by the first distance that holds them.
inline fn list_rings(
  layout: ProofOnly<Layout>,
  block: Block,
  search: Search,
  center: Size,
  tag_bits: Size,
  edit finds: Finds,
  edit rings: [List<Neighbor>],
) {
  proved require block.is_searched_by(search, layout), are_empty(rings, layout.radii.size)
  proved require tag_bits <= 16, finds.stride == 1 << tag_bits, block.neighbors.size < finds.stride
  claim finds.stride == old finds.stride, block.around(layout, center).are_rings(rings)

  (stem, stride) = (block.centers[center], finds.stride)
  finds.search(search, [u32(center)])
  cells = finds.cells()
  prove are_found(cells, stride, search, center)
  for at, cell in cells {
    invariant every k, list in rings {
      every neighbor: Neighbor {
        times_in(list, neighbor) == in_ring(cells[..at], stride, k, neighbor)
      }
    }

    proof bits_split_a_cell(cell, tag_bits, stride)
    rings[cell >> tag_bits].push(u16(cell & (stride - 1)))
  }

  // The center has found itself, and a few stems outside every circle.
  spec found = rings
  rings[0].retain(neighbor => block.neighbors.get(Int(neighbor) - 1) != stem)
  prove every neighbor: Neighbor {
    times_in(rings[0], neighbor)
      == if block.is_self(center, neighbor) { 0 } else { times_in(found[0], neighbor) }
  }

  rings[rings.size - 1].clear()
  prove every k in 0..layout.radii.size {
    every neighbor: Neighbor {
      times_in(rings[k], neighbor) == Int(block.around(layout, center).ring(neighbor) == k)
    }
  } by {
    cells_are_rings(layout, block, search, center, cells, stride, k, neighbor)
  }
}

// Turns a center's rings into its arrivals and drops.
inline fn list_changes(
  layout: Layout,
  block: Block,
  center: Size,
  reaches: [Size],
  edit arrivals: [List<Neighbor>],
  edit drops: [List<Neighbor>],
) {
  spec around = block.around(layout, center)
  proved require around.are_rings(arrivals),
    are_empty(drops, layout.radii.size),
    around.reaches == reaches.map(each => Int(each))
  claim around.are_lists(arrivals, :arrive), around.are_lists(drops, :drop)

  // A pair drops only if one of its stems is less than the largest radius from an edge. That may be
  // the neighbor, which can be up to one such radius nearer to the edge than this stem is.
  (stem, largest) = (block.centers[center], layout.radii[layout.radii.size - 1])
  if layout.plot.margin(layout.points[stem]) < 2 * largest {
    list_drops(proof_only(around), reach(layout, stem), reaches, edit arrivals, edit drops)
  } else {
    proof nothing_drops_far_from_the_edge(layout, block, center, arrivals, drops)
  }
}

// Lists where each stem of a pair stops being its center, and forgets the pairs where neither ever
// is.
fn list_drops(
  around: ProofOnly<Around>,
  own: Size,
  reaches: [Size],
  edit arrivals: [List<Neighbor>],
  edit drops: [List<Neighbor>],
) {
  proved require around.are_rings(arrivals), are_empty(drops, around.distances)
  proved require around.reach == own, around.reaches == reaches.map(each => Int(each))
  claim around.are_lists(arrivals, :arrive), around.are_lists(drops, :drop)

  for ring in 0..arrivals.size {
    invariant every k in 0..ring { around.is_list(arrivals[k], :arrive, k) }
    invariant every k in ring..arrivals.size { around.is_ring(arrivals[k], k) }
    invariant every k, list in drops {
      every neighbor: Neighbor {
        times_in(list, neighbor)
          == if around.ring(neighbor) < ring { around.times(:drop, k, neighbor) } else { 0 }
      }
    }

    if ring >= own {
      arrivals[ring].retain(neighbor => ring < reaches[neighbor - 1])
    }

    add_drops(arrivals[ring], ring, own, reaches, edit drops)
  }

  // These are centers at every distance.
  drops[drops.size - 1].clear()
}

inline fn add_drops(
  arrived: [Neighbor],
  ring: Size,
  own: Size,
  reaches: [Size],
  edit drops: [List<Neighbor>],
) {
  claim every k, list in drops {
    every neighbor: Neighbor {
      times_in(list, neighbor)
        == times_in((old drops)[k], neighbor)
          + (if k == max(ring, own) { times_in(arrived, neighbor) } else { 0 })
          + (if k == max(ring, reaches.get(neighbor - 1) else 0) {
            times_in(arrived, neighbor)
          } else {
            0
          })
    }
  }

  drops[max(ring, own)].extend(arrived)
  spec before = drops
  for at, each in arrived {
    invariant every k, list in drops {
      every neighbor: Neighbor {
        times_in(list, neighbor)
          == times_in(before[k], neighbor)
            + if k == max(ring, reaches.get(neighbor - 1) else 0) {
              times_in(arrived[..at], neighbor)
            } else {
              0
            }
      }
    }

    drops[max(ring, reaches[each - 1])].push(each)
  }
}

fn Pass.add(edit self, center: u16, nearer: [Neighbor], further: [Neighbor]) {
  claim @has_added(old self, center, nearer, further)

  longest = max(nearer.size, further.size)
  @longest = max(@longest, longest)
  var first: Size = 0
  while first < longest {
    invariant have_grown(
      shares_of(old @pages),
      shares_of(@pages),
      center,
      up_to(nearer, first),
      up_to(further, first),
    )

    spec earlier = shares_of(@pages)
    if (@pages.last()?.jobs.size else jobs_per_page) == jobs_per_page { @pages.push(Page {}) }
    prove shares_of(@pages) == earlier
    spec before = @pages
    (near, far) = (share_from(nearer, first), share_from(further, first))
    @pages[@pages.size - 1].add(center, near, far)
    prove have_grown(earlier, shares_of(@pages), center, near, far) by {
      last_page_comes_last(before)
      last_page_comes_last(@pages)
      prove identical(before[..before.size - 1], @pages[..@pages.size - 1])
    }

    proof one_more_share(nearer, first, near)
    proof one_more_share(further, first, far)
    first += most_per_job
  }

  prove up_to(nearer, first) == nearer and up_to(further, first) == further
}

inline fn share_from(list: [Neighbor], first: Size) -> [Neighbor] {
  list[min(first, list.size)..].first_items(most_per_job)
}

inline fn Page.add(edit self, center: u16, nearer: [Neighbor], further: [Neighbor]) {
  proved require nearer.size <= most_per_job, further.size <= most_per_job
  claim have_grown(old @shares, @shares, center, nearer, further)

  groups = [add_groups(nearer, edit @neighbors), add_groups(further, edit @neighbors)]
  @jobs.push(Job { center, groups })
  @size += u16(max(nearer.size, further.size))
  spec share = Share { center, nearer: padded(nearer), further: padded(further) }
  @shares = proof_only(@shares + [share])
}

// Adds one job's share of a list, and returns how many groups that took.
fn add_groups(share: [Neighbor], edit neighbors: List<Neighbor>) -> u8 {
  claim neighbors == old neighbors + padded(share), result * group_size == padded(share).size

  groups = share.size.ceil_div(group_size)
  neighbors.extend(share)
  neighbors.grow_by(groups * group_size - share.size, 0)
  u8(groups)
}
