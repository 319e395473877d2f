// Why slots fall into their groups, and why a tally loses no pair and never wraps.
part of pairs

spec fn keys_below(keys: [Int], key: Int) -> Int { keys.count(each => each < key) }

// Where a slot goes in its groups.
spec fn place_of(keys: [Int], slot: Int) -> Int {
  opaque
  key = keys.get(slot) else return 0
  keys_below(keys, key) + keys[..slot].count(other => other == key)
}

// The slots whose keys are from `first` up to `end`, in the order of their keys.
spec fn slots_with(keys: [Int], first: Int, end: Int) -> List<Int> {
  decreases end - first

  if end <= first { return [] }
  slots_with(keys, first, end - 1) + range_list(0, keys.size).filter(slot => keys[slot] == end - 1)
}

proof fn one_more_key(keys: [Int], key: Int) {
  claim keys_below(keys, key + 1) == keys_below(keys, key) + keys.count(each => each == key)
}

proof fn places_differ(keys: [Int], earlier: Int, later: Int) {
  require 0 <= earlier < later < keys.size
  claim place_of(keys, earlier) != place_of(keys, later)

  (a, b) = (keys[earlier], keys[later])
  unfold place_of(keys, earlier)
  unfold place_of(keys, later)
  one_more_key(keys, a)
  prove keys[..earlier].count(other => other == a)
    < keys[..later].count(other => other == a)
    <= keys.count(other => other == a)
  prove if a < b { keys_below(keys, a + 1) <= keys_below(keys, b) }
}

proof fn group_is_a_run(groups: Groups, key: Int, done: Int) {
  spec start = keys_below(groups.keys, key)
  spec end = start + groups.keys[..done].count(other => other == key)

  require 0 <= done <= groups.keys.size

  claim end <= groups.slots.size
  claim groups.slots[start..end].map(slot => Int(slot))
    == range_list(0, done).filter(slot => groups.keys[slot] == key)

  if done > 0 {
    group_is_a_run(groups, key, done - 1)
    unfold place_of(groups.keys, done - 1)
  }
}

proof fn groups_are_runs(groups: Groups, first: Int, end: Int) {
  spec (from, to) = (keys_below(groups.keys, first), keys_below(groups.keys, end))

  require first <= end
  decreases end - first

  claim from <= to <= groups.slots.size
  claim groups.slots[from..to].map(slot => Int(slot)) == slots_with(groups.keys, first, end)

  if first < end {
    groups_are_runs(groups, first, end - 1)
    one_more_key(groups.keys, end - 1)
    group_is_a_run(groups, end - 1, groups.keys.size)
  }
}

spec fn are_tallied(held: [u32], tally: [u32]) -> Bool {
  every cell, count in tally { count == held.count(each => each == cell) }
}

proof fn cell_is_tallied(held: [u32], cells: [u32], at: Int, tally: [u32]) {
  require 0 <= at < cells.size,
    held.size + cells.size <= u32.max_value(),
    are_tallied(held + cells[..at], tally)
  claim if tally.get(cells[at]) is some(count) {
    are_tallied(held + cells[..at + 1], tally.with_item_at(cells[at], count +% 1))
  }
}

// A tally's counts are by circle, and then by tag.
spec fn Tally.size(self) -> Int { @found.outward.size }
spec fn Tally.circle(self, at: Int) -> Int { at / max(@found.stride, 1) }
spec fn Tally.tag(self, at: Int) -> Int { at % max(@found.stride, 1) }

spec fn Tally.is_like(self, other: Tally) -> Bool {
  @distances == other.distances
    and @found.stride == other.found.stride
    and @size() == other.size()
    and @found.inward.size == @size()
    and other.found.inward.size == @size()
    and @capacity == other.capacity
}

// What the rings would add to a count.
spec fn Tally.pending(self, at: Int) -> Int {
  cells_within(@held, @found.stride, @circle(at), @tag(at))
}

// Whether a count has this many more pairs than it had, with those in the rings. The counts after
// the last circle stay as they were.
spec fn Tally.has_gained(
  self,
  before: Tally,
  at: Int,
  last: Int,
  direction: Direction,
  pairs: Int,
) -> Bool {
  settled = if @circle(at) <= last { pairs + before.pending(at) - @pending(at) } else { 0 }
  0 <= at < @size()
    and @is_like(before)
    and @found.outward[at]
      == before.found.outward[at] + (if direction == :inward { 0 } else { settled })
    and @found.inward[at]
      == before.found.inward[at] + (if direction == :outward { 0 } else { settled })
}

proof fn circle_holds_its_ring(held: [u32], tally: [u32], stride: Int, k: Int, tag: Int) {
  require are_tallied(held, tally), k >= 0, 0 <= tag < stride, k * stride + tag < tally.size
  claim cells_within(held, stride, k, tag)
    == cells_within(held, stride, k - 1, tag) + tally[k * stride + tag]
  claim cells_within(held, stride, k, tag) <= held.size
}

// Whether the tags before `column` have been added, and the next lanes' up to circle `k`.
spec fn are_added(
  start: [Int],
  circles: [Int],
  held: [u32],
  stride: Int,
  first: Int,
  end: Int,
  column: Int,
  k: Int,
) -> Bool {
  start.size == circles.size and every at, count in circles {
    (circle, tag) = (at / max(stride, 1), at % max(stride, 1))
    is_done = first <= circle < end and (tag < column or (tag < column + lanes and circle < k))
    count == start[at] + if is_done { cells_within(held, stride, circle, tag) } else { 0 }
  }
}
