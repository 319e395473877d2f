import random
import ./plain
import ./stands { Stand }

// Returns how much each pair's count changes, by its two stems and the distance.
fn changes(layout: Layout, limit: Size, pair_limit: Size) -> Map<(Int, Int, Int), Int> {
  var found = Map<(Int, Int, Int), Int>()
  for block in blocks(layout, limit, pair_limit) {
    expect block.neighbors.size <= limit
    lists = Lists.new(layout, block)
    centers = Map.of(lists.centers, member => (member.number, Int(member.stem)))
    around = Map.of(lists.neighbors, member => (member.number, Int(member.stem)))
    for pass in lists.passes {
      for page in pass.pages {
        var at = 0
        for job in page.jobs {
          for half, groups in job.groups {
            for neighbor in page.neighbors[at..at + Int(groups) * group_size] {
              if neighbor == 0 { continue }
              center = centers.get(job.center) else panic("the center is a member")
              other = around.get(neighbor) else panic("the neighbor is a member")
              found.get_or_insert(
                (center, other, 2 * pass.distance_pair + half),
                0,
              ) += pass.change.amount
            }

            at += Int(groups) * group_size
          }
        }
      }
    }
  }

  found
}

type Limit = Int where 8 <= it <= 120

test "a pair counts once for each of its stems whose circle holds the other" (
  stand: Stand,
  limit: Limit,
  seed: u32,
) {
  var rng = random.new(seed)
  layout = stand.layout(edit rng)
  (points, found) = (layout.points[..], changes(layout, limit, limit << rng.below(8)))
  var counts = List.filled(points.size, List.filled(points.size, 0))
  for k, radius in layout.radii {
    centers =
      Set.of(plain.centers(layout.plot, points, List.filled(points.size, u32(0)), 0, radius))
    for a, one in points {
      for b, other in points {
        counts[a][b] += found.get((a, b, k)) else 0
        is_pair = a != b and (one.x - other.x).pow(2) + (one.y - other.y).pow(2) <= radius * radius
        expect counts[a][b] == (if is_pair { Int(centers.has(a)) + Int(centers.has(b)) } else { 0 })
      }
    }
  }
}
