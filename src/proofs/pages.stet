// Why a pass's pages hold each center's lists whole, however they're cut up and padded.
part of neighbors

pub spec fn unpadded(list: [Neighbor]) -> List<Neighbor> { list.filter(neighbor => neighbor != 0) }

pub spec fn laid_out(shares: [Share]) -> List<Neighbor> {
  shares.flat_map(share => share.nearer + share.further)
}

pub spec fn size_of(shares: [Share], half: Int) -> Int {
  shares.sum(share => unpadded(share.list(half)).size)
}

pub proof fn share_is_laid_out(shares: [Share], at: Int) {
  require 0 <= at < shares.size

  spec (start, end) = (laid_out(shares[..at]).size, laid_out(shares[..at + 1]).size)
  spec middle = start + shares[at].nearer.size
  claim end == middle + shares[at].further.size, end <= laid_out(shares).size
  claim laid_out(shares)[start..middle] == shares[at].nearer
  claim laid_out(shares)[middle..end] == shares[at].further
}

// Whether just this center's lists have grown, by these neighbors.
spec fn have_grown(
  before: [Share],
  shares: [Share],
  center: Int,
  nearer: [Neighbor],
  further: [Neighbor],
) -> Bool {
  every each: u16 {
    every half in 0..2 {
      list_of(shares, each, half)
        == list_of(before, each, half)
          + if each != center {
            []
          } else if half == 0 {
            unpadded(nearer)
          } else {
            unpadded(further)
          }
    }
  }
}

proof fn lists_join(earlier: [Share], later: [Share]) {
  claim every center: u16 {
    every half in 0..2 {
      list_of(earlier + later, center, half)
        == list_of(earlier, center, half) + list_of(later, center, half)
    }
  }
}

proof fn last_page_comes_last(pages: [Page]) {
  require pages.size > 0
  claim every center: u16 {
    every half in 0..2 {
      list_of(shares_of(pages), center, half)
        == list_of(shares_of(pages[..pages.size - 1]), center, half)
          + list_of(pages[pages.size - 1].shares, center, half)
    }
  }
}

spec fn up_to(list: [Neighbor], end: Int) -> List<Neighbor> { list[..min(max(end, 0), list.size)] }

proof fn one_more_share(list: [Neighbor], first: Int, share: [Neighbor]) {
  require first >= 0, share == list[min(first, list.size)..min(first + most_per_job, list.size)]
  claim unpadded(up_to(list, first + most_per_job))
    == unpadded(up_to(list, first)) + unpadded(share)
}

spec fn padded(list: [Neighbor]) -> List<Neighbor> {
  claim unpadded(result) == unpadded(list),
    result.size == (list.size + group_size - 1) / group_size * group_size

  list + range_list(list.size, (list.size + group_size - 1) / group_size * group_size)
    .map(_ => Neighbor(0))
}

pub spec fn label_at(stems: [u32], labels: [Int], at: Int) -> Int? { labels.get(try stems.get(at)) }

pub spec fn Block.with_label(self, list: [Neighbor], labels: [Int], label: Int) -> Int {
  list.count(neighbor => label_at(@neighbors, labels, neighbor - 1) == label)
}

pub spec fn Block.centers_with(self, labels: [Int], label: Int) -> Int {
  @centers.count(stem => labels.get(stem) == label)
}

// How many pairs some jobs list, between the centers and the neighbors that have these labels.
pub spec fn Block.found(
  self,
  shares: [Share],
  labels: [Int],
  center: Int,
  neighbor: Int,
  half: Int,
) -> Int {
  opaque

  claim result >= 0, shares.size > 0 or result == 0

  shares.sum(share => {
    if label_at(@centers, labels, share.center) == center {
      @with_label(share.list(half), labels, neighbor)
    } else {
      0
    }
  })
}

pub spec fn Pass.growth(self, block: Block, query: Query) -> Int {
  if @distance_pair != query.k / 2 { return 0 }
  @change.times(
    block.found(shares_of(@pages), query.labels, query.center, query.neighbor, query.k % 2)
  )
}

pub spec fn Pass.is_bounded(self) -> Bool {
  every center: u16 {
    every half in 0..2 { list_of(shares_of(@pages), center, half).size <= @longest }
  }
}

proof fn padding_has_no_label(block: Block, list: [Neighbor], labels: [Int], label: Int) {
  claim block.with_label(list, labels, label) == block.with_label(unpadded(list), labels, label)
  claim block.with_label(list, labels, label) <= unpadded(list).size
}

pub proof fn a_page_finds_at_most_its_size(
  block: Block,
  page: Page,
  labels: [Int],
  center: Int,
  neighbor: Int,
  half: Int,
) {
  require 0 <= half < 2
  claim block.found(page.shares, labels, center, neighbor, half) <= page.size

  prove every share in page.shares {
    block.with_label(share.list(half), labels, neighbor) <= unpadded(share.list(half)).size
  } by {
    padding_has_no_label(block, share.list(half), labels, neighbor)
  }
}

spec fn Block.found_around(
  self,
  at: Int,
  shares: [Share],
  labels: [Int],
  center: Int,
  neighbor: Int,
  half: Int,
) -> Int {
  if label_at(@centers, labels, at) == center {
    @with_label(list_of(shares, at, half), labels, neighbor)
  } else {
    0
  }
}

proof fn jobs_add_up_by_center(
  block: Block,
  shares: [Share],
  labels: [Int],
  center: Int,
  neighbor: Int,
  half: Int,
) {
  claim block.found(shares, labels, center, neighbor, half)
    == range_list(0, block.centers.size)
      .sum(at => block.found_around(at, shares, labels, center, neighbor, half))

  if shares.last() is some(last) {
    others = shares[..shares.size - 1]
    jobs_add_up_by_center(block, others, labels, center, neighbor, half)
    unfold block.found(shares, labels, center, neighbor, half)
    unfold block.found(others, labels, center, neighbor, half)
    padding_has_no_label(block, last.list(half), labels, neighbor)
    prove every at in 0..block.centers.size {
      list_of(shares, at, half)
        == if at == last.center {
          list_of(others, at, half) + unpadded(last.list(half))
        } else {
          list_of(others, at, half)
        }
    }

    if 0 <= last.center < block.centers.size {
      sum_differs_at(
        range_list(0, block.centers.size),
        last.center,
        at => block.found_around(at, shares, labels, center, neighbor, half),
        at => block.found_around(at, others, labels, center, neighbor, half),
      )
    }
  } else {
    prove every at in 0..block.centers.size { list_of(shares, at, half).size == 0 }
  }
}

pub proof fn each_center_finds_at_most_the_longest(
  block: Block,
  pass: Pass,
  labels: [Int],
  center: Int,
  neighbor: Int,
  half: Int,
) {
  require pass.is_bounded(), 0 <= half < 2, block.centers.size <= 1 << 16
  claim block.found(shares_of(pass.pages), labels, center, neighbor, half)
    <= block.centers_with(labels, center) * pass.longest

  (all, shares) = (range_list(0, block.centers.size), shares_of(pass.pages))
  jobs_add_up_by_center(block, shares, labels, center, neighbor, half)
  sum_le(
    all,
    at => block.found_around(at, shares, labels, center, neighbor, half),
    at => if label_at(block.centers, labels, at) == center { pass.longest } else { 0 },
  )
  sum_scaled(
    all,
    pass.longest,
    at => Int(label_at(block.centers, labels, at) == center),
    at => if label_at(block.centers, labels, at) == center { pass.longest } else { 0 },
  )
}
