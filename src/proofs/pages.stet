// Why a pass's pages hold each center's lists whole, however they're cut up and padded.
part of neighbors

pub spec fn unpadded(list: [Neighbor]) -> List<Neighbor> { list.filter(neighbor => neighbor != 0) }

pub spec fn laid_out(shares: [Share]) -> List<Neighbor> {
  shares.flat_map(share => share.nearer + share.further)
}

pub spec fn size_of(shares: [Share], half: Int) -> Int {
  shares.sum(share => unpadded(share.list(half)).size)
}

pub proof fn share_is_laid_out(shares: [Share], at: Int) {
  require 0 <= at < shares.size

  spec (start, end) = (laid_out(shares[..at]).size, laid_out(shares[..at + 1]).size)
  spec middle = start + shares[at].nearer.size
  claim end == middle + shares[at].further.size, end <= laid_out(shares).size
  claim laid_out(shares)[start..middle] == shares[at].nearer
  claim laid_out(shares)[middle..end] == shares[at].further

  prove shares == shares[..at] + [shares[at]] + shares[at + 1..]
  prove laid_out(shares)
    == laid_out(shares[..at]) + shares[at].nearer + shares[at].further + laid_out(shares[at + 1..])
}

// Whether just this center's lists have grown, by these neighbors.
spec fn have_grown(
  before: [Share],
  shares: [Share],
  center: Int,
  nearer: [Neighbor],
  further: [Neighbor],
) -> Bool {
  every each: u16 {
    every half in 0..2 {
      list_of(shares, each, half)
        == list_of(before, each, half)
          + if each != center {
            []
          } else if half == 0 {
            unpadded(nearer)
          } else {
            unpadded(further)
          }
    }
  }
}

proof fn lists_join(earlier: [Share], later: [Share]) {
  claim every center: u16 {
    every half in 0..2 {
      list_of(earlier + later, center, half)
        == list_of(earlier, center, half) + list_of(later, center, half)
    }
  }
}

proof fn last_page_comes_last(pages: [Page]) {
  require pages.size > 0
  claim every center: u16 {
    every half in 0..2 {
      list_of(shares_of(pages), center, half)
        == list_of(shares_of(pages[..pages.size - 1]), center, half)
          + list_of(pages[pages.size - 1].shares, center, half)
    }
  }

  prove shares_of(pages) == shares_of(pages[..pages.size - 1]) + pages[pages.size - 1].shares

  lists_join(shares_of(pages[..pages.size - 1]), pages[pages.size - 1].shares)
}

spec fn up_to(list: [Neighbor], end: Int) -> List<Neighbor> { list[..min(max(end, 0), list.size)] }

proof fn one_more_share(list: [Neighbor], first: Int, share: [Neighbor]) {
  require first >= 0, share == list[min(first, list.size)..min(first + most_per_job, list.size)]
  claim unpadded(up_to(list, first + most_per_job))
    == unpadded(up_to(list, first)) + unpadded(share)

  prove up_to(list, first + most_per_job) == up_to(list, first) + share
}

spec fn padded(list: [Neighbor]) -> List<Neighbor> {
  claim unpadded(result) == unpadded(list),
    result.size == (list.size + group_size - 1) / group_size * group_size

  list + range_list(list.size, (list.size + group_size - 1) / group_size * group_size)
    .map(_ => Neighbor(0))
}
