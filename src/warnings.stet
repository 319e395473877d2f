// Notices signs of a slip in the census or the plot's size. Either could be real, so neither is
// refused.
import ./census { Census, Label }
import ./plot { Point }

pub type Warning = shared_places(stems: Size)

pub fn Warning.message(self) -> Text {
  match self {
    :shared_places(stems) =>
      "{stems.with_commas()} stems share a place with another of their species, "
        + "and look like clumps."
  }
}

// Returns the warnings, in the report's order.
pub fn find(census: Census) -> List<Warning> {
  var found = List<Warning>()
  sharing = stems_sharing(census)
  if sharing > 0 { found.push(:shared_places(sharing)) }
  found
}

// Counts the stems that have the same species and place as at least one other.
fn stems_sharing(census: Census) -> Size {
  claim result == range_list(0, census.points.size).count(stem => has_twin(census, stem))

  stems = List.filled_by(census.points.size, stem => (census.labels[stem], census.points[stem]))
  var copies = Map<(Label, Point), Int>()
  for at, stem in stems {
    invariant every key: (Label, Point) {
      (copies.get(key) else 0) == stems[..at].count(each => each == key)
    }

    copies.increment(stem)
  }

  prove every at, stem in stems { (copies.get(stem) != 1) == has_twin(census, at) } by {
    prove stems == stems[..at] + [stem] + stems[at + 1..]
    prove stems.count(each => each == stem)
      == stems[..at].count(each => each == stem) + 1 + stems[at + 1..].count(each => each == stem)
    prove has_twin(census, at) == (stems[..at].has(stem) or stems[at + 1..].has(stem))
  }

  stems.count(stem => copies.get(stem) != 1)
}

spec fn has_twin(census: Census, stem: Int) -> Bool {
  any other, point in census.points {
    other != stem
      and census.points.get(stem) == point
      and census.labels.get(stem) == census.labels[other]
  }
}
