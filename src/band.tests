import random

fn column_of(values: [Int]) -> Column { values.map(value => K(F32(value))) }

fn ramp(real: Int, others: Int) -> Column {
  column_of([real] + List.filled_by(others, forest => 10 + forest))
}

test "a curve beyond all the others stands out, on its own side" {
  expect other_forests_needed(2) == 79
  high = envelope([ramp(30, 79), ramp(99, 79)], 80)
  expect high.bands[0].side(30.0) == :within
  expect high.bands[1].side(99.0) == :above
  expect high.p_value == 3.0 / 80.0

  low = envelope([ramp(1, 39)], 40)
  expect low.bands == [Band { low: 10.0, high: 47.0 }]
  expect low.bands[0].side(1.0) == :below
}

test "with too few forests, a curve that's extreme at only one distance may be missed" {
  expect envelope([ramp(30, 39), ramp(99, 39)], 40).bands[1].side(99.0) == :within
}

test "with enough forests, a curve that's extreme at only one distance stands out" (
  noisy: Distances,
  seed: u32,
) {
  var rng = random.new(seed)
  others = other_forests_needed(noisy + 1)
  noise = List.filled_by(noisy, _ => column_of(List.filled_by(others + 1, _ => rng.below(9999))))
  expect envelope(noise + [ramp(1, others)], others + 1).bands[noisy].side(1.0) == :below
}

test "when every forest is the same, none stands out" {
  same = envelope([column_of(List.filled(100, 7))], 100)
  expect same == Envelope { bands: [Band { low: 7.0, high: 7.0 }], p_value: 1.0 }
  expect same.bands[0].side(7.0) == :within
}

test "having no neighbors isn't extreme if most forests have none" {
  column = column_of([0, 0, 0, 5, 0, 3])
  expect column.map(value => Sorted.new(column).depth(value)) == [4, 4, 4, 1, 4, 2]
}

// The definition, with nothing sorted but each forest's depths.
fn plain_ranks(columns: [Column], forests: Size) -> List<Int> {
  profiles = List.filled_by(forests, forest => {
    columns
      .map(all => min(all.count(k => k <= all[forest]), all.count(k => k >= all[forest])))
      .sorted()
  })

  profiles.map(own => profiles.count(other => other <= own))
}

type Forests = Int where 1 <= it <= 90
type Distances = Int where 0 <= it <= 5
type Spread = Int where 1 <= it <= 200

test "the envelope is the plain definition's, and at most 1 forest in 20 leaves it" (
  forests: Forests,
  distances: Distances,
  spread: Spread,
  seed: u32,
) {
  var rng = random.new(seed)
  columns =
    List.filled_by(distances, _ => column_of(List.filled_by(forests, _ => rng.below(spread))))
  ranks = plain_ranks(columns, forests)
  everyone = List.filled_by(forests, forest => forest)
  kept = everyone.filter(forest => ranks[forest] * 20 > forests)

  found = envelope(columns, forests)
  expect found.p_value == F64(ranks[0]) / F64(forests)
  for k, column in columns {
    values = kept.map(forest => column[forest])
    expect found.bands[k].low == values.min_by(value => value)
    expect found.bands[k].high == values.max_by(value => value)
  }

  strays = everyone.count(forest => {
    List.filled_by(distances, k => found.bands[k].side(columns[k][forest])).any(s => s != :within)
  })

  expect strays * 20 <= forests
}
