import random

type Forests = Int where 1 <= it <= batch_size
type Bits = Int where 0 <= it <= 50

test "counts of any size and sign come back as they were added" (
  size: Forests,
  bits: [Bits; 6],
  seed: u32,
) {
  var rng = random.new(seed), forests = List.filled(size, Totals.new(6))
  var plain = List.filled(size, [0; 6])
  for _ in 0..20 * size {
    (forest, cell) = (rng.below(size), rng.below(6))
    amount = rng.between(-(1 << bits[cell]), 1 << bits[cell])
    forests[forest].add(cell, amount)
    plain[forest][cell] += amount
  }

  cells: List<u32> = [5, 0, 3, 1, 2, 4]
  packed = Packed.new(forests, cells, 3)
  var sums = List.filled(3, [0; batch_size])
  for series in 0..2 {
    packed.running_sums(series, edit sums)
    for at, row in sums {
      for lane, sum in row {
        own = plain.get(lane) else plain[0]
        expect sum == cells.chunk(series, 3)[..at + 1].sum(cell => own[cell])
      }
    }
  }
}

test "a row takes only as many bits as its counts differ by" {
  var forests = List.filled(batch_size, Totals.new(1))
  for lane in 0..batch_size { forests[lane].add(0, 9_000_000_000 + lane) }
  expect Packed.new(forests, [0], 1).words.size == 2 + 5
}

test "a count that's too large for one spill takes several" {
  var totals = Totals.new(1), sums = [[0; batch_size]]
  count = each(1 << 48, -(1 << 48)) + 7
  totals.add(0, count)
  Packed.new([totals], [0], 1).running_sums(0, edit sums)
  expect sums[0][0] == count
}
