import random
import ./pairs { Layout }
import ./plain
import ./plot { Plot, Point }
import ./stands { Stand }

// Returns each forest's counts for a common species and another, by those two and then by distance.
fn counts(
  layout: Layout,
  forests: [List<u32>],
  species: Size,
  limit: Size,
) -> Map<(Int, Int), List<packed.Row>> {
  (stems, distances) = (pairs.stems_of(forests[0], species), layout.radii.size)
  var totals = List.filled(forests.size, new_totals(species, distances))
  for block in neighbors.blocks(layout, limit) {
    count(Lists.new(layout, block), forests, stems, edit totals)
  }

  var found = Map<(Int, Int), List<packed.Row>>()
  for a in 0..min(species, species_limit) {
    for b in 0..species {
      cells = List.filled_by(distances, k => u32(cell(species, a, b, k)))
      var rows = List.filled(distances, [0; batch_size])
      packed.Packed.new(totals, cells, distances).running_sums(0, edit rows)
      found[(a, b)] = rows
    }
  }

  found
}

// Some stems get the label after the last species, and aren't counted.
fn expect_plain_counts(
  layout: Layout,
  size: Size,
  species: Size,
  limit: Size,
  edit rng: random.Rng,
) {
  var labels = List.filled_by(layout.points.size, _ => u32(rng.below(species + 1)))
  forests = List.filled_by(size, _ => {
    rng.shuffle(edit labels)
    copy labels
  })

  for (a, b), rows in counts(layout, forests, species, limit) {
    for k, radius in layout.radii {
      // Checking one forest for each count reaches every lane, in far less time.
      forest = rng.below(size)
      expected = [(a, b), (b, a)].sum(((center, neighbor)) => {
        centers = plain.centers(layout.plot, layout.points, forests[forest], center, radius)
        plain.pairs(layout.points, forests[forest], centers, neighbor, radius)
      })

      expect rows[k][forest] == expected
    }
  }
}

type Forests = Int where 1 <= it <= batch_size
type Species = Int where 1 <= it <= 20
type Limit = Int where 8 <= it <= 120

test "the common species' counts are the plain version's" (
  stand: Stand,
  size: Forests,
  species: Species,
  limit: Limit,
  seed: u32,
) {
  var rng = random.new(seed)
  expect_plain_counts(stand.layout(edit rng), size, species, limit, edit rng)
}

test "a dense stand, whose lists take several jobs, has the plain version's counts" {
  var rng = random.new(1)
  layout = stands.dense([100, 200, 300, 400], edit rng)
  expect_plain_counts(layout, batch_size, each(1, 3, 17), each(200, most_neighbors), edit rng)
}

test "counts that outgrow 16 bits are kept" {
  points = List.filled(700, Point { x: 5, y: 5 })
  labels = List.filled_by(700, stem => u32(stem >= 690))
  found =
    counts(Layout.new(Plot { width: 10, height: 10 }, points, [1]), [labels], 2, most_neighbors)
  expect found.map((_, rows) => rows[0][0])
    == [2 * 690 * 689, 2 * 690 * 10, 2 * 690 * 10, 2 * 10 * 9]
}
