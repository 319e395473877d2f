import random
import ./plot { Plot }
import ./band { Side }

const square = Plot { width: 4000, height: 4000 }

fn study(rows: Str, min_stems: Size = 30, seed: Int = 1) -> List<Finding> {
  stand = census.parse("species,x,y\n{rows}", square)
  layout = Layout.new(square, stand.points, [200, 400, 600])
  run(stand, layout, Settings { other_forests: 99, seed, min_stems })
}

// Returns rows for stems that are scattered over a square, from `low` to `high` meters.
fn scattered(name: Str, stems: Int, low: F64, high: F64, edit rng: random.Rng) -> Text {
  var rows = ""
  for _ in 0..stems {
    rows.add("{name},{low + rng.float() * (high - low)},{low + rng.float() * (high - low)}\n")
  }

  rows
}

fn sides(finding: Finding) -> List<Side> { finding.readings.map(reading => reading.side()) }

test "two species in separate groves cluster, and avoid each other" {
  var rng = random.new(1)
  rows = scattered("oak", 50, 8.0, 18.0, edit rng) + scattered("pine", 40, 24.0, 32.0, edit rng)
  [oak, both, pine] = study(rows) else panic("there are two species and a pair")
  expect (oak.pair, both.pair, pine.pair)
    == (Pair { a: 0, b: 0 }, Pair { a: 0, b: 1 }, Pair { a: 1, b: 1 })
  expect sides(oak) == [:above, :above, :above] and sides(pine) == sides(oak)
  expect sides(both) == [:below, :below, :below]
}

test "a species gets a verdict from exactly the least number of stems" {
  var rng = random.new(1)
  rows = scattered("oak", 30, 0.0, 40.0, edit rng) + scattered("yew", 29, 20.0, 21.0, edit rng)
  expect study(rows, min_stems: 29).size == 3
  expect study(rows, min_stems: 30).map(finding => finding.pair) == [Pair { a: 0, b: 0 }]
  expect study(rows, min_stems: 31).is_empty()
}

test "a species along the edge is only judged at distances where it has a center" {
  var rng = random.new(1)
  rows = scattered("oak", 60, 0.0, 40.0, edit rng) + scattered("willow", 30, 0.0, 3.9, edit rng)
  expect study(rows).map(finding => finding.readings.size) == [3, 3, 1]
}

test "a species that hugs the edge seems to avoid a scattered one, which seems to cluster" {
  var rng = random.new(1)
  willows = List.filled_by(100, stem => "willow,0.1,{F64(stem) * 0.4}\n").join("")
  [oak, both, _] = study(scattered("oak", 200, 0.0, 40.0, edit rng) + willows)
    else panic("there are two species and a pair")
  expect sides(oak) == [:above, :above, :above]
  expect sides(both) == [:below, :below, :below]
}

test "labels that are only luck seldom stand out, even if the stems are clumped" {
  set_time_limit(120s)
  var rng = random.new(1), flagged = 0
  for trial in 0..200 {
    var rows = ""
    for stem in 0..60 {
      (low, high) = if stem < 30 { (15.0, 22.0) } else { (0.0, 40.0) }
      rows.add(scattered(if rng.chance(0.5) { "oak" } else { "pine" }, 1, low, high, edit rng))
    }

    flagged += Int(study(rows, min_stems: 2, seed: trial)[trial % 3].stands_out())
  }

  // About 10 are expected, give or take 3.
  expect 3 <= flagged <= 16
}
