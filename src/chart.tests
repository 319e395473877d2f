import ./band { Band }

// Makes a reading from the heights that it should be drawn at.
fn reading_at(meters: Int, real: F64, low: F64, high: F64) -> Reading {
  [real_k, low_k, high_k] = [real, low, high].map(
    excess => K(F32(pi * (F64(meters) + excess).powi(2)))
  ) else panic("there are three")
  Reading { distance: meters * 100, real: real_k, band: Band { low: low_k, high: high_k } }
}

test "the real curve is drawn over its band" {
  readings = [
    reading_at(1, 2.0, -0.5, 0.5),
    reading_at(2, 0.5, 0.0, 1.0),
    reading_at(3, -1.0, 0.0, 0.0),
  ]
  expect draw(readings).lines() == [
    "     2.0 ┤  +",
    "     1.5 ┤",
    "     1.0 ┤     ░░░░░",
    "     0.5 ┤░░░░░░░o░░",
    "     0.0 ┤░░░░░░░░░░░░░░░",
    "    -0.5 ┤░░░░░",
    "    -1.0 ┤            -",
    "         └──┬────┬────┬──",
    "            1    2    3 m",
  ]
}

test "a flat curve takes one row" {
  expect draw([reading_at(1, 0.0, 0.0, 0.0)]).lines()[0] == "    0.00 ┤░░o░░"
  expect draw([]) == ""
}

type Count = Int where 1 <= it <= 120
type Step = Int where 1 <= it <= 1_000_000

test "each distance gets one marker, whatever the scale" (count: Count, step: Step, ks: [u32; 7]) {
  readings = List.filled_by(count, k => {
    (one, other) = (K(F32(ks[(k + 1) % 7])), K(F32(ks[(k + 2) % 7])))
    band = if one < other { Band { low: one, high: other } } else { Band { low: other, high: one } }
    Reading { distance: (k + 1) * step, real: K(F32(ks[k % 7])), band }
  })

  chart = draw(readings)
  drawn = chart.lines().filter_map(line => line.cut_text("┤").1)
  expect drawn.size <= rows
  for side in Side.all {
    expect drawn.join("").count(marker(side)) == readings.count(reading => reading.side() == side)
  }
}
