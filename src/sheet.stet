// Writes every count and K as CSV, including those of species that are too rare for a verdict.
import csv
import io
import ./census { Census }
import ./pairs { Counts, Layout }
import ./plot { in_meters }
import ./ripley { K, Pair }
import ./study { Finding }

const header: List<Text> = [
  "species_a", "species_b", "distance_m", "centers_a", "centers_b", "b_around_a", "a_around_b",
  "k_m2", "band_low_m2", "band_high_m2", "side", "p_value",
]

// Passes `add` a row for each pair of species and each distance.
pub fn write(census: Census, layout: Layout, findings: [Finding], add: fn([u8]) fails io.Error) {
  counts = pairs.count(layout, census.labels, census.species.size)
  var positions = Map<(Size, Size), Size>()
  for position, finding in findings { positions[(finding.pair.a, finding.pair.b)] = position }

  var writer = csv.Writer.for_people(',', line_ending: :lf)
  writer.write_row(header)
  for a in 0..census.species.size {
    for b in a..census.species.size {
      position = positions.get((a, b))
      for k, radius in layout.radii {
        names = [census.species[a].name, census.species[b].name, in_meters(radius)]
        verdict = if position is some(at) { verdict_cells(findings[at], k) } else { no_verdict }
        writer.write_row(names + count_cells(census, counts, Pair { a, b }, k) + verdict)
      }

      add(writer.take_text())
    }
  }
}

fn count_cells(census: Census, counts: Counts, pair: Pair, k: Size) -> List<Text> {
  Pair { a, b } = pair
  [
    "{counts.centers(a, k)}",
    "{counts.centers(b, k)}",
    "{counts.pairs(a, b, k)}",
    "{counts.pairs(b, a, k)}",
    ripley.k_value(census, counts, pair, k).map(value => k_text(value)) else "",
  ]
}

const no_verdict: List<Text> = ["", "", "", ""]

fn verdict_cells(finding: Finding, k: Size) -> List<Text> {
  reading = finding.readings.get(k) else return no_verdict
  [k_text(reading.band.low), k_text(reading.band.high), reading.side().name, "{finding.p_value}"]
}

// This is the shortest text that reads back exactly, so K compares with its band as it did here.
fn k_text(value: K) -> Text { "{value}" }
