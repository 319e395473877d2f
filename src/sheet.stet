// Writes every count and K as CSV, including those of species that are too rare for a verdict, and
// tells such a file from any other.
import csv
import io
import parallel
import streams
import system
import ./band { Side }
import ./census { Census }
import ./pairs { Counts, Layout }
import ./plot { in_meters }
import ./ripley { K, Pair }
import ./study { Against, Finding }

const usual_header: List<Text> = [
  "species_a", "species_b", "distance_m", "centers_a", "centers_b", "b_around_a", "a_around_b",
  "k_m2", "band_low_m2", "band_high_m2", "side", "p_value",
]

pub fn header(against: Against) -> List<Text> {
  match against {
    :shuffles => usual_header
    :independence => usual_header + ["against"]
  }
}

// This many pairs' rows are written on all cores, and then passed on.
const pairs_at_once = 512

// A larger CSV could exhaust the memory or the disk.
pub const most_rows = 50_000_000

// Returns how many rows the CSV has below its header.
pub fn row_count(species: Size, distances: Size) -> Int { species * (species + 1) / 2 * distances }

// Passes `add` a row for each pair of species and each distance.
pub fn write(
  census: Census,
  layout: Layout,
  against: Against,
  findings: [Finding],
  add: fn([u8]) fails io.Error,
) {
  proved require row_count(census.species.size, layout.radii.size) <= most_rows

  counts = pairs.count(layout, census.labels, census.species.size)
  var positions = Map<(Size, Size), Size>()
  for position, finding in findings { positions[(finding.pair.a, finding.pair.b)] = position }

  distances = layout.radii.map(radius => in_meters(radius))
  var all = List<Pair>(), writer = csv.Writer.for_people(',', line_ending: :lf)
  for a in 0..census.species.size {
    for b in a..census.species.size { all.push(Pair { a, b }) }
  }

  writer.write_row(header(against))
  add(writer.take_text())
  for part in all.chunks(pairs_at_once) {
    texts = parallel.map(part, pair => {
      finding = positions.get((pair.a, pair.b)).map(position => findings[position])
      pair_rows(census, counts, distances, against, pair, finding, copy writer)
    })

    for text in texts { add(text) }
  }
}

// The writer is a copy of the one that wrote the header, since a file's first cell is special.
fn pair_rows(
  census: Census,
  counts: Counts,
  distances: [Text],
  against: Against,
  pair: Pair,
  finding: Finding?,
  take writer: csv.Writer,
) -> Text {
  Pair { a, b } = pair
  p_value = finding.map(each => "{each.p_value}") else ""
  compared_with = if a == b { "scatter" } else { "shifts" }
  for k, distance in distances {
    writer.write_cell(census.species[a].name)
    writer.write_cell(census.species[b].name)
    writer.write_cell(distance)
    for count in [
      counts.centers(a, k),
      counts.centers(b, k),
      counts.pairs(a, b, k),
      counts.pairs(b, a, k),
    ] {
      writer.write_cell("{count}")
    }

    writer.write_cell(ripley.k_value(census, counts, pair, k).map(value => k_text(value)) else "")
    verdict = match finding?.readings.get(k) {
      some(reading) => [
        k_text(reading.band.low),
        k_text(reading.band.high),
        reading.side().name,
        p_value,
      ]
      none => no_verdict
    }

    for cell in verdict { writer.write_cell(cell) }
    if against is :independence {
      writer.write_cell(if finding?.readings.get(k) is none { "" } else { compared_with })
    }

    writer.end_row()
  }

  writer.take_text()
}

const no_verdict: [Text; 4] = ["", "", "", ""]

// This is the shortest text that reads back exactly, so K compares with its band as it did here.
fn k_text(value: K) -> Text { "{value}" }

// Whether the first line is the CSV's header, for either comparison. Anything may follow it.
pub fn begins_with_header(file: io.File) -> Bool {
  for against in Against.all {
    first_line = header(against).join(",") + "\n"
    if file.read_exact(0, first_line.size) == first_line.bytes { return true }
  }

  false
}

// Reads every row, since a census or a note may have been added below the header.
pub fn is_only_results(file: io.File) -> Bool {
  if not begins_with_header(file) { return false }

  var lines = streams.LineReader.new(max_line_bytes: system.no_limit)
  var rows = csv.named_line_reader(','), above = List<Text>()
  rows.max_row_bytes = system.no_limit
  while file.next_line(edit lines) {
    match rows.add_line(lines.line_with_ending()) {
      :row => {
        if not is_result(rows.row) or not can_follow(above, rows.row) { return false }
        above = rows.row[..3]
      }
      :need_input => {}
      :invalid(_) => return false
    }
  }

  not rows.is_mid_row()
}

// The row has a cell for each column of its header. The first two are names, which may be anything.
fn is_result(row: [Text]) -> Bool {
  (distance, counts, k_and_band, side, p_value) = (row[2], row[3..7], row[7..10], row[10], row[11])
  distance.to_float() is not none
    and counts.all(count => count.to_u64() is not none)
    and k_and_band.all(is_number_or_blank)
    and (side == "" or Side.from_name(side) is not none)
    and is_number_or_blank(p_value)
    and row[12..].all(against => against is "" | "scatter" | "shifts")
}

// The names change only where the distances start again, unless somebody has written in one.
fn can_follow(above: [Text], row: [Text]) -> Bool {
  [a, b, distance] = above else return true
  is_further =
    distance.to_float() is some(before) and row[2].to_float() is some(now) and now > before
  not is_further or (row[0] == a and row[1] == b)
}

fn is_number_or_blank(cell: Str) -> Bool { cell == "" or cell.to_float() is not none }
