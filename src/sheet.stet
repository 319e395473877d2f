// Writes every count and K as CSV, including those of species that are too rare for a verdict, and
// tells such a file from any other.
import csv
import io
import parallel
import streams
import system
import ./band { Side }
import ./census { Census }
import ./finding { Finding }
import ./pairs { Counts, Layout }
import ./plot { in_meters }
import ./ripley { K, Pair }
import ./study { Against }

// The header, the rows and `is_only_results` all go by this table.
table Column   | holds: Content {
  species_a    | :name
  species_b    | :name
  distance_m   | :number
  centers_a    | :count
  centers_b    | :count
  b_around_a   | :count
  a_around_b   | :count
  k_m2         | :number_or_blank
  band_low_m2  | :number_or_blank
  band_high_m2 | :number_or_blank
  side         | :side_or_blank
  p_value      | :number_or_blank
  against      | :chance_or_blank  // This stays last, since a run against shuffles leaves it out.
}

type Content = name | count | number | number_or_blank | side_or_blank | chance_or_blank

// What a species or a pair is compared with, against independence.
type Chance = scatter | shifts

fn columns_of(against: Against) -> List<Column> {
  Column.all.filter(column => column != :against or against is :independence)
}

fn header(against: Against) -> List<Text> { columns_of(against).map(column => Text(column.name)) }

// This many pairs' rows are written on all cores, and then passed on.
const pairs_at_once = 512

// A larger CSV could exhaust the memory or the disk.
pub const most_rows = 50_000_000

// Returns how many rows the CSV has below its header.
pub fn row_count(species: Size, distances: Size) -> Int { species * (species + 1) / 2 * distances }

// Passes `add` a row for each pair of species and each distance.
pub fn write(
  census: Census,
  layout: Layout,
  against: Against,
  findings: [Finding],
  add: fn([u8]) fails io.Error,
) {
  proved require row_count(census.species.size, layout.radii.size) <= most_rows

  counts = pairs.count(layout, census.labels, census.species.size)
  var positions = Map<(Size, Size), Size>()
  for position, finding in findings { positions[(finding.pair.a, finding.pair.b)] = position }

  (distances, columns) = (layout.radii.map(radius => in_meters(radius)), columns_of(against))
  var all = List<Pair>(), writer = csv.Writer.for_people(',', line_ending: :lf)
  for a in 0..census.species.size {
    for b in a..census.species.size { all.push(Pair { a, b }) }
  }

  writer.write_row(header(against))
  add(writer.take_text())
  for part in all.chunks(pairs_at_once) {
    texts = parallel.map(part, pair => {
      finding = positions.get((pair.a, pair.b)).map(position => findings[position])
      pair_rows(census, counts, distances, columns, pair, finding, copy writer)
    })

    for text in texts { add(text) }
  }
}

// The writer is a copy of the one that wrote the header, since a file's first cell is special.
fn pair_rows(
  census: Census,
  counts: Counts,
  distances: [Text],
  columns: [Column],
  pair: Pair,
  finding: Finding?,
  take writer: csv.Writer,
) -> Text {
  Pair { a, b } = pair
  p_value = finding.map(each => "{each.p_value}") else ""
  chance: Chance = if a == b { :scatter } else { :shifts }

  // The cells share one buffer, since a CSV may have hundreds of millions of them.
  var cell = ""
  for k, distance in distances {
    reading = finding?.readings.get(k)
    for column in columns {
      cell.clear()
      match column {
        :species_a => cell.add(census.species[a].name)
        :species_b => cell.add(census.species[b].name)
        :distance_m => cell.add(distance)
        :centers_a => cell.add_int(counts.centers(a, k))
        :centers_b => cell.add_int(counts.centers(b, k))
        :b_around_a => cell.add_int(counts.pairs(a, b, k))
        :a_around_b => cell.add_int(counts.pairs(b, a, k))
        :k_m2 => add_k(ripley.k_value(census, counts, pair, k), edit cell)
        :band_low_m2 => add_k(reading?.band.low, edit cell)
        :band_high_m2 => add_k(reading?.band.high, edit cell)
        :side => if reading is some(judged) { cell.add(judged.side().name) }
        :p_value => if reading is not none { cell.add(p_value) }
        :against => if reading is not none { cell.add(chance.name) }
      }

      writer.write_cell(cell)
    }

    writer.end_row()
  }

  writer.take_text()
}

// Adds the shortest text that reads back exactly, so K compares with its band as it did here.
inline fn add_k(value: K?, edit cell: Text) {
  if value is some(known) { cell.add("{known}") }
}

// Whether the first line is the CSV's header, for either comparison. Anything may follow it.
pub fn begins_with_header(file: io.File) -> Bool {
  for against in Against.all {
    first_line = header(against).join(",") + "\n"
    if file.read_exact(0, first_line.size) == first_line.bytes { return true }
  }

  false
}

// Reads every row, since a census or a note may have been added below the header.
pub fn is_only_results(file: io.File) -> Bool {
  if not begins_with_header(file) { return false }

  var lines = streams.LineReader.new(max_line_bytes: system.no_limit)
  var rows = csv.named_line_reader(','), above: Subject? = none
  rows.max_row_bytes = system.no_limit
  while file.next_line(edit lines) {
    match rows.add_line(lines.line_with_ending()) {
      :row => {
        if not is_result(rows.row) { return false }
        subject = subject_of(rows.row)
        if above is some(earlier) and not subject.can_follow(earlier) { return false }
        above = subject
      }
      :need_input => {}
      :invalid(_) => return false
    }
  }

  not rows.is_mid_row()
}

// The row has a cell for each column of its header.
fn is_result(row: [Text]) -> Bool {
  for at, cell in row {
    if not Column.all[at].holds.allows(cell) { return false }
  }

  true
}

fn Content.allows(self, cell: Str) -> Bool {
  match self {
    :name => true
    :count => cell.to_u64() is not none
    :number => cell.to_float() is not none
    :number_or_blank => cell == "" or cell.to_float() is not none
    :side_or_blank => cell == "" or Side.from_name(cell) is not none
    :chance_or_blank => cell == "" or Chance.from_name(cell) is not none
  }
}

// The pair and the distance that a row of results is about.
data Subject { a: Text, b: Text, distance: F64 }

fn subject_of(row: [Text]) -> Subject {
  Subject {
    a: row[Int(Column.species_a)],
    b: row[Int(Column.species_b)],
    distance: row[Int(Column.distance_m)].to_float() else panic("a result has a distance"),
  }
}

// The names change only where the distances start again, unless somebody has written in one.
fn Subject.can_follow(self, above: Subject) -> Bool {
  is_further = @distance > above.distance
  not is_further or (@a == above.a and @b == above.b)
}
