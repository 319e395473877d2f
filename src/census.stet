// Reads the students' map of the stems from CSV.
import csv
import parallel
import unicode
import ./cells { read_hundredths, trimmed }
import ./diameter { Cutoff, Dbh, is_under, takes_part }
import ./plot { Plot, Point }

// The counters keep a label in 16 bits, and need one more for the species that they leave out.
const most_species = 65_535

// A position in a list of species.
pub type Label = u32

pub data Species { name: Text, stems: Size }

// Neither order depends on the order of the file's rows, so sorting a file can't change a result.
pub type Census {
  pub readonly plot: Plot,
  pub readonly species: List<Species>,  // The commonest comes first, and ties go by name.
  pub readonly points: List<Point>,     // These are sorted by x, and then by y.
  pub readonly labels: List<Label>,     // The species of the stem at each point.
  pub readonly min_dbh: Dbh? = none,
  pub readonly left_out: Size = 0,  // How many stems are under min_dbh. They're in no other field.
}
  claim @species.size <= most_species
  claim @labels.size == @points.size
  claim every label in @labels { label < @species.size }
  claim every point in @points { @plot.holds(point) }
  // Each species is listed once, with the number of stems that have its label.
  claim @species.all_distinct(species => species.name)
  claim every label, species in @species { species.stems == @labels.count(each => each == label) }

pub type Problem =
  | not_utf8(line: Int)
  | no_column(Text)
  | no_stems
  | too_many_species
  | no_species(line: Int)
  | not_meters(line: Int, column: Text, cell: Text)
  | outside(line: Int, x: Text, y: Text)
  | joined_rows(line: Int)

pub fn Problem.message(self) -> Text {
  match self {
    :not_utf8(line) => "line {line}: the census isn't UTF-8"
    :no_column(name) => "no column is named {name}. The first row must name species, x and y"
    :no_stems => "the census has no stems"
    :too_many_species => "the census names more than {most_species.with_commas()} species"
    :no_species(line) => "line {line}: the species is blank"
    :not_meters(line, column, cell) => "line {line}: {column} is \"{cell}\", not a number of meters"
    :outside(line, x, y) => "line {line}: the stem at x = {x}, y = {y} is outside the plot"
    :joined_rows(line) => "line {line}: a \" joins this row to the next, which would lose a stem"
  }
}

const separators: [csv.Separator; 4] = [',', ';', '\t', '|']

// How many cells a row has, and which of them are read.
data Columns { count: Size, species: Size, x: Size, y: Size }

data Stem { label: Label, point: Point }

// What the census says of one stem: its species' name, and its x and y in centimeters.
spec data Entry { name: List<u8>, x: Int, y: Int }

spec fn entry_at(name: [u8], point: Point) -> Entry { Entry { name, x: point.x, y: point.y } }

spec fn entry_of(row: [List<u8>], columns: Columns) -> Entry? {
  name = try trimmed(try row.get(columns.species))
  x = try read_hundredths(try trimmed(try row.get(columns.x)))
  y = try read_hundredths(try trimmed(try row.get(columns.y)))
  Entry { name: name.bytes, x, y }
}

spec fn is_in_plot(row: [List<u8>], columns: Columns, plot: Plot) -> Bool {
  entry_of(row, columns) is some(entry)
    and 0 <= entry.x <= plot.width
    and 0 <= entry.y <= plot.height
}

// The rows that a reader has yet to read.
spec fn rows_left(reader: csv.Reader) -> List<List<List<u8>>> {
  csv.table_of(reader.remaining(), reader.separator_byte())
}

pub fn decode(bytes: [u8]) -> Str {
  bytes.utf8() else {
    before = bytes.split('\n').list().find_where(line => line.utf8() is none)
      else panic("a line break can't be part of another character")
    fail Problem.not_utf8(before + 1)
  }
}

pub fn parse(text: Str, plot: Plot, min_dbh: Dbh? = none) -> Census {
  // Each row of the whole text but the header is a stem, or is counted as left out.
  claim if succeeds and find_separator(text) returns found {
    result.points.size + result.left_out
      == csv.table_of(csv.without_bom(text, true), found).size - 1
  }

  claim if succeeds { result.min_dbh == min_dbh }
  claim if succeeds and min_dbh is none { result.left_out == 0 }

  if text.is_blank() { fail Problem.no_stems }
  separator = find_separator(text)
  var reader = csv.reader(text, separator)
  columns = read_header(edit reader)
  if joins_rows(reader.row, columns, separator) { fail Problem.joined_rows(reader.line) }
  read_rows(edit reader, separator, columns, find_cutoff(reader, min_dbh), plot)
}

// Returns the separator that gives a good header. If none does, a guess gives the likeliest reason.
fn find_separator(text: Str) -> csv.Separator {
  for separator in separators {
    var reader = csv.reader(text, separator)
    _ = read_header(edit reader) catch _ { continue }
    return separator
  }

  csv.guess_separator(text)
}

// Unlike csv.named_reader, this lets the columns that aren't read share a name.
fn read_header(edit reader: csv.Reader) -> Columns {
  if not reader.next() { fail Problem.no_stems }

  (line, names) = (reader.line, headings(reader.row))
  Columns {
    count: names.size,
    species: required_column(line, names, "species"),
    x: required_column(line, names, "x"),
    y: required_column(line, names, "y"),
  }
}

// This plays no part in finding the separator, so that a header which lacks only dbh is told so.
fn find_cutoff(header: csv.Reader, min_dbh: Dbh?) -> Cutoff? {
  least = try min_dbh
  column =
    find_column(header.line, headings(header.row), "dbh") else fail diameter.Problem.no_column
  Cutoff { column, min_dbh: least }
}

fn headings(header: [Text]) -> List<Text> { header.map(name => unicode.trim(name).lower_ascii()) }

fn read_rows(
  edit reader: csv.Reader,
  separator: csv.Separator,
  columns: Columns,
  cutoff: Cutoff?,
  plot: Plot,
) -> Census {
  proved require not reader.is_exact()

  // Each row that takes part becomes one stem, with its own species and place. There are no others.
  claim if succeeds {
    is_permutation(
      range_list(0, result.points.size).map(stem => {
        some(entry_at(result.species[result.labels[stem]].name.bytes, result.points[stem]))
      }),
      rows_left(old reader)
        .filter(row => takes_part(row, cutoff))
        .map(row => entry_of(row, columns)),
    )
  }

  // No row goes missing, and none is left out unless it's known to be under the cutoff.
  claim if succeeds {
    result.points.size + result.left_out == rows_left(old reader).size
  }

  claim if succeeds {
    result.left_out == rows_left(old reader).count(row => is_under(row, cutoff))
  }

  // Leaving a stem out never hides that it has no place in the plot.
  claim if succeeds {
    every row in rows_left(old reader) { is_in_plot(row, columns, plot) }
  }

  claim if succeeds { result.plot == plot and result.min_dbh == cutoff?.min_dbh }

  var first_labels = Map<Text, Label>()
  var Intake { stems, left_out } =
    read_stems(edit reader, separator, columns, cutoff, plot, edit first_labels)
  if stems.is_empty() {
    if left_out > 0 and cutoff?.min_dbh is some(min_dbh) {
      fail diameter.Problem.none_large_enough(min_dbh)
    }

    fail Problem.no_stems
  }

  names = first_labels.keys()
  spec unsorted = stems
  sort_stems(plot, names, edit stems)
  spec unranked = stems
  species = rank_species(names, edit stems)
  if species.size > most_species { fail Problem.too_many_species }

  census = Census {
    plot,
    species,
    points: stems.map(stem => stem.point),
    labels: stems.map(stem => stem.label),
    min_dbh: cutoff?.min_dbh,
    left_out,
  }

  proof permutation_map(unranked, unsorted, stem => named(names, stem))
  prove unsorted.map(stem => named(names, stem))
    == rows_left(old reader)
      .filter(row => takes_part(row, cutoff))
      .map(row => entry_of(row, columns))
  prove unranked.map(stem => named(names, stem)) == range_list(0, census.points.size).map(stem => {
    some(entry_at(census.species[census.labels[stem]].name.bytes, census.points[stem]))
  })

  census
}

spec fn named(names: [Text], stem: Stem) -> Entry? {
  entry_at((try names.get(stem.label)).bytes, stem.point)
}

// Sorts by x, then by y, and then by the species' name.
fn sort_stems(plot: Plot, names: [Text], edit stems: [Stem]) {
  claim is_permutation(stems, old stems)

  sorted = names.sorted()
  name_order = names.map(name => sorted.partition_point(other => other < name))
  parallel.sort_by_int(edit stems, stem => name_order[stem.label])
  parallel.sort_by_int(edit stems, stem => stem.point.x * (plot.height + 1) + stem.point.y)
}

// Returns the species in the census's order, and changes the stems' labels to match.
fn rank_species(names: [Text], edit stems: [Stem]) -> List<Species> {
  proved require names.all_distinct(name => name), every stem in stems { stem.label < names.size }
  claim stems.size == old stems.size
  claim every at, stem in stems {
    stem.point == (old stems)[at].point
      and stem.label < result.size
      and result[stem.label].name == names[(old stems)[at].label]
  }

  claim result.all_distinct(species => species.name)
  claim every label, species in result { species.stems == stems.count(stem => stem.label == label) }

  var species = names.map(name => Species { name, stems: 0 })
  for at, stem in stems {
    invariant every label, each in species {
      each.name == names[label] and each.stems == stems[..at].count(one => one.label == label)
    }

    species[stem.label].stems += 1
  }

  var order = List.filled_by(species.size, label => label)
  order.sort_by(label => (-species[label].stems, species[label].name[..]))
  ranks = inverse(order)
  prove every label in 0..species.size {
    ranks[label] < order.size and order[ranks[label]] == label
  }

  for at, edit stem in stems {
    invariant every i, was in old stems {
      stems[i].point == was.point
        and stems[i].label == if i < at { ranks[was.label] } else { was.label }
    }

    stem.label = ranks[stem.label]
  }

  prove every rank, label in order {
    stems.count(stem => stem.label == rank) == (old stems).count(stem => stem.label == label)
  }

  order.map(label => species[label])
}

// Returns where each label is in the order.
fn inverse(order: [Int]) -> List<Label> {
  proved require order.all_distinct(label => label)
  claim result.size == order.size
  claim every rank, label in order { 0 <= label < order.size and result[label] == rank }

  var ranks = List.filled(order.size, Label(0))
  for rank, label in order { ranks[label] = Label(rank) }
  ranks
}

// The stems that take part, and how many don't.
data Intake { stems: List<Stem>, left_out: Size }

// Labels the species of the stems that take part, in the order that they're first met.
fn read_stems(
  edit reader: csv.Reader,
  separator: csv.Separator,
  columns: Columns,
  cutoff: Cutoff?,
  plot: Plot,
  edit labels: Map<Text, Label>,
) -> Intake {
  proved require not reader.is_exact(), labels.is_empty()
  spec rows = rows_left(old reader)
  spec kept = rows.filter(row => takes_part(row, cutoff))
  claim if succeeds {
    result.stems.size == kept.size and every at, stem in result.stems {
      stem.label < labels.size
        and plot.holds(stem.point)
        and entry_of(kept[at], columns)
          == entry_at(labels.entry_list()[stem.label].key.bytes, stem.point)
    }
  }

  claim if succeeds { result.stems.size + result.left_out == rows.size }
  claim if succeeds { result.left_out == rows.count(row => is_under(row, cutoff)) }
  claim if succeeds {
    every row in rows { is_in_plot(row, columns, plot) }
  }

  var stems = List<Stem>(), left_out = 0
  spec var rows_read = 0
  while reader.next() {
    invariant 0 <= left_out and rows_read == stems.size + left_out and rows_read <= rows.size
    invariant rows_left(reader) == rows[rows_read..]
    invariant left_out == rows[..rows_read].count(row => is_under(row, cutoff))
    invariant every row in rows[..rows_read] { is_in_plot(row, columns, plot) }
    invariant stems.size <= kept.size
      and kept[stems.size..] == rows[rows_read..].filter(row => takes_part(row, cutoff))
    invariant every at, entry in labels.entry_list() { entry.value == at }

    (line, row) = (reader.line, reader.row[..])
    if row.size != columns.count { fail csv.ParseError { line, kind: :wrong_cell_count } }
    if joins_rows(row, columns, separator) { fail Problem.joined_rows(line) }
    prove row.map(cell => cell.bytes) == rows[rows_read]
    spec rows_read += 1
    NamedStem { species, point } = read_stem(line, row, columns, plot)

    // This comes last, since a bad row stops the run however small its stem is.
    if not diameter.is_large_enough(line, row, cutoff) {
      left_out += 1
      continue
    }

    unused = Label(labels.size)
    stems.push(Stem { label: labels.get_or_insert(species, unused), point })
  }

  Intake { stems, left_out }
}

data NamedStem { species: Str, point: Point }

fn read_stem(line: Int, row: [Text], columns: Columns, plot: Plot) -> NamedStem {
  claim if succeeds { plot.holds(result.point) }
  claim if succeeds {
    entry_of(row.map(cell => cell.bytes), columns) == entry_at(result.species.bytes, result.point)
  }

  species = unicode.trim(row[columns.species])
  (x, y) = (unicode.trim(row[columns.x]), unicode.trim(row[columns.y]))
  if species.is_empty() { fail Problem.no_species(line) }
  point = plot.point_at(coordinate(line, "x", x), coordinate(line, "y", y))
    else fail Problem.outside(line, x, y)
  NamedStem { species, point }
}

// To CSV, a ditto mark or an unclosed quote opens a cell that runs on to the next ", and so makes
// one row of several. A note may really have several lines, but then only one is like a row.
fn joins_rows(row: [Text], columns: Columns, separator: csv.Separator) -> Bool {
  if not row.any(cell => cell.has('\n')) { return false }
  if row.any(cell => follows_a_ditto_mark(cell, separator)) { return true }

  text = row.join("{Char(separator)}")
  text.lines().count(line => is_like_a_row(line.split(separator).list(), columns)) > 1
}

// A ditto mark is alone in its cell, so what it opens starts with the end of a cell or a line.
fn follows_a_ditto_mark(cell: Str, separator: csv.Separator) -> Bool {
  cell.has('\n') and cell.has(separator) and cell.cut('\n').0.cut(separator).0.is_blank()
}

fn is_like_a_row(cells: [Str], columns: Columns) -> Bool {
  cells.size >= columns.count or [columns.x, columns.y].all(at => {
    cells.get(at) is some(cell) and read_hundredths(unicode.trim(cell)) is not none
  })
}

fn required_column(line: Size, names: [Text], name: Str) -> Size {
  find_column(line, names, name) else fail Problem.no_column(name)
}

fn find_column(line: Size, names: [Text], name: Str) -> Size? {
  if names.count(each => each == name) > 1 { fail csv.ParseError { line, kind: :duplicate_column } }
  names.find(name)
}

// Returns a cell's number of meters in centimeters.
fn coordinate(line: Int, heading: Str, cell: Str) -> Int {
  read_hundredths(cell) else fail Problem.not_meters(line, heading, cell)
}
