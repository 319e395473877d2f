// Reads the students' map of the stems from CSV.
import csv
import parallel
import unicode
import ./plot { Plot, Point }

// A position in a list of species.
pub type Label = u32

// A label of any width. The shuffles' labels take much of the memory, so they're kept narrow.
pub trait AnyLabel { number(self) -> u32 }

u8 is AnyLabel {
  fn number(self) -> u32 { self }
}

u16 is AnyLabel {
  fn number(self) -> u32 { self }
}

u32 is AnyLabel {
  fn number(self) -> u32 { self }
}

pub data Species { name: Text, stems: Size }

// Neither order depends on the order of the file's rows, so sorting a file can't change a result.
pub data Census {
  plot: Plot,
  species: List<Species>,  // The commonest comes first, and ties go by name.
  points: List<Point>,     // These are sorted by x, and then by y.
  labels: List<Label>,     // The species of the stem at each point.
}

pub type Problem =
  | no_column(Text)
  | no_stems
  | no_species(line: Int)
  | not_meters(line: Int, column: Text, cell: Text)
  | outside(line: Int, x: Text, y: Text)
  | joined_rows(line: Int)

pub fn Problem.message(self) -> Text {
  match self {
    :no_column(name) => "no column is named {name}. The first row must name species, x and y"
    :no_stems => "the census has no stems"
    :no_species(line) => "line {line}: the species is blank"
    :not_meters(line, column, cell) => "line {line}: {column} is \"{cell}\", not a number of meters"
    :outside(line, x, y) => "line {line}: the stem at x = {x}, y = {y} is outside the plot"
    :joined_rows(line) => "line {line}: a \" joins this row to the next, which would lose a stem"
  }
}

// Which of a row's cells are read.
data Columns { species: Size, x: Size, y: Size }

data Stem { label: Label, point: Point }

pub fn parse(text: Str, plot: Plot) -> Census {
  var first_labels = Map<Text, Label>()
  var stems = read_stems(text, plot, edit first_labels)
  if stems.is_empty() { fail Problem.no_stems }

  names = first_labels.keys()
  sort_stems(plot, names, edit stems)
  species = rank_species(names, edit stems)
  Census {
    plot,
    species,
    points: stems.map(stem => stem.point),
    labels: stems.map(stem => stem.label),
  }
}

// Sorts by x, then by y, and then by the species' name.
fn sort_stems(plot: Plot, names: [Text], edit stems: [Stem]) {
  sorted = names.sorted()
  name_order = names.map(name => sorted.partition_point(other => other < name))
  parallel.sort_by_int(edit stems, stem => name_order[stem.label])
  parallel.sort_by_int(edit stems, stem => stem.point.x * (plot.height + 1) + stem.point.y)
}

// Returns the species in the census's order, and changes the stems' labels to match.
fn rank_species(names: [Text], edit stems: [Stem]) -> List<Species> {
  var species = names.map(name => Species { name, stems: 0 })
  for stem in stems { species[stem.label].stems += 1 }

  var order = List.filled_by(species.size, label => label)
  var ranks = List.filled(species.size, Label(0))
  order.sort_by(label => (-species[label].stems, species[label].name[..]))
  for rank, label in order { ranks[label] = Label(rank) }
  for edit stem in stems { stem.label = ranks[stem.label] }
  order.map(label => species[label])
}

// Labels the species in the order that they're first met.
fn read_stems(text: Str, plot: Plot, edit labels: Map<Text, Label>) -> List<Stem> {
  if text.is_blank() { fail Problem.no_stems }
  separator = csv.guess_separator(text)
  var reader = csv.named_reader(text, separator)
  reader.rename_columns(name => name.trim().lower_ascii())
  columns = Columns {
    species: column(reader, "species"),
    x: column(reader, "x"),
    y: column(reader, "y"),
  }

  var stems = List<Stem>()
  while reader.next() {
    (line, row) = (reader.line, reader.row[..])
    if holds_several_stems(row, columns, separator) { fail Problem.joined_rows(line) }
    species = unicode.trim(row[columns.species])
    (x, y) = (unicode.trim(row[columns.x]), unicode.trim(row[columns.y]))
    if species.is_empty() { fail Problem.no_species(line) }
    point = plot.point_at(coordinate(line, "x", x), coordinate(line, "y", y))
      else fail Problem.outside(line, x, y)
    unused = Label(labels.size)
    stems.push(Stem { label: labels.get_or_insert(species, unused), point })
  }

  stems
}

// To CSV, a ditto mark opens a cell that runs on to the next one, and so makes one row of several.
// A note may really have several lines, but then only one of them has coordinates.
fn holds_several_stems(row: [Text], columns: Columns, separator: csv.Separator) -> Bool {
  if not row.any(cell => cell.has('\n')) { return false }

  stems = row.join("{Char(separator)}").lines().count(line => {
    [columns.x, columns.y].all(at => {
      line.split(separator).get(at) is some(cell)
        and plot.read_meters(unicode.trim(cell)) is not none
    })
  })

  stems > 1
}

fn column(reader: csv.Reader, name: Str) -> Size {
  reader.names.find(name) else fail Problem.no_column(name)
}

// Returns a cell's number of meters in centimeters.
fn coordinate(line: Int, heading: Str, cell: Str) -> Int {
  meters = plot.read_meters(cell) else fail Problem.not_meters(line, heading, cell)
  meters.units
}
