// Reads the students' map of the stems from CSV.
import csv
import unicode
import ./plot { Plot, Point }

// A position in a list of species.
pub type Label = u32

// A label of any width. The shuffles' labels take much of the memory, so they're kept narrow.
pub trait AnyLabel { number(self) -> u32 }

u8 is AnyLabel {
  fn number(self) -> u32 { self }
}

u16 is AnyLabel {
  fn number(self) -> u32 { self }
}

u32 is AnyLabel {
  fn number(self) -> u32 { self }
}

pub data Species { name: Text, stems: Size }

// Neither order depends on the order of the file's rows, so sorting a file can't change a result.
pub data Census {
  plot: Plot,
  species: List<Species>,  // The commonest comes first, and ties go by name.
  points: List<Point>,     // These are sorted by x, and then by y.
  labels: List<Label>,     // The species of the stem at each point.
}

pub type Problem =
  | no_column(Text)
  | no_stems
  | no_species(line: Int)
  | not_meters(line: Int, column: Text, cell: Text)
  | outside(line: Int, x: Text, y: Text)

pub fn Problem.message(self) -> Text {
  match self {
    :no_column(name) => "no column is named {name}. The first row must name species, x and y"
    :no_stems => "the census has no stems"
    :no_species(line) => "line {line}: the species is blank"
    :not_meters(line, column, cell) => "line {line}: {column} is \"{cell}\", not a number of meters"
    :outside(line, x, y) => "line {line}: the stem at x = {x}, y = {y} is outside the plot"
  }
}

data Stem { species: Text, point: Point }

pub fn parse(text: Str, plot: Plot) -> Census {
  var stems = read_stems(text, plot)
  if stems.is_empty() { fail Problem.no_stems }
  stems.sort_by(stem => (stem.point.x, stem.point.y, stem.species[..]))

  species = list_species(stems)
  var label_of = Map<Text, Label>()
  for label, each in species { label_of[each.name] = Label(label) }

  labels = stems.map(stem => label_of.get(stem.species) else panic("every species is listed"))
  Census { plot, species, points: stems.map(stem => stem.point), labels }
}

fn list_species(stems: [Stem]) -> List<Species> {
  var totals = Map<Text, Int>()
  for stem in stems { totals.increment(stem.species) }
  var species = totals.map((name, total) => Species { name, stems: total })
  species.sort_by(each => (-each.stems, each.name[..]))
  species
}

fn read_stems(text: Str, plot: Plot) -> List<Stem> {
  if text.is_blank() { fail Problem.no_stems }
  var reader = csv.named_reader(text, csv.guess_separator(text))
  reader.rename_columns(name => name.trim().lower_ascii())
  for name in ["species", "x", "y"] {
    if not reader.names.has(name) { fail Problem.no_column(name) }
  }

  var stems = List<Stem>()
  while reader.next() { stems.push(read_stem(reader, plot)) }
  stems
}

fn read_stem(reader: csv.Reader, plot: Plot) -> Stem {
  species = cell(reader, "species")
  if species.is_empty() { fail Problem.no_species(reader.line) }
  point = plot.point_at(coordinate(reader, "x"), coordinate(reader, "y"))
    else fail Problem.outside(reader.line, cell(reader, "x"), cell(reader, "y"))
  Stem { species, point }
}

// Returns a cell's number of meters in centimeters.
fn coordinate(reader: csv.Reader, column: Str) -> Int {
  text = cell(reader, column)
  meters = plot.read_meters(text) else fail Problem.not_meters(reader.line, column, text)
  meters.units
}

fn cell(reader: csv.Reader, column: Str) -> Text {
  unicode.trim(reader.get(column) else panic("the columns were checked"))
}
