const small = Plot { width: 1000, height: 500 }

test "columns are found by name, and species are listed commonest first" {
  text = "\u{feff}Tag, Y ,X,Species\r\n1,5,10,oak\r\n2,0,0, pine \r\n\r\n3,1.256,2,pine\r\n"
  expect parse(text, small) == Census {
    plot: small,
    species: [Species { name: "pine", stems: 2 }, Species { name: "oak", stems: 1 }],
    points: [Point { x: 0, y: 0 }, Point { x: 200, y: 126 }, Point { x: 1000, y: 500 }],
    labels: [0, 0, 1],
  }
}

test "a no-break space is dropped from a heading, as from any other cell" {
  expect parse("species\u{a0},x,y\noak\u{a0},1,2\n", small)
    == parse("species,x,y\noak,1,2\n", small)
}

test "tabs and semicolons separate cells as commas do" {
  text = "species,x,y\noak,1,2\n"
  expect parse(text.replace(",", each("\t", ";")), small) == parse(text, small)
}

test "columns that aren't read may share a name" {
  expect parse("species,x,y,dbh,DBH\noak,1,2,30,31\n", small).points.size == 1
}

test "commas in another column don't hide the semicolons" {
  text = "species;x;y;dbh 1990, 2000, 2010, 2020, 2025\noak;1;2;20, 22, 25, 29, 30\n"
  expect parse(text, small).points.size == 1
}

table Filler | cell: Str {
  blank      | ""
  dbh        | "dbh"
  commas     | "a,b,c,d,e,f,g,h"
  semicolons | "a;b;c;d;e;f;g;h"
  tabs       | "a\tb\tc\td\te\tf\tg\th"
  bars       | "a|b|c|d|e|f|g|h"
}

test "columns that aren't read don't change a census" (others: List<(u8, Filler, Filler)>) {
  var header: List<Text> = ["species", "x", "y"], row: List<Text> = ["oak", "1", "2"]
  for (place, heading, value) in others {
    at = Int(place) % (row.size + 1)
    header.insert(at, heading.cell)
    row.insert(at, value.cell)
  }

  var writer = csv.Writer.for_programs(each(',', ';', '\t', '|'))
  writer.write_row(header)
  writer.write_row(row)
  expect parse(writer.take_text(), small) == parse("species,x,y\noak,1,2\n", small)
}

test "species, x and y must each be named once, and a row must have a cell for every column" {
  expect parse(
    "species,x,y,{each("species", " X", "y")}\noak,1,2,3\n",
    small,
  ) fails csv.ParseError { line: 1, kind: :duplicate_column }
  expect parse(
    "species,x,y,dbh\n{each("oak,1,2", "oak,1,5,2,5,30")}\n",
    small,
  ) fails csv.ParseError { line: 2, kind: :wrong_cell_count }
}

test "a bad row is refused by its line" {
  start = "species,x,y\noak,1,1\n"
  expect parse(start + " ,1,1", small) fails Problem.no_species(3)
  expect parse(start + "oak,NA,1", small) fails Problem.not_meters(3, "x", "NA")
  expect parse(start + "oak,1,", small) fails Problem.not_meters(3, "y", "")
  expect parse(start + "oak,10.01,1", small) fails Problem.outside(3, "10.01", "1")
  expect parse(start + "oak,1,5.01", small) fails Problem.outside(3, "1", "5.01")
  expect parse(start + "oak,-0.01,1", small) fails Problem.outside(3, "-0.01", "1")
  expect parse(start + "oak,1", small) fails csv.ParseError { line: 3, .. }
}

test "ditto marks are refused, since they would make one row of two" {
  start = "species,x,y,note\noak,1,1,leaning\n"
  expect parse(start + "\",2,2,\n\",3,3,\n", small) fails Problem.joined_rows(3)
  expect parse(start + "oak,2,2,\"\noak,3,3,\"\n", small) fails Problem.joined_rows(3)
  expect parse(start + "oak,2,2,\"\r\nash,4,4,\r\noak,3,3,\"", small) fails Problem.joined_rows(3)
}

test "ditto marks are refused beside a quoted comma, or on a bad row" {
  rows = each(
    "\"oak, red\",2,2,\"\nash,3,3,\"\n",
    "oak,2,2,\"\nash,3,NA,\"\n",
    "oak,2,2,\"\nash,3,\"\n",
    "\",NA,NA,\n\",3,3,\n",
  )
  expect parse("species,x,y,note\n{rows}", small) fails Problem.joined_rows(2)
}

test "a quote in the header can't swallow rows" {
  text = "species,x,y,\"dbh\noak,1,1,3\noak,1,2,12\"\nash,3,3,4\n"
  expect parse(text, small) fails Problem.joined_rows(1)
}

// Returns a line that has this cell among the others.
fn line_with(cell: Str, column: Size, others: Str) -> Text {
  var cells = others.split('/').map(other => Text(other))
  cells.insert(min(column, cells.size), cell)
  cells.join(",") + "\n"
}

const full_rows: List<Text> = ["oak/1/2", "\"oak, red\"/1/2", "oak/NA/2", "oak/1/", "//"]
const uneven_rows: List<Text> = ["oak/1", "oak", "oak/1/2/3"]

// Nobody here meant a cell to have several lines.
fn loses_a_row(lines: [Text]) -> Bool {
  text = lines.join("").replace(",", each(",", "\t")).replace("\n", each("\n", "\r\n"))
  census = parse(text, small) catch _ { return false }
  census.points.size != lines.size - 1
}

test "ditto marks lose no row, whatever column they're in and whatever the rows hold" {
  (column, ditto, rows) = (each(0..4), each("\"", "\" "), full_rows + uneven_rows)
  expect not loses_a_row([
    line_with("note", column, "species/x/y"),
    line_with(ditto, column, each(rows)),
    line_with("\"", column, each(rows)),
  ])
}

test "a quote that's left open until an inch mark loses no row, if the rows have all their cells" {
  (column, is_in_header) = (each(0..4), each(false, true))
  expect not loses_a_row([
    line_with(if is_in_header { "\"note" } else { "note" }, column, "species/x/y"),
    line_with(if is_in_header { "old" } else { "\"old" }, column, each(full_rows)),
    line_with("12\"", column, each(full_rows)),
    line_with("", column, "ash/3/3"),
  ])
}

test "a note may have several lines" {
  expect parse("species,x,y,note\noak,1,1,\"leaning,\nhollow, 2 m, dead\"\n", small).points.size
    == 1
  expect parse("note,species,x,y\n\"leaning,\nhollow\",oak,1,1\n", small).points.size == 1
  expect parse("species,x,y,note\noak,1,1,\"\nleaning\n\"\n", small).points.size == 1
  expect parse("species,x,y,\"dbh,\nin cm\"\noak,1,1,30\n", small).points.size == 1
}

test "a census needs its three columns and a stem" {
  expect parse("species,x\noak,1\n", small) fails Problem.no_column("y")
  expect parse(each("", "species,x,y\n"), small) fails Problem.no_stems
}

type Kind = oak | pine | ash
type Coordinate = Int where 0 <= it <= 3

test "every stem is kept, whatever the order of the rows" (
  first: (Kind, Coordinate, Coordinate),
  others: List<(Kind, Coordinate, Coordinate)>,
) {
  rows = (others + [first]).map(((kind, x, y)) => "{kind.name},{x},{y}")
  census = parse("species,x,y\n" + rows.join("\n"), small)
  expect parse("species,x,y\n" + rows.reversed().join("\n"), small) == census

  var found = List<Text>()
  for stem, point in census.points {
    found.push("{census.species[census.labels[stem]].name},{point.x / 100},{point.y / 100}")
  }

  expect found.sorted() == rows.sorted()
  for label, each in census.species { expect each.stems == census.labels.count(l => l == label) }
}

test "a damaged census is read or refused, without a panic" (position: u8, byte: u8?) {
  var damaged = copy "species,x,y\n\"oak, red\",1.25,2e0\r\npine,10,5\n".bytes
  at = Int(position) % damaged.size
  if byte is some(other) { damaged[at] = other } else { damaged.truncate(at) }
  _ = parse(damaged.utf8_lossy(), small) catch _ { return }
}

// A seed's shuffles depend on this order.
test "stems at the same place go by their species' names" {
  stand =
    parse("species,x,y\nyew,1,1\nash,1,1\nyew,1,0\noak,1,1\n", Plot { width: 100, height: 100 })
  expect stand.labels.map(label => stand.species[label].name) == ["yew", "ash", "oak", "yew"]
}
