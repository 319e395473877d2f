// Decides which of a census's stems are large enough for --min-dbh.
import unicode
import ./cells { read_hundredths, trimmed }

// A stem's diameter at breast height, in centimeters.
pub type Dbh = Decimal(2)

// Writes a diameter with no more decimals than it needs, as in "12.7 cm".
pub fn with_unit(dbh: Dbh) -> Text { "{dbh.text().without_trailing_zeros()} cm" }

pub type Problem =
  | no_column
  | not_a_number(line: Int, cell: Text)
  | negative(line: Int, cell: Text)
  | none_large_enough(min_dbh: Dbh)

pub fn Problem.message(self) -> Text {
  match self {
    :no_column => "no column is named dbh, which --min-dbh needs"
    :not_a_number(line, cell) => "line {line}: dbh is \"{cell}\", not a number of centimeters"
    :negative(line, cell) => "line {line}: dbh is {cell}, but a diameter can't be below 0"
    :none_large_enough(min_dbh) => "no stem has a dbh of at least {with_unit(min_dbh)}"
  }
}

// A stem takes part only if the diameter in this column is at least `min_dbh`.
pub data Cutoff { column: Size, min_dbh: Dbh }

// With no cutoff, every stem is large enough.
pub fn is_large_enough(line: Int, row: [Text], cutoff: Cutoff?) -> Bool {
  spec cells = row.map(cell => cell.bytes)
  claim if succeeds {
    result == takes_part(cells, cutoff) and result != is_under(cells, cutoff)
  }

  Cutoff { column, min_dbh } = cutoff else return true
  cell = unicode.trim(row[column])
  hundredths = read_hundredths(cell) else fail Problem.not_a_number(line, cell)
  if hundredths < 0 { fail Problem.negative(line, cell) }
  hundredths >= min_dbh.units
}

// A row's diameter, in hundredths of a centimeter.
spec fn dbh_of(row: [List<u8>], column: Size) -> Int? {
  read_hundredths(try trimmed(try row.get(column)))
}

pub spec fn takes_part(row: [List<u8>], cutoff: Cutoff?) -> Bool {
  Cutoff { column, min_dbh } = cutoff else return true
  dbh_of(row, column) is some(dbh) and dbh >= min_dbh.units
}

// A number below 0, such as -999, is no diameter. It says that the stem wasn't measured.
pub spec fn is_under(row: [List<u8>], cutoff: Cutoff?) -> Bool {
  Cutoff { column, min_dbh } = cutoff else return false
  dbh_of(row, column) is some(dbh) and 0 <= dbh < min_dbh.units
}
