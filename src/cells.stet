// Reads the cells of a census. Coordinates and diameters have different units, but one rounding.
import unicode

type TwoDecimals = Decimal(2)

// Reads a number as whole hundredths, with halves rounded away from 0. So "1.005" gives 101.
pub fn read_hundredths(text: Str) -> Int? { read_short_number(text) else read_any_number(text) }

fn read_any_number(text: Str) -> Int? {
  TwoDecimals.from_float(try text.to_float(), :half_up)?.units
}

// Most numbers are a few digits with at most two decimals, which need no float and no rounding.
fn read_short_number(text: Str) -> Int? {
  (digits, rest) = text.cut('.')
  decimals = rest else "0"
  if digits.size > 8 or decimals.size > 2 { return none }

  (whole, fraction) = (try digits.parse_digits(10), try decimals.parse_digits(10))
  100 * whole + (if decimals.size == 1 { 10 * fraction } else { fraction })
}

pub spec fn trimmed(cell: [u8]) -> Str? {
  if is_utf8(cell) and cell.size <= 1 << 48 { unicode.trim(cell) } else { none }
}
