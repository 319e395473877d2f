import csv
import ./census { Species, parse }
import ./plot { Plot, Point }

const small = Plot { width: 1000, height: 500 }

test "a stem takes part if its diameter, rounded to two decimals, is at least the minimum" {
  large = each("12.7", " 12.70 ", "12.695", "1.27e1", "12.71", "100")
  under = each("12.69", "12.6949", "9", "0", "-0", "-0.004")
  stand = parse("species,x,y,dbh\nyew,0,0,{under}\noak,1,2,{large}\n", small, 12.7)
  expect stand.plot == small and stand.species == [Species { name: "oak", stems: 1 }]
  expect stand.points == [Point { x: 100, y: 200 }] and stand.labels == [0]
  expect stand.min_dbh == 12.7 and stand.left_out == 1
}

test "the column dbh is found like x and y" {
  expect parse("\u{feff} DBH ;species;x;y\n30;oak;1;2\n", small, 10)
    == parse("species,x,y,dbh\noak,1,2,30\n", small, 10)
  expect parse("species,x,y,dbh,DBH\noak,1,2,30,31\n", small, 10) fails csv.ParseError {
    line: 1,
    kind: :duplicate_column,
  }

  expect parse(
    "species;x;y;dbh 1990, 2000, 2010, 2020, 2025\noak;1;2;20, 22, 25, 29, 30\n",
    small,
    10,
  ) fails Problem.no_column
}

test "a diameter that isn't a number is refused by its line, but only if it's needed" {
  cell = each("", "NA", "nan", "inf", "12 cm", "12,7")
  text = "species;x;y;dbh\noak;1;1;30\noak;2;2;{cell}\n"
  expect parse(text, small, 10) fails Problem.not_a_number(3, _)
  expect parse(text, small) == parse("species,x,y\noak,1,1\noak,2,2\n", small)
}

test "a diameter that's below 0 after rounding is refused by its line, but only if it's needed" {
  cell = each("-999", "-13", "-0.01", "-0.005", "-1e3")
  text = "species,x,y,dbh\noak,1,1,30\noak,2,2,{cell}\n"
  expect parse(text, small, 10) fails Problem.negative(3, _)
  expect parse(text, small) == parse("species,x,y\noak,1,1\noak,2,2\n", small)
}

test "a bad row is refused even if its stem is too small to take part" {
  start = "species,x,y,dbh,note\noak,1,1,30,\n"
  expect parse(start + " ,1,1,2,", small, 10) fails census.Problem.no_species(3)
  expect parse(start + "oak,NA,1,2,", small, 10) fails census.Problem.not_meters(3, "x", "NA")
  expect parse(start + "oak,1,5.01,2,", small, 10) fails census.Problem.outside(3, "1", "5.01")
  expect parse(start + "oak,1,1,2", small, 10) fails csv.ParseError { line: 3, .. }
  expect parse(start + "oak,2,2,2,\"\noak,3,3,30,\"\n", small, 10) fails census.Problem.joined_rows(
    3
  )
}

test "a census is refused if every diameter is under the minimum" {
  expect parse("species,x,y,dbh\noak,1,1,9.99\n", small, 10) fails Problem.none_large_enough(_)
  expect parse("species,x,y,dbh\n", small, 10) fails census.Problem.no_stems
}
