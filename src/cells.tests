test "a number is rounded to the nearest hundredth" {
  expect read_hundredths("12") == 1200
  expect read_hundredths("0.29") == 29
  expect read_hundredths("1.004") == 100
  expect read_hundredths("1.005") == 101
  expect read_hundredths("12.300000000000001") == 1230
  expect read_hundredths("1e2") == 10_000
  expect read_hundredths(each("", "NA", "nan", "inf", "1,5", "3 m", "1e300")) is none
}

test "the shortcut for two decimals changes no number" (whole: u32, decimals: u8) {
  text = each("", "0", "-", "{whole}", "{whole % 1000}")
    + each("", ".", ".{decimals}", ".0{decimals}", ".e1", ".-1")
  expect read_hundredths(text) == read_any_number(text)
}
