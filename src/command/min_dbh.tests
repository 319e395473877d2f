// Studying only the larger trees, with --min-dbh.
import random
import server/scenarios { CommandResult, run_command }
import /src/main { with_tool }
import /src/study { Against }
import ./samples { close_up, rows_of, size, two_distances }
import ./wording {
  chart_legend, independence_header, independence_key, refusal, shuffles_header, shuffles_key,
}

const ten_stems = "species,x,y,dbh\noak,5,5,10\noak,6,5,42.5\noak,5,6,9.99\noak,10,10,9.995\n"
  + "ash,5,7,12\nash,11,10,3\nash,12,10,9.994\nash,13,10,1\nash,14,10,2\nyew,10,11,4\n"

fn with_min_dbh(options: Str, input: Str = ten_stems) -> CommandResult {
  run_command("{two_distances} --width 20 --min-dbh {options}", input: input)
}

test "--min-dbh leaves the smaller stems out of the report and the CSV" with scenarios {
  rows = """
    oak,oak,1,3,3,2,2,133.33333,,,,
    oak,oak,2,3,3,2,2,133.33333,,,,
    oak,ash,1,3,1,0,0,0,,,,
    oak,ash,2,3,1,1,1,133.33333,,,,
    ash,ash,1,1,1,0,0,,,,,
    ash,ash,2,1,1,0,0,,,,,

    """

  stdout = """
    4 stems of 2 species in 20 m by 20 m, against 999 shuffles (seed 1).
    Left out: 6 stems with a dbh under 10 cm.
    {shuffles_key("1-2", "1")}

    Species  Stems  Marks  Verdict
    oak          3         no verdict: fewer than 30 stems
    ash          1         no verdict: fewer than 30 stems

    """

  with_tool(() => {
    expect with_min_dbh("10 --csv k.csv") == CommandResult { exit_code: 0, stdout }
    expect scenarios.read_file("k.csv") == shuffles_header + rows
  })
}

test "--min-dbh leaves the smaller stems out of the scatters and the warnings" with scenarios {
  input = " DBH ;species;x;y\n 30 ;oak;50;50\n2;oak;50;50\n25;oak;600;200\n18;oak;600.06;200.08\n"
    + "5;oak;400;950\n4.9;ash;990;500\n"
  rows = """
    oak,oak,0.1,4,4,2,2,166666.67,0,0,above,0.001,scatter
    oak,oak,0.2,4,4,2,2,166666.67,0,0,above,0.001,scatter

    """

  stdout = """
    4 stems of 1 species in 1000 m by 1000 m, against 999 scatters and shifts (seed 1).
    Left out: 2 stems with a dbh under 5 cm.
    {independence_key("0.1-0.2", "0.1")}

    Warning: the stems span only 550.06 m of the 1000 m width. Unmapped ground inflates K.

    Species  Stems  Marks  Verdict
    oak          4  ++     clusters at 0.1-0.2 m (p = 0.001)

    Even with no pattern, up to 1 in 20 species and pairs stand out by luck.

    {chart_legend}

    oak: clusters at 0.1-0.2 m (p = 0.001)
         250 ┤  +    +
         200 ┤
         150 ┤
         100 ┤
          50 ┤
           0 ┤░░░░░░░░░░
             └──┬────┬──
                0.1  0.2 m

    """

  options = "--min-stems 4 --against independence --csv k.csv --min-dbh 5"
  with_tool(() => {
    expect run_command("{close_up} {options}", input: input)
      == CommandResult { exit_code: 0, stdout }
    expect scenarios.read_file("k.csv") == independence_header + rows
  })
}

test "the report's second line says how many stems were left out, even if none were"
    with scenarios {
  (min_dbh, saplings, stems, line) = each(
    ("1", 0, 10, "Left out: 0 stems with a dbh under 1 cm."),
    ("1.5", 0, 9, "Left out: 1 stem with a dbh under 1.5 cm."),
    ("0.01", 1204, 10, "Left out: 1,204 stems with a dbh under 0.01 cm."),
  )
  headline = "{stems} stems of 3 species in 20 m by 20 m, against 999 shuffles (seed 1)."
  with_tool(() => {
    result = with_min_dbh(min_dbh, ten_stems + "elm,1,1,0\n".repeat(saplings))
    expect result.exit_code == 0 and result.stdout.starts_with("{headline}\n{line}\nEach mark")
  })
}

test "with --min-dbh, a species needs enough large stems for a verdict" with scenarios {
  oaks = "3.9,12.3,50.4 2.5,18.4,29.9 5.5,1,31.3 6.5,3.5,44.9 11.1,13.9,5.2 17.1,14.4,7.3 "
    + "13.1,12.3,1 13.2,4.4,10.4 7.7,0.7,29.2 7.3,8.7,32 6.3,2.1,34.2 8,14.4,17.2 "
    + "3.8,13.1,56.4 3,2.1,20.8 6.4,11.5,25.7 2.6,9.1,17.6 7.1,20,32.7 8.1,6.6,52.9 "
    + "14.9,4.7,3.9 6,19.1,25.8 17.8,11.5,1.1 5.5,10.7,41.6 17.8,2.9,9.4 16.8,9.6,7 "
    + "6.1,10.7,37.1 2.1,2.1,47.2 17.2,11.3,10.9 7.6,1.4,46.6 4.9,4.6,29 5.5,11.9,30.2 "
    + "1.4,17.4,22.5 20,11.2,10.8 7.8,10.2,25 5.1,16.6,14.9 15.8,13.2,3.5 3,14.9,15.1 "
    + "0.8,9.2,47.3 17,1.8,10.1 15.6,17.8,5.6 8.5,18.2,29.7 8.3,6.7,50.7 5,13.5,51 "
    + "3.9,3.3,28.5 15.7,12.2,4.5 1.2,16.7,21.8 12.5,20,3.1 6,12.5,28 6.5,0.1,38 5,9.3,58.9"
  ashes = "11.7,16.5,41.3 14.7,14,56.4 15.9,6.2,56.4 13.5,19.6,43.7 12.8,4,23.7 17.5,2.9,18.9 "
    + "19.8,16,34.3 12.6,10.8,34.9 13.8,8.5,24.4 18.2,17.5,53.6 17.3,8,44.7 16,6.9,39.6 "
    + "16.1,12.2,37.1 12,5.2,58.1 16.6,13.1,14.1 14.8,19.8,23.7 11.3,16.4,33.8 12.3,15.4,51.9 "
    + "18.1,11,44 18.5,8.7,28.9 13.8,3.5,24.3 14.2,14,13.6 12.5,7.2,22.8 12.1,8.5,41.2 "
    + "13,0.5,22.6 18,9.8,23.6 12.3,15.2,23.6 13.5,12.1,32.9 12.2,3.5,32.9 15.8,12.8,38.4"
  elms = "14.2,20,12.7 14.8,7.3,12.7 12.9,16.4,12.7 19.9,8.1,12.6 15.1,6,12.7 7.6,6.1,12.7 "
    + "3.1,15.5,12.7 15.5,13.9,12.6 14.7,3.1,12.6 7.4,3.9,12.7 8.8,5.2,12.7 6.4,19.1,12.7 "
    + "7.4,0.5,12.6 10.1,6.7,12.7 8.8,5.5,12.7 1.4,13.6,12.7 2.9,11.6,12.7 1.2,2.9,12.6 "
    + "5.7,8.3,12.6 1.8,6.4,12.7 10.1,0,12.7 0.6,4.4,12.6 16.7,19.9,12.7 5.1,16,12.7 "
    + "14.3,18.6,12.7 7.9,8.9,12.7 19.7,10.2,12.7 18.3,8.8,12.7 17,2.2,12.7 8.5,14.2,12.6 "
    + "7.1,14.9,12.7 11.5,5.2,12.7 2.7,10.7,12.7 8.1,8.8,12.6 13.8,5.3,12.7 15.3,4.3,12.6 "
    + "13.4,5.1,12.7 10.9,6.4,12.7 3.7,19.2,12.7 1.7,10.4,12.6"
  input = "species,x,y,dbh\n" + rows_of("oak", oaks) + rows_of("ash", ashes) + rows_of("elm", elms)
  stdout = """
    93 stems of 3 species in 20 m by 20 m, against 999 shuffles (seed 1).
    Left out: 26 stems with a dbh under 12.7 cm.
    {shuffles_key("2-4", "2")}

    Species  Stems  Marks  Verdict
    oak         34  ++     clusters at 2-4 m (p = 0.001)
    ash         30  ++     clusters at 2-4 m (p = 0.001)
    elm         29         no verdict: fewer than 30 stems

    Pair       Marks  Verdict
    oak & ash  --     avoid each other at 2-4 m (p = 0.001)

    Even with no pattern, up to 1 in 20 species and pairs stand out by luck.
    A species with a strong pattern of its own can make its pairs stand out too.
    To allow for that, give --against independence.

    {chart_legend}

    oak: clusters at 2-4 m (p = 0.001)
         2.0 ┤       +
         1.5 ┤
         1.0 ┤  +  ░░░░░
         0.5 ┤░░░░░░░░░░
         0.0 ┤░░░░░░░░░░
        -0.5 ┤░░░░░░░░░░
             └──┬────┬──
                2    4 m

    ash: clusters at 2-4 m (p = 0.001)
         1.5 ┤       +
         1.0 ┤░░+░░░░░░░
         0.5 ┤░░░░░░░░░░
         0.0 ┤░░░░░░░░░░
        -0.5 ┤░░░░░░░░░░
             └──┬────┬──
                2    4 m

    oak & ash: avoid each other at 2-4 m (p = 0.001)
         0.5 ┤░░░░░░░░░░
         0.0 ┤░░░░░░░░░░
        -0.5 ┤░░░░░░░░░░
        -1.0 ┤
        -1.5 ┤
        -2.0 ┤  -
        -2.5 ┤
        -3.0 ┤
        -3.5 ┤       -
             └──┬────┬──
                2    4 m

    """

  with_tool(() => {
    expect run_command("- --width 20 --height 20 --up-to 4 --step 2 --min-dbh 12.70", input: input)
      == CommandResult { exit_code: 0, stdout }
  })
}

// Returns a census, and one of just its stems that reach 10 cm. Their diameters crowd around that,
// and whole meters make some of them share a place.
fn with_and_without_saplings(stems: Size, seed: Int) -> (Text, Text) {
  var rng = random.new(seed)
  var whole = "species,x,y,dbh\nyew,9,9,10\n", large = "species,x,y\nyew,9,9\n"
  for _ in 0..stems {
    row = "sp{rng.below(1 + rng.below(6))},{rng.between(0, 20)},{rng.between(0, 20)}"
    thousandths = rng.between(9_980, 10_010)
    whole.add("{row},{thousandths / 1000}.{(thousandths % 1000).zero_pad(3)}\n")
    if thousandths >= 9_995 { large.add("{row}\n") }
  }

  (whole, large)
}

test "--min-dbh gives the results of a census that has only the larger stems" (
  stems: u8,
  seed: u32,
  against: Against,
) with scenarios {
  (whole, large) = with_and_without_saplings(stems, seed)
  left_out = whole.lines().size - large.lines().size
  line = "Left out: {left_out.with_noun("stem")} with a dbh under 10 cm."
  options = "--min-stems 4 --shuffles 39 --against {against.name}"
  with_tool(() => {
    expected = run_command("{two_distances} --width 20 {options} --csv expected.csv", input: large)
    stdout = expected.stdout.replace("\nEach mark", "\n{line}\nEach mark")
    expect with_min_dbh("10 {options} --csv k.csv", whole) == CommandResult { exit_code: 0, stdout }
    expect scenarios.read_file("k.csv") == scenarios.read_file("expected.csv")
  })
}

test "--chart doesn't know a species whose stems were all left out" with scenarios {
  with_tool(() => {
    scenarios.write_file(
      "plot.csv",
      "species,x,y,dbh\noak,5,5,20\noak,5,6,20\nyew,2,2,3\nyew,3,3,9.99\n",
    )
    expect run_command("plot.csv {size} --min-dbh 10 --min-stems 2 --chart yew")
      == refusal(2, "--chart: no species is named \"yew\"")
  })
}

test "--min-dbh exits with 1 unless every stem has a dbh, and one is large enough" with scenarios {
  with_tool(() => {
    expect with_min_dbh("50 --csv k.csv") == refusal(1, "no stem has a dbh of at least 50 cm")
    expect with_min_dbh("10 --csv k.csv", "species,x,y,diameter\noak,5,5,20\n")
      == refusal(1, "no column is named dbh, which --min-dbh needs")
    expect with_min_dbh("10 --csv k.csv", ten_stems + "oak,1,1,NA\n")
      == refusal(1, "line 12: dbh is \"NA\", not a number of centimeters")
    expect scenarios.read_file("k.csv") is none
  })
}

test "an unmeasured tree stops the run by its line, but a dbh of 0 is left out" with scenarios {
  command = "plot.csv {size} --up-to 2 --step 1 --min-dbh 10 --csv k.csv"
  stdout = """
    1 stem of 1 species in 10 m by 10 m, against 999 shuffles (seed 1).
    Left out: 2 stems with a dbh under 10 cm.
    {shuffles_key("1-2", "1")}

    Species  Stems  Marks  Verdict
    oak          1         no verdict: fewer than 30 stems

    """

  with_tool(() => {
    scenarios.write_file("k.csv", independence_header + "ash,ash,1,1,1,0,0,,,,,,\n")
    scenarios.write_file("plot.csv", "species,x,y,dbh\noak,1,1,20\noak,2,2,0\noak,3,3,-0.004\n")
    expect run_command(command) == CommandResult { exit_code: 0, stdout }

    scenarios.write_file("plot.csv", "species,x,y,dbh\noak,1,1,20\noak,2,2,-999\n")
    expect run_command(command)
      == refusal(1, "line 3: dbh is -999, but a diameter can't be below 0")
  })
}

test "--min-dbh is above 0 with at most two decimals, and --help describes it" with scenarios {
  with_tool(() => {
    expect with_min_dbh(each("0", "-1")) == refusal(2, "--min-dbh: must be above 0 (see --help)")
    expect with_min_dbh(each("12.705", "0.001", "nan", "big"))
      == refusal(2, "--min-dbh has to be a number with at most 2 decimal places (see --help)")
    expect run_command("--help").stdout.contains("--min-dbh CM     study only stems of at least")
  })
}
