// These tests run the real main on a simulated machine. They cover its input and its options, and
// src/command/ has a file of tests for each other subject.
import random
import server/scenarios { CommandResult, run_command }
import ./command/samples { close_up, groves, rows_of, size, three_stems, two_groves }
import ./command/wording {
  chart_legend, independence_header, independence_key, refusal, shuffles_key,
}

pub fn with_tool(scene: fn()) {
  scenarios.run(main, autostart: false, files: [("plot.csv", three_stems)], scene)
}

test "the census comes from a file or standard input" with scenarios {
  with_tool(() => {
    expect run_command("plot.csv {size}").stdout.starts_with("3 stems of 2 species in 10 m by 10 m")
    expect run_command("- {size}", input: three_stems) == run_command("plot.csv {size}")
  })
}

test "a spreadsheet's tabs and spaces are read, Oak isn't oak, and the last --seed wins"
    with scenarios {
  input = "\u{feff}Tag\tY\tX\tSpecies\r\n1\t2\t1\t oak \r\n2\t9.004\t40\tOak\r\n"
    + "3\t0\t-0.004\toak\r\n"
  stdout = """
    3 stems of 2 species in 40 m by 9 m, against 999 shuffles (seed 7).
    {shuffles_key("0.1-2.2", "0.1")}

    Species  Stems  0.1 m            2.2 m  Verdict
    oak          2                          no verdict: fewer than 30 stems
    Oak          1                          no verdict: fewer than 30 stems

    """

  with_tool(() => {
    expect run_command("- --width 40 --height 9 --seed 5 --seed 7", input: input)
      == CommandResult { exit_code: 0, stdout }
  })
}

test "two groves cluster and avoid each other, and the yews get no verdict" with scenarios {
  summary = """
    74 stems of 3 species in 20 m by 20 m, against 199 shuffles (seed 4).
    {shuffles_key("1-3", "1")}

    Warning: the stems span only 14 m of the 20 m width. Unmapped ground inflates K.
    Warning: the stems span only 11 m of the 20 m height. Unmapped ground inflates K.

    Species  Stems  Marks  Verdict
    oak         36  +++    clusters at 1-3 m (p = 0.005)
    pine        36  +++    clusters at 1-3 m (p = 0.005)
    yew          2         no verdict: fewer than 30 stems

    Pair        Marks  Verdict
    oak & pine  ---    avoid each other at 1-3 m (p = 0.005)

    Even with no pattern, up to 1 in 20 species and pairs stand out by luck.
    A species with a strong pattern of its own can make its pairs stand out too.
    To allow for that, give --against independence.

    """

  with_tool(() => {
    result = run_command(groves, input: two_groves())
    expect result.exit_code == 0 and result.stderr == ""
    expect result.stdout.cut_text("\nThe charts show").0 == summary
    expect not run_command("{groves} --min-stems 37", input: two_groves()).stdout
      .contains("cluster")
  })
}

// 100 oaks are scattered over the west half of a 100 m square, and 100 ashes over the east half.
fn two_halves(seed: Int) -> Text {
  var rng = random.new(seed), text = "species,x,y\n"
  for _ in 0..100 {
    text.add("oak,{50.0 * rng.float()},{100.0 * rng.float()}\n")
    text.add("ash,{50.0 + 50.0 * rng.float()},{100.0 * rng.float()}\n")
  }

  text
}

const halves = "- --width 100 --height 100 --up-to 10"

test "fewer than 39 shuffles are refused, since they can miss separate species" with scenarios {
  with_tool(() => {
    expect run_command("{halves} --step 10 --shuffles {each(19, 38)}", input: two_halves(1))
      == refusal(2, "--shuffles must be 39 to 1000000000 (see --help)")
    expect run_command("{halves} --step 10 --shuffles 39", input: two_halves(1)).stdout
      .contains("avoid each other at 10 m (p = 0.050)")
    expect run_command("--help").stdout.contains("shuffle the species labels (39 to ")
  })
}

type FewShuffles = Int where 1 <= it <= 80
type Step = Int where 5 <= it <= 10

test "with any shuffles that are accepted, separate species avoid each other" (
  shuffles: FewShuffles,
  step: Step,
  seed: u32,
) with scenarios {
  with_tool(() => {
    result = run_command("{halves} --step {step} --shuffles {shuffles}", input: two_halves(seed))
    if Shuffles.of(shuffles) is none {
      expect result.exit_code == 2
    } else {
      expect result.stdout.contains("avoid each other")
    }
  })
}

fn saved_with(seed: Int) -> Text? {
  command = "- --width 20 --height 20 --step 1 --shuffles 39 --seed {seed} --csv k.csv"
  expect run_command(command, input: two_groves()).exit_code == 0
  scenarios.read_file("k.csv")
}

test "the same seed gives the same bands, and another gives others" with scenarios {
  with_tool(() => {
    expect saved_with(4) == saved_with(4)
    expect saved_with(4) != saved_with(5)
  })
}

test "a bad census exits with 1" with scenarios {
  with_tool(() => {
    expect run_command("plot.csv --width 10 --height 5.5")
      == refusal(1, "line 3: the stem at x = 5, y = 6 is outside the plot")
    expect run_command("- {size}", input: "species,x,y\noak,1\n").exit_code == 1
    scenarios.write_file("latin1.csv", [u8(0xe9)])
    expect run_command("latin1.csv {size}") == refusal(1, "line 1: the census isn't UTF-8")
  })
}

test "a bad row stops the run by its line, and nothing is saved" with scenarios {
  (rows, message) = each(
    (" ,1,1,\n", "the species is blank"),
    ("oak,1,two,\n", "y is \"two\", not a number of meters"),
    ("oak,-0.01,1,\n", "the stem at x = -0.01, y = 1 is outside the plot"),
    ("oak,1,1,\"\noak,2,2,\"\n", "a \" joins this row to the next, which would lose a stem"),
  )
  with_tool(() => {
    expect run_command("- {size} --csv k.csv", input: "species,x,y,note\noak,5,5,old\n{rows}")
      == refusal(1, "line 3: {message}")
    expect scenarios.read_file("k.csv") is none
  })
}

test "ditto marks for the species stop the run by the first one's line" with scenarios {
  with_tool(() => {
    scenarios.write_file("plot.csv", "species,x,y\noak,1,1\n\",2,2\n\",3,3\n")
    expect run_command("plot.csv {size}")
      == refusal(1, "line 3: a \" joins this row to the next, which would lose a stem")
  })
}

test "a row that isn't UTF-8 stops the run by its line" with scenarios {
  with_tool(() => {
    scenarios.write_file("latin1.csv", concat([three_stems, "h", [u8(0xea)], "tre,2,2\n"]))
    expect run_command("latin1.csv {size}") == refusal(1, "line 5: the census isn't UTF-8")
  })
}

test "whatever byte spoils a row, its line is named" (position: u8, byte: u8) with scenarios {
  var row = copy "hêtre,2.5,2".bytes
  row[Int(position) % row.size] = byte
  with_tool(() => {
    scenarios.write_file("damaged.csv", concat([three_stems, row, "\noak,3,3\n"]))
    result = run_command("damaged.csv {size}")

    // A new line break makes two rows of it.
    lines: List<Int> = if byte == '\n' { [5, 6] } else { [5] }
    expect result.stdout.starts_with("5 stems")
      or (result.exit_code == 1 and lines.any(line => result.stderr.contains("line {line}")))
  })
}

test "a bad command line exits with 2" with scenarios {
  with_tool(() => {
    expect run_command("lost.csv {size}") == refusal(2, "\"lost.csv\": no such file or folder")
    expect run_command("plot.csv --width 10").exit_code == 2
    expect run_command("plot.csv --width 10 --height 0").exit_code == 2
    expect run_command(
      "plot.csv {size} {each("--shuffles 18", "--min-stems 1", "--step 0")}"
    ).exit_code == 2
    expect run_command("plot.csv {size} --up-to 5.01")
      == refusal(2, "no circle of radius 5.01 m fits in the plot. Give a smaller --up-to")
  })
}

// Moves places such as "1,2 3,4" by this many meters.
fn moved(places: Str, dx: F64, dy: F64) -> Text {
  all = places.words().map(place => {
    [x, y] = place.split(',').filter_map(cell => cell.to_float()) else panic("it has x and y")
    "{x + dx},{y + dy}"
  })

  all.join(" ")
}

// Oaks and ashes each grow in threes, far from any others.
fn unrelated_clumps() -> Text {
  oaks = "387.7,497.9 170,649.9 785.5,254.9 148.6,109.9 33.4,658.9 901.1,475.1 97.4,364.6 "
    + "853.5,880.2 591.2,454.3 283.8,174.9 429.8,352.2"
  ashes = "43,427.4 446.2,317.9 271,508.6 475.5,611.1 143,993.6 553.8,636.5 829.9,408.7 "
    + "292.2,406.2 776.9,459.7 147.3,898.2"
  var text = "species,x,y\n"
  for (dx, dy) in [(0.0, 0.0), (0.06, 0.0), (0.0, 0.08)] {
    text.add(rows_of("oak", moved(oaks, dx, dy)) + rows_of("ash", moved(ashes, dx, dy)))
  }

  text
}

test "against independence, species in unrelated clumps have no tie" with scenarios {
  stdout = """
    63 stems of 2 species in 1000 m by 1000 m, against 999 scatters and shifts (seed 1).
    {independence_key("0.1-0.2", "0.1")}

    Species  Stems  Marks  Verdict
    oak         33  ++     clusters at 0.1-0.2 m (p = 0.001)
    ash         30  ++     clusters at 0.1-0.2 m (p = 0.001)

    Pairs that don't stand out: 1 of 1.

    Even with no pattern, up to 1 in 20 species and pairs stand out by luck.

    {chart_legend}

    oak: clusters at 0.1-0.2 m (p = 0.001)
         140 ┤  +    +
         120 ┤
         100 ┤
          80 ┤
          60 ┤
          40 ┤
          20 ┤
           0 ┤░░░░░░░░░░
             └──┬────┬──
                0.1  0.2 m

    ash: clusters at 0.1-0.2 m (p = 0.001)
         140 ┤  +    +
         120 ┤
         100 ┤
          80 ┤
          60 ┤
          40 ┤
          20 ┤
           0 ┤░░░░░░░░░░
             └──┬────┬──
                0.1  0.2 m

    oak & ash: like the shifts
       -0.10 ┤░░o░░
       -0.11 ┤
       -0.12 ┤
       -0.13 ┤
       -0.14 ┤
       -0.15 ┤
       -0.16 ┤
       -0.17 ┤
       -0.18 ┤
       -0.19 ┤
       -0.20 ┤     ░░o░░
             └──┬────┬──
                0.1  0.2 m

    """

  with_tool(() => {
    expect run_command("{close_up} --against independence", input: unrelated_clumps())
      == CommandResult { exit_code: 0, stdout }
  })
}

test "against shuffles, the default, unrelated clumps seem to avoid each other" with scenarios {
  with_tool(() => {
    result = run_command("{close_up} --against shuffles", input: unrelated_clumps())
    expect result.stdout.contains("oak & ash  --     avoid each other at 0.1-0.2 m (p = 0.001)\n")
    expect result == run_command(close_up, input: unrelated_clumps())
  })
}

const five_oaks = "species,x,y\noak,50,50\noak,50,50\noak,900,200\noak,900.06,200.08\noak,400,950\n"

test "against independence, a lone species gets the usual warnings and cautions" with scenarios {
  stdout = """
    5 stems of 1 species in 1000 m by 1000 m, against 39 scatters and shifts (seed 1).
    {independence_key("0.1-0.2", "0.1")}

    Warning: 2 stems share a place with another of their species, and look like clumps.

    Species  Stems  Marks  Verdict
    oak          5  ++     clusters at 0.1-0.2 m (p = 0.025)

    Even with no pattern, up to 1 in 20 species and pairs stand out by luck.
    A pattern at only a few distances may be missed with under 79 shuffles.

    {chart_legend}

    oak: clusters at 0.1-0.2 m (p = 0.025)
         250 ┤  +    +
         200 ┤
         150 ┤
         100 ┤
          50 ┤
           0 ┤░░░░░░░░░░
             └──┬────┬──
                0.1  0.2 m

    """

  with_tool(() => {
    command = "{close_up} --against independence"
    expect run_command("{command} --min-stems 5 --shuffles 39", input: five_oaks)
      == CommandResult { exit_code: 0, stdout }
    expect run_command(command, input: five_oaks).stdout.ends_with(
      "to say\n\nSpecies  Stems  Marks  Verdict\noak          5         no verdict: fewer than 30 stems\n"
    )
  })
}

test "--against takes only its two values, which --help lists" with scenarios {
  with_tool(() => {
    result = run_command("plot.csv {size} --against {each("scatter", "indep", "Shuffles")}")
    expect result.exit_code == 2 and result.stdout == "" and result.stderr.contains("--against")
    expect run_command("--help").stdout.lines().any(line => {
      ["--against", "shuffles", "independence"].all(word => line.contains(word))
    })
  })
}

test "against independence, scattered species that keep company cluster together" with scenarios {
  oaks = "492.9,12.8 479.3,938.7 511.7,833.9 320.6,679.2 695.2,982.2 473.1,707.2 740.5,265.3 "
    + "383.1,500.8 426.4,71.8 133.8,76.8 759,460.4 851.1,876.9 773,562.7 238.6,321.4 "
    + "109.8,677.3 333,723.7 453.6,301.9 583.9,715.2 965.6,526.3 916,326.5 531,166.4 "
    + "101.9,375.9 455.6,954.8 389.9,201.1 543.4,291.8 477.6,753 43,71.1 586,136.3 "
    + "469,536.9 30.7,529.8"
  input = "species,x,y\nyew,500,500\n"
    + rows_of("oak", oaks)
    + rows_of("dogwood", moved(oaks, 0.06, 0.08))
  rows = """
    dogwood,dogwood,0.1,30,30,0,0,0,0,0,within,1,scatter
    dogwood,dogwood,0.2,30,30,0,0,0,0,0,within,1,scatter
    dogwood,oak,0.1,30,30,30,30,33333.332,0,0,above,0.001,shifts
    dogwood,oak,0.2,30,30,30,30,33333.332,0,0,above,0.001,shifts
    dogwood,yew,0.1,30,1,0,0,0,,,,,
    dogwood,yew,0.2,30,1,0,0,0,,,,,
    oak,oak,0.1,30,30,0,0,0,0,0,within,1,scatter
    oak,oak,0.2,30,30,0,0,0,0,0,within,1,scatter
    oak,yew,0.1,30,1,0,0,0,,,,,
    oak,yew,0.2,30,1,0,0,0,,,,,
    yew,yew,0.1,1,1,0,0,,,,,,
    yew,yew,0.2,1,1,0,0,,,,,,

    """

  summary = """
    61 stems of 3 species in 1000 m by 1000 m, against 999 scatters and shifts (seed 1).
    {independence_key("0.1-0.2", "0.1")}

    Species  Stems  Marks  Verdict
    dogwood     30  ..     like random scatter
    oak         30  ..     like random scatter
    yew          1         no verdict: fewer than 30 stems

    Pair           Marks  Verdict
    dogwood & oak  ++     cluster together at 0.1-0.2 m (p = 0.001)

    Even with no pattern, up to 1 in 20 species and pairs stand out by luck.

    """

  with_tool(() => {
    result = run_command("{close_up} --csv k.csv --against independence", input: input)
    expect result.exit_code == 0 and result.stdout.cut_text("\nThe charts show").0 == summary
    expect scenarios.read_file("k.csv") == independence_header + rows
  })
}

test "against independence, species on the edge are judged where there's a center" with scenarios {
  input = "species,x,y\n"
    + rows_of("sumac", "0.1,10 0.1,10.08 500,0.1 700,999.9")
    + rows_of("fern", "0,200 0,400 0,600")
    + rows_of("maple", "474.4,528 251.5,673.4 128.3,481.7 314.6,728.6 990,500")
  rows = """
    maple,maple,0.1,5,5,0,0,0,0,0,within,1,scatter
    maple,maple,0.2,5,5,0,0,0,0,0,within,1,scatter
    maple,sumac,0.1,5,4,0,0,0,0,0,within,1,shifts
    maple,sumac,0.2,5,0,0,0,0,0,0,within,1,shifts
    maple,fern,0.1,5,0,0,0,0,0,0,within,1,shifts
    maple,fern,0.2,5,0,0,0,0,0,0,within,1,shifts
    sumac,sumac,0.1,4,4,2,2,166666.67,0,0,above,0.001,scatter
    sumac,sumac,0.2,0,0,0,0,,,,,,
    sumac,fern,0.1,4,0,0,0,0,0,0,within,1,shifts
    sumac,fern,0.2,0,0,0,0,,,,,,
    fern,fern,0.1,0,0,0,0,,,,,,
    fern,fern,0.2,0,0,0,0,,,,,,

    """

  stdout = """
    12 stems of 3 species in 1000 m by 1000 m, against 999 scatters and shifts (seed 1).
    {independence_key("0.1-0.2", "0.1")}

    Species  Stems  Marks  Verdict
    maple        5  ..     like random scatter
    sumac        4  +?     clusters at 0.1 m (p = 0.001)
    fern         3  ??     no verdict: too few centers away from the edge

    Pair          Marks  Verdict
    sumac & fern  .?     like the shifts
    Pairs that don't stand out: 2 of 3.

    Even with no pattern, up to 1 in 20 species and pairs stand out by luck.

    {chart_legend}

    sumac: clusters at 0.1 m (p = 0.001)
         250 ┤  +
         200 ┤
         150 ┤
         100 ┤
          50 ┤
           0 ┤░░░░░
             └──┬──
                0.1 m

    fern: no verdict: too few centers away from the edge

    sumac & fern: like the shifts
       -0.10 ┤░░o░░
             └──┬──
                0.1 m

    """

  options = "--min-stems 3 --csv k.csv --chart sumac --chart fern --against independence"
  with_tool(() => {
    expect run_command("{close_up} {options}", input: input)
      == CommandResult { exit_code: 0, stdout }
    expect scenarios.read_file("k.csv") == independence_header + rows
  })
}
