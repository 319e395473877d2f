// The verdicts against shuffles, and against independence.
import server/scenarios { CommandResult, run_command }
import /src/main { with_tool }
import ./samples { close_up, groves, rows_of, two_groves }
import ./wording { chart_legend, independence_header, independence_key, shuffles_key }

test "two groves cluster and avoid each other, and the yews get no verdict" with scenarios {
  summary = """
    74 stems of 3 species in 20 m by 20 m, against 199 shuffles (seed 4).
    {shuffles_key("1-3", "1")}

    Warning: the stems span only 14 m of the 20 m width. Unmapped ground inflates K.
    Warning: the stems span only 11 m of the 20 m height. Unmapped ground inflates K.

    Species  Stems  Marks  Verdict
    oak         36  +++    clusters at 1-3 m (p = 0.005)
    pine        36  +++    clusters at 1-3 m (p = 0.005)
    yew          2         no verdict: fewer than 30 stems

    Pair        Marks  Verdict
    oak & pine  ---    avoid each other at 1-3 m (p = 0.005)

    Even with no pattern, up to 1 in 20 species and pairs stand out by luck.
    A species with a strong pattern of its own can make its pairs stand out too.
    To allow for that, give --against independence.

    """

  with_tool(() => {
    result = run_command(groves, input: two_groves())
    expect result.exit_code == 0 and result.stderr == ""
    expect result.stdout.cut_text("\nThe charts show").0 == summary
    expect not run_command("{groves} --min-stems 37", input: two_groves()).stdout
      .contains("cluster")
  })
}

fn saved_with(seed: Int) -> Text? {
  command = "- --width 20 --height 20 --step 1 --shuffles 39 --seed {seed} --csv k.csv"
  expect run_command(command, input: two_groves()).exit_code == 0
  scenarios.read_file("k.csv")
}

test "the same seed gives the same bands, and another gives others" with scenarios {
  with_tool(() => {
    expect saved_with(4) == saved_with(4)
    expect saved_with(4) != saved_with(5)
  })
}

// Moves places such as "1,2 3,4" by this many meters.
fn moved(places: Str, dx: F64, dy: F64) -> Text {
  all = places.words().map(place => {
    [x, y] = place.split(',').filter_map(cell => cell.to_float()) else panic("it has x and y")
    "{x + dx},{y + dy}"
  })

  all.join(" ")
}

// Oaks and ashes each grow in threes, far from any others.
fn unrelated_clumps() -> Text {
  oaks = "387.7,497.9 170,649.9 785.5,254.9 148.6,109.9 33.4,658.9 901.1,475.1 97.4,364.6 "
    + "853.5,880.2 591.2,454.3 283.8,174.9 429.8,352.2"
  ashes = "43,427.4 446.2,317.9 271,508.6 475.5,611.1 143,993.6 553.8,636.5 829.9,408.7 "
    + "292.2,406.2 776.9,459.7 147.3,898.2"
  var text = "species,x,y\n"
  for (dx, dy) in [(0.0, 0.0), (0.06, 0.0), (0.0, 0.08)] {
    text.add(rows_of("oak", moved(oaks, dx, dy)) + rows_of("ash", moved(ashes, dx, dy)))
  }

  text
}

test "against shuffles, the default, unrelated clumps seem to avoid each other" with scenarios {
  with_tool(() => {
    result = run_command("{close_up} --against shuffles", input: unrelated_clumps())
    expect result.stdout.contains("oak & ash  --     avoid each other at 0.1-0.2 m (p = 0.001)\n")
    expect result == run_command(close_up, input: unrelated_clumps())
  })
}

test "against independence, species in unrelated clumps have no tie" with scenarios {
  stdout = """
    63 stems of 2 species in 1000 m by 1000 m, against 999 scatters and shifts (seed 1).
    {independence_key("0.1-0.2", "0.1")}

    Species  Stems  Marks  Verdict
    oak         33  ++     clusters at 0.1-0.2 m (p = 0.001)
    ash         30  ++     clusters at 0.1-0.2 m (p = 0.001)

    Pairs that don't stand out: 1 of 1.

    Even with no pattern, up to 1 in 20 species and pairs stand out by luck.

    {chart_legend}

    oak: clusters at 0.1-0.2 m (p = 0.001)
         140 ┤  +    +
         120 ┤
         100 ┤
          80 ┤
          60 ┤
          40 ┤
          20 ┤
           0 ┤░░░░░░░░░░
             └──┬────┬──
                0.1  0.2 m

    ash: clusters at 0.1-0.2 m (p = 0.001)
         140 ┤  +    +
         120 ┤
         100 ┤
          80 ┤
          60 ┤
          40 ┤
          20 ┤
           0 ┤░░░░░░░░░░
             └──┬────┬──
                0.1  0.2 m

    oak & ash: like the shifts
       -0.10 ┤░░o░░
       -0.11 ┤
       -0.12 ┤
       -0.13 ┤
       -0.14 ┤
       -0.15 ┤
       -0.16 ┤
       -0.17 ┤
       -0.18 ┤
       -0.19 ┤
       -0.20 ┤     ░░o░░
             └──┬────┬──
                0.1  0.2 m

    """

  with_tool(() => {
    expect run_command("{close_up} --against independence", input: unrelated_clumps())
      == CommandResult { exit_code: 0, stdout }
  })
}

test "against independence, scattered species that keep company cluster together" with scenarios {
  oaks = "492.9,12.8 479.3,938.7 511.7,833.9 320.6,679.2 695.2,982.2 473.1,707.2 740.5,265.3 "
    + "383.1,500.8 426.4,71.8 133.8,76.8 759,460.4 851.1,876.9 773,562.7 238.6,321.4 "
    + "109.8,677.3 333,723.7 453.6,301.9 583.9,715.2 965.6,526.3 916,326.5 531,166.4 "
    + "101.9,375.9 455.6,954.8 389.9,201.1 543.4,291.8 477.6,753 43,71.1 586,136.3 "
    + "469,536.9 30.7,529.8"
  input = "species,x,y\nyew,500,500\n"
    + rows_of("oak", oaks)
    + rows_of("dogwood", moved(oaks, 0.06, 0.08))
  rows = """
    dogwood,dogwood,0.1,30,30,0,0,0,0,0,within,1,scatter
    dogwood,dogwood,0.2,30,30,0,0,0,0,0,within,1,scatter
    dogwood,oak,0.1,30,30,30,30,33333.332,0,0,above,0.001,shifts
    dogwood,oak,0.2,30,30,30,30,33333.332,0,0,above,0.001,shifts
    dogwood,yew,0.1,30,1,0,0,0,,,,,
    dogwood,yew,0.2,30,1,0,0,0,,,,,
    oak,oak,0.1,30,30,0,0,0,0,0,within,1,scatter
    oak,oak,0.2,30,30,0,0,0,0,0,within,1,scatter
    oak,yew,0.1,30,1,0,0,0,,,,,
    oak,yew,0.2,30,1,0,0,0,,,,,
    yew,yew,0.1,1,1,0,0,,,,,,
    yew,yew,0.2,1,1,0,0,,,,,,

    """

  summary = """
    61 stems of 3 species in 1000 m by 1000 m, against 999 scatters and shifts (seed 1).
    {independence_key("0.1-0.2", "0.1")}

    Species  Stems  Marks  Verdict
    dogwood     30  ..     like random scatter
    oak         30  ..     like random scatter
    yew          1         no verdict: fewer than 30 stems

    Pair           Marks  Verdict
    dogwood & oak  ++     cluster together at 0.1-0.2 m (p = 0.001)

    Even with no pattern, up to 1 in 20 species and pairs stand out by luck.

    """

  with_tool(() => {
    result = run_command("{close_up} --csv k.csv --against independence", input: input)
    expect result.exit_code == 0 and result.stdout.cut_text("\nThe charts show").0 == summary
    expect scenarios.read_file("k.csv") == independence_header + rows
  })
}

const five_oaks = "species,x,y\noak,50,50\noak,50,50\noak,900,200\noak,900.06,200.08\noak,400,950\n"

test "against independence, a lone species gets the usual warnings and cautions" with scenarios {
  stdout = """
    5 stems of 1 species in 1000 m by 1000 m, against 39 scatters and shifts (seed 1).
    {independence_key("0.1-0.2", "0.1")}

    Warning: 2 stems share a place with another of their species, and look like clumps.

    Species  Stems  Marks  Verdict
    oak          5  ++     clusters at 0.1-0.2 m (p = 0.025)

    Even with no pattern, up to 1 in 20 species and pairs stand out by luck.
    A pattern at only a few distances may be missed with under 79 shuffles.

    {chart_legend}

    oak: clusters at 0.1-0.2 m (p = 0.025)
         250 ┤  +    +
         200 ┤
         150 ┤
         100 ┤
          50 ┤
           0 ┤░░░░░░░░░░
             └──┬────┬──
                0.1  0.2 m

    """

  with_tool(() => {
    command = "{close_up} --against independence"
    expect run_command("{command} --min-stems 5 --shuffles 39", input: five_oaks)
      == CommandResult { exit_code: 0, stdout }
    expect run_command(command, input: five_oaks).stdout.ends_with(
      "to say\n\nSpecies  Stems  Marks  Verdict\noak          5         no verdict: fewer than 30 stems\n"
    )
  })
}

test "against independence, species on the edge are judged where there's a center" with scenarios {
  input = "species,x,y\n"
    + rows_of("sumac", "0.1,10 0.1,10.08 500,0.1 700,999.9")
    + rows_of("fern", "0,200 0,400 0,600")
    + rows_of("maple", "474.4,528 251.5,673.4 128.3,481.7 314.6,728.6 990,500")
  rows = """
    maple,maple,0.1,5,5,0,0,0,0,0,within,1,scatter
    maple,maple,0.2,5,5,0,0,0,0,0,within,1,scatter
    maple,sumac,0.1,5,4,0,0,0,0,0,within,1,shifts
    maple,sumac,0.2,5,0,0,0,0,0,0,within,1,shifts
    maple,fern,0.1,5,0,0,0,0,0,0,within,1,shifts
    maple,fern,0.2,5,0,0,0,0,0,0,within,1,shifts
    sumac,sumac,0.1,4,4,2,2,166666.67,0,0,above,0.001,scatter
    sumac,sumac,0.2,0,0,0,0,,,,,,
    sumac,fern,0.1,4,0,0,0,0,0,0,within,1,shifts
    sumac,fern,0.2,0,0,0,0,,,,,,
    fern,fern,0.1,0,0,0,0,,,,,,
    fern,fern,0.2,0,0,0,0,,,,,,

    """

  stdout = """
    12 stems of 3 species in 1000 m by 1000 m, against 999 scatters and shifts (seed 1).
    {independence_key("0.1-0.2", "0.1")}

    Species  Stems  Marks  Verdict
    maple        5  ..     like random scatter
    sumac        4  +?     clusters at 0.1 m (p = 0.001)
    fern         3  ??     no verdict: too few centers away from the edge

    Pair          Marks  Verdict
    sumac & fern  .?     like the shifts
    Pairs that don't stand out: 2 of 3.

    Even with no pattern, up to 1 in 20 species and pairs stand out by luck.

    {chart_legend}

    sumac: clusters at 0.1 m (p = 0.001)
         250 ┤  +
         200 ┤
         150 ┤
         100 ┤
          50 ┤
           0 ┤░░░░░
             └──┬──
                0.1 m

    fern: no verdict: too few centers away from the edge

    sumac & fern: like the shifts
       -0.10 ┤░░o░░
             └──┬──
                0.1 m

    """

  options = "--min-stems 3 --csv k.csv --chart sumac --chart fern --against independence"
  with_tool(() => {
    expect run_command("{close_up} {options}", input: input)
      == CommandResult { exit_code: 0, stdout }
    expect scenarios.read_file("k.csv") == independence_header + rows
  })
}
