// The report's warnings, of shared places, unmapped ground and coarse mapping.
import server/scenarios { CommandResult, run_command }
import /src/main { with_tool }
import ./samples { rows_of, two_distances }
import ./wording { chart_legend, independence_key, shuffles_key }

test "a census that's pasted in twice is judged as it is, with a warning" with scenarios {
  oaks = "3.4,14.5 19.5,1.6 6.5,3.0 12.6,19.4 11.5,12.0 16.6,9.7 5.3,2.4 12.4,0.7 "
    + "9.9,11.0 15.5,19.5 19.6,0.0 17.8,11.4 6.8,18.4 5.8,15.1 2.6,8.1"
  ashes = "0.7,0.5 0.6,16.6 13.8,0.2 9.7,17.5 5.5,10.8 18.5,0.7 13.5,5.6 19.5,11.2 "
    + "12.6,14.1 5.9,8.8 5.9,17.3 5.6,19.4"
  input = "species,x,y\n" + (rows_of("oak", oaks) + rows_of("ash", ashes)).repeat(2)
  stdout = """
    54 stems of 2 species in 20 m by 20 m, against 999 shuffles (seed 1).
    {shuffles_key("1-2", "1")}

    Warning: 54 stems share a place with another of their species, and look like clumps.

    Species  Stems  Marks  Verdict
    oak         30  ++     clusters at 1-2 m (p = 0.001)
    ash         24         no verdict: fewer than 30 stems

    Even with no pattern, up to 1 in 20 species and pairs stand out by luck.
    A species with a strong pattern of its own can make its pairs stand out too.
    To allow for that, give --against independence.

    {chart_legend}

    oak: clusters at 1-2 m (p = 0.001)
         1.0 ┤  +
         0.8 ┤░░░░░  +
         0.6 ┤░░░░░░░░░░
         0.4 ┤░░░░░░░░░░
         0.2 ┤░░░░░░░░░░
         0.0 ┤░░░░░░░░░░
        -0.2 ┤     ░░░░░
        -0.4 ┤     ░░░░░
        -0.6 ┤     ░░░░░
             └──┬────┬──
                1    2 m

    """

  with_tool(() => {
    expect run_command("{two_distances} --width 20", input: input)
      == CommandResult { exit_code: 0, stdout }
  })
}

test "a rare species' stems count toward the span that's warned of" with scenarios {
  rows = rows_of("oak", "5,5 6,5 10,10 12,9") + rows_of("yew", "2,2 17,16.99 10,10")
  expected = """
    centers to say

    Warning: the stems span only 14.99 m of the 20 m height. Unmapped ground inflates K.

    Species  Stems  Marks  Verdict
    oak          4  ..     like the shuffles
    yew          3         no verdict: fewer than 4 stems

    """

  with_tool(() => {
    result = run_command("{two_distances} --width 20 --min-stems 4", input: "species,x,y\n{rows}")
    expect result.exit_code == 0 and result.stdout.contains(expected)
  })
}

test "map coordinates are judged as they are, with the warnings" with scenarios {
  input =
    "species,x,y\n" + rows_of("oak", "731010,4713010 731011,4713010 731390,4713390 731200,4713100")
  stdout = """
    4 stems of 1 species in 731400 m by 4713400 m, against 999 shuffles (seed 1).
    {shuffles_key("1-2", "1")}

    Warning: the stems span only 380 m of the 731400 m width. Unmapped ground inflates K.
    Warning: the stems span only 380 m of the 4713400 m height. Unmapped ground inflates K.

    Species  Stems  Marks  Verdict
    oak          4  ..     like the shuffles

    With only one species, a shuffle changes nothing.

    {chart_legend}

    oak: like the shuffles
    427654.5 ┤░░o░░
    427654.4 ┤
    427654.3 ┤
    427654.2 ┤
    427654.1 ┤
    427654.0 ┤
    427653.9 ┤
    427653.8 ┤
    427653.7 ┤
    427653.6 ┤
    427653.5 ┤     ░░o░░
             └──┬────┬──
                1    2 m

    """

  command = "- --width 731400 --height 4713400 --up-to 2 --step 1 --min-stems 4"
  with_tool(() => {
    expect run_command(command, input: input) == CommandResult { exit_code: 0, stdout }
  })
}

test "the warnings stand together, in order, above the table of species" with scenarios {
  rows = rows_of("oak", "5,5 5.004,5 4.995,5 5.005,5") + "yew,12.5,8\nyew,12.5,8\nash,3,3\n"
  expected = """
    centers to say

    Warning: 5 stems share a place with another of their species, and look like clumps.
    Warning: the stems span only 9.5 m of the 1000 m width. Unmapped ground inflates K.
    Warning: the stems span only 5 m of the 20 m height. Unmapped ground inflates K.

    Species  Stems  Marks  Verdict
    oak          4  ++     clusters at 1-2 m (p = 0.027)
    yew          2         no verdict: fewer than 4 stems
    ash          1         no verdict: fewer than 4 stems

    """

  with_tool(() => {
    result = run_command("{two_distances} --width 1000 --min-stems 4", input: "species,x,y\n{rows}")
    expect result.exit_code == 0 and result.stdout.contains(expected)
  })
}

test "there's no warning unless some species has enough stems for a verdict" with scenarios {
  command = "- --width 100 --height 100 --up-to 2 --step 1"
  input = "species,x,y\noak,5,5\noak,5,5\nash,6,6\n"
  stdout = """
    3 stems of 2 species in 100 m by 100 m, against 999 shuffles (seed 1).
    {shuffles_key("1-2", "1")}

    Species  Stems  Marks  Verdict
    oak          2         no verdict: fewer than 30 stems
    ash          1         no verdict: fewer than 30 stems

    """

  with_tool(() => {
    expect run_command(command, input: input) == CommandResult { exit_code: 0, stdout }
    expect run_command("{command} --min-stems 2", input: input).stdout.contains("Warning: 2 stems")

    // It's enough to have the stems, even with no centers and no other species.
    expect run_command("{command} --min-stems 2", input: "species,x,y\noak,0,0\noak,0,0\n").stdout
      .contains("Warning: 2 stems")
  })
}

const coarse = "- --width 10000 --height 10000 --up-to 2 --step 1 --min-stems 4"

test "against independence, coarse mapping gets the last warning" with scenarios {
  input = "species,x,y,dbh\n"
    + rows_of("oak", "1000,500,20 1000.75,500,20 6000,9000.5,20 3000,4000,20 2000.01,2000,3")
  stdout = """
    4 stems of 1 species in 10000 m by 10000 m, against 999 scatters and shifts (seed 1).
    Left out: 1 stem with a dbh under 10 cm.
    {independence_key("1-2", "1")}

    Warning: the stems span only 5000 m of the 10000 m width. Unmapped ground inflates K.
    Warning: every x and y is a multiple of 0.25 m. Coarse mapping can look like a pattern.

    Species  Stems  Marks  Verdict
    oak          4  ++     clusters at 1-2 m (p = 0.001)

    Even with no pattern, up to 1 in 20 species and pairs stand out by luck.

    {chart_legend}

    oak: clusters at 1-2 m (p = 0.001)
        2500 ┤  +    +
        2000 ┤
        1500 ┤
        1000 ┤
         500 ┤
           0 ┤░░░░░░░░░░
             └──┬────┬──
                1    2 m

    """

  with_tool(() => {
    expect run_command("{coarse} --against independence --min-dbh 10", input: input)
      == CommandResult { exit_code: 0, stdout }
  })
}

test "one finely mapped stem of a rare species hides the warning of coarse mapping" with scenarios {
  input = "species,x,y\nyew,5000,5000.2\n" + rows_of("oak", "1000,500 1001,500 9000,9000 3000,4000")
  with_tool(() => {
    result = run_command("{coarse} --against independence", input: input)
    expect result.exit_code == 0 and result.stdout.contains("centers to say\n\nSpecies")
  })
}

type Grain = Int where 0 <= it <= 12
type ShortStep = Int where 1 <= it <= 50

test "mapping is called coarse just if its grain is over 1 cm and at least a quarter of the step" (
  grain: Grain,
  places: [(Grain, Grain); 3],
  step: ShortStep,
) with scenarios {
  var input = "species,x,y\n", coordinates = List<Int>()
  for stem, (x, y) in places {
    species = if stem == 0 { "yew" } else { "oak" }
    input.add("{species},{F64(x * grain) / 100.0},{F64(y * grain) / 100.0}\n")
    coordinates.extend([x * grain, y * grain])
  }

  var greatest = 0
  for length in 1..=coordinates.sum() {
    if coordinates.all(each => each % length == 0) { greatest = length }
  }

  line = "Warning: every x and y is a multiple of {F64(greatest) / 100.0} m. "
    + "Coarse mapping can look like a pattern."
  command = "- --width 2 --height 2 --step {F64(step) / 100.0} --shuffles 39"
  with_tool(() => {
    report = run_command("{command} --min-stems 2 --against independence", input: input).stdout
    last = if greatest > 1 and 4 * greatest >= step { line } else { "Unmapped ground inflates K." }
    expect report.contains("{last}\n\nSpecies")
    for options in ["--min-stems 2", "--min-stems 3 --against independence"] {
      result = run_command("{command} {options}", input: input)
      expect result.exit_code == 0 and not result.stdout.contains("Coarse")
    }
  })
}
