// These tests run the real main on a simulated machine. They cover its input and its options, and
// src/command/ has a file of tests for each other subject.
import random
import server/scenarios { CommandResult, run_command }
import ./command/samples { size, three_stems }
import ./command/wording { refusal, shuffles_key }

pub fn with_tool(scene: fn()) {
  scenarios.run(main, autostart: false, files: [("plot.csv", three_stems)], scene)
}

test "the census comes from a file or standard input" with scenarios {
  with_tool(() => {
    expect run_command("plot.csv {size}").stdout.starts_with("3 stems of 2 species in 10 m by 10 m")
    expect run_command("- {size}", input: three_stems) == run_command("plot.csv {size}")
  })
}

test "a spreadsheet's tabs and spaces are read, Oak isn't oak, and the last --seed wins"
    with scenarios {
  input = "\u{feff}Tag\tY\tX\tSpecies\r\n1\t2\t1\t oak \r\n2\t9.004\t40\tOak\r\n"
    + "3\t0\t-0.004\toak\r\n"
  stdout = """
    3 stems of 2 species in 40 m by 9 m, against 999 shuffles (seed 7).
    {shuffles_key("0.1-2.2", "0.1")}

    Species  Stems  0.1 m            2.2 m  Verdict
    oak          2                          no verdict: fewer than 30 stems
    Oak          1                          no verdict: fewer than 30 stems

    """

  with_tool(() => {
    expect run_command("- --width 40 --height 9 --seed 5 --seed 7", input: input)
      == CommandResult { exit_code: 0, stdout }
  })
}

test "a bad census exits with 1" with scenarios {
  with_tool(() => {
    expect run_command("plot.csv --width 10 --height 5.5")
      == refusal(1, "line 3: the stem at x = 5, y = 6 is outside the plot")
    expect run_command("- {size}", input: "species,x,y\noak,1\n").exit_code == 1
    scenarios.write_file("latin1.csv", [u8(0xe9)])
    expect run_command("latin1.csv {size}") == refusal(1, "line 1: the census isn't UTF-8")
  })
}

test "a bad row stops the run by its line, and nothing is saved" with scenarios {
  (rows, message) = each(
    (" ,1,1,\n", "the species is blank"),
    ("oak,1,two,\n", "y is \"two\", not a number of meters"),
    ("oak,-0.01,1,\n", "the stem at x = -0.01, y = 1 is outside the plot"),
    ("oak,1,1,\"\noak,2,2,\"\n", "a \" joins this row to the next, which would lose a stem"),
  )
  with_tool(() => {
    expect run_command("- {size} --csv k.csv", input: "species,x,y,note\noak,5,5,old\n{rows}")
      == refusal(1, "line 3: {message}")
    expect scenarios.read_file("k.csv") is none
  })
}

test "ditto marks for the species stop the run by the first one's line" with scenarios {
  with_tool(() => {
    scenarios.write_file("plot.csv", "species,x,y\noak,1,1\n\",2,2\n\",3,3\n")
    expect run_command("plot.csv {size}")
      == refusal(1, "line 3: a \" joins this row to the next, which would lose a stem")
  })
}

test "a row that isn't UTF-8 stops the run by its line" with scenarios {
  with_tool(() => {
    scenarios.write_file("latin1.csv", concat([three_stems, "h", [u8(0xea)], "tre,2,2\n"]))
    expect run_command("latin1.csv {size}") == refusal(1, "line 5: the census isn't UTF-8")
  })
}

test "whatever byte spoils a row, its line is named" (position: u8, byte: u8) with scenarios {
  var row = copy "hêtre,2.5,2".bytes
  row[Int(position) % row.size] = byte
  with_tool(() => {
    scenarios.write_file("damaged.csv", concat([three_stems, row, "\noak,3,3\n"]))
    result = run_command("damaged.csv {size}")

    // A new line break makes two rows of it.
    lines: List<Int> = if byte == '\n' { [5, 6] } else { [5] }
    expect result.stdout.starts_with("5 stems")
      or (result.exit_code == 1 and lines.any(line => result.stderr.contains("line {line}")))
  })
}

test "a bad command line exits with 2" with scenarios {
  with_tool(() => {
    expect run_command("lost.csv {size}") == refusal(2, "\"lost.csv\": no such file or folder")
    expect run_command("plot.csv --width 10").exit_code == 2
    expect run_command("plot.csv --width 10 --height 0").exit_code == 2
    expect run_command(
      "plot.csv {size} {each("--shuffles 18", "--min-stems 1", "--step 0")}"
    ).exit_code == 2
    expect run_command("plot.csv {size} --up-to 5.01")
      == refusal(2, "no circle of radius 5.01 m fits in the plot. Give a smaller --up-to")
  })
}

test "--against takes only its two values, which --help lists" with scenarios {
  with_tool(() => {
    result = run_command("plot.csv {size} --against {each("scatter", "indep", "Shuffles")}")
    expect result.exit_code == 2 and result.stdout == "" and result.stderr.contains("--against")
    expect run_command("--help").stdout.lines().any(line => {
      ["--against", "shuffles", "independence"].all(word => line.contains(word))
    })
  })
}

// 100 oaks are scattered over the west half of a 100 m square, and 100 ashes over the east half.
fn two_halves(seed: Int) -> Text {
  var rng = random.new(seed), text = "species,x,y\n"
  for _ in 0..100 {
    text.add("oak,{50.0 * rng.float()},{100.0 * rng.float()}\n")
    text.add("ash,{50.0 + 50.0 * rng.float()},{100.0 * rng.float()}\n")
  }

  text
}

const halves = "- --width 100 --height 100 --up-to 10"

test "fewer than 39 shuffles are refused, since they can miss separate species" with scenarios {
  with_tool(() => {
    expect run_command("{halves} --step 10 --shuffles {each(19, 38)}", input: two_halves(1))
      == refusal(2, "--shuffles must be 39 to 1000000000 (see --help)")
    expect run_command("{halves} --step 10 --shuffles 39", input: two_halves(1)).stdout
      .contains("avoid each other at 10 m (p = 0.050)")
    expect run_command("--help").stdout.contains("shuffle the species labels (39 to ")
  })
}

type FewShuffles = Int where 1 <= it <= 80
type Step = Int where 5 <= it <= 10

test "with any shuffles that are accepted, separate species avoid each other" (
  shuffles: FewShuffles,
  step: Step,
  seed: u32,
) with scenarios {
  with_tool(() => {
    result = run_command("{halves} --step {step} --shuffles {shuffles}", input: two_halves(seed))
    if Shuffles.of(shuffles) is none {
      expect result.exit_code == 2
    } else {
      expect result.stdout.contains("avoid each other")
    }
  })
}
