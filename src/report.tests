import ./band { Band }
import ./finding { Reading }
import ./plot { Plot }
import ./ripley { K }

// Makes a finding from its marks, which are half a meter apart.
fn finding_of(a: Size, b: Size, strip: Str, p_value: F64 = 0.01) -> Finding {
  readings = List.filled_by(strip.size, k => {
    real: K = match strip[k] {
      '-' => 0.0
      '+' => 3.0
      else => 1.5
    }

    Reading { distance: 50 * (k + 1), real, band: Band { low: 1.0, high: 2.0 } }
  })

  Finding { pair: Pair { a, b }, readings, p_value }
}

test "a verdict names each run of distances" {
  expect verdict(finding_of(0, 0, "+++.+."), :shuffles) == "clusters at 0.5-1.5, 2.5 m (p = 0.010)"
  expect verdict(finding_of(0, 0, "-.++"), :shuffles)
    == "avoids itself at 0.5 m; clusters at 1.5-2 m (p = 0.010)"
  expect verdict(finding_of(0, 1, ".--", 0.0001), :shuffles)
    == "avoid each other at 1-1.5 m (p < 0.001)"
  expect verdict(finding_of(0, 1, "+", 0.001), :shuffles) == "cluster together at 0.5 m (p = 0.001)"
  expect verdict(finding_of(0, 0, "..."), :shuffles) == "like the shuffles"
  expect verdict(finding_of(0, 0, ""), :shuffles)
    == "no verdict: too few centers away from the edge"
  expect verdict(finding_of(0, 0, "..."), :independence) == "like random scatter"
  expect verdict(finding_of(0, 1, "..."), :independence) == "like the shifts"
}

fn census_of(species: [(Str, Size)]) -> Census {
  rows = species.map(((name, stems)) => "{name},0,0\n".repeat(stems))
  census.parse("species,x,y\n" + rows.join(""), Plot { width: 2000, height: 1250 })
}

const settings = Settings { other_forests: 99, seed: 7, min_stems: 30 }

test "the summary lists every species, and the pairs that stand out" {
  stand = census_of([("oak", 1200), ("hêtre", 50), ("ash", 30), ("yew\u{1b}", 29)])
  findings = [
    finding_of(0, 0, "++........"),
    finding_of(0, 1, "...---...."),
    finding_of(0, 2, ".........."),
    finding_of(1, 1, "......"),
    finding_of(1, 2, ""),
    finding_of(2, 2, ""),
  ]

  expect summary(stand, List.filled_by(10, k => Centimeters(50 * (k + 1))), settings, findings)
    == """
      1,309 stems of 4 species in 20 m by 12.5 m, against 99 shuffles (seed 7).
      Each mark is a distance, 0.5-5 m in steps of 0.5 m. Within it there are:
        +  more neighbors than in the shuffles   .  about as many
        -  fewer neighbors                       ?  too few centers to say

      Warning: 1,309 stems share a place with another of their species, and look like clumps.
      Warning: the stems span only 0 m of the 20 m width. Unmapped ground inflates K.
      Warning: the stems span only 0 m of the 12.5 m height. Unmapped ground inflates K.

      Species  Stems  0.5 m  5 m  Verdict
      oak      1,200  ++........  clusters at 0.5-1 m (p = 0.010)
      hêtre       50  ......????  like the shuffles
      ash         30  ??????????  no verdict: too few centers away from the edge
      yew\u{fffd}        29              no verdict: fewer than 30 stems

      Pair         0.5 m  5 m  Verdict
      oak & hêtre  ...---....  avoid each other at 2-3 m (p = 0.010)
      hêtre & ash  ??????????  no verdict: too few centers away from the edge
      Pairs that don't stand out: 1 of 3.

      Even with no pattern, up to 1 in 20 species and pairs stand out by luck.
      A species with a strong pattern of its own can make its pairs stand out too.
      To allow for that, give --against independence.
      A pattern at only a few distances may be missed with under 399 shuffles.

      """
}

test "a plot of one species is told that shuffles can't help" {
  text = summary(census_of([("oak", 40)]), [50], settings, [finding_of(0, 0, ".")])
  expect text.ends_with("like the shuffles\n\nWith only one species, a shuffle changes nothing.\n")
}

type Judged = Int where 0 <= it <= 3

test "a pair is only counted if it's within its band at every distance, and any other is listed" (
  drawn: [(Judged, Side); 3],
  against: Against,
) {
  stand = census_of([("a", 1), ("b", 1), ("c", 1)])
  var findings = List<Finding>(), expected = List<Text>()
  for at, (a, b) in [(0, 1), (0, 2), (1, 2)] {
    (judged, side) = drawn[at]
    strip = Text(".{mark(side)}.".first_bytes(judged))
    finding = finding_of(a, b, strip)
    findings.push(finding)
    if strip != "..." {
      expected.push(
        "{title(stand, finding.pair)}  {strip.pad_end(3, '?')}    {verdict(finding, against)}"
      )
    }
  }

  unlisted = 3 - expected.size
  if unlisted < 3 { expected.insert(0, "Pair   Marks  Verdict") }
  if unlisted > 0 {
    expected.push("Pairs that don't stand out: {unlisted} of 3.")
  }

  expect pair_table(stand, [50, 100, 150], against, findings) == expected.join("\n") + "\n"
}
