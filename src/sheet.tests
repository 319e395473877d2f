import ./band { Band }
import ./finding { Reading }
import ./plot { Centimeters, Plot }

test "every pair has its counts, and only those that were judged have a band" {
  square = Plot { width: 1000, height: 1000 }
  stand = census.parse("species,x,y\n\"oak, red\",5,5\n\"oak, red\",5,6\n=yew,1,5\n", square)
  reading = Reading { distance: 150, real: 100.0, band: Band { low: 0.0, high: 12.5 } }
  findings = [Finding { pair: Pair { a: 0, b: 0 }, readings: [reading], p_value: 0.025 }]

  var text = List<u8>()
  write(
    stand,
    Layout.new(square, stand.points, [150, 450]),
    :shuffles,
    findings,
    piece => text.extend(piece),
  )
  expect text.utf8_lossy().lines() == [
    "species_a,species_b,distance_m,centers_a,centers_b,b_around_a,a_around_b,k_m2,"
      + "band_low_m2,band_high_m2,side,p_value",
    `"oak, red","oak, red",1.5,2,2,2,2,100,0,12.5,above,0.025`,
    `"oak, red","oak, red",4.5,1,1,1,1,100,,,,`,
    // A name that could run as a formula is marked, and the rest of its row is quoted.
    `"oak, red","'=yew","1.5","2","0","0","0","0","","","",""`,
    `"oak, red","'=yew","4.5","1","0","1","0","100","","","",""`,
    `"'=yew","'=yew","1.5","0","0","0","0","","","","",""`,
    `"'=yew","'=yew","4.5","0","0","0","0","","","","",""`,
  ]
}

// With 32 species or more, the pairs are written in several parts.
type Few = Int where 1 <= it <= 40

test "row_count is how many rows are written below the header" (species: Few, distances: Few) {
  square = Plot { width: 1000, height: 1000 }
  rows = List.filled_by(species, tag => "t{tag},5,5\n".repeat(1 + tag % 3))
  stand = census.parse("species,x,y\n" + rows.join(""), square)
  layout = Layout.new(square, stand.points, List.filled_by(distances, k => Centimeters(k + 1)))

  var lines = 0
  write(stand, layout, each(Against.all), [], piece => {
    lines += piece.count(byte => byte == '\n')
  })

  expect lines == 1 + row_count(species, distances)
}
