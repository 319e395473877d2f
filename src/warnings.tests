import ./plot { Plot }

fn warnings_for(rows: Str) -> List<Warning> {
  find(census.parse("species,x,y\n{rows}", Plot { width: 2000, height: 1001 }), :shuffles, 100)
}

const corners = "elm,0,0\nelm,20,10\n"

test "every stem counts that has the species and place of another, in whole centimeters" {
  expect warnings_for("{corners}oak,5,5\nash,5,5\noak,5,5.01\noak,5.005,5\n").is_empty()
  expect warnings_for("{corners}oak,5,5\nash,5,5\noak,5,5\n") == [:shared_places(2)]
  expect warnings_for("{corners}oak,5,5\noak,5.004,5\noak,4.995,5\n") == [:shared_places(3)]
  expect warnings_for("{corners}oak,5,5\n".repeat(2)) == [:shared_places(6)]
}

test "a span of exactly three quarters is enough, and the limit isn't rounded" {
  expect warnings_for("oak,2,1\nyew,17,8.51\n").is_empty()
  expect warnings_for("oak,2,1\nyew,16.99,8.51\n") == [:unmapped(:width, 1499, 2000)]
  expect warnings_for("oak,2,1\nyew,17,8.5\n") == [:unmapped(:height, 750, 1001)]
}

test "the span is between the stems, wherever they are in the plot" {
  expect warnings_for("oak,19,9.5\nash,19.5,10\nyew,19.6,9\noak,20,9.5\n")
    == [:unmapped(:width, 100, 2000), :unmapped(:height, 100, 1001)]
  expect warnings_for("oak,20,10\n") == [:unmapped(:width, 0, 2000), :unmapped(:height, 0, 1001)]
}

test "a grain of exactly a quarter of the step is coarse, but one of 1 cm or none never is" {
  points = [Point { x: 75, y: 0 }, Point { x: 150, y: 50 }]
  expect coarse(points, 100) == :coarse(25)
  expect coarse(points, 101) is none
  expect coarse([Point { x: 2, y: 3 }], 1) is none
  expect coarse([Point { x: 0, y: 0 }], 1) is none
}
