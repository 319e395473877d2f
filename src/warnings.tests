import ./plot { Plot }

fn warnings_for(rows: Str) -> List<Warning> {
  find(census.parse("species,x,y\n{rows}", Plot { width: 2000, height: 1001 }))
}

const corners = "elm,0,0\nelm,20,10\n"

test "every stem counts that has the species and place of another, in whole centimeters" {
  expect warnings_for("{corners}oak,5,5\nash,5,5\noak,5,5.01\noak,5.005,5\n").is_empty()
  expect warnings_for("{corners}oak,5,5\nash,5,5\noak,5,5\n") == [:shared_places(2)]
  expect warnings_for("{corners}oak,5,5\noak,5.004,5\noak,4.995,5\n") == [:shared_places(3)]
  expect warnings_for("{corners}oak,5,5\n".repeat(2)) == [:shared_places(6)]
}
