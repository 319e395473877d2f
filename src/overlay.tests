import random
import ./plain
import ./stands { Stand }

test "circles don't wrap, and a curve stops where its centers do" {
  square = Plot { width: 1000, height: 1000 }
  oaks: Stems = [Point { x: 100, y: 500 }, Point { x: 100, y: 600 }]
  pines: Stems = [Point { x: 1000, y: 500 }, Point { x: 0, y: 500 }]
  wanted = [Pair { a: 0, b: 0 }, Pair { a: 0, b: 1 }, Pair { a: 1, b: 1 }]
  expect curves(square, [100, 200], [oaks, pines], wanted) == [[100.0], [25.0], []]
}

test "each pair of maps has the plain version's curve, whatever else is on the plot" (
  stand: Stand,
  seed: u32,
) {
  var rng = random.new(seed), maps = List.filled(3, Stems())
  layout = stand.layout(edit rng)
  for point in layout.points { maps[rng.below(3)].push(point) }
  maps.retain(stems => not stems.is_empty())

  pair = Pair { a: rng.below(maps.size), b: rng.below(maps.size) }
  own: List<Stems> = if pair.a == pair.b { [maps[pair.a]] } else { [maps[pair.a], maps[pair.b]] }
  expect curves(layout.plot, layout.radii, maps, [pair])[0].map(k => F32(k))
    == plain.curve(layout.plot, own, layout.radii)
}
