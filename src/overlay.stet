// Lays several species' maps on one plot, and measures them just as the real forest is measured.
import ./census { Label }
import ./chance { Stems }
import ./model { Forest, Maps, Tree, map_of }
import ./pairs { Counts, Layout, numbers }
import ./plot { Centimeters, Plot, Point, Radii }
import ./ripley { K, Pair }

// One forest's K at each distance, up to the first where it has no center.
pub type Curve = List<K>

pub spec fn is_curve(maps: Maps, radii: [Centimeters], curve: [K]) -> Bool {
  curve.size <= radii.size
    and (every k, value in curve { maps.has_k(radii[k], value) })
    and (curve.size == radii.size or maps.possible(radii[curve.size]) == 0)
}

pub spec fn own_maps(plot: Plot, maps: [Stems], pair: Pair) -> Maps {
  Maps {
    plot,
    a: maps.get(pair.a) else [],
    b: maps.get(pair.b) else [],
    is_one_species: pair.a == pair.b,
  }
}

// Returns the curve of each wanted pair of maps.
pub fn curves(plot: Plot, radii: Radii, maps: [Stems], wanted: [Pair]) -> List<Curve> {
  proved require every stems in maps { plot.holds_all(stems) }

  // Each is what measuring every pair of stems would give, if those maps were alone on the plot.
  claim result.size == wanted.size
  claim every at, pair in wanted { is_curve(own_maps(plot, maps, pair), radii, result[at]) }

  var points = List<Point>(), labels = List<Label>()
  spec var trees: List<Tree> = []
  for label, stems in maps {
    invariant plot.holds_all(points), points.size == trees.size, labels.size == trees.size
    invariant every at, tree in trees { tree.point == points[at] and tree.label == labels[at] }
    invariant every each, own in maps {
      map_of(trees, each) == if each < label { own } else { [] }
    }

    points.extend(stems)
    labels.grow_by(stems.size, Label(label))
    spec trees = trees + stems.map(point => Tree { point, label })
  }

  layout = Layout.new(plot, points, radii)
  counts = pairs.count(layout, labels, maps.size)
  forest: ProofOnly<Forest> = proof_only(layout.forest(numbers(labels)))
  prove forest.trees == trees
  wanted.map(pair => curve_of(plot, radii, maps, counts, pair, forest))
}

fn curve_of(
  plot: Plot,
  radii: Radii,
  maps: [Stems],
  counts: Counts,
  pair: Pair,
  forest: ProofOnly<Forest>,
) -> Curve {
  proved require forest.plot == plot,
    every label, own in maps { map_of(forest.trees, label) == own }
  proved require every k, radius in radii {
    every a in 0..maps.size {
      counts.centers_at(a, k) == forest.centers(a, radius)
        and every b in 0..maps.size { counts.pairs_at(a, b, k) == forest.pairs(a, b, radius) }
    }
  }

  claim is_curve(own_maps(plot, maps, pair), radii, result)

  stems = (maps[pair.a].size, maps[pair.b].size)
  spec own = forest.maps(pair.a, pair.b)
  prove own == own_maps(plot, maps, pair)
  var curve = Curve()
  curve.reserve(radii.size)
  for k, radius in radii {
    invariant curve.size == k and every at, value in curve { own.has_k(radii[at], value) }

    proof model.maps_have_the_counts(forest, pair.a, pair.b, radius)
    value = ripley.k_in(plot, stems, counts, pair, k) else {
      prove own.possible(radius) == 0 by { unfold forest.possible(pair.a, pair.b, radius) }
      break
    }

    prove forest.has_k(pair.a, pair.b, radius, value)
    curve.push(value)
  }

  curve
}
