// Lays several species' maps on one plot, and measures them just as the real forest is measured.
import ./census { Label }
import ./chance { Stems }
import ./pairs { Layout }
import ./plot { Plot, Point, Radii }
import ./ripley { K, Pair }

// One forest's K at each distance, up to the first where it has no center.
pub type Curve = List<K>

// Returns the curve of each wanted pair of maps.
pub fn curves(plot: Plot, radii: Radii, maps: [Stems], wanted: [Pair]) -> List<Curve> {
  var points = List<Point>(), labels = List<Label>()
  for label, stems in maps {
    points.extend(stems)
    labels.grow_by(stems.size, Label(label))
  }

  counts = pairs.count(Layout.new(plot, points, radii), labels, maps.size)
  wanted.map(pair => {
    stems = (maps[pair.a].size, maps[pair.b].size)
    var curve = Curve()
    curve.reserve(radii.size)
    for k in 0..radii.size {
      curve.push(ripley.k_in(plot, stems, counts, pair, k) else break)
    }

    curve
  })
}
