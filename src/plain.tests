// The plain version of the counting, written from the spec. It measures every pair of stems, and
// calls none of the program's code.
import ./plot { Centimeters, Plot, Point }

// Returns the stems of one species whose circle is wholly inside the plot.
pub fn centers(plot: Plot, points: [Point], labels: [u32], species: Int, radius: Int) -> List<Int> {
  var found = List<Int>()
  for stem, point in points {
    fits_across = point.x - radius >= 0 and point.x + radius <= plot.width
    fits_along = point.y - radius >= 0 and point.y + radius <= plot.height
    if labels[stem] == species and fits_across and fits_along { found.push(stem) }
  }

  found
}

// Returns how many other stems of one species are within `radius` of each center, in all.
pub fn pairs(points: [Point], labels: [u32], centers: [Int], species: Int, radius: Int) -> Int {
  var total = 0
  for center in centers {
    for stem, point in points {
      (dx, dy) = (point.x - points[center].x, point.y - points[center].y)
      if stem != center and labels[stem] == species and dx * dx + dy * dy <= radius * radius {
        total += 1
      }
    }
  }

  total
}

// Returns K at each distance that has a center, for one species' map or for two.
pub fn curve(plot: Plot, maps: [List<Point>], radii: [Centimeters]) -> List<F32> {
  points = maps.flatten()
  labels = List.filled_by(points.size, stem => u32(stem >= maps[0].size))
  radii.filter_map(radius => {
    var found = 0, possible = 0
    for species in 0..maps.size {
      (own, other) = (centers(plot, points, labels, species, radius), maps.size - 1 - species)
      found += pairs(points, labels, own, other, radius)
      possible += own.size * (maps[other].size - Int(other == species))
    }

    area = F64(plot.width * plot.height) / 10_000.0
    if possible == 0 { none } else { F32(F64(found) / F64(possible) * area) }
  })
}
