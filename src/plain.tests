// The plain version of the counting, written from the spec. It measures every pair of stems, and
// calls none of the program's code.
import ./plot { Plot, Point }

// Returns the stems of one species whose circle is wholly inside the plot.
pub fn centers(plot: Plot, points: [Point], labels: [u32], species: Int, radius: Int) -> List<Int> {
  var found = List<Int>()
  for stem, point in points {
    fits_across = point.x - radius >= 0 and point.x + radius <= plot.width
    fits_along = point.y - radius >= 0 and point.y + radius <= plot.height
    if labels[stem] == species and fits_across and fits_along { found.push(stem) }
  }

  found
}

// Returns how many other stems of one species are within `radius` of each center, in all.
pub fn pairs(points: [Point], labels: [u32], centers: [Int], species: Int, radius: Int) -> Int {
  var total = 0
  for center in centers {
    for stem, point in points {
      (dx, dy) = (point.x - points[center].x, point.y - points[center].y)
      if stem != center and labels[stem] == species and dx * dx + dy * dy <= radius * radius {
        total += 1
      }
    }
  }

  total
}
