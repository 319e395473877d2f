// What the counts mean, in the spec's words. The counters' claims are stated in these terms, and
// none of this is ever run.
import ./plot { Point }

// A neighbor exactly on the circle is inside it.
pub spec fn is_near(center: Point, other: Point, radius: Int) -> Bool {
  opaque
  (dx, dy) = (other.x - center.x, other.y - center.y)
  dx * dx + dy * dy <= radius * radius
}
