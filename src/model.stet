// What the counts mean, in the spec's words. The counters' claims are stated in these terms, and
// none of this is ever run.
import ./plot { Point }

// A neighbor exactly on the circle is inside it.
pub spec fn is_near(center: Point, other: Point, radius: Int) -> Bool {
  opaque
  (dx, dy) = (other.x - center.x, other.y - center.y)
  dx * dx + dy * dy <= radius * radius
}

// A stem as a counter sees it, which may be with a number of its own for a label.
pub spec data Tree { point: Point, label: Int }

// How many of the trees have this label, and are in a circle.
pub spec fn in_circle(trees: [Tree], label: Int, center: Point, radius: Int) -> Int {
  trees.count(tree => tree.label == label and is_near(center, tree.point, radius))
}

pub proof fn larger_circles_hold_more(center: Point, other: Point, smaller: Int, larger: Int) {
  require 0 <= smaller <= larger
  claim if is_near(center, other, smaller) { is_near(center, other, larger) }

  unfold is_near(center, other, smaller)
  unfold is_near(center, other, larger)
}
