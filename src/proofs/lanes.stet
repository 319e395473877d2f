// Why the vectors' 16-bit coordinates, square roots and wrapping arithmetic give exact rings.
part of tiles

// One stem that a search looks at, from one center.
spec data Visit { center: Int, origin: [i16; 2], slot: Int }

spec fn Run.visits_before(self, end: Int) -> List<Visit> {
  range_list(@start, end).map(slot => Visit { center: @center, origin: @origin, slot })
}

spec fn visits(runs: [Run]) -> List<Visit> { runs.flat_map(run => run.visits_before(run.end)) }

// What a lane works out.
spec fn wrapped_square(places: [i16], slot: Int, origin: [i16; 2]) -> i32 {
  if not (0 <= slot and 2 * slot + 1 < places.size) { return 0 }
  square_of(places[2 * slot] -% origin[0], places[2 * slot + 1] -% origin[1])
}

spec fn square_of(dx: i16, dy: i16) -> i32 {
  opaque
  i32(i32(dx) * i32(dx)) +% i32(i32(dy) * i32(dy))
}

spec fn are_measured(
  all: [Visit],
  places: [i16],
  all_tags: [u16],
  squares: [i32],
  tags: [u16],
) -> Bool {
  all.size <= squares.size and all.size <= tags.size and every at, visit in all {
    0 <= visit.slot < all_tags.size
      and tags[at] == all_tags[visit.slot]
      and squares[at] == wrapped_square(places, visit.slot, visit.origin)
  }
}

// The stem is in the ring of this circle or the next, whose threshold fits in 32 bits.
spec fn is_nearest(square: Int, step: Int, nearest: Int) -> Bool {
  (inner, outer) = (nearest * step, (nearest + 2) * step)
  square < 0
    or ((nearest == 0 or inner * inner < square)
      and square <= outer * outer
      and inner + step < 1 << 16)
}

proof fn root_is_near_enough(square: i32, step: u32, nearest: Int) {
  spec root = F32(square).sqrt()
  spec steps = root.mul_add(1.0 / F32(step), -0.5)

  require 0 <= square, 0 < step <= near_limit, nearest == steps.to_int_clamped(0, 1 << 16)

  claim is_nearest(square, step, nearest)

  prove 0.0 <= root <= 46_342.0
  prove (F64(steps) + 0.5 - F64(root) / F64(step)).abs() <= 0.02
  prove ((F64(steps) + 0.5) * F64(step) - F64(root)).abs() <= 0.02
  prove F64(steps) < F64(nearest) + 1.0
  prove nearest == 0 or F64(nearest) <= F64(steps)
  prove nearest == 0 or F64(nearest * step) + 0.4 <= F64(root)
  prove nearest == 0 or F64(nearest * step) + 0.5 * F64(step) <= 46_343.0
  prove nearest == 0 or 2 * nearest * step + step <= 92_688
  prove F64((nearest + 2) * step) - 0.4 >= F64(root)
  root_is_above(square, nearest * step)
  root_is_below(square, (nearest + 2) * step)
}

proof fn root_is_above(square: i32, length: Int) {
  require 0 <= square, 0 <= length <= 200_000
  claim if F64(length) + 0.4 <= F64(F32(square).sqrt()) { length * length < square }
}

proof fn root_is_below(square: i32, length: Int) {
  require 0 <= square, 0 <= length <= 200_000
  claim if F64(length) - 0.4 >= F64(F32(square).sqrt()) { length * length >= square }
}

// The cell has the tag, and the ring that whole numbers give. Unused lanes may hold anything.
spec fn is_compared(
  square: Int,
  tag: Int,
  step: Int,
  circles: Int,
  stride: Int,
  cell: Int,
) -> Bool {
  opaque
  if square < 0 or not (0 <= tag < stride) { return true }
  cell % stride == tag and every k in 0..circles {
    (cell / stride <= k) == (square <= ((k + 1) * step) * ((k + 1) * step))
  }
}

pub proof fn cell_has_parts(ring: Int, tag: Int, stride: Int) {
  require ring >= 0, 0 <= tag < stride
  claim (ring * stride + tag) / stride == ring, (ring * stride + tag) % stride == tag
}

proof fn ring_is_exact(
  square: Int,
  tag: Int,
  nearest: Int,
  ring: Int,
  step: Int,
  circles: Int,
  stride: Int,
) {
  spec radius = (nearest + 1) * step

  require square >= 0,
    0 <= tag < stride,
    step > 0,
    nearest >= 0,
    circles >= 0,
    is_nearest(square, step, nearest)
  require ring == min(nearest + Int(square > radius * radius), circles)

  claim is_compared(square, tag, step, circles, stride, ring * stride + tag)

  prove every k in 0..circles {
    (ring <= k) == (square <= ((k + 1) * step) * ((k + 1) * step))
  }
}
