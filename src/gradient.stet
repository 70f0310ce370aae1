// Blends a byte across a triangle, evenly on the screen. The painter knows no depths, so it can't
// correct for perspective.

import ./packet { Point, doubled_area }

const fraction_bits = 24

// This is more than the rounding of the slopes can add up to, so a level never leaves the range of
// its corners.
const bias = 1 << (fraction_bits - 5)

// Outside the triangle a level may be far out of range. The sums wrap, and come back inside it.
pub type Gradient { at_origin: u32, per_column: u32, per_row: u32 }

pub inline fn Gradient.new(corners: [Point; 3], levels: [u8; 3]) -> Gradient {
  require doubled_area(corners) != 0

  [a, b, c] = corners
  area = doubled_area(corners)
  rise_to_b = (Int(levels[1]) - levels[0]) * (1 << (fraction_bits - 1))
  rise_to_c = (Int(levels[2]) - levels[0]) * (1 << (fraction_bits - 1))

  // These are for half a pixel, which is the way from a corner to a center.
  across = u32.wrap((rise_to_b * (Int(c.y) - a.y) - rise_to_c * (Int(b.y) - a.y)) / area)
  down = u32.wrap((rise_to_c * (Int(b.x) - a.x) - rise_to_b * (Int(c.x) - a.x)) / area)

  at_corner = u32((Int(levels[0]) << fraction_bits) + bias)
  to_origin = across *% u32.wrap(1 - 2 * Int(a.x)) +% down *% u32.wrap(1 - 2 * Int(a.y))
  Gradient { at_origin: at_corner +% to_origin, per_column: across *% 2, per_row: down *% 2 }
}

// Returns the level at the center of pixel (x + lane, y). The lane is separate so that a loop over
// a block's pixels shares the rest of the sum.
pub inline fn Gradient.level(self, x: Int, y: Int, lane: u32) -> u32 {
  claim result == @level_at(x + lane, y)

  // Wrapping at each step gives the same as wrapping once at the end.
  proof {
    product_wraps(@per_column, x)
    product_wraps(@per_row, y)
    product_wraps(@per_column, lane)
    sum_wraps(@at_origin, @per_column * x, @per_row * y, Int(@per_column) * lane)
    unfold @level_at(x + lane, y)
  }

  start = @at_origin +% @per_column *% u32.wrap(x) +% @per_row *% u32.wrap(y)
  (start +% @per_column *% lane) >> fraction_bits
}

pub spec fn Gradient.level_at(self, x: Int, y: Int) -> u32 {
  opaque

  claim result < 256

  wrapped(@at_origin + @per_column * x + @per_row * y) >> fraction_bits
}

spec fn wrapped(number: Int) -> u32 { u32(number.floor_mod(1 << 32)) }

proof fn product_wraps(step: u32, count: Int) {
  claim step *% u32.wrap(count) == wrapped(step * count)
}

proof fn sum_wraps(start: u32, a: Int, b: Int, c: Int) {
  claim start +% wrapped(a) +% wrapped(b) +% wrapped(c) == wrapped(start + a + b + c)
}
