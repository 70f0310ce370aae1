// Finds the column or the row of the texel under each pixel of a triangle. Like a Gradient, it runs
// evenly on the screen, but it's exact, since a small part of a texel can be many pixels wide.

import ./coverage { covered_is_inside, covers, side_of }
import ./packet { Coordinates, Point, doubled_area, subtexels }

part proofs/texture_axis

const fraction_bits = 56
const one_subtexel = (1 << fraction_bits) / subtexels

// Outside the triangle a coordinate may be out of range. The sums wrap, and come back inside it.
pub type TextureAxis { at_origin: u64, per_column: u64, per_row: u64, last: u8 }

pub inline fn TextureAxis.new(corners: [Point; 3], coordinates: Coordinates) -> TextureAxis {
  require doubled_area(corners) != 0

  ([a, b, c], [at_a, at_b, at_c]) = (corners, coordinates.corners)
  (rise_to_b, rise_to_c) = (Int(at_b) - at_a, Int(at_c) - at_a)

  // Over this run, these are the rises for half a pixel, which is the way from a corner to a
  // center.
  run = 2 * doubled_area(corners)
  across = rise_to_b * (Int(c.y) - a.y) - rise_to_c * (Int(b.y) - a.y)
  down = rise_to_c * (Int(b.x) - a.x) - rise_to_b * (Int(c.x) - a.x)

  to_origin = across * (1 - 2 * Int(a.x)) + down * (1 - 2 * Int(a.y))
  TextureAxis {
    at_origin: in_texels(run * at_a + to_origin, run),
    per_column: in_texels(2 * across, run),
    per_row: in_texels(2 * down, run),
    last: coordinates.last,
  }
}

// Converts rise / run subtexels to fixed point, and errs upward by less than 2. Across the largest
// screen that adds up to less than 2^14, and between 16-bit points, a center that's short of a
// texel's start is at least that short. So each stays in its true texel.
inline fn in_texels(rise: Int, run: Int) -> u64 { u64.wrap(i128(rise) * one_subtexel / run + 1) }

// Returns the texel at the center of pixel (x + lane, y). A center that's on an edge can have the
// highest coordinate itself, and gets the texel that ends there.
pub inline fn TextureAxis.texel(self, x: Int, y: Int, lane: u64) -> u32 {
  claim result == min(@sum_at(x + lane, y) >> fraction_bits, Int(@last))

  proof sum_wraps(self, x, y, lane)
  start = @at_origin +% @per_column *% u64.wrap(x) +% @per_row *% u64.wrap(y)

  // Narrowing to 32 bits before the rest of the shift makes faster vector code.
  top_half = u32((start +% @per_column *% lane) >> 32)
  min(top_half, u32(@last) << (fraction_bits - 32)) >> (fraction_bits - 32)
}

// The texel that's exactly under a pixel's center, by weighing each corner with the area opposite
// it.
pub spec fn texel_under(corners: [Point; 3], coordinates: Coordinates, x: Int, y: Int) -> Int {
  opaque
  if doubled_area(corners) == 0 { return 0 }
  min(
    weighted(corners, coordinates, x, y) / (2 * doubled_area(corners)) / subtexels,
    Int(coordinates.last),
  )
}

spec fn weighted(corners: [Point; 3], coordinates: Coordinates, x: Int, y: Int) -> Int {
  opaque
  [a, b, c] = corners
  coordinates.corners[0] * side_of(b, c, x, y)
    + coordinates.corners[1] * side_of(c, a, x, y)
    + coordinates.corners[2] * side_of(a, b, x, y)
}

// Each pixel of a triangle gets the texel under its center, which is one that the face was given.
pub proof fn texel_is_exact(
  corners: [Point; 3],
  coordinates: Coordinates,
  x: Int,
  y: Int,
  lane: u64,
) {
  require 0 <= x, x + lane < 4096, 0 <= y < 4096, covers(corners, x + lane, y)
  require doubled_area(corners) != 0

  spec texel = texel_under(corners, coordinates, x + lane, y)
  claim TextureAxis(corners, coordinates).texel(x, y, lane) == texel
  claim coordinates.has_texel(texel)

  weighted_is_between(corners, coordinates, x + lane, y)
  sum_is_exact(corners, coordinates, x + lane, y)
}
