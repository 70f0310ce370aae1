// Finds the column or the row of the texel under each pixel of a triangle. Like a Gradient, it runs
// evenly on the screen, but it's exact, since a small part of a texel can be many pixels wide.

import ./coverage { covered_is_inside, covers, side_of }
import ./packet { Point, doubled_area, is_mapped }

part proofs/texture_axis

const fraction_bits = 56

// Between 16-bit points, the rounding of the slopes adds up to less than 2^18, and a center that's
// short of a texel's start is at least 2^23 short. So adding this leaves each in its true texel.
const bias = 1 << 19

// Outside the triangle a coordinate may be out of range. The sums wrap, and come back inside it.
pub type TextureAxis { at_origin: u64, per_column: u64, per_row: u64, last: u8 }

pub inline fn TextureAxis.new(corners: [Point; 3], coordinates: [u8; 3]) -> TextureAxis {
  require doubled_area(corners) != 0

  [a, b, c] = corners
  area = doubled_area(corners)
  rise_to_b = Int(coordinates[1]) - coordinates[0]
  rise_to_c = Int(coordinates[2]) - coordinates[0]

  // These are for half a pixel, which is the way from a corner to a center.
  across = half_slope(rise_to_b * (Int(c.y) - a.y) - rise_to_c * (Int(b.y) - a.y), area)
  down = half_slope(rise_to_c * (Int(b.x) - a.x) - rise_to_b * (Int(c.x) - a.x), area)

  at_corner = (u64(coordinates[0]) << fraction_bits) + bias
  to_origin = across *% u64.wrap(1 - 2 * Int(a.x)) +% down *% u64.wrap(1 - 2 * Int(a.y))
  TextureAxis {
    at_origin: at_corner +% to_origin,
    per_column: across *% 2,
    per_row: down *% 2,
    last: last_texel(coordinates),
  }
}

inline fn half_slope(rise: Int, run: Int) -> u64 {
  u64.wrap(i128(rise) * (1 << (fraction_bits - 1)) / run)
}

// Coordinates lie between texels, so the highest is where the last texel ends. But if all three are
// the same, they name the texel that starts there.
pub fn last_texel(coordinates: [u8; 3]) -> u8 {
  [a, b, c] = coordinates
  if a == b and b == c { a } else { max(a, max(b, c)) - 1 }
}

// Returns the texel at the center of pixel (x + lane, y). A center that's on an edge can have the
// highest coordinate itself, and gets the texel that ends there.
pub inline fn TextureAxis.texel(self, x: Int, y: Int, lane: u64) -> u32 {
  claim result == min(@sum_at(x + lane, y) >> fraction_bits, Int(@last))

  proof sum_wraps(self, x, y, lane)
  start = @at_origin +% @per_column *% u64.wrap(x) +% @per_row *% u64.wrap(y)

  // Narrowing to 32 bits before the rest of the shift makes faster vector code.
  top_half = u32((start +% @per_column *% lane) >> 32)
  min(top_half, u32(@last) << (fraction_bits - 32)) >> (fraction_bits - 32)
}

// The texel that's exactly under a pixel's center, by weighing each corner with the area opposite
// it.
pub spec fn texel_under(corners: [Point; 3], coordinates: [u8; 3], x: Int, y: Int) -> Int {
  opaque
  if doubled_area(corners) == 0 { return 0 }
  min(
    weighted(corners, coordinates, x, y) / (2 * doubled_area(corners)),
    Int(last_texel(coordinates)),
  )
}

spec fn weighted(corners: [Point; 3], coordinates: [u8; 3], x: Int, y: Int) -> Int {
  opaque
  [a, b, c] = corners
  coordinates[0] * side_of(b, c, x, y)
    + coordinates[1] * side_of(c, a, x, y)
    + coordinates[2] * side_of(a, b, x, y)
}

// Each pixel of a triangle gets the texel under its center, which is one that the face was given.
pub proof fn texel_is_exact(corners: [Point; 3], coordinates: [u8; 3], x: Int, y: Int, lane: u64) {
  require 0 <= x, x + lane < 4096, 0 <= y < 4096, covers(corners, x + lane, y)
  require doubled_area(corners) != 0

  spec texel = texel_under(corners, coordinates, x + lane, y)
  claim TextureAxis(corners, coordinates).texel(x, y, lane) == texel
  claim is_mapped(texel, coordinates)

  weighted_is_between(corners, coordinates, x + lane, y)
  sum_is_exact(corners, coordinates, x + lane, y)
}
