part of texture_axis

spec fn wrapped(number: Int) -> Int { number.floor_mod(1 << 64) }

spec fn TextureAxis.sum_at(self, x: Int, y: Int) -> Int {
  opaque
  wrapped(@at_origin + @per_column * x + @per_row * y)
}

proof fn product_wraps(a: u64, b: u64, exact_a: Int, exact_b: Int) {
  require a == wrapped(exact_a), b == wrapped(exact_b)
  claim a *% b == wrapped(exact_a * exact_b)

  (turns_a, turns_b) = (exact_a.floor_div(1 << 64), exact_b.floor_div(1 << 64))
  prove exact_a == a + (1 << 64) * turns_a, exact_b == b + (1 << 64) * turns_b
}

proof fn sum_wraps(axis: TextureAxis, x: Int, y: Int, lane: u64) {
  claim axis.at_origin
      +% axis.per_column *% u64.wrap(x)
      +% axis.per_row *% u64.wrap(y)
      +% axis.per_column *% lane
    == axis.sum_at(x + lane, y)
}

proof fn weighted_is_between(corners: [Point; 3], coordinates: [u8; 3], x: Int, y: Int) {
  require covers(corners, x, y), doubled_area(corners) != 0

  spec low = min(coordinates[0], min(coordinates[1], coordinates[2]))
  spec high = max(coordinates[0], max(coordinates[1], coordinates[2]))
  claim low <= weighted(corners, coordinates, x, y) / (2 * doubled_area(corners)) <= high

  covered_is_inside(corners, x, y)
}

// The wrapped sum is the one that has no wrapping, and that lies in the true texel.
proof fn sum_is_exact(corners: [Point; 3], coordinates: [u8; 3], x: Int, y: Int) {
  spec area = doubled_area(corners)

  require 0 <= x < 4096, 0 <= y < 4096, area != 0

  spec texel = weighted(corners, coordinates, x, y) / (2 * area)

  require 0 <= texel < 256, covers(corners, x, y)

  claim TextureAxis(corners, coordinates).sum_at(x, y) >> fraction_bits == texel

  [a, b, c] = corners
  (to_b, to_c) = (Int(coordinates[1]) - coordinates[0], Int(coordinates[2]) - coordinates[0])
  rises = (
    to_b * (Int(c.y) - a.y) - to_c * (Int(b.y) - a.y),
    to_c * (Int(b.x) - a.x) - to_b * (Int(c.x) - a.x),
  )

  halves = (2 * (x - a.x) + 1, 2 * (y - a.y) + 1)
  total = weighted(corners, coordinates, x, y)
  prove total == 2 * area * coordinates[0] + rises.0 * halves.0 + rises.1 * halves.1
  prove if area > 0 { total >= 0 } else { total <= 0 } by { covered_is_inside(corners, x, y) }
  rounding_keeps_texel(coordinates[0], rises, halves, area)
  steps_wrap(
    TextureAxis(corners, coordinates),
    (u64(coordinates[0]) << fraction_bits) + bias,
    (half_slope(rises.0, area), half_slope(rises.1, area)),
    (slope(rises.0, area), slope(rises.1, area)),
    a,
    (x, y),
  )
}

spec fn slope(rise: Int, run: Int) -> Int {
  require run != 0

  rise * (1 << (fraction_bits - 1)) / run
}

proof fn steps_wrap(
  axis: TextureAxis,
  start: u64,
  steps: (u64, u64),
  slopes: (Int, Int),
  from: Point,
  to: (Int, Int),
) {
  spec back = (1 - 2 * Int(from.x), 1 - 2 * Int(from.y))

  require steps.0 == wrapped(slopes.0), steps.1 == wrapped(slopes.1)
  require axis.at_origin == start +% (steps.0 *% u64.wrap(back.0) +% steps.1 *% u64.wrap(back.1))
  require axis.per_column == steps.0 *% 2, axis.per_row == steps.1 *% 2

  claim axis.sum_at(to.0, to.1)
    == wrapped(start + slopes.0 * (back.0 + 2 * to.0) + slopes.1 * (back.1 + 2 * to.1))

  product_wraps(steps.0, u64.wrap(back.0), slopes.0, back.0)
  product_wraps(steps.1, u64.wrap(back.1), slopes.1, back.1)
  parts_wrap(axis, start + slopes.0 * back.0 + slopes.1 * back.1, 2 * slopes.0, 2 * slopes.1, to)
}

proof fn parts_wrap(axis: TextureAxis, origin: Int, column: Int, row: Int, to: (Int, Int)) {
  require axis.at_origin == wrapped(origin)
  require axis.per_column == wrapped(column), axis.per_row == wrapped(row)
  claim axis.sum_at(to.0, to.1) == wrapped(origin + column * to.0 + row * to.1)

  (column_turns, row_turns) = (column.floor_div(1 << 64), row.floor_div(1 << 64))
  multiply_both_sides(column, axis.per_column + (1 << 64) * column_turns, to.0)
}

proof fn rounding_keeps_texel(first: Int, rises: (Int, Int), halves: (Int, Int), area: Int) {
  spec total = 2 * area * first + rises.0 * halves.0 + rises.1 * halves.1

  require 0 < area.abs() <= 1 << 33, halves.0.abs() < 1 << 17, halves.1.abs() < 1 << 17
  require if area > 0 { total >= 0 } else { total <= 0 }

  spec sum = (first << fraction_bits)
    + bias
    + slope(rises.0, area) * halves.0
    + slope(rises.1, area) * halves.1
  spec texel = total / (2 * area)
  claim texel << fraction_bits <= sum < (texel + 1) << fraction_bits

  slope_error(rises.0, area, halves.0)
  slope_error(rises.1, area, halves.1)
}

proof fn slope_error(rise: Int, run: Int, halves: Int) {
  require run != 0, halves.abs() < 1 << 17

  spec error = rise * (1 << (fraction_bits - 1)) - slope(rise, run) * run
  claim (error * halves).abs() <= run.abs() << 17
}
