part of texture_axis

spec fn wrapped(number: Int) -> Int { number.floor_mod(1 << 64) }

spec fn TextureAxis.sum_at(self, x: Int, y: Int) -> Int {
  opaque
  wrapped(@at_origin + @per_column * x + @per_row * y)
}

proof fn sum_wraps(axis: TextureAxis, x: Int, y: Int, lane: u64) {
  claim axis.at_origin
      +% axis.per_column *% u64.wrap(x)
      +% axis.per_row *% u64.wrap(y)
      +% axis.per_column *% lane
    == axis.sum_at(x + lane, y)
}

proof fn weighted_is_between(corners: [Point; 3], coordinates: Coordinates, x: Int, y: Int) {
  require covers(corners, x, y), doubled_area(corners) != 0

  spec low = min(coordinates.corners[0], min(coordinates.corners[1], coordinates.corners[2]))
  spec high = max(coordinates.corners[0], max(coordinates.corners[1], coordinates.corners[2]))
  claim low <= weighted(corners, coordinates, x, y) / (2 * doubled_area(corners)) <= high

  covered_is_inside(corners, x, y)
}

// The wrapped sum is the one that has no wrapping, and that lies in the true texel.
proof fn sum_is_exact(corners: [Point; 3], coordinates: Coordinates, x: Int, y: Int) {
  spec area = doubled_area(corners)

  require 0 <= x < 4096, 0 <= y < 4096, area != 0

  spec subtexel = weighted(corners, coordinates, x, y) / (2 * area)

  require 0 <= subtexel < 256 * subtexels, covers(corners, x, y)

  claim TextureAxis(corners, coordinates).sum_at(x, y) >> fraction_bits == subtexel / subtexels

  ([a, b, c], [at_a, at_b, at_c]) = (corners, coordinates.corners)
  (to_b, to_c, run) = (Int(at_b) - at_a, Int(at_c) - at_a, 2 * area)
  across = to_b * (Int(c.y) - a.y) - to_c * (Int(b.y) - a.y)
  down = to_c * (Int(b.x) - a.x) - to_b * (Int(c.x) - a.x)
  origin = run * at_a + (across * (1 - 2 * Int(a.x)) + down * (1 - 2 * Int(a.y)))

  total = weighted(corners, coordinates, x, y)
  prove total == origin + 2 * across * x + 2 * down * y
  prove if area > 0 { total >= 0 } else { total <= 0 } by { covered_is_inside(corners, x, y) }
  rounding_keeps_subtexel(origin, (2 * across, 2 * down), run, (x, y))
  parts_wrap(
    TextureAxis(corners, coordinates),
    raised(origin, run),
    raised(2 * across, run),
    raised(2 * down, run),
    (x, y),
  )
}

spec fn raised(rise: Int, run: Int) -> Int {
  require run != 0

  rise * one_subtexel / run + 1
}

proof fn parts_wrap(axis: TextureAxis, origin: Int, column: Int, row: Int, to: (Int, Int)) {
  require axis.at_origin == wrapped(origin)
  require axis.per_column == wrapped(column), axis.per_row == wrapped(row)
  claim axis.sum_at(to.0, to.1) == wrapped(origin + column * to.0 + row * to.1)

  (column_turns, row_turns) = (column.floor_div(1 << 64), row.floor_div(1 << 64))
  multiply_both_sides(column, axis.per_column + (1 << 64) * column_turns, to.0)
}

proof fn rounding_keeps_subtexel(origin: Int, rises: (Int, Int), run: Int, to: (Int, Int)) {
  spec total = origin + rises.0 * to.0 + rises.1 * to.1

  require 0 < run.abs() <= 1 << 34, 0 <= to.0 < 4096, 0 <= to.1 < 4096
  require if run > 0 { total >= 0 } else { total <= 0 }

  spec sum = raised(origin, run) + raised(rises.0, run) * to.0 + raised(rises.1, run) * to.1
  claim total / run * one_subtexel <= sum < (total / run + 1) * one_subtexel

  // The origin errs once, and each slope errs once for each step.
  error_adds_up(origin, run, 1)
  error_adds_up(rises.0, run, to.0)
  error_adds_up(rises.1, run, to.1)
}

proof fn error_adds_up(rise: Int, run: Int, steps: Int) {
  require 0 < run.abs() <= 1 << 34, steps >= 0

  spec error = (raised(rise, run) * run - rise * one_subtexel) * steps
  claim if run > 0 { 0 <= error <= steps << 35 } else { 0 <= -error <= steps << 35 }
}
