part of view

const default_focal_length = 256

// On the default screen, a corner that isn't cut off is at most this many pixels from the middle.
const default_reach = 320 / 2 + guard_band

// Each pair has a way across the view and a depth, and `pixel` counts from the screen's middle.
proof fn rounding_adds_little(pixel: Int, seen: (Int, Int), exact: (Int, Int)) {
  require seen == (exact.0.floor_div(parts_per_subunit), exact.1.floor_div(parts_per_subunit))
  require seen.1 >= subunits, default_focal_length * seen.0.abs() <= default_reach * seen.1
  require is_nearest(pixel, default_focal_length * seen.0, seen.1)
  claim 3 * (pixel * exact.1 - default_focal_length * exact.0).abs() <= 2 * exact.1
}
