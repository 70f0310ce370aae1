part of view

// Each pair has a way across the view and a depth, and `pixel` counts from the screen's middle.
proof fn rounding_adds_little(pixel: Int, seen: (Int, Int), exact: (Int, Int)) {
  require seen == (exact.0.floor_div(4096), exact.1.floor_div(4096))
  require seen.1 >= subunits, 256 * seen.0.abs() <= 288 * seen.1
  require is_nearest(pixel, 256 * seen.0, seen.1)
  claim 3 * (pixel * exact.1 - 256 * exact.0).abs() <= 2 * exact.1
}
