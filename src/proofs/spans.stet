part of spans

proof fn stepping_is_exact(edge: Edge, top: Point, bottom: Point, y: Int) {
  require top.y <= y < bottom.y, edge.is_on_row(top, bottom, y)
  claim every x: Int {
    (x >= edge.x >> fraction_bits) == (side_of(top, bottom, x, y) <= 0)
  }

  claim (edge.x + edge.step).abs() < 1 << 60
  claim Edge { ..edge, x: edge.x + edge.step }.is_on_row(top, bottom, y + 1)

  (run, fall, half_rows) = (Int(bottom.x) - top.x, Int(bottom.y) - top.y, 2 * (y - top.y) + 1)
  half_step = (run * half).floor_div(fall)
  prove every x: Int {
    (x >= edge.x >> fraction_bits) == (side_of(top, bottom, x, y) <= 0)
  } by {
    rounding_passes_no_center(run, fall, half_step, half_rows, 2 * (x - top.x) + 1)
  }
}

// The columns and rows are counted in halves, from the top of the edge to a pixel's center.
proof fn rounding_passes_no_center(run: Int, fall: Int, step: Int, rows: Int, columns: Int) {
  require 0 < fall < 1 << 16, 0 < rows < 1 << 17
  require step * fall <= run * half < step * fall + fall
  claim (step * rows <= columns * half) == (run * rows <= columns * fall)

  product_grows(run * half - step * fall, rows, 1 << 16, 1 << 17)
}
