// Cuts a triangle into runs of pixels, one for each row.
//
// A pixel belongs to a triangle if its center is inside it or on a left edge. Corners lie between
// rows, so no center is on a level edge. Two triangles that share an edge thus never share a pixel.

import ./packet { Point }
import ./picture { Side }

// With this many bits, rounding adds up to less than the nearest that an edge between 16-bit points
// can pass to a pixel's center without touching it. So stepping along an edge is exact.
const fraction_bits = 40
const half = 1 << (fraction_bits - 1)

type Edge { x: Int, step: Int }

// Starts on row y of an edge that isn't level.
inline fn Edge.new(top: Point, bottom: Point, y: Int) -> Edge {
  half_step = ((Int(bottom.x) - top.x) * half).floor_div(Int(bottom.y) - top.y)
  crossing = 2 * half * Int(top.x) + half_step * (2 * (y - top.y) + 1)
  Edge { x: crossing + half - 1, step: 2 * half_step }
}

// Returns the first column whose center isn't left of the edge, and moves down a row.
inline fn Edge.next_column(edit self) -> Int {
  column = @x >> fraction_bits
  @x += @step
  column
}

// Calls `fill(y, left, right)` for each run on the screen, and returns how many pixels they have.
pub inline fn each_span(
  corners: [Point; 3],
  width: Side,
  height: Side,
  fill: fn(Int, Int, Int),
) -> Int {
  var top = corners[0], middle = corners[1], bottom = corners[2]
  if top.y > middle.y { swap(edit top, edit middle) }
  if middle.y > bottom.y { swap(edit middle, edit bottom) }
  if top.y > middle.y { swap(edit top, edit middle) }

  first_row = max(Int(top.y), 0)
  end_row = min(Int(bottom.y), height)
  if first_row >= end_row { return 0 }

  var long = Edge(top, bottom, first_row), pixels = 0
  var short = if first_row < middle.y {
    Edge(top, middle, first_row)
  } else {
    Edge(middle, bottom, first_row)
  }

  for y in first_row..end_row {
    if y == middle.y { short = Edge(middle, bottom, y) }
    (a, b) = (long.next_column(), short.next_column())
    (left, right) = (max(min(a, b), 0), min(max(a, b), width))
    if left < right {
      fill(y, left, right)
      pixels += right - left
    }
  }

  pixels
}
