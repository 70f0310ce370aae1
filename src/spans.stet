// Cuts a triangle into runs of pixels, one for each row.
//
// A pixel belongs to a triangle if its center is inside it or on a left edge. Corners lie between
// rows, so no center is on a level edge. Two triangles that share an edge thus never share a pixel.

import ./coverage { covers, side_of }
import ./packet { Point }
import ./picture { Side }

part proofs/spans

// With this many bits, rounding adds up to less than the nearest that an edge between 16-bit points
// can pass to a pixel's center without touching it. So stepping along an edge is exact.
const fraction_bits = 40
const half = 1 << (fraction_bits - 1)

type Edge { x: Int, step: Int }

// Starts on row y of an edge that isn't level.
inline fn Edge.new(top: Point, bottom: Point, y: Int) -> Edge {
  proved require top.y <= y < bottom.y
  claim result.is_on_row(top, bottom, y)

  half_step = ((Int(bottom.x) - top.x) * half).floor_div(Int(bottom.y) - top.y)
  crossing = 2 * half * Int(top.x) + half_step * (2 * (y - top.y) + 1)
  Edge { x: crossing + half - 1, step: 2 * half_step }
}

spec fn Edge.is_on_row(self, top: Point, bottom: Point, y: Int) -> Bool {
  opaque
  if top.y >= bottom.y { return false }
  half_step = ((Int(bottom.x) - top.x) * half).floor_div(Int(bottom.y) - top.y)
  @step == 2 * half_step and @x == 2 * half * top.x + half_step * (2 * (y - top.y) + 1) + half - 1
}

// Returns the first column whose center isn't left of the edge, and moves down a row.
inline fn Edge.next_column(edit self) -> Int {
  column = @x >> fraction_bits
  @x += @step
  column
}

// Walks down a triangle's rows, with one edge from top to bottom and two on the other side.
pub type Scanner {
  top: Point,
  middle: Point,
  bottom: Point,
  long: Edge,
  short: Edge,
  pub readonly row: Int,
  pub readonly end_row: Int,
}
  claim @top.y <= @middle.y <= @bottom.y and @top.y <= @row <= @end_row <= @bottom.y
  claim @long.is_on_row(@top, @bottom, @row)
  claim if @row < @middle.y { @short.is_on_row(@top, @middle, @row) }
  claim if @row > @middle.y { @short.is_on_row(@middle, @bottom, @row) }

pub spec fn Scanner.scans(self, corners: [Point; 3]) -> Bool {
  [a, b, c] = corners
  sorted = (@top, @middle, @bottom)
  sorted == (a, b, c)
    or sorted == (a, c, b)
    or sorted == (b, a, c)
    or sorted == (b, c, a)
    or sorted == (c, a, b)
    or sorted == (c, b, a)
}

// Returns none if the triangle has no row on the screen.
pub inline fn Scanner.of(corners: [Point; 3], height: Side) -> Scanner? {
  claim if result is some(scanner) {
    scanner.scans(corners) and 0 <= scanner.row and scanner.end_row <= height
  }

  claim every y in 0..height {
    every x: Int {
      if covers(corners, x, y) {
        result is some(scanner) and scanner.row <= y < scanner.end_row
      }
    }
  }

  var top = corners[0], middle = corners[1], bottom = corners[2]
  if top.y > middle.y { swap(edit top, edit middle) }
  if middle.y > bottom.y { swap(edit middle, edit bottom) }
  if top.y > middle.y { swap(edit top, edit middle) }

  row = max(Int(top.y), 0)
  end_row = min(Int(bottom.y), height)
  if row >= end_row { return none }

  short = if row < middle.y { Edge(top, middle, row) } else { Edge(middle, bottom, row) }
  Scanner { top, middle, bottom, long: Edge(top, bottom, row), short, row, end_row }
}

// Returns the range of columns that the triangle has on this row, and moves down to the next.
pub inline fn Scanner.next_span(edit self) -> (Int, Int) {
  proved require @row < @end_row
  claim never panics
  claim @row == old @row + 1 and @end_row == old @end_row
  claim every corners: [Point; 3] {
    if (old self).scans(corners) {
      @scans(corners)
        and every x: Int { covers(corners, x, old @row) == (result.0 <= x < result.1) }
    }
  }

  if @row == @middle.y { @short = Edge(@middle, @bottom, @row) }
  proof {
    stepping_is_exact(@long, @top, @bottom, @row)
    if @row < @middle.y {
      stepping_is_exact(@short, @top, @middle, @row)
    } else {
      stepping_is_exact(@short, @middle, @bottom, @row)
    }
  }

  (a, b) = (@long.next_column(), @short.next_column())
  @row += 1
  (min(a, b), max(a, b))
}
