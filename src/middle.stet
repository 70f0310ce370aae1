// The middle of what's left of a cut face, to which its pieces are joined (see cut_face.stet).
//
// It's the mean of the corners, in both its place on the screen and its paint, and each counts by
// how sharp it is. So it doesn't jump when a cut splits a corner in two, or puts a new one on a
// straight edge. And a face that's barely cut has the warp that it had when it was whole.

import ./angle { full_turn, half_turn, quarter_turn }
import ./frustum { full_weight, max_corners }
import ./packet { Point }
import ./screen_corner { ScreenCorner }

pub fn middle_of(outline: [ScreenCorner]) -> ScreenCorner {
  proved require 0 < outline.size <= max_corners

  var whole = 0, x = 0, y = 0, a = 0, b = 0, c = 0
  for at, corner in outline {
    invariant at <= whole <= at * (half_turn + 1)
    invariant -32_768 * whole <= x <= 32_767 * whole and -32_768 * whole <= y <= 32_767 * whole
    invariant 0 <= min(a, min(b, c)) and max(a, max(b, c)) <= full_weight * whole
    invariant a + b + c >= whole

    // Every corner counts a little, so that the whole is never 0.
    share = sharpness(corner.point, outline) + 1
    whole += share
    x += share * corner.point.x
    y += share * corner.point.y
    a += share * corner.weights[0]
    b += share * corner.weights[1]
    c += share * corner.weights[2]
  }

  ScreenCorner(
    Point { x: i16((x + whole / 2).floor_div(whole)), y: i16((y + whole / 2).floor_div(whole)) },
    [mean_weight(a, whole), mean_weight(b, whole), mean_weight(c, whole)],
  )
}

// This rounds up, so that the middle is never left with no weight at all.
fn mean_weight(total: Int, whole: Int) -> Int {
  proved require 0 < whole <= 1 << 20 and 0 <= total <= full_weight * whole
  claim 0 <= result <= full_weight and (result > 0) == (total > 0)

  (total + whole - 1) / whole
}

// Returns how far the outline turns at a corner. That's a half turn, less the angle that the other
// corners take up as seen from it, so a corner in a dent gets 0. Those at one point share it.
fn sharpness(point: Point, outline: [ScreenCorner]) -> Int {
  claim 0 <= result <= half_turn

  other = outline.first_where(corner => corner.point != point) else return 0
  start = heading(point, other.point)
  var least = 0, most = 0, twins = 0
  for corner in outline {
    if corner.point == point {
      twins += 1
    } else {
      turn = (heading(point, corner.point) - start + half_turn).floor_mod(full_turn) - half_turn
      (least, most) = (min(least, turn), max(most, turn))
    }
  }

  max(half_turn - (most - least), 0) / max(twins, 1)
}

// This is within about 4 degrees of the true angle, and opposite ways are just a half turn apart.
fn heading(from: Point, to: Point) -> Int {
  proved require from != to
  claim 0 <= result <= full_turn

  (right, down) = (Int(to.x) - from.x, Int(to.y) - from.y)
  across = quarter_turn * right / (right.abs() + down.abs())
  if down >= 0 { quarter_turn - across } else { 3 * quarter_turn + across }
}
