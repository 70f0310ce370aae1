// Which pixels belong to a triangle, in exact arithmetic. Nothing here runs.

import ./packet { Point, doubled_area }

// A pixel is inside an outline if an odd number of its edges pass to the left of the pixel's
// center.
pub spec fn covers(corners: [Point; 3], x: Int, y: Int) -> Bool {
  opaque
  [a, b, c] = corners
  (passes_left(a, b, x, y) != passes_left(b, c, x, y)) != passes_left(c, a, x, y)
}

// An edge that goes through the center counts too. Corners lie between rows, so no level one does.
pub spec fn passes_left(a: Point, b: Point, x: Int, y: Int) -> Bool {
  (a.y <= y < b.y and side_of(a, b, x, y) <= 0) or (b.y <= y < a.y and side_of(b, a, x, y) <= 0)
}

// Four times the area between an edge and a pixel's center, which is positive if they run
// clockwise.
pub spec fn side_of(from: Point, to: Point, x: Int, y: Int) -> Int {
  opaque
  (to.x - from.x) * (2 * (y - from.y) + 1) - (to.y - from.y) * (2 * (x - from.x) + 1)
}

// Two triangles share the edge from a to b. Each pixel inside their other four edges is in just
// one.
pub proof fn neighbors_leave_no_gap(a: Point, b: Point, c: Point, d: Point, x: Int, y: Int) {
  spec edges_to_left = Int(passes_left(b, c, x, y))
    + Int(passes_left(c, a, x, y))
    + Int(passes_left(a, d, x, y))
    + Int(passes_left(d, b, x, y))

  require edges_to_left % 2 == 1

  claim covers([a, b, c], x, y) != covers([b, a, d], x, y)
}

// Two triangles on opposite sides of the edge from a to b share no pixel.
pub proof fn neighbors_never_overlap(a: Point, b: Point, c: Point, d: Point, x: Int, y: Int) {
  require doubled_area([a, b, c]) >= 0, doubled_area([b, a, d]) >= 0
  claim not (covers([a, b, c], x, y) and covers([b, a, d], x, y))

  covered_is_inside([a, b, c], x, y)
  covered_is_inside([b, a, d], x, y)
}

// So those two hold in whichever order each triangle lists its corners.
pub proof fn corner_order_is_ignored(a: Point, b: Point, c: Point, x: Int, y: Int) {
  claim covers([a, b, c], x, y) == covers([b, c, a], x, y)
  claim covers([a, b, c], x, y) == covers([b, a, c], x, y)
}

// Whether these corners run around a rectangle whose sides are along the screen's, either way.
pub spec fn is_upright(a: Point, b: Point, c: Point, d: Point) -> Bool {
  (a.y == b.y and b.x == c.x and c.y == d.y and d.x == a.x)
    or (a.x == b.x and b.y == c.y and c.x == d.x and d.y == a.y)
}

// Whether a pixel is in the upright rectangle that has these opposite corners.
pub spec fn is_in_rectangle(a: Point, c: Point, x: Int, y: Int) -> Bool {
  min(a.x, c.x) <= x < max(a.x, c.x) and min(a.y, c.y) <= y < max(a.y, c.y)
}

pub proof fn halves_fill_rectangle(a: Point, b: Point, c: Point, d: Point, x: Int, y: Int) {
  require is_upright(a, b, c, d)
  claim Int(covers([a, b, c], x, y)) + Int(covers([a, c, d], x, y))
    == Int(is_in_rectangle(a, c, x, y))

  edge_passes_between_its_ends(a, b, x, y)
  edge_passes_between_its_ends(b, c, x, y)
  edge_passes_between_its_ends(c, d, x, y)
  edge_passes_between_its_ends(d, a, x, y)
  edge_passes_between_its_ends(a, c, x, y)
}

// A pixel that's covered is on the inner side of all three edges.
pub proof fn covered_is_inside(corners: [Point; 3], x: Int, y: Int) {
  spec a = corners[0]
  spec b = corners[1]
  spec c = corners[2]
  claim side_of(a, b, x, y) + side_of(b, c, x, y) + side_of(c, a, x, y) == 2 * doubled_area(corners)
  claim if covers(corners, x, y) {
    (doubled_area(corners) > 0
        and is_right_of(a, b, x, y)
        and is_right_of(b, c, x, y)
        and is_right_of(c, a, x, y))
      or (doubled_area(corners) < 0
        and side_of(a, b, x, y) <= 0
        and side_of(b, c, x, y) <= 0
        and side_of(c, a, x, y) <= 0)
  }

  (for_a, for_b, for_c) = (side_of(b, c, x, y), side_of(c, a, x, y), side_of(a, b, x, y))
  prove side_of(c, b, x, y) == -for_a, side_of(a, c, x, y) == -for_b, side_of(b, a, x, y) == -for_c

  // With these as weights, the corners' heights above and below the center balance.
  (to_a, to_b, to_c) = (2 * (a.y - y) - 1, 2 * (b.y - y) - 1, 2 * (c.y - y) - 1)
  prove for_a * to_a + for_b * to_b + for_c * to_c == 0
}

pub proof fn covered_is_between_corners(corners: [Point; 3], x: Int, y: Int) {
  require covers(corners, x, y)

  spec a = corners[0]
  spec b = corners[1]
  spec c = corners[2]
  claim min(a.x, min(b.x, c.x)) <= x < max(a.x, max(b.x, c.x))
  claim min(a.y, min(b.y, c.y)) <= y < max(a.y, max(b.y, c.y))

  edge_passes_between_its_ends(a, b, x, y)
  edge_passes_between_its_ends(b, c, x, y)
  edge_passes_between_its_ends(c, a, x, y)
}

proof fn edge_passes_between_its_ends(a: Point, b: Point, x: Int, y: Int) {
  claim if x < min(a.x, b.x) { not passes_left(a, b, x, y) }
  claim if x >= max(a.x, b.x) { passes_left(a, b, x, y) == ((a.y <= y) != (b.y <= y)) }
}

// Whether a center is on your right as you go along an edge. One that's on it belongs to an edge
// that goes up the screen.
spec fn is_right_of(from: Point, to: Point, x: Int, y: Int) -> Bool {
  side_of(from, to, x, y) > 0 or (side_of(from, to, x, y) == 0 and to.y < from.y)
}
