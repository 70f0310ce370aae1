// The space in which a point can be projected onto the screen, and the cutting of triangles that
// reach outside it. cut_face.stet says what then becomes of them.

import ./packet { Point }
import ./picture { Side }
import ./scene { Camera }
import ./vector { SubunitVector, max_seen, subunits }

part cut_edges, proofs/frustum

// A triangle may reach this many pixels past the screen before it's cut, so few need to be.
pub const guard_band = 128

// The weight of a corner that hasn't been mixed with any other. A mapping can be nearly 2^16
// subtexels long, and the weights' rounding has to be far less than one of those.
pub const full_weight = 1 << 32

// The planes are near, left, right, bottom and top.
const plane_count = 5

// A cut can't do more than double a polygon's corners.
pub const max_corners = 3 << plane_count

// An outcode has a bit for each plane that a point is outside, and then one for being too far away.
pub const needs_cutting: u8 = (1 << plane_count) - 1
const too_far: u8 = 1 << plane_count

// As types, these limits spare each vertex some tests for overflow.
type HalfSide = Int where 0 <= it <= 2048
type FocalLength = Int where 0 < it < 1 << 16

pub type Frustum {
  half_width: HalfSide,
  half_height: HalfSide,
  focal_length: FocalLength,
  near: Int,
  far: Int,
}
  claim subunits <= @near < @far <= subunits << 31

// A point as the camera sees it, scaled so that x / z and y / z are in pixels.
pub type ClipPoint { x: Int, y: Int, pub readonly z: Int }
  claim @x.abs() <= max_seen << 16 and @y.abs() <= max_seen << 16 and @z.abs() <= max_seen

// A corner of a triangle that's being cut, before it's projected. Its weights say how much it has
// of each original corner.
pub data ClipCorner { point: ClipPoint, weights: [Int; 3] }

pub fn Frustum.new(camera: Camera, width: Side, height: Side) -> Frustum {
  Frustum {
    half_width: width / 2,
    half_height: height / 2,
    focal_length: camera.focal_length,
    near: Int(camera.near) * subunits,
    far: Int(camera.far) * subunits,
  }
}

pub inline fn Frustum.clip_point(self, seen: SubunitVector) -> ClipPoint {
  proved require seen.is_within(max_seen)

  ClipPoint { x: seen.x * @focal_length, y: seen.y * @focal_length, z: seen.z }
}

// Returns how far inside each plane a point is, which is negative if it's outside.
inline fn Frustum.margins(self, point: ClipPoint) -> [Int; plane_count] {
  max_x = (@half_width + guard_band) * point.z
  max_y = (@half_height + guard_band) * point.z
  [point.z - @near, max_x + point.x, max_x - point.x, max_y + point.y, max_y - point.y]
}

pub inline fn Frustum.outcode(self, point: ClipPoint) -> u8 {
  claim if (result & needs_cutting) == 0 { @can_project(point) }
  claim ((result & needs_cutting) == 0) == @holds(point)
  claim (result == 0) == (@holds(point) and point.z < @far)

  margins = @margins(point)
  var code: u8 = if point.z >= @far { too_far } else { 0 }
  for plane in 0..plane_count {
    invariant ((code & needs_cutting) == 0) == every done in 0..plane { margins[done] >= 0 }
    invariant code >> plane_count == Int(point.z >= @far)

    code |= u8(Int(margins[plane] < 0)) << plane
  }

  code
}

// Snaps a point that needs no cutting to the nearest corner of a pixel.
pub inline fn Frustum.project(self, point: ClipPoint) -> Point {
  proved require @can_project(point)
  claim is_nearest(result.x - @half_width, point.x, point.z)
  claim is_nearest(@half_height - result.y, point.y, point.z)

  // Each coordinate lands near the screen, so it fits in 16 bits.
  proof snaps_near_screen(point.x, point.z, @half_width + guard_band)
  proof snaps_near_screen(point.y, point.z, @half_height + guard_band)
  Point {
    x: i16(@half_width + (point.x + point.z / 2).floor_div(point.z)),
    y: i16(@half_height - (point.y + point.z / 2).floor_div(point.z)),
  }
}

// Returns the polygon that's left of a triangle inside the five planes, which may be empty.
pub fn Frustum.cut(self, a: ClipPoint, b: ClipPoint, c: ClipPoint) -> List<ClipCorner> {
  claim never panics
  claim result.size <= max_corners
  claim every corner in result { @can_project(corner.point) and are_weights(corner.weights) }

  // What's left of each edge is an edge of the polygon, whatever the third corner is.
  claim has_edge(result, @cut_edge(a, b))
  claim has_edge(result, @cut_edge(b, c))
  claim has_edge(result, @cut_edge(c, a))

  var polygon: List<ClipCorner> = [
    ClipCorner { point: a, weights: [full_weight, 0, 0] },
    ClipCorner { point: b, weights: [0, full_weight, 0] },
    ClipCorner { point: c, weights: [0, 0, full_weight] },
  ]

  for plane in 0..plane_count {
    // Each cut adds a little rounding, to the corners' margins and to their weights.
    invariant every corner in polygon { @is_cut(corner.point, plane) and corner.is_mixed(plane) }
    invariant polygon.size <= 3 << plane

    // The polygon has what the planes so far have left of each edge.
    invariant has_edge(polygon, @edge_after(plane, a, b))
      and has_edge(polygon, @edge_after(plane, b, c))
      and has_edge(polygon, @edge_after(plane, c, a))

    spec before = polygon
    if polygon.any(corner => @margins(corner.point)[plane] < 0) {
      polygon = @cut_by(plane, polygon)
    }

    // This plane leaves of each of the triangle's edges just what it would of that edge alone.
    proof {
      edge_follows_cut(self, plane, before, polygon, a, b)
      edge_follows_cut(self, plane, before, polygon, b, c)
      edge_follows_cut(self, plane, before, polygon, c, a)
    }
  }

  polygon
}

fn Frustum.cut_by(self, plane: Size, polygon: [ClipCorner]) -> List<ClipCorner> {
  proved require plane < plane_count and polygon.size <= max_corners
  proved require every corner in polygon { @is_cut(corner.point, plane) and corner.is_mixed(plane) }
  claim result.size <= 2 * polygon.size
  claim every corner in result {
    @is_cut(corner.point, plane + 1) and corner.is_mixed(plane + 1)
  }

  claim every at in 0..polygon.size { has_edge(result, @cut_edge_by(plane, edge_at(polygon, at))) }

  var kept = List<ClipCorner>()
  for at, corner in polygon {
    invariant if at > 0 and @margins(polygon[0].point)[plane] >= 0 { kept.first() == polygon[0] }
    invariant every done in 0..at {
      has_step(
        @continued(kept, plane, polygon[at % polygon.size]),
        @cut_edge_by(plane, edge_at(polygon, done)),
      )
    }

    spec path = @continued(kept, plane, corner)
    spec start = kept.size

    next = polygon[(at + 1) % polygon.size]
    (margin, next_margin) = (@margins(corner.point)[plane], @margins(next.point)[plane])
    if margin >= 0 { kept.push(corner) }
    if margin.sign() * next_margin.sign() < 0 {
      proof crossing_is_cut(self, plane, corner.point, next.point)
      proof mixing_keeps_weight(corner, next, (next_margin.abs(), margin.abs()), plane)
      kept.push(corner.mixed(next, (next_margin.abs(), margin.abs())))
    }

    // The path only grows, and what's left of this edge is its next step.
    spec longer = @continued(kept, plane, next)
    prove path.is_prefix_of(longer)
    prove if @cut_edge_by(plane, edge_at(polygon, at)) is some(edge) {
      is_step(longer, start, edge)
    }
  }

  kept
}

fn ClipCorner.mixed(self, other: ClipCorner, shares: (Int, Int)) -> ClipCorner {
  proved require are_shares(shares)

  ([a, b, c], [other_a, other_b, other_c]) = (@weights, other.weights)
  weights = [mix(a, other_a, shares), mix(b, other_b, shares), mix(c, other_c, shares)]
  ClipCorner { point: @point.mixed(other.point, shares), weights }
}

fn ClipPoint.mixed(self, other: ClipPoint, shares: (Int, Int)) -> ClipPoint {
  proved require are_shares(shares)

  ClipPoint {
    x: mix(@x, other.x, shares),
    y: mix(@y, other.y, shares),
    z: mix(@z, other.z, shares),
  }
}

// This rounds the same way from either end, so two faces cut the edge that they share at one point.
fn mix(a: Int, b: Int, shares: (Int, Int)) -> Int {
  proved require are_shares(shares)
  claim min(a, b) <= result <= max(a, b)
  claim is_mix(result, a, b, shares)

  Int((i128(a) * shares.0 + i128(b) * shares.1) / (i128(shares.0) + shares.1))
}

spec fn are_shares(shares: (Int, Int)) -> Bool { 0 < shares.0 < 1 << 63 and 0 < shares.1 < 1 << 63 }

// Whether it's less than 1 from the exact mix.
spec fn is_mix(mixed: Int, a: Int, b: Int, shares: (Int, Int)) -> Bool {
  whole = shares.0 + shares.1
  (mixed - 1) * whole < a * shares.0 + b * shares.1 < (mixed + 1) * whole
}

// Whether it's the nearest whole number to top / bottom. A half rounds up.
pub spec fn is_nearest(whole: Int, top: Int, bottom: Int) -> Bool {
  (2 * whole - 1) * bottom <= 2 * top < (2 * whole + 1) * bottom
}

spec fn Frustum.holds(self, point: ClipPoint) -> Bool {
  [near, left, right, bottom, top] = @margins(point)
  near >= 0 and left >= 0 and right >= 0 and bottom >= 0 and top >= 0
}

pub spec fn Frustum.can_project(self, point: ClipPoint) -> Bool {
  opaque
  @is_cut(point, plane_count)
}

pub spec fn are_weights(weights: [Int; 3]) -> Bool {
  [a, b, c] = weights
  0 <= min(a, min(b, c)) and 0 < max(a, max(b, c)) <= full_weight
}

// The rounding in one cut takes less than this from a point's margin at a side.
const margin_error = 4096

// Whether a point is inside the first few planes, but for the rounding of that many cuts.
spec fn Frustum.is_cut(self, point: ClipPoint, cuts: Int) -> Bool {
  [near, left, right, bottom, top] = @margins(point)
  least = -cuts * margin_error
  (cuts < 1 or near >= 0)
    and (cuts < 2 or left >= least)
    and (cuts < 3 or right >= least)
    and (cuts < 4 or bottom >= least)
    and (cuts < 5 or top >= least)
}

// Whether its weights make a whole, but for the rounding of this many cuts.
spec fn ClipCorner.is_mixed(self, cuts: Int) -> Bool {
  [a, b, c] = @weights
  a >= 0 and b >= 0 and c >= 0 and full_weight - 3 * cuts <= a + b + c <= full_weight
}
