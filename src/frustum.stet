// The space in which a point can be projected onto the screen, and the cutting of triangles that
// reach outside it.

import ./fixed { Vector }
import ./packet { Point }
import ./picture { Side }
import ./scene { Camera }

// A triangle may reach this many pixels past the screen before it's cut, so few need to be.
const guard_band = 128

// A cut can fall between whole units, and close to the camera one unit is many pixels.
const subunits = 256

// The weight of a corner that hasn't been mixed with any other.
const full_weight = 1 << 16

// The planes are near, left, right, bottom and top.
const plane_count = 5

// An outcode has a bit for each plane that a point is outside, and then one for being too far away.
pub const needs_cutting: u8 = (1 << plane_count) - 1
const too_far: u8 = 1 << plane_count

pub type Frustum { half_width: Int, half_height: Int, focal_length: Int, near: Int, far: Int }

// A point as the camera sees it, scaled so that x / z and y / z are in pixels.
pub type ClipPoint { x: Int, y: Int, z: Int }

// A corner of a cut triangle. Its weights say how much it has of each original corner.
pub data Corner { point: ClipPoint, weights: [Int; 3] }

// Returns the value here of something that has these values at the original corners.
pub fn Corner.blend(self, values: [u8; 3]) -> u8 {
  total = @weights[0] * values[0] + @weights[1] * values[1] + @weights[2] * values[2]
  u8((total + full_weight / 2) / full_weight)
}

pub fn Frustum.new(camera: Camera, width: Side, height: Side) -> Frustum {
  Frustum {
    half_width: width / 2,
    half_height: height / 2,
    focal_length: camera.focal_length,
    near: Int(camera.near) * subunits,
    far: Int(camera.far) * subunits,
  }
}

pub inline fn Frustum.clip_point(self, seen: Vector) -> ClipPoint {
  zoom = @focal_length * subunits
  ClipPoint { x: seen.x * zoom, y: seen.y * zoom, z: seen.z * subunits }
}

// Returns how far inside each plane a point is, which is negative if it's outside.
inline fn Frustum.margins(self, point: ClipPoint) -> [Int; plane_count] {
  max_x = (@half_width + guard_band) * point.z
  max_y = (@half_height + guard_band) * point.z
  [point.z - @near, max_x + point.x, max_x - point.x, max_y + point.y, max_y - point.y]
}

pub inline fn Frustum.outcode(self, point: ClipPoint) -> u8 {
  margins = @margins(point)
  var code: u8 = if point.z >= @far { too_far } else { 0 }
  for plane in 0..plane_count { code |= u8(Int(margins[plane] < 0)) << plane }
  code
}

// Snaps a point that needs no cutting to the nearest corner of a pixel.
pub inline fn Frustum.project(self, point: ClipPoint) -> Point {
  Point {
    x: i16(@half_width + (point.x + point.z / 2).floor_div(point.z)),
    y: i16(@half_height - (point.y + point.z / 2).floor_div(point.z)),
  }
}

// Returns the polygon that's left of a triangle inside the five planes, which may be empty.
pub fn Frustum.cut(self, a: ClipPoint, b: ClipPoint, c: ClipPoint) -> List<Corner> {
  var polygon: List<Corner> = [
    Corner { point: a, weights: [full_weight, 0, 0] },
    Corner { point: b, weights: [0, full_weight, 0] },
    Corner { point: c, weights: [0, 0, full_weight] },
  ]

  for plane in 0..plane_count {
    if polygon.any(corner => @margins(corner.point)[plane] < 0) {
      polygon = @cut_by(plane, polygon)
    }
  }

  polygon
}

fn Frustum.cut_by(self, plane: Size, polygon: [Corner]) -> List<Corner> {
  var kept = List<Corner>()
  for at, corner in polygon {
    next = polygon[(at + 1) % polygon.size]
    (margin, next_margin) = (@margins(corner.point)[plane], @margins(next.point)[plane])
    if margin >= 0 { kept.push(corner) }
    if margin.sign() * next_margin.sign() < 0 {
      kept.push(corner.mixed(next, (next_margin.abs(), margin.abs())))
    }
  }

  kept
}

fn Corner.mixed(self, other: Corner, shares: (Int, Int)) -> Corner {
  point = ClipPoint {
    x: mix(@point.x, other.point.x, shares),
    y: mix(@point.y, other.point.y, shares),
    z: mix(@point.z, other.point.z, shares),
  }

  var weights = @weights
  for i in 0..3 { weights[i] = mix(@weights[i], other.weights[i], shares) }
  Corner { point, weights }
}

// This rounds the same way from either end, so two faces cut the edge that they share at one point.
fn mix(a: Int, b: Int, shares: (Int, Int)) -> Int {
  Int((i128(a) * shares.0 + i128(b) * shares.1) / (i128(shares.0) + shares.1))
}
