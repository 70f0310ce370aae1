// How one frame's camera sees corners and faces. It keeps nothing from one model to the next.

import ./axes { Axes, parts_per_subunit }
import ./blend { Blend }
import ./coverage { covered_is_between_corners, covered_is_inside, covers }
import ./frustum { ClipPoint, Frustum, guard_band, is_nearest, max_corners, needs_cutting }
import ./packet { Packet, Point, doubled_area }
import ./picture { Side }
import ./pieces { paint_for_piece, points_of, split }
import ./scene { Camera, Face }
import ./screen_corner { ScreenCorner }
import ./vector { SubunitVector, Vector, max_offset, max_seen, subunits }

part cut_face, view_rules, proofs/view

// A packet holds its bucket in 16 bits.
pub type BucketCount = Int where 1 <= it <= 1 << 16

pub type View {
  pub readonly camera: Camera,
  axes: Axes,
  frustum: Frustum,
  width: Side,
  height: Side,
  pub readonly bucket_count: BucketCount,
}

// `on_screen` is only set for a vertex that needs no cutting.
pub data Transformed { point: ClipPoint, on_screen: Point, outcode: u8, depth: Int }

pub fn View.new(camera: Camera, width: Side, height: Side, bucket_count: BucketCount) -> View {
  axes = Axes(camera.rotation)
  View { camera, axes, frustum: Frustum(camera, width, height), width, height, bucket_count }
}

// Takes the way from the camera to a place along the world's axes, and returns it along its own.
pub inline fn View.turn(self, offset: Vector) -> SubunitVector {
  proved require offset.is_within(max_offset)

  @axes.measure(offset)
}

// `seen` is the way from the camera to a corner.
pub inline fn View.transform(self, seen: SubunitVector, depth_bias: i32) -> Transformed {
  proved require seen.is_within(max_seen)
  claim never panics
  claim result.depth == @sorting_depth(seen, depth_bias)

  point = @frustum.clip_point(seen)
  outcode = @frustum.outcode(point)
  on_screen = if (outcode & needs_cutting) == 0 {
    @frustum.project(point)
  } else {
    Point { x: 0, y: 0 }
  }

  // A corner that's too near or too far is sorted as if it were at that limit.
  depth = (seen.z.floor_div(subunits) + depth_bias).clamp(@camera.near, @camera.far - 1)
  Transformed { point, on_screen, outcode, depth }
}

// A corner's depth in whole units, with its model's bias, and held between the camera's near and
// far.
pub spec fn View.sorting_depth(self, seen: SubunitVector, depth_bias: Int) -> Int {
  claim @has_depth(result)

  min(max(seen.z.floor_div(subunits) + depth_bias, @camera.near), @camera.far - 1)
}

// The buckets divide the depths from 0 to the camera's far evenly. A total is three times a mean.
pub spec fn View.is_bucket_for(self, bucket: Int, total_depth: Int) -> Bool {
  bucket * (3 * @camera.far) <= total_depth * @bucket_count < (bucket + 1) * (3 * @camera.far)
}

pub spec fn View.has_depth(self, depth: Int) -> Bool { @camera.near <= depth < @camera.far }

// A face's bucket comes from the mean depth of its three corners.
pub fn View.bucket_for(self, total_depth: Int) -> u16 {
  proved require 0 <= total_depth < 3 * @camera.far
  claim result < @bucket_count and @is_bucket_for(result, total_depth)

  u16(total_depth * @bucket_count / (3 * Int(@camera.far)))
}

// A triangle gets no packet if it has no area, faces away or lies beyond one side of the screen.
pub inline fn View.can_see(self, corners: [Point; 3], face: Face) -> Bool {
  [a, b, c] = corners
  area = doubled_area(corners)
  (area > 0 or (area < 0 and face.is_two_sided))
    and max(a.x, max(b.x, c.x)) > 0
    and min(a.x, min(b.x, c.x)) < @width
    and max(a.y, max(b.y, c.y)) > 0
    and min(a.y, min(b.y, c.y)) < @height
}
