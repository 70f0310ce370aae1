// How one frame's camera sees corners and faces. It keeps nothing from one model to the next.

import ./axes { Axes, parts_per_subunit }
import ./blend { Blend }
import ./coverage { covered_is_between_corners, covered_is_inside, covers }
import ./frustum { ClipPoint, Frustum, guard_band, is_nearest, max_corners, needs_cutting }
import ./packet { Packet, Point, doubled_area }
import ./picture { Side }
import ./pieces { paint_for_piece, points_of, split }
import ./scene { Camera, Face }
import ./screen_corner { ScreenCorner }
import ./vector { SubunitVector, Vector, max_offset, max_seen, subunits }

part view_rules, proofs/view

// A packet holds its bucket in 16 bits.
pub type BucketCount = Int where 1 <= it <= 1 << 16

pub type View {
  pub readonly camera: Camera,
  axes: Axes,
  frustum: Frustum,
  width: Side,
  height: Side,
  pub readonly bucket_count: BucketCount,
}

// `on_screen` is only set for a vertex that needs no cutting.
pub data Transformed { point: ClipPoint, on_screen: Point, outcode: u8, depth: Int }

pub fn View.new(camera: Camera, width: Side, height: Side, bucket_count: BucketCount) -> View {
  axes = Axes(camera.rotation)
  View { camera, axes, frustum: Frustum(camera, width, height), width, height, bucket_count }
}

// Takes the way from the camera to a place along the world's axes, and returns it along its own.
pub inline fn View.turn(self, offset: Vector) -> SubunitVector {
  proved require offset.is_within(max_offset)

  @axes.measure(offset)
}

// `seen` is the way from the camera to a corner.
pub inline fn View.transform(self, seen: SubunitVector, depth_bias: i32) -> Transformed {
  proved require seen.is_within(max_seen)
  claim never panics
  claim result.depth == @sorting_depth(seen, depth_bias)

  point = @frustum.clip_point(seen)
  outcode = @frustum.outcode(point)
  on_screen = if (outcode & needs_cutting) == 0 {
    @frustum.project(point)
  } else {
    Point { x: 0, y: 0 }
  }

  // A corner that's too near or too far is sorted as if it were at that limit.
  depth = (seen.z.floor_div(subunits) + depth_bias).clamp(@camera.near, @camera.far - 1)
  Transformed { point, on_screen, outcode, depth }
}

// A corner's depth in whole units, with its model's bias, and held between the camera's near and
// far.
pub spec fn View.sorting_depth(self, seen: SubunitVector, depth_bias: Int) -> Int {
  claim @has_depth(result)

  min(max(seen.z.floor_div(subunits) + depth_bias, @camera.near), @camera.far - 1)
}

// The buckets divide the depths from 0 to the camera's far evenly. A total is three times a mean.
pub spec fn View.is_bucket_for(self, bucket: Int, total_depth: Int) -> Bool {
  bucket * (3 * @camera.far) <= total_depth * @bucket_count < (bucket + 1) * (3 * @camera.far)
}

pub spec fn View.has_depth(self, depth: Int) -> Bool { @camera.near <= depth < @camera.far }

// The pieces share one bucket, so that nothing is drawn between them.
pub fn View.cut_face(
  self,
  face: Face,
  blend: Blend,
  points: [ClipPoint; 3],
  bucket: u16,
) -> List<Packet> {
  claim never panics
  claim result.size <= max_corners
  claim result.size == @piece_count(face.as_solid(), points)
  claim every packet in result {
    packet.bucket == bucket
      and packet.paint.is_part_of(face.paint)
      and packet.blend == blend
      and @can_see(packet.corners, face)
  }

  // What's left of the face is split into pieces, and each that can be seen gets a packet.
  spec all = split(@outline(points), does_warp(face, points))
  claim result.map(packet => packet.corners)
    == all.map(piece => points_of(piece)).filter(corners => @can_see(corners, face))

  var packets = List<Packet>()
  for piece in split(@outline(points), does_warp(face, points)) {
    corners = points_of(piece)
    if @can_see(corners, face) {
      packets.push(Packet { bucket, corners, paint: paint_for_piece(face.paint, piece), blend })
    }
  }

  packets
}

// Returns the corners of what's left of a face, on the screen.
fn View.outline(self, points: [ClipPoint; 3]) -> List<ScreenCorner> {
  claim never panics
  claim result.size <= max_corners

  spec left = @frustum.cut(points[0], points[1], points[2])
  claim result.size == left.size
  claim every at, corner in left { result[at].point == @frustum.project(corner.point) }

  polygon = @frustum.cut(points[0], points[1], points[2])
  polygon.map(corner => ScreenCorner(@frustum.project(corner.point), corner.weights))
}

// A face that's flat, or all at one depth, looks the same however it's split.
fn does_warp(face: Face, points: [ClipPoint; 3]) -> Bool {
  face.paint is not :flat(_) and not (points[0].z == points[1].z and points[1].z == points[2].z)
}

spec fn View.piece_count(self, face: Face, points: [ClipPoint; 3]) -> Int {
  opaque
  split(@outline(points), does_warp(face, points)).count(piece => @can_see(points_of(piece), face))
}

// A face's bucket comes from the mean depth of its three corners.
pub fn View.bucket_for(self, total_depth: Int) -> u16 {
  proved require 0 <= total_depth < 3 * @camera.far
  claim result < @bucket_count and @is_bucket_for(result, total_depth)

  u16(total_depth * @bucket_count / (3 * Int(@camera.far)))
}

// A triangle gets no packet if it has no area, faces away or lies beyond one side of the screen.
pub inline fn View.can_see(self, corners: [Point; 3], face: Face) -> Bool {
  [a, b, c] = corners
  area = doubled_area(corners)
  (area > 0 or (area < 0 and face.is_two_sided))
    and max(a.x, max(b.x, c.x)) > 0
    and min(a.x, min(b.x, c.x)) < @width
    and max(a.y, max(b.y, c.y)) > 0
    and min(a.y, min(b.y, c.y)) < @height
}
