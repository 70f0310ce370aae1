// How one frame's camera sees corners and faces. It keeps nothing from one model to the next.

import ./axes { Axes }
import ./blend { Blend }
import ./coverage { covered_is_between_corners, covered_is_inside, covers }
import ./fixed { Vector, max_offset, max_seen, subunits }
import ./frustum { ClipPoint, Corner, Frustum, edge_at, is_nearest, max_corners, needs_cutting }
import ./packet { Packet, Point, doubled_area }
import ./picture { Side }
import ./pieces { fan_area, map_corners, paint_for_piece }
import ./scene { Camera, Face }

part view_rules, proofs/view

// A packet holds its bucket in 16 bits.
pub type BucketCount = Int where 1 <= it <= 1 << 16

pub type View {
  pub readonly camera: Camera,
  axes: Axes,
  frustum: Frustum,
  width: Side,
  height: Side,
  pub readonly bucket_count: BucketCount,
}

// `on_screen` is only set for a vertex that needs no cutting.
pub data Transformed { point: ClipPoint, on_screen: Point, outcode: u8, depth: Int }

pub fn View.new(camera: Camera, width: Side, height: Side, bucket_count: BucketCount) -> View {
  axes = Axes(camera.rotation)
  View { camera, axes, frustum: Frustum(camera, width, height), width, height, bucket_count }
}

// Takes the way from the camera to a place along the world's axes, and returns it along its own,
// in subunits.
pub inline fn View.turn(self, offset: Vector) -> Vector {
  proved require offset.is_within(max_offset)

  @axes.measure(offset)
}

// `seen` is the way from the camera to a corner, along the camera's axes and in subunits.
pub inline fn View.transform(self, seen: Vector, depth_bias: i32) -> Transformed {
  proved require seen.is_within(max_seen)
  claim never panics
  claim result.depth == @sorting_depth(seen, depth_bias)

  point = @frustum.clip_point(seen)
  outcode = @frustum.outcode(point)
  on_screen = if (outcode & needs_cutting) == 0 {
    @frustum.project(point)
  } else {
    Point { x: 0, y: 0 }
  }

  // A corner that's too near or too far is sorted as if it were at that limit.
  depth = (seen.z.floor_div(subunits) + depth_bias).clamp(@camera.near, @camera.far - 1)
  Transformed { point, on_screen, outcode, depth }
}

// A corner's depth in whole units, with its model's bias, and held between the camera's near and
// far.
pub spec fn View.sorting_depth(self, seen: Vector, depth_bias: Int) -> Int {
  claim @has_depth(result)

  min(max(seen.z.floor_div(subunits) + depth_bias, @camera.near), @camera.far - 1)
}

// The buckets divide the depths from 0 to the camera's far evenly. A total is three times a mean.
pub spec fn View.is_bucket_for(self, bucket: Int, total_depth: Int) -> Bool {
  bucket * (3 * @camera.far) <= total_depth * @bucket_count < (bucket + 1) * (3 * @camera.far)
}

pub spec fn View.has_depth(self, depth: Int) -> Bool { @camera.near <= depth < @camera.far }

// The pieces share one bucket, so that nothing is drawn between them.
pub fn View.cut_face(
  self,
  face: Face,
  blend: Blend,
  points: [ClipPoint; 3],
  bucket: u16,
) -> List<Packet> {
  claim never panics
  claim result.size <= max_corners
  claim result.size == @piece_count(face.as_solid(), points)
  claim every packet in result {
    packet.bucket == bucket
      and packet.paint.is_part_of(face.paint)
      and packet.blend == blend
      and @can_see(packet.corners, face)
  }

  // The pieces join one corner of what's left to each of its edges.
  spec left = @frustum.cut(points[0], points[1], points[2])
  claim if left.is_empty() {
    result.is_empty()
  } else {
    any first in 0..left.size { @is_fan(result, face, left, first) }
  }

  var polygon = @frustum.cut(points[0], points[1], points[2])
  hub = @best_hub(polygon) else return []
  polygon.rotate_left(hub)
  proof corners_rotate(self, left, polygon, hub)

  var packets = List<Packet>()
  for last in 2..polygon.size {
    // The packets so far are the pieces for the edges before this one.
    invariant @has_inner_pieces(packets, face, polygon, last - 1)
    invariant packets.size == @seen_pieces(face.as_solid(), polygon, last - 1)

    spec before = packets
    piece = [polygon[0], polygon[last - 1], polygon[last]]
    corners = map_corners(piece, corner => @frustum.project(corner.point))

    // This is the piece for the edge that ends at `last`.
    prove corners == @fan_piece(polygon, 0, last - 1)
    if @can_see(corners, face) {
      paint = paint_for_piece(face.paint, piece)
      packets.push(Packet { bucket, corners, paint, blend })
    }

    proof fan_grows(self, before, packets, face, polygon, last - 1, corners)
  }

  proof inner_pieces_make_a_fan(self, packets, face, polygon)
  proof fan_rotates(self, packets, face, left, polygon, hub)
  packets
}

// Snapping can dent the outline, and then a fan from the wrong corner folds over, onto itself or
// the next face. A fold only adds area, so the smallest fan is the one to use.
fn View.best_hub(self, polygon: [Corner]) -> Size? {
  proved require polygon.size <= max_corners
  proved require every corner in polygon { @frustum.can_project(corner.point) }
  claim never panics
  claim if result is some(hub) { hub < polygon.size } else { polygon.is_empty() }

  outline = polygon.map(corner => @frustum.project(corner.point))
  outline.find_min_by(point => fan_area(point, outline))
}

spec fn View.piece_count(self, face: Face, points: [ClipPoint; 3]) -> Int {
  opaque
  polygon = @frustum.cut(points[0], points[1], points[2])
  hub = @best_hub(polygon) else return 0
  @seen_pieces(face, polygon[hub..] + polygon[..hub], polygon.size - 1)
}

// How many pieces can be seen, of those that join the first corner to the edges from 1 up to `end`.
spec fn View.seen_pieces(self, face: Face, polygon: [Corner], end: Int) -> Int {
  if end <= 1 { return 0 }
  is_seen = @fan_piece(polygon, 0, end - 1) is some(corners) and @can_see(corners, face)
  @seen_pieces(face, polygon, end - 1) + Int(is_seen)
}

spec fn View.is_fan(self, packets: [Packet], face: Face, polygon: [Corner], hub: Int) -> Bool {
  opaque
  (every at in 0..polygon.size { @has_piece(packets, face, @fan_piece(polygon, hub, at)) })
    and every packet in packets {
      any at in 0..polygon.size { packet.corners == @fan_piece(polygon, hub, at) }
    }
}

// The triangle on the screen that joins a polygon's hub to one of its edges.
spec fn View.fan_piece(self, polygon: [Corner], hub: Int, at: Int) -> [Point; 3]? {
  opaque
  if not (0 <= hub < polygon.size and 0 <= at < polygon.size) { return none }
  (a, (b, c)) = (polygon[hub].point, edge_at(polygon, at))
  if not (@frustum.can_project(a) and @frustum.can_project(b) and @frustum.can_project(c)) {
    return none
  }

  [@frustum.project(a), @frustum.project(b), @frustum.project(c)]
}

// A piece that can't be seen needs no packet.
spec fn View.has_piece(self, packets: [Packet], face: Face, piece: [Point; 3]?) -> Bool {
  piece is some(corners)
    and (not @can_see(corners, face) or any packet in packets { packet.corners == corners })
}

// A face's bucket comes from the mean depth of its three corners.
pub fn View.bucket_for(self, total_depth: Int) -> u16 {
  proved require 0 <= total_depth < 3 * @camera.far
  claim result < @bucket_count and @is_bucket_for(result, total_depth)

  u16(total_depth * @bucket_count / (3 * Int(@camera.far)))
}

// A triangle gets no packet if it has no area, faces away or lies beyond one side of the screen.
pub inline fn View.can_see(self, corners: [Point; 3], face: Face) -> Bool {
  [a, b, c] = corners
  area = doubled_area(corners)
  (area > 0 or (area < 0 and face.is_two_sided))
    and max(a.x, max(b.x, c.x)) > 0
    and min(a.x, min(b.x, c.x)) < @width
    and max(a.y, max(b.y, c.y)) > 0
    and min(a.y, min(b.y, c.y)) < @height
}
