// How a face becomes packets, if it passes the camera's near or reaches far off the screen.
//
// 1. `Frustum.cut`, in frustum.stet, leaves a polygon of `ClipCorner`s. Each has weights that say
//    where it is on the face.
// 2. `View.outline` snaps those to `ScreenCorner`s, which keep the weights.
// 3. `split`, in pieces.stet, makes triangles of that outline. They meet at one of its corners, or
//    if its paint warps, at the point that `middle_of` finds in middle.stet.
// 4. `View.can_see` discards those that would paint nothing, such as the ones with no area.
// 5. `paint_for_piece`, in pieces.stet, gives each of the rest its colors or texels by the weights.

part of view

// The pieces share one bucket, so that nothing is drawn between them.
pub fn View.cut_face(
  self,
  face: Face,
  blend: Blend,
  points: [ClipPoint; 3],
  bucket: u16,
) -> List<Packet> {
  claim never panics
  claim result.size <= max_corners
  claim every packet in result {
    packet.bucket == bucket
      and packet.paint.is_part_of(face.paint)
      and packet.blend == blend
      and @can_see(packet.corners, face)
      and doubled_area(packet.corners) != 0
  }

  // What's left of the face is split into pieces, and each that can be seen gets a packet.
  spec all = split(@outline(points), does_warp(face, points))
  claim result.map(packet => packet.corners)
    == all.map(piece => points_of(piece)).filter(corners => @can_see(corners, face))

  var packets = List<Packet>()
  for piece in split(@outline(points), does_warp(face, points)) {
    corners = points_of(piece)
    if @can_see(corners, face) {
      packets.push(Packet { bucket, corners, paint: paint_for_piece(face.paint, piece), blend })
    }
  }

  packets
}

// Returns the corners of what's left of a face, on the screen.
fn View.outline(self, points: [ClipPoint; 3]) -> List<ScreenCorner> {
  claim never panics
  claim result.size <= max_corners

  spec left = @frustum.cut(points[0], points[1], points[2])
  claim result.size == left.size
  claim every at, corner in left { result[at].point == @frustum.project(corner.point) }

  polygon = @frustum.cut(points[0], points[1], points[2])
  polygon.map(corner => ScreenCorner(@frustum.project(corner.point), corner.weights))
}

// A face that's flat, or all at one depth, looks the same however it's split.
fn does_warp(face: Face, points: [ClipPoint; 3]) -> Bool {
  face.paint is not :flat(_) and not (points[0].z == points[1].z and points[1].z == points[2].z)
}
