part of view

// Each pair has a way across the view and a depth, and `pixel` counts from the screen's middle.
proof fn rounding_adds_little(pixel: Int, seen: (Int, Int), exact: (Int, Int)) {
  require seen == (exact.0.floor_div(4096), exact.1.floor_div(4096))
  require seen.1 >= subunits, 256 * seen.0.abs() <= 288 * seen.1
  require is_nearest(pixel, 256 * seen.0, seen.1)
  claim 3 * (pixel * exact.1 - 256 * exact.0).abs() <= 2 * exact.1

  lost = exact.1 - 4096 * seen.1
  prove pixel.abs() <= 288
  prove (pixel * lost).abs() <= 288 * 4096
  prove pixel * exact.1 == 4096 * (pixel * seen.1) + pixel * lost
}

// Whether these are the pieces for the edges from 1 up to `end`, with the first corner as the hub.
spec fn View.has_inner_pieces(
  self,
  packets: [Packet],
  face: Face,
  polygon: [Corner],
  end: Int,
) -> Bool {
  opaque
  (every at in 1..end { @has_piece(packets, face, @fan_piece(polygon, 0, at)) })
    and every packet in packets {
      any at in 1..end { packet.corners == @fan_piece(polygon, 0, at) }
    }
}

proof fn fan_grows(
  view: View,
  before: [Packet],
  after: [Packet],
  face: Face,
  polygon: [Corner],
  at: Int,
  corners: [Point; 3],
) {
  require at >= 1, view.has_inner_pieces(before, face, polygon, at)
  require corners == view.fan_piece(polygon, 0, at)
  require if view.can_see(corners, face) {
    after.last() is some(packet) and packet.corners == corners and after == before + [packet]
  } else {
    after == before
  }

  claim view.has_inner_pieces(after, face, polygon, at + 1)
}

// The two edges that touch the hub make pieces with no area.
proof fn inner_pieces_make_a_fan(view: View, packets: [Packet], face: Face, polygon: [Corner]) {
  require every corner in polygon { view.frustum.can_project(corner.point) }
  require view.has_inner_pieces(packets, face, polygon, max(polygon.size - 1, 1))
  claim view.is_fan(packets, face, polygon, 0)
}

proof fn fan_rotates(
  view: View,
  packets: [Packet],
  face: Face,
  polygon: [Corner],
  rotated: [Corner],
  hub: Int,
) {
  require 0 <= hub < polygon.size, rotated == polygon[hub..] + polygon[..hub]
  require view.is_fan(packets, face, rotated, 0)
  claim view.is_fan(packets, face, polygon, hub)

  size = polygon.size
  prove every at in 0..size {
    view.has_piece(packets, face, view.fan_piece(polygon, hub, at))
  } by {
    piece_rotates(view, polygon, rotated, hub, around(at + size - hub, size))
  }

  prove every at in 0..size {
    view.fan_piece(rotated, 0, at) == view.fan_piece(polygon, hub, around(at + hub, size))
  }
}

proof fn piece_rotates(view: View, polygon: [Corner], rotated: [Corner], hub: Int, at: Int) {
  require 0 <= hub < polygon.size,
    0 <= at < polygon.size,
    rotated == polygon[hub..] + polygon[..hub]
  claim view.fan_piece(rotated, 0, at)
    == view.fan_piece(polygon, hub, around(at + hub, polygon.size))
}

spec fn around(at: Int, size: Int) -> Int {
  if at < size { at } else { at - size }
}

proof fn corners_rotate(view: View, polygon: [Corner], rotated: [Corner], hub: Int) {
  require 0 <= hub < polygon.size, rotated == polygon[hub..] + polygon[..hub]
  require every corner in polygon {
    view.frustum.can_project(corner.point) and corner.can_blend()
  }

  claim every corner in rotated {
    view.frustum.can_project(corner.point) and corner.can_blend()
  }
}
