part of view

// The two edges that touch the hub make pieces with no area.
proof fn inner_pieces_make_a_fan(view: View, packets: [Packet], face: Face, polygon: [Corner]) {
  require every corner in polygon { view.frustum.can_project(corner.point) }
  require every at in 1..polygon.size - 1 {
    view.has_piece(packets, face, view.fan_piece(polygon, 0, at))
  }

  require every packet in packets {
    any at in 1..polygon.size - 1 { packet.corners == view.fan_piece(polygon, 0, at) }
  }

  claim view.is_fan(packets, face, polygon, 0)
}

proof fn fan_rotates(
  view: View,
  packets: [Packet],
  face: Face,
  polygon: [Corner],
  rotated: [Corner],
  hub: Int,
) {
  require 0 <= hub < polygon.size, rotated == polygon[hub..] + polygon[..hub]
  require view.is_fan(packets, face, rotated, 0)
  claim view.is_fan(packets, face, polygon, hub)

  size = polygon.size
  prove every at in 0..size {
    view.has_piece(packets, face, view.fan_piece(polygon, hub, at))
  } by {
    piece_rotates(view, polygon, rotated, hub, around(at + size - hub, size))
  }

  prove every at in 0..size {
    view.fan_piece(rotated, 0, at) == view.fan_piece(polygon, hub, around(at + hub, size))
  }
}

proof fn piece_rotates(view: View, polygon: [Corner], rotated: [Corner], hub: Int, at: Int) {
  require 0 <= hub < polygon.size,
    0 <= at < polygon.size,
    rotated == polygon[hub..] + polygon[..hub]
  claim view.fan_piece(rotated, 0, at)
    == view.fan_piece(polygon, hub, around(at + hub, polygon.size))
}

spec fn around(at: Int, size: Int) -> Int {
  if at < size { at } else { at - size }
}
