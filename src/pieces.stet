// The triangles that are left of a face that's cut.

import ./frustum { Corner, max_corners }
import ./packet { Coordinates, PacketMapping, PacketPaint, Paint, Point, doubled_area }
import ./picture { Color }

// Returns twice the area of the triangles that join a hub to each edge of an outline.
pub fn fan_area(hub: Point, outline: [Point]) -> Int {
  proved require outline.size <= max_corners

  var total = 0
  for at, point in outline {
    total += doubled_area([hub, point, outline[(at + 1) % outline.size]]).abs()
  }

  total
}

pub fn paint_for_piece(whole: Paint, piece: [Corner; 3]) -> PacketPaint {
  proved require every corner in piece { corner.can_blend() }
  claim result.is_part_of(whole)

  match PacketPaint(whole) {
    :flat(color) => :flat(color)
    :smooth([a, b, c]) => :smooth(map_corners(piece, corner => Color {
      red: level_at(corner, [a.red, b.red, c.red]),
      green: level_at(corner, [a.green, b.green, c.green]),
      blue: level_at(corner, [a.blue, b.blue, c.blue]),
    }))
    :textured(mapping) => :textured(PacketMapping {
      ..mapping,
      u: coordinates_for_piece(mapping.u, piece),
      v: coordinates_for_piece(mapping.v, piece),
    })
  }
}

fn level_at(corner: Corner, levels: [u8; 3]) -> u8 {
  proved require corner.can_blend()

  u8(corner.blend([levels[0], levels[1], levels[2]]))
}

fn coordinates_for_piece(whole: Coordinates, piece: [Corner; 3]) -> Coordinates {
  proved require every corner in piece { corner.can_blend() }
  claim every texel: Int {
    if result.has_texel(texel) { whole.has_texel(texel) }
  }

  Coordinates { ..whole, corners: map_corners(piece, corner => corner.blend(whole.corners)) }
}

pub inline fn map_corners<T: Plain>(piece: [Corner; 3], convert: fn(Corner) -> T) -> [T; 3] {
  [convert(piece[0]), convert(piece[1]), convert(piece[2])]
}
