// The triangles that are left of a face that's cut.

import ./frustum { Corner, max_corners }
import ./packet { Coordinates, Mapping, Paint, Point, Texel, doubled_area, is_mapped }
import ./picture { Color }

// Returns twice the area of the triangles that join a hub to each edge of an outline.
pub fn fan_area(hub: Point, outline: [Point]) -> Int {
  proved require outline.size <= max_corners

  var total = 0
  for at, point in outline {
    total += doubled_area([hub, point, outline[(at + 1) % outline.size]]).abs()
  }

  total
}

pub fn paint_for_piece(whole: Paint, piece: [Corner; 3]) -> Paint {
  proved require every corner in piece { corner.can_blend() }
  claim result.is_part_of(whole)

  match whole {
    :flat(_) => whole
    :smooth([a, b, c]) => :smooth(map_corners(piece, corner => Color {
      red: corner.blend([a.red, b.red, c.red]),
      green: corner.blend([a.green, b.green, c.green]),
      blue: corner.blend([a.blue, b.blue, c.blue]),
    }))
    :textured(mapping) => {
      [a, b, c] = mapping.corners
      u = coordinates_for_piece([a.u, b.u, c.u], piece)
      v = coordinates_for_piece([a.v, b.v, c.v], piece)
      corners = [Texel(u[0], v[0]), Texel(u[1], v[1]), Texel(u[2], v[2])]
      :textured(Mapping { ..mapping, corners })
    }
  }
}

// A thin piece can round wholly onto its face's highest coordinate. That would name the texel that
// starts there, which isn't the face's.
fn coordinates_for_piece(whole: [u8; 3], piece: [Corner; 3]) -> [u8; 3] {
  proved require every corner in piece { corner.can_blend() }
  claim every texel: u8 {
    if is_mapped(texel, result) { is_mapped(texel, whole) }
  }

  rounded = map_corners(piece, corner => corner.blend(whole))
  last = Coordinates(whole).last
  if Coordinates(rounded).last > last { [last; 3] } else { rounded }
}

pub inline fn map_corners<T: Plain>(piece: [Corner; 3], convert: fn(Corner) -> T) -> [T; 3] {
  [convert(piece[0]), convert(piece[1]), convert(piece[2])]
}
