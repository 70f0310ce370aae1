import ./frustum { Frustum }
import ./scene { Camera, Vertex }

// The weights make a whole of 65,536, and a half rounds up.
fn weighted_mean(corner: Corner, values: [u8]) -> u8 {
  total = [0, 1, 2].sum(i => corner.weights[i] * values[i])
  u8((F64(total) / 65_536.0).round().to_int() else panic("it's finite"))
}

// A piece that lies wholly on its face's highest coordinate shows the texel that ends there.
fn snapped(piece: [Corner; 3], whole: [u8]) -> List<u8> {
  nearest = piece.map(corner => weighted_mean(corner, whole))
  is_on_end = nearest.min() == whole.max() and whole.min() != whole.max()
  if is_on_end { nearest.map(at => at - 1) } else { nearest }
}

test "each corner of a piece gets the nearest color and texel to its mix of the face's" (
  vertices: [Vertex; 3],
  colors: [Color; 3],
  mapping: Mapping,
) {
  frustum = Frustum(Camera { near: 1 }, 320, 240)
  points = vertices.map(vertex => frustum.clip_point(vertex.vector()))
  polygon = frustum.cut(points[0], points[1], points[2])
  for last in 2..polygon.size {
    piece = [polygon[0], polygon[last - 1], polygon[last]]
    expect paint_for_piece(:smooth(colors), piece) == :smooth(
      map_corners(
        piece,
        corner => Color(
          weighted_mean(corner, colors.map(color => color.red)),
          weighted_mean(corner, colors.map(color => color.green)),
          weighted_mean(corner, colors.map(color => color.blue)),
        ),
      )
    )

    u = snapped(piece, mapping.corners.map(texel => texel.u))
    v = snapped(piece, mapping.corners.map(texel => texel.v))
    corners = [Texel(u[0], v[0]), Texel(u[1], v[1]), Texel(u[2], v[2])]
    expect paint_for_piece(:textured(mapping), piece) == :textured(Mapping { ..mapping, corners })
  }
}
