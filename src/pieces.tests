import ./frustum { Frustum }
import ./packet { Mapping }
import ./scene { Camera, Vertex }

// A half rounds up.
fn weighted_mean(corner: Corner, values: [u8], scale: Int = 1) -> Int {
  total = [0, 1, 2].sum(i => corner.weights[i] * values[i] * scale)
  (F64(total) / F64(corner.weights.sum())).round().to_int() else panic("it's finite")
}

// A piece ends on the same texel as its face.
fn snapped(piece: [Corner; 3], whole: [u8]) -> Coordinates {
  highest = whole.sorted()[2]
  Coordinates {
    corners: map_corners(piece, corner => u16(weighted_mean(corner, whole, scale: 256))),
    last: if whole.min() == highest { highest } else { highest - 1 },
  }
}

test "each corner of a piece gets the nearest color and subtexel to its mix of the face's" (
  vertices: [Vertex; 3],
  colors: [Color; 3],
  mapping: Mapping,
) {
  frustum = Frustum(Camera { near: 1 }, 320, 240)
  points = vertices.map(vertex => frustum.clip_point(vertex.vector().in_subunits()))
  polygon = frustum.cut(points[0], points[1], points[2])
  for last in 2..polygon.size {
    piece = [polygon[0], polygon[last - 1], polygon[last]]
    expect paint_for_piece(:smooth(colors), piece) == :smooth(
      map_corners(
        piece,
        corner => Color(
          u8(weighted_mean(corner, colors.map(color => color.red))),
          u8(weighted_mean(corner, colors.map(color => color.green))),
          u8(weighted_mean(corner, colors.map(color => color.blue))),
        ),
      )
    )

    u = snapped(piece, mapping.corners.map(texel => texel.u))
    v = snapped(piece, mapping.corners.map(texel => texel.v))
    expect paint_for_piece(:textured(mapping), piece)
      == :textured(PacketMapping { texture: mapping.texture, u, v, tint: mapping.tint })
  }
}
