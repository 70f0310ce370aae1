import ./frustum { Frustum }
import ./packet { Mapping }
import ./scene { Camera, Vertex }

// A half rounds up.
fn weighted_mean(corner: ScreenCorner, values: [u8], scale: Int = 1) -> Int {
  total = [0, 1, 2].sum(i => corner.weights[i] * values[i] * scale)
  (F64(total) / F64(corner.weights.sum())).round().to_int() else panic("it's finite")
}

// A piece ends on the same texel as its face.
fn snapped(piece: Piece, whole: [u8]) -> Coordinates {
  highest = whole.sorted()[2]
  Coordinates {
    corners: map_corners(piece, corner => u16(weighted_mean(corner, whole, scale: 256))),
    last: if whole.min() == highest { highest } else { highest - 1 },
  }
}

test "each corner of a piece gets the nearest color and subtexel to its mix of the face's" (
  vertices: [Vertex; 3],
  colors: [Color; 3],
  mapping: Mapping,
) {
  frustum = Frustum(Camera { near: 1 }, 320, 240)
  points = vertices.map(vertex => frustum.clip_point(vertex.vector().in_subunits()))
  polygon = frustum.cut(points[0], points[1], points[2])
  outline = polygon.map(corner => ScreenCorner(frustum.project(corner.point), corner.weights))
  for piece in split(outline, does_warp: each(false, true)) {
    expect paint_for_piece(:smooth(colors), piece) == :smooth(
      map_corners(
        piece,
        corner => Color(
          u8(weighted_mean(corner, colors.map(color => color.red))),
          u8(weighted_mean(corner, colors.map(color => color.green))),
          u8(weighted_mean(corner, colors.map(color => color.blue))),
        ),
      )
    )

    u = snapped(piece, mapping.corners.map(texel => texel.u))
    v = snapped(piece, mapping.corners.map(texel => texel.v))
    expect paint_for_piece(:textured(mapping), piece)
      == :textured(PacketMapping { texture: mapping.texture, u, v, tint: mapping.tint })
  }
}

fn outline_of(points: [(i16, i16)]) -> List<ScreenCorner> {
  points.map(((x, y)) => ScreenCorner(Point { x, y }, [1, 1, 1]))
}

fn is_folded(pieces: [Piece]) -> Bool { pieces.any(piece => doubled_area(points_of(piece)) < 0) }

test "a dent of one pixel neither folds a piece nor takes the others off the middle" {
  var outline = outline_of([(0, 0), (399, 300), (400, 300), (0, 400), (-50, 100)])
  outline.rotate_left(each(0..5))
  middle = middle_of(outline)
  expect is_folded(fan(middle, outline))

  pieces = split(outline, does_warp: true)
  expect not is_folded(pieces)
  expect pieces.all(piece => piece[0] == middle or area(piece) <= 400)
}

test "a sliver whose middle snaps to outside it doesn't fold" {
  outline = outline_of([(-128, 88), (123, 83), (343, 93), (-128, 89)])
  expect is_folded(fan(middle_of(outline), outline))
  expect not is_folded(split(outline, does_warp: true))
}

test "a fan from a corner has no area on the two edges that meet there" {
  pieces = split(outline_of([(0, 0), (10, 0), (10, 10), (0, 10)]), does_warp: false)
  expect pieces.map(area) == [0, 100, 100, 0]
}
