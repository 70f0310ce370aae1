import ../tests/helpers/colors { gray }

test "a mesh is refused if a face uses a vertex that it doesn't have" {
  faces: List<Face> = [
    Face { corners: [0, 1, 2], paint: :flat(gray) },
    Face { corners: [0, 3, 1], paint: :flat(gray) },
  ]
  expect Mesh(List.filled(3, Vertex(0, 0, 0)), faces) fails MissingVertex { face: 1, vertex: 3 }
  expect Mesh(List.filled(4, Vertex(0, 0, 0)), faces).faces() == faces
}

test "distance is to the middle of the turned mesh, wherever the camera looks" (
  rotation: Rotation,
) {
  mesh = Mesh([Vertex(-5, 0, 20), Vertex(0, 1, 21), Vertex(5, 80, 40)], [])
  model = Model { mesh, position: Position(0, 0, 100), rotation: Rotation { yaw: 1024 } }
  camera = Camera { position: Position(0, 0, -20), rotation }
  expect camera.farness(model) == 4 * (30 * 30 + 40 * 40 + 120 * 120)
}

test "distance is exact across the whole world" {
  (low, high) = (i32.min_value(), i32.max_value())
  model = Model { mesh: Mesh([], []), position: Position(high, high, high) }
  camera = Camera { position: Position(low, low, low) }
  expect camera.farness(model) == 4 * i128(0xffff_ffff) * 0xffff_ffff * 3
}
