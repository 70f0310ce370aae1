import ../tests/helpers/meshes { triangle, wedge }
import ../tests/helpers/packets { packets_of }
import ./scene { Position }

test "only a two-sided face can be seen from behind" (is_two_sided: Bool) {
  behind = Camera { position: Position(0, 0, 512), rotation: Rotation { yaw: 2048 } }
  expect packets_of(triangle(wedge, Position(0, 0, 0), is_two_sided), behind).size
    == Int(is_two_sided)
}

test "a face that's out of view takes no packet" {
  position = each(
    Position(0, 0, -256),
    Position(0, 0, 15),
    Position(0, 0, 8192),
    Position(160, 0, 256),
    Position(-260, 0, 256),
    Position(0, 120, 256),
    Position(0, -220, 256),
  )

  expect packets_of(triangle(wedge, position, is_two_sided: true)).is_empty()
}

test "the faces of a model that's wholly out of view aren't looked at" {
  var unit = GeometryUnit(Camera {}, 320, 240, 1024)
  unit.process(triangle(wedge, Position(0, 0, 500)))
  unit.process(triangle(wedge, Position(0, 0, -500)))
  expect unit.work == Work { models: 2, vertices: 6, faces: 1 }
}

test "no camera or model overflows the arithmetic" (
  camera: Camera,
  vertices: [Vertex; 3],
  position: Position,
  rotation: Rotation,
  side: Side,
  bucket_count: BucketCount,
) {
  model = triangle(vertices, each(position, camera.position), is_two_sided: true)
  var unit = GeometryUnit(Camera { ..camera, near: each(1, camera.near) }, side, side, bucket_count)
  unit.process(Model { ..model, rotation, is_sprite: each(false, true) })
  expect unit.packets.all(packet => packet.bucket < bucket_count)
}
