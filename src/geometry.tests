import random
import ../tests/helpers/chance { random_position }
import ../tests/helpers/colors { gray }
import ../tests/helpers/float_turning { vertex_at }
import ../tests/helpers/meshes { triangle }
import ../tests/helpers/packets { corners_of, packets_of }
import ./fixed { Rotation }
import ./packet { Coordinates, Mapping, PacketMapping, Paint, Texel }
import ./picture { Color }
import ./scene { Position }
import ./spans { Scanner }

const wedge = [Vertex(0, 0, 0), Vertex(0, 100, 0), Vertex(100, 0, 0)]

test "a face becomes a packet, in the bucket for its mean depth" {
  leaning = [Vertex(0, 0, 0), Vertex(0, 100, 512), Vertex(100, 0, 0)]
  [packet] = packets_of(triangle(leaning, Position(0, 0, 512))) else panic("it has one face")
  expect corners_of(packet) == [(160, 120), (160, 95), (210, 120)]
  expect packet.bucket == 85 and packet.paint == :flat(gray)
}

test "only a two-sided face can be seen from behind" (is_two_sided: Bool) {
  behind = Camera { position: Position(0, 0, 512), rotation: Rotation { yaw: 2048 } }
  expect packets_of(triangle(wedge, Position(0, 0, 0), is_two_sided), behind).size
    == Int(is_two_sided)
}

test "a face that's out of view takes no packet" {
  position = each(
    Position(0, 0, -256),
    Position(0, 0, 15),
    Position(0, 0, 8192),
    Position(160, 0, 256),
    Position(-260, 0, 256),
    Position(0, 120, 256),
    Position(0, -220, 256),
  )

  expect packets_of(triangle(wedge, position, is_two_sided: true)).is_empty()
}

test "the farthest face in view is in the last bucket" {
  expect packets_of(triangle(wedge, Position(0, 0, 8191))).map(packet => packet.bucket) == [1023]
}

test "a floor that passes under the camera is cut, and its pieces share a bucket" {
  floor = [Vertex(0, 0, -1000), Vertex(-30, 0, 1024), Vertex(30, 0, 1024)]
  packets = packets_of(triangle(floor, Position(0, -8, 0)))
  expect packets.map(packet => packet.bucket) == [86, 86]
  expect corners_of(packets[0]) == [(-81, 248), (153, 122), (168, 122)]
}

test "only a two-sided floor can be seen from below, even if it's cut" (is_two_sided: Bool) {
  floor = [Vertex(0, 0, -1000), Vertex(-30, 0, 1024), Vertex(30, 0, 1024)]
  expect packets_of(triangle(floor, Position(0, 4, 0), is_two_sided)).size == 2 * Int(is_two_sided)
}

test "each corner counts once toward a face's bucket, whether or not it's cut" {
  // A corner behind the camera counts as being at its near, 16.
  (nearest, bucket) = each((i16(400), (400 + 1000 + 4000) / 24), (-400, (16 + 1000 + 4000) / 24))
  var floor = [Vertex(0, 0, nearest), Vertex(-300, 0, 1000), Vertex(300, 0, 4000)]
  floor.rotate_left(each(0..3))
  packets = packets_of(triangle(floor, Position(0, -80, 0)))
  expect not packets.is_empty() and packets.all(packet => packet.bucket == bucket)
}

// Returns the paints of the pieces of a face whose first corner is cut off, three quarters of the
// way to the other two. Each piece runs from the middle along one edge of what's left.
fn paints_after_cut(paint: Paint) -> List<PacketPaint> {
  floor = [Vertex(0, 0, -284), Vertex(-8, 0, 116), Vertex(8, 0, 116)]
  packets_of(triangle(floor, Position(0, -4, 0), paint: paint)).map(packet => packet.paint)
}

test "a cut corner gets the color that the face has there" {
  (a, b, c) = (Color(200, 0, 255), Color(0, 200, 255), Color(9, 9, 9))
  (middle, rim) = (Color(43, 84, 156), [Color(50, 150, 255), b, c, Color(57, 7, 71)])
  expect paints_after_cut(:smooth([a, b, c]))
    == [0, 1, 2, 3].map(at => PacketPaint.smooth([middle, rim[at], rim[(at + 1) % 4]]))
}

test "a cut corner gets the texel that the face has there" {
  (a, b, c) = (Texel(0, 80), Texel(40, 0), Texel(9, 9))
  mapping = Mapping { texture: 3, corners: [a, b, c], tint: Color(1, 2, 3) }
  us: [u16; 4] = [30 * 256, 40 * 256, 9 * 256, 27 * 64]
  vs: [u16; 4] = [20 * 256, 0, 9 * 256, 107 * 64]
  expect paints_after_cut(:textured(mapping)) == [0, 1, 2, 3].map(at => {
    u = Coordinates { corners: [5029, us[at], us[(at + 1) % 4]], last: 39 }
    v = Coordinates { corners: [4982, vs[at], vs[(at + 1) % 4]], last: 79 }
    PacketPaint.textured(PacketMapping { texture: 3, u, v, tint: mapping.tint })
  })
}

test "the faces of a model that's wholly out of view aren't looked at" {
  var unit = GeometryUnit(Camera {}, 320, 240, 1024)
  unit.process(triangle(wedge, Position(0, 0, 500)))
  unit.process(triangle(wedge, Position(0, 0, -500)))
  expect unit.work == Work { models: 2, vertices: 6, faces: 1 }
}

test "a face at one place gets the same packets, whatever its model's origin and quarter turns" (
  look: Rotation,
  seed: u32,
) {
  var rng = random.new(seed)
  camera = Camera { position: random_position(edit rng, 300), rotation: look }
  for turns in 0..64 {
    // The corners lie all around the camera, so most faces that are in view are cut.
    places = [0, 1, 2].map(_ => random_position(edit rng, 1000))
    in_place = places.map(place => Vertex(i16(place.x), i16(place.y), i16(place.z)))

    origin = random_position(edit rng, 30_000)
    rotation = Rotation { yaw: turns * 1024, pitch: turns / 4 * -1024, roll: turns / 16 * 1024 }
    moved =
      triangle(places.map(place => vertex_at(place, origin, rotation)), origin, is_two_sided: true)
    expect packets_of(Model { ..moved, rotation }, camera)
      == packets_of(triangle(in_place, Position(0, 0, 0), is_two_sided: true), camera)
  }
}

fn expect_no_overlap(packets: [Packet]) {
  var runs = List<(Int, Int)>()
  for packet in packets {
    var scanner = Scanner.of(packet.corners, 240) else continue
    for y in scanner.row..scanner.end_row {
      span = scanner.next_span()
      (left, right) = (max(span.0, 0), min(span.1, 320))
      if left < right { runs.push((y * 320 + left, y * 320 + right)) }
    }
  }

  runs.sort_by_int(run => run.0)
  for at in 1..runs.size { expect runs[at - 1].1 <= runs[at].0 }
}

// Returns a place that's within a few pixels of the guard band, or a few units of the near plane.
fn place_near_cut(edit rng: random.Rng) -> Position {
  (side, inset, along) = (i32(2 * rng.below(2) - 1), i32(rng.below(8)), i32(rng.below(801) - 400))
  match rng.below(3) {
    0 => Position(side * (576 - inset), along, 512)
    1 => Position(along, side * (496 - inset), 512)
    else => Position(along / 40, side * inset, 16 + inset)
  }
}

test "faces that meet at a corner never overlap, however close to it they're cut" (
  seed: u32,
  is_two_sided: Bool,
) {
  paint = each(Paint.flat(gray), Paint.smooth([gray; 3]))
  var rng = random.new(seed)
  for _ in 0..20 {
    // Rounding does the most to a corner that's sharp or blunt.
    lean = i16(rng.below(2400))
    rim = [Vertex(lean, 600, 0), Vertex(900, 0, 0), Vertex(-lean, -600, 0), Vertex(-900, 0, 0)]
    position = place_near_cut(edit rng)
    rotation = Rotation {
      yaw: rng.below(512) - 256,
      pitch: rng.below(512) - 256,
      roll: rng.below(4096),
    }

    expect_no_overlap([0, 1, 2, 3].flat_map(i => {
      var vertices = [Vertex(0, 0, 0), rim[i], rim[(i + 1) % 4]]
      vertices.rotate_left(rng.below(3))
      packets_of(Model { ..triangle(vertices, position, is_two_sided, paint), rotation })
    }))
  }
}

test "no camera or model overflows the arithmetic" (
  camera: Camera,
  vertices: [Vertex; 3],
  position: Position,
  rotation: Rotation,
  side: Side,
  bucket_count: BucketCount,
) {
  model = triangle(vertices, each(position, camera.position), is_two_sided: true)
  var unit = GeometryUnit(Camera { ..camera, near: each(1, camera.near) }, side, side, bucket_count)
  unit.process(Model { ..model, rotation, is_sprite: each(false, true) })
  expect unit.packets.all(packet => packet.bucket < bucket_count)
}
