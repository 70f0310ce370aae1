// A face that passes the camera or reaches far off the screen is cut, and still looks right.

import polycon {
  Camera, Color, Face, Mapping, Mesh, Model, OutOfSpace, Paint, Position, Settings, Texel, Vertex,
}
import random
import ../src/packet { Coordinates, PacketMapping, PacketPaint }
import ./helpers/chance { random_vertex, within }
import ./helpers/colors { green, white }
import ./helpers/frames { counts, pixels_of, render }
import ./helpers/meshes { mapped, plain_texture, quad, square, triangle }
import ./helpers/packets { corners_of, packets_of }

test "a floor that passes under the camera is cut, and its pieces share a bucket" {
  floor = [Vertex(0, 0, -1000), Vertex(-30, 0, 1024), Vertex(30, 0, 1024)]
  packets = packets_of(triangle(floor, Position(0, -8, 0)))
  expect packets.map(packet => packet.bucket) == [86, 86]
  expect corners_of(packets[0]) == [(-81, 248), (153, 122), (168, 122)]
}

test "only a two-sided floor can be seen from below, even if it's cut" (is_two_sided: Bool) {
  floor = [Vertex(0, 0, -1000), Vertex(-30, 0, 1024), Vertex(30, 0, 1024)]
  expect packets_of(triangle(floor, Position(0, 4, 0), is_two_sided)).size == 2 * Int(is_two_sided)
}

// Its first corner is cut off, three quarters of the way to the other two.
fn long_floor(paint: Paint) -> Model {
  floor = [Vertex(0, 0, -284), Vertex(-8, 0, 116), Vertex(8, 0, 116)]
  triangle(floor, Position(0, -4, 0), paint: paint)
}

const three_packets = Settings { packets_per_buffer: 3 }

test "a flat face that's cut takes the fewest packets that fill it" {
  settings = each(Settings {}, three_packets)
  frame = render(Camera {}, [long_floor(:flat(white))], settings: settings)
  expect pixels_of(frame, white) == 6270 and counts(frame) == (2, 1392, 12_142)
}

test "a cut face whose paint warps takes two more packets, and needs room for them" {
  mapping = Mapping { texture: 0, corners: [Texel(0, 0), Texel(1, 0), Texel(0, 1)] }
  models = [long_floor(each(Paint.smooth([white; 3]), Paint.textured(mapping)))]
  textures = [plain_texture(white)]
  frame = render(Camera {}, models, textures)
  expect pixels_of(frame, white) == 6270 and counts(frame) == (4, 1472, 18_460)
  expect render(Camera {}, models, textures, three_packets) fails OutOfSpace {
    needed: 4,
    capacity: 3,
  }
}

test "a cut face that's all at one depth takes no more packets when it's textured" {
  (mesh, painter_cycles) =
    each((quad(square(), white), 82_672), (mapped(square(), Texel(0, 0), Texel(1, 1)), 159_472))

  frame = render(Camera {}, [Model { mesh, position: Position(0, 0, 16) }], [plain_texture(white)])
  expect pixels_of(frame, white) == 76_800 and counts(frame) == (2, 1432, painter_cycles)
}

// Each piece runs from the middle along one edge of what's left of the long floor.
fn paints_after_cut(paint: Paint) -> List<PacketPaint> {
  packets_of(long_floor(paint)).map(packet => packet.paint)
}

test "a cut corner gets the color that the face has there" {
  (a, b, c) = (Color(200, 0, 255), Color(0, 200, 255), Color(9, 9, 9))
  (middle, rim) = (Color(43, 84, 156), [Color(50, 150, 255), b, c, Color(57, 7, 71)])
  expect paints_after_cut(:smooth([a, b, c]))
    == [0, 1, 2, 3].map(at => PacketPaint.smooth([middle, rim[at], rim[(at + 1) % 4]]))
}

test "a cut corner gets the texel that the face has there" {
  (a, b, c) = (Texel(0, 80), Texel(40, 0), Texel(9, 9))
  mapping = Mapping { texture: 3, corners: [a, b, c], tint: Color(1, 2, 3) }
  us: [u16; 4] = [30 * 256, 40 * 256, 9 * 256, 27 * 64]
  vs: [u16; 4] = [20 * 256, 0, 9 * 256, 107 * 64]
  expect paints_after_cut(:textured(mapping)) == [0, 1, 2, 3].map(at => {
    u = Coordinates { corners: [5029, us[at], us[(at + 1) % 4]], last: 39 }
    v = Coordinates { corners: [4982, vs[at], vs[(at + 1) % 4]], last: 79 }
    PacketPaint.textured(PacketMapping { texture: 3, u, v, tint: mapping.tint })
  })
}

// The rest compares faces, most of them cut, with what a ray through each pixel would hit. It's in
// floating point, and shares none of the package's cutting or projection.

type Triple = [F64; 3]

fn dot(a: Triple, b: Triple) -> F64 { a[0] * b[0] + a[1] * b[1] + a[2] * b[2] }

fn cross(a: Triple, b: Triple) -> Triple {
  [a[1] * b[2] - a[2] * b[1], a[2] * b[0] - a[0] * b[2], a[0] * b[1] - a[1] * b[0]]
}

// Returns the lines on the screen that bound a face: its three edges, and where it gets too near. A
// line's product with a pixel's ray is how many pixels that one is inside it.
fn outline(corners: [Triple], near: F64) -> List<Triple> {
  edges = [0, 1, 2].map(at => cross(corners[at], corners[(at + 1) % 3]))
  normal = [0, 1, 2].map(axis => edges[0][axis] + edges[1][axis] + edges[2][axis])
  too_near: Triple = [-near * normal[0], -near * normal[1], volume(corners) - near * normal[2]]
  (edges + [too_near]).map(line => {
    // A face that's all at one depth has its last line infinitely far off.
    length = max((line[0] * line[0] + line[1] * line[1]).sqrt(), F64.epsilon())
    scale = if volume(corners) > 0.0 { length } else { -length }
    [line[0] / scale, line[1] / scale, line[2] / scale]
  })
}

// This is negative if the camera sees the face's front, and 0 if it sees it edge-on.
fn volume(corners: [Triple]) -> F64 { dot(corners[0], cross(corners[1], corners[2])) }

test "a face is painted just where rays hit it, for any lens and screen" (seed: u32) {
  var rng = random.new(seed)
  for _ in 0..10 {
    (width, height) = [(41, 30), (4096, 2), (3, 4095)][rng.below(3)]
    depth = 4 << rng.below(13)
    camera = Camera {
      focal_length: u16(1 + rng.below((2 << rng.below(16)) - 1)),
      near: i32(1 + rng.below(depth / 2)),
      far: i32.max_value(),
    }

    // The corners reach well past the screen and behind the camera, if a mesh can hold them.
    reach = (depth * (max(width, height) + 300) / camera.focal_length).clamp(2, 32_767)
    vertices = [0, 1, 2].map(_ => {
      Vertex { ..random_vertex(edit rng, reach), z: i16(within(edit rng, depth)) }
    })

    expect_hits(camera, Settings { width, height }, vertices, is_two_sided: rng.below(2) == 0)
  }
}

fn expect_hits(camera: Camera, settings: Settings, vertices: [Vertex], is_two_sided: Bool) {
  corners: List<Triple> = vertices.map(vertex => [F64(vertex.x), F64(vertex.y), F64(vertex.z)])
  if volume(corners) == 0.0 { return }

  // A face with one side is turned toward the camera.
  order: [u16; 3] = if volume(corners) < 0.0 or is_two_sided { [0, 1, 2] } else { [2, 1, 0] }
  mesh = Mesh(vertices, [Face { corners: order, paint: :flat(green), is_two_sided }])
  pixels = render(camera, [Model { mesh }], settings: settings).picture.pixels

  // A corner snaps by half a pixel each way. Before that, each of five cuts can move it by a 4096th
  // of a unit, which matters most if it's near, and out at the guard band.
  Settings { width, height, .. } = settings
  slack = 0.71 + 5.0 * F64(max(width, height) / 2 + 128) / (4096.0 * F64(camera.near))
  lines = outline(corners, F64(camera.near))
  for at, pixel in pixels {
    (x, y) = (F64(at % width - width / 2) + 0.5, F64(height / 2 - at / width) - 0.5)
    ray = [x, y, F64(camera.focal_length)]
    if pixel == green.pixel() {
      expect lines.all(line => dot(line, ray) > -slack)
    } else {
      expect lines.any(line => dot(line, ray) < slack)
    }
  }
}
