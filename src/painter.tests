import random
import ../tests/helpers/colors { black, white }
import ../tests/helpers/plain_painter
import ./packet { PacketPaint, Paint }

const screen_width = 37
const screen_height = 11

fn point(x: Int, y: Int) -> Point { Point { x: i16(x), y: i16(y) } }

// A pipeline refuses a texture that it doesn't have, so a generated paint gets one of these two.
fn loaded(packet: Packet) -> Packet {
  :textured(mapping) = packet.paint else return packet
  Packet { ..packet, paint: :textured(PacketMapping { ..mapping, texture: mapping.texture % 2 }) }
}

fn triangle(a: Point, b: Point, c: Point, paint: Paint = :flat(white)) -> Packet {
  loaded(Packet { bucket: 0, corners: [a, b, c], paint: PacketPaint(paint) })
}

fn drawn(packets: [Packet]) -> Canvas {
  var canvas = Canvas(screen_width, screen_height, black)
  textures = plain_painter.pattern_textures()
  for packet in packets { canvas.draw(packet, textures) }
  canvas
}

fn expect_plain_picture(packets: [Packet]) {
  expect drawn(packets).into_picture().pixels
    == plain_painter.paint(packets, screen_width, screen_height, black)
}

fn point_near_screen(edit rng: random.Rng, margin: Size) -> Point {
  point(
    rng.below(screen_width + 2 * margin) - margin,
    rng.below(screen_height + 2 * margin) - margin,
  )
}

test "a triangle has the pixels whose centers it holds, but not those on its right edge" {
  picture = drawn([triangle(point(0, 0), point(4, 0), point(0, 4))]).into_picture()
  rows = [0, 1, 2, 3].map(y => [0, 1, 2, 3].count(x => picture.color_at(x, y) == white))
  expect rows == [3, 2, 1, 0]
}

test "overlapping triangles match the plain painter's" (seed: u32, paints: [Paint; 6]) {
  var rng = random.new(seed)
  margin = each(0, 20, 30_000)
  expect_plain_picture(paints.map(paint => {
    corners = [0, 1, 2].map(_ => point_near_screen(edit rng, margin))
    triangle(corners[0], corners[1], corners[2], paint)
  }))
}

test "blended triangles match the plain painter's" (seed: u32, layers: [(Paint, Blend); 6]) {
  var rng = random.new(seed)
  expect_plain_picture(layers.map(((paint, blend)) => {
    corners = [0, 1, 2].map(_ => point_near_screen(edit rng, 20))
    Packet { ..triangle(corners[0], corners[1], corners[2], paint), blend }
  }))
}

test "any packet at all matches the plain painter's" (packet: Packet) {
  expect_plain_picture([loaded(packet)])
}

test "a fan of triangles paints each pixel exactly once" (seed: u32) {
  var rng = random.new(seed)
  hub = point_near_screen(edit rng, 0)
  reach = each(1, 9, 30_000)
  rim = [(0, 0), (1, 0), (1, 1), (0, 1)].map(((x, y)) => {
    point(
      x * screen_width + (2 * x - 1) * rng.below(reach),
      y * screen_height + (2 * y - 1) * rng.below(reach),
    )
  })

  canvas = drawn([0, 1, 2, 3].map(i => triangle(hub, rim[i], rim[(i + 1) % 4])))
  expect canvas.work == Work { packets: 4, flat_pixels: screen_width * screen_height }
  expect canvas.into_picture().pixels.all(pixel => pixel == white.pixel())
}

test "a color between two of the picture's levels is dithered into a checkerboard" {
  paint = Paint.smooth([Color(128, 0, 255); 3])
  picture = drawn([triangle(point(0, 0), point(9, 0), point(0, 9), paint)]).into_picture()
  (darker, lighter) = (Color(123, 0, 255), Color(132, 0, 255))
  expect [0, 1, 2].map(x => picture.color_at(x, 0)) == [darker, lighter, darker]
  expect [0, 1, 2].map(x => picture.color_at(x, 1)) == [lighter, darker, lighter]
}

test "a texture at its own size is copied exactly, and repeats" {
  paint = Paint.textured(Mapping { texture: 0, corners: [Texel(0, 0), Texel(99, 0), Texel(0, 99)] })
  picture = drawn([triangle(point(0, 0), point(99, 0), point(0, 99), paint)]).into_picture()
  texture = plain_painter.pattern_textures()[0]
  for at, pixel in picture.pixels {
    expect pixel == texture.pixels[at / screen_width % 8 * 32 + at % screen_width % 32]
  }
}
