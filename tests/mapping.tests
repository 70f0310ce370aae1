// A face shows only the texels that were mapped onto it, and each in its place.

import polycon {
  Camera, Color, Face, Mapping, Mesh, Model, Paint, Picture, Position, Rotation, Settings, Texel,
  Texture, Vertex,
}
import random
import ./helpers/chance { random_vertex }
import ./helpers/colors { black, green, red, white }
import ./helpers/frames {
  Rectangle, counts, left_half, pixels_of, rectangle_of, render, right_half,
}
import ./helpers/meshes { flag, mapped, quad, square, tile, upright }

// Maps a red and a green texel onto a square of 200 pixels, and expects stripes of equal width.
fn expect_stripes(from: Texel, to: Texel, stripes: [Color]) {
  model = Model { mesh: mapped(square(), from, to), position: Position(0, 0, 256) }
  picture = render(Camera {}, [model], [Texture(2, 1, [red, green])]).picture
  for y in 20..220 {
    for x in 0..200 {
      expect picture.color_at(60 + x, y) == stripes[x * stripes.size / 200]
    }
  }
}

test "stretched texels are equally wide, mirrored or not" {
  expect_stripes(Texel(0, 0), Texel(2, 1), [red, green])
  expect_stripes(Texel(2, 0), Texel(0, 1), [green, red])
}

test "a flag that isn't cut has its two halves in place, at the usual costs" {
  model = Model { mesh: flag(), position: Position(0, 0, 256) }
  frame = render(Camera {}, [model], [Texture(2, 1, [red, green])])
  expect rectangle_of(frame, red) == left_half
  expect rectangle_of(frame, green) == right_half
  expect counts(frame) == (2, 1432, 85_872)
}

test "a texture repeats evenly" {
  expect_stripes(Texel(0, 0), Texel(4, 1), [red, green, red, green])
}

test "a mapping with no width shows the texel that starts there" {
  expect_stripes(Texel(1, 0), Texel(1, 1), [green])
}

test "the longest mapping stops short of the last column of the widest texture" {
  mesh = mapped(square(128), Texel(0, 0), Texel(255, 1))
  texture = Texture(256, 1, List.filled(254, red) + [white, green])
  frame = render(Camera {}, [Model { mesh, position: Position(0, 0, 256) }], [texture])
  expect rectangle_of(frame, red) == Rectangle { columns: (32, 286), rows: (0, 239) }
  expect rectangle_of(frame, white) == Rectangle { columns: (287, 287), rows: (0, 239) }
  expect pixels_of(frame, green) == 0 and counts(frame) == (2, 1432, 128_752)
}

// It's red, but for a green patch from (16, 16) to (24, 24).
fn sheet() -> Texture {
  Texture(64, 64, List.filled_by(64 * 64, at => if 16 <= at % 64 < 24 and 16 <= at / 64 < 24 {
    green
  } else {
    red
  }))
}

test "a patch of a sheet has no fringe, at any roll" {
  model = Model {
    mesh: mapped(square(), Texel(16, 16), Texel(24, 24)),
    position: Position(0, 0, 300),
    rotation: Rotation { roll: 64 * each(0..64) },
  }

  frame = render(Camera {}, [model], [sheet()])
  flat = render(Camera {}, [Model { ..model, mesh: quad(square()) }])
  expect pixels_of(frame, red) == 0
  expect pixels_of(frame, green) > 0 and frame.picture == flat.picture
}

test "the edge of a tile that's cut close to the camera shows its own patch" {
  camera = Camera { position: Position(110, 17, 0), rotation: Rotation { pitch: -1024 } }
  frame = render(camera, [Model { mesh: mapped(tile(), Texel(16, 16), Texel(24, 24)) }], [sheet()])
  for y in 0..240 {
    for x in 0..320 {
      expect frame.picture.color_at(x, y) == if x <= 8 { green } else { black }
    }
  }
}

// Each texel has its number in its low byte, so a picture tells which texels it shows.
fn numbered_strip(width: Int, height: Int) -> Texture {
  Texture(width, height, List.filled_by(256, n => Color(255, u8(n / 32 * 8), u8(n % 32 * 8))))
}

// Most are close together, since rounding matters most where a texel covers many pixels.
fn random_coordinates(edit rng: random.Rng) -> List<u8> {
  spread = [2, 3, 9, 256][rng.below(4)]
  lowest = rng.below(257 - spread)
  [0, 1, 2].map(_ => u8(lowest + rng.below(spread)))
}

fn is_mapped(texel: Int, coordinates: [u8]) -> Bool {
  coordinates.all(at => at == texel)
    or (coordinates.any(at => at <= texel) and coordinates.any(at => at > texel))
}

test "any face, cut or whole, shows only the texels between its corners" (seed: u32) {
  var rng = random.new(seed)
  strips = [numbered_strip(256, 1), numbered_strip(1, 256)]
  for _ in 0..20 {
    (us, vs) = (random_coordinates(edit rng), random_coordinates(edit rng))
    corners = [Texel(us[0], vs[0]), Texel(us[1], vs[1]), Texel(us[2], vs[2])]
    face = Face {
      corners: [0, 1, 2],
      paint: :textured(Mapping { texture: 0, corners }),
      is_two_sided: true,
    }

    reach = [20, 200, 30_000][rng.below(3)]
    mesh = Mesh([0, 1, 2].map(_ => random_vertex(edit rng, reach)), [face])
    camera = Camera { position: Position(0, 0, -40), focal_length: u16(8 << rng.below(6)) }

    for axis, coordinates in [us, vs] {
      frame = render(camera, [Model { mesh }], [strips[axis]], Settings { width: 41, height: 30 })
      for pixel in frame.picture.pixels {
        if pixel != black.pixel() { expect is_mapped(pixel & 255, coordinates) }
      }
    }
  }
}

test "two texels meet in the middle of the widest screen" {
  strip = upright(-100, 100, -1, 1)
  model = Model { mesh: mapped(strip, Texel(0, 0), Texel(2, 1)), position: Position(0, 0, 256) }
  frame = render(Camera { focal_length: 5120 }, [model], [Texture(2, 1, [red, green])], Settings {
    width: 4096,
    height: 2,
  })

  expect pixels_of(frame, red) == 2 * 2000 and pixels_of(frame, green) == 2 * 2000
}

test "a texture stays in place as the camera comes up to it, and its face is cut" {
  mesh = mapped(square(), Texel(0, 0), Texel(2, 1))
  model = Model { mesh, position: Position(0, 0, each(104, 100, 60, 40, 16)) }
  frame = render(Camera {}, [model], [Texture(2, 1, [red, green])])
  expect (pixels_of(frame, red), pixels_of(frame, green)) == (160 * 240, 160 * 240)
}

test "texels meet where they should on a cut face that's off center" {
  model = Model { mesh: mapped(square(), Texel(0, 0), Texel(2, 1)), position: Position(20, 0, 64) }
  picture = render(Camera {}, [model], [Texture(2, 1, [red, green])]).picture

  // They meet 80 pixels right of the middle, give or take the pixel that a corner snaps to.
  for y in 0..240 {
    expect (picture.color_at(238, y), picture.color_at(241, y)) == (red, green)
  }
}

// Returns the coordinate at (x, y) of a face that squarely faces the camera.
fn coordinate_at(vertices: [Vertex], coordinates: [u8], x: F64, y: F64) -> F64 {
  var total = 0.0, whole = 0.0
  for at, coordinate in coordinates {
    (b, c) = (vertices[(at + 1) % 3], vertices[(at + 2) % 3])
    weight = (F64(b.x) - x) * (F64(c.y) - y) - (F64(c.x) - x) * (F64(b.y) - y)
    total += weight * F64(coordinate)
    whole += weight
  }

  total / whole
}

// Such a face doesn't warp, so each of its texels has one right place.
test "a face that squarely faces the camera has each texel in its place, however it's cut" (
  seed: u32,
) {
  var rng = random.new(seed)
  strips = [numbered_strip(256, 1), numbered_strip(1, 256)]
  for _ in 0..20 {
    (us, vs) = (random_coordinates(edit rng), random_coordinates(edit rng))
    corners = [Texel(us[0], vs[0]), Texel(us[1], vs[1]), Texel(us[2], vs[2])]
    paint = Paint.textured(Mapping { texture: 0, corners })
    (reach, z) = ([20, 200, 2000, 8000][rng.below(4)], i16(16 + rng.below(100)))
    vertices = [0, 1, 2].map(_ => Vertex { ..random_vertex(edit rng, reach), z })
    mesh = Mesh(vertices, [Face { corners: [0, 1, 2], paint, is_two_sided: true }])

    // Three corners in a line give no texel a place.
    if not coordinate_at(vertices, us, 0.0, 0.0).is_finite() { continue }

    for axis, coordinates in [us, vs] {
      settings = Settings { width: 40, height: 30 }
      picture = render(Camera {}, [Model { mesh }], [strips[axis]], settings).picture
      expect_texels_in_place(picture, vertices, coordinates)
    }
  }
}

fn expect_texels_in_place(picture: Picture, vertices: [Vertex], coordinates: [u8]) {
  pixel_size = F64(vertices[0].z) / F64(Camera {}.focal_length)
  at_middle = coordinate_at(vertices, coordinates, 0.0, 0.0)
  per_column = coordinate_at(vertices, coordinates, pixel_size, 0.0) - at_middle
  per_row = coordinate_at(vertices, coordinates, 0.0, -pixel_size) - at_middle

  // A corner may be off by half a pixel each way, and by a pixel's worth of a texel that's 500
  // wide.
  slack = (per_column.abs() + per_row.abs()) / 2.0 + 1.0 / 500.0
  for at, pixel in picture.pixels {
    if pixel == black.pixel() { continue }
    x = F64(at % picture.width - picture.width / 2) + 0.5
    y = F64(at / picture.width - picture.height / 2) + 0.5
    exact = at_middle + per_column * x + per_row * y
    expect F64(pixel & 255) - slack <= exact <= F64(pixel & 255) + 1.0 + slack
  }
}

// Each texel is 16 units wide, and they're black and white by turns.
test "magnified texels start where they should, on a long wall that's cut" {
  focal_length = each(u16(256), 480)
  wall = Model { mesh: mapped(square(2040), Texel(0, 0), Texel(255, 1)) }
  stripes = Texture(256, 1, List.filled_by(256, at => [black, white][at % 2]))
  zoom = Int(focal_length) / 16
  for x in 1400..=1800 {
    camera = Camera { position: Position(i32(x), -1725, -16), focal_length }
    pixels = render(camera, [wall], [stripes]).picture.pixels
    for column in 0..320 {
      // The column on each side of a texel's start may show either texel.
      along = column - 160 + zoom * (2040 + x)
      texel = (along - 1) / (16 * zoom)
      if texel != (along + 1) / (16 * zoom) { continue }
      wanted = [black, white][texel % 2].pixel()
      for row in 0..240 { expect pixels[row * 320 + column] == wanted }
    }
  }
}

test "texels up to 500 pixels wide are in their places, on a mapping of any length" (seed: u32) {
  var rng = random.new(seed)
  strips = [numbered_strip(256, 1)]
  for _ in 0..20 {
    // At this depth, a unit is 16 pixels.
    (length, texel_width) = (1 + rng.below(255), 1 + rng.below(31))
    width = length * texel_width
    left = -rng.below(width)
    (right, top) = (i16(left + width), i16(1 + rng.below(4000)))
    vertices = [Vertex(i16(left), top, 16), Vertex(right, 0, 16), Vertex(i16(left), -top, 16)]
    us: [u8; 3] = [0, u8(length), 0]
    paint =
      Paint.textured(Mapping { texture: 0, corners: [Texel(0, 0), Texel(us[1], 0), Texel(0, 0)] })
    mesh = Mesh(vertices, [Face { corners: [0, 1, 2], paint }])
    frame = render(Camera {}, [Model { mesh }], strips, Settings { width: 1000, height: 2 })
    expect_texels_in_place(frame.picture, vertices, us)
  }
}
