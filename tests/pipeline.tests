// These tests see only what the package's users do.

import polycon {
  BadTexture, Camera, Color, Costs, Face, Frame, Mapping, Mesh, MissingTexture, MissingVertex,
  Model, NoSuchTexture, OutOfSpace, Pipeline, Position, Rotation, Settings, Texel, Texture, Vertex,
}

const red = Color(255, 0, 0)
const green = Color(0, 255, 0)
const blue = Color(0, 0, 255)
const small = Settings { width: 16, height: 12, packets_per_buffer: 4, buckets: 8 }
const camera = Camera { focal_length: 100, far: 800 }

// A square of two faces. At a depth of 100, it's 8 pixels wide.
fn square(color: Color, z: i32, is_optional: Bool = false) -> Model {
  mesh = Mesh(
    [Vertex(-4, -4, 0), Vertex(-4, 4, 0), Vertex(4, 4, 0), Vertex(4, -4, 0)],
    [
      Face { corners: [0, 1, 2], paint: :flat(color) },
      Face { corners: [0, 2, 3], paint: :flat(color) },
    ],
  )

  Model { mesh, position: Position(0, 0, z), is_optional }
}

fn center(frame: Frame?) -> Color? { (try frame).picture.color_at(8, 6) }

fn render(models: [Model], settings: Settings = small, view: Camera = camera) -> Frame {
  var pipeline = Pipeline(settings)
  _ = pipeline.submit(view, models)
  pipeline.flush() else panic("a frame was submitted")
}

test "each picture comes back a frame later, and only once" {
  var pipeline = Pipeline(small)
  expect pipeline.flush() is none
  expect pipeline.submit(camera, [square(red, 100)]) is none
  expect center(pipeline.submit(camera, [square(green, 100)])) == red
  expect center(pipeline.submit(camera, [], background: blue)) == green
  expect center(pipeline.flush()) == blue
  expect pipeline.flush() is none
}

test "a refused frame harms neither the one before it nor the one after" {
  var pipeline = Pipeline(small)
  _ = pipeline.submit(camera, [square(red, 200)])
  expect pipeline.submit(camera, List.filled(3, square(blue, 100))) fails OutOfSpace {
    needed: 6,
    capacity: 4,
  }

  expect center(pipeline.submit(camera, [square(green, 200)])) == red
  expect center(pipeline.flush()) == green
}

test "a nearer bucket covers a farther one, whichever is listed first" {
  expect center(render([square(red, 199), square(green, 200)])) == red
  expect center(render([square(green, 200), square(red, 199)])) == red
}

test "inside a bucket the later model is on top, even if it's farther" (first: Bool, second: Bool) {
  expect center(render([square(red, 100, first), square(green, 199, second)])) == green
  expect center(render([square(green, 199, first), square(red, 100, second)])) == red
}

test "a depth bias changes a model's bucket, but not its size or when it's dropped" {
  biased = Model { ..square(red, 100, is_optional: true), depth_bias: each(200, i32.max_value()) }
  models = [square(green, 200, is_optional: true), biased]
  expect center(render(models)) == green and render(models).picture.color_at(4, 2) == red
  expect render(models, Settings { ..small, packets_per_buffer: 2 }).dropped == [0]
}

test "a dropped model leaves no trace, even if half of it would fit" {
  aside = Model { ..square(green, 200, is_optional: true), position: Position(12, 0, 200) }
  near = square(red, 100, is_optional: true)
  frame = render([aside, near], Settings { ..small, packets_per_buffer: 3 })
  expect frame.dropped == [0] and frame.packets == 2
  expect frame.picture == render([near]).picture
  expect frame.picture != render([aside, near]).picture
}

test "a frame's cycles add up from its costs, and the slower unit stalls the other" {
  geometry = 8 * 1 + 200 + 4 * 24 + 2 * 16 + 2 * 40
  painting = 12 * 20 + 8 * 1 + 2 * 24 + 64 * 10
  var pipeline = Pipeline(Settings { ..small, costs: Costs { flat_pixel: 10 } })
  _ = pipeline.submit(camera, [square(red, 100)])

  first = try pipeline.submit(camera, [square(red, 100)])
  expect first.geometry_cycles == geometry and first.painter_cycles == painting
  expect first.painter_stall == geometry and first.geometry_stall == painting - geometry

  second = try pipeline.flush()
  expect second.painter_stall == 0 and second.geometry_stall == painting
  expect pipeline.timeline.cycles == geometry + 2 * painting
  expect pipeline.timeline.geometry.stalls == 2 and pipeline.timeline.painter.stalls == 1
}

fn textured_square(texture: u16) -> Model {
  plain = square(red, 100)
  mapping = Mapping { texture, corners: [Texel(0, 0); 3] }
  faces = plain.mesh.faces().map(face => Face { ..face, paint: :textured(mapping) })
  Model { ..plain, mesh: Mesh(plain.mesh.vertices(), faces) }
}

test "a face gets the texture that it names, and one that's missing is refused at once" {
  var pipeline = Pipeline(small, [Texture(1, 1, [green]), Texture(1, 1, [blue])])
  _ = pipeline.submit(camera, [textured_square(1)])
  expect pipeline.submit(camera, [textured_square(0), textured_square(2)]) fails MissingTexture {
    model: 1,
    texture: 2,
  }

  expect center(pipeline.flush()) == blue
}

test "a missing texture is refused even on a model that's optional, unseen or would be dropped" {
  settings = Settings { ..small, packets_per_buffer: each(0, 4) }
  var pipeline = Pipeline(settings, [Texture(1, 1, [green])])
  position = Position(0, 0, each(100, -100))
  model = Model { ..textured_square(1), position, is_optional: each(true, false) }
  expect pipeline.submit(camera, [model]) fails MissingTexture { model: 0, texture: 1 }
  expect pipeline.flush() is none and pipeline.timeline.cycles == 0
}

test "a missing texture is refused whichever face of a mesh names it" {
  var faces = [u16(0), 1, 0].map(texture => textured_square(texture).mesh.faces()[0])
  faces.rotate_left(each(0..3))
  model = Model { mesh: Mesh(textured_square(0).mesh.vertices(), faces) }
  var pipeline = Pipeline(small, [Texture(1, 1, [green])])
  expect pipeline.submit(camera, [model]) fails MissingTexture { model: 0, texture: 1 }
}

test "each refusal's message has its numbers in the right places" {
  expect OutOfSpace { needed: 6, capacity: 4 }.text()
    == "the required models need 6 packets, but a buffer holds 4"
  expect MissingTexture { model: 1, texture: 2 }.text().starts_with("model 1 uses texture 2,")
  expect NoSuchTexture { index: 5, count: 2 }.text().contains("texture 5 to replace, among the 2 ")
  expect MissingVertex { face: 3, vertex: 7 }.text().starts_with("face 3 uses vertex 7,")
  expect BadTexture { width: 2, height: 3, colors: 5 }.text().ends_with("is 2 by 3 with 5 colors")
}

test "each paint has its own cost for a pixel" {
  flat = square(red, 100)
  faces = flat.mesh.faces().map(face => Face { ..face, paint: :smooth([red, green, blue]) })
  smooth = Model { ..flat, mesh: Mesh(flat.mesh.vertices(), faces), position: Position(0, 0, 200) }
  textured = Model { ..textured_square(0), position: Position(0, 0, 400) }

  costs = Costs { flat_pixel: 3, smooth_pixel: 5, textured_pixel: 7 }
  var pipeline =
    Pipeline(Settings { ..small, packets_per_buffer: 6, costs }, [Texture(1, 1, [green])])
  _ = pipeline.submit(camera, [flat, smooth, textured])
  expect pipeline.flush()?.painter_cycles == 12 * 20 + 8 + 6 * 24 + 64 * 3 + 16 * 5 + 4 * 7
}

// An octahedron whose faces are seen from the inside.
fn closed_room(radius: i16) -> Mesh {
  vertices: List<Vertex> = [
    Vertex(0, 0, radius),
    Vertex(radius, 0, 0),
    Vertex(0, 0, -radius),
    Vertex(-radius, 0, 0),
    Vertex(0, radius, 0),
    Vertex(0, -radius, 0),
  ]

  var faces = List<Face>()
  for side in 0..4 {
    (left, right) = (u16(side), u16((side + 1) % 4))
    faces.push(Face { corners: [left, 4, right], paint: :flat(red) })
    faces.push(Face { corners: [right, 5, left], paint: :flat(red) })
  }

  Mesh(vertices, faces)
}

test "no background shows through a closed room, whether it's one model or eight" (
  look: Rotation,
  spin: Rotation,
  x: i8,
  y: i8,
  z: i8,
) {
  room = Model { mesh: closed_room(each(500, 32_000)), rotation: spin }
  view = Camera {
    position: Position(x, y, z),
    rotation: look,
    focal_length: each(12, 200),
    near: 1,
    far: 40_000,
  }

  frame = render([room], Settings { width: 41, height: 30 }, view)
  expect frame.picture.pixels.all(pixel => pixel == red.pixel())

  walls = room.mesh.faces().map(face => {
    vertices = face.corners.map(corner => room.mesh.vertices()[corner])
    Model { ..room, mesh: Mesh(vertices, [Face { ..face, corners: [0, 1, 2] }]) }
  })

  apart = render(walls, Settings { width: 41, height: 30 }, view)
  expect apart.picture == frame.picture and apart.painter_cycles == frame.painter_cycles
}
