// These tests see only what the package's users do.

import polycon {
  BadTexture, Camera, Costs, Face, Mesh, MissingTexture, MissingVertex, Model, NoSuchTexture,
  OutOfSpace, Paint, Pipeline, Position, Rotation, Settings, Texel, Texture, Vertex,
}
import ./helpers/colors { blue, green, red }
import ./helpers/frames { center, render }
import ./helpers/meshes { mapped, painted, square }
import ./helpers/small_console { card, small, small_camera, small_frame }

test "each picture comes back a frame later, and only once" {
  var pipeline = Pipeline(small)
  expect pipeline.flush() is none
  expect pipeline.submit(small_camera, [card(red, 100)]) is none
  expect center(pipeline.submit(small_camera, [card(green, 100)])) == red
  expect center(pipeline.submit(small_camera, [], background: blue)) == green
  expect center(pipeline.flush()) == blue
  expect pipeline.flush() is none
}

test "a refused frame harms neither the one before it nor the one after" {
  var pipeline = Pipeline(small)
  _ = pipeline.submit(small_camera, [card(red, 200)])
  expect pipeline.submit(small_camera, List.filled(3, card(blue, 100))) fails OutOfSpace {
    needed: 6,
    capacity: 4,
  }

  expect center(pipeline.submit(small_camera, [card(green, 200)])) == red
  expect center(pipeline.flush()) == green
}

test "a nearer bucket covers a farther one, whichever is listed first" {
  expect center(small_frame([card(red, 199), card(green, 200)])) == red
  expect center(small_frame([card(green, 200), card(red, 199)])) == red
}

test "inside a bucket the later model is on top, even if it's farther" (first: Bool, second: Bool) {
  expect center(small_frame([card(red, 100, first), card(green, 199, second)])) == green
  expect center(small_frame([card(green, 199, first), card(red, 100, second)])) == red
}

test "a depth bias changes a model's bucket, but not its size or when it's dropped" {
  biased = Model { ..card(red, 100, is_optional: true), depth_bias: each(200, i32.max_value()) }
  models = [card(green, 200, is_optional: true), biased]
  expect center(small_frame(models)) == green and small_frame(models).picture.color_at(4, 2) == red
  expect small_frame(models, Settings { ..small, packets_per_buffer: 2 }).dropped == [0]
}

test "a dropped model leaves no trace, even if half of it would fit" {
  aside = Model { ..card(green, 200, is_optional: true), position: Position(12, 0, 200) }
  near = card(red, 100, is_optional: true)
  frame = small_frame([aside, near], Settings { ..small, packets_per_buffer: 3 })
  expect frame.dropped == [0] and frame.packets == 2
  expect frame.picture == small_frame([near]).picture
  expect frame.picture != small_frame([aside, near]).picture
}

test "a frame's cycles add up from its costs, and the slower unit stalls the other" {
  geometry = 8 * 1 + 200 + 4 * 24 + 2 * 16 + 2 * 40
  painting = 12 * 20 + 8 * 1 + 2 * 24 + 64 * 10
  var pipeline = Pipeline(Settings { ..small, costs: Costs { flat_pixel: 10 } })
  _ = pipeline.submit(small_camera, [card(red, 100)])

  first = try pipeline.submit(small_camera, [card(red, 100)])
  expect first.geometry_cycles == geometry and first.painter_cycles == painting
  expect first.painter_stall == geometry and first.geometry_stall == painting - geometry

  second = try pipeline.flush()
  expect second.painter_stall == 0 and second.geometry_stall == painting
  expect pipeline.timeline.cycles == geometry + 2 * painting
  expect pipeline.timeline.geometry.stalls == 2 and pipeline.timeline.painter.stalls == 1
}

fn textured_card(texture: u16) -> Model {
  Model { ..card(red, 100), mesh: mapped(square(4), Texel(0, 0), Texel(0, 0), texture) }
}

test "a face gets the texture that it names, and one that's missing is refused at once" {
  var pipeline = Pipeline(small, [Texture(1, 1, [green]), Texture(1, 1, [blue])])
  _ = pipeline.submit(small_camera, [textured_card(1)])
  expect pipeline.submit(small_camera, [textured_card(0), textured_card(2)]) fails MissingTexture {
    model: 1,
    texture: 2,
  }

  expect center(pipeline.flush()) == blue
}

test "a missing texture is refused even on a model that's optional, unseen or would be dropped" {
  settings = Settings { ..small, packets_per_buffer: each(0, 4) }
  var pipeline = Pipeline(settings, [Texture(1, 1, [green])])
  position = Position(0, 0, each(100, -100))
  model = Model { ..textured_card(1), position, is_optional: each(true, false) }
  expect pipeline.submit(small_camera, [model]) fails MissingTexture { model: 0, texture: 1 }
  expect pipeline.flush() is none and pipeline.timeline.cycles == 0
}

test "a missing texture is refused whichever face of a mesh names it" {
  var faces = [u16(0), 1, 0].map(texture => textured_card(texture).mesh.faces()[0])
  faces.rotate_left(each(0..3))
  model = Model { mesh: Mesh(textured_card(0).mesh.vertices(), faces) }
  var pipeline = Pipeline(small, [Texture(1, 1, [green])])
  expect pipeline.submit(small_camera, [model]) fails MissingTexture { model: 0, texture: 1 }
}

test "each refusal's message has its numbers in the right places" {
  expect OutOfSpace { needed: 6, capacity: 4 }.text()
    == "the required models need 6 packets, but a buffer holds 4"
  expect MissingTexture { model: 1, texture: 2 }.text().starts_with("model 1 uses texture 2,")
  expect NoSuchTexture { index: 5, count: 2 }.text().contains("texture 5 to replace, among the 2 ")
  expect MissingVertex { face: 3, vertex: 7 }.text().starts_with("face 3 uses vertex 7,")
  expect BadTexture { width: 2, height: 3, colors: 5 }.text().ends_with("is 2 by 3 with 5 colors")
}

test "each paint has its own cost for a pixel" {
  flat = card(red, 100)
  mesh = painted(square(4), [Paint.smooth([red, green, blue]); 2])
  smooth = Model { mesh, position: Position(0, 0, 200) }
  textured = Model { ..textured_card(0), position: Position(0, 0, 400) }

  costs = Costs { flat_pixel: 3, smooth_pixel: 5, textured_pixel: 7 }
  var pipeline =
    Pipeline(Settings { ..small, packets_per_buffer: 6, costs }, [Texture(1, 1, [green])])
  _ = pipeline.submit(small_camera, [flat, smooth, textured])
  expect pipeline.flush()?.painter_cycles == 12 * 20 + 8 + 6 * 24 + 64 * 3 + 16 * 5 + 4 * 7
}

// An octahedron whose faces are seen from the inside.
fn closed_room(radius: i16) -> Mesh {
  vertices: List<Vertex> = [
    Vertex(0, 0, radius),
    Vertex(radius, 0, 0),
    Vertex(0, 0, -radius),
    Vertex(-radius, 0, 0),
    Vertex(0, radius, 0),
    Vertex(0, -radius, 0),
  ]

  var faces = List<Face>()
  for side in 0..4 {
    (left, right) = (u16(side), u16((side + 1) % 4))
    faces.push(Face { corners: [left, 4, right], paint: :flat(red) })
    faces.push(Face { corners: [right, 5, left], paint: :flat(red) })
  }

  Mesh(vertices, faces)
}

test "no background shows through a closed room, whether it's one model or eight" (
  look: Rotation,
  spin: Rotation,
  x: i8,
  y: i8,
  z: i8,
) {
  room = Model { mesh: closed_room(each(500, 32_000)), rotation: spin }
  camera = Camera {
    position: Position(x, y, z),
    rotation: look,
    focal_length: each(12, 200),
    near: 1,
    far: 40_000,
  }

  frame = render(camera, [room], settings: Settings { width: 41, height: 30 })
  expect frame.picture.pixels.all(pixel => pixel == red.pixel())

  walls = room.mesh.faces().map(face => {
    vertices = face.corners.map(corner => room.mesh.vertices()[corner])
    Model { ..room, mesh: Mesh(vertices, [Face { ..face, corners: [0, 1, 2] }]) }
  })

  apart = render(camera, walls, settings: Settings { width: 41, height: 30 })
  expect apart.picture == frame.picture and apart.painter_cycles == frame.painter_cycles
}
