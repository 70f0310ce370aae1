// These tests see only what the package's users do.

import polycon {
  BadTexture, Camera, Costs, Mesh, MissingTexture, MissingVertex, Model, NoSuchTexture, OutOfSpace,
  Paint, Pipeline, Position, Settings, Texel,
}
import ./helpers/colors { blue, green, red, white }
import ./helpers/frames { center, counts, rectangle_of, render, whole_square }
import ./helpers/meshes { mapped, painted, plain_texture, quad, square }
import ./helpers/small_console { card, small, small_camera }

test "each picture comes back a frame later, and only once" {
  var pipeline = Pipeline(small)
  expect pipeline.flush() is none
  expect pipeline.submit(small_camera, [card(red, 100)]) is none
  expect center(pipeline.submit(small_camera, [card(green, 100)])) == red
  expect center(pipeline.submit(small_camera, [], background: blue)) == green
  expect center(pipeline.flush()) == blue
  expect pipeline.flush() is none
}

test "a refused frame harms neither the one before it nor the one after" {
  var pipeline = Pipeline(small)
  _ = pipeline.submit(small_camera, [card(red, 200)])
  expect pipeline.submit(small_camera, List.filled(3, card(blue, 100))) fails OutOfSpace {
    needed: 6,
    capacity: 4,
  }

  expect center(pipeline.submit(small_camera, [card(green, 200)])) == red
  expect center(pipeline.flush()) == green
}

test "a frame's cycles add up from its costs, and the slower unit stalls the other" {
  geometry = 8 * 1 + 200 + 4 * 24 + 2 * 16 + 2 * 40
  painting = 12 * 20 + 8 * 1 + 2 * 24 + 64 * 10
  var pipeline = Pipeline(Settings { ..small, costs: Costs { flat_pixel: 10 } })
  _ = pipeline.submit(small_camera, [card(red, 100)])

  first = try pipeline.submit(small_camera, [card(red, 100)])
  expect first.geometry_cycles == geometry and first.painter_cycles == painting
  expect first.painter_stall == geometry and first.geometry_stall == painting - geometry

  second = try pipeline.flush()
  expect second.painter_stall == 0 and second.geometry_stall == painting
  expect pipeline.timeline.cycles == geometry + 2 * painting
  expect pipeline.timeline.geometry.stalls == 2 and pipeline.timeline.painter.stalls == 1
}

fn textured_card(texture: u16) -> Model {
  Model { ..card(red, 100), mesh: mapped(square(4), Texel(0, 0), Texel(0, 0), texture) }
}

test "a face gets the texture that it names, and one that's missing is refused at once" {
  var pipeline = Pipeline(small, [plain_texture(green), plain_texture(blue)])
  _ = pipeline.submit(small_camera, [textured_card(1)])
  expect pipeline.submit(small_camera, [textured_card(0), textured_card(2)]) fails MissingTexture {
    model: 1,
    texture: 2,
  }

  expect center(pipeline.flush()) == blue
}

test "a missing texture is refused even on a model that's optional, unseen or would be dropped" {
  settings = Settings { ..small, packets_per_buffer: each(0, 4) }
  var pipeline = Pipeline(settings, [plain_texture(green)])
  position = Position(0, 0, each(100, -100))
  model = Model { ..textured_card(1), position, is_optional: each(true, false) }
  expect pipeline.submit(small_camera, [model]) fails MissingTexture { model: 0, texture: 1 }
  expect pipeline.flush() is none and pipeline.timeline.cycles == 0
}

test "a missing texture is refused whichever face of a mesh names it" {
  var faces = [u16(0), 1, 0].map(texture => textured_card(texture).mesh.faces()[0])
  faces.rotate_left(each(0..3))
  model = Model { mesh: Mesh(textured_card(0).mesh.vertices(), faces) }
  var pipeline = Pipeline(small, [plain_texture(green)])
  expect pipeline.submit(small_camera, [model]) fails MissingTexture { model: 0, texture: 1 }
}

test "each refusal's message has its numbers in the right places" {
  expect OutOfSpace { needed: 6, capacity: 4 }.text()
    == "the required models need 6 packets, but a buffer holds 4"
  expect MissingTexture { model: 1, texture: 2 }.text().starts_with("model 1 uses texture 2,")
  expect NoSuchTexture { index: 5, count: 2 }.text().contains("texture 5 to replace, among the 2 ")
  expect MissingVertex { face: 3, vertex: 7 }.text().starts_with("face 3 uses vertex 7,")
  expect BadTexture { width: 2, height: 3, colors: 5 }.text().ends_with("is 2 by 3 with 5 colors")
}

test "each paint has its own cost for a pixel" {
  flat = card(red, 100)
  mesh = painted(square(4), [Paint.smooth([red, green, blue]); 2])
  smooth = Model { mesh, position: Position(0, 0, 200) }
  textured = Model { ..textured_card(0), position: Position(0, 0, 400) }

  costs = Costs { flat_pixel: 3, smooth_pixel: 5, textured_pixel: 7 }
  var pipeline =
    Pipeline(Settings { ..small, packets_per_buffer: 6, costs }, [plain_texture(green)])
  _ = pipeline.submit(small_camera, [flat, smooth, textured])
  expect pipeline.flush()?.painter_cycles == 12 * 20 + 8 + 6 * 24 + 64 * 3 + 16 * 5 + 4 * 7
}

test "on a screen with odd sides, the camera looks just left of the middle and above it" {
  model = Model { mesh: quad(square(), white), position: Position(0, 0, 256) }
  frame = render(Camera {}, [model], settings: Settings { width: 321, height: 241 })
  expect rectangle_of(frame, white) == whole_square and counts(frame) == (2, 1432, 45_892)
}
