// See-through faces.

import polycon { Blend, Camera, Color, Costs, Face, Mesh, Model, Position, Settings }
import ./helpers/colors { black, blue, green, levels, red }
import ./helpers/frames { center, pixels_of, render }
import ./helpers/meshes { quad, square, with_blend }

const rust = Color(168, 56, 24)
const sky = Color(80, 160, 240)

fn pane(color: Color, blend: Blend, z: i32 = 256) -> Model {
  mesh = with_blend(quad(square(), color), blend)
  Model { mesh, position: Position(0, 0, z) }
}

fn middle_pixel(models: [Model]) -> u16? { center(render(Camera {}, models))?.pixel() }

test "each blend mixes a face with the background, for a cycle more on each pixel" {
  (blend, color, cycles) = each(
    (Blend.solid, levels(21, 7, 3), 45_872),
    (Blend.half, levels(15, 13, 16), 85_872),
    (Blend.add, levels(31, 27, 31), 85_872),
    (Blend.subtract, levels(0, 13, 27), 85_872),
    (Blend.quarter, levels(15, 21, 30), 85_872),
  )

  frame = render(Camera {}, [pane(rust, blend)], background: sky)
  expect pixels_of(frame, color) == 40_000 and pixels_of(frame, sky) == 36_800
  expect frame.painter_cycles == cycles
}

test "the cost of blending is a setting, and is paid even if no color changes" {
  settings = Settings { costs: Costs { blended_pixel: 7 } }
  frame = render(Camera {}, [pane(black, :add)], settings: settings, background: sky)
  expect pixels_of(frame, sky) == 76_800 and frame.painter_cycles == 45_872 + 7 * 40_000
}

test "a model's blend goes to its solid faces, and the others keep their own" {
  solid = pane(rust, :solid)
  faces = solid.mesh.faces()
  mesh = Mesh(square(), [Face { ..faces[0], blend: :add }, faces[1]])
  frame = render(Camera {}, [Model { ..solid, mesh, blend: :half }], background: sky)
  expect pixels_of(frame, levels(31, 27, 31)) == 20_100
  expect pixels_of(frame, levels(15, 13, 16)) == 19_900
}

test "blended faces share the buckets and their order with solid ones" {
  (near, far) = (pane(red, :half), pane(green, :half, 300))
  expect middle_pixel([near, far]) == levels(15, 7, 0).pixel()
  expect middle_pixel([far, near]) == levels(15, 7, 0).pixel()
  expect middle_pixel([near, far, pane(blue, :solid, 280)]) == levels(15, 0, 15).pixel()
  expect middle_pixel([near, pane(green, :half)]) == levels(7, 15, 0).pixel()
}
