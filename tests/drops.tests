// When space runs out, whole optional models are dropped. src/assembly.tests has more on which.

import polycon { Camera, Mesh, Model, Position, Settings }
import ./helpers/colors { black, green, red, white }
import ./helpers/frames { Rectangle, counts, pixels_of, rectangle_of, render }
import ./helpers/meshes { lying, quad, square }
import ./helpers/small_console { card, small, small_frame }

test "a dropped model leaves no trace, even if half of it would fit" {
  aside = Model { ..card(green, 200, is_optional: true), position: Position(12, 0, 200) }
  near = card(red, 100, is_optional: true)
  frame = small_frame([aside, near], Settings { ..small, packets_per_buffer: 3 })
  expect frame.dropped == [0] and frame.packets == 2
  expect frame.picture == small_frame([near]).picture
  expect frame.picture != small_frame([aside, near]).picture
}

test "a long model is dropped by its middle, however near its end is" {
  [far_left, far_right, near_right, near_left] = lying(-20, 20, 60, 4000, y: -20)
  road = Model {
    mesh: quad([near_left, far_left, far_right, near_right], white),
    is_optional: true,
  }

  sign = Model { mesh: quad(square(20), red), position: Position(0, 0, 1500), is_optional: true }
  frame = render(Camera {}, [road, sign], settings: Settings { packets_per_buffer: 2 })
  expect frame.dropped == [0] and counts(frame) == (2, 1760, 5908)
  expect rectangle_of(frame, red) == Rectangle { columns: (157, 162), rows: (117, 122) }
  expect pixels_of(frame, black) == 76_800 - 36
}

test "a model that can't fit takes the farther ones with it, even one that's out of view" {
  whole = quad(square(20), white)
  half = Mesh(whole.vertices()[..3], whole.faces()[..1])
  models = [
    Model { mesh: whole, position: Position(0, 0, 100), is_optional: true },
    Model { mesh: half, position: Position(0, 0, 200), is_optional: true },
    Model { mesh: half, position: Position(0, 0, -300), is_optional: true },
  ]

  frame = render(Camera {}, models, settings: Settings { packets_per_buffer: 1 })
  expect frame.dropped == [2, 1, 0]
  expect pixels_of(frame, black) == 76_800 and counts(frame) == (0, 1352, 5824)
}

test "an empty mesh fits in a buffer that holds no packets" {
  models = [Model { mesh: Mesh([], []) }]
  frame = render(Camera {}, models, settings: Settings { packets_per_buffer: 0 })
  expect frame.dropped.is_empty()
  expect pixels_of(frame, black) == 76_800 and counts(frame) == (0, 1224, 5824)
}
