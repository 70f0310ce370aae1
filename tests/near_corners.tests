// Corners that are close to a turned camera land where they should, so their faces don't fold.

import math { tau }
import polycon { Camera, Face, Mesh, Model, Position, Rotation, Vertex, full_turn }
import random
import ../src/view { Transformed }
import ./helpers/chance { random_position }
import ./helpers/colors { white }
import ./helpers/float_turning { rotate, rotate_back, rounded, vertex_at }
import ./helpers/frames { blended_again, render }
import ./helpers/meshes { lying, quad, two_sided, upright }
import ./helpers/packets { processed }

test "the edge of a near post slides evenly as the camera pans past it" {
  (is_sprite, far_off) = (each(false, true), each(i32(0), 2_000_000_000))
  mesh = quad(upright(0, 8, -8, 8), white)
  post = Model { mesh, position: Position(far_off, 0, far_off + 32), is_sprite }
  for yaw in 0..=64 {
    camera = Camera { position: Position(far_off, 0, far_off), rotation: Rotation { yaw } }
    row = render(camera, [post]).picture.pixels[120 * 320..121 * 320]
    column = row.find(white.pixel()) else panic("the post is in view")
    expect (160.0 - 256.0 * (F64(yaw) * tau / F64(full_turn)).tan() - F64(column)).abs() <= 1.0
  }
}

// Its corners start at the origin.
fn small_square() -> [Vertex; 4] {
  [a, b, c, d] = lying(0, 2, 0, 2)
  [d, a, b, c]
}

const beside_square = Camera {
  position: Position(21, 11, -6),
  rotation: Rotation { yaw: -439, pitch: -517 },
}

test "the corners of a small square near a turned camera land within a pixel" {
  unit = processed(Model { mesh: Mesh(small_square(), []) }, beside_square)
  for at, (x, y) in [(0.3, 57.6), (23.4, 47.5), (37.1, 55.4), (13.7, 66.5)] {
    point = unit.vertices[at].on_screen
    expect (x - F64(point.x)).abs() <= 1.0 and (y - F64(point.y)).abs() <= 1.0
  }
}

test "a small see-through square near the camera doesn't fold over" {
  mesh = two_sided(quad(small_square(), white))
  frame = render(beside_square, [Model { mesh, blend: :half }])
  expect frame.packets == 2 and blended_again(frame) == 0
}

// It has 60 by 60 squares that are 16 units wide. `first` picks the diagonal that splits them.
fn fine_floor(first: Size) -> Mesh {
  vertices =
    List.filled_by(61 * 61, at => { Vertex(i16(at % 61 * 16 - 480), 0, i16(480 - at / 61 * 16)) })

  Mesh(vertices, List.filled_by(60 * 60, at => at + at / 60).flat_map(start => {
    var around = [u16(start), u16(start + 1), u16(start + 62), u16(start + 61)]
    around.rotate_left(first)
    [a, b, c, d] = around
    [
      Face { corners: [a, b, c], paint: :flat(white) },
      Face { corners: [a, c, d], paint: :flat(white) },
    ]
  }))
}

test "a see-through floor of small squares has no streaks" {
  camera = Camera { position: Position(-15, 6, -4), rotation: Rotation { yaw: 3607, pitch: -34 } }
  frame = render(camera, [Model { mesh: fine_floor(each(0, 1)), blend: :half }])
  expect frame.packets > 0 and blended_again(frame) <= 100
}

// Returns a place that's anywhere in view, from 1 unit to a billion away.
fn place_in_view(edit rng: random.Rng, camera: Camera) -> Position {
  depth = F64(1 << rng.below(30)) * (1.0 + rng.float())
  var offset = [288.0, 248.0].map(reach => (2.0 * rng.float() - 1.0) * reach * depth / 256.0)
  offset.push(depth)
  rotate(edit offset, camera.rotation)
  whole = offset.map(rounded)
  Position { x, y, z } = camera.position
  Position(x + whole[0], y + whole[1], z + whole[2])
}

test "however the camera is turned, a corner in view lands within a pixel of its exact place" (
  seed: u32,
) {
  var rng = random.new(seed)
  for _ in 0..300 {
    look = Rotation { yaw: rng.below(4096), pitch: rng.below(4096), roll: rng.below(4096) }
    eye = random_position(edit rng, 100_000_000)
    camera = Camera { position: eye, rotation: look, near: 1, far: i32.max_value() }
    place = place_in_view(edit rng, camera)

    // The corner is a sprite's position, or is in a model that's turned by quarter turns.
    is_sprite = rng.below(4) == 0
    way = if is_sprite { Position(0, 0, 0) } else { random_position(edit rng, 30_000) }
    position = Position(place.x + way.x, place.y + way.y, place.z + way.z)
    [yaw, pitch, roll] = [0, 1, 2].map(_ => 1024 * rng.below(4)) else panic("there are three")
    rotation = Rotation { yaw, pitch, roll }
    mesh = Mesh([vertex_at(place, position, rotation)], [])

    unit = processed(Model { mesh, position, rotation, is_sprite }, camera)
    Transformed { on_screen, outcode, .. } = unit.vertices[0]

    var exact = [F64(place.x - eye.x), F64(place.y - eye.y), F64(place.z - eye.z)]
    rotate_back(edit exact, look)
    (x, y) = (256.0 * exact[0] / exact[2], 256.0 * exact[1] / exact[2])
    if exact[2] > 1.001 and x.abs() < 287.0 and y.abs() < 247.0 { expect outcode == 0 }
    if outcode == 0 {
      expect (160.0 + x - F64(on_screen.x)).abs() <= 1.0
      expect (120.0 - y - F64(on_screen.y)).abs() <= 1.0
    }
  }
}
