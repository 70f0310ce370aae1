// Corners that are close to a turned camera land where they should, so their faces don't fold.

import math { tau }
import polycon { Camera, Face, Mesh, Model, Position, Rotation, Vertex, full_turn }
import ./helpers/colors { white }
import ./helpers/frames { blended_again, render }
import ./helpers/meshes { lying, quad, two_sided, upright }

test "the edge of a near post slides evenly as the camera pans past it" {
  (is_sprite, far_off) = (each(false, true), each(i32(0), 2_000_000_000))
  mesh = quad(upright(0, 8, -8, 8), white)
  post = Model { mesh, position: Position(far_off, 0, far_off + 32), is_sprite }
  for yaw in 0..=64 {
    camera = Camera { position: Position(far_off, 0, far_off), rotation: Rotation { yaw } }
    row = render(camera, [post]).picture.pixels[120 * 320..121 * 320]
    column = row.find(white.pixel()) else panic("the post is in view")
    expect (160.0 - 256.0 * (F64(yaw) * tau / F64(full_turn)).tan() - F64(column)).abs() <= 1.0
  }
}

test "a small see-through square near the camera doesn't fold over" {
  // Its faces share the diagonal from its near left corner.
  var corners = lying(0, 2, 0, 2)
  corners.rotate_left(3)
  mesh = two_sided(quad(corners, white))
  camera = Camera { position: Position(21, 11, -6), rotation: Rotation { yaw: -439, pitch: -517 } }
  frame = render(camera, [Model { mesh, blend: :half }])
  expect frame.packets == 2 and blended_again(frame) == 0
}

// It has 60 by 60 squares that are 16 units wide. `first` picks the diagonal that splits them.
fn fine_floor(first: Size) -> Mesh {
  vertices =
    List.filled_by(61 * 61, at => { Vertex(i16(at % 61 * 16 - 480), 0, i16(480 - at / 61 * 16)) })

  Mesh(vertices, List.filled_by(60 * 60, at => at + at / 60).flat_map(start => {
    var around = [u16(start), u16(start + 1), u16(start + 62), u16(start + 61)]
    around.rotate_left(first)
    [a, b, c, d] = around
    [
      Face { corners: [a, b, c], paint: :flat(white) },
      Face { corners: [a, c, d], paint: :flat(white) },
    ]
  }))
}

test "a see-through floor of small squares has no streaks" {
  camera = Camera { position: Position(-15, 6, -4), rotation: Rotation { yaw: 3607, pitch: -34 } }
  frame = render(camera, [Model { mesh: fine_floor(each(0, 1)), blend: :half }])
  expect frame.packets > 0 and blended_again(frame) <= 100
}
