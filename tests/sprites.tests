// A sprite is laid out along the camera's axes.

import math { tau }
import polycon { Camera, Model, Position, Rotation, Settings, full_turn }
import random { Rng }
import ./helpers/chance { random_position, within }
import ./helpers/colors { black, green, levels, white }
import ./helpers/float_turning { rounded }
import ./helpers/frames {
  Rectangle, counts, pixels_of, rectangle_of, render, right_half, whole_square,
}
import ./helpers/meshes { flag, flag_texture, quad, square, two_sided, upright }

test "a sprite faces a camera that's turned, shrinks with depth, and has its own roll" {
  (x, roll, expected) = each(
    (256, 0, right_half),
    (512, 0, Rectangle { columns: (160, 209), rows: (70, 169) }),
    (256, 1024, Rectangle { columns: (60, 259), rows: (120, 219) }),
  )

  camera = Camera { rotation: Rotation { yaw: 1024, roll: 300 } }
  sprite = Model {
    mesh: flag(),
    position: Position(i32(x), 0, 0),
    rotation: Rotation { roll },
    is_sprite: true,
  }

  expect rectangle_of(render(camera, [sprite], [flag_texture()]), green) == expected
}

test "a sprite that's turned to face away is only seen if it's two-sided" {
  sprite = Model {
    mesh: quad(square(), white),
    position: Position(0, 0, 256),
    rotation: Rotation { yaw: 2048 },
    is_sprite: true,
  }

  unseen = render(Camera {}, [sprite])
  expect pixels_of(unseen, black) == 76_800 and counts(unseen) == (0, 1352, 5824)

  seen = render(Camera {}, [Model { ..sprite, mesh: two_sided(sprite.mesh) }])
  expect rectangle_of(seen, white) == whole_square and counts(seen) == (2, 1432, 45_872)
}

test "a square sprite is upright from all around" {
  yaw = 64 * each(0..64)
  radians = F64(yaw) * tau / F64(full_turn)
  camera = Camera {
    position: Position(rounded(-400.0 * radians.sin()), 200, rounded(-400.0 * radians.cos())),
    rotation: Rotation { yaw, pitch: -300, roll: 100 },
  }

  frame = render(camera, [Model { mesh: quad(square()), is_sprite: true }])
  expect rectangle_of(frame, green) is not none
}

test "a sprite's distance is to its position, and not to its middle" (is_sprite: Bool) {
  tall = quad(upright(-100, 100, 0, 400))
  models = [
    Model { mesh: tall, position: Position(0, 0, 500), is_optional: true, is_sprite },
    Model { mesh: quad(square()), position: Position(0, 0, 520), is_optional: true },
  ]

  frame = render(Camera {}, models, settings: Settings { packets_per_buffer: 2 })
  expect frame.dropped == [if is_sprite { 1 } else { 0 }]
}

// Returns three coordinates in order. They're of any size, so that many sprites are cut.
fn random_stops(edit rng: Rng) -> List<i16> {
  [0, 1, 2].map(_ => i16(within(edit rng, (2 << rng.below(15)) - 1))).sorted()
}

test "a rectangle is upright however it's cut, and four sprites that tile it look the same" (
  look: Rotation,
  seed: u32,
) {
  var rng = random.new(seed)
  settings = Settings { width: 41, height: 30 }
  for _ in 0..20 {
    camera = Camera {
      position: random_position(edit rng, 60),
      rotation: look,
      focal_length: u16(1 + rng.below((2 << rng.below(16)) - 1)),
      near: 1,
    }

    // With half, a pixel that's painted twice has another color.
    (xs, ys, z) = (random_stops(edit rng), random_stops(edit rng), i16(rng.below(100)))
    whole = Model {
      mesh: quad(upright(xs[0], xs[2], ys[0], ys[2], z)),
      blend: :half,
      is_sprite: true,
    }

    frame = render(camera, [whole], settings: settings)
    covered = frame.picture.pixels.size - pixels_of(frame, black)
    expect pixels_of(frame, levels(0, 15, 0)) == covered
    expect covered == 0 or rectangle_of(frame, levels(0, 15, 0)) is not none

    tiles = [(0, 0), (0, 1), (1, 0), (1, 1)].map(((x, y)) => {
      Model { ..whole, mesh: quad(upright(xs[x], xs[x + 1], ys[y], ys[y + 1], z)) }
    })

    expect render(camera, tiles, settings: settings).picture == frame.picture
  }
}
