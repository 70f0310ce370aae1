// A face's warp changes gradually as the camera turns, whether or not the face is cut.

import polycon { Camera, Mesh, Model, Position, Rotation, Texel, Texture, full_turn }
import ./helpers/colors { red, white }
import ./helpers/frames { blended_again, render }
import ./helpers/meshes { mapped, quad, tile }

const spots = [Position(-60, 30, -150), Position(5, 30, -4), Position(0, 30, 0)]

fn checkered_tile() -> Mesh { mapped(tile(200), Texel(0, 0), Texel(32, 32)) }

test "a checkered floor doesn't flicker as the camera makes a full turn" {
  set_time_limit(120s)
  position = spots[each(0..3)]
  checkers = Texture(32, 32, List.filled_by(32 * 32, at => [red, white][(at / 4 + at / 128) % 2]))
  floor = Model { mesh: checkered_tile() }

  var before = List<u16>()
  for yaw in 0..=full_turn {
    camera = Camera { position, rotation: Rotation { yaw } }
    pixels = render(camera, [floor], [checkers]).picture.pixels
    var changed = 0
    for at, pixel in before { changed += Int(pixel != pixels[at]) }
    expect changed <= 4000
    before = pixels
  }
}

test "a see-through floor blends no pixel twice as the camera makes a full turn" {
  set_time_limit(120s)
  position = spots[each(0..3)]
  mesh = each(quad(tile(200), white), checkered_tile())
  for yaw in 0..=full_turn {
    camera = Camera { position, rotation: Rotation { yaw } }
    frame = render(camera, [Model { mesh, blend: :half }], [Texture(1, 1, [white])])
    expect blended_again(frame) == 0
  }
}
