// A face leaves a pixel alone where it would show a clear texel.

import polycon { Blend, Camera, Color, Frame, Model, Position, Texture }
import ./helpers/colors { black, blue, green, levels, magenta }
import ./helpers/frames { left_half, pixels_of, rectangle_of, render, right_half }
import ./helpers/meshes { flag, flag_texture }

fn flag_on_blue(texture: Texture, blend: Blend = :solid) -> Frame {
  model = Model { mesh: flag(), position: Position(0, 0, 256), blend }
  frame = render(Camera {}, [model], [texture], background: blue)
  expect frame.packets == 2 and frame.geometry_cycles == 1432
  frame
}

test "the background shows through a clear texel" {
  frame = flag_on_blue(flag_texture())
  expect rectangle_of(frame, green) == right_half and pixels_of(frame, blue) == 56_800
  expect frame.painter_cycles == 85_872
}

test "a color that only rounds to the clear one is painted, and so is black" {
  frame = flag_on_blue(flag_texture(Color(254, 0, 255), black))
  expect rectangle_of(frame, levels(31, 0, 31)) == left_half
  expect rectangle_of(frame, black) == right_half and frame.painter_cycles == 85_872
}

test "no texel is clear unless a color is named" {
  frame = flag_on_blue(Texture(2, 1, [magenta, black]))
  expect rectangle_of(frame, magenta) == left_half and rectangle_of(frame, black) == right_half
}

test "a face that's wholly clear paints nothing, and costs the same with any blend" {
  frame = flag_on_blue(flag_texture(magenta, magenta), each(Blend.all))
  expect pixels_of(frame, blue) == 76_800 and frame.painter_cycles == 85_872
}

test "only the texels that aren't clear are blended, and pay for it" {
  frame = flag_on_blue(flag_texture(), :half)
  expect rectangle_of(frame, levels(0, 15, 15)) == right_half and pixels_of(frame, blue) == 56_800
  expect frame.painter_cycles == 105_872
}
