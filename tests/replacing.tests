// A pipeline's textures can be replaced while it runs.

import polycon {
  Camera, Frame, MissingTexture, Model, NoSuchTexture, OutOfSpace, Pipeline, Position, Settings,
  Texture,
}
import ./helpers/colors { black, blue, green, magenta, red, white }
import ./helpers/frames {
  Rectangle, counts, left_half, pixels_of, rectangle_of, right_half, whole_square,
}
import ./helpers/meshes { flag, flag_texture, plain_texture }

fn placed_flag(texture: u16, position: Position = Position(0, 0, 256)) -> Model {
  Model { mesh: flag(texture), position }
}

fn show_flag(edit pipeline: Pipeline, texture: u16) -> Frame {
  _ = pipeline.submit(Camera {}, [placed_flag(texture)])
  pipeline.flush() else panic("a frame was submitted")
}

test "the next frame shows the new texture, and the timeline carries on" {
  var pipeline = Pipeline(textures: [plain_texture(red)])
  first = show_flag(edit pipeline, 0)
  pipeline.replace_texture(0, plain_texture(green))
  second = show_flag(edit pipeline, 0)

  expect first.number == 0 and rectangle_of(first, red) == whole_square
  expect second.number == 1 and rectangle_of(second, green) == whole_square
  for frame in [first, second] { expect counts(frame) == (2, 1432, 85_872) }

  expect pipeline.timeline.cycles == 174_608
}

test "the second of two replacements wins and lasts, and the other texture stays" {
  var pipeline = Pipeline(textures: [plain_texture(red), plain_texture(blue)])
  pipeline.replace_texture(1, plain_texture(white))
  pipeline.replace_texture(1, plain_texture(green))

  flags = [placed_flag(0, Position(-200, 0, 512)), placed_flag(1, Position(200, 0, 512))]
  expect pipeline.submit(Camera {}, flags) is none
  first = try pipeline.submit(Camera {}, flags)
  second = try pipeline.flush()
  for frame in [first, second] {
    expect rectangle_of(frame, red) == Rectangle { columns: (10, 109), rows: (70, 169) }
    expect rectangle_of(frame, green) == Rectangle { columns: (210, 309), rows: (70, 169) }
    expect pixels_of(frame, black) == 56_800
  }
}

test "a face's coordinates still count texels when its texture changes size" {
  var pipeline = Pipeline(textures: [plain_texture(red)])
  pipeline.replace_texture(0, Texture(4, 1, [green, blue, white, white]))
  frame = show_flag(edit pipeline, 0)
  expect rectangle_of(frame, green) == left_half and rectangle_of(frame, blue) == right_half
}

test "a new texture has its own clear texels, or none" {
  var pipeline = Pipeline(textures: [plain_texture(red)])
  pipeline.replace_texture(0, Texture(2, 1, [magenta, green], clear: magenta))
  cut_out = show_flag(edit pipeline, 0)
  expect rectangle_of(cut_out, green) == right_half and pixels_of(cut_out, black) == 56_800

  pipeline.replace_texture(0, Texture(2, 1, [magenta, green]))
  filled = show_flag(edit pipeline, 0)
  expect rectangle_of(filled, magenta) == left_half and rectangle_of(filled, green) == right_half
}

test "an index that the pipeline lacks is refused, and no texture is added or changed" {
  var pipeline = Pipeline(textures: [plain_texture(red)])
  index = each(1, -1, 65_536, Int.min_value(), Int.max_value())
  expect pipeline.replace_texture(index, plain_texture(green)) fails NoSuchTexture {
    index,
    count: 1,
  }

  expect show_flag(edit pipeline, 1) fails MissingTexture { model: 0, texture: 1 }
  expect rectangle_of(show_flag(edit pipeline, 0), red) == whole_square
}

test "a pipeline with no textures has none to replace" {
  var pipeline = Pipeline()
  expect pipeline.replace_texture(0, plain_texture(green)) fails NoSuchTexture {
    index: 0,
    count: 0,
  }
}

test "a replacement takes no time and counts no stall, even while a frame waits" {
  var pipeline = Pipeline(textures: [plain_texture(red), plain_texture(blue)])
  _ = pipeline.submit(Camera {}, [placed_flag(0)])
  expect pipeline.timeline.cycles == 1432
  pipeline.replace_texture(1, plain_texture(green))
  expect pipeline.timeline.cycles == 1432

  frame = show_flag(edit pipeline, 1)
  expect frame.number == 1 and rectangle_of(frame, green) == whole_square
  time = pipeline.timeline
  expect time.cycles == 173_176 and time.geometry.stalls == 2 and time.painter.stalls == 1
}

test "a waiting frame keeps the texture that it was submitted with" {
  var pipeline = Pipeline(textures: [plain_texture(red)])
  _ = pipeline.submit(Camera {}, [placed_flag(0)])
  pipeline.replace_texture(0, plain_texture(white))
  pipeline.replace_texture(0, plain_texture(green))
  expect rectangle_of(try pipeline.submit(Camera {}, [placed_flag(0)]), red) == whole_square

  pipeline.replace_texture(0, flag_texture(right: blue))
  expect rectangle_of(try pipeline.flush(), green) == whole_square
  expect rectangle_of(show_flag(edit pipeline, 0), blue) == right_half
}

test "a refused frame neither loses a replacement nor lets it reach the frame that's waiting" {
  var pipeline = Pipeline(Settings { packets_per_buffer: 2 }, [plain_texture(red)])
  _ = pipeline.submit(Camera {}, [placed_flag(0)])
  pipeline.replace_texture(0, plain_texture(green))
  expect pipeline.submit(Camera {}, [placed_flag(1)]) fails MissingTexture { .. }
  expect pipeline.submit(Camera {}, [placed_flag(0), placed_flag(0)]) fails OutOfSpace { .. }

  expect rectangle_of(try pipeline.submit(Camera {}, [placed_flag(0)]), red) == whole_square
  expect rectangle_of(try pipeline.flush(), green) == whole_square
}
