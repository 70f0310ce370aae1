// Renders one frame, and measures what it shows.

import polycon { Camera, Color, Frame, Model, Pipeline, Settings, Texture }
import ./colors { black, levels }

pub fn render(
  camera: Camera,
  models: [Model],
  textures: List<Texture> = [],
  settings: Settings = Settings {},
  background: Color = black,
) -> Frame {
  var pipeline = Pipeline(settings, textures)
  _ = pipeline.submit(camera, models, background)
  pipeline.flush() else panic("a frame was submitted")
}

// Returns its packets, geometry cycles and painter cycles.
pub fn counts(frame: Frame) -> (Int, Int, Int) {
  (frame.packets, frame.geometry_cycles, frame.painter_cycles)
}

// Returns the color of the pixel in the middle of the screen.
pub fn center(frame: Frame?) -> Color? {
  picture = (try frame).picture
  picture.color_at(picture.width / 2, picture.height / 2)
}

pub fn pixels_of(frame: Frame, color: Color) -> Size {
  wanted = color.pixel()
  frame.picture.pixels.count(pixel => pixel == wanted)
}

// In a frame of white faces that are blended by half onto black, counts the pixels that got more
// than one.
pub fn blended_again(frame: Frame) -> Int {
  frame.picture.pixels.size - pixels_of(frame, black) - pixels_of(frame, levels(15, 15, 15))
}

// Each pair is the first and the last that the rectangle has.
pub data Rectangle { columns: (Int, Int), rows: (Int, Int) }

// A square of reach 100 covers these at (0, 0, 256), with the default screen and camera.
pub const whole_square = Rectangle { columns: (60, 259), rows: (20, 219) }
pub const left_half = Rectangle { columns: (60, 159), rows: (20, 219) }
pub const right_half = Rectangle { columns: (160, 259), rows: (20, 219) }

// Returns none unless the pixels of this color make one full upright rectangle.
pub fn rectangle_of(frame: Frame, color: Color) -> Rectangle? {
  (pixels, width, wanted) = (frame.picture.pixels, frame.picture.width, color.pixel())
  (first, last) = (try pixels.find(wanted), try pixels.find_last_where(pixel => pixel == wanted))
  (left, right) = (first % width, last % width)
  for at in first..=last {
    if (pixels[at] == wanted) != (left <= at % width <= right) { return none }
  }

  Rectangle { columns: (left, right), rows: (first / width, last / width) }
}
