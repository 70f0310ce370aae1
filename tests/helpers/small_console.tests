// A console that's small enough to work out by hand. Each of its buckets is 100 units deep.

import polycon { Camera, Color, Frame, Model, Position, Settings }
import ./frames { render }
import ./meshes { quad, square }

pub const small = Settings { width: 16, height: 12, packets_per_buffer: 4, buckets: 8 }
pub const small_camera = Camera { focal_length: 100, far: 800 }

// It takes two packets. At a depth of 100, it's 8 pixels wide.
pub fn card(color: Color, z: i32, is_optional: Bool = false) -> Model {
  Model { mesh: quad(square(4), color), position: Position(0, 0, z), is_optional }
}

pub fn small_frame(models: [Model], settings: Settings = small) -> Frame {
  render(small_camera, models, settings: settings)
}
