// Square meshes for tests to build scenes from.

import polycon {
  Camera, Color, Face, Frame, Mesh, Model, Paint, Pipeline, Settings, Texture, Vertex,
}

pub const black = Color(0, 0, 0)
pub const green = Color(0, 255, 0)

// A tile lies flat, and faces up.
pub const tile = [
  Vertex(-100, 0, 100),
  Vertex(100, 0, 100),
  Vertex(100, 0, -100),
  Vertex(-100, 0, -100),
]

pub fn quad(corners: [Vertex; 4], paints: [Paint; 2] = [Paint.flat(green); 2]) -> Mesh {
  Mesh(corners, [
    Face { corners: [0, 1, 2], paint: paints[0] },
    Face { corners: [0, 2, 3], paint: paints[1] },
  ])
}

pub fn render(
  camera: Camera,
  models: [Model],
  textures: List<Texture> = [],
  settings: Settings = Settings {},
) -> Frame {
  var pipeline = Pipeline(settings, textures)
  _ = pipeline.submit(camera, models)
  pipeline.flush() else panic("a frame was submitted")
}

pub fn pixels_of(frame: Frame, color: Color) -> Size {
  wanted = color.pixel()
  frame.picture.pixels.count(pixel => pixel == wanted)
}
