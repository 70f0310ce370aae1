// Square meshes for tests to build scenes from.

import polycon {
  Blend, Camera, Color, Face, Frame, Mesh, Model, Paint, Pipeline, Settings, Texture, Vertex,
}

pub const black = Color(0, 0, 0)
pub const red = Color(255, 0, 0)
pub const green = Color(0, 255, 0)
pub const blue = Color(0, 0, 255)

// At (0, 0, 256), it covers columns 60 to 259 of rows 20 to 219.
pub const square = [
  Vertex(-100, 100, 0),
  Vertex(100, 100, 0),
  Vertex(100, -100, 0),
  Vertex(-100, -100, 0),
]

// A tile lies flat, and faces up.
pub const tile = [
  Vertex(-100, 0, 100),
  Vertex(100, 0, 100),
  Vertex(100, 0, -100),
  Vertex(-100, 0, -100),
]

pub fn quad(corners: [Vertex; 4], paints: [Paint; 2] = [Paint.flat(green); 2]) -> Mesh {
  Mesh(corners, [
    Face { corners: [0, 1, 2], paint: paints[0] },
    Face { corners: [0, 2, 3], paint: paints[1] },
  ])
}

pub fn with_blend(mesh: Mesh, blend: Blend) -> Mesh {
  Mesh(mesh.vertices(), mesh.faces().map(face => Face { ..face, blend }))
}

pub fn render(
  camera: Camera,
  models: [Model],
  textures: List<Texture> = [],
  settings: Settings = Settings {},
  background: Color = black,
) -> Frame {
  var pipeline = Pipeline(settings, textures)
  _ = pipeline.submit(camera, models, background)
  pipeline.flush() else panic("a frame was submitted")
}

pub fn pixels_of(frame: Frame, color: Color) -> Size {
  wanted = color.pixel()
  frame.picture.pixels.count(pixel => pixel == wanted)
}

// Returns the color that has these five-bit channels.
pub fn levels(r: u8, g: u8, b: u8) -> Color { Color(r * 8, g * 8, b * 8) }
