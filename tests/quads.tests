// Square meshes for tests to build scenes from.

import polycon {
  Blend, Camera, Color, Face, Frame, Mapping, Mesh, Model, Paint, Pipeline, Settings, Texel,
  Texture, Vertex,
}

pub const black = Color(0, 0, 0)
pub const red = Color(255, 0, 0)
pub const green = Color(0, 255, 0)
pub const blue = Color(0, 0, 255)
pub const white = Color(255, 255, 255)
pub const magenta = Color(255, 0, 255)

// At (0, 0, 256), it covers columns 60 to 259 of rows 20 to 219.
pub const square = [
  Vertex(-100, 100, 0),
  Vertex(100, 100, 0),
  Vertex(100, -100, 0),
  Vertex(-100, -100, 0),
]

// A tile lies flat, and faces up.
pub const tile = [
  Vertex(-100, 0, 100),
  Vertex(100, 0, 100),
  Vertex(100, 0, -100),
  Vertex(-100, 0, -100),
]

pub fn quad(corners: [Vertex; 4], paints: [Paint; 2] = [Paint.flat(green); 2]) -> Mesh {
  Mesh(corners, [
    Face { corners: [0, 1, 2], paint: paints[0] },
    Face { corners: [0, 2, 3], paint: paints[1] },
  ])
}

pub fn mapped(corners: [Vertex; 4], from: Texel, to: Texel, texture: u16 = 0) -> Mesh {
  quad(corners, [
    Paint.textured(Mapping { texture, corners: [from, Texel(to.u, from.v), to] }),
    Paint.textured(Mapping { texture, corners: [from, to, Texel(from.u, to.v)] }),
  ])
}

// The square, with two texels side by side.
pub fn flag(texture: u16 = 0) -> Mesh { mapped(square, Texel(0, 0), Texel(2, 1), texture) }

pub fn flag_texture(left: Color = magenta, right: Color = green) -> Texture {
  Texture(2, 1, [left, right], clear: magenta)
}

pub fn with_blend(mesh: Mesh, blend: Blend) -> Mesh {
  Mesh(mesh.vertices(), mesh.faces().map(face => Face { ..face, blend }))
}

pub fn render(
  camera: Camera,
  models: [Model],
  textures: List<Texture> = [],
  settings: Settings = Settings {},
  background: Color = black,
) -> Frame {
  var pipeline = Pipeline(settings, textures)
  _ = pipeline.submit(camera, models, background)
  pipeline.flush() else panic("a frame was submitted")
}

pub fn pixels_of(frame: Frame, color: Color) -> Size {
  wanted = color.pixel()
  frame.picture.pixels.count(pixel => pixel == wanted)
}

// Returns the color that has these five-bit channels.
pub fn levels(r: u8, g: u8, b: u8) -> Color { Color(r * 8, g * 8, b * 8) }

// In a frame of white faces that are blended by half onto black, counts the pixels that got more
// than one.
pub fn blended_again(frame: Frame) -> Int {
  frame.picture.pixels.size - pixels_of(frame, black) - pixels_of(frame, levels(15, 15, 15))
}

// Each pair is the first and the last that the rectangle has.
pub data Rectangle { columns: (Int, Int), rows: (Int, Int) }

// Returns none unless the pixels of this color make one full upright rectangle.
pub fn rectangle_of(frame: Frame, color: Color) -> Rectangle? {
  (pixels, width, wanted) = (frame.picture.pixels, frame.picture.width, color.pixel())
  (first, last) = (try pixels.find(wanted), try pixels.find_last_where(pixel => pixel == wanted))
  (left, right) = (first % width, last % width)
  for at in first..=last {
    if (pixels[at] == wanted) != (left <= at % width <= right) { return none }
  }

  Rectangle { columns: (left, right), rows: (first / width, last / width) }
}
