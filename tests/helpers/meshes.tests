// Meshes for tests to build scenes from.

import polycon { Blend, Color, Face, Mapping, Mesh, Model, Paint, Position, Texel, Texture, Vertex }
import ./colors { gray, green, magenta }

// Returns the corners of a rectangle that faces the default camera, clockwise from its top left.
pub fn upright(left: i16, right: i16, bottom: i16, top: i16, z: i16 = 0) -> [Vertex; 4] {
  [Vertex(left, top, z), Vertex(right, top, z), Vertex(right, bottom, z), Vertex(left, bottom, z)]
}

pub fn square(reach: i16 = 100) -> [Vertex; 4] { upright(-reach, reach, -reach, reach) }

// Returns the corners of a rectangle that lies flat and faces up, clockwise from its far left.
pub fn lying(left: i16, right: i16, near: i16, far: i16, y: i16 = 0) -> [Vertex; 4] {
  [Vertex(left, y, far), Vertex(right, y, far), Vertex(right, y, near), Vertex(left, y, near)]
}

pub fn tile(reach: i16 = 100) -> [Vertex; 4] { lying(-reach, reach, -reach, reach) }

pub fn quad(corners: [Vertex; 4], color: Color = green) -> Mesh {
  painted(corners, [Paint.flat(color); 2])
}

pub fn mapped(corners: [Vertex; 4], from: Texel, to: Texel, texture: u16 = 0) -> Mesh {
  painted(corners, [
    Paint.textured(Mapping { texture, corners: [from, Texel(to.u, from.v), to] }),
    Paint.textured(Mapping { texture, corners: [from, to, Texel(from.u, to.v)] }),
  ])
}

pub fn painted(corners: [Vertex; 4], paints: [Paint; 2]) -> Mesh {
  Mesh(corners, [
    Face { corners: [0, 1, 2], paint: paints[0] },
    Face { corners: [0, 2, 3], paint: paints[1] },
  ])
}

// The square, with two texels side by side.
pub fn flag(texture: u16 = 0) -> Mesh { mapped(square(), Texel(0, 0), Texel(2, 1), texture) }

pub fn plain_texture(color: Color) -> Texture { Texture(1, 1, [color]) }

pub fn flag_texture(left: Color = magenta, right: Color = green) -> Texture {
  Texture(2, 1, [left, right], clear: magenta)
}

pub fn with_blend(mesh: Mesh, blend: Blend) -> Mesh {
  Mesh(mesh.vertices(), mesh.faces().map(face => Face { ..face, blend }))
}

pub fn two_sided(mesh: Mesh) -> Mesh {
  Mesh(mesh.vertices(), mesh.faces().map(face => Face { ..face, is_two_sided: true }))
}

// The corners of a triangle that faces the default camera.
pub const wedge = [Vertex(0, 0, 0), Vertex(0, 100, 0), Vertex(100, 0, 0)]

// A model of one face.
pub fn triangle(
  vertices: [Vertex],
  position: Position,
  is_two_sided: Bool = false,
  paint: Paint = :flat(gray),
) -> Model {
  Model { mesh: Mesh(vertices, [Face { corners: [0, 1, 2], paint, is_two_sided }]), position }
}
