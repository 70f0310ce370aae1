// What a caller gives the console: meshes, the models that place them, and a camera.
// Everywhere, x is to the right, y is up and z is ahead.

import ./angle { Rotation }
import ./blend { Blend }
import ./matrix { Matrix, is_by_quarters, quarter_turns_are_exact, turned_by_quarters }
import ./packet { Paint }
import ./vector { Vector }

part scene_rules

// A point of a mesh, measured from the mesh's own origin.
pub data Vertex { x: i16, y: i16, z: i16 }

pub fn Vertex.new(x: i16, y: i16, z: i16) -> Vertex { Vertex { x, y, z } }

internal fn Vertex.vector(self) -> Vector { Vector { x: @x, y: @y, z: @z } }

// A point in the world.
pub data Position { x: i32, y: i32, z: i32 }

pub fn Position.new(x: i32, y: i32, z: i32) -> Position { Position { x, y, z } }

internal fn Position.vector(self) -> Vector { Vector { x: @x, y: @y, z: @z } }

// A triangle, whose corners index its mesh's vertices. They run clockwise when it's seen from the
// front, and unless it's two-sided, it can't be seen from behind.
pub data Face { corners: [u16; 3], paint: Paint, is_two_sided: Bool = false, blend: Blend = :solid }

pub spec fn Face.has_corners_in(self, vertex_count: Int) -> Bool {
  @corners[0] < vertex_count and @corners[1] < vertex_count and @corners[2] < vertex_count
}

internal spec fn Face.as_solid(self) -> Face { Face { ..self, blend: :solid } }

// A mesh can't change, and its copies share their memory, so any number of models can have one.
pub type Mesh { shape: Frozen<Shape> }

type Shape { vertices: List<Vertex>, faces: List<Face>, bounds: Bounds, last_texture: u16? }
  claim @bounds.fits(@vertices)
  claim every face in @faces { face.has_corners_in(@vertices.size) }
  claim every face in @faces { face.paint.is_loaded(textures_needed(@last_texture)) }
  claim if @last_texture is some(highest) {
    any face in @faces {
      face.paint is :textured(mapping) and mapping.texture == highest
    }
  }

spec fn textures_needed(last_texture: u16?) -> Int {
  if last_texture is some(highest) { highest + 1 } else { 0 }
}

pub data MissingVertex { face: Size, vertex: u16 }

MissingVertex is Shown {
  fn text(self) -> Text {
    "face {@face} uses vertex {@vertex}, which the mesh doesn't have"
  }
}

pub fn Mesh.new(take vertices: List<Vertex>, take faces: List<Face>) -> Mesh fails MissingVertex {
  claim never panics
  claim succeeds == every face in faces { face.has_corners_in(vertices.size) }
  claim if succeeds { result.vertices() == vertices and result.faces() == faces }

  for index, face in faces {
    if face.corners.first_where(corner => corner >= vertices.size) is some(vertex) {
      fail MissingVertex { face: index, vertex }
    }
  }

  last_texture = faces.filter_map(texture_of).max()
  bounds = Bounds(vertices)
  Mesh { shape: Frozen.of(Shape { vertices, faces, bounds, last_texture }) }
}

fn texture_of(face: Face) -> u16? {
  if face.paint is :textured(mapping) { mapping.texture } else { none }
}

// Two opposite corners of a mesh's bounding box.
data Bounds { low: Vertex, high: Vertex }

// An empty mesh's box is its origin.
fn Bounds.new(vertices: [Vertex]) -> Bounds {
  claim result.fits(vertices)

  xs = vertices.map(vertex => vertex.x)
  ys = vertices.map(vertex => vertex.y)
  zs = vertices.map(vertex => vertex.z)
  Bounds {
    low: Vertex(xs.min() else 0, ys.min() else 0, zs.min() else 0),
    high: Vertex(xs.max() else 0, ys.max() else 0, zs.max() else 0),
  }
}

pub fn Mesh.vertices(self) -> [Vertex] { @shape.vertices }

pub fn Mesh.faces(self) -> [Face] { @shape.faces }

// Returns the highest index of a texture that any face uses.
pub fn Mesh.last_texture(self) -> u16? {
  claim every count: Size { @is_loaded(count) == (textures_needed(result) <= count) }

  @shape.last_texture
}

// Whether a pipeline with this many textures can paint all of its faces.
pub spec fn Mesh.is_loaded(self, texture_count: Int) -> Bool {
  opaque
  every face in @faces() { face.paint.is_loaded(texture_count) }
}

// A mesh that's turned about its origin, and then moved. Only an optional model can be dropped.
pub data Model {
  mesh: Mesh,
  position: Position = Position(0, 0, 0),
  rotation: Rotation = Rotation {},
  is_optional: Bool = false,

  // Its faces go into buckets as if they were this much farther away, which keeps a floor under
  // whatever stands on it. That doesn't change when the model is dropped.
  depth_bias: i32 = 0,

  // Its solid faces take this blend, and the others keep their own.
  blend: Blend = :solid,

  // A sprite's mesh, once it's turned, is laid out from its position along the camera's axes: x to
  // the right of the screen, y up it, and z away.
  is_sprite: Bool = false,
}

internal inline fn Model.blend_of(self, face: Face) -> Blend {
  if face.blend is :solid { @blend } else { face.blend }
}

pub spec fn differ_only_in_blends(a: Model, b: Model) -> Bool {
  identical(a, Model { ..b, mesh: a.mesh, blend: a.blend })
    and a.mesh.vertices() == b.mesh.vertices()
    and a.mesh.faces().size == b.mesh.faces().size
    and every at, face in a.mesh.faces() { face.as_solid() == b.mesh.faces()[at].as_solid() }
}

pub data Camera {
  position: Position = Position(0, 0, 0),
  rotation: Rotation = Rotation {},
  focal_length: u16 = 256,  // At this depth, one unit is one pixel wide.
  near: i32 = 16,           // Whatever is nearer is cut away.
  far: i32 = 8192,          // The buckets divide the depths from 0 to here evenly.
} where focal_length > 0 and 0 < near < far

// Returns the square of the distance to the middle of a model's bounding box, in half units, since
// the middle can lie between whole ones. That's used in place of its position, since the pieces of
// a level often share one origin. But a sprite's box turns with the camera, so its distance is to
// its position.
pub fn Camera.farness(self, model: Model) -> i128 {
  claim never panics

  Bounds { low, high } = model.mesh.shape.bounds
  middle = if model.is_sprite {
    Vector { x: 0, y: 0, z: 0 }
  } else {
    Matrix.rotating(model.rotation).apply(low.vector().plus(high.vector()))
  }

  origin = model.position.vector().minus(@position.vector())
  (x, y, z) = (2 * origin.x + middle.x, 2 * origin.y + middle.y, 2 * origin.z + middle.z)
  i128(x) * x + i128(y) * y + i128(z) * z
}
