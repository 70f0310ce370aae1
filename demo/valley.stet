// The demo's scene: a stone circle and a spinning gem, which are required, in an optional forest.

import math { tau }
import polycon {
  Camera, Color, Face, Mapping, Mesh, Model, Paint, Position, Rotation, Texel, Texture, Vertex,
  full_turn,
}
import random

pub const sky = Color(240, 168, 128)

// These index the list of textures.
const grass = 0
const bricks = 1

pub fn textures() -> List<Texture> {
  var rng = random.new(1)
  grass_colors = List.filled_by(32 * 32, _ => dimmed(Color(112, 168, 72), 78 + rng.below(22)))
  brick_colors = List.filled_by(16 * 16, at => {
    is_mortar = at / 16 % 8 == 0 or at % 16 == at / 128 * 8
    dimmed(Color(232, 216, 200), if is_mortar { 50 } else { 82 + rng.below(18) })
  })

  [Texture(32, 32, grass_colors), Texture(16, 16, brick_colors)]
}

// The models that never move. Without its bias, the ground would cover the feet of the pillars.
pub fn scenery() -> List<Model> {
  var models: List<Model> = [Model { mesh: ground(), depth_bias: 500 }, Model { mesh: mountains() }]
  stone = pillar()
  for yaw in 0..full_turn by full_turn / 8 {
    models.push(Model { mesh: stone, position: place(yaw, 520), rotation: Rotation { yaw } })
  }

  var rng = random.new(2)
  trees = [Color(48, 152, 88), Color(96, 176, 64), Color(216, 152, 48)].map(color => tree(color))
  for _ in 0..260 {
    // The camera flies along the gap between two rings of trees.
    radius = if rng.below(16) == 0 { 800 + rng.below(150) } else { 1800 + rng.below(1500) }
    position = place(rng.below(full_turn), radius)
    models.push(Model { mesh: trees[rng.below(3)], position, is_optional: true })
  }

  models
}

// The camera circles the valley, and looks down at its middle.
pub fn camera(yaw: Int) -> Camera {
  position = Position { ..place(yaw + full_turn / 2, 1400), y: 520 }
  Camera { position, rotation: Rotation { yaw, pitch: -110 } }
}

pub fn gem() -> Mesh {
  var builder = Builder {}
  colors = [Color(255, 32, 96), Color(255, 208, 0), Color(0, 224, 255), Color(144, 48, 255)]
  for side in 0..4 {
    (right, left) = (around(side * full_turn / 4, 170), around((side + 1) * full_turn / 4, 170))
    (right_color, left_color) = (colors[side], colors[(side + 1) % 4])
    builder.add([left, Vertex(0, 240, 0), right], :smooth([
      left_color,
      Color(255, 255, 255),
      right_color,
    ]))
    builder.add([right, Vertex(0, -240, 0), left], :smooth([
      right_color,
      Color(32, 0, 64),
      left_color,
    ]))
  }

  builder.mesh()
}

fn ground() -> Mesh {
  var builder = Builder {}
  for z in -4000..4000 by 400 {
    for x in -4000..4000 by 400 {
      (left, right, near, far) = (i16(x), i16(x + 400), i16(z), i16(z + 400))
      corners = [
        Vertex(left, 0, far),
        Vertex(right, 0, far),
        Vertex(right, 0, near),
        Vertex(left, 0, near),
      ]
      builder.add_quad(corners, grass, Texel(32, 32), if (x + z) % 800 == 0 { 100 } else { 88 })
    }
  }

  builder.mesh()
}

fn mountains() -> Mesh {
  var builder = Builder {}, rng = random.new(3)
  for yaw in 0..full_turn by 256 {
    peak = around(yaw, 4000, i16(900 + rng.below(700)))
    colors = [Color(56, 56, 104), Color(232, 208, 240), Color(112, 80, 136)]
    builder.add([around(yaw - 260, 3900), peak, around(yaw + 260, 3900)], :smooth(colors))
  }

  builder.mesh()
}

fn pillar() -> Mesh {
  var builder = Builder {}
  for side, light in [100, 80, 60, 80] {
    (right, left) = (side * 1024 + 512, side * 1024 + 1536)
    corners = [around(left, 70, 380), around(right, 70, 380), around(right, 70), around(left, 70)]
    builder.add_quad(corners, bricks, Texel(16, 56), light)
  }

  builder.add_quad(
    [512, 1536, 2560, 3584].map(yaw => around(yaw, 70, 380)),
    bricks,
    Texel(8, 8),
    100,
  )
  builder.mesh()
}

fn tree(leaves: Color) -> Mesh {
  var builder = Builder {}
  builder.add_cone(30, 0, 150, Color(120, 72, 40))
  builder.add_cone(130, 70, 270, dimmed(leaves, 85))
  builder.add_cone(95, 190, 380, leaves)
  builder.mesh()
}

type Builder { vertices: List<Vertex> = [], faces: List<Face> = [] }

fn Builder.mesh(self) -> Mesh { Mesh(@vertices, @faces) }

fn Builder.add(edit self, corners: [Vertex; 3], paint: Paint) {
  indexes = [@index_of(corners[0]), @index_of(corners[1]), @index_of(corners[2])]
  @faces.push(Face { corners: indexes, paint })
}

// Faces share their vertices, since each one takes time to transform.
fn Builder.index_of(edit self, vertex: Vertex) -> u16 {
  if @vertices.find(vertex) is some(index) { return u16(index) }
  @vertices.push(vertex)
  u16(@vertices.size - 1)
}

// The corners run clockwise from the top left, and `extent` is the texel at the bottom right.
fn Builder.add_quad(edit self, corners: [Vertex], texture: u16, extent: Texel, light: Int) {
  texels = [Texel(0, 0), Texel(extent.u, 0), extent, Texel(0, extent.v)]
  tint = dimmed(Color(255, 255, 255), light)
  for i in 1..3 {
    mapping = Mapping { texture, corners: [texels[0], texels[i], texels[i + 1]], tint }
    @add([corners[0], corners[i], corners[i + 1]], :textured(mapping))
  }
}

// The console has no lights, so each side's shade is part of its color.
fn Builder.add_cone(edit self, radius: Int, base: i16, tip: i16, color: Color) {
  for side, light in [100, 85, 60, 55, 80] {
    right = around(side * full_turn / 5, radius, base)
    left = around((side + 1) * full_turn / 5, radius, base)
    @add([left, Vertex(0, tip, 0), right], :flat(dimmed(color, light)))
  }
}

fn around(yaw: Int, radius: Int, y: i16 = 0) -> Vertex {
  radians = F64(yaw) * tau / F64(full_turn)
  Vertex(rounded(radians.sin() * F64(radius)), y, rounded(radians.cos() * F64(radius)))
}

fn rounded(number: F64) -> i16 { i16(number.round().to_int() else panic("it's finite")) }

fn place(yaw: Int, radius: Int) -> Position {
  vertex = around(yaw, radius)
  Position(vertex.x, 0, vertex.z)
}

fn dimmed(color: Color, percent: Int) -> Color {
  Color(
    u8(percent * color.red / 100),
    u8(percent * color.green / 100),
    u8(percent * color.blue / 100),
  )
}
