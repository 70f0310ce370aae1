// The demo's scene: a stone circle, a pond and a spinning gem, which are required, in an optional
// forest.

import math { tau }
import polycon {
  Camera, Color, Face, Mapping, Mesh, Model, Paint, Position, Rotation, Texel, Texture, Vertex,
  full_turn,
}
import random

pub const sky = Color(240, 168, 128)

// These index the list of textures.
const grass = 0
const bricks = 1
const fir = 2

const clear = Color(255, 0, 255)

pub fn textures() -> List<Texture> {
  var rng = random.new(1)
  grass_colors = List.filled_by(32 * 32, _ => dimmed(Color(112, 168, 72), 78 + rng.below(22)))
  brick_colors = List.filled_by(16 * 16, at => {
    is_mortar = at / 16 % 8 == 0 or at % 16 == at / 128 * 8
    dimmed(Color(232, 216, 200), if is_mortar { 50 } else { 82 + rng.below(18) })
  })

  fir_colors = List.filled_by(32 * 64, at => fir_color(at % 32, at / 32, edit rng))
  [Texture(32, 32, grass_colors), Texture(16, 16, brick_colors), Texture(32, 64, fir_colors, clear)]
}

// A fir has three tiers on a trunk. Its needles are gray, so that each tree can tint them.
fn fir_color(column: Int, row: Int, edit rng: random.Rng) -> Color {
  spread = (2 * column - 31).abs()
  if row >= 54 {
    return if spread < 5 { Color(144, 80, 80) } else { clear }
  }

  if spread > 1 + row / 18 * 6 + row % 18 { return clear }
  gray(86 - column - row % 18 + rng.below(15))
}

// The models that never move. The biases keep the ground under the pond, the pond under the gem's
// shadow, and all three under the feet of the pillars.
pub fn scenery() -> List<Model> {
  pond = disc(420, Color(0, 64, 255), Color(96, 176, 255))
  shadow = disc(190, Color(120, 120, 120), Color(16, 16, 16))
  var models: List<Model> = [
    Model { mesh: ground(), depth_bias: 1200 },
    Model { mesh: pond, blend: :half, depth_bias: 600 },
    Model { mesh: shadow, blend: :subtract, depth_bias: 150 },
    Model { mesh: mountains() },
  ]

  stone = pillar()
  for yaw in 0..full_turn by full_turn / 8 {
    models.push(Model { mesh: stone, position: place(yaw, 520), rotation: Rotation { yaw } })
  }

  var rng = random.new(2)
  trees = [Color(64, 168, 104), Color(136, 216, 72), Color(255, 176, 56)].map(color => tree(color))
  for _ in 0..260 {
    // The camera flies along the gap between two rings of trees.
    radius = if rng.below(16) == 0 { 800 + rng.below(150) } else { 1800 + rng.below(1500) }
    position = place(rng.below(full_turn), radius)
    models.push(Model { mesh: trees[rng.below(3)], position, is_optional: true, is_sprite: true })
  }

  models
}

// The camera circles the valley, and looks down at its middle.
pub fn camera(yaw: Int) -> Camera {
  position = Position { ..place(yaw + full_turn / 2, 1400), y: 520 }
  Camera { position, rotation: Rotation { yaw, pitch: -110 } }
}

pub fn gem() -> Mesh {
  var builder = Builder {}
  colors = [Color(255, 32, 96), Color(255, 208, 0), Color(0, 224, 255), Color(144, 48, 255)]
  for side in 0..4 {
    (right, left) = (around(side * full_turn / 4, 170), around((side + 1) * full_turn / 4, 170))
    (right_color, left_color) = (colors[side], colors[(side + 1) % 4])
    builder.add([left, Vertex(0, 240, 0), right], :smooth([
      left_color,
      Color(255, 255, 255),
      right_color,
    ]))
    builder.add([right, Vertex(0, -240, 0), left], :smooth([
      right_color,
      Color(32, 0, 64),
      left_color,
    ]))
  }

  builder.mesh()
}

// The disc is tipped up to face the camera, and its bias keeps it behind the gem.
pub fn glow(position: Position) -> Model {
  Model {
    mesh: disc(400, Color(216, 184, 144), Color(0, 0, 0)),
    position,
    rotation: Rotation { pitch: full_turn / 4 },
    depth_bias: 170,
    blend: :add,
    is_sprite: true,
  }
}

// It lies flat, and faces up.
fn disc(radius: Int, middle: Color, rim: Color) -> Mesh {
  var builder = Builder {}
  for yaw in 0..full_turn by 256 {
    corners = [Vertex(0, 0, 0), around(yaw, radius), around(yaw + 256, radius)]
    builder.add(corners, :smooth([middle, rim, rim]))
  }

  builder.mesh()
}

fn ground() -> Mesh {
  var builder = Builder {}
  for z in -4000..4000 by 400 {
    for x in -4000..4000 by 400 {
      (left, right, near, far) = (i16(x), i16(x + 400), i16(z), i16(z + 400))
      corners = [
        Vertex(left, 0, far),
        Vertex(right, 0, far),
        Vertex(right, 0, near),
        Vertex(left, 0, near),
      ]
      light = if (x + z) % 800 == 0 { 100 } else { 88 }
      builder.add_quad(corners, grass, Texel(32, 32), gray(light))
    }
  }

  builder.mesh()
}

fn mountains() -> Mesh {
  var builder = Builder {}, rng = random.new(3)
  for yaw in 0..full_turn by 256 {
    peak = around(yaw, 4000, i16(900 + rng.below(700)))
    colors = [Color(56, 56, 104), Color(232, 208, 240), Color(112, 80, 136)]
    builder.add([around(yaw - 260, 3900), peak, around(yaw + 260, 3900)], :smooth(colors))
  }

  builder.mesh()
}

fn pillar() -> Mesh {
  var builder = Builder {}
  for side, light in [100, 80, 60, 80] {
    (right, left) = (side * 1024 + 512, side * 1024 + 1536)
    corners = [around(left, 70, 380), around(right, 70, 380), around(right, 70), around(left, 70)]
    builder.add_quad(corners, bricks, Texel(16, 56), gray(light))
  }

  builder.add_quad(
    [512, 1536, 2560, 3584].map(yaw => around(yaw, 70, 380)),
    bricks,
    Texel(8, 8),
    gray(100),
  )
  builder.mesh()
}

fn tree(leaves: Color) -> Mesh {
  var builder = Builder {}
  corners = [Vertex(-130, 380, 0), Vertex(130, 380, 0), Vertex(130, 0, 0), Vertex(-130, 0, 0)]
  builder.add_quad(corners, fir, Texel(32, 64), leaves)
  builder.mesh()
}

type Builder { vertices: List<Vertex> = [], faces: List<Face> = [] }

fn Builder.mesh(self) -> Mesh { Mesh(@vertices, @faces) }

fn Builder.add(edit self, corners: [Vertex; 3], paint: Paint) {
  indexes = [@index_of(corners[0]), @index_of(corners[1]), @index_of(corners[2])]
  @faces.push(Face { corners: indexes, paint })
}

// Faces share their vertices, since each one takes time to transform.
fn Builder.index_of(edit self, vertex: Vertex) -> u16 {
  if @vertices.find(vertex) is some(index) { return u16(index) }
  @vertices.push(vertex)
  u16(@vertices.size - 1)
}

// The corners run clockwise from the top left, and `extent` is the texel at the bottom right.
fn Builder.add_quad(edit self, corners: [Vertex], texture: u16, extent: Texel, tint: Color) {
  texels = [Texel(0, 0), Texel(extent.u, 0), extent, Texel(0, extent.v)]
  for i in 1..3 {
    mapping = Mapping { texture, corners: [texels[0], texels[i], texels[i + 1]], tint }
    @add([corners[0], corners[i], corners[i + 1]], :textured(mapping))
  }
}

fn around(yaw: Int, radius: Int, y: i16 = 0) -> Vertex {
  radians = F64(yaw) * tau / F64(full_turn)
  Vertex(rounded(radians.sin() * F64(radius)), y, rounded(radians.cos() * F64(radius)))
}

fn rounded(number: F64) -> i16 { i16(number.round().to_int() else panic("it's finite")) }

fn place(yaw: Int, radius: Int) -> Position {
  vertex = around(yaw, radius)
  Position(vertex.x, 0, vertex.z)
}

fn gray(percent: Int) -> Color { dimmed(Color(255, 255, 255), percent) }

fn dimmed(color: Color, percent: Int) -> Color {
  Color(
    u8(percent * color.red / 100),
    u8(percent * color.green / 100),
    u8(percent * color.blue / 100),
  )
}
